// What the sweep for clashes finds at one stop: the edges that meet there, and who covers the
// ground between them.

import ./bundles { Bundles }
import ./cover { Cover }
import ./edges { Course, Depth, Edge }
import ./geometry { Point }
import ./strand { Strand }

pub data Junction {
  spokes: List<Spoke> = [],     // In order round the stop, anticlockwise from the north.
  passing: List<Edge> = [],     // The edges that have a spoke on each side, as they arrive.
  bundles: List<Bundled> = [],  // These pass through too, but have no spokes.
}

// An edge on one side of the stop, and the polygons that cover the ground just over it there.
pub data Spoke { edge: Edge, above: Cover }

// The edges of some polygons, which coincide. None of them ends here, or crosses another edge.
pub data Bundled { course: Course, polygons: Cover }

// Each list of strands goes from the lowest up.
pub fn Junction.of(
  stop: Point,
  arriving: [Strand],
  leaving: [Strand],
  bundles: Bundles,
) -> Junction {
  var met = Junction {}
  met.spokes.reserve_exact(arriving.size + leaving.size)
  for strand in reverse arriving { met.add_spoke(strand) }
  for strand in leaving { met.add_spoke(strand) }
  for strand in arriving {
    if not strand.passes(stop) { continue }
    course = strand.course
    match strand.load {
      :loose(polygon) => met.passing.push(Edge { course, polygon })
      :bundle(id) => met.bundles.push(Bundled { course, polygons: bundles.polygons(id) })
    }
  }

  met
}

fn Junction.add_spoke(edit self, strand: Strand) {
  :loose(polygon) = strand.load else return
  @spokes.push(Spoke { edge: Edge { course: strand.course, polygon }, above: strand.above })
}

// Some of a set's polygons, by where they come in the list compared with one that isn't in it.
pub type Share = all | earlier | later

pub fn Share.has(self, member: Size, other: Size) -> Bool {
  match self {
    :all => true
    :earlier => member < other
    :later => member > other
  }
}

// Calls `visit` for each bundle that a border crosses between two of its edges, with the bundle's
// polygons and the share of them that's crossed. With no `from`, it starts outside them all.
pub inline fn Junction.each_bundle_crossed(self, from: Edge?, to: Edge, visit: fn(Cover, Share)) {
  for bundle in @bundles {
    start: Depth = if from is some(edge) { bundle.course.depth_of(edge.course) } else { :outside }
    if crossed(start, bundle.course.depth_of(to.course)) is some(share) {
      visit(bundle.polygons, share)
    }
  }
}

// Says which of a bundle's edges a border crosses between two depths. Along the bundle, it's inside
// the earlier polygons and outside the later ones, since those have shrunk by more.
table crossed(from: Depth, to: Depth) -> Share? {
  :outside           | :outside           => none
  :along             | :along             => none
  :inside            | :inside            => none
  :outside or :along | :outside or :along => :earlier
  :along or :inside  | :along or :inside  => :later
  _                  | _                  => :all
}
