// What the sweep for clashes finds at one stop: the edges that meet there, and who covers the
// ground between them.

import ./bundles { Bundles }
import ./cover { Cover }
import ./edges { Course, Depth, Edge }
import ./geometry { Point }
import ./strand { Strand }

// Each list goes from the lowest up.
pub type Junction {
  pub readonly arriving: List<Strand>,
  pub readonly leaving: List<Strand>,
  pub readonly passing: List<Edge> = [],     // The loose edges that both arrive and leave.
  pub readonly bundles: List<Bundled> = [],  // The bundles that do.
}

// The edges of some polygons, which coincide. None of them ends here, or crosses another edge.
pub data Bundled { course: Course, polygons: Cover }

pub fn Junction.of(
  stop: Point,
  take arriving: List<Strand>,
  take leaving: List<Strand>,
  bundles: Bundles,
) -> Junction {
  var met = Junction { arriving, leaving }
  for strand in met.arriving {
    if not strand.passes(stop) { continue }
    course = strand.course
    match strand.load {
      :loose(polygon) => met.passing.push(Edge { course, polygon })
      :bundle(id) => met.bundles.push(Bundled { course, polygons: bundles.polygons(id) })
    }
  }

  met
}

// Says whether there's only a corner of one border here.
pub fn Junction.is_bend(self) -> Bool { @arriving.size == 1 and @leaving.size == 1 }

// Goes once round the stop, and calls `visit` with each spoke and the cover just over it. A spoke
// is a loose edge on one side of the stop, so one that passes through makes two.
pub inline fn Junction.each_spoke(self, visit: fn(Edge, Cover)) {
  for strand in reverse @arriving { visit(strand.loose_edge() else continue, strand.above) }
  for strand in @leaving { visit(strand.loose_edge() else continue, strand.above) }
}

// Some of a set's polygons, by where they come in the list compared with one that isn't in it.
pub type Share = all | earlier | later

pub fn Share.has(self, member: Size, other: Size) -> Bool {
  match self {
    :all => true
    :earlier => member < other
    :later => member > other
  }
}

// Calls `visit` for each bundle that a border crosses between two of its edges, with the bundle's
// polygons and the share of them that's crossed. With no `from`, it starts outside them all.
pub inline fn Junction.each_bundle_crossed(self, from: Edge?, to: Edge, visit: fn(Cover, Share)) {
  for bundle in @bundles {
    start: Depth = if from is some(edge) { bundle.course.depth_of(edge.course) } else { :outside }
    if crossed(start, bundle.course.depth_of(to.course)) is some(share) {
      visit(bundle.polygons, share)
    }
  }
}

// Says which of a bundle's edges a border crosses between two depths. Along the bundle, it's inside
// the earlier polygons and outside the later ones, since those have shrunk by more.
table crossed(from: Depth, to: Depth) -> Share? {
  :outside           | :outside           => none
  :along             | :along             => none
  :inside            | :inside            => none
  :outside or :along | :outside or :along => :earlier
  :along or :inside  | :along or :inside  => :later
  _                  | _                  => :all
}
