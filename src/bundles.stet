// Lets edges that coincide, with their polygons on the same side, share one strand of the line. A
// corner that touches such a bundle then needn't go through all of its edges.
//
// Wherever a cover is made, `serials` is the sweep's count of forks, as for `Cover.across`.

import ./cover { Cover }
import ./edges { Edge }
import ./geometry { Point }
import ./strand { BundleId, Strand }

// `edges` is by polygon, and `polygons` has the same keys.
type Bundle { edges: Map<Size, Edge> = Map(), polygons: Cover = :bare }

pub type Bundles { by_id: Map<BundleId, Bundle> = Map(), last_id: BundleId = 0 }

pub fn Bundles.new() -> Bundles { Bundles {} }

pub fn Bundles.polygons(self, id: BundleId) -> Cover { @by_id[id].polygons }

// Calls `visit` with each edge that a strand stands for.
pub inline fn Bundles.each_edge(self, strand: Strand, visit: fn(Edge)) {
  match strand.load {
    :loose(polygon) => visit(Edge { course: strand.course, polygon })
    :bundle(id) => for _, edge in @by_id[id].edges { visit(edge) }
  }
}

// Joins the strands that leave a stop along each other.
pub fn Bundles.tie(edit self, strands: [Strand], edit serials: Int) -> List<Strand> {
  var tied = List<Strand>(), first = 0
  for at, strand in strands {
    if strands.get(at + 1) is some(next) and strand.course.depth_of(next.course) == :along {
      continue
    }

    tied.push(if at == first { strand } else { @join(strands[first..=at], edit serials) })
    first = at + 1
  }

  tied
}

// Adds loose strands to the bundle that's among them, or to a new one. Its strand goes as far as
// the longest of them.
fn Bundles.join(edit self, strands: [Strand], edit serials: Int) -> Strand {
  id = if strands.first_where(strand => strand.load is :bundle(_))?.load is some(:bundle(known)) {
    known
  } else {
    @last_id += 1
    @last_id
  }

  edit bundle = @by_id.get_or_insert_by(id, () => Bundle {})
  var longest = strands[0].course
  for strand in strands {
    if longest.segment.to < strand.course.segment.to { longest = strand.course }
    :loose(polygon) = strand.load else continue
    bundle.edges[polygon] = Edge { course: strand.course, polygon }
    bundle.polygons = bundle.polygons.across(polygon, edit serials)
  }

  Strand { course: longest, load: :bundle(id), above: strands[strands.size - 1].above }
}

// Takes each polygon that has a corner at a stop out of the bundles that reach it, and puts its
// edge among those strands. Where edges cross, it takes them all, as the crossings cost that much
// anyway. `ground` is the cover under the strands.
pub fn Bundles.loosen(
  edit self,
  edit strands: List<Strand>,
  stop: Point,
  own: [Edge],
  ground: Cover,
  edit serials: Int,
) {
  if not strands.any(strand => strand.load is :bundle(_)) { return }

  is_crossed = any_cross(strands, stop)
  var loosened = List<Strand>()
  for strand in strands {
    :bundle(id) = strand.load else {
      loosened.push(strand)
      continue
    }

    is_undone = is_crossed or not strand.passes(stop)
    polygons = if is_undone { @by_id[id].edges.keys() } else { own.map(edge => edge.polygon) }
    loose = @take_out(id, polygons, edit serials)

    // What's left of the bundle lies inside the loose edges: under ceilings, and over floors.
    is_left = @by_id.has(id)
    var above = loosened.last()?.above else ground
    if is_left and not strand.course.is_floor {
      above = strand.above
      for edge in loose { above = above.across(edge.polygon, edit serials) }
      loosened.push(Strand { ..strand, above })
    }

    for edge in loose {
      above = above.across(edge.polygon, edit serials)
      loosened.push(Strand { ..Strand.of(edge), above })
    }

    if is_left and strand.course.is_floor { loosened.push(strand) }
  }

  strands = loosened
}

// Strands that pass through a stop cross there, unless they're all in line.
fn any_cross(strands: [Strand], stop: Point) -> Bool {
  first = strands.first_where(strand => strand.passes(stop)) else return false
  strands.any(strand => first.course.segment.side_of(strand.course.segment.to) != :on)
}

// Removes whichever of these polygons a bundle has, and returns their edges from the lowest up.
fn Bundles.take_out(edit self, id: BundleId, polygons: [Size], edit serials: Int) -> List<Edge> {
  edit bundle = @by_id[id]
  var loose = List<Edge>()
  for polygon in polygons {
    loose.push(bundle.edges.swap_remove(polygon) else continue)
    bundle.polygons = bundle.polygons.across(polygon, edit serials)
  }

  if bundle.edges.is_empty() { @by_id.swap_remove(id) }
  loose.sort_by_int(edge => Strand.of(edge).lift())
  loose
}

// Returns the cover over a bundle as it leaves a stop, given the strands that leave under it. It
// goes round by the loose edges, from where the bundle arrived.
pub fn cover_past(id: BundleId, arriving: [Strand], beneath: [Strand], edit serials: Int) -> Cover {
  at = arriving.find_where(strand => strand.load == :bundle(id)) else panic("a bundle has arrived")
  var cover = copy arriving[at].above
  for side in [arriving[..at], beneath] {
    for strand in side {
      if strand.load is :loose(polygon) { cover = cover.across(polygon, edit serials) }
    }
  }

  cover
}
