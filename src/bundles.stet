// Lets edges that coincide, with their polygons on the same side, share one slot of the line. A
// corner that touches such a bundle then needn't go through all of its edges.
//
// A bundle's own edge is as long as the one of them that goes furthest. In place of a polygon it
// has the bundle's number, which is later than any position, so it lies inside the loose edges
// along it.

part of weave

const first_bundle = 1 << 48

// `edges` is by polygon, and `polygons` has the same keys.
type Bundle { edges: Map<Size, Edge> = Map(), polygons: Cover = :bare }

fn is_bundle(edge: Edge) -> Bool { edge.polygon >= first_bundle }

// Calls `visit` with each edge of a bundle, or with the edge itself if it isn't one.
inline fn each_edge(bundles: Map<Size, Bundle>, edge: Edge, visit: fn(Edge)) {
  if not is_bundle(edge) { return visit(edge) }
  for _, member in bundles[edge.polygon].edges { visit(member) }
}

// Returns the strands that reach a stop, once the polygons that have a corner there have been taken
// out of their bundles. Where edges cross, they all are, as the crossings cost that much anyway.
fn Weave.loosen(
  edit self,
  stop: Point,
  own: [Edge],
  ground: Cover,
  strands: [Strand],
) -> List<Strand> {
  through = passing(strands, stop)
  is_crossed = through.any(edge => through[0].segment.side_of(edge.segment.to) != :on)

  var loosened = List<Strand>()
  for strand in strands {
    edge = strand.edge
    if not is_bundle(edge) {
      loosened.push(strand)
      continue
    }

    is_whole = is_crossed or edge.segment.to == stop
    polygons = if is_whole {
      @bundles[edge.polygon].edges.keys()
    } else {
      own.map(one => one.polygon)
    }

    loose = @take_out(edge.polygon, polygons)
    is_left = @bundles.has(edge.polygon)

    var above = loosened.last()?.above else ground
    if is_left and not edge.is_floor {
      above = @across_all(strand.above, loose)
      loosened.push(Strand { edge, above })
    }

    for one in loose {
      above = above.across(one.polygon, edit @serials)
      loosened.push(Strand { edge: one, above })
    }

    if is_left and edge.is_floor { loosened.push(strand) }
  }

  loosened
}

// Removes whichever of these polygons a bundle has, and returns their edges from the lowest up.
fn Weave.take_out(edit self, number: Size, polygons: [Size]) -> List<Edge> {
  edit bundle = @bundles[number]
  var loose = List<Edge>()
  for polygon in polygons {
    loose.push(bundle.edges.swap_remove(polygon) else continue)
    bundle.polygons = bundle.polygons.across(polygon, edit @serials)
  }

  if bundle.edges.is_empty() { @bundles.swap_remove(number) }
  loose.sort_by_int(edge => edge.lift())
  loose
}

// Returns the cover over a bundle as it leaves a stop, given the edges that leave under it. It goes
// round by the loose edges, from where the bundle arrived.
fn Weave.cover_past(edit self, bundle: Edge, arriving: [Strand], beneath: [Edge]) -> Cover {
  at = arriving.find_where(strand => strand.edge == bundle) else panic("a bundle has arrived")
  between = arriving[..at].map(strand => strand.edge) + beneath
  @across_all(arriving[at].above, between.filter(edge => not is_bundle(edge)))
}

fn Weave.across_all(edit self, take cover: Cover, edges: [Edge]) -> Cover {
  for edge in edges { cover = cover.across(edge.polygon, edit @serials) }
  cover
}

// Joins the strands that leave a stop along each other, with their polygons on the same side.
fn Weave.tie(edit self, strands: [Strand]) -> List<Strand> {
  var joined = List<Strand>(), first = 0
  for at, strand in strands {
    if strands.get(at + 1) is some(next) and strand.edge.depth_of(next.edge) == :along { continue }

    edge = if at == first { strand.edge } else { @join(strands[first..=at].map(one => one.edge)) }
    joined.push(Strand { edge, above: strand.above })
    first = at + 1
  }

  joined
}

// Adds edges to the bundle that's among them, or to a new one, and returns the bundle's edge.
fn Weave.join(edit self, edges: [Edge]) -> Edge {
  number = edges.first_where(edge => is_bundle(edge))?.polygon else {
    @bundles_made += 1
    first_bundle + @bundles_made
  }

  edit bundle = @bundles.get_or_insert_by(number, () => Bundle {})
  var longest = edges[0]
  for edge in edges {
    if longest.segment.to < edge.segment.to { longest = edge }
    if is_bundle(edge) { continue }
    bundle.edges[edge.polygon] = edge
    bundle.polygons = bundle.polygons.across(edge.polygon, edit @serials)
  }

  Edge { ..longest, polygon: number }
}
