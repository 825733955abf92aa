import /tests/shapes { at }
import ./geometry { Segment }

// Each is numbered by its polygon. In a small span, many of them touch or coincide.
fn random_edges(edit rng: random.Rng) -> List<Edge> {
  span = rng.between(2, 30)
  var edges = List<Edge>()
  while edges.size < 40 {
    (a, b) = (at(rng.below(span), rng.below(span)), at(rng.below(span), rng.below(span)))
    if a < b {
      course = Course { segment: Segment { from: a, to: b }, is_floor: rng.chance(0.5) }
      edges.push(Edge { course, polygon: edges.size })
    }
  }

  edges
}

test "each crossing is swapped once or met at a stop, and each stop finds its edges" (seed: u64) {
  var rng = random.new(seed)
  edges = random_edges(edit rng)
  var stops = edges.flat_map(edge => [edge.course.segment.from, edge.course.segment.to]).sorted()
  stops.dedup()

  patience = Patience { steps: each(Int.min_value(), 1_000_000) }
  var weave = Weave.new(edges.size, patience), found = List<(Size, Size)>()
  for stop in stops {
    weave.advance(
      stop,
      (a, b) => found.push((min(a.polygon, b.polygon), max(a.polygon, b.polygon))),
    )

    own = edges.filter(edge => edge.course.segment.from == stop or edge.course.segment.to == stop)
    met = weave.pass(stop, own, edit rng)
    bundled = met.bundles.flat_map(bundle => bundle.polygons.polygons()).map(at => edges[at])
    arriving = edges_of(met.arriving, bundled)
    var here = edges.filter(edge => edge.has(stop))
    if arriving.size < here.count(edge => edge.course.segment.from != stop) {
      here.retain(edge => not own.all(other => edge.course.depth_of(other.course) == :outside))
    }

    expect arriving == here.filter(edge => edge.course.segment.from != stop)
    expect edges_of(met.leaving, bundled) == here.filter(edge => edge.course.segment.to != stop)
    expect (met.passing + bundled).sorted_by(edge => edge.polygon)
      == here.filter(edge => not own.has(edge))
    found.append(crossings(here))
  }

  expect found.sorted() == crossings(edges)
}

fn crossings(edges: [Edge]) -> List<(Size, Size)> {
  var pairs = List<(Size, Size)>()
  for at, a in edges {
    for b in edges[at + 1..] {
      if a.course.segment.crosses(b.course.segment) { pairs.push((a.polygon, b.polygon)) }
    }
  }

  pairs
}

fn Edge.has(self, point: Point) -> Bool {
  @course.segment.side_of(point) == :on and @course.segment.from <= point <= @course.segment.to
}

fn edges_of(strands: [Strand], bundled: [Edge]) -> List<Edge> {
  (strands.filter_map(strand => strand.loose_edge()) + bundled).sorted_by(edge => edge.polygon)
}
