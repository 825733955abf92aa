import /tests/shapes { at }

// Each is numbered by its polygon. In a small span, many of them touch or coincide.
fn random_edges(edit rng: random.Rng) -> List<Edge> {
  span = rng.between(2, 30)
  var edges = List<Edge>()
  while edges.size < 40 {
    (a, b) = (at(rng.below(span), rng.below(span)), at(rng.below(span), rng.below(span)))
    if a < b {
      edges.push(Edge { segment: Segment { from: a, to: b }, polygon: edges.size, is_floor: true })
    }
  }

  edges
}

test "edges that cross between stops are swapped once, and each stop finds its edges" (seed: u64) {
  var rng = random.new(seed)
  edges = random_edges(edit rng)
  var stops = edges.flat_map(edge => [edge.segment.from, edge.segment.to]).sorted()
  stops.dedup()

  var weave = Weave.new(edges.size), swapped = List<(Size, Size)>()
  for stop in stops {
    while weave.next_crossing(stop) is some((a, b)) {
      swapped.push((min(a.polygon, b.polygon), max(a.polygon, b.polygon)))
    }

    junction = weave.pass(stop, edges.filter(edge => edge.segment.from == stop), edit rng)
    here = edges.filter(edge => edge.has(stop))
    expect edges_of(junction.arriving) == here.filter(edge => edge.segment.from != stop)
    expect edges_of(junction.leaving) == here.filter(edge => edge.segment.to != stop)
  }

  var expected = List<(Size, Size)>()
  for a in edges {
    for b in edges[a.polygon + 1..] {
      if a.segment.crosses(b.segment) and not stops.any(stop => a.has(stop) and b.has(stop)) {
        expected.push((a.polygon, b.polygon))
      }
    }
  }

  expect swapped.sorted() == expected
}

fn Edge.has(self, point: Point) -> Bool {
  @segment.side_of(point) == :on and @segment.from <= point <= @segment.to
}

fn edges_of(strands: [Strand]) -> List<Edge> {
  strands.map(strand => strand.edge).sorted_by(edge => edge.polygon)
}
