fn check_outlines(outlines: [List<(i32, i32)>]) {
  var rings = List<Ring>(), rng = random.new(1)
  for polygon, outline in outlines {
    rings.push(Ring.outline(polygon, outline.map(((x, y)) => Point { x, y })))
  }

  check(rings, edit rng)
}

fn box(left: i32, bottom: i32, right: i32, top: i32) -> List<(i32, i32)> {
  [(left, bottom), (right, bottom), (right, top), (left, top)]
}

fn complaint(outlines: [List<(i32, i32)>]) -> Text {
  check_outlines(outlines) catch refused { return "{refused}" }
  "accepted"
}

test "neighbours may share part of an edge" {
  expect complaint([box(0, 0, 4, 1), box(2, 1, 6, 2)]) == "accepted"
}

test "crossing edges are refused, and a bystander isn't named" {
  expect complaint([box(0, 2, 6, 4), box(-3, 0, 0, 4), box(2, 0, 4, 6)])
    == "polygons 0 and 2 have edges that cross near (2, 2)"
}

test "of several faults, the one that the sweep meets first is reported" {
  expect complaint([box(0, 0, 4, 4), box(-3, 0, 0, 4), box(2, 2, 6, 6)])
    == "polygons 0 and 2 overlap near (2, 2)"
}

test "overlaps are refused even where no edges cross" {
  square = box(0, 0, 4, 4)
  expect complaint([square, square]) == "polygons 0 and 1 overlap near (0, 0)"
  expect complaint([box(1, 1, 2, 2), square]) == "polygons 0 and 1 overlap near (1, 1)"
  expect complaint([square, box(2, 0, 6, 4)]) == "polygons 0 and 1 overlap near (2, 0)"
  expect complaint([square, [(0, 2), (2, 0), (4, 2), (2, 4)]])
    == "polygons 0 and 1 overlap near (0, 2)"
}

test "an outline that isn't simple is refused" {
  bow_tie: List<(i32, i32)> = [(0, 0), (4, 4), (4, 0), (0, 4)]
  pinched: List<(i32, i32)> = [(0, 0), (4, 0), (4, 4), (2, 0), (0, 4)]
  spiked: List<(i32, i32)> = [(0, 0), (6, 0), (4, 0), (0, 4)]
  flat: List<(i32, i32)> = [(0, 0), (1, 1), (2, 2)]
  expect check_outlines([each(bow_tie, pinched, spiked, flat)]) fails Refusal {
    fault: :not_simple,
    polygons: [0],
    ..,
  }
}
