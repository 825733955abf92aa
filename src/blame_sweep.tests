import /tests/shapes { box, points }

fn check_outlines(outlines: [List<Point>]) {
  var rings = List<Ring>(), rng = random.new(1)
  for polygon, outline in outlines { rings.push(Ring.outline(polygon, outline)) }

  check(rings, edit rng)
}

fn complaint(outlines: [List<Point>]) -> Text {
  check_outlines(outlines) catch refused { return "{refused}" }
  "accepted"
}

test "neighbours may share part of an edge" {
  expect complaint([box(0, 0, 4, 1), box(2, 1, 6, 2)]) == "accepted"
}

test "crossing edges are refused, and a bystander isn't named" {
  expect complaint([box(0, 2, 6, 4), box(-3, 0, 0, 4), box(2, 0, 4, 6)])
    == "polygons 0 and 2 have edges that cross near (2, 2)"
}

test "of several faults, the one that the sweep meets first is reported" {
  expect complaint([box(0, 0, 4, 4), box(-3, 0, 0, 4), box(2, 2, 6, 6)])
    == "polygons 0 and 2 overlap near (2, 2)"
}

test "overlaps are refused even where no edges cross" {
  square = box(0, 0, 4, 4)
  expect complaint([square, square]) == "polygons 0 and 1 overlap near (0, 0)"
  expect complaint([box(1, 1, 2, 2), square]) == "polygons 0 and 1 overlap near (1, 1)"
  expect complaint([square, box(2, 0, 6, 4)]) == "polygons 0 and 1 overlap near (2, 0)"
  expect complaint([square, points([(0, 2), (2, 0), (4, 2), (2, 4)])])
    == "polygons 0 and 1 overlap near (0, 2)"
}

test "an outline that isn't simple is refused" {
  bow_tie = points([(0, 0), (4, 4), (4, 0), (0, 4)])
  pinched = points([(0, 0), (4, 0), (4, 4), (2, 0), (0, 4)])
  spiked = points([(0, 0), (6, 0), (4, 0), (0, 4)])
  flat = points([(0, 0), (1, 1), (2, 2)])
  expect check_outlines([each(bow_tie, pinched, spiked, flat)]) fails Refusal {
    fault: :not_simple,
    polygons: [0],
    ..,
  }
}
