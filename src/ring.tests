const a = Point { x: 0, y: 0 }
const b = Point { x: 4, y: 0 }
const c = Point { x: 0, y: 3 }

test "an outline is turned anticlockwise" {
  expect Ring.outline(0, [a, b, c]).corners == [a, b, c]
  expect Ring.outline(0, [c, b, a]).corners == [a, b, c]
}

test "a hole is turned clockwise" {
  expect Ring.of(0, each([a, b, c], [c, b, a]), is_hole: true).corners == [c, b, a]
}

test "a corner that repeats the one before it is dropped" {
  expect Ring.outline(0, [a, a, b, b, b, c, a, a]).corners == [a, b, c]
}

test "a ring needs three corners that aren't repeats" {
  expect Ring.outline(7, [a, b, b, a]) fails Refusal { fault: :too_few_corners, polygons: [7], .. }
  expect Ring.outline(7, [a, a, a]) fails Refusal { fault: :too_few_corners, near: some(_), .. }
  expect Ring.outline(7, []) fails Refusal { fault: :too_few_corners, near: none, .. }
}

test "of many rings, the first with too few corners is refused" {
  var given = List.filled_by(3, polygon => Given { polygon, corners: [a, b, c].repeat(20_000) })
  expect tidy_all(copy given).map(ring => ring.polygon) == [0, 1, 2]

  given.insert(2, Given { polygon: 1, corners: [a, b], is_hole: true })
  given.push(Given { polygon: 3, corners: [] })
  expect tidy_all(given) fails Refusal { fault: :too_few_corners, polygons: [1], .. }
}
