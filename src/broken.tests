import /tests/shapes { at, box, points }

test "a polygon with rings of too few corners loses all of its rings, and is named once" {
  (rings, refusals) = tidy([
    Given { polygon: 0, corners: box(0, 0, 9, 9) },
    Given { polygon: 0, corners: points([(1, 1), (2, 2)]), is_hole: true },
    Given { polygon: 0, corners: [], is_hole: true },
    Given { polygon: 1, corners: box(0, 0, 9, 9) },
    Given { polygon: 2, corners: [] },
    Given { polygon: 2, corners: box(1, 1, 2, 2), is_hole: true },
  ])

  expect rings.map(one => one.polygon) == [1]
  expect refusals == [
    Refusal { fault: :too_few_corners, polygons: [0], near: at(1, 1) },
    Refusal { fault: :too_few_corners, polygons: [2], near: none },
  ]
}

test "tangled polygons are removed, and sound ones stay even if they overlap" (seed: u64) {
  var rings = ring.tidy_all([
    Given { polygon: 0, corners: box(0, 0, 9, 9) },
    Given { polygon: 1, corners: points([(0, 0), (10, 0), (8, 4), (0, -4)]) },
    Given { polygon: 2, corners: box(0, 0, 9, 9) },
    Given { polygon: 2, corners: box(20, 0, 29, 9), is_hole: true },
    Given { polygon: 3, corners: box(0, 0, 9, 9) },
    Given { polygon: 3, corners: box(1, 1, 2, 2), is_hole: true },
  ])

  refusals = remove_tangled(edit rings, seed)
  expect rings.map(one => one.polygon) == [0, 3, 3]
  expect refusals == [
    Refusal { fault: :not_simple, polygons: [1], near: at(4, 0) },
    Refusal { fault: :misplaced_hole, polygons: [2], near: at(20, 0) },
  ]
}
