test "a refusal names its polygons, and says where to look" {
  near = Point { x: 3, y: -4 }
  expect "{between(5, 2, :edges_cross, near)}"
    == "polygons 2 and 5 have edges that cross near (3, -4)"
  expect "{between(5, 5, :edges_cross, near)}" == "polygon 5 crosses or touches itself near (3, -4)"

  empty = Refusal { fault: :too_few_corners, polygons: [0], near: none }
  expect "{empty}" == "polygon 0 has a ring of fewer than three corners"
}
