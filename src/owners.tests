test "a position comes back from its owner and its link" {
  position = Size(each(0, 1, 2_147_483_646))
  link = owned_by(owner_at(position))
  expect position_in(link) == position and owner_in(link) == owner_at(position)
  expect is_link(link, position + 1, 0) and not is_link(link, position, 0)
}

test "nobody owns the outside" {
  expect owned_by(nobody) == outside and position_in(outside) is none and is_link(outside, 0, 0)
}
