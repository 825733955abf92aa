import /tests/shapes { at, high, low }

test "a crossing is the same from both ends of its edge" {
  (a, b) = (at(-7, 0), at(3, 4))
  expect Crossing.under(1, a, b).compare(Crossing.under(1, b, a)) == 0
  expect Crossing.under(1, a, b).rounded_up() == -5  // It's at -5.75.
  expect Crossing.under(4, a, b).rounded_up() == 2   // It's at 1.75.
  expect Crossing.west_of(1, a, b).compare_whole(3) == 0
  expect Crossing.west_of(1, a, b).rounded_up() == 3
}

test "the longest edges are told apart" {
  steeper = Crossing.under(low + 1, at(low, low), at(high - 1, high))
  flatter = Crossing.under(low + 1, at(low, low), at(high, high))
  expect steeper.compare(flatter) < 0 and flatter.rounded_up() == low + 1
}
