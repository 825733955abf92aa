import /tests/shapes { at, high, low }

test "an intercept is the same from both ends of its edge" {
  (a, b) = (at(-7, 0), at(3, 4))
  expect Intercept.under(1, a, b).compare(Intercept.under(1, b, a)) == 0
  expect Intercept.under(1, a, b).rounded_up() == -5  // It's at -5.75.
  expect Intercept.under(4, a, b).rounded_up() == 2   // It's at 1.75.
  expect Intercept.west_of(1, a, b).compare_whole(3) == 0
  expect Intercept.west_of(1, a, b).rounded_up() == 3
}

test "the longest edges are told apart" {
  steeper = Intercept.under(low + 1, at(low, low), at(high - 1, high))
  flatter = Intercept.under(low + 1, at(low, low), at(high, high))
  expect steeper.compare(flatter) < 0 and flatter.rounded_up() == low + 1
}
