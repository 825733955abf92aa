import /tests/shapes { at, high, low }

fn segment(from: (Int, Int), to: (Int, Int)) -> Segment {
  Segment { from: at(from.0, from.1), to: at(to.0, to.1) }
}

fn floor_either_way(a: Segment, b: Segment) -> Point {
  expect a.crosses(b) and floor(a, b) == floor(b, a)
  floor(a, b)
}

test "a crossing at whole coordinates is its own floor" {
  expect floor_either_way(segment((-9, -9), (1, 1)), segment((-5, -1), (0, -6))) == at(-3, -3)
}

test "one with a whole x is rounded to the south" {
  upright = segment((0, -9), (0, 9))
  expect floor_either_way(upright, segment((-1, -3), (1, -4))) == at(0, -4)
  expect floor_either_way(upright, segment((-1, 3), (1, 4))) == at(0, 3)
}

test "any other comes after the whole column of points to its west" {
  expect floor_either_way(segment((-1, 0), (0, 1)), segment((-1, 1), (0, 0))) == at(-1, high)
}

test "the longest segments cross exactly" {
  rising = segment((low, low), (high, high))
  expect floor_either_way(rising, segment((low, low + 1), (high, high - 1))) == at(-1, high)
  expect floor_either_way(rising, segment((low + 1, high), (high, low + 1))) == at(0, 0)
  expect near(rising, segment((low, high), (high, low))) == at(-1, -1)
}
