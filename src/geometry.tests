import /tests/shapes { at, high, low }

fn segment(x1: Int, y1: Int, x2: Int, y2: Int) -> Segment {
  Segment { from: at(x1, y1), to: at(x2, y2) }
}

test "sides are exact across the whole range" {
  diagonal = segment(low, low, high, high - 1)
  expect diagonal.side_of(at(high - 1, high - 2)) == :below
  expect diagonal.side_of(at(low + 1, low + 1)) == :above
  expect diagonal.side_of(at(high, high - 1)) == :on
  expect diagonal.side_of(at(low, high)) == :above and diagonal.side_of(at(high, low)) == :below
}

// Asks in both ways, which have to agree. Transposing swaps left and right.
fn Segment.is_under_nudged(self, point: Point) -> Bool {
  is_under = is_left_when_nudged(@from, @to, point, is_transposed: false)
  (a, b) = (@from.transposed(), @to.transposed())
  is_left = is_left_when_nudged(min(a, b), max(a, b), point.transposed(), is_transposed: true)
  expect is_under == (is_left == (b < a))
  is_under
}

test "a point on a line is nudged east, and then north" {
  origin = at(0, 0)
  expect segment(-1, 0, 1, 0).is_under_nudged(origin)
  expect segment(-1, 1, 1, -1).is_under_nudged(origin)
  expect not segment(-1, -1, 1, 1).is_under_nudged(origin)
  expect not segment(0, -1, 0, 1).is_under_nudged(origin)
  expect not segment(low, 0, high, 1).is_under_nudged(at(low, 0))
}

test "segments that only touch don't cross" {
  base = segment(0, 0, 4, 0)
  expect base.crosses(segment(2, -1, 2, 1)) and base.crosses(segment(0, 1, 4, -1))
  for other in [
    base,
    segment(2, 0, 6, 0),
    segment(2, 0, 2, 3),
    segment(4, 0, 5, 5),
    segment(4, -1, 4, 1),
    segment(5, -1, 5, 1),
  ] {
    expect not base.crosses(other) and not other.crosses(base)
  }
}
