// Exact tests on points and segments. Every coordinate is an i32, and products are taken in 128
// bits, so nothing here rounds or overflows.

must not panic

// Points are ordered by x and then by y. That amounts to shearing the plane very slightly, so that
// a vertical segment leans to the right and needs no special case: its upper side is its west side.
pub data Point { x: i32, y: i32 }

Point is Ordered

// Returns a number that's in the same order as the points, and is quicker to compare.
pub fn Point.rank(self) -> Int {
  claim every other: Point {
    (result < other.x * (1 << 32) + other.y + (1 << 31)) == (self < other)
  }

  Int(@x) * (1 << 32) + (Int(@y) + (1 << 31))
}

// Reflects a point in the line x = y.
pub fn Point.transposed(self) -> Point { Point { x: @y, y: @x } }

// No point is the same as the one before it.
pub spec fn has_no_repeats(points: [Point]) -> Bool {
  every at in 1..points.size { points[at - 1] != points[at] }
}

pub data Segment { from: Point, to: Point } where from < to

pub type Side = below | on | above

// Returns twice the signed area of a triangle, which is positive if its corners run anticlockwise.
pub fn turn(a: Point, b: Point, c: Point) -> i128 {
  claim result == shoelace(a.x, a.y, b.x, b.y, c.x, c.y)

  // Taking the differences as Ints keeps each product to one instruction.
  (bx, by, cx, cy) = (Int(b.x) - a.x, Int(b.y) - a.y, Int(c.x) - a.x, Int(c.y) - a.y)
  i128(bx) * i128(cy) - i128(by) * i128(cx)
}

// Says where a point is, compared with the line through the segment.
pub fn Segment.side_of(self, point: Point) -> Side {
  area = turn(@from, @to, point)
  if area > 0 { :above } else if area < 0 { :below } else { :on }
}

// Says whether a point is left of the line from one end to the other, after it's nudged: east by a
// tiny amount, and north by 2^32 times less. No edge is that flat, so a nudged point is never on a
// line. If all three points are transposed, so is the nudge.
pub fn is_left_when_nudged(from: Point, to: Point, point: Point, is_transposed: Bool) -> Bool {
  claim every zoom: i128 {
    if zoom >= 1 << 65 and from < to {
      area = nudged_area(from, to, point, is_transposed, zoom)
      if result { area > 0 } else { area < 0 }
    }
  } by {
    // The turn is a whole number, so once it's magnified, the nudge matters only if it's 0.
    prove nudged_area(from, to, point, is_transposed, zoom)
      == zoom * (zoom * turn(from, to, point) + push(from, to, is_transposed))
  }

  turn(from, to, point) + Int(if is_transposed { from.x < to.x } else { to.y <= from.y }) > 0
}

// Says whether two segments pass through each other, at one point that's not an end of either.
pub fn Segment.crosses(self, other: Segment) -> Bool {
  @separates_ends_of(other) and other.separates_ends_of(self)
}

fn Segment.separates_ends_of(self, other: Segment) -> Bool {
  first = @side_of(other.from)
  second = @side_of(other.to)
  first != :on and second != :on and first != second
}

// The textbook formula for twice a triangle's signed area, in unbounded integers.
spec fn shoelace(ax: Int, ay: Int, bx: Int, by: Int, cx: Int, cy: Int) -> Int {
  (ax * by - bx * ay) + (bx * cy - cx * by) + (cx * ay - ax * cy)
}

// Magnifies the plane by `zoom`, and then really moves the point, by (2^32, 1) or its transpose.
pub spec fn nudged_area(
  from: Point,
  to: Point,
  point: Point,
  is_transposed: Bool,
  zoom: Int,
) -> Int {
  shoelace(
    from.x * zoom,
    from.y * zoom,
    to.x * zoom,
    to.y * zoom,
    point.x * zoom + (if is_transposed { 1 } else { 1 << 32 }),
    point.y * zoom + (if is_transposed { 1 << 32 } else { 1 }),
  )
}

// What the nudge adds to twice the area, before it's magnified.
spec fn push(from: Point, to: Point, is_transposed: Bool) -> Int {
  (dx, dy) = (to.x - from.x, to.y - from.y)
  if is_transposed { dx * (1 << 32) - dy } else { dx - dy * (1 << 32) }
}
