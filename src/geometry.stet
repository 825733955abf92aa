// Exact tests on points and segments. Every coordinate is an i32, and products are taken in 128
// bits, so nothing here rounds or overflows.

must not panic

// Points are ordered by x and then by y. That amounts to shearing the plane very slightly, so that
// a vertical segment leans to the right and needs no special case: its upper side is its west side.
pub data Point { x: i32, y: i32 }

Point is Ordered

// Returns a number that's in the same order as the points, and is quicker to compare.
pub fn Point.rank(self) -> Int {
  claim every other: Point {
    (result < other.x * (1 << 32) + other.y + (1 << 31)) == (self < other)
  }

  Int(@x) * (1 << 32) + (Int(@y) + (1 << 31))
}

// Reflects a point in the line x = y.
pub fn Point.transposed(self) -> Point { Point { x: @y, y: @x } }

pub data Segment { from: Point, to: Point } where from < to

pub type Side = below | on | above

// Returns twice the signed area of a triangle, which is positive if its corners run anticlockwise.
pub fn turn(a: Point, b: Point, c: Point) -> i128 {
  claim result == shoelace(a.x, a.y, b.x, b.y, c.x, c.y)

  i128(Int(b.x) - a.x) * (Int(c.y) - a.y) - i128(Int(b.y) - a.y) * (Int(c.x) - a.x)
}

// Says where a point is, compared with the line through the segment.
pub fn Segment.side_of(self, point: Point) -> Side {
  area = turn(@from, @to, point)
  if area > 0 { :above } else if area < 0 { :below } else { :on }
}

// Says whether a point is above the segment's line after it's nudged: east by a tiny amount, and
// north by 2^32 times less. No segment is that flat, so a nudged point is never on a line.
pub fn Segment.is_under_nudged(self, point: Point) -> Bool {
  claim every zoom: i128 {
    if zoom >= 1 << 65 {
      if result { nudged_area(self, point, zoom) > 0 } else { nudged_area(self, point, zoom) < 0 }
    }
  }

  turn(@from, @to, point) + Int(@to.y <= @from.y) > 0
}

// Says whether two segments pass through each other, at one point that's not an end of either.
pub fn Segment.crosses(self, other: Segment) -> Bool {
  @separates_ends_of(other) and other.separates_ends_of(self)
}

fn Segment.separates_ends_of(self, other: Segment) -> Bool {
  first = @side_of(other.from)
  second = @side_of(other.to)
  first != :on and second != :on and first != second
}

// The textbook formula for twice a triangle's signed area, in unbounded integers.
spec fn shoelace(ax: Int, ay: Int, bx: Int, by: Int, cx: Int, cy: Int) -> Int {
  (ax * by - bx * ay) + (bx * cy - cx * by) + (cx * ay - ax * cy)
}

// Magnifies the plane by `zoom`, and then really moves the point, by (2^32, 1).
spec fn nudged_area(segment: Segment, point: Point, zoom: Int) -> Int {
  shoelace(
    segment.from.x * zoom,
    segment.from.y * zoom,
    segment.to.x * zoom,
    segment.to.y * zoom,
    point.x * zoom + (1 << 32),
    point.y * zoom + 1,
  )
}
