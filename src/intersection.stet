// Where two segments cross, in whole coordinates. They have to cross.

import ./geometry { Point, Segment, turn }

// Rounds the crossing towards the start of the first segment.
pub fn near(a: Segment, b: Segment) -> Point {
  (part, whole) = fraction_along(a, b)
  Point {
    x: i32(a.from.x + (i128(a.to.x) - a.from.x) * part / whole),
    y: i32(a.from.y + (i128(a.to.y) - a.from.y) * part / whole),
  }
}

// Returns the last point that doesn't come after the crossing, in order of x and then of y. So a
// corner comes after the crossing exactly when it comes after this.
pub fn floor(a: Segment, b: Segment) -> Point {
  (part, whole) = fraction_along(a, b)
  (east, north) = ((i128(a.to.x) - a.from.x) * part, (i128(a.to.y) - a.from.y) * part)
  x = i32(a.from.x + east / whole)
  if east % whole != 0 { return Point { x, y: i32.max_value() } }
  Point { x, y: i32(a.from.y + north / whole - Int(north % whole < 0)) }
}

// Says how far along `a` the crossing is, as a positive numerator and denominator.
fn fraction_along(a: Segment, b: Segment) -> (i128, i128) {
  part = turn(b.from, b.to, a.from).abs()
  (part, part + turn(b.from, b.to, a.to).abs())
}
