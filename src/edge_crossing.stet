// Where two segments cross, in whole coordinates. They have to cross.

import ./geometry { Point, Segment, turn }

// Rounds the crossing towards the start of the first segment.
pub fn near(a: Segment, b: Segment) -> Point {
  claim if a.crosses(b) {
    (x, y, zoom) = exactly(a, b)
    (result.x * zoom - x).abs() < zoom and (result.y * zoom - y).abs() < zoom
  }

  (part, whole) = fraction_along(a, b)
  Point {
    x: i32(a.from.x + (i128(a.to.x) - a.from.x) * part / whole),
    y: i32(a.from.y + (i128(a.to.y) - a.from.y) * part / whole),
  }
}

// Returns the last point that doesn't come after the crossing, in order of x and then of y. So a
// corner comes after the crossing exactly when it comes after this.
pub fn floor(a: Segment, b: Segment) -> Point {
  claim if a.crosses(b) {
    (x, y, zoom) = exactly(a, b)
    every corner: Point {
      (result < corner) == (x < corner.x * zoom or (x == corner.x * zoom and y < corner.y * zoom))
    }
  }

  (part, whole) = fraction_along(a, b)
  (east, north) = ((i128(a.to.x) - a.from.x) * part, (i128(a.to.y) - a.from.y) * part)
  x = i32(a.from.x + east / whole)
  if east % whole != 0 { return Point { x, y: i32.max_value() } }

  y = i32(a.from.y + north / whole - Int(north % whole < 0))
  prove exactly(a, b) == (x * whole, a.from.y * whole + north, whole)
  prove y * whole <= a.from.y * whole + north < (y + 1) * whole

  Point { x, y }
}

// Says how far along `a` the crossing is, as a positive numerator and denominator.
fn fraction_along(a: Segment, b: Segment) -> (i128, i128) {
  part = turn(b.from, b.to, a.from).abs()
  (part, part + turn(b.from, b.to, a.to).abs())
}

// Returns the crossing's x and y, once the plane is magnified by the third number.
spec fn exactly(a: Segment, b: Segment) -> (Int, Int, Int) {
  claim if a.crosses(b) {
    result.2 > 0 and is_in_line(a, result) and is_in_line(b, result)
  }

  // It's the mean of a's ends, each weighted by the other's distance from b.
  (start, end) = (turn(b.from, b.to, a.from).abs(), turn(b.from, b.to, a.to).abs())
  (a.from.x * end + a.to.x * start, a.from.y * end + a.to.y * start, start + end)
}

spec fn is_in_line(segment: Segment, magnified: (Int, Int, Int)) -> Bool {
  (Segment { from, to }, (x, y, zoom)) = (segment, magnified)
  (to.x - from.x) * (y - from.y * zoom) == (to.y - from.y) * (x - from.x * zoom)
}
