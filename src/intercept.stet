// Where an edge meets the line along a tile's side, as an exact fraction.

import ./geometry { Point }

// The distance along the line is `numerator / denominator`, and the denominator is positive.
pub data Intercept { numerator: i128, denominator: Int }

// Returns the x at which an edge meets the line that's half a unit south of `y`. It has to meet it.
pub inline fn Intercept.under(y: Int, from: Point, to: Point) -> Intercept {
  denominator = 2 * (Int(to.y) - from.y).abs()
  part = (2 * (y - from.y) - 1).abs()
  Intercept { numerator: i128(from.x) * denominator + i128(Int(to.x) - from.x) * part, denominator }
}

// Returns the y at which an edge meets the line that's half a unit west of `x`.
pub inline fn Intercept.west_of(x: Int, from: Point, to: Point) -> Intercept {
  Intercept.under(x, from.transposed(), to.transposed())
}

// Returns a number with the sign of this distance less the other.
pub inline fn Intercept.compare(self, other: Intercept) -> i128 {
  @numerator * other.denominator - other.numerator * @denominator
}

pub inline fn Intercept.compare_whole(self, whole: i32) -> i128 {
  @numerator - i128(whole) * @denominator
}

pub fn Intercept.rounded_up(self) -> i32 {
  quotient = i32(@numerator / @denominator)
  quotient + i32(@compare_whole(quotient) > 0)
}
