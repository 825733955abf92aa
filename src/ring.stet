// A polygon's outline or one of its holes, in the form that the sweep needs.

import ./geometry { Point, turn }
import ./refusal { Refusal }

// No corner repeats the one before it. If the ring is simple, its polygon is to the left of each
// edge.
pub type Ring { pub readonly polygon: Size, pub readonly corners: List<Point> }
  where corners.size >= 3

// The corners can run either way round, and the last may repeat the first.
pub fn Ring.outline(polygon: Size, given: [Point]) -> Ring fails Refusal {
  var corners = copy given
  corners.dedup()
  if corners.size > 1 and corners.first() == corners.last() { _ = corners.pop() }
  if corners.size < 3 {
    fail Refusal { fault: :too_few_corners, polygons: [polygon], near: corners.first() }
  }

  if not runs_anticlockwise(corners) { corners.reverse() }
  Ring { polygon, corners }
}

// A hole runs clockwise, since its polygon is outside it.
pub fn Ring.hole(polygon: Size, given: [Point]) -> Ring fails Refusal {
  Ring { polygon, corners: Ring.outline(polygon, given).corners.reversed() }
}

// A simple ring is convex at its least corner, so the turn there says which way it runs.
fn runs_anticlockwise(corners: [Point]) -> Bool {
  at = corners.find_min_by(corner => corner) else panic("a ring has corners")
  (previous, next) = neighbours(corners, at)
  turn(previous, corners[at], next) > 0
}

// Returns the corners before and after one.
pub fn neighbours(corners: [Point], at: Size) -> (Point, Point) {
  (corners[(at + corners.size - 1) % corners.size], corners[(at + 1) % corners.size])
}
