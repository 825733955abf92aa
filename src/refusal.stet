// What's wrong with some polygons. The strict build fails with one Refusal, and each entry of a
// forgiving build's report is one too.

import ./geometry { Point }

pub table Fault     | complaint: Str {
  too_few_corners   | "has a ring of fewer than three corners"
  not_simple        | "crosses or touches itself"
  misplaced_hole    | "has a misplaced hole"
  edges_cross       | "have edges that cross"
  interiors_overlap | "overlap"
}

// One fault, as a refusal or as a report's entry. `polygons` has the positions of the one or two
// that are at fault, in ascending order. `near` is a corner at which the fault shows, or a crossing
// rounded to whole numbers. An empty ring has neither.
pub data Refusal { fault: Fault, polygons: List<Size>, near: Point? }

Refusal is Shown {
  fn text(self) -> Text {
    noun = if @polygons.size == 1 { "polygon" } else { "polygons" }
    positions = @polygons.map(polygon => "{polygon}").join(" and ")
    place = if @near is some(point) { " near ({point.x}, {point.y})" } else { "" }
    "{noun} {positions} {@fault.complaint}{place}"
  }
}

pub fn not_simple(polygon: Size, near: Point) -> Refusal {
  Refusal { fault: :not_simple, polygons: [polygon], near }
}

// Blames two polygons for a fault, unless they're the same one, which then isn't simple.
pub fn between(a: Size, b: Size, fault: Fault, near: Point) -> Refusal {
  if a == b { return not_simple(a, near) }
  Refusal { fault, polygons: [min(a, b), max(a, b)], near }
}
