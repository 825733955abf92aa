// A slow, plain version of the rules, which tests the polygons one by one. It calls nothing in the
// package.

import pointmap { Fault, Point, Polygon }

pub type Edge = (Point, Point)

pub fn edges(corners: [Point]) -> List<Edge> {
  List.filled_by(corners.size, i => (corners[i], corners[(i + 1) % corners.size]))
}

// Counts the edges that a ray to the east meets. The ray starts just east of the point, and runs
// just north of it.
pub fn encloses(corners: [Point], point: Point) -> Bool {
  var is_inside = false
  for i, a in corners {
    b = corners[(i + 1) % corners.size]
    (bottom, top) = if a.y < b.y { (a, b) } else { (b, a) }
    if not bottom.y <= point.y < top.y { continue }

    // These are the two x values at the ray's height, each multiplied by the edge's height.
    edge_x = i128(bottom.x) * (i128(top.y) - point.y) + i128(top.x) * (i128(point.y) - bottom.y)
    point_x = i128(point.x) * (i128(top.y) - bottom.y)
    if edge_x > point_x { is_inside = not is_inside }
  }

  is_inside
}

pub fn contains(polygon: Polygon<Int>, point: Point) -> Bool {
  encloses(polygon.outline, point) and not polygon.holes.any(hole => encloses(hole, point))
}

pub fn owner(polygons: [Polygon<Int>], point: Point) -> Int? {
  owners =
    polygons.filter_map(polygon => if contains(polygon, point) { polygon.label } else { none })
  if owners.size > 1 { panic("polygons {owners} all contain one point") }
  owners.first()
}

// The rest is only for small polygons, whose coordinates are multiples of `spacing` from 0 to
// `extent`. If no edges cross, every face then has a point with whole coordinates inside it, since
// it holds a triangle of grid points, and so that triangle's centroid.
pub const spacing = 3
pub const extent = 6 * spacing

fn somewhere(holds: fn(Point) -> Bool) -> Bool {
  for x in 0..extent {
    for y in 0..extent {
      if holds(Point { x: i32(x), y: i32(y) }) { return true }
    }
  }

  false
}

fn side(edge: Edge, point: Point) -> Int {
  (a, b) = edge
  Int((a.x - point.x) * (b.y - point.y) - (a.y - point.y) * (b.x - point.x)).sign()
}

pub fn is_on(edge: Edge, point: Point) -> Bool {
  (a, b) = edge
  side(edge, point) == 0
    and (a.x - point.x) * (b.x - point.x) + (a.y - point.y) * (b.y - point.y) <= 0
}

fn cross(a: Edge, b: Edge) -> Bool {
  side(a, b.0) * side(a, b.1) < 0 and side(b, a.0) * side(b, a.1) < 0
}

fn rings_cross(a: [Point], b: [Point]) -> Bool {
  others = edges(b)
  edges(a).any(edge => others.any(other => cross(edge, other)))
}

pub fn without_repeats(corners: [Point]) -> List<Point> {
  edges(corners).filter_map(((a, b)) => if a != b { a } else { none })
}

// No edges cross, and each corner is on its own two edges and no other.
fn is_simple(given: [Point]) -> Bool {
  corners = without_repeats(given)
  sides = edges(corners)
  corners.size >= 3
    and not rings_cross(corners, corners)
    and corners.all(corner => sides.count(edge => is_on(edge, corner)) == 2)
}

pub fn share_a_stretch(a: Edge, b: Edge) -> Bool {
  common = [a.0, a.1, b.0, b.1].filter(end => is_on(a, end) and is_on(b, end))
  common.any(end => end != common[0])
}

fn touch_at_most_at_points(a: [Point], b: [Point]) -> Bool {
  others = edges(b)
  not edges(a).any(edge => others.any(other => cross(edge, other) or share_a_stretch(edge, other)))
}

pub fn rings(polygon: Polygon<Int>) -> List<List<Point>> { [polygon.outline] + polygon.holes }

pub fn mapped(polygon: Polygon<Int>, move: fn(Point) -> Point) -> Polygon<Int> {
  holes = polygon.holes.map(hole => hole.map(move))
  Polygon { label: polygon.label, outline: polygon.outline.map(move), holes }
}

pub fn has_too_few_corners(polygon: Polygon<Int>) -> Bool {
  rings(polygon).any(ring => without_repeats(ring).size < 3)
}

pub fn has_simple_rings(polygon: Polygon<Int>) -> Bool {
  rings(polygon).all(ring => is_simple(ring))
}

pub fn has_misplaced_hole(polygon: Polygon<Int>) -> Bool {
  for i, hole in polygon.holes {
    if not touch_at_most_at_points(hole, polygon.outline) { return true }
    if somewhere(point => encloses(hole, point) and not encloses(polygon.outline, point)) {
      return true
    }

    for other in polygon.holes[..i] {
      if not touch_at_most_at_points(hole, other) { return true }
      if somewhere(point => encloses(hole, point) and encloses(other, point)) { return true }
    }
  }

  false
}

pub fn is_valid(polygon: Polygon<Int>) -> Bool {
  has_simple_rings(polygon) and not has_misplaced_hole(polygon)
}

pub fn edges_cross(a: Polygon<Int>, b: Polygon<Int>) -> Bool {
  rings(a).any(ring => rings(b).any(other => rings_cross(ring, other)))
}

pub fn all_fit(polygons: [Polygon<Int>]) -> Bool {
  for at, polygon in polygons {
    if not is_valid(polygon) or polygons[..at].any(other => clash(other, polygon)) { return false }
  }

  true
}

pub fn clash(a: Polygon<Int>, b: Polygon<Int>) -> Bool {
  edges_cross(a, b) or somewhere(point => contains(a, point) and contains(b, point))
}

// What a report says of two sound polygons.
pub fn fault_between(a: Polygon<Int>, b: Polygon<Int>) -> Fault? {
  if edges_cross(a, b) { :edges_cross } else if clash(a, b) { :interiors_overlap } else { none }
}

// A forgiving map's answer, given just the sound polygons, and the labels of the closed ones.
pub fn earliest_owner(sound: [Polygon<Int>], point: Point, closed: Set<Int> = Set()) -> Int? {
  sound.first_where(polygon => not closed.has(polygon.label) and contains(polygon, point))?.label
}
