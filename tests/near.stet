// A plain version of where a refusal may point. Like the model, it calls nothing in the package.

import pointmap { Point, Polygon, Refusal }
import ./model { Edge, edges, rings }

// Says whether `near` is less than a unit each way from a crossing that's this fault. It's exact
// over the whole range.
pub fn is_a_crossing(refusal: Refusal, polygons: [Polygon<Int>]) -> Bool {
  near = refusal.near else return false
  ours = rings(polygons[refusal.polygons[0]])
  theirs = rings(polygons[refusal.polygons[refusal.polygons.size - 1]])
  for i, one in ours {
    for j, other in theirs {
      is_this_fault = match refusal.fault {
        :edges_cross => true
        :not_simple => i == j
        :misplaced_hole => i != j
        :too_few_corners | :interiors_overlap => false
      }

      if is_this_fault and edges(one).any(a => edges(other).any(b => cross_near(a, b, near))) {
        return true
      }
    }
  }

  false
}

fn cross_near(a: Edge, b: Edge, near: Point) -> Bool {
  (start, end) = (area(b, a.0), area(b, a.1))
  if start.sign() * end.sign() >= 0 or area(a, b.0).sign() * area(a, b.1).sign() >= 0 {
    return false
  }

  // The crossing is the mean of a's ends, each weighted by the other's distance from b.
  [(a.0.x, a.1.x, near.x), (a.0.y, a.1.y, near.y)].all(
    ((from, to, whole)) => (start * to - end * from - (start - end) * whole).abs()
      < (start - end).abs()
  )
}

fn area(edge: Edge, point: Point) -> i128 {
  (a, b) = edge
  (i128(a.x) - point.x) * (i128(b.y) - point.y) - (i128(a.y) - point.y) * (i128(b.x) - point.x)
}

// Says whether `near` is a corner at which this fault shows. It's only for the model's small grid.
pub fn is_a_faulty_corner(refusal: Refusal, polygons: [Polygon<Int>]) -> Bool {
  polygon = polygons[refusal.polygons[0]]
  near = refusal.near
    else return refusal.fault == :too_few_corners and rings(polygon).any(ring => ring.is_empty())

  if not polygons.any(any_one => rings(any_one).any(ring => ring.has(near))) { return false }
  match refusal.fault {
    :too_few_corners =>
      rings(polygon).any(ring => ring.has(near) and model.without_repeats(ring).size < 3)
    :not_simple => rings(polygon).any(ring => is_tangled_at(model.without_repeats(ring), near))
    :misplaced_hole => has_misplaced_hole_at(polygon, near)
    :edges_cross => false
    :interiors_overlap => {
      (one, other) = (magnified(polygon), magnified(polygons[refusal.polygons[1]]))
      beside(near).any(point => model.contains(one, point) and model.contains(other, point))
    }
  }
}

// The ring touches itself there, or goes round a place beside it twice or the wrong way. The right
// way is the one that it turns at its least corner.
fn is_tangled_at(ring: [Point], corner: Point) -> Bool {
  if not ring.has(corner) { return false }
  if edges(ring).count(edge => model.is_on(edge, corner)) > 2 { return true }

  (given, large) = (edges(ring), ring.map(magnified_point))
  least = given.find_min_by(edge => edge.1) else panic("it has a corner")
  right_way = area(given[least], given[(least + 1) % ring.size].1).sign()
  is_spike = given.any(a => given.any(b => a.1 == corner == b.0 and model.share_a_stretch(a, b)))
  is_spike
    or beside(corner)
      .any(point => winding(large, point) != 0 and winding(large, point) != right_way)
}

fn winding(ring: [Point], point: Point) -> Int {
  edges(ring).sum(edge => {
    is_across = (edge.0.y <= point.y) != (edge.1.y <= point.y)
    way = Int(edge.1.y - edge.0.y).sign()
    if is_across and area(edge, point).sign() == way { way } else { 0 }
  })
}

fn has_misplaced_hole_at(polygon: Polygon<Int>, corner: Point) -> Bool {
  through = rings(polygon).flat_map(ring => edges(ring)).filter(edge => model.is_on(edge, corner))
  for at, edge in through {
    if through[..at].any(other => model.share_a_stretch(edge, other)) { return true }
  }

  Polygon { outline, holes, .. } = magnified(polygon)
  beside(corner).any(
    point => holes.count(hole => model.encloses(hole, point)) > Int(model.encloses(outline, point))
  )
}

// At this scale, only the edges that go through a corner come between the points beside it.
const zoom = 100

fn magnified_point(point: Point) -> Point { Point { x: point.x * zoom, y: point.y * zoom } }

fn magnified(polygon: Polygon<Int>) -> Polygon<Int> { model.mapped(polygon, magnified_point) }

// Returns magnified points all round a corner, with one between any two edges that leave it.
fn beside(corner: Point) -> List<Point> {
  (centre, reach) = (magnified_point(corner), 2 * model.extent / model.spacing)
  var points = List<Point>()
  for east in -reach..=reach {
    for north in -reach..=reach {
      points.push(Point { x: i32(centre.x + east), y: i32(centre.y + north) })
    }
  }

  points
}
