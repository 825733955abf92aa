// Makes random polygons, on a grid so small that shared edges, corners that touch edges, and points
// in line are all common.

import pointmap { Point, Polygon }
import random
import ./model { extent, spacing }
import ./shapes { at, box, high, low }

// Returns a box, or a few corners that may well not make a simple ring.
pub fn random_ring(edit rng: random.Rng) -> List<Point> {
  size = rng.between(1, extent / spacing)
  left = rng.between(0, extent / spacing - size)
  bottom = rng.between(0, extent / spacing - size)
  corners = List.filled_by(
    if rng.chance(0.5) { 3 } else { rng.between(3, 7) },
    _ => at((left + rng.between(0, size)) * spacing, (bottom + rng.between(0, size)) * spacing),
  )

  if rng.chance(0.3) {
    box(corners[0].x, corners[0].y, corners[1].x, corners[1].y)
  } else {
    corners
  }
}

// Few random holes are in the right place, so most of the others are left out.
pub fn random_polygon(label: Int, edit rng: random.Rng) -> Polygon<Int> {
  var polygon = Polygon { label, outline: random_ring(edit rng) }
  if rng.chance(0.7) { return polygon }
  for _ in 0..10 {
    polygon.holes.push(random_ring(edit rng))
    if not model.is_valid(polygon) and rng.chance(0.95) { _ = polygon.holes.pop() }
  }

  polygon
}

pub fn fits(polygons: [Polygon<Int>], added: Polygon<Int>) -> Bool {
  model.is_valid(added) and not polygons.any(other => model.clash(other, added))
}

// Keeps each random polygon that the model says fits.
pub fn random_layout(edit rng: random.Rng) -> List<Polygon<Int>> {
  var polygons = List<Polygon<Int>>()
  for _ in 0..rng.below(120) {
    polygon = random_polygon(polygons.size, edit rng)
    if fits(polygons, polygon) { polygons.push(polygon) }
  }

  polygons
}

// Spreads the grid over the whole coordinate range, upside down.
pub fn stretched(point: Point) -> Point {
  step = (high - low) / extent
  at(low + point.x * step, high - point.y * step)
}

pub fn stretched_polygon(polygon: Polygon<Int>) -> Polygon<Int> { model.mapped(polygon, stretched) }

pub fn zoomed(polygon: Polygon<Int>, zoom: Int) -> Polygon<Int> {
  model.mapped(polygon, corner => at(corner.x * zoom, corner.y * zoom))
}
