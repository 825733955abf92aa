// Makes polygons by colouring the triangles of a small grid, and tracing round each colour. Their
// rings touch at many points, which those that are drawn one by one seldom do. The rings may cross
// where they touch, and a corner may have slipped, so only the model knows whether they fit.

import pointmap { Point, Polygon }
import random
import ./model { Edge, extent, spacing }
import ./shapes

pub fn random_mosaic(edit rng: random.Rng) -> List<Polygon<Int>> {
  var borders = List.filled(rng.between(2, 3), List<Edge>())
  for triangle in triangles(rng.between(2, 6), rng.between(2, 6)) {
    edit border = borders[rng.below(borders.size)]
    for (from, to) in model.edges(triangle) {
      if border.find((to, from)) is some(at) { border.remove(at) } else { border.push((from, to)) }
    }
  }

  // The third colour, if there is one, is empty ground.
  var polygons = List<Polygon<Int>>()
  for border in borders[..2] { add_polygons(trace(copy border, edit rng), edit polygons) }
  if not polygons.is_empty() and rng.chance(0.4) {
    slip(edit polygons[rng.below(polygons.size)].outline, edit rng)
  }

  polygons
}

// Moves a corner to a point of the grid that's next to it.
fn slip(edit ring: [Point], edit rng: random.Rng) {
  edit corner = ring[rng.below(ring.size)]
  corner = grid_point(
    (corner.x / spacing + rng.between(-1, 1)).clamp(0, extent / spacing),
    (corner.y / spacing + rng.between(-1, 1)).clamp(0, extent / spacing),
  )
}

// Each runs anticlockwise. The squares' diagonals alternate, so that eight meet at some corners.
fn triangles(columns: Int, rows: Int) -> List<List<Point>> {
  var found = List<List<Point>>()
  for x in 0..columns {
    for y in 0..rows {
      square = [
        grid_point(x, y),
        grid_point(x + 1, y),
        grid_point(x + 1, y + 1),
        grid_point(x, y + 1),
      ]
      for first in [x + y, x + y + 2] {
        found.push(List.filled_by(3, k => square[(first + k) % 4]))
      }
    }
  }

  found
}

fn grid_point(x: Int, y: Int) -> Point { shapes.at(x * spacing, y * spacing) }

// Walks along the edges, turning any way at each fork, and cuts off each loop that it makes.
fn trace(take edges: List<Edge>, edit rng: random.Rng) -> List<List<Point>> {
  rng.shuffle(edit edges)
  var rings = List<List<Point>>(), path = List<Point>()
  while not edges.is_empty() {
    if path.size <= 1 { path = [edges[0].0] }
    next = edges.find_where(edge => path.last() == edge.0) else panic("borders are closed")
    (_, to) = edges.swap_remove(next)
    if path.find(to) is some(start) { rings.push(without_straights(path.split_off(start))) }
    path.push(to)
  }

  rings
}

fn without_straights(ring: [Point]) -> List<Point> {
  List
    .filled_by(ring.size, k => [ring[k], ring[(k + 1) % ring.size], ring[(k + 2) % ring.size]])
    .filter_map(bend => if twice_area(bend) != 0 { bend[1] } else { none })
}

fn twice_area(ring: [Point]) -> Int { model.edges(ring).sum(((a, b)) => a.x * b.y - a.y * b.x) }

// Puts each clockwise ring in the smallest outline that can hold it, or else in the largest.
fn add_polygons(rings: [List<Point>], edit polygons: List<Polygon<Int>>) {
  first = polygons.size
  for outline in rings.filter(ring => twice_area(ring) > 0).sorted_by(ring => twice_area(ring)) {
    polygons.push(Polygon { label: polygons.size, outline })
  }

  for hole in rings.filter(ring => twice_area(ring) < 0) {
    home = polygons[first..].find_where(polygon => model.is_valid(Polygon {
      label: 0,
      outline: polygon.outline,
      holes: [hole],
    }))

    polygons[first + (home else polygons.size - first - 1)].holes.push(hole)
  }
}
