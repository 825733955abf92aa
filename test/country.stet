// Builds a map of 2 million corners on several threads, which plain tests don't get, and checks it
// against the model. Then it adds a speck inside one zone, which only one tile can notice.

import pointmap { Point, PointMap, Polygon }
import random
import /bench/region { country }
import /tests/model

fn main() -> u8 {
  var rng = random.new(1)
  var zones = country.numbered_zones(edit rng, 3.0)
  map = PointMap<Int>.new(copy zones, edit rng)
  corners = rng.sample(zones.flat_map(zone => zone.outline), 300)
  beside =
    corners.map(corner => moved(corner, rng.between(-20_000, 20_000), rng.between(-20_000, 20_000)))
  for point in corners + beside + country.customers(300, edit rng) {
    if map.label_at(point) != model.owner(zones, point) {
      Log.line("the wrong owner at ({point.x}, {point.y})")
      return 1
    }
  }

  inside = moved(country.origin, 30_000_000, 50_000_000)
  owner = model.owner(zones, inside) else panic("that's in a zone")
  zones.push(Polygon {
    label: zones.size,
    outline: [inside, moved(inside, 1, 0), moved(inside, 0, 1)],
  })

  blamed: List<Size> = [owner, zones.size - 1]
  _ = PointMap<Int>.new(zones, edit rng) catch refusal {
    if refusal.fault == :interiors_overlap and refusal.polygons == blamed { return 0 }
  }

  Log.line("the speck wasn't refused as an overlap with zone {owner}")
  1
}

fn moved(point: Point, east: Int, north: Int) -> Point {
  Point { x: i32(point.x + east), y: i32(point.y + north) }
}
