// Builds a map of a million corners in each layout, and checks some of its answers against the
// model. If any step were quadratic, this would take hours.

import pointmap { PointMap }
import random
import /bench/layouts { Layout }
import /tests/model

fn main() -> u8 {
  var rng = random.new(1)
  for layout in Layout.all {
    polygons = layout.polygons(1_000_000, edit rng)
    map = PointMap<Int>.new(polygons, edit rng)
    corners = rng.sample(polygons.flat_map(polygon => polygon.outline), 20)
    for point in corners + List.filled_by(20, _ => layouts.random_point(edit rng)) {
      if map.label_at(point) != model.owner(polygons, point) {
        Log.line("{layout.name}: the wrong owner at ({point.x}, {point.y})")
        return 1
      }
    }
  }

  0
}
