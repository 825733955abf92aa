import random
import /bench/layouts { Layout }
import ./maps { map_of }
import ./model
import ./shapes { at }

test "large layouts agree with the model, at corners, beside them and anywhere" {
  var rng = random.new(each(1, 2))
  polygons = each(Layout.all).polygons(2_000, edit rng)
  map = map_of(polygons, rng.next())
  corners = polygons.flat_map(polygon => polygon.outline)
  for corner in rng.sample(corners, 300) {
    beside = at(corner.x + rng.between(-1, 1), corner.y + rng.between(-1, 1))
    for point in [corner, beside, layouts.random_point(edit rng)] {
      expect map.label_at(point) == model.owner(polygons, point)
    }
  }
}
