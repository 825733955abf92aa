import random
import /bench/region { city }
import ./maps { map_of }
import ./model
import ./shapes { at }

test "a city of wiggly zones agrees with the model, beside its borders and at its customers" {
  var rng = random.new(1)
  polygons = city.numbered_zones(edit rng, each(0.4, 1.5, 5.0))
  map = map_of(polygons, rng.next())
  corners = rng.sample(polygons.flat_map(polygon => polygon.outline), 200)
  beside = corners.map(
    corner => at(corner.x + rng.between(-3000, 3000), corner.y + rng.between(-3000, 3000))
  )
  for point in corners + beside + city.customers(200, edit rng) {
    expect map.label_at(point) == model.owner(polygons, point)
  }
}
