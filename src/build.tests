import pointmap { Polygon }
import /tests/crowded { random_layout, stretched, stretched_polygon, zoomed }
import /tests/growth { rings_of }
import /tests/model { extent }
import /tests/shapes { at, high, low }

fn expect_owner(map: Atlas, polygons: [Polygon<Int>], point: Point) {
  expect (map.find(point) else -1) == (model.owner(polygons, point) else -1)
}

test "wherever the tiles' sides fall, every point has the model's owner" (seed: u64) {
  var rng = random.new(seed)
  zoom = rng.between(1, 4)
  polygons = random_layout(edit rng).map(polygon => zoomed(polygon, zoom))
  south_west = at(-rng.below(16), -rng.below(12))
  north_east = at(extent * zoom + rng.below(16), extent * zoom + rng.below(12))
  grid = Grid.with_tiles(Extent.of([south_west, north_east]), rng.between(1, 6), rng.between(1, 8))
  map = atlas_on(grid, polygons.size, rings_of(polygons), edit rng)
  for x in -1..=extent * zoom {
    for y in -1..=extent * zoom { expect_owner(map, polygons, at(x, y)) }
  }
}

test "so do points near borders that span the coordinate range and many tiles" (seed: u64) {
  var rng = random.new(seed)
  polygons = random_layout(edit rng).map(stretched_polygon)
  grid = Grid.with_tiles(
    Extent.of([at(low, low), at(high, high)]),
    rng.between(1, 30),
    rng.between(1, 30),
  )
  map = atlas_on(grid, polygons.size, rings_of(polygons), edit rng)
  for _ in 0..1000 {
    centre = stretched(at(rng.between(0, extent), rng.between(0, extent)))
    reach = 1 << rng.below(29)
    x = (centre.x + rng.between(-reach, reach)).clamp(low, high)
    y = (centre.y + rng.between(-reach, reach)).clamp(low, high)
    expect_owner(map, polygons, at(x, y))
  }
}
