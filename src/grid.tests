import random
import /bench/layouts { Layout }

test "a coordinate is in the last tile that starts at it or before" (
  a: i32,
  b: i32,
  c: i32,
  tiles: u8,
) {
  [low, middle, high] = [a, b, c].sorted() else panic("there are three")
  scale = Scale.new(low, high, Int(tiles) + 1, cells_up)
  expect 1 <= scale.tiles() <= Int(tiles) + 1
  expect scale.starts[0] == low and scale.starts[scale.tiles()] == Int(high) + 1
  expect scale.tile_of(middle) == scale.starts.count(start => start <= middle) - 1
  for tile in 0..scale.tiles() {
    expect scale.tile_of(i32(scale.starts[tile])) == tile
    expect scale.tile_of(i32(scale.starts[tile + 1] - 1)) == tile
  }
}

test "an extent has a ring's box, and how far it goes all the way round" {
  extent = Extent.of([Point { x: 1, y: -2 }, Point { x: 5, y: 0 }, Point { x: -3, y: 7 }])
  expect extent.low == Point { x: -3, y: -2 } and extent.high == Point { x: 5, y: 7 }
  expect extent.travel_x == 16.0 and extent.travel_y == 18.0 and extent.corners == 3
}

fn grid_of(layout: Layout) -> Grid {
  var rng = random.new(1)
  polygons = layout.polygons(2_400, edit rng)
  var extent = Extent.of(polygons[0].outline)
  for polygon in polygons[1..] { extent.add(Extent.of(polygon.outline)) }
  Grid.covering(extent)
}

test "tiles are fewer or longer where edges would cross too many of them" {
  (patchwork, stripes, fan) = (grid_of(:patchwork), grid_of(:stripes), grid_of(:fan))
  expect patchwork.x.tiles() > 10 and patchwork.y.tiles() > 10
  expect stripes.x.tiles() <= 3 and stripes.y.tiles() > 50
  expect fan.x.tiles() * fan.y.tiles() <= 3
}
