import pointmap { Polygon }
import /tests/crowded { random_layout, random_polygon }
import /tests/shapes { at, box, numbered }
import ./grid { Extent, Grid }
import ./patch
import ./ring { Given, Ring }
import ./runs { Run }
import ./sweep

fn rings_of(polygons: [Polygon<Int>], zoom: i32) -> List<Ring>? {
  var given = List<Given>()
  for position, polygon in polygons {
    for number, corners in [polygon.outline] + polygon.holes {
      zoomed = corners.map(corner => Point { x: corner.x * zoom, y: corner.y * zoom })
      given.push(Given { polygon: position, corners: zoomed, is_hole: number > 0 })
    }
  }

  ring.tidy_all(given) catch _ { none }
}

fn fit_in_every_tile(rings: [Ring], tiles: Grid, edit rng: random.Rng) -> Bool {
  var all = List<Run>(), tile_sweep = TileSweep {}, tile = Patch {}
  for number, each_ring in rings { runs.cut(tiles, u32(number), each_ring.corners, edit all) }

  owners = patch.owners_of(rings)
  for row in 0..tiles.y.tiles() {
    var ground = nobody
    for column in 0..tiles.x.tiles() {
      tile.load(
        tiles.tile(column, row),
        all.filter(run => run.column == column and run.row == row),
        rings,
      )
      tile_sweep.run(tile, ground, owners, edit rng) catch _ { return false }
      ground = tile.next_ground(ground, owners)
    }
  }

  true
}

fn fit_in_plain_sweep(rings: [Ring], edit rng: random.Rng) -> Bool {
  _ = sweep.subdivide(rings.size, rings, edit rng) catch _ { return false }
  true
}

test "wherever the tiles' sides fall, the tiles refuse just what the plain sweep does" (seed: u64) {
  var rng = random.new(seed)
  layout = random_layout(edit rng)
  for _ in 0..20 {
    zoom = rng.between(1, 7)
    rings = rings_of(layout + [random_polygon(layout.size, edit rng)], i32(zoom)) else continue
    extent = Extent.of([
      at(-rng.below(16), -rng.below(12)),
      at(18 * zoom + rng.below(16), 18 * zoom + rng.below(12)),
    ])
    tiles = Grid.with_tiles(extent, rng.between(1, 9), rng.between(1, 12))
    expect fit_in_every_tile(rings, tiles, edit rng) == fit_in_plain_sweep(rings, edit rng)
  }
}

test "edges that neighbours share become one chain, and the levels count upwards" {
  var rng = random.new(1), all = List<Run>(), tile_sweep = TileSweep {}, tile = Patch {}
  rings = rings_of(numbered([box(0, 0, 4, 1), box(0, 1, 4, 2)]), 1) else panic("they're boxes")
  tiles = Grid.with_tiles(Extent.of([at(0, 0), at(4, 2)]), 1, 1)
  for number, each_ring in rings { runs.cut(tiles, u32(number), each_ring.corners, edit all) }
  tile.load(tiles.tile(0, 0), all, rings)
  tile_sweep.run(tile, nobody, patch.owners_of(rings), edit rng)

  shared = tile_sweep.found.chains.filter(
    chain => tile.points[chain.first] == at(0, 1) and tile.points[chain.last] == at(4, 1)
  )
  expect shared.map(chain => chain.above) == [2]
  expect tile_sweep.found.chains.count(chain => chain.level < shared[0].level and chain.above == 1)
    > 0
}
