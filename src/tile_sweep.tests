import /tests/crowded { random_layout, random_polygon, zoomed }
import /tests/growth { rings_of, whole_tile }
import /tests/shapes { at, box, numbered }
import ./build
import ./grid { Extent, Grid }
import ./ring { Given, Ring }
import ./sweep

fn fit_in_every_tile(rings: [Ring], tiles: Grid, edit rng: random.Rng) -> Bool {
  _ = build.atlas_on(tiles, rings.size, rings, edit rng) catch _ { return false }
  true
}

fn fit_in_plain_sweep(rings: [Ring], edit rng: random.Rng) -> Bool {
  sweep.check(rings, edit rng) catch _ { return false }
  true
}

test "wherever the tiles' sides fall, the tiles refuse just what the plain sweep does" (seed: u64) {
  var rng = random.new(seed)
  layout = random_layout(edit rng)
  for _ in 0..20 {
    zoom = rng.between(1, 7)
    polygons = layout + [random_polygon(layout.size, edit rng)]
    rings = rings_of(polygons.map(polygon => zoomed(polygon, zoom))) catch _ { continue }
    extent = Extent.of([
      at(-rng.below(16), -rng.below(12)),
      at(18 * zoom + rng.below(16), 18 * zoom + rng.below(12)),
    ])
    tiles = Grid.with_tiles(extent, rng.between(1, 9), rng.between(1, 12))
    expect fit_in_every_tile(rings, tiles, edit rng) == fit_in_plain_sweep(rings, edit rng)
  }
}

test "edges are cut at the corners that touch them, and a shared part is one chain" {
  var rng = random.new(1)
  (tile, points) = whole_tile(numbered([box(0, 0, 4, 1), box(2, 1, 6, 2)]), edit rng)
  in_order = tile.chains.sorted_by(chain => chain.from)
  described = in_order.map(chain => {
    (from, to) = (tile.vertices[chain.from].x, tile.vertices[chain.to].x)
    "{from} to {to}, ending at y = {points[chain.last].y}, under {chain.above}"
  })

  // A chain also ends where a ring that's all inside comes round to its first corner.
  expect described == [
    "0 to 4, ending at y = 1, under 1",
    "0 to 0, ending at y = 1, under 0",
    "0 to 2, ending at y = 1, under 0",
    "2 to 4, ending at y = 1, under 2",
    "2 to 2, ending at y = 2, under 0",
    "2 to 6, ending at y = 2, under 0",
    "4 to 6, ending at y = 2, under 2",
  ]

  levels = in_order.map(chain => chain.level)
  expect levels[0] < levels[2] and levels[0] < levels[3] < levels[5] and levels[6] < levels[5]
}
