import pointmap { Polygon }
import /tests/crowded { random_layout, random_polygon, zoomed }
import /tests/one_tile { whole_tile }
import /tests/rings { fit_in_blame_sweep, rings_of }
import /tests/shapes { at, box, numbered, points }
import ./build
import ./grid { Extent, Grid }
import ./owners { nobody }
import ./ring { Ring }
import ./runs { Run }

fn fit_in_every_tile(rings: [Ring], tiles: Grid, edit rng: random.Rng) -> Bool {
  _ = build.atlas_on(tiles, rings.size, rings, edit rng) catch _ { return false }
  true
}

test "wherever the tiles' sides fall, the tiles refuse just what the sweep for blame does" (
  seed: u64,
) {
  var rng = random.new(seed)
  layout = random_layout(edit rng)
  for _ in 0..20 {
    zoom = rng.between(1, 7)
    polygons = layout + [random_polygon(layout.size, edit rng)]
    rings = rings_of(polygons.map(polygon => zoomed(polygon, zoom))) catch _ { continue }
    extent = Extent.of([
      at(-rng.below(16), -rng.below(12)),
      at(18 * zoom + rng.below(16), 18 * zoom + rng.below(12)),
    ])
    tiles = Grid.with_tiles(extent, rng.between(1, 9), rng.between(1, 12))
    expect fit_in_every_tile(rings, tiles, edit rng) == fit_in_blame_sweep(rings, edit rng)
  }
}

test "edges are cut at the corners that touch them, and a shared part is one chain" {
  var rng = random.new(1)
  (tile, corners) = whole_tile(numbered([box(0, 0, 4, 1), box(2, 1, 6, 2)]), edit rng)
  in_order = tile.chains.sorted_by(chain => chain.from)
  described = in_order.map(chain => {
    (from, to) = (tile.vertices[chain.from].x, tile.vertices[chain.to].x)
    "{from} to {to}, ending at y = {corners[chain.last].y}, under {chain.above}"
  })

  // A chain also ends where a ring that's all inside comes round to its first corner.
  expect described == [
    "0 to 4, ending at y = 1, under 1",
    "0 to 0, ending at y = 1, under 0",
    "0 to 2, ending at y = 1, under 0",
    "2 to 4, ending at y = 1, under 2",
    "2 to 2, ending at y = 2, under 0",
    "2 to 6, ending at y = 2, under 0",
    "4 to 6, ending at y = 2, under 2",
  ]

  levels = in_order.map(chain => chain.level)
  expect levels[0] < levels[2] and levels[0] < levels[3] < levels[5] and levels[6] < levels[5]
}

// Sweeps just the tile from (0, 0) to (31, 31), whose sides lie half a unit outside those. Another
// tile often notices the same fault, so building a whole map would hide a check that's missing.
fn sweep_one_tile(polygons: [Polygon<Int>], ground: Owner = nobody) {
  rings = rings_of(polygons)
  tiles = Grid.with_tiles(Extent.of([at(-32, -32), at(95, 95)]), 4, 4)
  var all = List<Run>(), tile = Patch {}, line = TileSweep.new(), rng = random.new(1)
  for number, each_ring in rings { runs.cut(tiles, u32(number), each_ring.corners, edit all) }
  tile.load(tiles.tile(1, 1), all.filter(run => run.tile == 5), rings)
  line.run(tile, ground, patch.owners_of(rings), edit rng)
}

fn outlines(corners: [List<(Int, Int)>]) -> List<Polygon<Int>> { numbered(corners.map(points)) }

test "a tile refuses a spike whose tip is through an edge, which then leaves the tile" {
  slope: List<(Int, Int)> = [(-9, 25), (40, -9), (-9, -9)]
  sweep_one_tile(outlines([slope, [(5, 40), (10, 20), (8, 40)]]), ground: 1)
  expect sweep_one_tile(outlines([slope, [(5, 40), (10, 3), (8, 40)]]), ground: 1) fails Misfit {}
}

test "a tile refuses a polygon that comes in through its south side, on ground that's owned" {
  peak = points([(5, -5), (10, 5), (15, -5)])
  sweep_one_tile(numbered([peak]))
  expect sweep_one_tile(numbered([box(-9, -9, 40, 40), peak]), ground: 1) fails Misfit {}
}

test "a tile refuses edges that cross right on its west side" {
  expect sweep_one_tile(
    outlines([[(-11, 20), (10, 1), (-11, -9)], [(-11, 1), (10, 20), (-11, 40)]]),
    ground: 1,
  ) fails Misfit {}
}

test "a tile refuses a third edge along a border" {
  notch = points([(10, 10), (20, 10), (20, 20)])
  holed = Polygon<Int> { label: 0, outline: points([(20, 0), (20, 30), (0, 10)]), holes: [notch] }
  expect sweep_one_tile([holed, Polygon { label: 1, outline: notch }]) fails Misfit {}
}

test "a tile refuses a ring that runs back along itself, right across the tile" {
  // In the second, the two edges have the same ends, like twins.
  slit = points([(-20, 10), (50, 10), (50, 50), (60, 50), (each(60, 50), 10)])
  expect sweep_one_tile(numbered([slit]), ground: 1) fails Misfit {}
}

test "a border has only one twin, so two polygons can't fill the same hole" {
  lake = box(10, 10, 90, 90)
  country = Polygon<Int> { label: 0, outline: box(0, 0, 99, 99), holes: [lake] }
  polygons = [country, Polygon { label: 1, outline: lake }, Polygon { label: 2, outline: lake }]
  tiles = Grid.with_tiles(Extent.of(country.outline), 3, 3)
  var rng = random.new(1)
  expect fit_in_every_tile(rings_of(polygons[..2]), tiles, edit rng)
  expect not fit_in_every_tile(rings_of(polygons), tiles, edit rng)
}

test "a tile with a lone chain refuses it on the wrong ground" {
  // This hole is outside its outline, and on this grid no tile that's swept can tell.
  stray = Polygon<Int> {
    label: 0,
    outline: points([(72, 18), (54, 36), (45, 72)]),
    holes: [points([(27, 0), (9, 0), (0, 18), (9, 54)])],
  }

  var rng = random.new(1)
  tiles = Grid.with_tiles(Extent.of([at(-14, -10), at(86, 75)]), 4, 4)
  expect not fit_in_every_tile(rings_of([stray]), tiles, edit rng)
}
