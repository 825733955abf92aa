// Puts a whole layout in one tile, for the tests of its sweep, its decomposition and its search.

import pointmap { Point, Polygon }
import random
import /bench/layouts { Layout }
import /src/chains { Chains }
import /src/grid { Extent, Grid }
import /src/owners { nobody }
import /src/patch { Patch }
import /src/runs { Run }
import /src/tile_sweep { TileSweep }
import ./rings { rings_of }

// The tests that count steps and nodes take their mean over this many shuffles.
pub const shuffles = 4

// Puts all the polygons in one tile, and returns its chains and the points that they refer to.
pub fn whole_tile(polygons: [Polygon<Int>], edit rng: random.Rng) -> (Chains, List<Point>) {
  rings = rings_of(polygons)
  tiles = Grid.with_tiles(Extent.of(rings.flat_map(each_ring => each_ring.corners)), 1, 1)
  var all = List<Run>(), sweep = TileSweep.new(), tile = Patch {}
  for number, each_ring in rings { runs.cut(tiles, u32(number), each_ring.corners, edit all) }
  tile.load(tiles.tile(0, 0), all, rings)
  sweep.run(tile, nobody, patch.owners_of(rings), edit rng)
  (sweep.found, tile.points)
}

// One tile is the worst case for a decomposition. The chains are in the sweep's order, which is a
// bad one to add them in.
pub fn tile_of(layout: Layout, corners: Int, edit rng: random.Rng) -> (Chains, List<Point>) {
  polygons = layout.polygons(corners, edit rng)
  (tile, points) = whole_tile(polygons, edit rng)

  // Cutting edges at the corners that touch them adds at most one chain for each corner.
  expect tile.chains.size <= 2 * polygons.sum(polygon => polygon.outline.size)
  (tile, points)
}
