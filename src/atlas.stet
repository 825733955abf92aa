// The whole map, as a grid of tiles that each have their own trapezoidal decomposition. A tile's is
// small enough to build in the cache, and a lookup goes straight to it. Rows of tiles are grouped
// into bands, which threads build separately.

import parallel
import random
import ./batches
import ./buckets { Buckets }
import ./cells { Cells }
import ./chains
import ./geometry { Point }
import ./grid { Extent, Grid, cells_across, cells_up }
import ./patch { Owner, Patch, Path, nobody }
import ./ring { Ring }
import ./runs { Run }
import ./search { Link, Search }
import ./tile_sweep { Misfit, TileSweep }
import ./trapezoids { Decomposition }

// Fewer corners than this aren't worth a thread of their own.
const least_batch = 2_000
const max_bands = 64

// `tiles` has a position in `cells` for each tile, a row at a time. Those with no edges share their
// owner's cells, which come first.
pub type Atlas { grid: Grid, columns: u32, tiles: List<u32>, cells: List<Cells>, search: Search }

// Here a tile with no edges has the link to its owner instead, which is negative.
type Band { tiles: List<i32> = [], cells: List<Cells> = [], search: Search = Search.new() }

pub fn Atlas.new(rings: [Ring], edit rng: random.Rng) -> Atlas fails Misfit {
  var extent = rings.first()?.extent else Extent.of([Point { x: 0, y: 0 }])
  for ring in rings[min(1, rings.size)..] { extent.add(ring.extent) }
  Atlas.on_grid(Grid.covering(extent), rings, edit rng)
}

// The grid has to cover the rings.
pub fn Atlas.on_grid(take grid: Grid, rings: [Ring], edit rng: random.Rng) -> Atlas fails Misfit {
  most_bands = (rings.sum(ring => ring.corners.size) / least_batch).clamp(1, max_bands)
  band_shift = u64((grid.y.tiles() - 1) / most_bands).bit_width()
  band_count = grid.y.tiles().ceil_div(1 << band_shift)

  bounds = batches.bounds(rings, least_batch, ring => ring.corners.size)
  runs_by_band = parallel.filled_by(bounds.size - 1, batch => {
    var found = List<Run>()
    for at in bounds[batch]..bounds[batch + 1] {
      runs.cut(grid, u32(at), rings[at].corners, edit found)
    }

    Buckets<Run>.of([found[..]], band_count, run => Int(run.row) >> band_shift)
  })

  (owners, seed) = (patch.owners_of(rings), rng.next())
  bands = parallel.filled_by(band_count, band => {
    var builder = Builder { grid, rings, owners, rng: random.stream(seed, band) }
    rows = (band << band_shift, min((band + 1) << band_shift, grid.y.tiles()))
    builder.band(rows.0, rows.1, runs_by_band.map(batch => batch.at(band)))
  })

  Atlas.join(grid, owners.max() else nobody, bands)
}

// One large list is quicker to look things up in than a list for each band.
fn Atlas.join(take grid: Grid, last_owner: Owner, take bands: List<Band>) -> Atlas {
  var tiles = List<u32>(), cells = List<Cells>()
  var joined = Search.with_room_for(bands, band => band.search)
  tiles.reserve_exact(bands.sum(band => band.tiles.size))
  cells.reserve_exact(1 + last_owner + bands.sum(band => band.cells.size))

  for owner in 0..=Int(last_owner) { cells.push(Cells.all(u32(owner))) }
  for band in take bands {
    first = cells.size
    for tile in band.tiles {
      tiles.push(u32(if tile < 0 { -1 - tile } else { first + tile }))
    }

    by = joined.append(band.search)
    cells.extend(band.cells)
    for edit each_tile in cells[first..] {
      each_tile.links[3] = search.moved(each_tile.links[3], by)
    }
  }

  Atlas { columns: u32(grid.x.tiles()), grid, tiles, cells, search: joined }
}

// What a thread needs to build a band.
type Builder {
  grid: read Grid,
  rings: [Ring],
  owners: [Owner],
  rng: random.Rng,
  patch: Patch = Patch {},
  sweep: TileSweep = TileSweep.new(),
  trapezoids: Decomposition = Decomposition.new(),
}

// Builds the rows from `first_row` up to `end_row`, given all the runs that are in them.
fn Builder.band(edit self, first_row: Int, end_row: Int, all_runs: [[Run]]) -> Band fails Misfit {
  columns = @grid.x.tiles()
  by_tile = Buckets<Run>.of(
    all_runs,
    (end_row - first_row) * columns,
    run => (run.row - first_row) * columns + run.column,
  )

  var band = Band {}
  for row in first_row..end_row {
    var ground = nobody
    for column in 0..columns {
      tile_runs = by_tile.at(band.tiles.size)
      if tile_runs.is_empty() {
        band.tiles.push(search.owned_by(ground))
        continue
      }

      @patch.load(@grid.tile(column, row), tile_runs, @rings)
      var cells = Cells.draw(@grid, column, row, @patch, ground, @owners)
      next_ground = @patch.next_ground(ground, @owners)
      cells.links[3] = @add_search(ground, edit band.search)
      band.tiles.push(i32(band.cells.size))
      band.cells.push(cells)
      ground = next_ground
    }
  }

  band
}

// Checks the patch, adds the tests that search it, and returns their root.
fn Builder.add_search(edit self, ground: Owner, edit found: Search) -> Link fails Misfit {
  reversals = @patch.face_along_paths()
  if reversals == 0 and @patch.paths is [path] and path.last - path.first <= chains.max_edges {
    return add_lone_chain(@patch, path, ground, @owners, edit found)
  }

  @sweep.run(@patch, ground, @owners, edit @rng)
  @trapezoids.build(@sweep.found, @patch, edit found, edit @rng)
}

// Most tiles have just one chain, which goes right across. It can't cross anything, and it leaves
// two trapezoids. They need no walls, since its end edges' lines never come back into the tile.
fn add_lone_chain(
  tile: Patch,
  path: Path,
  ground: Owner,
  owners: [Owner],
  edit found: Search,
) -> Link fails Misfit {
  (first, last, below, above, gate) = if tile.points[path.first].rank()
      < tile.points[path.last].rank() {
    (path.first, path.last, owners[path.right], owners[path.left], path.entry)
  } else {
    (path.last, path.first, owners[path.left], owners[path.right], path.exit)
  }

  if ground != (if gate == :south { above } else { below }) { fail Misfit {} }
  chain = found.store_chain(tile.points, first, last)
  found.add_chain_test(chain, search.owned_by(below), search.owned_by(above), tile.is_transposed)
}

// Returns the position of the polygon that owns a point.
pub fn Atlas.find(self, point: Point) -> Size? {
  if not (@grid.x.has(point.x) and @grid.y.has(point.y)) { return none }

  tile = u64(@grid.y.tile_of(point.y)) * @columns + @grid.x.tile_of(point.x)
  (across, up) = (@grid.x.cell_of(point.x, cells_across), @grid.y.cell_of(point.y, cells_up))
  var link = @cells[@tiles[tile]].link_at(across, up)
  if link >= 0 { link = @search.find(link, point) }
  if link == search.outside { none } else { -2 - Int(link) }
}
