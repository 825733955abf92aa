// The whole map, as a grid of tiles that each have their own trapezoidal decomposition. A tile's is
// small enough to build in the cache, and a lookup goes straight to it. Rows of tiles are grouped
// into bands, which threads build separately.

import parallel
import random
import ./batches
import ./buckets { Buckets }
import ./cells { Cells }
import ./chains
import ./geometry { Point }
import ./grid { Extent, Grid, cells_across, cells_up }
import ./patch { Owner, Patch, Path, nobody }
import ./ring { Ring }
import ./runs { Run }
import ./search { Link, Search }
import ./tile_sweep { Misfit, TileSweep }
import ./trapezoids { Decomposition }

// Fewer corners than this aren't worth a thread of their own.
const least_batch = 2_000
const max_bands = 64

// `tiles` has a number for each tile, a row at a time. If the tile has no edges, that's the link to
// its owner, which is negative. Otherwise it's a position in `cells`, whose first is all zeros.
type Band { tiles: List<i32>, cells: List<Cells>, search: Search }

// A band has 2^band_shift rows.
pub type Atlas { grid: Grid, band_shift: Int, bands: List<Band> }

pub fn Atlas.new(rings: [Ring], edit rng: random.Rng) -> Atlas fails Misfit {
  var extent = rings.first()?.extent else Extent.of([Point { x: 0, y: 0 }])
  for ring in rings[min(1, rings.size)..] { extent.add(ring.extent) }
  Atlas.on_grid(Grid.covering(extent), rings, edit rng)
}

// The grid has to cover the rings.
pub fn Atlas.on_grid(take grid: Grid, rings: [Ring], edit rng: random.Rng) -> Atlas fails Misfit {
  most_bands = (rings.sum(ring => ring.corners.size) / least_batch).clamp(1, max_bands)
  band_shift = u64((grid.y.tiles() - 1) / most_bands).bit_width()
  band_count = grid.y.tiles().ceil_div(1 << band_shift)

  bounds = batches.bounds(rings, least_batch, ring => ring.corners.size)
  runs_by_band = parallel.filled_by(bounds.size - 1, batch => {
    var found = List<Run>()
    for at in bounds[batch]..bounds[batch + 1] {
      runs.cut(grid, u32(at), rings[at].corners, edit found)
    }

    Buckets<Run>.of([found[..]], band_count, run => Int(run.row) >> band_shift)
  })

  (owners, seed) = (patch.owners_of(rings), rng.next())
  bands = parallel.filled_by(band_count, band => {
    var builder = Builder { grid, rings, owners, rng: random.stream(seed, band) }
    rows = (band << band_shift, min((band + 1) << band_shift, grid.y.tiles()))
    builder.band(rows.0, rows.1, runs_by_band.map(batch => batch.at(band)))
  })

  Atlas { grid, band_shift, bands }
}

// What a thread needs to build a band.
type Builder {
  grid: read Grid,
  rings: [Ring],
  owners: [Owner],
  rng: random.Rng,
  patch: Patch = Patch {},
  sweep: TileSweep = TileSweep.new(),
  trapezoids: Decomposition = Decomposition.new(),
}

// Builds the rows from `first_row` up to `end_row`, given all the runs that are in them.
fn Builder.band(edit self, first_row: Int, end_row: Int, all_runs: [[Run]]) -> Band fails Misfit {
  columns = @grid.x.tiles()
  by_tile = Buckets<Run>.of(
    all_runs,
    (end_row - first_row) * columns,
    run => (run.row - first_row) * columns + run.column,
  )

  var band = Band {
    tiles: [],
    cells: [Cells { rows: [0; cells_up], links: [0; 4] }],
    search: Search.new(),
  }

  for row in first_row..end_row {
    var ground = nobody
    for column in 0..columns {
      tile_runs = by_tile.at(band.tiles.size)
      if tile_runs.is_empty() {
        band.tiles.push(search.owned_by(ground))
        continue
      }

      @patch.load(@grid.tile(column, row), tile_runs, @rings)
      var cells = Cells.draw(@grid, column, row, @patch, ground, @owners)
      next_ground = @patch.next_ground(ground, @owners)
      cells.links[3] = @add_search(ground, edit band.search)
      band.tiles.push(i32(band.cells.size))
      band.cells.push(cells)
      ground = next_ground
    }
  }

  band
}

// Checks the patch, adds the tests that search it, and returns their root.
fn Builder.add_search(edit self, ground: Owner, edit found: Search) -> Link fails Misfit {
  reversals = @patch.face_along_paths()
  if reversals == 0 and @patch.paths is [path] and path.last - path.first <= chains.max_edges {
    return add_lone_chain(@patch, path, ground, @owners, edit found)
  }

  @sweep.run(@patch, ground, @owners, edit @rng)
  @trapezoids.build(@sweep.found, @patch, edit found, edit @rng)
}

// Most tiles have just one chain, which goes right across. It can't cross anything, and it leaves
// two trapezoids. They need no walls, since its end edges' lines never come back into the tile.
fn add_lone_chain(
  tile: Patch,
  path: Path,
  ground: Owner,
  owners: [Owner],
  edit found: Search,
) -> Link fails Misfit {
  (first, last, below, above, gate) = if tile.points[path.first].rank()
      < tile.points[path.last].rank() {
    (path.first, path.last, owners[path.right], owners[path.left], path.entry)
  } else {
    (path.last, path.first, owners[path.left], owners[path.right], path.exit)
  }

  if ground != (if gate == :south { above } else { below }) { fail Misfit {} }
  chain = found.store_chain(tile.points, first, last)
  found.add_chain_test(chain, search.owned_by(below), search.owned_by(above), tile.is_transposed)
}

// Returns the position of the polygon that owns a point.
pub fn Atlas.find(self, point: Point) -> Size? {
  if not (@grid.x.has(point.x) and @grid.y.has(point.y)) { return none }

  (across, up) = (@grid.x.cell_of(point.x), @grid.y.cell_of(point.y))
  (column, row) = (across / cells_across, up / cells_up)
  band = @bands[row >> @band_shift]
  tile = band.tiles[(row & ((1 << @band_shift) - 1)) * @grid.x.tiles() + column]

  // One of these two is 0. A branch would be hard to predict, and would keep the processor from
  // waiting for several lookups' memory at once.
  first = min(tile, 0) | band.cells[max(tile, 0)].link_at(across % cells_across, up % cells_up)
  link = band.search.find(first, point)
  if link == search.outside { none } else { -2 - Int(link) }
}
