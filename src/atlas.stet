// The whole map, as a grid of tiles that each have their own trapezoidal decomposition. A tile's is
// small enough to build in the cache, and a lookup goes straight to it. Rows of tiles are grouped
// into bands, which threads build separately.

import parallel
import random
import ./band { Band, Plan }
import ./batches
import ./buckets { Buckets }
import ./cells { Cells }
import ./geometry { Point }
import ./grid { Extent, Grid, cells_across, cells_up }
import ./patch { nobody }
import ./ring { Ring }
import ./runs { Run }
import ./search { Search }
import ./tile_sweep { Misfit }

// Fewer corners than this aren't worth a thread of their own.
const least_batch = 1_000

// Bands are built this many at a time, so that their memory is used again while it's in the cache.
const bands_per_wave = 32
const max_bands = 20 * bands_per_wave

// `tiles` has a position in `cells` for each tile, a row at a time. Those with no edges share their
// owner's cells, which come first.
pub type Atlas { grid: Grid, columns: u32, tiles: List<u32>, cells: List<Cells>, search: Search }

pub fn Atlas.new(rings: [Ring], edit rng: random.Rng) -> Atlas fails Misfit {
  var extent = rings.first()?.extent else Extent.of([Point { x: 0, y: 0 }])
  for ring in rings[min(1, rings.size)..] { extent.add(ring.extent) }
  Atlas.on_grid(Grid.covering(extent), rings, edit rng)
}

// The grid has to cover the rings.
pub fn Atlas.on_grid(grid: Grid, rings: [Ring], edit rng: random.Rng) -> Atlas fails Misfit {
  (columns, rows, corners) = (grid.x.tiles(), grid.y.tiles(), rings.sum(ring => ring.corners.size))
  band_rows = rows.ceil_div((corners / least_batch).clamp(1, max_bands))
  band_count = rows.ceil_div(band_rows)
  batches_of_runs = cut_by_band(grid, rings, u32(band_rows * columns), band_count)

  (owners, seed) = (patch.owners_of(rings), rng.next())
  plan = Plan { grid, rings, owners }
  run_count = batches_of_runs.sum(batch => batch.items.size)
  var atlas = Atlas {
    grid,
    columns: u32(columns),
    tiles: [],
    cells: [],
    search: Search.with_room(run_count, corners + 2 * run_count),
  }

  atlas.tiles.reserve_exact(columns * rows)
  atlas.cells.reserve_exact(owners.size + min(run_count, columns * rows))
  for owner in 0..=Int(owners.max() else nobody) { atlas.cells.push(Cells.all(u32(owner))) }

  // While other threads build one wave, this one appends the wave before.
  var wave = List<Band>(), finished = List<Band>()
  for first in 0..band_count by bands_per_wave {
    size = min(bands_per_wave, band_count - first)
    wave.truncate(size)
    while wave.size < size { wave.push(Band.new()) }
    _ = parallel.both_complete(
      () => {
        for band in finished { atlas.append(band) }
      },
      () => wave.parallel_each((at, edit band) => {
        number = first + at
        var shuffler = random.stream(seed, number)
        own_runs = batches_of_runs.map(batch => batch.at(number))
        band.build(
          plan,
          number * band_rows,
          min((number + 1) * band_rows, rows),
          own_runs,
          edit shuffler,
        )
      }),
    )

    swap(edit wave, edit finished)
  }

  for band in finished { atlas.append(band) }

  atlas
}

// Threads cut the rings a batch at a time, and each groups its own runs.
fn cut_by_band(grid: Grid, rings: [Ring], tiles_per_band: u32, bands: Size) -> List<Buckets<Run>> {
  bounds = batches.bounds(rings, least_batch, ring => ring.corners.size)
  parallel.filled_by(bounds.size - 1, batch => {
    var found = List<Run>(), by_band = Buckets<Run>.new()
    for at in bounds[batch]..bounds[batch + 1] {
      runs.cut(grid, u32(at), rings[at].corners, edit found)
    }

    by_band.fill([found[..]], bands, run => run.tile / tiles_per_band)
    by_band
  })
}

fn Atlas.append(edit self, band: Band) {
  first = i32(@cells.size)
  for tile in band.tiles {
    @tiles.push(u32(if tile < 0 { -1 - tile } else { first + tile }))
  }

  points = @search.point_count()
  moved_by = @search.append(band.search)
  @cells.extend(band.cells)
  for edit cells in @cells[first..] {
    cells.links[3] = search.moved(cells.links[3], moved_by)
    cells.first_point += points
  }
}

// Returns the position of the polygon that owns a point.
pub fn Atlas.find(self, point: Point) -> Size? {
  if not (@grid.x.has(point.x) and @grid.y.has(point.y)) { return none }

  tile = u64(@grid.y.tile_of(point.y)) * @columns + @grid.x.tile_of(point.x)
  (across, up) = (@grid.x.cell_of(point.x, cells_across), @grid.y.cell_of(point.y, cells_up))
  cells = @cells[@tiles[tile]]
  var link = cells.link_at(across, up)
  if link >= 0 {
    @search.prefetch(link, cells.first_point)
    link = @search.find(link, point)
  }

  if link == search.outside { none } else { -2 - Int(link) }
}
