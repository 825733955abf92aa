// Builds an atlas. Each tile's decomposition is small enough to build in the cache, and rows of
// tiles are grouped into bands, which threads build separately.

import parallel
import random
import ./atlas { Atlas }
import ./band { Band, Plan }
import ./batches
import ./buckets { Buckets }
import ./cells { Cells, mixed }
import ./draft { Draft }
import ./geometry { Point }
import ./grid { Extent, Grid }
import ./owners { is_answer, owner_in }
import ./patch
import ./ring { Ring }
import ./runs { Run }
import ./tile_sweep { Misfit }

// Fewer corners than this aren't worth a thread of their own.
const least_batch = 1_000

// Bands are built this many at a time, so that their memory is used again while it's in the cache.
const bands_per_wave = 24
const max_bands = 640

// The bands that have been built so far, in flat lists. `cells` starts with those of each Owner.
type Joined { tiles: List<u32>, cells: List<Cells>, search: Draft }

pub fn atlas(polygon_count: Size, rings: [Ring], edit rng: random.Rng) -> Atlas fails Misfit {
  claim if succeeds { result.search.polygon_count == polygon_count }
  claim if succeeds { covers(result.grid, rings) }

  var extent = rings.first()?.extent else Extent.of([Point { x: 0, y: 0 }])
  for ring in rings[min(1, rings.size)..] { extent.add(ring.extent) }
  atlas_on(Grid.covering(extent), polygon_count, rings, edit rng)
}

// Lookups find nothing outside the grid, so no corner may be there.
pub spec fn covers(grid: Grid, rings: [Ring]) -> Bool {
  every ring in rings {
    every corner in ring.corners { grid.has(corner) }
  }
}

// The grid has to cover the rings.
pub fn atlas_on(grid: Grid, polygon_count: Size, rings: [Ring], edit rng: random.Rng) -> Atlas
    fails Misfit {
  claim if succeeds {
    result.search.polygon_count == polygon_count and result.grid == grid
  }

  plan = Plan { grid, rings, owners: patch.owners_of(rings) }
  Joined { tiles, cells, search } = build_bands(plan, polygon_count, rng.next())

  // allow(slow-guard): lookups rely on this check, which takes little of the building time.
  Atlas { grid, columns: u32(grid.x.tiles()), tiles, cells, search: search.finish() }
}

fn build_bands(plan: Plan, polygon_count: Size, seed: u64) -> Joined fails Misfit {
  (columns, rows) = (plan.grid.x.tiles(), plan.grid.y.tiles())
  corners = plan.rings.sum(ring => ring.corners.size)
  band_rows = rows.ceil_div((corners / least_batch).clamp(1, max_bands))
  band_count = rows.ceil_div(band_rows)
  batches_of_runs = cut_by_band(plan.grid, plan.rings, u32(band_rows * columns), band_count)
  run_count = batches_of_runs.sum(batch => batch.items.size)
  var joined = Joined.new(polygon_count, columns * rows, corners, run_count)

  // While other threads build one wave, this one appends the wave before.
  var wave = List<Band>(), finished = List<Band>()
  for first in 0..band_count by bands_per_wave {
    size = min(bands_per_wave, band_count - first)
    wave.truncate(size)
    while wave.size < size { wave.push(Band.new(polygon_count)) }
    _ = parallel.both_complete(
      () => joined.append_all(finished),
      () => wave.parallel_each((at, edit band) => {
        number = first + at
        (first_row, end_row) = (number * band_rows, min((number + 1) * band_rows, rows))
        var rng = random.stream(seed, number)
        band.build(
          plan,
          first_row,
          end_row,
          batches_of_runs.map(batch => batch.at(number)),
          edit rng,
        )
      }),
    )

    swap(edit wave, edit finished)
  }

  joined.append_all(finished)
  joined
}

// Threads cut the rings a batch at a time, and each groups its own runs.
fn cut_by_band(grid: Grid, rings: [Ring], tiles_per_band: u32, bands: Size) -> List<Buckets<Run>> {
  bounds = batches.bounds(rings, least_batch, ring => ring.corners.size)
  parallel.filled_by(bounds.size - 1, batch => {
    var found = List<Run>(), by_band = Buckets<Run>.new()
    for at in bounds[batch]..bounds[batch + 1] {
      runs.cut(grid, u32(at), rings[at].corners, edit found)
    }

    by_band.fill([found[..]], bands, run => run.tile / tiles_per_band)
    by_band
  })
}

// Makes room for about the most that's usually needed, so that the lists needn't move as they grow.
fn Joined.new(polygon_count: Size, tiles: Int, corners: Int, run_count: Int) -> Joined {
  claim terminates

  var joined = Joined {
    tiles: [],
    cells: [],
    search: Draft.with_room(polygon_count, run_count, corners + 2 * run_count),
  }

  joined.tiles.reserve_exact(tiles)
  joined.cells.reserve_exact(polygon_count + 1 + min(run_count, tiles))
  for owner in 0..=polygon_count { joined.cells.push(Cells.all(u32(owner))) }
  joined
}

fn Joined.append_all(edit self, bands: [Band]) {
  claim terminates

  for band in bands {
    first = i32(@cells.size)
    for tile in band.tiles {
      @tiles.push(if is_answer(tile) { owner_in(tile) } else { u32(first + tile) })
    }

    points = @search.point_count()
    moved_by = @search.append(band.search)
    @cells.extend(band.cells)
    for edit cells in @cells[first..] {
      cells.links[mixed] = draft.moved(cells.links[mixed], moved_by)
      cells.first_point += points
    }
  }
}
