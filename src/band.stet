// Builds a band of whole rows of tiles. Each row starts outside every polygon, so a band needs
// nothing from the others, and threads can build them side by side.

import random
import ./buckets { Buckets }
import ./cells { Cells, mixed }
import ./draft { Draft, goes_east }
import ./grid { Grid }
import ./owners { Link, Owner, nobody, owned_by }
import ./patch { Patch, Path }
import ./ring { Ring }
import ./runs { Run }
import ./search { max_edges }
import ./tile_sweep { Misfit, TileSweep }
import ./trapezoids { Decomposition }

// What every band reads.
pub data Plan { grid: read Grid, rings: [Ring], owners: [Owner] }

// One of these serves for many bands, so that it seldom allocates.
pub type Band {
  // By tile, a position in `cells`. A tile with no edges has the link to its owner instead.
  pub readonly tiles: List<i32> = [],
  pub readonly cells: List<Cells> = [],
  pub readonly search: Draft,
  by_tile: Buckets<Run> = Buckets.new(),
  patch: Patch = Patch {},
  sweep: TileSweep = TileSweep.new(),
  trapezoids: Decomposition = Decomposition.new(),
}

pub fn Band.new(polygon_count: Size) -> Band { Band { search: Draft.new(polygon_count) } }

// How many runs ahead their corners are fetched, since they're scattered over the caller's rings.
const lookahead = 12

// Builds the rows from `first_row` up to `end_row`, given all the runs that are in them.
pub fn Band.build(
  edit self,
  plan: Plan,
  first_row: Int,
  end_row: Int,
  all_runs: [[Run]],
  edit rng: random.Rng,
) fails Misfit {
  claim terminates
  claim never uses random.stream  // All of its random numbers come from `rng`.

  columns = plan.grid.x.tiles()
  @by_tile.fill(all_runs, (end_row - first_row) * columns, run => run.tile - first_row * columns)
  @tiles.clear()
  @cells.clear()
  @search.clear()

  var fetched = 0
  for row in first_row..end_row {
    var ground = nobody
    for column in 0..columns {
      runs = @by_tile.at(@tiles.size)
      if runs.is_empty() {
        @tiles.push(owned_by(ground))
        continue
      }

      for _ in runs {
        if @by_tile.items.get(fetched + lookahead) is some(run) {
          run.prefetch(plan.rings[run.ring].corners)
        }

        fetched += 1
      }

      @patch.load(plan.grid.tile(column, row), runs, plan.rings)
      var cells = Cells.draw(plan.grid, column, row, @patch, ground, plan.owners)
      next_ground = @patch.next_ground(ground, plan.owners)
      cells.first_point = @search.point_count()
      cells.links[mixed] = @add_search(ground, plan.owners, edit rng)
      @tiles.push(i32(@cells.size))
      @cells.push(cells)
      ground = next_ground
    }
  }
}

// Checks the patch, adds the tests that search it, and returns their root.
fn Band.add_search(edit self, ground: Owner, owners: [Owner], edit rng: random.Rng) -> Link
    fails Misfit {
  proved require @patch.has_real_edges()

  reversals = @patch.face_along_paths()
  if reversals == 0 and @patch.paths is [path] and path.last - path.first <= max_edges {
    return add_lone_chain(@patch, path, ground, owners, edit @search)
  }

  @sweep.run(@patch, ground, owners, edit rng)
  @trapezoids.build(@sweep.found, @patch, edit @search, edit rng)
}

// Most tiles have just one chain, which goes right across. It can't cross anything, and it leaves
// two trapezoids. They need no walls, since its end edges' lines never come back into the tile.
fn add_lone_chain(
  tile: Patch,
  path: Path,
  ground: Owner,
  owners: [Owner],
  edit found: Draft,
) -> Link fails Misfit {
  proved require goes_east(tile.points, path.first, path.last)
    or goes_east(tile.points, path.last, path.first)

  is_eastward = tile.points[path.first] < tile.points[path.last]
  (first, last, below, above, gate) = if is_eastward {
    (path.first, path.last, owners[path.right], owners[path.left], path.entry)
  } else {
    (path.last, path.first, owners[path.left], owners[path.right], path.exit)
  }

  // The south-west corner is under the chain, unless that comes in through the south side.
  if ground != (if gate == :south { above } else { below }) { fail Misfit {} }
  chain = found.store_chain(tile.points, first, last)
  found.add_chain_test(chain, found.link_to(below), found.link_to(above), tile.is_transposed)
}
