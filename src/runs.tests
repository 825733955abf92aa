import random
import /tests/shapes { at }
import ./grid { Extent }

// Its tiles are 32 units square.
fn small_grid() -> Grid { Grid.with_tiles(Extent.of([at(0, 0), at(127, 127)]), 4, 4) }

fn runs_of(corners: [Point]) -> List<Run> {
  var runs = List<Run>()
  cut(small_grid(), 0, corners, edit runs)
  runs
}

fn Run.corners_in(self, ring: [Point]) -> List<Point> {
  var corners = List<Point>()
  @copy_corners(ring, edit corners)
  corners
}

fn random_ring(seed: u64) -> List<Point> {
  var rng = random.new(seed)
  List.filled_by(rng.between(3, 12), _ => at(rng.below(128), rng.below(128)))
}

test "a ring that stays in its tile is one run, with a corner repeated at each end" {
  ring = [at(1, 1), at(5, 1), at(1, 5)]
  [run] = runs_of(ring) else panic("there's one run")
  expect gate_of(small_grid().tile(0, 0), ring[2], ring[0]) == :neither
  expect run.corners_in(ring) == [ring[2], ring[0], ring[1], ring[2], ring[0]]
}

test "runs join up, from tile to tile, and have each corner inside once" (seed: u64) {
  ring = random_ring(seed)
  runs = runs_of(ring)
  expect runs.sum(run => Int(run.size) - 2) == ring.size
  for number, run in runs {
    tile = small_grid().tile(run.tile % 4, run.tile / 4)
    corners = run.corners_in(ring)
    expect corners[1..corners.size - 1].all(corner => tile.has(corner))
    if runs.size == 1 { continue }

    next = runs[(number + 1) % runs.size]
    expect not tile.has(corners[0]) and not tile.has(corners[corners.size - 1])
    exit = gate_of(tile, corners[corners.size - 1], corners[corners.size - 2])
    entry = gate_of(
      small_grid().tile(next.tile % 4, next.tile / 4),
      corners[corners.size - 2],
      corners[corners.size - 1],
    )
    expect (Int(next.tile) - run.tile, exit, entry) is (1, :east, :west)
      | (-1, :west, :east)
      | (4, :north, :south)
      | (-4, :south, :north)
    expect next.corners_in(ring)[..2] == corners.last_items(2)
  }
}

test "a ring goes through the same tiles in both directions" (seed: u64) {
  ring = random_ring(seed)
  expect runs_of(ring).map(run => run.tile).sorted()
    == runs_of(ring.reversed()).map(run => run.tile).sorted()
}

test "an edge through the corner of four tiles passes north of it" {
  expect small_grid().tile(1, 1) == Tile { west: 32, south: 32, east: 64, north: 64 }

  rising = runs_of([at(31, 31), at(32, 32), at(31, 32)])
  expect rising.map(run => (run.tile % 4, run.tile / 4)) == [(0, 0), (0, 1), (1, 1), (0, 1)]

  falling = runs_of([at(31, 32), at(32, 31), at(32, 32)])
  expect falling.map(run => (run.tile % 4, run.tile / 4)) == [(0, 1), (1, 1), (1, 0), (1, 1)]
}
