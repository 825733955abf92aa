// The parts of all the rings that go through one tile, copied into one place.

import ./geometry { Point }
import ./grid { Tile }
import ./ring { Ring }
import ./runs { Gate, Run, gate_of }

// A ring's or a polygon's position plus one, so that 0 can stand for none.
pub type RingId = u32
pub type Owner = u32

pub const nobody: u32 = 0

// Goes through the patch's points from `first` to `last`, which are as a Run describes. The rings
// are those whose polygons lie on each side of it.
pub data Path { first: Size, last: Size, left: RingId, right: RingId, entry: Gate, exit: Gate }

pub data Patch {
  tile: Tile = Tile { west: 0, south: 0, east: 0, north: 0 },
  points: List<Point> = [],
  paths: List<Path> = [],
  is_transposed: Bool = false,  // If so, its tile, points and gates all have x and y swapped.
}

// Returns the owner for each RingId.
pub fn owners_of(rings: [Ring]) -> List<Owner> {
  [nobody] + rings.map(ring => u32(ring.polygon + 1))
}

// Replaces what the patch holds, and keeps its memory. Where two neighbours have the same run, it
// becomes one path.
pub fn Patch.load(edit self, tile: Tile, runs: [Run], rings: [Ring]) {
  (@tile, @is_transposed) = (tile, false)
  @points.clear()
  @paths.clear()
  for run in runs {
    first = @points.size
    run.copy_corners(rings[run.ring].corners, edit @points)
    last = @points.size - 1
    ring = run.ring + 1
    if edit @paths.last_items(max_twin_distance)
          .first_where(other => is_twin(@points, first, ring, other))
        is some(twin) {
      twin.right = ring
      @points.truncate(first)
    } else {
      entry = gate_of(tile, @points[first], @points[first + 1])
      exit = gate_of(tile, @points[last], @points[last - 1])
      @paths.push(Path { first, last, left: ring, right: nobody, entry, exit })
    }
  }
}

// Joining twins only saves the sweep some work, so a crowded tile needn't compare all of its paths.
const max_twin_distance = 8

// Says whether the points from `first` on go back along a path of another ring.
inline fn is_twin(points: [Point], first: Size, ring: RingId, path: Path) -> Bool {
  if points.size - 1 - first != path.last - path.first { return false }
  if path.right != nobody or path.left == ring { return false }
  for step in 0..points.size - first {
    if points[first + step].rank() != points[path.last - step].rank() { return false }
  }

  true
}

// Reflects the patch in the line x = y, if its paths then turn back less often, and so make fewer
// chains. Returns how many times they still do.
pub fn Patch.face_along_paths(edit self) -> Int {
  var in_x = 0, in_y = 0
  for path in @paths {
    corners = @points[path.first..=path.last]
    in_x += count_reversals(corners, corner => corner.rank())
    in_y += count_reversals(corners, corner => corner.transposed().rank())
  }

  if in_y < in_x { @transpose() }
  min(in_x, in_y)
}

inline fn count_reversals(corners: [Point], rank_of: fn(Point) -> Int) -> Int {
  var rank = rank_of(corners[1]), was_rising = rank_of(corners[0]) < rank, reversals = 0
  for corner in corners[2..] {
    is_rising = rank < rank_of(corner)
    reversals += Int(is_rising != was_rising)
    (rank, was_rising) = (rank_of(corner), is_rising)
  }

  reversals
}

fn Patch.transpose(edit self) {
  @is_transposed = not @is_transposed
  @tile = Tile { west: @tile.south, south: @tile.west, east: @tile.north, north: @tile.east }
  for edit point in @points { point = point.transposed() }
  for edit path in @paths {
    path = Path {
      ..path,
      left: path.right,
      right: path.left,
      entry: path.entry.transposed(),
      exit: path.exit.transposed(),
    }
  }
}

// Given who owns the tile's south-west corner, returns who owns its south-east one. Each path that
// crosses the south side swaps one of its owners for the other, so their order doesn't matter.
pub fn Patch.next_ground(self, ground: Owner, owners: [Owner]) -> Owner {
  var owner = ground
  for path in @paths {
    if (path.entry == :south) != (path.exit == :south) {
      owner ^= owners[path.left] ^ owners[path.right]
    }
  }

  owner
}
