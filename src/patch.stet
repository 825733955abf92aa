// The parts of all the rings that go through one tile, copied into one place.

import ./geometry { Point }
import ./grid { Tile }
import ./owners { Owner, nobody, owner_at }
import ./ring { Ring }
import ./runs { Gate, Run, gate_of }

// A ring's position plus one, so that 0 can stand for none.
pub type RingId = u32

pub const no_ring: RingId = 0

// Goes through the patch's points from `first` to `last`, which are as a Run describes. The rings
// are those whose polygons lie on each side of it.
pub data Path { first: Size, last: Size, left: RingId, right: RingId, entry: Gate, exit: Gate }

pub data Patch {
  tile: Tile = Tile { west: 0, south: 0, east: 0, north: 0 },
  points: List<Point> = [],
  paths: List<Path> = [],
  is_transposed: Bool = false,  // If so, its tile, points and gates all have x and y swapped.
}

// Each path has at least one edge, and none whose ends are the same.
pub spec fn Patch.has_real_edges(self) -> Bool {
  every path in @paths {
    path.first < path.last < @points.size
      and every at in path.first..path.last { @points[at] != @points[at + 1] }
  }
}

// Returns the owner for each RingId.
pub fn owners_of(rings: [Ring]) -> List<Owner> {
  [nobody] + rings.map(ring => owner_at(ring.polygon))
}

// Replaces what the patch holds, and keeps its memory. Where two neighbours have the same run, it
// becomes one path.
pub fn Patch.load(edit self, tile: Tile, runs: [Run], rings: [Ring]) {
  claim @has_real_edges()

  (@tile, @is_transposed) = (tile, false)
  @points.clear()
  @paths.clear()
  for run in runs {
    (corners, ring) = (rings[run.ring].corners[..], run.ring + 1)
    recent = max(0, @paths.size - max_twin_distance)
    if @paths[recent..].find_where(path => is_twin(run, corners, path, @points)) is some(at) {
      @paths[recent + at].right = ring
      continue
    }

    first = @points.size
    run.copy_corners(corners, edit @points)
    last = @points.size - 1
    entry = gate_of(tile, @points[first], @points[first + 1])
    exit = gate_of(tile, @points[last], @points[last - 1])
    @paths.push(Path { first, last, left: ring, right: no_ring, entry, exit })
  }
}

// Joining twins only saves the sweep some work, so a crowded tile needn't compare all of its paths.
const max_twin_distance = 8

// Says whether a run goes back along a path of another ring.
inline fn is_twin(run: Run, corners: [Point], path: Path, points: [Point]) -> Bool {
  is_free = (path.right == no_ring) & (path.left != run.ring + 1)
  if not is_free or run.size != path.last - path.first + 1 { return false }

  var at = Int(run.first)
  for point in reverse points[path.first..=path.last] {
    if point.rank() != corners[at].rank() { return false }
    at = if at + 1 == corners.size { 0 } else { at + 1 }
  }

  true
}

// Reflects the patch in the line x = y, if its paths then turn back less often, and so make fewer
// chains. Returns how many times they still do.
pub fn Patch.face_along_paths(edit self) -> Int {
  proved require @has_real_edges()
  claim @has_real_edges()
  claim if result == 0 {
    every path in @paths { never_turns_back(@points, path.first, path.last, false) }
  }

  var in_x = 0, in_y = 0
  for done, path in @paths {
    invariant in_x >= 0 and in_y >= 0
    invariant every earlier in @paths[..done] {
      (in_x > 0 or never_turns_back(@points, earlier.first, earlier.last, false))
        and (in_y > 0 or never_turns_back(@points, earlier.first, earlier.last, true))
    }

    var (was_eastward, was_northward) = heading(@points[path.first], @points[path.first + 1])
    for at in path.first + 1..path.last {
      invariant (was_eastward, was_northward) == heading(@points[at - 1], @points[at])
      invariant in_x > 0 or never_turns_back(@points, path.first, at, false)
      invariant in_y > 0 or never_turns_back(@points, path.first, at, true)

      (is_eastward, is_northward) = heading(@points[at], @points[at + 1])
      in_x += Int(is_eastward != was_eastward)
      in_y += Int(is_northward != was_northward)
      (was_eastward, was_northward) = (is_eastward, is_northward)
    }
  }

  if in_y < in_x { @transpose() }
  min(in_x, in_y)
}

// Says whether the edges all go forward in the order of points, or all go backward.
pub spec fn never_turns_back(points: [Point], first: Int, last: Int, if_transposed: Bool) -> Bool {
  0 <= first < last < points.size and every at in first..last {
    goes_forward(points[at], points[at + 1], if_transposed)
      == goes_forward(points[first], points[first + 1], if_transposed)
  }
}

spec fn goes_forward(from: Point, to: Point, if_transposed: Bool) -> Bool {
  if if_transposed { from.transposed() < to.transposed() } else { from < to }
}

// Says whether an edge goes forward in the order of points, and whether it does once it's
// transposed.
inline fn heading(from: Point, to: Point) -> (Bool, Bool) {
  (from.rank() < to.rank(), from.transposed().rank() < to.transposed().rank())
}

fn Patch.transpose(edit self) {
  claim @points == (old @points).map(point => point.transposed()) and @paths.size == old @paths.size
  claim every at, path in old @paths {
    (@paths[at].first, @paths[at].last) == (path.first, path.last)
  }

  @is_transposed = not @is_transposed
  @tile = Tile { west: @tile.south, south: @tile.west, east: @tile.north, north: @tile.east }
  for edit point in @points { point = point.transposed() }
  for edit path in @paths {
    path = Path {
      ..path,
      left: path.right,
      right: path.left,
      entry: path.entry.transposed(),
      exit: path.exit.transposed(),
    }
  }
}

// Given who owns the tile's south-west corner, returns who owns its south-east one. Each path that
// crosses the south side swaps one of its owners for the other, so their order doesn't matter.
pub fn Patch.next_ground(self, ground: Owner, owners: [Owner]) -> Owner {
  var owner = ground
  for path in @paths {
    if (path.entry == :south) != (path.exit == :south) {
      owner ^= owners[path.left] ^ owners[path.right]
    }
  }

  owner
}
