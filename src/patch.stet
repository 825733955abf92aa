// The parts of all the rings that go through one tile, copied into one place.

import ./geometry { Point }
import ./grid { Tile }
import ./ring { Ring }
import ./runs { Gate, Run }

// A ring's or a polygon's position plus one, so that 0 can stand for none.
pub type RingId = u32
pub type Owner = u32

pub const nobody: u32 = 0

// Goes through the patch's points from `first` to `last`, which are as a Run describes. The rings
// are those whose polygons lie on each side of it.
pub data Path { first: Size, last: Size, left: RingId, right: RingId, entry: Gate, exit: Gate }

pub data Patch {
  tile: Tile = Tile { west: 0, south: 0, east: 0, north: 0 },
  points: List<Point> = [],
  paths: List<Path> = [],
}

// Returns the owner for each RingId.
pub fn owners_of(rings: [Ring]) -> List<Owner> {
  [nobody] + rings.map(ring => u32(ring.polygon + 1))
}

// Replaces what the patch holds, and keeps its memory.
pub fn Patch.load(edit self, tile: Tile, runs: [Run], rings: [Ring]) {
  @tile = tile
  @points.clear()
  @paths.clear()
  for run in runs {
    first = @points.size
    run.copy_corners(rings[run.ring].corners, edit @points)
    @paths.push(Path {
      first,
      last: @points.size - 1,
      left: run.ring + 1,
      right: nobody,
      entry: run.entry,
      exit: run.exit,
    })
  }
}

// Given who owns the tile's south-west corner, returns who owns its south-east one. Each path that
// crosses the south side swaps one of its owners for the other, so their order doesn't matter.
pub fn Patch.next_ground(self, ground: Owner, owners: [Owner]) -> Owner {
  var owner = ground
  for path in @paths {
    if (path.entry == :south) != (path.exit == :south) {
      owner ^= owners[path.left] ^ owners[path.right]
    }
  }

  owner
}
