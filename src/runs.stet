// Cuts rings into runs, each of which is one ring's way through one tile.

import ./geometry { Point, has_no_repeats }
import ./grid { Grid, Tile }

// The side by which a run enters or leaves its tile. It's `neither` for a ring that's all inside.
pub type Gate = west | south | east | north | neither

// A run has `size` of its ring's corners, from the one at `first`, and may go round past the last.
// Its first and last corners lie outside the tile, so an edge that only passes through is a run of
// two. A ring that's all inside has those two again instead. Tiles are numbered a row at a time.
pub data Run { tile: u32, ring: u32, first: u32, size: u32 }

// Adds the runs of one ring, which has to be in the grid.
pub fn cut(grid: Grid, ring: u32, corners: [Point], edit runs: List<Run>) {
  claim terminates

  var column = Int(grid.x.tile_of(corners[0].x)), row = Int(grid.y.tile_of(corners[0].y))
  var tile = grid.tile(column, row), first = 0

  // The walk starts partway through a run, so that one is finished when the walk comes back to it.
  opening = runs.size
  for at in 1..=corners.size {
    invariant is_tile(grid, column, row, tile)

    to = corners[if at < corners.size { at } else { 0 }]
    while not tile.has(to) {
      invariant is_tile(grid, column, row, tile)
      decreases grid.x.distance(column, to.x) + grid.y.distance(row, to.y)

      number = u32(row * grid.x.tiles() + column)
      runs.push(Run { tile: number, ring, first: u32(first), size: u32(at + 1 - first) })

      exit = exit_of(tile, corners[at - 1], to)
      column += Int(exit == :east) - Int(exit == :west)
      row += Int(exit == :north) - Int(exit == :south)
      (tile, first) = (grid.tile(column, row), at - 1)
    }
  }

  if runs.size == opening {
    number = u32(row * grid.x.tiles() + column)
    runs.push(Run { tile: number, ring, first: u32(corners.size - 1), size: u32(corners.size + 2) })
  } else {
    runs[opening].first = u32(first)
    runs[opening].size += u32(corners.size - first)
  }
}

spec fn is_tile(grid: Grid, column: Int, row: Int, tile: Tile) -> Bool {
  0 <= column < grid.x.tiles() and 0 <= row < grid.y.tiles() and tile == grid.tile(column, row)
}

// Says by which side the edge at one end of a run crosses, given the corner at that end.
pub inline fn gate_of(tile: Tile, end: Point, next: Point) -> Gate {
  if tile.has(end) { :neither } else { exit_of(tile, next, end) }
}

// Says by which side an edge leaves a tile that it's in, on its way to a point outside.
inline fn exit_of(tile: Tile, from: Point, to: Point) -> Gate {
  (is_eastward, is_northward) = (to.x >= tile.east, to.y >= tile.north)
  sideways: Gate = if is_eastward { :east } else { :west }
  upright: Gate = if is_northward { :north } else { :south }
  is_past_column = is_eastward | (to.x < tile.west)
  is_past_row = is_northward | (to.y < tile.south)
  if not (is_past_column & is_past_row) {
    return if is_past_column { sideways } else { upright }
  }

  // An edge that goes right through the tile's corner counts as passing north of it, whichever way
  // it runs. These are twice the distances to that corner.
  across = 2 * ((if is_eastward { tile.east } else { tile.west }) - from.x) - 1
  up = 2 * ((if is_northward { tile.north } else { tile.south }) - from.y) - 1
  area = i128(Int(to.x) - from.x) * up - i128(Int(to.y) - from.y) * across
  passes_north = if is_eastward { area <= 0 } else { area >= 0 }
  if passes_north == is_northward { upright } else { sideways }
}

pub table Gate.transposed(self) -> Gate {
  :west    => :south
  :south   => :west
  :east    => :north
  :north   => :east
  :neither => :neither
}

pub inline fn Run.prefetch(self, corners: [Point]) {
  corners.prefetch(@first)
  corners.prefetch(Int(@first) + @size - 1)
}

// Appends a run's corners to a list.
pub fn Run.copy_corners(self, corners: [Point], edit out: List<Point>) {
  require @first < corners.size
  proved require has_no_repeats(corners) and corners[0] != corners[corners.size - 1]
  spec start = old out.size
  claim terminates
  claim (old out).is_prefix_of(out) and has_no_repeats(out[start..])

  var at = Int(@first), remaining = Int(@size)
  while remaining > 0 {
    invariant out.size == start or remaining == 0 or (at == 0 and out.last() == corners.last())
    decreases remaining

    part = corners[at..min(at + remaining, corners.size)]
    out.extend(part)
    (at, remaining) = (0, remaining - part.size)
  }
}
