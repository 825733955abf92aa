// A picture of one tile, which answers most lookups without a search. A cell that no edge touches
// has a single owner, and holds a two-bit code for it.

part proofs/cells

import ./geometry { Point }
import ./grid { Grid, cells_across, cells_up }
import ./owners { Link, Owner, nobody, outside, owned_by }
import ./patch { Patch, Path }

// The code of a cell that has to be searched, because an edge touches it or its owner has no code.
pub const mixed = 3

// Takes 64 bytes, which is one line of the cache. `links` is by code, so its last is the root of
// the tile's search. `first_point` is where that search's points start.
pub data Cells { rows: [u32; cells_up], links: [Link; 4], first_point: i32 = 0 }

// Returns the picture of a tile that has no edges.
pub fn Cells.all(owner: Owner) -> Cells {
  Cells { rows: [0; cells_up], links: [owned_by(owner); 4] }
}

pub inline fn Cells.link_at(self, column: Int, row: Int) -> Link {
  require 0 <= column < cells_across, 0 <= row < cells_up
  claim if is_marked(@rows[row], column) { result == @links[mixed] }

  @links[Int((@rows[row] >> (2 * column)) & 3)]
}

// Says whether any point of an edge is in a cell. Cells are counted from the grid's first.
spec fn touches(grid: Grid, from: Point, to: Point, column: Int, row: Int) -> Bool {
  any mix: Mix {
    mix.is_in(grid.x.position(from.x) * cells_across, grid.x.position(to.x) * cells_across, column)
      and mix.is_in(grid.y.position(from.y) * cells_up, grid.y.position(to.y) * cells_up, row)
  }
}

// Stands for a point on an edge, as the mean of its ends with these weights.
spec data Mix { from: Int, to: Int }

// Says whether the mean of two exact distances, in cells times 2^32, is in a cell.
spec fn Mix.is_in(self, from: Int, to: Int, cell: Int) -> Bool {
  whole = (@from + @to) * (1 << 32)
  @from >= 0 and @to >= 0 and cell * whole <= from * @from + to * @to < (cell + 1) * whole
}

spec fn is_marked(bits: u32, column: Int) -> Bool {
  0 <= column < cells_across and (bits >> (2 * column)) & 3 == mixed
}

// Has two bits for each cell. Its spare rows fill out a vector.
type Bits = [u32; 16]

// Draws the patch of the tile at `column` and `row`, whose south-west corner `ground` owns. It has
// no root yet.
pub simd fn Cells.draw(
  grid: Grid,
  column: Int,
  row: Int,
  patch: Patch,
  ground: Owner,
  owners: [Owner],
) -> Cells {
  // No cell that an edge touches answers by itself. A ring that's all inside has its last edge
  // twice.
  claim every path in patch.paths {
    every at in path.first..path.last - Int(path.exit == :neither) {
      every across in 0..cells_across {
        every up in 0..cells_up {
          cell = (column * cells_across + across, row * cells_up + up)
          if touches(grid, patch.points[at], patch.points[at + 1], cell.0, cell.1) {
            is_marked(result.rows[up], across)
          }
        }
      }
    }
  }

  coded = first_owners(patch.paths, ground, owners)
  origin = Place { x: (column * cells_across) << fraction, y: (row * cells_up) << fraction }

  // Each cell starts with the ground's code, which is 0. A path then swaps its two owners' codes in
  // the cells that are across it from the south-west corner.
  var codes: Bits = [0; 16], touched: Bits = [0; 16]
  for done, path in patch.paths {
    invariant every drawn in patch.paths[..done] {
      marks_edges(
        touched,
        grid,
        origin,
        patch.points,
        drawn.first,
        drawn.last - Int(drawn.exit == :neither),
      )
    }

    swap = 0x5555_5555 * (code_of(coded, owners[path.left]) ^ code_of(coded, owners[path.right]))
    var from = place_of(grid, origin, patch.points[path.first])
    if path.entry == :west { swap_rows_over(from, swap, edit codes) }

    for at in path.first..path.last - Int(path.exit == :neither) {
      invariant marks_edges(touched, grid, origin, patch.points, path.first, at)

      to = place_of(grid, origin, patch.points[at + 1])
      proof rounding_hides_no_touch(grid, origin, patch.points[at], patch.points[at + 1], from, to)
      draw_edge(from, to, swap, edit codes, edit touched)
      from = to
    }

    if path.exit == :west { swap_rows_over(from, swap, edit codes) }
  }

  var rows = [u32(0); cells_up]
  for k in 0..cells_up {
    invariant every done in 0..k {
      every across in 0..cells_across {
        if is_marked(touched[done], across) { is_marked(rows[done], across) }
      }
    }

    rows[k] = codes[k] | touched[k]
  }

  Cells { rows, links: [owned_by(coded[0]), owned_by(coded[1]), owned_by(coded[2]), outside] }
}

// Chooses the owners that get codes. Any code that's left over goes to nobody.
inline fn first_owners(paths: [Path], ground: Owner, owners: [Owner]) -> [Owner; 3] {
  var second = nobody, third = nobody
  for path in paths {
    for owner in [owners[path.left], owners[path.right]] {
      if owner == ground or owner == second { continue }
      if second == nobody { second = owner } else if third == nobody { third = owner }
    }
  }

  [ground, second, third]
}

inline fn code_of(coded: [Owner; 3], owner: Owner) -> u32 {
  if owner == coded[0] {
    0
  } else if owner == coded[1] {
    1
  } else if owner == coded[2] {
    2
  } else {
    mixed
  }
}

// A point's distance from the tile's first cell, in cells times 2^fraction and rounded down.
data Place { x: Distance, y: Distance }

type Distance = Int where -(1 << 53) <= it <= 1 << 53

const fraction = 20
const one_cell = 1 << fraction

inline fn place_of(grid: Grid, origin: Place, point: Point) -> Place {
  Place {
    x: Int((grid.x.position(point.x) * cells_across) >> (32 - fraction)) - origin.x,
    y: Int((grid.y.position(point.y) * cells_up) >> (32 - fraction)) - origin.y,
  }
}

// A path that ends west of the tile comes between the south-west corner and the rows over that end.
inline fn swap_rows_over(end: Place, swap: u32, edit codes: Bits) {
  row = i32((end.y >> fraction).clamp(-1, cells_up))
  for k in 0..16 {
    codes[k] ^= if i32(k) > row { swap } else { 0 }
  }
}

// An edge that's flatter than this is drawn as the whole of its box.
const max_slope = 32

// Covers the rounding of an edge's ends, times `max_slope`, and of its slope, times the rows.
const margin = one_cell / 1024

// The rounded slope is good enough to follow an edge for this far.
const nearby = 128 * one_cell

// Has its x at the south side of row 0, and how far east it moves in each row.
data Line { at_row_0: Int, step: Int }

inline fn Line.through(from: Place, run: Int, rise: Int) -> Line {
  proved require is_steep(run, rise)
  claim result.is_close(from, run, rise)

  step = step_of(run, rise)
  proof step_is_close(run, rise)
  if from.y.abs() <= nearby {
    proof nearby_end_is_close(from.y, run, rise, step)
    return Line { at_row_0: from.x - ((from.y * step) >> fraction), step }
  }

  Line { at_row_0: from.x - Int(i128(from.y) * run / rise), step }
}

// Floats divide more quickly than integers do.
inline fn step_of(run: Int, rise: Int) -> Int {
  (F64(run) / F64(rise) * F64(one_cell)).to_int_clamped(-max_slope * one_cell, max_slope * one_cell)
}

// The cells that an edge may touch. It stays in its box, and in row k it stays between
// `start + k * step` and `width` beyond that.
data Stroke { west: i32, east: i32, south: i32, north: i32, start: i32, step: i32, width: i32 }

inline fn Stroke.of(from: Place, to: Place) -> Stroke {
  claim result.is_in_range() and result.covers_edge(from, to)

  var stroke = Stroke {
    west: i32((min(from.x, to.x) >> fraction).clamp(0, cells_across - 1)),
    east: i32((max(from.x, to.x) >> fraction).clamp(0, cells_across - 1)),
    south: i32((min(from.y, to.y) >> fraction).clamp(-1, cells_up)),
    north: i32((max(from.y, to.y) >> fraction).clamp(-1, cells_up)),
    start: 0,
    step: 0,
    width: cells_across * one_cell,
  }

  (run, rise) = (if from.y < to.y { to.x - from.x } else { from.x - to.x }, (to.y - from.y).abs())
  if run.abs() < max_slope * rise {
    line = Line.through(from, run, rise)

    // A line that goes through the tile passes this test, which keeps a stroke in 32 bits.
    if line.at_row_0.abs() <= 1 << 29 {
      stroke.step = i32(line.step)
      stroke.start = i32(line.at_row_0) + min(stroke.step, 0) - margin
      stroke.width = max(stroke.step, -stroke.step) + 2 * margin
      proof line_covers_edge(from, to, run, rise, line, stroke)
      return stroke
    }
  }

  proof box_covers_edge(from, to, stroke)
  stroke
}

// Returns the first and last columns that it may touch in a row.
inline fn Stroke.columns(self, row: i32) -> (i32, i32) {
  low = @start + row * @step
  (min(max(low >> fraction, @west), @east), min(max((low + @width) >> fraction, @west), @east))
}

// Marks the cells that an edge may touch. In each row whose south side it crosses, it also swaps
// the codes from those cells eastward. A marked cell's code doesn't matter, so that needn't be
// exact.
inline fn draw_edge(from: Place, to: Place, swap: u32, edit codes: Bits, edit touched: Bits) {
  claim marks_edge(touched, from, to) and has_marks_of(touched, old touched)

  stroke = Stroke.of(from, to)
  Stroke { south, north, .. } = stroke
  for k in 0..16 {
    invariant every row in 0..k {
      every column in 0..cells_across {
        if stroke.covers(column, row) { is_marked(touched[row], column) }
      }
    }

    (first, last) = stroke.columns(i32(k))
    eastward = u32.max_value() <<% Int((2 * first) & 31)
    westward = u32.max_value() >> Int((30 - 2 * last) & 31)
    spec was = touched[k]
    touched[k] |= if (south <= i32(k)) & (i32(k) <= north) { eastward & westward } else { 0 }
    codes[k] ^= if (south < i32(k)) & (i32(k) <= north) { eastward & swap } else { 0 }
    proof mask_marks(was, first, last)
  }
}
