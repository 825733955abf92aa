// A picture of one tile, which answers most lookups without a search. A cell that no edge touches
// has a single owner, and holds a two-bit code for it.

import ./draft { owned_by }
import ./geometry { Point }
import ./grid { Grid, cells_across, cells_up }
import ./patch { Owner, Patch, Path, nobody }
import ./search { Link }

// The code of a cell that has to be searched, because an edge touches it or its owner has no code.
pub const mixed = 3

// Takes 64 bytes, which is one line of the cache. `links` is by code, so its last is the root of
// the tile's search. `first_point` is where that search's points start.
pub data Cells { rows: [u32; cells_up], links: [Link; 4], first_point: i32 = 0 }

// Returns the picture of a tile that has no edges.
pub fn Cells.all(owner: Owner) -> Cells {
  Cells { rows: [0; cells_up], links: [owned_by(owner); 4] }
}

pub inline fn Cells.link_at(self, column: Int, row: Int) -> Link {
  require 0 <= column < cells_across, 0 <= row < cells_up

  @links[Int((@rows[row] >> (2 * column)) & 3)]
}

// Has two bits for each cell. Its spare rows fill out a vector.
type Bits = [u32; 16]

// Draws the patch of the tile at `column` and `row`, whose south-west corner `ground` owns. It has
// no root yet.
pub simd fn Cells.draw(
  grid: Grid,
  column: Int,
  row: Int,
  patch: Patch,
  ground: Owner,
  owners: [Owner],
) -> Cells {
  coded = first_owners(patch.paths, ground, owners)
  origin = Place { x: (column * cells_across) << fraction, y: (row * cells_up) << fraction }

  // Each cell starts with the ground's code, which is 0. A path then swaps its two owners' codes in
  // the cells that are across it from the south-west corner.
  var codes: Bits = [0; 16], touched: Bits = [0; 16]
  for path in patch.paths {
    swap = 0x5555_5555 * (code_of(coded, owners[path.left]) ^ code_of(coded, owners[path.right]))
    var from = place_of(grid, origin, patch.points[path.first])
    if path.entry == :west { swap_rows_over(from, swap, edit codes) }

    // A ring that's all inside has its last edge twice.
    for at in path.first + 1..=path.last - Int(path.exit == :neither) {
      to = place_of(grid, origin, patch.points[at])
      draw_edge(from, to, swap, edit codes, edit touched)
      from = to
    }

    if path.exit == :west { swap_rows_over(from, swap, edit codes) }
  }

  var rows = [u32(0); cells_up]
  for k in 0..cells_up { rows[k] = codes[k] | touched[k] }
  Cells {
    rows,
    links: [owned_by(coded[0]), owned_by(coded[1]), owned_by(coded[2]), search.outside],
  }
}

// Chooses the owners that get codes. Any code that's left over goes to nobody.
inline fn first_owners(paths: [Path], ground: Owner, owners: [Owner]) -> [Owner; 3] {
  var second = nobody, third = nobody
  for path in paths {
    for owner in [owners[path.left], owners[path.right]] {
      if owner == ground or owner == second { continue }
      if second == nobody { second = owner } else if third == nobody { third = owner }
    }
  }

  [ground, second, third]
}

inline fn code_of(coded: [Owner; 3], owner: Owner) -> u32 {
  if owner == coded[0] {
    0
  } else if owner == coded[1] {
    1
  } else if owner == coded[2] {
    2
  } else {
    mixed
  }
}

// A point's distance from the tile's first cell, in cells times 2^fraction and rounded down.
data Place { x: Int, y: Int }

const fraction = 20
const one_cell = 1 << fraction

inline fn place_of(grid: Grid, origin: Place, point: Point) -> Place {
  Place {
    x: Int((grid.x.position(point.x) * cells_across) >> (32 - fraction)) - origin.x,
    y: Int((grid.y.position(point.y) * cells_up) >> (32 - fraction)) - origin.y,
  }
}

// A path that ends west of the tile comes between the south-west corner and the rows over that end.
inline fn swap_rows_over(end: Place, swap: u32, edit codes: Bits) {
  row = i32((end.y >> fraction).clamp(-1, cells_up))
  for k in 0..16 {
    codes[k] ^= if i32(k) > row { swap } else { 0 }
  }
}

// An edge that's flatter than this is drawn as the whole of its box.
const max_slope = 32

// Covers the rounding of an edge's ends, times `max_slope`, and of its slope, times the rows.
const margin = one_cell / 1024

// Marks the cells that an edge may touch. In each row whose south side it crosses, it also swaps
// the codes from those cells eastward. A marked cell's code doesn't matter, so that needn't be
// exact.
inline fn draw_edge(from: Place, to: Place, swap: u32, edit codes: Bits, edit touched: Bits) {
  west = i32((min(from.x, to.x) >> fraction).clamp(0, cells_across - 1))
  east = i32((max(from.x, to.x) >> fraction).clamp(0, cells_across - 1))
  south = i32((min(from.y, to.y) >> fraction).clamp(-1, cells_up))
  north = i32((max(from.y, to.y) >> fraction).clamp(-1, cells_up))

  // In row k, the edge stays between `start + k * step` and `width` beyond that.
  var start: i32 = 0, step: i32 = 0, width: i32 = cells_across * one_cell
  (dx, dy) = (to.x - from.x, to.y - from.y)
  if dx.abs() < max_slope * dy.abs() {
    slope = F64(dx) / F64(dy)
    step = i32((slope * F64(one_cell)).to_int_clamped(-max_slope * one_cell, max_slope * one_cell))
    at_row_0 = (F64(from.x) - F64(from.y) * slope).to_int_clamped(-1 << 29, 1 << 29)
    start = i32(at_row_0) + min(step, 0) - margin
    width = max(step, -step) + 2 * margin
  }

  for k in 0..16 {
    low = start + i32(k) * step
    first = min(max(low >> fraction, west), east)
    last = min(max((low + width) >> fraction, west), east)
    eastward = u32.max_value() <<% Int((2 * first) & 31)
    westward = u32.max_value() >> Int((30 - 2 * last) & 31)
    touched[k] |= if (south <= i32(k)) & (i32(k) <= north) { eastward & westward } else { 0 }
    codes[k] ^= if (south < i32(k)) & (i32(k) <= north) { eastward & swap } else { 0 }
  }
}
