// Why the cells that are marked for an edge include all that it touches.

part of cells

// Says whether the mean of two numbers can be in a cell, given that they were rounded down.
spec fn Mix.may_be_in(self, from: Int, to: Int, cell: Int) -> Bool {
  whole = @from + @to
  @from >= 0
    and @to >= 0
    and (cell * one_cell - 1) * whole < from * @from + to * @to < (cell + 1) * one_cell * whole
}

spec fn may_touch(from: Place, to: Place, column: Int, row: Int) -> Bool {
  any mix: Mix {
    mix.may_be_in(from.x, to.x, column) and mix.may_be_in(from.y, to.y, row)
  }
}

spec fn marks_edge(bits: Bits, from: Place, to: Place) -> Bool {
  every row in 0..cells_up {
    every column in 0..cells_across {
      if may_touch(from, to, column, row) { is_marked(bits[row], column) }
    }
  }
}

spec fn has_marks_of(bits: Bits, earlier: Bits) -> Bool {
  every row in 0..cells_up {
    every column in 0..cells_across {
      if is_marked(earlier[row], column) { is_marked(bits[row], column) }
    }
  }
}

spec fn Stroke.is_in_range(self) -> Bool { 0 <= @west <= @east < cells_across }

spec fn Stroke.covers(self, column: Int, row: Int) -> Bool {
  low = @start + row * @step
  @south <= row <= @north
    and @west <= column <= @east
    and low < (column + 1) * one_cell
    and column * one_cell <= low + @width
}

spec fn Stroke.covers_edge(self, from: Place, to: Place) -> Bool {
  every row in 0..cells_up {
    every column in 0..cells_across {
      if may_touch(from, to, column, row) { @covers(column, row) }
    }
  }
}

spec fn Stroke.has_box_of(self, from: Place, to: Place) -> Bool {
  @west == (min(from.x, to.x) >> fraction).clamp(0, cells_across - 1)
    and @east == (max(from.x, to.x) >> fraction).clamp(0, cells_across - 1)
    and @south == (min(from.y, to.y) >> fraction).clamp(-1, cells_up)
    and @north == (max(from.y, to.y) >> fraction).clamp(-1, cells_up)
}

proof fn mean_is_between(mix: Mix, from: Int, to: Int, cell: Int) {
  require mix.may_be_in(from, to, cell)
  claim min(from, to) < (cell + 1) * one_cell and cell * one_cell <= max(from, to)
  claim mix.from + mix.to > 0
}

proof fn stays_in_box(from: Place, to: Place, stroke: Stroke, column: Int, row: Int) {
  require stroke.has_box_of(from, to), 0 <= column < cells_across, 0 <= row < cells_up
  claim if may_touch(from, to, column, row) {
    stroke.south <= row <= stroke.north and stroke.west <= column <= stroke.east
  }

  prove every mix: Mix {
    if mix.may_be_in(from.x, to.x, column) and mix.may_be_in(from.y, to.y, row) {
      stroke.south <= row <= stroke.north and stroke.west <= column <= stroke.east
    }
  } by {
    mean_is_between(mix, from.x, to.x, column)
    mean_is_between(mix, from.y, to.y, row)
  }
}

proof fn box_covers_edge(from: Place, to: Place, stroke: Stroke) {
  require stroke.has_box_of(from, to)
  require stroke.start == 0, stroke.step == 0, stroke.width == cells_across * one_cell
  claim stroke.covers_edge(from, to)

  prove every row in 0..cells_up {
    every column in 0..cells_across {
      if may_touch(from, to, column, row) { stroke.covers(column, row) }
    }
  } by {
    stays_in_box(from, to, stroke, column, row)
  }
}

// The edge goes `run` east for each `rise` north.
spec fn is_steep(run: Int, rise: Int) -> Bool {
  1 <= rise <= 1 << 54
    and -(1 << 54) <= run <= 1 << 54
    and -max_slope * rise < run < max_slope * rise
}

spec fn is_step(step: Int, run: Int, rise: Int) -> Bool {
  (step * rise - run * one_cell).abs() <= 2 * rise
}

// It's within half the margin of the edge's line at row 0, and about as steep.
spec fn Line.is_close(self, from: Place, run: Int, rise: Int) -> Bool {
  ((from.x - @at_row_0) * rise - from.y * run).abs() <= rise * (margin / 2)
    and is_step(@step, run, rise)
}

spec fn Line.follows(self, from: Place, to: Place, run: Int, rise: Int) -> Bool {
  is_steep(run, rise)
    and (to.x - from.x) * rise == (to.y - from.y) * run
    and @is_close(from, run, rise)
}

type Span = Int where -(1 << 54) <= it <= 1 << 54

proof fn step_is_close(run: Span, rise: Span) {
  require is_steep(run, rise)
  claim is_step(step_of(run, rise), run, rise)

  slope_is_close(run, rise)
  rounded_slope_is_close(F64(run) / F64(rise), run, rise, step_of(run, rise))
}

proof fn slope_is_close(run: Span, rise: Span) {
  require rise >= 1, -max_slope * rise < run < max_slope * rise
  claim -32.000_000_1 <= F64(run) / F64(rise) <= 32.000_000_1
  claim (F64(run) / F64(rise) * F64(rise) - F64(run)).abs() <= 2e-14 * F64(rise)
}

proof fn rounded_slope_is_close(slope: F64, run: Span, rise: Span, step: Int) {
  require rise >= 1, -32.000_000_1 <= slope <= 32.000_000_1
  require (slope * F64(rise) - F64(run)).abs() <= 2e-14 * F64(rise)
  require step
    == (slope * F64(one_cell)).to_int_clamped(-max_slope * one_cell, max_slope * one_cell)
  claim (step * rise - run * one_cell).abs() <= 2 * rise

  prove (F64(step) - slope * F64(one_cell)).abs() <= 1.5
  prove (F64(step) * F64(rise) - F64(run) * F64(one_cell)).abs() <= 1.6 * F64(rise)
}

proof fn nearby_end_is_close(y: Int, run: Int, rise: Int, step: Int) {
  require rise >= 1, is_step(step, run, rise), y.abs() <= nearby
  claim ((y * step).floor_div(one_cell) * rise - y * run).abs() <= rise * (margin / 2)

  prove (y * (step * rise - run * one_cell)).abs() <= nearby * 2 * rise
}

proof fn line_covers_edge(from: Place, to: Place, run: Int, rise: Int, line: Line, stroke: Stroke) {
  require stroke.has_box_of(from, to), line.follows(from, to, run, rise)
  require stroke.step == line.step, stroke.width == line.step.abs() + 2 * margin
  require stroke.start == line.at_row_0 + min(line.step, 0) - margin
  claim stroke.covers_edge(from, to)

  prove every row in 0..cells_up {
    every column in 0..cells_across {
      every mix: Mix {
        if mix.may_be_in(from.x, to.x, column) and mix.may_be_in(from.y, to.y, row) {
          stroke.covers(column, row)
        }
      }
    }
  } by {
    stays_in_box(from, to, stroke, column, row)
    stays_near_line(from, to, run, rise, line, mix, column, row)
  }
}

proof fn stays_near_line(
  from: Place,
  to: Place,
  run: Int,
  rise: Int,
  line: Line,
  mix: Mix,
  column: Int,
  row: Int,
) {
  require line.follows(from, to, run, rise), 0 <= row < cells_up
  require mix.may_be_in(from.x, to.x, column), mix.may_be_in(from.y, to.y, row)

  spec at_row = line.at_row_0 + row * line.step
  claim at_row + min(line.step, 0) - margin < (column + 1) * one_cell
  claim column * one_cell <= at_row + max(line.step, 0) + margin

  // The point is at (x, y) / whole, and is `up` / whole above the south side of its row.
  whole = mix.from + mix.to
  (x, y) = (from.x * mix.from + to.x * mix.to, from.y * mix.from + to.y * mix.to)
  up = y - row * one_cell * whole
  mean_is_between(mix, from.x, to.x, column)

  // These are times `rise`: the edge's x at the south side of the row, and then the point's.
  exact = from.x * rise + (row * one_cell - from.y) * run
  prove (exact - at_row * rise).abs() <= (margin / 2 + 2 * cells_up) * rise
  prove x * rise == exact * whole + up * run

  // Within a row, the edge moves by one step, and by its slope for the rounding.
  prove (min(run, 0) * one_cell - max_slope * rise) * whole <= up * run
  prove up * run <= (max(run, 0) * one_cell + max_slope * rise) * whole
  (low, high) = (at_row + min(line.step, 0) - margin + 1, at_row + max(line.step, 0) + margin - 1)
  prove low * rise <= exact + min(run, 0) * one_cell - max_slope * rise
  prove exact + max(run, 0) * one_cell + max_slope * rise <= high * rise
  prove low * rise * whole <= x * rise <= high * rise * whole
  prove low * whole <= x <= high * whole
}

proof fn mask_marks(bits: u32, first: i32, last: i32) {
  require 0 <= first < cells_across, 0 <= last < cells_across

  spec mask =
    (u32.max_value() <<% Int((2 * first) & 31)) & (u32.max_value() >> Int((30 - 2 * last) & 31))
  claim every column in 0..16 {
    if is_marked(bits, column) or first <= column <= last { is_marked(bits | mask, column) }
  } by bits
}

spec fn touches_from(
  origin: Place,
  grid: Grid,
  from: Point,
  to: Point,
  column: Int,
  row: Int,
) -> Bool {
  touches(grid, from, to, (origin.x >> fraction) + column, (origin.y >> fraction) + row)
}

spec fn marks_edges(
  bits: Bits,
  grid: Grid,
  origin: Place,
  points: [Point],
  first: Int,
  last: Int,
) -> Bool {
  every at in first..last {
    0 <= at < points.size - 1 and every row in 0..cells_up {
      every column in 0..cells_across {
        if touches_from(origin, grid, points[at], points[at + 1], column, row) {
          is_marked(bits[row], column)
        }
      }
    }
  }
}

spec fn Place.is_place_of(self, grid: Grid, origin: Place, point: Point) -> Bool {
  @x + origin.x == grid.x.position(point.x) * cells_across / (1 << (32 - fraction))
    and @y + origin.y == grid.y.position(point.y) * cells_up / (1 << (32 - fraction))
}

proof fn rounding_hides_no_touch(
  grid: Grid,
  origin: Place,
  from: Point,
  to: Point,
  start: Place,
  end: Place,
) {
  require start.is_place_of(grid, origin, from), end.is_place_of(grid, origin, to)
  require origin.x % one_cell == 0, origin.y % one_cell == 0
  claim every row in 0..cells_up {
    every column in 0..cells_across {
      if touches_from(origin, grid, from, to, column, row) { may_touch(start, end, column, row) }
    }
  }

  (a, b) = (grid.x.position(from.x) * cells_across, grid.x.position(to.x) * cells_across)
  (c, d) = (grid.y.position(from.y) * cells_up, grid.y.position(to.y) * cells_up)
  prove every row in 0..cells_up {
    every column in 0..cells_across {
      every mix: Mix {
        if mix.is_in(a, b, (origin.x >> fraction) + column)
            and mix.is_in(c, d, (origin.y >> fraction) + row) {
          mix.may_be_in(start.x, end.x, column) and mix.may_be_in(start.y, end.y, row)
        }
      }
    }
  } by {
    rounded_mean(mix, a, b, origin.x >> fraction, column)
    rounded_mean(mix, c, d, origin.y >> fraction, row)
  }
}

proof fn rounded_mean(mix: Mix, from: Int, to: Int, first: Int, cell: Int) {
  require mix.is_in(from, to, first + cell)
  claim mix.may_be_in(
    (from >> (32 - fraction)) - first * one_cell,
    (to >> (32 - fraction)) - first * one_cell,
    cell,
  )
}
