// The finished map: a grid of tiles that each have their own trapezoidal decomposition. A lookup
// goes straight to its tile, and searches that only if its cell doesn't have the answer.

import ./cells { Cells }
import ./geometry { Point }
import ./grid { Grid, cells_across, cells_up }
import ./owners { answer_for, is_link, is_test, position_in }
import ./search { Search }

// `tiles` has a position in `cells` for each tile, a row at a time. Those with no edges share their
// owner's cells. Building has to meet these rules, which are checked once.
pub data Atlas { grid: Grid, columns: u32, tiles: List<u32>, cells: List<Cells>, search: Search }
  where columns == grid.x.tiles()
    and tiles.size == grid.y.tiles() * columns
    and every tile in tiles { tile < cells.size }
    and every picture in cells {
      every link in picture.links { is_link(link, search.polygon_count, search.tests.size) }
    }

// Returns the position of the polygon that owns a point.
pub inline fn Atlas.find(self, point: Point) -> Size? {
  claim terminates
  claim never panics
  claim if result is some(polygon) { polygon < @search.polygon_count }

  // The answer is that of the tile whose sides are round the point, or none outside the grid.
  claim @grid.has(point) or result is none
  claim every row in 0..@grid.y.tiles() {
    every column in 0..@grid.x.tiles() {
      if @grid.tile(column, row).has(point) {
        answer_for(result) == @answer_in(@cells[@tiles[row * @columns + column]], point)
      }
    }
  }

  if not @grid.has(point) { return none }

  tile = u64(@grid.y.tile_of(point.y)) * @columns + @grid.x.tile_of(point.x)
  (across, up) = (@grid.x.cell_of(point.x, cells_across), @grid.y.cell_of(point.y, cells_up))
  cells = @cells[@tiles[tile]]
  var link = cells.link_at(across, up)
  if is_test(link) {
    @search.prefetch(link, cells.first_point)
    link = @search.find(link, point)
  }

  position_in(link)
}

spec fn Atlas.answer_in(self, cells: Cells, point: Point) -> Int {
  (across, up) = (@grid.x.cell_of(point.x, cells_across), @grid.y.cell_of(point.y, cells_up))
  @search.find(cells.link_at(across, up), point)
}
