// Divides the box round all the polygons into tiles, and each tile into cells.
//
// A tile's sides lie half a unit west and south of its first whole coordinates, so no corner and no
// nudged point is ever on one.

import ./geometry { Point }

// With these, a tile's cells fill one line of the cache.
pub const cells_across = 16
pub const cells_up = 11

// More tiles mean that fewer lookups need a search. That's a clear gain while the map fits in the
// cache, and beyond that it only makes the map larger.
const corners_per_fine_tile = 3
const max_fine_tiles = 50_000
const corners_per_tile = 12

// On each axis, edges cross the sides of tiles at most about this often for each corner. That keeps
// storage linear, however long the edges are.
const crossings_per_corner = 0.75

// The box round some rings, and how far their edges go along each axis in all.
pub data Extent { low: Point, high: Point, travel_x: F64, travel_y: F64, corners: Size }

pub spec fn Extent.has(self, point: Point) -> Bool {
  @low.x <= point.x <= @high.x and @low.y <= point.y <= @high.y
}

pub simd fn Extent.of(corners: [Point]) -> Extent {
  require corners.size > 0
  claim every corner in corners { result.has(corner) }

  (first, last) = (corners[0], corners[corners.size - 1])
  var low_x = first.x, low_y = first.y, high_x = first.x, high_y = first.y
  var travel_x = distance(last.x, first.x), travel_y = distance(last.y, first.y)
  for at in 1..corners.size {
    Point { x, y } = corners[at]
    (low_x, high_x) = (min(low_x, x), max(high_x, x))
    (low_y, high_y) = (min(low_y, y), max(high_y, y))

    // These can't wrap, since a ring has fewer than 2^32 corners.
    travel_x +%= distance(corners[at - 1].x, x)
    travel_y +%= distance(corners[at - 1].y, y)
  }

  Extent {
    low: Point { x: low_x, y: low_y },
    high: Point { x: high_x, y: high_y },
    travel_x: F64(travel_x),
    travel_y: F64(travel_y),
    corners: corners.size,
  }
}

inline fn distance(a: i32, b: i32) -> u64 { u32.wrap(max(a, b)) -% u32.wrap(min(a, b)) }

pub fn Extent.add(edit self, other: Extent) {
  claim every point: Point {
    if (old self).has(point) or other.has(point) { @has(point) }
  }

  @low = Point { x: min(@low.x, other.low.x), y: min(@low.y, other.low.y) }
  @high = Point { x: max(@high.x, other.high.x), y: max(@high.y, other.high.y) }
  @travel_x += other.travel_x
  @travel_y += other.travel_y
  @corners += other.corners
}

// Numbers the tiles along one axis. `factor` is the tiles in a unit, times 2^32.
pub type Scale {
  origin: i32,
  last: u32,  // How far the last coordinate is from the origin.
  factor: u32,
  pub readonly starts: List<Int>,  // Each tile's first coordinate, and then the one after them all.
} where Int((u64(last) * factor) >> 32) == starts.size - 2
  claim @origin + @last <= i32.max_value() and 1 <= @factor <= (1 << 32) / cells_up
  claim @starts[0] == @origin and @starts[@starts.size - 1] == @origin + @last + 1
  claim every start in @starts { @origin <= start <= @origin + @last + 1 }
  claim every tile in 0..@starts.size - 1 { is_start(@starts[tile] - @origin, @factor, tile) }

// Says whether this is the least offset whose position is in the tile or beyond it.
spec fn is_start(offset: Int, factor: Int, tile: Int) -> Bool {
  (offset - 1) * factor < tile * (1 << 32) <= offset * factor
}

// Makes about this many tiles, or fewer if their cells would be under a unit wide.
fn Scale.new(low: i32, high: i32, tiles: Int, cells_per_tile: Int) -> Scale {
  require tiles >= 1, cells_per_tile >= cells_up
  claim every coordinate: i32 { result.has(coordinate) == (low <= coordinate <= high) }

  last = u32(Int(high) - low)
  factor = min((i128(tiles) << 32) / (Int(last) + 1), (1 << 32) / cells_per_tile)
  starts = List.filled_by(Int((factor * last) >> 32) + 2, tile => {
    Int(min(high + i128(1), low + ((i128(tile) << 32) + factor - 1) / factor))
  })

  Scale { origin: low, last, factor: u32(factor), starts }
}

pub fn Scale.tiles(self) -> Int { @starts.size - 1 }

pub inline fn Scale.has(self, coordinate: i32) -> Bool {
  claim result == (@starts[0] <= coordinate < @starts[@tiles()])

  @offset_of(coordinate) <= @last
}

// Returns how far a coordinate in the grid is from its origin, in tiles times 2^32.
pub inline fn Scale.position(self, coordinate: i32) -> u64 {
  claim if @has(coordinate) { result == (coordinate - @starts[0]) * @factor }

  u64(@offset_of(coordinate)) * u64(@factor)
}

pub inline fn Scale.tile_of(self, coordinate: i32) -> u32 {
  claim if @has(coordinate) { result < @tiles() }

  // It's the one tile whose sides, which building cuts the rings by, are round the coordinate.
  claim every tile in 0..=@tiles() {
    if @has(coordinate) { (@starts[tile] <= coordinate) == (tile <= result) }
  }

  u32(@position(coordinate) >> 32)
}

// Returns how many tiles lie from this one to a coordinate's, or to just beyond the grid.
pub spec fn Scale.distance(self, tile: Int, coordinate: i32) -> Int {
  beyond = if coordinate < @starts[0] { -1 } else { @tiles() }
  ((if @has(coordinate) { @tile_of(coordinate) } else { beyond }) - tile).abs()
}

// Returns which of its tile's cells a coordinate is in.
pub inline fn Scale.cell_of(self, coordinate: i32, cells_per_tile: u8) -> Int {
  claim @tile_of(coordinate) * cells_per_tile + result
    == @position(coordinate) * cells_per_tile / (1 << 32)

  Int(((@position(coordinate) & 0xffff_ffff) * cells_per_tile) >> 32)
}

// A coordinate before the origin wraps round to beyond the last, so one test rules out both.
inline fn Scale.offset_of(self, coordinate: i32) -> u32 {
  u32.wrap(coordinate) -% u32.wrap(@origin)
}

pub data Grid { x: Scale, y: Scale }

// The whole coordinates in a tile are from `west` and `south`, up to but not including the others.
pub data Tile { west: Int, south: Int, east: Int, north: Int }

// Shapes the tiles so that edges cross their sides as seldom as they can.
pub fn Grid.covering(extent: Extent) -> Grid {
  claim terminates
  claim every point: Point { result.has(point) == extent.has(point) }

  // These are how many edges an average line between two columns, or two rows, would meet.
  per_column = 1.0 + extent.travel_x / (F64(extent.high.x) - F64(extent.low.x) + 1.0)
  per_row = 1.0 + extent.travel_y / (F64(extent.high.y) - F64(extent.low.y) + 1.0)
  crossings = crossings_per_corner * F64(extent.corners)

  fine_tiles = (extent.corners / corners_per_fine_tile).clamp(1, max_fine_tiles)
  tiles = max(fine_tiles, extent.corners / corners_per_tile)
  ideal_columns = (F64(tiles) * per_row / per_column).sqrt()
  columns = min(ideal_columns, crossings / per_column).to_int_clamped(1, tiles)
  rows = (crossings / per_row).to_int_clamped(1, tiles / columns)
  Grid.with_tiles(extent, columns, rows)
}

pub fn Grid.with_tiles(extent: Extent, columns: Int, rows: Int) -> Grid {
  claim every point: Point { result.has(point) == extent.has(point) }

  Grid {
    x: Scale.new(extent.low.x, extent.high.x, columns, cells_across),
    y: Scale.new(extent.low.y, extent.high.y, rows, cells_up),
  }
}

pub inline fn Grid.has(self, point: Point) -> Bool { @x.has(point.x) and @y.has(point.y) }

pub inline fn Grid.tile(self, column: Int, row: Int) -> Tile {
  Tile {
    west: @x.starts[column],
    south: @y.starts[row],
    east: @x.starts[column + 1],
    north: @y.starts[row + 1],
  }
}

pub inline fn Tile.has(self, point: Point) -> Bool {
  (@west <= point.x) & (point.x < @east) & (@south <= point.y) & (point.y < @north)
}
