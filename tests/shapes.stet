// Makes points, rings and polygons, for the tests and the benchmarks.

import pointmap { Point, Polygon }

// The ends of the coordinate range.
pub const low = -2_147_483_648
pub const high = 2_147_483_647

pub fn at(x: Int, y: Int) -> Point { Point { x: i32(x), y: i32(y) } }

pub fn nearest_in_range(x: Int, y: Int) -> Point { at(x.clamp(low, high), y.clamp(low, high)) }

pub fn points(pairs: [(Int, Int)]) -> List<Point> { pairs.map(((x, y)) => at(x, y)) }

pub fn box(left: Int, bottom: Int, right: Int, top: Int) -> List<Point> {
  [at(left, bottom), at(right, bottom), at(right, top), at(left, top)]
}

// Makes a polygon of each outline, and labels it with its position, as the model wants.
pub fn numbered(outlines: [List<Point>]) -> List<Polygon<Int>> {
  List.filled_by(outlines.size, label => Polygon<Int> { label, outline: outlines[label] })
}

// Labels each polygon with its position again, once lists have been joined or shuffled.
pub fn renumbered(take polygons: List<Polygon<Int>>) -> List<Polygon<Int>> {
  for label, edit polygon in polygons { polygon.label = label }
  polygons
}
