// Helpers that make polygons and maps for the tests, and check their answers.

import pointmap { Point, PointMap, Polygon, Refusal }
import random

pub const low = -2_147_483_648
pub const high = 2_147_483_647

pub fn at(x: Int, y: Int) -> Point { Point { x: i32(x), y: i32(y) } }

pub fn points(pairs: [(Int, Int)]) -> List<Point> { pairs.map(((x, y)) => at(x, y)) }

pub fn box(left: Int, bottom: Int, right: Int, top: Int) -> List<Point> {
  points([(left, bottom), (right, bottom), (right, top), (left, top)])
}

// Labels each outline with its position.
pub fn numbered(outlines: [List<Point>]) -> List<Polygon<Int>> {
  List.filled_by(outlines.size, label => Polygon<Int> { label, outline: outlines[label] })
}

pub fn map_of(polygons: [Polygon<Int>], seed: u64 = 1) -> PointMap<Int> {
  var rng = random.new(seed)
  PointMap<Int>.new(copy polygons, edit rng)
}

pub fn forgiving_map_of<Label: Owned + Copy>(
  polygons: [Polygon<Label>],
  seed: u64 = 1,
) -> (PointMap<Label>, List<Refusal>) {
  var rng = random.new(seed)
  PointMap<Label>.new_forgiving(copy polygons, edit rng)
}

// The polygons have to be labelled with their positions.
pub fn expect_owner(map: PointMap<Int>, owner: Size?, places: [(Int, Int)]) {
  for point in points(places) {
    expect map.position_at(point) == owner and map.label_at(point) == owner.map(one => Int(one))
  }
}
