// Builds maps for the tests, and checks their answers.

import pointmap { PointMap, Polygon, Refusal }
import random
import ./shapes { points }

pub fn map_of(polygons: [Polygon<Int>], seed: u64 = 1) -> PointMap<Int> {
  var rng = random.new(seed)
  PointMap<Int>.new(copy polygons, edit rng)
}

pub fn forgiving_map_of<Label: Owned + Copy>(
  polygons: [Polygon<Label>],
  seed: u64 = 1,
) -> (PointMap<Label>, List<Refusal>) {
  var rng = random.new(seed)
  PointMap<Label>.new_forgiving(copy polygons, edit rng)
}

// The polygons have to be labelled with their positions.
pub fn expect_owner(map: PointMap<Int>, owner: Size?, places: [(Int, Int)]) {
  for point in points(places) {
    expect map.position_at(point) == owner and map.label_at(point) == owner.map(one => Int(one))
  }
}
