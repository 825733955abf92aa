// Builds maps for the tests, through the public calls, and without using up the polygons.

import pointmap { PointMap, Polygon, Refusal }
import random

pub fn map_of(polygons: [Polygon<Int>], seed: u64 = 1) -> PointMap<Int> {
  var rng = random.new(seed)
  PointMap<Int>.new(copy polygons, edit rng)
}

pub fn forgiving_map_of<Label: Owned + Copy>(
  polygons: [Polygon<Label>],
  seed: u64 = 1,
) -> (PointMap<Label>, List<Refusal>) {
  var rng = random.new(seed)
  PointMap<Label>.new_forgiving(copy polygons, edit rng)
}

pub fn refusal_of(polygons: [Polygon<Int>], seed: u64 = 1) -> Refusal? {
  _ = map_of(polygons, seed) catch refusal { return refusal }
  none
}

pub fn is_refused(polygons: [Polygon<Int>]) -> Bool { refusal_of(polygons) is not none }
