// Checks a map's answers, for the tests that give examples.

import pointmap { PointMap }
import ./shapes { points }

// The polygons have to be labelled with their positions.
pub fn expect_owner(map: PointMap<Int>, owner: Size?, places: [(Int, Int)]) {
  for point in points(places) {
    expect map.position_at(point) == owner and map.label_at(point) == owner.map(one => Int(one))
  }
}
