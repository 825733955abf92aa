// Large examples of polygons that touch. They're too slow for plain tests, so test/large_cases.sh
// runs them, and limits their work.

import pointmap { PointMap, Polygon }
import /bench/touches
import ./shapes { box, expect_owner, forgiving_map_of, numbered }

// The last two polygons have to be the only ones at fault.
fn map_with_one_crossing(polygons: [Polygon<Int>]) -> PointMap<Int> {
  (map, report) = forgiving_map_of(polygons)
  expect report.size == 1 and report[0].fault == :edges_cross
  expect report[0].polygons == [polygons.size - 2, polygons.size - 1]
  map
}

pub fn fan_that_faces_west() {
  polygons = numbered(touches.fan(40_000) + [box(0, -20, 10, -10), box(5, -15, 15, -5)])
  expect_owner(map_with_one_crossing(polygons), 20, [(-500_000, 10)])
}

pub fn darts_that_share_two_corners(is_transposed: Bool) {
  outlines = touches.spindle(40_000) + [box(-20, 0, -10, 10), box(-15, 5, -5, 15)]
  polygons = numbered(outlines.map(ring => touches.turned(ring, if is_transposed { 4 } else { 0 })))
  place = if is_transposed { (100, 1_000_000_000) } else { (1_000_000_000, 100) }
  expect_owner(map_with_one_crossing(polygons), 20_001, [place])
}
