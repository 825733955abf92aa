// Examples of the forgiving build.

import pointmap { Fault, Refusal }
import ./answers { expect_owner }
import ./maps { forgiving_map_of, map_of }
import ./shapes { at, box, high, low, numbered, points }

fn faults(report: [Refusal]) -> List<(List<Size>, Fault)> {
  report.map(entry => (entry.polygons, entry.fault))
}

test "polygons that fit have an empty report" (seed: u64) {
  polygons = numbered([box(0, 0, 10, 10), points([(10, 0), (20, 5), (10, 10)])])
  (map, report) = forgiving_map_of(polygons, seed)
  expect report.is_empty()
  expect_owner(map, 0, [(3, 4)])
  expect_owner(map, 1, [(10, 5)])
  expect_owner(map, none, [(30, 5)])
}

test "with no polygons, nothing is reported or found" {
  (map, report) = forgiving_map_of(numbered([]))
  expect report.is_empty()
  expect_owner(map, none, [(0, 0)])
}

test "where boxes cross, the earlier one wins" (seed: u64) {
  polygons = numbered([box(0, 0, 10, 10), box(5, 5, 15, 15), box(12, 12, 20, 20)])
  (map, report) = forgiving_map_of(polygons, seed)
  expect faults(report) == [([0, 1], :edges_cross), ([1, 2], :edges_cross)]
  expect report[0].near == at(10, 5) or report[0].near == at(5, 10)
  expect report[1].near == at(15, 12) or report[1].near == at(12, 15)
  expect_owner(map, 0, [(5, 5), (7, 7)])
  expect_owner(map, 1, [(10, 7), (7, 10), (13, 13)])
  expect_owner(map, 2, [(15, 13)])
  expect_owner(map, none, [(15, 7)])
  expect map_of(polygons, seed) fails Refusal { fault: :interiors_overlap, polygons: [0, 1], .. }
}

test "a pair is reported even if another polygon hides it" (seed: u64) {
  polygons = numbered([box(2, 2, 4, 4), box(0, 0, 10, 10), box(0, 0, 10, 10)])
  (map, report) = forgiving_map_of(polygons, seed)
  expect faults(report)
    == [([0, 1], :interiors_overlap), ([0, 2], :interiors_overlap), ([1, 2], :interiors_overlap)]
  expect_owner(map, 0, [(2, 2), (3, 3)])
  expect_owner(map, 1, [(4, 3), (0, 0)])
}

test "a box across a shared edge clashes with both neighbours" (seed: u64) {
  polygons = numbered([box(0, 0, 10, 10), box(10, 0, 20, 10), box(8, 4, 12, 6)])
  (map, report) = forgiving_map_of(polygons, seed)
  expect faults(report) == [([0, 2], :edges_cross), ([1, 2], :edges_cross)]
  expect report.all(entry => entry.near == at(10, 4) or entry.near == at(10, 6))
  expect_owner(map, 0, [(9, 5)])
  expect_owner(map, 1, [(10, 5)])
}

test "a broken polygon is named once, owns nothing and hides nothing" (seed: u64) {
  twisted = points([(0, 0), (10, 0), (8, 4), (0, -4)])
  var polygons = numbered([twisted, [], box(0, 0, 9, 9), box(0, 0, 10, 10)])
  polygons[2].holes.push(points([(2, 5), (8, 5), (5, 12)]))
  (map, report) = forgiving_map_of(polygons, seed)
  expect faults(report) == [([0], :not_simple), ([1], :too_few_corners), ([2], :misplaced_hole)]
  expect report[0].near == at(4, 0) and report[1].near is none
  expect_owner(map, 3, [(8, 1), (1, 1)])
  expect_owner(map, none, [(1, -1)])
}

test "if all are broken, nothing is found" {
  (map, report) = forgiving_map_of(numbered([points([(0, 0), (10, 0), (8, 4), (0, -4)]), []]))
  expect faults(report) == [([0], :not_simple), ([1], :too_few_corners)]
  expect_owner(map, none, [(0, 0), (8, 1)])
}

test "a later polygon shows through an earlier one's hole" (seed: u64) {
  var polygons = numbered([box(0, 0, 10, 10), box(2, 2, 8, 8), box(4, 4, 6, 6)])
  polygons[0].holes.push(box(3, 3, 7, 7))
  (map, report) = forgiving_map_of(polygons, seed)
  expect faults(report) == [([0, 1], :interiors_overlap), ([1, 2], :interiors_overlap)]
  expect_owner(map, 0, [(2, 2), (7, 5)])
  expect_owner(map, 1, [(3, 3), (5, 5)])
}

test "boxes whose edges touch but don't cross only overlap" (seed: u64) {
  polygons = numbered([box(0, 0, 10, 10), box(5, 0, 15, 10), points([(20, 0), (30, 0)])])
  (map, report) = forgiving_map_of(polygons, seed)
  expect faults(report) == [([0, 1], :interiors_overlap), ([2], :too_few_corners)]
  expect_owner(map, 0, [(5, 0)])
  expect_owner(map, 1, [(10, 0)])
}

test "edges that span the range and only just cross are told apart" (seed: u64) {
  south = points([(low, low), (high, low), (high, high)])
  north = points([(low, low + 1), (high, high - 1), (low, high)])
  (map, report) = forgiving_map_of(numbered([south, north]), seed)
  expect faults(report) == [([0, 1], :edges_cross)]
  expect_owner(map, 0, [(0, 0), (high - 1, high - 1)])
  expect_owner(map, 1, [(-1, 0), (0, 1)])
  expect_owner(map, none, [(low, low + 1), (low, high)])
}
