// Examples of the finer points, each through the public calls.

import pointmap { Polygon, Refusal }
import ./answers { expect_owner }
import ./maps { forgiving_map_of, map_of, refusal_of }
import ./shapes { at, box, high, low, numbered, points }

fn printed_refusal(polygons: [Polygon<Int>]) -> Text {
  if refusal_of(polygons) is some(refusal) { "{refusal}" } else { "accepted" }
}

fn printed(report: [Refusal]) -> List<Text> { report.map(entry => "{entry}") }

test "a ring may run clockwise, repeat corners and have one in the middle of a side" {
  polygons = numbered([points([(0, 0), (0, 10), (0, 10), (10, 10), (10, 0), (5, 0), (0, 0)])])
  (forgiving, report) = forgiving_map_of(polygons)
  expect report.is_empty()
  for map in [map_of(polygons), forgiving] {
    expect_owner(map, 0, [(0, 0), (5, 0), (9, 9)])
    expect_owner(map, none, [(10, 0), (0, 10)])
  }
}

test "a ring of too few corners is refused before an overlap that's further west" {
  var polygons =
    numbered([box(0, 0, 10, 10), box(2, 2, 4, 4), box(20, 0, 30, 10), box(22, 2, 28, 8)])
  polygons[2].holes.push(points([(25, 5), (25, 5)]))
  refusal = "polygon 2 has a ring of fewer than three corners near (25, 5)"
  expect printed_refusal(polygons) == refusal

  (map, report) = forgiving_map_of(polygons)
  expect printed(report) == ["polygons 0 and 1 overlap near (2, 2)", refusal]
  expect_owner(map, 0, [(3, 3)])
  expect_owner(map, 3, [(25, 5)])
  expect_owner(map, none, [(21, 1)])
}

test "a broken polygon is refused in place of the first fault only if it's part of that fault" {
  twisted = points([(0, 0), (20, 0), (30, 10), (30, 0), (20, 10), (0, 10)])
  expect printed_refusal(numbered([twisted, box(2, 2, 4, 4)]))
    == "polygon 0 crosses or touches itself near (25, 5)"
  expect printed_refusal(numbered([twisted, box(-10, 0, -2, 8), box(-8, 2, -6, 4)]))
    == "polygons 1 and 2 overlap near (-8, 2)"
}

test "a hole outside its outline is refused and reported in the same words" {
  polygons = [Polygon<Int> { label: 0, outline: box(0, 0, 10, 10), holes: [box(20, 2, 22, 4)] }]
  refusal = "polygon 0 has a misplaced hole near (20, 2)"
  expect printed_refusal(polygons) == refusal
  expect printed(forgiving_map_of(polygons).1) == [refusal]
}

test "edges that cross are reported even if holes leave no area in both polygons" {
  var polygons = numbered([box(0, -10, 20, 0), box(5, -4, 15, 10)])
  polygons[0].holes.push(points([(5, 0), (3, -6), (17, -6), (15, 0), (10, -2)]))
  polygons[1].holes.push(points([(5, 0), (10, -2), (15, 0), (10, 3)]))
  var (map, report) = forgiving_map_of(polygons)
  expect printed(report) == ["polygons 0 and 1 have edges that cross near (5, 0)"]
  expect_owner(map, 0, [(10, -1)])
  expect_owner(map, 1, [(10, -3)])
  expect_owner(map, none, [(10, 1)])

  map.close(0)
  expect_owner(map, none, [(10, -1)])
  expect_owner(map, 1, [(10, -3)])
}

test "boxes may overlap at the end of the range, where nothing owns the last row or column" {
  polygons = numbered([box(high - 10, high - 10, high, high), box(low, low, high, high)])
  var (map, report) = forgiving_map_of(polygons)
  expect report.map(entry => (entry.polygons, entry.fault)) == [([0, 1], :interiors_overlap)]
  for is_closed in [false, true] {
    if is_closed { map.close(0) }
    expect_owner(map, if is_closed { 1 } else { 0 }, [(high - 1, high - 1)])
    expect_owner(map, 1, [(low, low)])
    expect_owner(map, none, [(high, high - 1), (high - 1, high)])
  }
}

test "a box that crosses a pile is found to cross each copy, after a saw has touched them all" {
  teeth = List.filled_by(4_000, i => at(i + 1, if i % 2 == 0 { 5 } else { 0 }))
  saw = teeth + points([(4_001, 5), (4_001, 9), (1, 9)])
  polygons = numbered(List.filled(200, box(0, 0, 4_020, 10)) + [saw, box(4_005, -3, 4_010, 3)])
  var (map, report) = forgiving_map_of(polygons)
  expect report.size == 20_300
  expect report.filter(entry => entry.fault == :edges_cross)
    == List.filled_by(200, position => Refusal {
      fault: :edges_cross,
      polygons: [position, 201],
      near: at(4_005, 0),
    })

  var pairs = List<List<Size>>()
  for a in 0..=200 {
    for b in a + 1..=200 { pairs.push([a, b]) }
  }

  overlaps = report.filter(entry => entry.fault == :interiors_overlap)
  expect overlaps.map(entry => entry.polygons) == pairs
  expect_owner(map, 0, [(4_007, 1)])
  expect_owner(map, 201, [(4_007, -1)])

  for position in 0..200 { map.close(position) }
  expect_owner(map, 201, [(4_007, 1)])
  expect_owner(map, 200, [(2, 1)])
  expect_owner(map, none, [(4_010, 1)])
}
