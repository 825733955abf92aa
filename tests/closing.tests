// Examples of closing and reopening polygons.

import pointmap { NoSuchPolygon, PointMap, Polygon }
import random
import ./answers { expect_owner }
import ./maps { forgiving_map_of }
import ./shapes { box, numbered, points }

// A test that calls this runs once with each build.
fn either_map_of<Label: Owned>(take polygons: List<Polygon<Label>>) -> PointMap<Label> {
  var rng = random.new(1)
  if each(false, true) { return PointMap<Label>.new_forgiving(polygons, edit rng).0 }
  PointMap<Label>.new(polygons, edit rng)
}

fn west_and_east() -> PointMap<Text> {
  either_map_of([
    Polygon<Text> { label: "West", outline: box(0, 0, 10, 10) },
    Polygon<Text> { label: "East", outline: points([(10, 0), (20, 5), (10, 10)]) },
  ])
}

fn expect_zone(map: PointMap<Text>, position: Size, label: Str, places: [(Int, Int)]) {
  for point in points(places) {
    expect map.position_at(point) == position and map.label_at(point) == label
  }
}

fn expect_no_zone(map: PointMap<Text>, places: [(Int, Int)]) {
  for point in points(places) {
    expect map.position_at(point) is none and map.label_at(point) is none
  }
}

test "a closed polygon isn't found until it's reopened" {
  var map = west_and_east()
  expect not map.is_closed(0) and not map.is_closed(1)

  map.close(1)
  expect map.is_closed(1) and not map.is_closed(0)
  expect_zone(map, 0, "West", [(3, 4)])
  expect_no_zone(map, [(12, 5), (10, 5)])

  map.reopen(1)
  expect_zone(map, 1, "East", [(12, 5), (10, 5)])
}

test "a neighbour keeps its border, and both can be closed at once" {
  var map = west_and_east()
  map.close(0)
  expect_no_zone(map, [(3, 4), (0, 0)])
  expect_zone(map, 1, "East", [(10, 5)])

  map.close(1)
  expect_no_zone(map, [(3, 4), (0, 0), (10, 5)])
}

test "a polygon and the one in its hole close separately" {
  var polygons = numbered([box(0, 0, 10, 10), box(3, 3, 7, 7)])
  polygons[0].holes.push(box(3, 3, 7, 7))
  var map = either_map_of(polygons)
  map.close(1)
  expect_owner(map, none, [(5, 5), (3, 3)])
  expect_owner(map, 0, [(7, 5)])

  map.reopen(1)
  map.close(0)
  expect_owner(map, 1, [(5, 5)])
  expect_owner(map, none, [(1, 1), (7, 5)])
}

test "closings aren't counted, and others with the same label stay open" {
  row = [0, 10, 20].map(x => Polygon<Text> { label: "North", outline: box(x, 0, x + 10, 10) })
  var map = either_map_of(row)
  map.close(1)
  map.close(1)
  map.reopen(0)
  expect_zone(map, 0, "North", [(5, 5)])
  expect_no_zone(map, [(15, 5)])
  expect_zone(map, 2, "North", [(25, 5)])

  map.reopen(1)
  expect not map.is_closed(1)
  expect_zone(map, 1, "North", [(15, 5)])
}

test "a position that no polygon has is refused, and changes nothing" {
  var map = west_and_east()
  expect map.close(2) fails NoSuchPolygon { position: 2 }
  expect map.reopen(2) fails NoSuchPolygon { position: 2 }
  expect map.is_closed(2) fails NoSuchPolygon { position: 2 }
  expect_zone(map, 0, "West", [(3, 4)])
  expect_zone(map, 1, "East", [(12, 5)])
}

test "a map of no polygons refuses every position" {
  var map = either_map_of(numbered([]))
  position = each(0, -1, Int.min_value(), Int.max_value())
  expect map.close(position) fails NoSuchPolygon { .. }
  expect map.reopen(position) fails NoSuchPolygon { .. }
  expect map.is_closed(position) fails NoSuchPolygon { .. }
}

expect "{NoSuchPolygon { position: 2 }}" == "no polygon has position 2"

test "a broken polygon can be closed and reopened, and still owns nothing" {
  line = points([(20, 0), (30, 0)])
  polygons = numbered([box(0, 0, 10, 10), box(5, 5, 15, 15), line, box(40, 0, 50, 10)])
  var map = forgiving_map_of(polygons).0
  map.close(2)
  map.close(3)
  expect map.is_closed(2) and map.is_closed(3)
  expect_owner(map, 0, [(7, 7)])
  expect_owner(map, 1, [(12, 12)])
  expect_owner(map, none, [(25, 0), (45, 5)])

  map.reopen(2)
  map.reopen(3)
  expect_owner(map, 3, [(45, 5)])
  expect_owner(map, none, [(25, 0)])
}

test "an open polygon shows through a closed one that overlaps it" {
  var map = forgiving_map_of(numbered([box(0, 0, 10, 10), box(5, 5, 15, 15)])).0
  map.close(0)
  expect_owner(map, 1, [(5, 5), (7, 7), (10, 7), (12, 12)])
  expect_owner(map, none, [(2, 2), (4, 7)])

  map.close(1)
  expect_owner(map, none, [(7, 7)])

  map.reopen(0)
  expect_owner(map, 0, [(2, 2), (5, 5), (7, 7)])
  expect_owner(map, none, [(10, 7), (12, 12)])
}

test "each fallback takes over in turn, apart from a broken one" {
  square = box(0, 0, 10, 10)
  var map = forgiving_map_of([
    Polygon<Text> { label: "A", outline: square },
    Polygon<Text> { label: "B", outline: points([(0, 0), (10, 10), (10, 0), (0, 10)]) },
    Polygon<Text> { label: "C", outline: square },
    Polygon<Text> { label: "D", outline: square },
  ]).0

  map.close(0)
  expect_zone(map, 2, "C", [(2, 5)])
  map.close(2)
  expect_zone(map, 3, "D", [(2, 5)])
  map.reopen(0)
  expect_zone(map, 0, "A", [(2, 5)])
}

test "a polygon under a closed one takes only the ground that it contains" {
  var polygons = numbered([box(0, 0, 10, 10), box(10, 0, 20, 10), box(0, 0, 20, 5)])
  polygons[2].holes.push(box(2, 1, 4, 3))
  var map = forgiving_map_of(polygons).0
  map.close(0)
  expect_owner(map, 2, [(0, 0), (4, 2)])
  expect_owner(map, 1, [(10, 2)])
  expect_owner(map, none, [(2, 1), (3, 2), (5, 5)])

  map.close(1)
  expect_owner(map, 2, [(10, 2)])
  expect_owner(map, none, [(20, 2)])
}

test "a copy of a map has its own closed polygons" {
  var map = west_and_east()
  map.close(0)
  var other = copy map
  other.close(1)
  map.reopen(0)
  expect other.is_closed(0) and other.is_closed(1)
  expect not map.is_closed(0) and not map.is_closed(1)
}
