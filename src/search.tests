import random
import /bench/layouts { Layout }
import /tests/growth { plane_of, shuffles }
import ./trapezoids

fn line(x1: i32, y1: i32, x2: i32, y2: i32) -> Segment {
  Segment { from: Point { x: x1, y: y1 }, to: Point { x: x2, y: y2 } }
}

test "a new search finds nothing" (point: Point) { expect Search.new(3).find(point) is none }

test "two tests divide the north into two quadrants" (point: Point) {
  var search = Search.new(2)
  north = search.add_test(line(0, 0, 0, 1), below: inside(1), above: inside(0))
  search.start_at(search.add_test(line(0, 0, 1, 0), below: outside, above: north))

  expected: Size? = if point.y < 0 { none } else if point.x < 0 { 0 } else { 1 }
  expect search.find(point) == expected
}

test "a test that decides nothing isn't stored" {
  var search = Search.new(1)
  expect search.add_test(line(0, 0, 1, 1), inside(0), inside(0)) == inside(0)
  expect search.tests.is_empty()
}

fn Search.steps_to_find(self, point: Point) -> Int {
  var link = @root, steps = 0
  while link >= 0 {
    test = @tests[link]
    link = if test.line.is_under_nudged(point) { test.above } else { test.below }
    steps += 1
  }

  steps
}

test "averaged over shuffles, storage is linear and a lookup is logarithmic" {
  var rng = random.new(1)
  plane = plane_of(each(Layout.all), each(200, 2_000, 20_000), edit rng)
  searches = List.filled_by(shuffles, _ => trapezoids.build(plane, edit rng))
  size = plane.borders.size
  expect searches.sum(search => search.tests.size) <= shuffles * 6 * size

  // The textbook bound is for each point, and not just for the average one.
  for point in plane.vertices + List.filled_by(1000, _ => layouts.random_point(edit rng)) {
    steps = searches.sum(search => search.steps_to_find(point))
    expect F64(steps) <= shuffles * 12.0 * F64(size).ln()
  }
}
