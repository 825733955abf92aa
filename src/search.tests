import random
import /bench/layouts { Layout }
import /tests/one_tile { shuffles, tile_of }
import /tests/shapes { points }
import ./draft { Draft, moved }
import ./owners { Owner, outside, owned_by }
import ./patch { Patch }
import ./trapezoids { Decomposition }

test "with no tests, the root is the answer" (point: Point) {
  expect Draft.new(0).finish().find(outside, point) == outside
}

test "two tests divide the north into two quadrants" (point: Point) {
  var search = Draft.new(2)
  north = search.add_wall_test(0, west: owned_by(1), east: owned_by(2), is_transposed: false)
  equator = search.store_chain(points([(0, 0), (1, 0)]), 0, 1)
  root = search.add_chain_test(equator, below: outside, above: north, is_transposed: false)

  expected: Owner = if point.y < 0 { 0 } else if point.x < 0 { 1 } else { 2 }
  expect search.finish().find(root, point) == owned_by(expected)
}

test "a chain's test uses the edge that the nudged point is over" {
  var search = Draft.new(2)
  step = search.store_chain(points([(9, 5), (4, 5), (4, 0), (0, 0)]), 3, 0)
  root = search.add_chain_test(step, below: owned_by(1), above: outside, is_transposed: false)
  for x in 0..9 {
    for y in -1..=6 {
      is_below = y < (if x < 4 { 0 } else { 5 })
      expect (search.finish().find(root, Point { x: i32(x), y: i32(y) }) != outside) == is_below
    }
  }
}

test "a test that decides nothing isn't stored" {
  var search = Draft.new(2)
  expect search.add_wall_test(0, owned_by(1), owned_by(1), is_transposed: false) == owned_by(1)
  expect search.finish().tests.is_empty()
}

fn Search.steps_to_find(self, root: Link, point: Point) -> Int {
  var link = root, steps = 0
  while is_test(link) {
    link = @tests[link].follow(@points, point)
    steps += 1
  }

  steps
}

test "averaged over shuffles, storage is linear and a lookup is logarithmic" {
  var rng = random.new(1), map = Decomposition.new()
  (tile, corners) = tile_of(each(Layout.all), each(200, 2_000, 20_000), edit rng)
  var all = Draft.new(corners.size)
  roots =
    List.filled_by(shuffles, _ => map.build(tile, Patch { points: corners }, edit all, edit rng))
  search = all.finish()
  size = tile.chains.size
  expect search.tests.size <= shuffles * 6 * size

  // The textbook bound is for each point, and not just for the average one.
  for point in Set.of(corners).keys() + List.filled_by(1000, _ => layouts.random_point(edit rng)) {
    steps = roots.sum(root => search.steps_to_find(root, point))
    expect F64(steps) <= shuffles * 12.0 * F64(size).ln()
  }
}

test "a search that's appended to another gives the same answers" (point: Point) {
  var search = Draft.new(2)
  east = search.add_wall_test(9, west: owned_by(1), east: owned_by(2), is_transposed: true)
  slope = search.store_chain(points([(0, 0), (3, 5), (9, 7)]), 0, 2)
  root = search.add_chain_test(slope, below: east, above: outside, is_transposed: false)

  var joined = Draft.new(2)
  _ = joined.append(search)
  moved_root = moved(root, joined.append(search))
  expect joined.finish().find(moved_root, point) == search.finish().find(root, point)
}
