// The structure that lookups walk: a graph of tests, each of which asks which side of a wall or a
// chain the nudged point is on. It knows nothing of trapezoids, and holds only what a lookup reads.
// One Search holds the graphs of many tiles, each with its own root.

import hint
import ./geometry { Point, is_left_when_nudged }
import ./patch { Owner }

// Where a lookup goes next. It's one number, and not a variant, so that a Test takes 16 bytes.
// From 0 up it's a test's position, -1 is outside every polygon, and from -2 down it's a polygon.
pub type Link = i32

pub const outside: Link = -1

pub fn owned_by(owner: Owner) -> Link { -1 - i32(owner) }

// A chain whose points are stored from `first` on.
pub data StoredChain { first: i32, edges: u8 }

// With no edges it's a wall, `at` is its x, and east of it counts as above. Otherwise `at` is where
// a chain's points start. A transposed test, and its chain, have x and y swapped.
data Test { below: Link, above: Link, at: i32, edges: u8, is_transposed: Bool }

// Tests lead only to earlier tests, so add them from the last step to the first.
pub type Search { tests: List<Test> = [], points: List<Point> = [] }

pub fn Search.new() -> Search { Search {} }

// Copies the points from `first` to `last`, which may count down. They have to go from west to
// east.
pub fn Search.store_chain(edit self, points: [Point], first: Int, last: Int) -> StoredChain {
  start = @points.size
  @points.extend(points[min(first, last)..=max(first, last)])
  if last < first { @points[start..].reverse() }
  StoredChain { first: i32(start), edges: u8((last - first).abs()) }
}

// Returns a link that leads to `below` or `above`, by the side of the chain that a point is on.
pub fn Search.add_chain_test(
  edit self,
  chain: StoredChain,
  below: Link,
  above: Link,
  is_transposed: Bool,
) -> Link {
  @add(Test { below, above, at: chain.first, edges: chain.edges, is_transposed })
}

pub fn Search.add_wall_test(
  edit self,
  x: i32,
  west: Link,
  east: Link,
  is_transposed: Bool,
) -> Link {
  @add(Test { below: west, above: east, at: x, edges: 0, is_transposed })
}

inline fn Search.add(edit self, test: Test) -> Link {
  if test.below == test.above { return test.below }
  @tests.push(test)
  i32(@tests.size - 1)
}

pub fn Search.with_room(tests: Size, points: Size) -> Search {
  var search = Search {}
  search.tests.reserve_exact(tests)
  search.points.reserve_exact(points)
  search
}

pub fn Search.clear(edit self) {
  @tests.clear()
  @points.clear()
}

// Adds another search's tests, and returns how far they've moved.
pub fn Search.append(edit self, other: Search) -> i32 {
  (tests, points) = (i32(@tests.size), i32(@points.size))
  @points.extend(other.points)
  for test in other.tests {
    at = test.at + if test.edges == 0 { 0 } else { points }
    @tests.push(Test {
      ..test,
      below: moved(test.below, tests),
      above: moved(test.above, tests),
      at,
    })
  }

  tests
}

pub inline fn moved(link: Link, by: i32) -> Link {
  link + if link < 0 { 0 } else { by }
}

pub fn Search.point_count(self) -> i32 { i32(@points.size) }

// Starts loading a tile's points and later tests, so that a lookup waits for memory once.
pub inline fn Search.prefetch(self, root: Link, first_point: i32) {
  for line in 0..3 { @points.prefetch(Int(first_point) + 8 * line) }
  @tests.prefetch(Int(root) - 4)
}

// Follows the tests from a root, and returns the link to the point's owner.
pub fn Search.find(self, root: Link, point: Point) -> Link {
  hint.no_inline()
  var link = root
  while link >= 0 { link = @step(@tests[link], point) }
  link
}

inline fn Search.step(self, test: Test, given: Point) -> Link {
  point = if test.is_transposed { given.transposed() } else { given }

  // A nudged point is east of every wall with its own x.
  if test.edges == 0 {
    return if point.x < test.at { test.below } else { test.above }
  }

  // It's over or under the last edge that starts at its x or before. This search always takes the
  // same steps, so that it has no branch to mispredict.
  last = Int(test.at) + test.edges - 1
  var at = Int(test.at)
  if test.edges > 1 {
    for stride in [16, 8, 4, 2, 1] {
      probe = min(at + stride, last)
      at += (probe - at) & -Int(@points[probe].x <= point.x)
    }
  }

  is_above = is_left_when_nudged(@points[at], @points[at + 1], point, test.is_transposed)
  test.below ^ ((test.below ^ test.above) & -i32(is_above))
}
