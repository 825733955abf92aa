// A search that's still being built.

import ./geometry { Point }
import ./patch { Owner }
import ./search { Link, Search, Test }

pub fn owned_by(owner: Owner) -> Link { -1 - i32(owner) }

// A chain whose points are stored from `first` on.
pub data StoredChain { first: i32, edges: u8 }

// Tests lead only to earlier tests, so add them from the last step to the first.
pub type Draft { tests: List<Test> = [], points: List<Point> = [] }

pub fn Draft.new() -> Draft { Draft {} }

// Copies the points from `first` to `last`, which may count down. They have to go from west to
// east.
pub fn Draft.store_chain(edit self, points: [Point], first: Int, last: Int) -> StoredChain {
  start = @points.size
  @points.extend(points[min(first, last)..=max(first, last)])
  if last < first { @points[start..].reverse() }
  StoredChain { first: i32(start), edges: u8((last - first).abs()) }
}

// Returns a link that leads to `below` or `above`, by the side of the chain that a point is on.
pub fn Draft.add_chain_test(
  edit self,
  chain: StoredChain,
  below: Link,
  above: Link,
  is_transposed: Bool,
) -> Link {
  @add(Test { below, above, at: chain.first, edges: chain.edges, is_transposed })
}

pub fn Draft.add_wall_test(edit self, x: i32, west: Link, east: Link, is_transposed: Bool) -> Link {
  @add(Test { below: west, above: east, at: x, edges: 0, is_transposed })
}

inline fn Draft.add(edit self, test: Test) -> Link {
  if test.below == test.above { return test.below }
  @tests.push(test)
  i32(@tests.size - 1)
}

pub fn Draft.with_room(tests: Size, points: Size) -> Draft {
  var draft = Draft {}
  draft.tests.reserve_exact(tests)
  draft.points.reserve_exact(points)
  draft
}

pub fn Draft.clear(edit self) {
  @tests.clear()
  @points.clear()
}

// Adds another draft's tests, and returns how far they've moved.
pub fn Draft.append(edit self, other: Draft) -> i32 {
  (tests, points) = (i32(@tests.size), i32(@points.size))
  @points.extend(other.points)
  for test in other.tests {
    at = test.at + if test.edges == 0 { 0 } else { points }
    @tests.push(Test {
      ..test,
      below: moved(test.below, tests),
      above: moved(test.above, tests),
      at,
    })
  }

  tests
}

// Returns where a link leads once the tests have moved along. Owners stay where they are.
pub inline fn moved(link: Link, by: i32) -> Link {
  link + if link < 0 { 0 } else { by }
}

pub fn Draft.point_count(self) -> i32 { i32(@points.size) }

pub fn Draft.finish(take self, polygon_count: Size) -> Search {
  // allow(slow-guard): lookups rely on this check, which takes little of the building time.
  Search { polygon_count, tests: take @tests, points: take @points }
}
