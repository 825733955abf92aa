// A search that's still being built.

import ./geometry { Point }
import ./owners { Link, Owner, is_answer, is_link, owned_by }
import ./search { Search, Test, is_chain, is_sound, max_edges }

// A chain whose points are stored from `first` on.
pub data StoredChain { first: i32, edges: u8 }

// Tests lead only to earlier tests, so add them from the last step to the first.
pub type Draft {
  pub readonly polygon_count: Size,
  pub readonly tests: List<Test> = [],
  pub readonly points: List<Point> = [],
}
  claim is_sound(@polygon_count, @tests, @points)

pub fn Draft.new(polygon_count: Size) -> Draft { Draft { polygon_count } }

pub spec fn Draft.has(self, link: Link) -> Bool { is_link(link, @polygon_count, @tests.size) }

// The owner is checked as this runs, since only the geometry says that a tile's ground is a
// polygon.
pub fn Draft.link_to(self, owner: Owner) -> Link {
  require owner <= @polygon_count
  claim @has(result) and result == owned_by(owner)

  owned_by(owner)
}

pub spec fn Draft.has_chain(self, chain: StoredChain) -> Bool {
  is_chain(@points, chain.first, chain.edges)
}

// Says whether the points from `first` to `last`, which may count down, make a chain.
pub spec fn goes_east(points: [Point], first: Int, last: Int) -> Bool {
  0 <= min(first, last)
    and max(first, last) < points.size
    and 1 <= (last - first).abs() <= max_edges
    and (every at in first..last { points[at] < points[at + 1] })
    and (every at in last..first { points[at + 1] < points[at] })
}

// Copies the points from `first` to `last`, in that order.
pub fn Draft.store_chain(edit self, points: [Point], first: Int, last: Int) -> StoredChain {
  proved require goes_east(points, first, last)
  claim @has_chain(result) and (old @points).is_prefix_of(@points)
  claim result.edges == (last - first).abs()
  claim every step in 0..=result.edges {
    @points[result.first + step] == points[if first < last { first + step } else { first - step }]
  }

  start = @points.size
  @points.extend(points[min(first, last)..=max(first, last)])
  if last < first { @points[start..].reverse() }
  StoredChain { first: i32(start), edges: u8((last - first).abs()) }
}

// Returns a link that leads to `below` or `above`, by the side of the chain that a point is on.
pub fn Draft.add_chain_test(
  edit self,
  chain: StoredChain,
  below: Link,
  above: Link,
  is_transposed: Bool,
) -> Link {
  proved require @has_chain(chain), @has(below), @has(above)
  claim @has(result)

  @add(Test { below, above, at: chain.first, edges: chain.edges, is_transposed })
}

pub fn Draft.add_wall_test(edit self, x: i32, west: Link, east: Link, is_transposed: Bool) -> Link {
  proved require @has(west), @has(east)
  claim @has(result)

  @add(Test { below: west, above: east, at: x, edges: 0, is_transposed })
}

inline fn Draft.add(edit self, test: Test) -> Link {
  proved require @has(test.below), @has(test.above)
  proved require test.edges == 0 or is_chain(@points, test.at, test.edges)
  claim @has(result)

  if test.below == test.above { return test.below }
  @tests.push(test)
  i32(@tests.size - 1)
}

pub fn Draft.with_room(polygon_count: Size, tests: Size, points: Size) -> Draft {
  var draft = Draft { polygon_count }
  draft.tests.reserve_exact(tests)
  draft.points.reserve_exact(points)
  draft
}

pub fn Draft.clear(edit self) {
  @tests.clear()
  @points.clear()
}

// Adds another draft's tests, and returns how far they've moved.
pub fn Draft.append(edit self, other: Draft) -> i32 {
  require other.polygon_count == @polygon_count

  (tests, points) = (i32(@tests.size), i32(@points.size))
  @points.extend(other.points)
  for test in other.tests {
    at = test.at + if test.edges == 0 { 0 } else { points }
    @tests.push(Test {
      ..test,
      below: moved(test.below, tests),
      above: moved(test.above, tests),
      at,
    })
  }

  tests
}

// Returns where a link leads once the tests have moved along. Owners stay where they are.
pub inline fn moved(link: Link, by: i32) -> Link {
  link + if is_answer(link) { 0 } else { by }
}

pub fn Draft.point_count(self) -> i32 { i32(@points.size) }

pub fn Draft.finish(take self) -> Search { Search.of(@polygon_count, take @tests, take @points) }
