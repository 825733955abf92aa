// The structure that lookups walk: a graph of tests, each of which asks which side of a wall or a
// chain the nudged point is on. It knows nothing of trapezoids, and holds only what a lookup reads.
// One Search holds the graphs of many tiles, each with its own root.

must not panic

import ./geometry { Point, is_left_when_nudged, nudged_area }
import ./owners { Link, is_link, is_test }

// A lookup finds its edge in a chain by halving it this many times.
const halvings = 5
pub const max_edges = 1 << halvings

// With no edges it's a wall, `at` is its x, and east of it counts as above. Otherwise `at` is where
// a chain's points start. A transposed test, and its chain, have x and y swapped.
pub data Test { below: Link, above: Link, at: i32, edges: u8, is_transposed: Bool }

pub type Search {
  pub readonly polygon_count: Size,
  pub readonly tests: List<Test>,
  pub readonly points: List<Point>,
}
  claim is_sound(@polygon_count, @tests, @points)

// Tests lead only to earlier tests and to polygons that exist, so every lookup ends well.
pub spec fn is_sound(polygon_count: Size, tests: [Test], points: [Point]) -> Bool {
  every at, test in tests {
    is_link(test.below, polygon_count, at)
      and is_link(test.above, polygon_count, at)
      and (test.edges == 0 or is_chain(points, test.at, test.edges))
  }
}

// A chain is short enough to search, and each of its points comes after the one before it.
pub spec fn is_chain(points: [Point], first: Int, edges: Int) -> Bool {
  1 <= edges <= max_edges
    and 0 <= first < points.size - edges
    and every at in first..first + edges { points[at] < points[at + 1] }
}

pub fn Search.of(polygon_count: Size, take tests: List<Test>, take points: List<Point>) -> Search {
  proved require is_sound(polygon_count, tests, points)

  Search { polygon_count, tests, points }
}

// Starts loading a tile's points and later tests, so that a lookup waits for memory once.
pub inline fn Search.prefetch(self, root: Link, first_point: i32) {
  for line in 0..3 { @points.prefetch(Int(first_point) + 8 * line) }
  @tests.prefetch(Int(root) - 4)
}

// Follows the tests from a root, and returns the link to the point's owner. Few lookups come here,
// so it's `simd` to keep it from being inlined, where it would take the others' registers.
pub simd fn Search.find(self, root: Link, point: Point) -> Link {
  proved require is_link(root, @polygon_count, @tests.size)
  claim terminates
  claim is_link(result, @polygon_count, 0)
  claim result == @end_of_walk(root, point)

  var link = root
  while is_test(link) {
    // What's left of the walk ends where all of it does.
    invariant @end_of_walk(link, point) == @end_of_walk(root, point)
    decreases link

    link = @tests[link].follow(@points, point)
  }

  link
}

pub spec fn Search.end_of_walk(self, link: Link, point: Point) -> Link {
  decreases max(link + 1, 0)

  if not 0 <= link < @tests.size { return link }
  @end_of_walk(@tests[link].follow(@points, point), point)
}

// Says whether a point that's nudged east is over or under the edge that starts at `at`. The end
// edges of the chain go on for ever.
spec fn Test.spans(self, points: [Point], at: Int, x: Int) -> Bool {
  (at == @at or points[at].x <= x) and (at == @at + @edges - 1 or x < points[at + 1].x)
}

inline fn Test.follow(self, points: [Point], given: Point) -> Link {
  proved require @edges == 0 or is_chain(points, @at, @edges)
  claim result == @below or result == @above

  // A wall tells the points west of it from the rest.
  spec x = if @is_transposed { given.y } else { given.x }
  claim if @edges == 0 {
    result == if x < @at { @below } else { @above }
  }

  // A chain says which side the point is really on, once it's nudged, of the edge that it's over.
  claim @edges == 0 or any at in @at..@at + @edges { @spans(points, at, x) }
  claim every at in @at..@at + @edges {
    every zoom: i128 {
      if @spans(points, at, x) and zoom >= 1 << 65 {
        seen = if @is_transposed { Point { x: given.y, y: given.x } } else { given }
        area = nudged_area(points[at], points[at + 1], seen, @is_transposed, zoom)
        (area > 0 and result == @above) or (area < 0 and result == @below)
      }
    }
  }

  point = if @is_transposed { given.transposed() } else { given }

  // A nudged point is east of every wall with its own x.
  if @edges == 0 {
    return if point.x < @at { @below } else { @above }
  }

  // It's over or under the last edge that starts at its x or before. That search takes the same
  // steps in short and long chains, so that it has no branch to mispredict.
  proof chain_goes_east(points, @at, @edges)
  var at = Int(@at)
  last = Int(@at) + @edges - 1
  if @edges > 1 {
    for halving in reverse 0..halvings {
      invariant @at <= at <= last and (at == @at or points[at].x <= point.x)
      invariant every later in at + (1 << halving)..=last { point.x < points[later].x }

      probe = min(at + (1 << halving), last)
      at = choose(points[probe].x <= point.x, probe, at)
    }
  }

  is_above = is_left_when_nudged(points[at], points[at + 1], point, @is_transposed)
  i32(choose(is_above, @above, @below))
}

proof fn chain_goes_east(points: [Point], first: Int, edges: Int) {
  require is_chain(points, first, edges)
  claim every later in first..=first + edges {
    every at in first..=later { points[at].x <= points[later].x }
  }
}

// Is an `if` that never becomes a branch.
inline fn choose(is_first: Bool, first: Int, second: Int) -> Int {
  claim result == (if is_first { first } else { second }) by bits

  second ^ ((first ^ second) & -Int(is_first))
}
