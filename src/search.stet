// The structure that lookups walk: a graph of tests, each of which asks which side of a wall or a
// chain the nudged point is on. It knows nothing of trapezoids, and holds only what a lookup reads.
// One Search holds the graphs of many tiles, each with its own root.

must not panic

import ./geometry { Point, is_left_when_nudged }

// Where a lookup goes next. It's one number, and not a variant, so that a Test takes 16 bytes.
// From 0 up it's a test's position, -1 is outside every polygon, and from -2 down it's a polygon.
pub type Link = i32

pub const outside: Link = -1

// A lookup finds its edge in a chain by halving it this many times.
const halvings = 5
pub const max_edges = 1 << halvings

// With no edges it's a wall, `at` is its x, and east of it counts as above. Otherwise `at` is where
// a chain's points start. A transposed test, and its chain, have x and y swapped.
pub data Test { below: Link, above: Link, at: i32, edges: u8, is_transposed: Bool }

// Building has to meet these rules, which are checked once, so that every lookup ends well.
pub data Search { polygon_count: Size, tests: List<Test>, points: List<Point> }
  where every at, test in tests {
    is_link(test.below, polygon_count, at)
      and is_link(test.above, polygon_count, at)
      and (test.edges == 0 or (test.edges <= max_edges and 0 <= test.at < points.size - test.edges))
  }

// Says whether a link leads outside, to a polygon that exists, or to a test before `end`.
pub inline fn is_link(link: Link, polygon_count: Size, end: Size) -> Bool {
  -2 - polygon_count < link < end
}

// Starts loading a tile's points and later tests, so that a lookup waits for memory once.
pub inline fn Search.prefetch(self, root: Link, first_point: i32) {
  for line in 0..3 { @points.prefetch(Int(first_point) + 8 * line) }
  @tests.prefetch(Int(root) - 4)
}

// Follows the tests from a root, and returns the link to the point's owner. Few lookups come here,
// so it's `simd` to keep it from being inlined, where it would take the others' registers.
pub simd fn Search.find(self, root: Link, point: Point) -> Link {
  proved require is_link(root, @polygon_count, @tests.size)
  claim terminates
  claim is_link(result, @polygon_count, 0)

  var link = root
  while link >= 0 {
    decreases link

    link = @tests[link].follow(@points, point)
  }

  link
}

inline fn Test.follow(self, points: [Point], given: Point) -> Link {
  proved require @edges == 0 or 0 <= @at < points.size - @edges
  claim result == @below or result == @above

  point = if @is_transposed { given.transposed() } else { given }

  // A nudged point is east of every wall with its own x.
  if @edges == 0 {
    return if point.x < @at { @below } else { @above }
  }

  // It's over or under the last edge that starts at its x or before. That search takes the same
  // steps in short and long chains, so that it has no branch to mispredict.
  var at = Int(@at)
  last = Int(@at) + @edges - 1
  if @edges > 1 {
    for halving in reverse 0..halvings {
      probe = min(at + (1 << halving), last)
      at = choose(points[probe].x <= point.x, probe, at)
    }
  }

  is_above = is_left_when_nudged(points[at], points[at + 1], point, @is_transposed)
  i32(choose(is_above, @above, @below))
}

// Is an `if` that never becomes a branch.
inline fn choose(is_first: Bool, first: Int, second: Int) -> Int {
  claim result == (if is_first { first } else { second }) by bits

  second ^ ((first ^ second) & -Int(is_first))
}
