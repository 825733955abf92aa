// The structure that lookups use: a graph of tests, each of which asks which side of a line the
// nudged point is on. It knows nothing of trapezoids, and holds only what a lookup reads.

must not panic

import ./geometry { Point, Segment }

// Where a lookup goes next. It's one number, and not a variant, so that a Test takes 32 bytes.
// From 0 up it's a test's position, -1 is outside every polygon, and from -2 down it's a polygon.
pub type Link = Int

pub const outside: Link = -1

pub fn inside(polygon: Size) -> Link { -2 - polygon }

type Test { line: Segment, below: Link, above: Link }

pub type Search { pub readonly polygon_count: Size, tests: List<Test>, root: Link }
  // Tests lead only to earlier tests and to polygons that exist, so every lookup ends well.
  claim -2 - @polygon_count < @root < @tests.size
  claim every at, test in @tests {
    -2 - @polygon_count < test.below < at and -2 - @polygon_count < test.above < at
  }

// Returns a search that finds nothing. Add its tests from the last step to the first.
pub fn Search.new(polygon_count: Size) -> Search {
  Search { polygon_count, tests: [], root: outside }
}

pub fn Search.has(self, link: Link) -> Bool { -2 - @polygon_count < link < @tests.size }

// Returns a link that leads to `below` or `above`, by the side of the line that a point is on.
pub fn Search.add_test(edit self, line: Segment, below: Link, above: Link) -> Link {
  require @has(below), @has(above)

  if below == above { return below }
  @tests.push(Test { line, below, above })
  @tests.size - 1
}

pub fn Search.start_at(edit self, root: Link) {
  require @has(root)

  @root = root
}

// Returns the position of the polygon that owns a point.
pub fn Search.find(self, point: Point) -> Size? {
  claim terminates
  claim if result is some(polygon) { polygon < @polygon_count }

  var link = @root
  while link >= 0 {
    decreases link

    test = @tests[link]
    link = if test.line.is_under_nudged(point) { test.above } else { test.below }
  }

  if link == outside { none } else { -2 - link }
}
