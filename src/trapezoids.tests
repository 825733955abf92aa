import /bench/layouts { Layout }
import /tests/growth { plane_of, shuffles }

// Borders have their ends on a small grid, so that many are vertical, in line or joined. The grid
// is spread out, so that there are points between them to look up.
const grid_size = 6
const spacing = 3

fn grid_point(at: Int) -> Point {
  Point { x: i32(at / grid_size * spacing), y: i32(at % grid_size * spacing) }
}

fn has_inside(segment: Segment, point: Point) -> Bool {
  segment.side_of(point) == :on and segment.from < point < segment.to
}

fn meet_only_at_ends(a: Segment, b: Segment) -> Bool {
  a != b
    and not a.crosses(b)
    and not (has_inside(a, b.from) or has_inside(a, b.to))
    and not (has_inside(b, a.from) or has_inside(b, a.to))
}

// Each border gets a polygon of its own, so that a lookup says exactly which one it found.
fn random_plane(edit rng: random.Rng) -> Subdivision {
  vertices = List.filled_by(grid_size * grid_size, grid_point)
  var plane = Subdivision { polygon_count: 0, vertices, borders: [] }
  for _ in 0..rng.below(80) {
    from = rng.below(vertices.size - 1)
    border = Border {
      from,
      to: rng.between(from + 1, vertices.size - 1),
      above: plane.polygon_count,
    }

    segment = plane.segment(border)
    if plane.borders.all(other => meet_only_at_ends(segment, plane.segment(other))) {
      plane.borders.push(border)
      plane.polygon_count += 1
    }
  }

  plane
}

// Really nudges the point, by amounts that are tiny on this grid, and looks straight down.
fn owner_by_looking_down(plane: Subdivision, point: Point) -> Size? {
  x = F64(point.x) + 1e-4
  y = F64(point.y) + 1e-8
  var owner: Size? = none, highest = -1.0
  for border in plane.borders {
    Segment { from, to } = plane.segment(border)
    if not F64(from.x) < x < F64(to.x) { continue }
    height = F64(from.y) + F64(to.y - from.y) * (x - F64(from.x)) / F64(to.x - from.x)
    if highest < height < y { (owner, highest) = (border.above, height) }
  }

  owner
}

test "a lookup finds the nearest border under the nudged point" (seed: u64) {
  var rng = random.new(seed)
  plane = random_plane(edit rng)
  found = build(plane, edit rng)
  for x in -1..grid_size * spacing {
    for y in -1..grid_size * spacing {
      point = Point { x: i32(x), y: i32(y) }
      expect found.find(point) == owner_by_looking_down(plane, point)
    }
  }
}

test "each border and each vertex adds exactly one trapezoid" (seed: u64) {
  var rng = random.new(seed)
  plane = random_plane(edit rng)
  ends = Set.of(plane.borders.map(border => border.from) + plane.borders.map(border => border.to))
  trapezoids = decompose(plane, edit rng).nodes.count(node => node is :leaf(_))
  expect trapezoids == 1 + plane.borders.size + ends.size
}

// Counts the tests on the way to where a border starts, which is at least what adding it took.
fn Decomposition.depth_of(self, border: Border) -> Int {
  segment = @plane.segment(border)
  var at = root, depth = 0
  loop {
    at = match @nodes[at] {
      :leaf(_) => return depth
      :wall(test) => if border.from < test.vertex { test.west } else { test.east }
      :border(test) => if runs_above(segment, test.segment) { test.above } else { test.below }
    }

    depth += 1
  }
}

// Adding a border takes one search, and then a constant time for each node that it makes.
test "averaged over shuffles, adding a border takes a logarithmic search and a few nodes" {
  var rng = random.new(1)
  plane = plane_of(each(Layout.all), each(200, 2_000, 20_000), edit rng)
  var nodes = 0, steps = 0
  for _ in 0..shuffles {
    map = decompose(plane, edit rng)
    nodes += map.nodes.size
    steps += plane.borders.sum(border => map.depth_of(border))
  }

  added = shuffles * plane.borders.size
  expect nodes <= 10 * added
  expect F64(steps) <= 7.0 * F64(added) * F64(plane.borders.size).ln()
}
