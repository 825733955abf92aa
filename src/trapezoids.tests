import /bench/layouts { Layout }
import /tests/one_tile { shuffles, tile_of }
import ./chains { Vertex }
import ./geometry { Point, Segment }
import ./owners { owned_by, owner_at }

// Borders have their ends on a small grid, so that many are vertical, in line or joined. The grid
// is spread out, so that there are points between them to look up.
const grid_size = 6
const spacing = 3

fn grid_point(at: Int) -> Point {
  Point { x: i32(at / grid_size * spacing), y: i32(at % grid_size * spacing) }
}

fn has_inside(segment: Segment, point: Point) -> Bool {
  segment.side_of(point) == :on and segment.from < point < segment.to
}

fn meet_only_at_ends(a: Segment, b: Segment) -> Bool {
  a != b
    and not a.crosses(b)
    and not (has_inside(a, b.from) or has_inside(a, b.to))
    and not (has_inside(b, a.from) or has_inside(b, a.to))
}

fn random_segments(edit rng: random.Rng) -> List<Segment> {
  var segments = List<Segment>()
  for _ in 0..rng.below(80) {
    from = rng.below(grid_size * grid_size - 1)
    to = rng.between(from + 1, grid_size * grid_size - 1)
    segment = Segment { from: grid_point(from), to: grid_point(to) }
    if segments.all(other => meet_only_at_ends(segment, other)) { segments.push(segment) }
  }

  segments
}

fn runs_above(a: Segment, b: Segment) -> Bool {
  if a.to <= b.from or b.to <= a.from { return false }
  if a.from < b.from { return a.side_of(b.from) == :below }
  b.side_of(if a.from == b.from { a.to } else { a.from }) == :above
}

// Each segment is a chain with an owner of its own, so a lookup says exactly which one it found.
fn as_tile(segments: [Segment]) -> (Chains, List<Point>) {
  points = segments.flat_map(segment => [segment.from, segment.to])
  ends = Set.of(points).keys().sorted()
  side = Vertex { x: 0, level: 0, ground: 0 }
  var tile = Chains { vertices: [side] + ends.map(end => Vertex { ..side, x: end.x }) + [side] }

  var waiting = List.filled_by(segments.size, number => number)
  while waiting.find_where(a => waiting.all(b => not runs_above(segments[a], segments[b])))
      is some(at) {
    number = waiting.remove(at)
    level = u32(tile.chains.size)
    from = u32(1 + ends.count(end => end < segments[number].from))
    to = u32(1 + ends.count(end => end < segments[number].to))
    (tile.vertices[from].level, tile.vertices[to].level) = (level, level)
    first = u32(2 * number)
    tile.chains.push(Chain { from, to, level, above: owner_at(number), first, last: first + 1 })
  }

  (tile, points)
}

// Really nudges the point, by amounts that are tiny on this grid, and looks straight down.
fn owner_by_looking_down(segments: [Segment], point: Point) -> Owner {
  x = F64(point.x) + 1e-4
  y = F64(point.y) + 1e-8
  var owner: Owner = 0, highest = -1.0
  for number, segment in segments {
    Segment { from, to } = segment
    if not F64(from.x) < x < F64(to.x) { continue }
    height = F64(from.y) + F64(to.y - from.y) * (x - F64(from.x)) / F64(to.x - from.x)
    if highest < height < y { (owner, highest) = (owner_at(number), height) }
  }

  owner
}

test "a lookup finds the nearest border under the nudged point" (seed: u64) {
  var rng = random.new(seed)
  segments = random_segments(edit rng)
  (tile, points) = as_tile(segments)
  var map = Decomposition.new(), draft_search = Draft.new(segments.size)
  start = map.build(tile, Patch { points }, edit draft_search, edit rng)
  found = draft_search.finish()
  for x in -1..grid_size * spacing {
    for y in -1..grid_size * spacing {
      point = Point { x: i32(x), y: i32(y) }
      expect found.find(start, point) == owned_by(owner_by_looking_down(segments, point))
    }
  }
}

test "each chain and each of their ends adds exactly one trapezoid" (seed: u64) {
  var rng = random.new(seed), map = Decomposition.new()
  (tile, points) = as_tile(random_segments(edit rng))
  map.decompose(tile, edit rng)
  expect map.nodes.count(node => node is :leaf(_)) == 1 + tile.chains.size + Set.of(points).size
}

// Counts the tests on the way to where a chain starts, which is at least what adding it took.
fn Decomposition.depth_of(self, chain: Chain) -> Int {
  var at = root, depth = 0
  loop {
    at = match @nodes[at] {
      :leaf(_) => return depth
      :wall(test) => if chain.from < test.vertex { test.west } else { test.east }
      :chain(test) => if chain.level > test.level { test.above } else { test.below }
    }

    depth += 1
  }
}

// Adding a chain takes one search, and then a constant time for each node that it makes.
test "averaged over shuffles, adding a chain takes a logarithmic search and a few nodes" {
  var rng = random.new(1), map = Decomposition.new()
  (tile, _) = tile_of(each(Layout.all), each(200, 2_000, 20_000), edit rng)
  var nodes = 0, steps = 0
  for _ in 0..shuffles {
    map.decompose(tile, edit rng)
    nodes += map.nodes.size
    steps += tile.chains.sum(chain => map.depth_of(chain))
  }

  added = shuffles * tile.chains.size
  expect nodes <= 10 * added
  expect F64(steps) <= 7.0 * F64(added) * F64(tile.chains.size).ln()
}
