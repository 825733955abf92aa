// Checks that the rings fit together inside one tile, and joins their edges into chains.
//
// A line sweeps from west to east. It stops at each corner, and wherever an edge crosses the tile's
// south or north side. At each stop it checks that the edges which it's over are still in order,
// and edges that are in order at every stop can't cross in between. It only says whether there's a
// fault. Naming one is the job of blame_sweep.stet, which refuses exactly the same polygons.

part proofs/tile_sweep

import random
import ./chains { Chain, Chains, Vertex }
import ./draft { goes_east }
import ./geometry { Point, Segment, turn }
import ./intercept { Intercept }
import ./owners { Owner }
import ./patch { Patch, Path, RingId, no_ring }
import ./runs { Gate }
import ./search { max_edges }
import ./skip_list { SkipList, end }

pub data Misfit {}

// An edge of a path, going east from the point at `to - step` to the one at `to`.
data Edge { to: u32, step: i32, below: RingId, above: RingId }

data Corner { rank: Int, at: u32, path: u32 }

// An edge's way into or out of the tile.
data Passage { place: Intercept, edge: Edge, gate: Gate, is_entry: Bool }

// The part of a chain that the line is over. Where two neighbours' edges coincide, `lower` is the
// ceiling of one and `upper` is the floor of the other. Otherwise they're the same edge.
data Strand { from: Point, to: Point, lower: Edge, upper: Edge, next_up: u32 }

// One of these serves for many tiles, so that it seldom allocates.
pub type TileSweep {
  pub readonly found: Chains = Chains {},

  // The line's items are positions in both `strands` and `found.chains`. The first of each, at
  // `end`, stands for the tile's south side. `next_up` links all the strands that there have been,
  // in an order that agrees with the line's at every moment.
  line: SkipList = SkipList.new(),
  strands: List<Strand> = [],
  corners: List<Corner> = [],
  western: List<Passage> = [],
  passages: List<Passage> = [],  // Those through the south and north sides.
  leaving: List<Edge> = [],      // The edges that go on from this stop.
  met: List<RingId> = [],        // The rings that go through this stop.
}

pub fn TileSweep.new() -> TileSweep { TileSweep {} }

// `ground` owns the tile's south-west corner. The random numbers only keep the line balanced.
pub fn TileSweep.run(edit self, patch: Patch, ground: Owner, owners: [Owner], edit rng: random.Rng)
    fails Misfit {
  proved require patch.has_real_edges()
  claim terminates
  claim if succeeds { @found.all_go_east(patch.points) }

  @start(patch, ground)

  var passed = 0
  while passed < @western.size { passed += @enter_from_west(patch, passed, owners, edit rng) }

  passed = 0
  var first = 0
  while first < @corners.size {
    // After each stop, every chain so far goes east, and ends with its strand's lower edge.
    invariant @is_sound(patch.points)

    point = patch.points[@corners[first].at]
    while passed < @passages.size and @passages[passed].comes_before(point) {
      passed += @cross_side(patch, passed, owners, edit rng)
    }

    var last = first + 1
    while last < @corners.size and @corners[last].rank == @corners[first].rank { last += 1 }

    @line.seek(item => @strands[item].side_of(point) > 0)
    if not @carry_on(patch, first, last) { @meet(patch, first, last, owners, edit rng) }
    first = last
  }

  while passed < @passages.size { passed += @cross_side(patch, passed, owners, edit rng) }

  @finish()
}

fn TileSweep.start(edit self, patch: Patch, ground: Owner) {
  proved require patch.has_real_edges()
  claim @is_sound(patch.points)

  @corners.clear()
  @western.clear()
  @passages.clear()
  for number, path in patch.paths {
    invariant @has_sound_stops(patch.points)

    for at in path.first + 1..path.last {
      @corners.push(Corner { rank: patch.points[at].rank(), at: u32(at), path: u32(number) })
    }

    @add_passage(patch, path, path.entry, path.first, path.first + 1)
    @add_passage(patch, path, path.exit, path.last, path.last - 1)
  }

  @corners.sort_by_int(corner => corner.rank)
  @western.sort_with(is_passed_first)
  @passages.sort_with(is_passed_first)

  @line.reset(patch.points.size)
  @strands.clear()
  @found.chains.clear()
  @found.vertices.clear()

  (origin, no_edge) =
    (Point { x: 0, y: 0 }, Edge { to: 0, step: 0, below: no_ring, above: no_ring })
  @strands.push(Strand { from: origin, to: origin, lower: no_edge, upper: no_edge, next_up: end })
  @found.chains.push(Chain { from: 0, to: 0, level: 0, above: ground, first: 0, last: 0 })
  @add_vertex(0)
}

// Notes how one end of a path crosses the tile's side. The east side needs no stops.
inline fn TileSweep.add_passage(
  edit self,
  patch: Patch,
  path: Path,
  gate: Gate,
  outer: Int,
  inner: Int,
) {
  if gate is :east | :neither { return }

  (from, to) = (patch.points[outer], patch.points[inner])
  is_entry = from.rank() < to.rank()
  edge = if is_entry { edge_of(path, outer, inner) } else { edge_of(path, inner, outer) }
  if gate == :west {
    @western.push(Passage {
      place: Intercept.west_of(patch.tile.west, from, to),
      edge,
      gate,
      is_entry,
    })
  } else {
    y = if gate == :south { patch.tile.south } else { patch.tile.north }
    @passages.push(Passage { place: Intercept.under(y, from, to), edge, gate, is_entry })
  }
}

inline fn edge_of(path: Path, from: Int, to: Int) -> Edge {
  (below, above) = if from < to { (path.right, path.left) } else { (path.left, path.right) }
  Edge { to: u32(to), step: i32(to - from), below, above }
}

// Where edges coincide, we leave one polygon before we enter the next.
fn is_ceiling_first(a: Edge, b: Edge) -> Bool { a.above == no_ring and b.above != no_ring }

fn is_passed_first(a: Passage, b: Passage) -> Bool {
  order = a.place.compare(b.place)
  if order != 0 { return order < 0 }
  if a.gate != b.gate { a.gate == :south } else { is_ceiling_first(a.edge, b.edge) }
}

// Like corners, stops are in order of x and then of y.
inline fn Passage.comes_before(self, point: Point) -> Bool {
  @place.compare_whole(point.x) < i128(Int(@gate == :south))
}

// Has the sign of a point's height above the strand.
inline fn Strand.side_of(self, point: Point) -> i128 { turn(@from, @to, point) }

// Lists the edges that cross a side at the same place as the one at `first`.
inline fn list_together(passages: [Passage], first: Int, edit edges: List<Edge>) fails Misfit {
  claim if succeeds {
    every edge in edges {
      any passage in passages { edge == passage.edge }
    }
  }

  edges.clear()
  edges.push(passages[first].edge)
  for other in passages[first + 1..] {
    if other.gate != passages[first].gate or other.place.compare(passages[first].place) != 0 {
      break
    }

    // An edge that comes in where another goes out has crossed it.
    if other.is_entry != passages[first].is_entry { fail Misfit {} }
    edges.push(other.edge)
  }
}

// This and `cross_side` return how many passages they've dealt with.
fn TileSweep.enter_from_west(
  edit self,
  patch: Patch,
  first: Int,
  owners: [Owner],
  edit rng: random.Rng,
) -> Int fails Misfit {
  proved require @is_sound(patch.points)
  claim if succeeds { @is_sound(patch.points) and result >= 1 }

  list_together(@western, first, edit @leaving)
  @enter(patch, owners, edit rng)
  @leaving.size
}

fn TileSweep.cross_side(
  edit self,
  patch: Patch,
  first: Int,
  owners: [Owner],
  edit rng: random.Rng,
) -> Int fails Misfit {
  proved require @is_sound(patch.points)
  claim if succeeds { @is_sound(patch.points) and result >= 1 }

  Passage { place, gate, is_entry, .. } = @passages[first]
  list_together(@passages, first, edit @leaving)
  @add_vertex(place.rounded_up())

  // The cursor goes to where a strand would come in, or to just under the one that should go out.
  @line.seek(_ => gate == :north)
  if gate == :north and not is_entry {
    highest = @line.before_cursor()
    @line.seek(item => item != highest)
  }

  if is_entry {
    if gate == :south {
      if owners[@leaving[@leaving.size - 1].above] != @found.chains[end].above { fail Misfit {} }
      @set_ground(owners[@leaving[0].below])
    }

    @enter(patch, owners, edit rng)
  } else {
    item = @line.after_cursor()
    Strand { lower, upper, .. } = @strands[item]
    if not @leaving.all(edge => edge == lower or edge == upper) { fail Misfit {} }
    if gate == :south { @set_ground(@found.chains[item].above) }
    @end_strand()
  }

  @leaving.size
}

// Starts a strand on a side of the tile. No corner is there, so edges that part there have crossed.
fn TileSweep.enter(edit self, patch: Patch, owners: [Owner], edit rng: random.Rng) fails Misfit {
  proved require @is_sound(patch.points), all_go_east(@leaving, patch.points)
  claim if succeeds { @is_sound(patch.points) }

  edge = @leaving[0]
  from = patch.points[Int(edge.to) - edge.step]
  if @start_strands(patch, from, owners, edit rng) > 1 { fail Misfit {} }
}

// Most corners are only a bend in one chain. This deals with those, and returns false for others.
inline fn TileSweep.carry_on(edit self, patch: Patch, first: Int, last: Int) -> Bool {
  proved require @is_sound(patch.points)
  proved require 0 <= first < last <= @corners.size, @corners[first].rank == @corners[last - 1].rank
  claim @is_sound(patch.points)

  item = @line.after_cursor()
  Strand { lower, upper, .. } = @strands[item]
  (one, other) = (@corners[first].at, @corners[last - 1].at)
  are_its_own =
    (min(one, other), max(one, other)) == (min(lower.to, upper.to), max(lower.to, upper.to))
  if not are_its_own or last - first > 2 { return false }

  (next_lower, next_upper) = (Int(lower.to) + lower.step, Int(upper.to) + upper.step)
  (point, next) = (patch.points[one], patch.points[next_lower])
  if next.rank() < point.rank() or next != patch.points[next_upper] { return false }
  if (next_lower - @found.chains[item].first).abs() > max_edges { return false }

  over = @line.after(item)
  if over != end and @strands[over].side_of(point) >= 0 { return false }

  edit strand = @strands[item]
  (strand.from, strand.to) = (point, next)
  (strand.lower.to, strand.upper.to) = (u32(next_lower), u32(next_upper))
  @found.chains[item].last = u32(next_lower)
  true
}

// Ends the strands that reach a point, and starts those that leave it, given its corners.
fn TileSweep.meet(
  edit self,
  patch: Patch,
  first: Int,
  last: Int,
  owners: [Owner],
  edit rng: random.Rng,
) fails Misfit {
  proved require @is_sound(patch.points)
  claim if succeeds { @is_sound(patch.points) }

  point = patch.points[@corners[first].at]
  @add_vertex(point.x)
  @leaving.clear()
  @met.clear()

  var missing = -@end_strands_at(patch, point)
  for corner in @corners[first..last] {
    invariant all_go_east(@leaving, patch.points)

    path = patch.paths[corner.path]
    @met.push(path.left)
    @met.push(path.right)
    for neighbour in [Int(corner.at) - 1, Int(corner.at) + 1] {
      if patch.points[neighbour].rank() < corner.rank {
        missing += 1
      } else {
        @leaving.push(edge_of(path, corner.at, neighbour))
      }
    }
  }

  // An edge that ends here, but wasn't found here in the line, has crossed another.
  if missing != 0 or has_ring_twice(edit @met) { fail Misfit {} }

  @leaving.sort_with((a, b) => {
    area = turn(point, patch.points[a.to], patch.points[b.to])
    area > 0 or (area == 0 and is_ceiling_first(a, b))
  })

  _ = @start_strands(patch, point, owners, edit rng)
}

// Returns how many of their edges end there. Those that go straight on are added to `leaving`.
inline fn TileSweep.end_strands_at(edit self, patch: Patch, point: Point) -> Int fails Misfit {
  proved require @is_sound(patch.points), @leaving.is_empty()
  claim if succeeds {
    @is_sound(patch.points) and all_go_east(@leaving, patch.points)
  }

  var ended = 0
  while @line.after_cursor() != end {
    invariant @is_sound(patch.points) and all_go_east(@leaving, patch.points)
    decreases @line.items().size

    strand = @strands[@line.after_cursor()]
    side = strand.side_of(point)
    if side < 0 { break }

    var has_crossed = side > 0
    is_another_going_on = not @leaving.is_empty()
    for edge in [strand.lower, strand.upper][..1 + Int(strand.lower != strand.upper)] {
      if patch.points[edge.to] == point {
        ended += 1
      } else {
        has_crossed = has_crossed or is_another_going_on
        @leaving.push(edge)
        @met.push(edge.below)
        @met.push(edge.above)
      }
    }

    if has_crossed { fail Misfit {} }
    @end_strand()
  }

  ended
}

// A simple ring goes through a point at most once, whether at a corner or along an edge.
inline fn has_ring_twice(edit rings: [RingId]) -> Bool {
  if rings.size == 2 { return rings[0] == rings[1] }
  rings.sort()
  for at in 1..rings.size {
    if rings[at] != no_ring and rings[at] == rings[at - 1] { return true }
  }

  false
}

// Starts a strand at the cursor for each direction in `leaving`, and returns how many. Going up
// across them, we must leave only the polygon that we're in, and enter one only from unowned
// ground.
fn TileSweep.start_strands(
  edit self,
  patch: Patch,
  from: Point,
  owners: [Owner],
  edit rng: random.Rng,
) -> Int fails Misfit {
  proved require @is_sound(patch.points), all_go_east(@leaving, patch.points)
  claim if succeeds { @is_sound(patch.points) }

  vertex = u32(@found.vertices.size - 1)
  var started = 0
  for edge in @leaving {
    invariant @is_sound(patch.points)

    beneath = @line.before_cursor()
    if owners[edge.below] != @found.chains[beneath].above { fail Misfit {} }

    to = patch.points[edge.to]
    if started > 0 and @strands[beneath].side_of(to) == 0 {
      // Edges may coincide only as one ring's ceiling and then another's floor.
      edit shared = @strands[beneath]
      if edge.below != no_ring or edge.above == shared.lower.below { fail Misfit {} }
      shared.upper = edge
      if to < shared.to { shared.to = to }
      @found.chains[beneath].above = owners[edge.above]
      continue
    }

    item = @line.insert(edit rng)
    @strands.push(Strand { from, to, lower: edge, upper: edge, next_up: @strands[beneath].next_up })
    @strands[beneath].next_up = item
    @found.vertices[vertex].level = item
    @found.chains.push(Chain {
      from: vertex,
      to: 0,
      level: 0,
      above: owners[edge.above],
      first: u32(Int(edge.to) - edge.step),
      last: edge.to,
    })

    started += 1
  }

  started
}

// Ends the strand that's after the cursor, at the latest vertex.
fn TileSweep.end_strand(edit self) {
  (item, vertex) = (@line.after_cursor(), @found.vertices.size - 1)
  @line.remove()
  @found.chains[item].to = u32(vertex)
  @found.vertices[vertex].level = item
}

// Until the sweep finishes, a vertex's `level` holds its chain's position instead.
fn TileSweep.add_vertex(edit self, x: i32) {
  @found.vertices.push(Vertex { x, level: end, ground: @found.chains[end].above })
}

fn TileSweep.set_ground(edit self, ground: Owner) {
  @found.chains[end].above = ground
  @found.vertices[@found.vertices.size - 1].ground = ground
}

// Ends the strands that reach the east side, and gives the chains their levels.
fn TileSweep.finish(edit self) fails Misfit {
  @add_vertex(0)
  @line.seek(_ => false)
  while @line.after_cursor() != end {
    decreases @line.items().size

    item = @line.after_cursor()
    over = @line.after(item)
    if over != end and @strands[item].crosses(@strands[over]) { fail Misfit {} }
    @end_strand()
  }

  var item = end
  for level in 0..@strands.size {
    @found.chains[item].level = u32(level)
    item = @strands[item].next_up
  }

  for edit vertex in @found.vertices { vertex.level = @found.chains[vertex.level].level }
  _ = @found.chains.swap_remove(end)
}

fn Strand.crosses(self, other: Strand) -> Bool {
  Segment { from: @from, to: @to }.crosses(Segment { from: other.from, to: other.to })
}
