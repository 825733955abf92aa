// The trapezoidal decomposition, built by adding borders in a random order (de Berg and others,
// Computational Geometry, chapter 6).
//
// From each vertex, one wall goes up and one goes down, as far as the next border. Walls and
// borders cut the plane into trapezoids. When one is cut up, its node becomes a test that leads to
// the pieces, so the history of the cuts is the search structure.

import random
import ./geometry { Point, Segment }
import ./search { Link, Search }
import ./subdivision { Border, Subdivision }

// A position in Decomposition.nodes.
type NodeId = Size

const root: NodeId = 0

// `left` and `right` are the vertices whose walls bound it, or none where it's unbounded. Its left
// side lacks the upper wall if its ceiling starts at that vertex, and the lower if its floor does.
data Trapezoid {
  owner: Size?,
  left: Size?,
  right: Size?,
  has_upper_wall: Bool = true,
  has_lower_wall: Bool = true,
}

data WallTest { vertex: Size, x: i32, west: NodeId, east: NodeId }
data BorderTest { segment: Segment, below: NodeId, above: NodeId }
type Node = leaf(Trapezoid) | wall(WallTest) | border(BorderTest)

// The trapezoids just east of a vertex's two walls. These stand in for links between neighbours.
data EastOfWalls { upper: NodeId, lower: NodeId }

type Decomposition {
  plane: read Subdivision,
  nodes: List<Node>,
  east_of: List<EastOfWalls?>,  // By vertex. It's none until the vertex has walls.
}

// Returns a search for the polygon above the nearest border that's under a point.
pub fn build(plane: Subdivision, edit rng: random.Rng) -> Search {
  decompose(plane, edit rng).to_search()
}

fn decompose(plane: Subdivision, edit rng: random.Rng) -> Decomposition {
  var map = Decomposition {
    plane,
    nodes: [:leaf(Trapezoid { owner: none, left: none, right: none })],
    east_of: List<EastOfWalls?>.filled(plane.vertices.size, none),
  }

  var borders = copy plane.borders, path = List<NodeId>()
  rng.shuffle(edit borders)
  for border in borders { map.add(border, edit path) }
  map
}

// Adds one border. `path` is scratch space.
fn Decomposition.add(edit self, border: Border, edit path: List<NodeId>) {
  @trace_path(border, edit path)

  // With walls at both of its ends, the border goes right across each trapezoid on its path.
  last = path.size - 1
  if @east_of[border.from] is none { path[0] = @add_walls(path[0], border.from).east }
  if @east_of[border.to] is none { path[last] = @add_walls(path[last], border.to).west }
  @cut_along(border, path)
}

// Lists the trapezoids that a border passes through, from west to east.
fn Decomposition.trace_path(self, border: Border, edit path: List<NodeId>) {
  segment = @plane.segment(border)
  var at = @first_trapezoid(border)
  path.clear()
  path.push(at)
  while @trapezoid(at).right is some(vertex) and vertex < border.to {
    east = @east_of[vertex] else panic("a trapezoid ends at a vertex that has walls")
    at = if segment.side_of(@plane.vertices[vertex]) == :above { east.lower } else { east.upper }
    path.push(at)
  }
}

// Returns the trapezoid that a border is in, just after its start.
fn Decomposition.first_trapezoid(self, border: Border) -> NodeId {
  segment = @plane.segment(border)
  var at = root
  loop {
    at = match @nodes[at] {
      :leaf(_) => return at
      :wall(test) => if border.from < test.vertex { test.west } else { test.east }
      :border(test) => if runs_above(segment, test.segment) { test.above } else { test.below }
    }
  }
}

// Compares a segment with one that spans its start. If they start together, their slopes decide.
fn runs_above(segment: Segment, other: Segment) -> Bool {
  other.side_of(if segment.from == other.from { segment.to } else { segment.from }) == :above
}

// Cuts a trapezoid in two, by the walls of a vertex that's inside it.
fn Decomposition.add_walls(edit self, at: NodeId, vertex: Size) -> WallTest {
  whole = @trapezoid(at)
  west = @add_leaf(Trapezoid { ..whole, right: vertex })
  east = @add_leaf(Trapezoid { owner: whole.owner, left: vertex, right: whole.right })
  test = WallTest { vertex, x: @plane.vertices[vertex].x, west, east }
  @nodes[at] = :wall(test)
  test
}

// Cuts each trapezoid on the path into an upper and a lower piece. The border also cuts short each
// wall that it crosses, so on the side away from that wall's vertex, one piece runs on past it.
fn Decomposition.cut_along(edit self, border: Border, path: [NodeId]) {
  segment = @plane.segment(border)
  first = @trapezoid(path[0])
  var above = @add_leaf(Trapezoid { ..first, owner: border.above, has_lower_wall: false })
  var below = @add_leaf(Trapezoid { ..first, has_upper_wall: false })
  @nodes[path[0]] = :border(BorderTest { segment, below, above })

  for at in path[1..] {
    whole = @trapezoid(at)
    vertex = whole.left else panic("a path enters each trapezoid through a wall")
    if segment.side_of(@plane.vertices[vertex]) == :above {
      @end_at(above, vertex)
      above = @add_leaf(Trapezoid { ..whole, owner: border.above })
    } else {
      @end_at(below, vertex)
      below = @add_leaf(whole)
    }

    @nodes[at] = :border(BorderTest { segment, below, above })
  }

  @end_at(above, border.to)
  @end_at(below, border.to)
}

// Stores a trapezoid, and records it as what's east of the walls on its left side.
fn Decomposition.add_leaf(edit self, trapezoid: Trapezoid) -> NodeId {
  id = @nodes.size
  @nodes.push(:leaf(trapezoid))
  if trapezoid.left is some(vertex) {
    var east = @east_of[vertex] else EastOfWalls { upper: id, lower: id }
    if trapezoid.has_upper_wall { east.upper = id }
    if trapezoid.has_lower_wall { east.lower = id }
    @east_of[vertex] = east
  }

  id
}

fn Decomposition.end_at(edit self, at: NodeId, vertex: Size) {
  @nodes[at] = :leaf(Trapezoid { ..@trapezoid(at), right: vertex })
}

fn Decomposition.trapezoid(self, at: NodeId) -> Trapezoid {
  :leaf(trapezoid) = @nodes[at] else panic("this trapezoid has already been cut up")
  trapezoid
}

// Keeps just what lookups need. It goes depth first, so that the tests on a lookup's way end up
// close together in memory.
fn Decomposition.to_search(self) -> Search {
  var found = Search.new(@plane.polygon_count)
  var links = List<Link?>.filled(@nodes.size, none), pending: List<NodeId> = [root]
  while pending.last() is some(at) {
    (line, below, above) = match @nodes[at] {
      :wall(test) => (vertical(test.x), test.east, test.west)
      :border(test) => (test.segment, test.below, test.above)
      :leaf(trapezoid) => {
        links[at] = trapezoid.owner.map(search.inside) else search.outside
        _ = pending.pop()
        continue
      }
    }

    match (links[below], links[above]) {
      (none, _) => pending.push(below)
      (_, none) => pending.push(above)
      (some(below_link), some(above_link)) => {
        links[at] = found.add_test(line, below_link, above_link)
        _ = pending.pop()
      }
    }
  }

  found.start_at(links[root] else panic("the root is finished last"))
  found
}

// A nudged point is east of every wall with its own x, so a lookup doesn't need the vertex's y.
fn vertical(x: i32) -> Segment { Segment { from: Point { x, y: 0 }, to: Point { x, y: 1 } } }
