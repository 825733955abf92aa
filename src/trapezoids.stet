// A tile's trapezoidal decomposition, built by adding its chains in a random order (de Berg and
// others, Computational Geometry, chapter 6).
//
// From each vertex, one wall goes up and one goes down, as far as the next chain. Walls and chains
// cut the tile into trapezoids, whose floors and ceilings may bend. When one is cut up, its node
// becomes a test that leads to the pieces, so the history of the cuts is the search structure.
//
// The sweep has already put the vertices and the chains in order, so this needs no geometry.

import random
import ./chains { Chain, Chains }
import ./draft { Draft, StoredChain }
import ./owners { Link, Owner, outside }
import ./patch { Patch }

// A position in Decomposition.nodes.
type NodeId = u32

const root: NodeId = 0

// `left` and `right` are the vertices whose walls bound it. Its left side lacks the upper wall if
// its ceiling starts at that vertex, and the lower if its floor does. If its floor is the tile's
// south side, `owner` is none, and its left vertex says who owns it.
data Trapezoid {
  owner: Owner?,
  left: u32,
  right: u32,
  has_upper_wall: Bool = true,
  has_lower_wall: Bool = true,
}

data WallTest { vertex: u32, west: NodeId, east: NodeId }
data ChainTest { chain: u32, level: u32, below: NodeId, above: NodeId }
type Node = leaf(Trapezoid) | wall(WallTest) | chain(ChainTest)

// The trapezoids just east of a vertex's two walls. These stand in for links between neighbours.
data EastOfWalls { upper: NodeId, lower: NodeId }

// One of these serves for many tiles, so that it seldom allocates.
pub type Decomposition {
  nodes: List<Node> = [],
  east_of: List<EastOfWalls?> = [],  // By vertex. It's none until the vertex has walls.
  order: List<u32> = [],             // The chains, shuffled.
  path: List<NodeId> = [],           // The trapezoids that the latest chain goes through.
  stored: List<StoredChain> = [],    // By chain.
  links: List<Link> = [],            // By node.
}
  // A node's children always come after it.
  claim every at, node in @nodes { has_children_in(node, at + 1, @nodes.size) }

spec fn has_children_in(node: Node, first: Int, end: Int) -> Bool {
  match node {
    :leaf(_) => true
    :wall(test) => first <= test.west < end and first <= test.east < end
    :chain(test) => first <= test.below < end and first <= test.above < end
  }
}

pub fn Decomposition.new() -> Decomposition { Decomposition {} }

// Adds a tile's tests to a search, and returns their root. They lead to the owner above the nearest
// chain that's under a point.
pub fn Decomposition.build(
  edit self,
  tile: Chains,
  patch: Patch,
  edit found: Draft,
  edit rng: random.Rng,
) -> Link {
  proved require tile.all_go_east(patch.points)
  claim terminates

  @decompose(tile, edit rng)
  @pack(tile, patch, edit found)
}

fn Decomposition.decompose(edit self, tile: Chains, edit rng: random.Rng) {
  // The tile's west and east sides are the first and last vertices' walls.
  east_side = u32(tile.vertices.size - 1)
  @east_of.clear()
  @east_of.grow_to(tile.vertices.size, none)
  @east_of[east_side] = EastOfWalls { upper: root, lower: root }
  @nodes.clear()
  _ = @add_leaf(Trapezoid { owner: none, left: 0, right: east_side })

  @order.clear()
  for number in 0..tile.chains.size { @order.push(u32(number)) }
  rng.shuffle(edit @order)
  for at in 0..@order.size { @add(tile, @order[at]) }
}

fn Decomposition.add(edit self, tile: Chains, number: u32) {
  chain = tile.chains[number]
  @trace_path(tile, chain)

  // With walls at both of its ends, the chain goes right across each trapezoid on its path.
  last = @path.size - 1
  if @east_of[chain.from] is none { @path[0] = @add_walls(@path[0], chain.from).east }
  if @east_of[chain.to] is none { @path[last] = @add_walls(@path[last], chain.to).west }
  @cut_along(tile, number)
}

// Lists the trapezoids that a chain passes through, from west to east.
fn Decomposition.trace_path(edit self, tile: Chains, chain: Chain) {
  claim every at in @path { at < @nodes.size }

  var at = @first_trapezoid(chain), vertex = @trapezoid(at).right
  @path.clear()
  @path.push(at)
  while vertex < chain.to {
    east = @east_of[vertex] else panic("a trapezoid ends at a vertex that has walls")
    at = if tile.vertices[vertex].level > chain.level { east.lower } else { east.upper }
    @path.push(at)
    if @trapezoid(at).right <= vertex { panic("a trapezoid ends east of where it starts") }
    vertex = @trapezoid(at).right
  }
}

// Returns the trapezoid that a chain is in, just after its start.
fn Decomposition.first_trapezoid(self, chain: Chain) -> NodeId {
  var at = root
  loop {
    decreases @nodes.size - at

    at = match @nodes[at] {
      :leaf(_) => return at
      :wall(test) => if chain.from < test.vertex { test.west } else { test.east }
      :chain(test) => if chain.level > test.level { test.above } else { test.below }
    }
  }
}

// Cuts a trapezoid in two, by the walls of a vertex that's inside it.
fn Decomposition.add_walls(edit self, at: NodeId, vertex: u32) -> WallTest {
  whole = @trapezoid(at)
  west = @add_leaf(Trapezoid { ..whole, right: vertex })
  east = @add_leaf(Trapezoid { owner: whole.owner, left: vertex, right: whole.right })
  test = WallTest { vertex, west, east }
  @nodes[at] = :wall(test)
  test
}

// Cuts each trapezoid on the path into an upper and a lower piece. The chain also cuts short each
// wall that it crosses, so on the side away from that wall's vertex, one piece runs on past it.
fn Decomposition.cut_along(edit self, tile: Chains, number: u32) {
  proved require every at in @path { at < @nodes.size }

  chain = tile.chains[number]
  first = @trapezoid(@path[0])
  var above = @add_leaf(Trapezoid { ..first, owner: chain.above, has_lower_wall: false })
  var below = @add_leaf(Trapezoid { ..first, has_upper_wall: false })
  @nodes[@path[0]] = :chain(ChainTest { chain: number, level: chain.level, below, above })

  for step in 1..@path.size {
    invariant every at in @path { at < min(above, below) }
    invariant max(above, below) < @nodes.size

    at = @path[step]
    whole = @trapezoid(at)
    if tile.vertices[whole.left].level > chain.level {
      @end_at(above, whole.left)
      above = @add_leaf(Trapezoid { ..whole, owner: chain.above })
    } else {
      @end_at(below, whole.left)
      below = @add_leaf(whole)
    }

    @nodes[at] = :chain(ChainTest { chain: number, level: chain.level, below, above })
  }

  @end_at(above, chain.to)
  @end_at(below, chain.to)
}

// Stores a trapezoid, and records it as what's east of the walls on its left side.
inline fn Decomposition.add_leaf(edit self, trapezoid: Trapezoid) -> NodeId {
  id = u32(@nodes.size)
  @nodes.push(:leaf(trapezoid))
  var east = @east_of[trapezoid.left] else EastOfWalls { upper: id, lower: id }
  if trapezoid.has_upper_wall { east.upper = id }
  if trapezoid.has_lower_wall { east.lower = id }
  @east_of[trapezoid.left] = east
  id
}

fn Decomposition.end_at(edit self, at: NodeId, vertex: u32) {
  @nodes[at] = :leaf(Trapezoid { ..@trapezoid(at), right: vertex })
}

fn Decomposition.trapezoid(self, at: NodeId) -> Trapezoid {
  :leaf(trapezoid) = @nodes[at] else panic("this trapezoid has already been cut up")
  trapezoid
}

// Keeps just what lookups need, going from the newest node back to the root.
fn Decomposition.pack(edit self, tile: Chains, patch: Patch, edit found: Draft) -> Link {
  proved require tile.all_go_east(patch.points)

  @stored.clear()
  for chain in tile.chains {
    invariant every stored in @stored { found.has_chain(stored) }

    @stored.push(found.store_chain(patch.points, chain.first, chain.last))
  }

  @links.grow_to(@nodes.size, outside)
  for at, node in reverse @nodes {
    invariant every done in at..@nodes.size { found.has(@links[done]) }

    @links[at] = match node {
      :leaf(trapezoid) => found.link_to(trapezoid.owner else tile.vertices[trapezoid.left].ground)
      :wall(test) => found.add_wall_test(
        tile.vertices[test.vertex].x,
        @links[test.west],
        @links[test.east],
        patch.is_transposed,
      )
      :chain(test) => found.add_chain_test(
        @stored[test.chain],
        @links[test.below],
        @links[test.above],
        patch.is_transposed,
      )
    }
  }

  @links[root]
}
