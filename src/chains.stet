// A tile's borders, reduced to what a trapezoidal decomposition needs: chains of edges that go from
// west to east, meet only at their ends, and are numbered from the lowest to the highest.

import ./draft { goes_east }
import ./geometry { Point }
import ./owners { Owner }

// Runs between two vertices, along the patch's points from `first` to `last`, which may count down.
// Of two chains that a vertical line meets, the upper has the greater `level`.
pub data Chain { from: u32, to: u32, level: u32, above: Owner, first: u32, last: u32 }

// An end of a chain. `x` is rounded up, `level` is that of a chain that ends here, and `ground`
// owns the tile's south side just to the east.
pub data Vertex { x: i32, level: u32, ground: Owner }

// The vertices are in order from west to east. The first stands for the tile's whole west side, and
// the last for its east side.
pub data Chains { vertices: List<Vertex> = [], chains: List<Chain> = [] }

pub spec fn Chains.all_go_east(self, points: [Point]) -> Bool {
  every chain in @chains { goes_east(points, chain.first, chain.last) }
}
