# pointmap
Finds which of a fixed set of labelled polygons contains a point, such as a customer's delivery zone or the shape under the pointer. It builds a trapezoidal decomposition once, and then each lookup takes expected logarithmic time.

Add it to your program with `stet add PATH/TO/THIS/FOLDER geo/pointmap`.

```stet
import geo/pointmap { Point, PointMap, Polygon }
import random

fn ring(pairs: [(i32, i32)]) -> List<Point> { pairs.map(((x, y)) => Point { x, y }) }

fn main() {
  zones: List<Polygon<Text>> = [
    Polygon { label: "West", outline: ring([(0, 0), (10, 0), (10, 10), (0, 10)]) },
    Polygon { label: "East", outline: ring([(10, 0), (20, 5), (10, 10)]) },
  ]

  var rng = random.new(Random.bytes(8).load_le64(0))
  map = PointMap<Text>.new(zones, edit rng)  // This fails with a Refusal if the zones don't fit.

  for point in ring([(3, 4), (10, 5), (30, 5)]) {
    Console.print(map.label_at(point) else "nowhere")  // West, East, nowhere
  }
}
```

| Call | What it does |
|-|-|
| `PointMap<Label>.new(polygons, edit rng)` | Builds a map, or fails with a `Refusal`. Labels can be of any type that holds no borrows, and needn't be distinct. |
| `map.label_at(point)` | Returns the label of the polygon that contains the point, or none. |
| `map.position_at(point)` | Returns that polygon's position in `polygons`, or none. |

demo/main.stet is a longer example, with a hole and a refusal.

## The rules
- **Coordinates** are `i32`s, from -2,147,483,648 to 2,147,483,647, and the geometry is exact over that whole range. Degrees of longitude times 10^7 fit. Here x grows to the east, and y to the north.
- **A point on a border or a corner** counts as nudged east by a tiny amount, and north by a far tinier one. So it has at most one owner, and there are no gaps between neighbours. A box owns its west and south sides, and not its east and north ones.
- **A polygon** has an `outline`, and may have `holes`. Each is a ring of corners, in either direction. A corner may repeat the one before it, and the last may repeat the first. Other polygons can lie in a hole.
- **Neighbours** may share corners, edges or parts of edges, and a corner may touch the middle of an edge.
- **The random numbers** affect only speed and size. If strangers supply the polygons, use a seed that they can't guess, since an input that's made for a known shuffle can take quadratic time and space.

A `Refusal` has a `fault`, the positions of the `polygons` to blame, and a point `near` which the fault shows. It prints as "polygons 3 and 4 overlap near (34, 8)".

| Fault | Polygons named | Meaning |
|-|-|-|
| `:too_few_corners` | One | A ring has fewer than three corners, apart from repeats. |
| `:not_simple` | One | A ring crosses or touches itself. |
| `:misplaced_hole` | One | A hole reaches outside the outline, overlaps another hole, or shares a stretch of edge with either. Touching at points is fine. |
| `:edges_cross` | Two | An edge of one crosses an edge of the other. |
| `:interiors_overlap` | Two | Some area is in both, as when one is inside the other. |

## Speed
Averaged over shuffles, a map of n corners takes O(n log n) time to build and O(n) space, and a lookup takes O(log n) time. These are the ranges over the five layouts in bench/, on one core:

| Corners | Building | A lookup | Peak memory |
|-:|-:|-:|-:|
| 1,000 | under 1 ms | 0.1 to 0.3 µs | under 10 MB |
| 100,000 | 0.1 to 0.3 s | 0.3 to 0.6 µs | 70 MB |
| 1,000,000 | 2 to 4 s | 0.5 to 1.5 µs | 550 MB |
| 10,000,000 | 25 to 60 s | 0.8 to 2.4 µs | 4.7 GB |

## How it works
1. A sweep refuses polygons that don't fit, and turns the edges into borders that meet only at their ends (src/sweep.stet).
2. The borders are shuffled, and added one by one to a trapezoidal decomposition (src/trapezoids.stet).
3. Its history is packed into a graph of "which side of this line?" tests, which lookups walk (src/search.stet).

## What's proved, and what's tested
Proved, for every input:
- A lookup ends, and doesn't panic.
- The test that a lookup makes at each step is exact over the whole range. It says which side of a line the point is really on after a small enough move in the direction (2^32, 1), and that move never leaves it on the line.
- `label_at` returns the label that was given with the polygon that `position_at` names.

The proofs about `PointMap` are checked with `Int` labels. Its code is the same for other types.

That a lookup reaches the *right* polygon is only tested, and so is everything about refusals and costs:
- Answers are compared with a model that tests the polygons one by one, under several shuffles: at every point of small crowded layouts, beside borders that span the whole range, and at samples of maps with up to a million corners.
- On small random layouts, also when stretched over the whole range, polygons are refused exactly when the model says that they don't fit. Those that are named are at fault, and the shuffle doesn't change the refusal.
- Counts of nodes and steps stay within linear and logarithmic bounds, on layouts chosen to be hard.

Building isn't proved to end or to be free of panics. Its indexes and arithmetic are checked as it runs.
