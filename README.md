# pointmap
Finds which of a fixed set of labelled polygons contains a point, such as a customer's delivery zone or the shape under the pointer. It builds a trapezoidal decomposition once, and then each lookup takes expected logarithmic time.

Add it to your program with `stet add PATH/TO/THIS/FOLDER geo/pointmap`.

```stet
import geo/pointmap { Point, PointMap, Polygon }
import random

fn ring(pairs: [(i32, i32)]) -> List<Point> { pairs.map(((x, y)) => Point { x, y }) }

fn main() {
  zones: List<Polygon<Text>> = [
    Polygon { label: "West", outline: ring([(0, 0), (10, 0), (10, 10), (0, 10)]) },
    Polygon { label: "East", outline: ring([(10, 0), (20, 5), (10, 10)]) },
  ]

  var rng = random.new(Random.bytes(8).load_le64(0))
  map = PointMap<Text>.new(zones, edit rng)  // This fails with a Refusal if the zones don't fit.

  for point in ring([(3, 4), (10, 5), (30, 5)]) {
    Console.print(map.label_at(point) else "nowhere")  // West, East, nowhere
  }
}
```

| Call | What it does |
|-|-|
| `PointMap<Label>.new(polygons, edit rng)` | Builds a map, or fails with a `Refusal`. Labels can be of any type that holds no borrows, and needn't be distinct. |
| `PointMap<Label>.new_forgiving(polygons, edit rng)` | Never refuses. Returns a map and a report of every fault, as [below](#untidy-polygons). |
| `map.label_at(point)` | Returns the label of the open polygon that contains the point, or none if there isn't one. |
| `map.position_at(point)` | Returns that polygon's position in `polygons`, or none. |
| `map.close(position)` | Closes the polygon at that position in `polygons`, as [below](#closing-a-polygon). |
| `map.reopen(position)` | Opens it again. |
| `map.is_closed(position)` | Says whether it's closed. |

demo/main.stet is a longer example, with a hole and a refusal.

## The rules
- **Coordinates** are `i32`s, from -2,147,483,648 to 2,147,483,647, and the geometry is exact over that whole range. Degrees of longitude times 10^7 fit. Here x grows to the east, and y to the north.
- **A point on a border or a corner** counts as nudged east by a tiny amount, and north by a far tinier one. So it has at most one owner, and there are no gaps between neighbours. A box owns its west and south sides, and not its east and north ones.
- **A polygon** has an `outline`, and may have `holes`. Each is a ring of corners, in either direction. A corner may repeat the one before it, and the last may repeat the first. Other polygons can lie in a hole.
- **Neighbours** may share corners, edges or parts of edges, and a corner may touch the middle of an edge.
- **The random numbers** affect only speed and size. If strangers supply the polygons, use a seed that they can't guess, since an input that's made for a known shuffle can take quadratic time and space.
- **The size of a map** is limited by its 32-bit positions. Either build panics if it needs more than about 2.1 billion (2^31) polygons, stored points or tests. The layouts measured below need up to 2.4 of each for a corner, so they'd reach that at about 900 million corners, and memory is likely to run out first.

A `Refusal` has a `fault`, the positions of the `polygons` to blame, and a point `near` which the fault shows. It prints as "polygons 3 and 4 overlap near (34, 8)". Two polygons are only named together if each would be accepted alone.

| Fault | Polygons named | Meaning |
|-|-|-|
| `:too_few_corners` | One | A ring has fewer than three corners, apart from repeats. |
| `:not_simple` | One | A ring crosses or touches itself. |
| `:misplaced_hole` | One | A hole reaches outside the outline, overlaps another hole, or shares a stretch of edge with either. Touching at points is fine. |
| `:edges_cross` | Two | An edge of one crosses an edge of the other. |
| `:interiors_overlap` | Two | Some area is in both, as when one is inside the other. |

## Untidy polygons
Real zones seldom fit exactly, and a drawing's shapes overlap on purpose. `new_forgiving` builds a map from them anyway, and reports all their faults at once.

```stet
  shapes: List<Polygon<Text>> = [
    Polygon { label: "Front", outline: ring([(0, 0), (10, 0), (10, 10), (0, 10)]) },
    Polygon { label: "Back", outline: ring([(5, 5), (15, 5), (15, 15), (5, 15)]) },
    Polygon { label: "Line", outline: ring([(20, 0), (30, 0)]) },
  ]

  (map, report) = PointMap<Text>.new_forgiving(shapes, edit rng)
  for entry in report { Console.print("{entry}") }
  // polygons 0 and 1 have edges that cross near (5, 10)
  // polygon 2 has a ring of fewer than three corners near (20, 0)

  for point in ring([(7, 7), (12, 7), (25, 0)]) {
    Console.print(map.label_at(point) else "nowhere")  // Front, Back, nowhere
  }
```

A polygon is *broken* if `new` would refuse it alone, and otherwise *sound*. Two sound polygons *clash* if `new` would refuse those two together.
- **A point's owner** is the earliest sound, open polygon in your list that contains it, once it's nudged. A broken or closed polygon owns nothing and hides nothing, and a later polygon shows through an earlier one's hole.
- **The report** is a list of `Refusal`s, sorted by their first position and then their second. It's empty exactly when `new` would accept the polygons.
- **A broken polygon** gets one entry, which is the refusal that it would get alone. No other entry names it.
- **A pair that clash** get one entry, even if other polygons hide them. It's `:edges_cross` if an edge of each meet at a single point that's an end of neither, and otherwise `:interiors_overlap`. An entry for edges that cross is `near` one of that pair's crossings, and there's no promise of which.

## Closing a polygon
When a store shuts or a road floods, close its zone on the map that you have, and reopen it later. That works on a map from either build, if it's a `var`.

```stet
  var map = PointMap<Text>.new(zones, edit rng)
  customer = Point { x: 12, y: 5 }

  map.close(1)
  Console.print("{map.is_closed(1)}")  // true
  Console.print(map.label_at(customer) else "we don't deliver")  // we don't deliver

  map.reopen(1)
  Console.print(map.label_at(customer) else "we don't deliver")  // East

  map.close(2) catch e { Console.print("{e}") }  // no polygon has position 2
```

- **While a polygon is closed,** both lookups answer as if the map had been built without it, with the positions kept. Only the points that it owned get a new answer, and its neighbours take no ground or border that they don't themselves contain.
- **In a forgiving map,** the open polygons under a closed one show through, even where the overlap is a thin accident. With Front closed in the example above, (7, 7) is in Back. So a fallback zone can go last in your list.
- **Every polygon starts open,** and any number may be closed. Positions and labels never change, and others with the same label aren't affected. With all of them reopened, every answer is as it was.
- **Closing one that's closed,** or reopening one that's open, does nothing. A broken polygon can be closed and reopened, and still owns nothing.
- **If no polygon has the position,** which may be any `Int`, all three calls fail with a `NoSuchPolygon` that holds that `position`. The map is unchanged.

## Speed
Averaged over shuffles, a map of n corners takes O(n log n) time to build and O(n) space, and a lookup takes O(log n) time. Building uses all the cores that the program may, and lookups use the caller's.

bench/day.stet is a delivery service's day, with zones that share long, wiggly borders. On four cores:

| Map | Building | On one core | A lookup | The map's size |
|-|-:|-:|-:|-:|
| A city: 200 zones, 20,000 corners | 0.9 ms | 2 ms | 8 ns | under 1 MB |
| A country: 3,000 zones, 2 million corners | 32 ms | 100 ms | 16 ns | 18 MB |

These are the ranges over the five hard layouts in bench/main.stet. The slowest is a fan of thin triangles, which no grid can tell apart.

| Corners | Building | A lookup | Peak memory |
|-:|-:|-:|-:|
| 1,000 | under 1 ms | 15 to 100 ns | 10 MB |
| 100,000 | 15 to 50 ms | 30 to 400 ns | 65 MB |
| 1,000,000 | 0.03 to 0.9 s | 80 to 700 ns | 520 MB |
| 10,000,000 | 0.4 to 14 s | 0.1 to 1.5 µs | 4.4 GB |

Those aren't the worst cases. A star of a million corners, with long thin spikes, takes about 4.5 s and 800 MB to build, and 4 µs to look up a corner.

A refusal takes longer than a map would, since a plain sweep on one core has to find the first fault.

### The forgiving build
Polygons that fit get the same map as from `new`, in the same time. Otherwise:
- Building takes about O((n + k) log n) time, for k crossings and clashing pairs, mostly on one core. Polygons that only touch or lie close add nothing to k, whichever way they face, and nor do one polygon's many touches under a pile.
- Two polygons alone can have a quadratic number of crossings, though they get one entry. Two combs of 8,003 corners each, laid across each other, take seconds, and twice the corners take four times as long. No seed helps with that, so limit how many corners a stranger may send.
- Touches have one limit. Where many polygons of one pile each have many touches, with the others' borders or between their own rings, a touch can cost a step for each polygon that its own clashes with. So 500 copies of a polygon with 250 flat teeth, in 500 copies of a box that has a corner at each end of each tooth, take about 18 s for their million corners.
- The map takes O(n) space, and a lookup takes O(log n) time for each layer. There's at most one more layer than the most polygons that any one clashes with, and often far fewer.

bench/untidy.stet measured these on four cores. The machine was slower than for the tables above: `new` took 55 ms to build the tidy country, and 35 ns for a lookup.

| Polygons | Corners | Entries | Building | A lookup | Peak memory |
|-|-:|-:|-:|-:|-:|
| A country of 3,025 zones, with 100 slips | 2 million | 56 | 1.0 s | 90 ns | 150 MB |
| The same, with each zone simplified by itself | 2 million | 5,940 | 1.4 s | 90 ns | 170 MB |
| A fan of 333,000 thin triangles, with one fault | 1 million | 1 | 2.8 s | 1.3 µs | 500 MB |
| One huge polygon over 125,000 small ones | 1 million | 125,000 | 0.8 s | 540 ns | 100 MB |
| A comb with a box across each of its teeth | 1 million | 167,000 | 1.2 s | 370 ns | 140 MB |
| 1,000 copies of a box, which 250,000 others touch | 1 million | 500,000 | 1.2 s | 11 µs | 240 MB |
| 1,000 rings inside one another | 1 million | 500,000 | 2.4 s | 7 µs | 110 MB |
| 1,000 large triangles at random | 3,000 | 319,000 | 2.1 s | 17 µs | 50 MB |

A fan of 40,000 triangles takes about 0.2 s, and a polygon with 50,000 teeth or holes that touch under 1,000 copies of a box takes under a second (tests/large_cases.tests).

### Closed polygons
`close`, `reopen` and `is_closed` take constant time. The map has one more byte for each polygon, which a lookup reads for each polygon that it finds, so it does the same work however many are closed. bench/closed.stet measured these, on the same slower machine:

| Map | Call | None closed | A tenth | Half | All |
|-|-|-:|-:|-:|-:|
| The city | `position_at` | 9 ns | 9 ns | 9 ns | 9 ns |
| | `label_at`, and reading the label | 9 ns | 13 ns | 20 ns | 9 ns |
| The country | `position_at` | 23 ns | 22 ns | 22 ns | 22 ns |
| | `label_at`, and reading the label | 24 ns | 25 ns | 34 ns | 21 ns |

The extra 10 ns at half comes from branching on whether there's a label, which the processor then can't predict. A map that's built without those zones costs about the same.

## How it works
1. A grid of tiles is laid over the polygons, and their rings are cut into a run for each tile that they go through (src/grid.stet, src/runs.stet).
2. A sweep of each tile checks that its rings fit, and joins their edges into chains that never turn back (src/tile_sweep.stet). If they don't fit, a sweep of the whole plane says who's to blame (src/blame_sweep.stet).
3. The chains are shuffled, and added one by one to the tile's trapezoidal decomposition (src/trapezoids.stet). Its history is a graph of "which side of this?" tests (src/search.stet). A tile that one chain goes right across needs just one test (src/band.stet).
4. Each tile is also drawn as a small picture, whose cells name their owner unless an edge touches them (src/cells.stet).
5. A lookup reads its cell, and walks the tile's graph if the cell doesn't have the answer (src/atlas.stet).

A forgiving build tries that first. If the polygons don't fit (src/forgiving.stet):
1. Each is swept alone, and the broken ones are left out (src/broken.stet).
2. One sweep, whose edges may cross, finds every pair of the rest that clash (src/clashes.stet, src/weave.stet). Under a deep pile, it handles edges that coincide as one (src/bundles.stet), and remembers which polygons each has been found under (src/recall.stet).
3. The polygons are shared among layers so that no two in a layer clash (src/colouring.stet), and each layer is built as above. No edge is cut at a crossing, so nothing is rounded.
4. A lookup asks every layer, and takes the earliest open polygon (src/layers.stet).

Closing a polygon touches none of that. It sets a flag (pointmap.stet), and a lookup passes over a layer in which it finds that polygon.

## What's proved, and what's tested
Lookups are proved to end without a panic, and closing is proved to change just the answers that it should. That a lookup finds the *right* polygon is only tested, though some of its steps are proved. Refusals, reports and all costs are only tested too.

### Proved, for every input
Of a lookup, in a map from either build:
- It ends, and doesn't panic.
- `position_at` returns the earliest open polygon that any of the map's layers finds, and none only if they find no open one. A map whose polygons fit has just one layer.
- `label_at` returns the label that was given with that polygon.

Of closing, in a map from either build:
- Every polygon starts open, and no lookup returns one that's closed.
- `close` and `reopen` change nothing but whether that one polygon is closed, which is what `is_closed` says. So answers depend only on the map as it was built and on which are closed now.
- Closing a polygon changes just the answers that named it. Reopening it gives it the points where a layer finds it and no earlier polygon is the owner, and changes no other answer.
- None of the three calls panics. Each fails exactly when no polygon has the position, and then the map is unchanged.

The rest are about single steps of [how it works](#how-it-works). Each is proved for whatever that step is given, and it's only tested that the steps are put together rightly.

Of the steps that find a point:
- Dropping a ring's repeated corners neither loses a corner nor makes one up, and the grid of tiles covers every corner.
- Outside the grid, a layer finds nothing. Inside it, the answer comes from the tile that the point is in: from the point's cell, or else from the tile's search.
- A cell that's touched by an edge drawn in its tile is always left to the search, whatever the rounding.
- The search follows its tile's tests to their end. Each test says exactly which side of a wall or an edge the nudged point is on, over the whole range of coordinates. The nudge never leaves a point on an edge.

Of the steps of building:
- These end, though that may be by a panic: tidying a ring, laying the grid, cutting a ring into runs, building a band of tiles, joining the bands, and the sweep that says who's to blame. A whole build isn't proved to end, since the loops that hand those to threads aren't covered, nor is a forgiving build's sweep for clashes.
- The list of edges that a tile's sweep keeps acts like a plain list, whatever its random numbers. The list that the sweep for blame keeps loses nothing when it's cut or joined.
- It makes no random generator of its own, except for the bands, and in a forgiving build, for checking polygons alone. That the bands' are seeded from the caller's is only tested.
- A crossing that's rounded for `near` moves less than a unit each way.

Of the steps of a forgiving build:
- Given the pairs that clash, the two of each pair get different layers. A polygon's layer, counting from 0, is at most the number of earlier ones that it clashes with. Finding the pairs is only tested.
- Each crossing is placed exactly among the corners, over the whole range.
- The set of polygons over a piece of ground gains or loses just the one whose edge is crossed, and lists just its members. It's only tested that the sweep misses none when it skips those that it has listed before.

Each proof about `PointMap` is checked with one type of label, `Text` or `Int`. Its code is the same for other types.

### Checked as it runs
Building isn't proved to be free of panics. It panics, and doesn't hang or return a broken map, if one of these checks fails:
- Each owner that's stored is a polygon that exists, and each tile leads to cells and a search that exist. The proof that a lookup never panics rests on these.
- A chain moves east through the trapezoids. The proof that building a band ends rests on this.
- If a tile refuses the polygons in `new`, the plain sweep does too.
- The tiles accept each layer of a forgiving map.
- Its other indexes and arithmetic are in range.

### Only tested
It's only tested that building puts every edge in the right tiles, and gives each cell and each search the right owners. So is everything about costs and refusals, even that polygons which fit are accepted:
- Answers are compared with a model that tests the polygons one by one, under several shuffles and with the tiles' sides in many places: at every point of small crowded layouts, beside wiggly borders and borders that span the whole range, and at samples of maps with up to 2 million corners.
- On small random layouts, polygons are refused exactly when the model says that they don't fit. Those layouts include some that are stretched over the whole range, and mosaics whose rings touch at many points. The polygons that are named are at fault, two are only named if each is sound alone, the fault shows at `near`, and the shuffle doesn't change the refusal.
- The tiles and the plain sweep refuse the same polygons, in a million tiny layouts (test/small_worlds.stet). A tile's checks that seldom decide the matter also have an example each.
- Every bit of the seed changes the shuffle in every band.
- The work of the real code grows as it should, from 4,000 corners to 64,000, on layouts chosen to be hard (test/work.sh). That counts building, refusing and lookups, with both sweeps, and building's memory. In a single tile, counts of nodes and steps also stay within fixed linear and logarithmic bounds.

For a forgiving build, it's only tested that the report is right, that the sweep for clashes ends, that each polygon's rings go to its layer and keep its position, and that the random numbers change nothing. So it isn't proved that a lookup gives the earliest sound, open polygon that contains the point:
- On small random piles, some stretched over the whole range, answers are compared with the model under several shuffles. So are the report's names, faults, order and places, and the shuffle doesn't change it.
- The reports of 50,000 tiny piles name just what `new` refuses, alone or in pairs (test/small_piles.stet).
- Every kind of mess in the table above has its report's names checked in full, and samples of its answers, with the two countries at their full size (test/untidy.stet). The work of building and of lookups, and building's memory, grow as they should on each (test/work.sh).
- So do the work and the memory of building on 13 layouts of shared corners and of touches under a pile, each facing all eight ways (test/touches.sh). Five larger ones have their reports and some answers checked, and a limit on their work (test/large_cases.sh).
- On small random piles, handling edges that coincide as one changes no entry, except for which crossing it's `near`, among those with the same x.

For closing, the costs are only tested, as is the position that a `NoSuchPolygon` holds:
- The three calls take no more work in a map of 64,000 corners than in one of 4,000, and a lookup takes at most 5% more with every polygon closed (test/work.sh).
- Random closings and reopenings are also compared with the model, which tests the open polygons one by one, at every point of small layouts and piles. So are samples of each large mess, with half of its polygons closed, then all, and then none (test/untidy.stet).
