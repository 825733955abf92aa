# pointmap
This Stet package finds which of your polygons contains a point, such as a customer's delivery zone or the shape under the pointer. You build a map once from a list of labelled polygons, and then look up as many points as you like. A lookup usually takes well under a microsecond, even among millions of corners.

## What you can rely on
These are **proved** for every map and every point:
- A lookup always ends, and never panics.
- A lookup never returns a polygon that you've closed, and the label that it returns is the one that you gave that polygon.
- Of the open polygons that the map finds at a point, a lookup returns the earliest in your list. It returns none only if the map finds no open one.
- Every polygon starts open. Closing one changes just the answers that named it, and reopening one changes an answer only by giving it that point. Answers depend on which polygons are closed now, and not on what was closed before.
- Closing, reopening and asking whether a polygon is closed never panic. Each fails exactly when there's no such polygon, and then changes nothing.

These are **only tested**:
- The map finds the *right* polygons, so a lookup agrees with testing your polygons one by one, and a point on a border has at most one owner.
- Polygons that cross or overlap are refused or reported, the ones that are named really are at fault, and neighbours that only touch are accepted.
- The random numbers that you supply never change an answer, a refusal or a report.
- Building ends, and doesn't panic. It checks its own consistency on every call, and panics if a check fails.
- Time and memory grow as [Speed and limits](#speed-and-limits) says.

## An example
This program is demo/zones.stet.

```stet
import pointmap { Point, PointMap, Polygon }
import random

fn ring(pairs: [(i32, i32)]) -> List<Point> { pairs.map(((x, y)) => Point { x, y }) }

fn show(map: PointMap<Text>, x: i32, y: i32) {
  Console.print("({x}, {y}) is in {map.label_at(Point { x, y }) else "no zone"}")
}

fn main() {
  var rng = random.new(Random.bytes(8).load_le64(0))
  var zones: List<Polygon<Text>> = [
    Polygon { label: "West", outline: ring([(0, 0), (10, 0), (10, 10), (0, 10)]) },
    Polygon { label: "East", outline: ring([(10, 0), (20, 5), (10, 10)]) },
  ]

  // Build a map, and look up some points. The second is on the border between the zones.
  map = PointMap<Text>.new(zones, edit rng)
  show(map, 3, 4)
  show(map, 10, 5)
  show(map, 30, 5)

  // This zone overlaps both of the others, so `new` refuses the list.
  zones.push(Polygon { label: "Fallback", outline: ring([(0, 0), (40, 0), (40, 10), (0, 10)]) })
  _ = PointMap<Text>.new(zones, edit rng) catch refusal { Console.print("Refused: {refusal}") }

  // The forgiving build accepts it, and reports every fault.
  var (forgiving, report) = PointMap<Text>.new_forgiving(zones, edit rng)
  for entry in report { Console.print("Reported: {entry}") }

  // The earliest zone wins, until it's closed.
  show(forgiving, 12, 5)
  forgiving.close(1)
  show(forgiving, 12, 5)
}
```

Run it from this folder with `stet run demo/zones.stet`. It prints:

```text
(3, 4) is in West
(10, 5) is in East
(30, 5) is in no zone
Refused: polygons 0 and 2 overlap near (0, 0)
Reported: polygons 0 and 2 overlap near (0, 0)
Reported: polygons 1 and 2 overlap near (10, 0)
(12, 5) is in East
(12, 5) is in Fallback
```

To use the package in your own program, run `stet add PATH/TO/THIS/FOLDER geo/pointmap` there, and write `import geo/pointmap` in place of `import pointmap`. There's another example, with a hole and labels that are records, in demo/main.stet.

## The calls
A polygon's *position* is its index in the list that you built the map from, counting from 0.

| Call | What it does |
|-|-|
| `PointMap<Label>.new(polygons, edit rng)` | Builds a map, or fails with a `Refusal` if the polygons don't fit together. |
| `PointMap<Label>.new_forgiving(polygons, edit rng)` | Builds a map from any polygons, and returns it with a report of their faults. |
| `map.label_at(point)` | Returns the label of the open polygon that contains the point, or none. |
| `map.position_at(point)` | Returns that polygon's position, or none. |
| `map.close(position)` | Closes a polygon, so that lookups pass over it. |
| `map.reopen(position)` | Opens it again. |
| `map.is_closed(position)` | Says whether it's closed. |

Building adds the polygons' edges in a random order, or *shuffle*, which is why it takes `rng`. The shuffle affects only the map's speed and size. **If strangers supply the polygons, use a seed that they can't guess,** as the example does. Polygons that are made to suit a known shuffle can take quadratic time and memory.

## Polygons and points
- Coordinates are `i32`s, from -2,147,483,648 to 2,147,483,647, and the geometry is exact over that whole range. Degrees of longitude times 10^7 fit. Here x grows to the east, and y to the north.
- A point on a border or a corner counts as nudged east by a tiny amount, and north by a far tinier one. So it has at most one owner, and there are no gaps between neighbours. A box owns its west and south sides, and not its east and north ones.
- A polygon has an `outline`, and may have `holes`. Each is a ring of corners, in either direction. A corner may repeat the one before it, and the last may repeat the first. Other polygons can lie in a hole.
- Neighbours may share corners, edges or parts of edges, and a corner may touch the middle of an edge.
- Labels can be of any type that holds no borrows, and needn't be distinct.

NOTES.md has the finer points, such as which fault is refused when there are several.

## When polygons don't fit
A `Refusal` has a `fault`, the positions of the `polygons` to blame, and a point `near` which the fault shows. Two polygons are named together only if each would be accepted alone.

| Fault | Polygons named | Meaning |
|-|-|-|
| `:too_few_corners` | One | A ring has fewer than three corners, apart from repeats. |
| `:not_simple` | One | A ring crosses or touches itself. |
| `:misplaced_hole` | One | A hole reaches outside the outline, overlaps another hole, or shares a stretch of edge with either. Touching at points is fine. |
| `:edges_cross` | Two | An edge of one crosses an edge of the other. |
| `:interiors_overlap` | Two | Some area is in both, as when one is inside the other. |

Real zones seldom fit exactly, and a drawing's shapes overlap on purpose, so `new_forgiving` never refuses. A polygon is *broken* if `new` would refuse it alone, and otherwise it's *sound*. Two sound polygons *clash* if `new` would refuse those two together.
- A point's owner is the earliest sound, open polygon in your list that contains it. A broken polygon owns nothing and hides nothing, and a later polygon shows through an earlier one's hole.
- The report is a list of `Refusal`s, sorted by their first position and then their second. It's empty exactly when `new` would accept the polygons.
- A broken polygon gets one entry, which is the refusal that it would get alone. No other entry names it.
- A pair that clash get one entry, even if other polygons hide them. It's `:edges_cross` if an edge of each meet at a single point that's an end of neither, and otherwise it's `:interiors_overlap`. An entry for edges that cross is `near` one of that pair's crossings, and there's no promise of which.

## Closing a polygon
When a store shuts or a road floods, close its zone on the map that you have, and reopen it later. That works on a map from either build, if it's a `var`.
- While a polygon is closed, lookups answer as if the map had been built without it. Its neighbours take no ground or border that they don't themselves contain.
- In a forgiving map, the open polygons under a closed one show through, even where the overlap is a thin accident. So a fallback zone can go last in your list.
- Any number of polygons may be closed. Positions and labels never change, and other polygons with the same label aren't affected.
- Closing one that's closed, or reopening one that's open, does nothing. A broken polygon can be closed and reopened, and still owns nothing.
- If no polygon has the position, which may be any `Int`, all three calls fail with a `NoSuchPolygon` that holds that `position`.

## Speed and limits
If polygons with n corners in all fit together, then on average over the shuffles, building takes O(n log n) time, the map takes O(n) space, and a lookup takes O(log n) time. Either build then makes the same map in the same time. Building uses all the cores that the program may, and a lookup uses only the caller's. A refusal takes longer than a map would, since one core has to find the first fault.

Closing, reopening and asking take constant time, and a lookup does the same work however many polygons are closed.

If the polygons don't fit, a forgiving build takes about O((n + k) log n) time for k crossings and clashing pairs, mostly on one core, and its map still takes O(n) space. Polygons that only touch or lie close add nothing to k. Nor do one polygon's many touches under a *pile*, which is a heap of polygons that overlap each other.

These times are all from one machine with four cores. The programs in bench/ measure them, once they're built with `stet build`.

| Polygons | Corners | Report entries | Building | A lookup |
|-|-:|-:|-:|-:|
| A city of 200 zones with wiggly borders | 20,000 | 0 | 1.6 ms | 12 ns |
| A country of 3,000 such zones | 2 million | 0 | 60 ms | 45 ns |
| A patchwork of 250,000 four-sided zones | 1 million | 0 | 0.24 s | 520 ns |
| A fan of 333,000 thin triangles | 1 million | 0 | 1.8 s | 1.5 µs |
| The country, with 100 corners out of place | 2 million | 56 | 0.9 s | 70 ns |
| One huge polygon over 125,000 small ones | 1 million | 125,000 | 0.8 s | 600 ns |
| 1,000 copies of a box, which 250,000 others touch | 1 million | 500,000 | 1.5 s | 11 µs |
| 1,000 large triangles at random | 3,000 | 319,000 | 1.7 s | 18 µs |

Some inputs cost much more:
- **Long, thin shapes need more time and memory.** The country's map takes 18 MB, but building the fan takes about 500 MB, and a fan ten times as large takes 24 s and 4.4 GB. A star with a million corners takes 6 s and 800 MB to build, and 5 µs to look up a corner.
- **A forgiving build pays for every crossing,** though a pair gets only one entry. Two combs of 8,003 corners each, laid across each other, take 6 s, and twice the corners take four times as long. No seed helps with that, so limit how many corners a stranger may send.
- **Touches inside a pile can be slow.** Where many polygons of one pile each have many touches, with the others' borders or between their own rings, a touch can cost a step for each polygon that its own clashes with. So 500 copies of a polygon with 250 flat teeth, inside 500 copies of a box that shares the teeth's corners, take about 9 s.
- **A pile slows every lookup in its map,** in proportion to the most polygons that any one clashes with, as the table's last two rows show.
- **Either build panics if a map needs more than about 2.1 billion (2^31) polygons, stored points or search steps.** The hard layouts in bench/ would reach that at about 900 million corners, and memory is likely to run out first.

## For the next programmer
To check a change, run `stet prove --thorough`, and then `stet test --thorough --scripts`.

**Building** lays a grid of tiles over the polygons (src/grid.stet). A sweep of each tile checks that its rings fit (src/tile_sweep.stet), and if they don't, a sweep of the whole plane says who's to blame (src/blame_sweep.stet). Each tile gets a trapezoidal decomposition to search (src/trapezoids.stet), and a small picture that answers most lookups without a search (src/cells.stet). src/owners.stet explains how they number the polygons.

**A forgiving build** tries that first. If it fails, the broken polygons are left out (src/broken.stet), and a third sweep finds the pairs that clash (src/clashes.stet). The polygons are then shared among layers that each fit, and a lookup asks every layer (src/layers.stet). The three sweeps check one another in the tests, so keep them separate.

**The proofs** of the public calls are in pointmap.stet, and are checked with one type of label, since the code is the same for all. Some single steps are proved too: each test of which side a nudged point is on is exact, a picture leaves each place that an edge touches to the search, and a pair that's found to clash never share a layer. `stet prove --list-claims` lists them all. It's only tested that the steps are put together rightly.

**The tests** compare answers, refusals and reports with a slow, plain model (tests/model.stet), on small random layouts under several shuffles, and on samples of maps with up to 2 million corners. The scripts in test/ run the large ones, and also count how work and memory grow from 4,000 corners to 64,000, against the limits in tests/costs/limits.stet.
