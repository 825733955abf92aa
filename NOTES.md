# Notes

## Open questions about the spec
- "The builder decides whether to allow holes, or corners that touch the middle of another edge." This takes the builder to be the package's author, and not its caller. Both are allowed, and there's no option to turn them off.
- The spec calls for "a trapezoidal decomposition", with random numbers "to shuffle the edges". This takes that to allow one for each tile of a grid, in which chains of edges are shuffled, and cells that answer without a search where no edge is near.
- Does "naming the polygons at fault" mean all of them? A refusal names the one or two in a single fault. So if a polygon crosses an edge that two others share, only one of those is named, and a map with many faults takes many tries to mend. The alternative is to list every fault, and there can be quadratically many.
- Should a map that's too large be refused? Its positions are stored in 32 bits, and building panics if they run out. By estimate, that takes hundreds of millions of corners even in the worst layout. The alternative is a stated limit, with a new fault that names no polygon.

## Rules that must always hold
1. A lookup gives the answer that I'd get by testing my polygons one by one, anywhere in the coordinate range.
2. A point on a border or a corner has at most one owner: the polygon that it would be in after a tiny nudge in one fixed direction.
3. The random numbers never change an answer, or whether and why my polygons are refused.
4. Polygons that cross or overlap are refused, and the ones that are named really are at fault.
5. Neighbours that only touch are never refused.
6. A lookup always ends, and never crashes my program.
7. Averaged over shuffles, lookups take logarithmic time, storage is linear and building takes n log n, whatever the shapes and their order.

## Other rules that a user would notice
- A refusal reports one fault. A ring with too few corners comes first, and otherwise it's the first that a sweep from west to east finds. So polygons that both cross and overlap may get either fault. But if a polygon in that fault is broken in itself, that's reported instead, wherever it is: a ring that isn't simple, or else a misplaced hole.
- Edges that cross are refused even where no area is in both polygons, because holes take it out.
- A refusal's `near` is a crossing rounded to whole numbers, or a corner at which the fault shows. For a ring that crosses itself, that can be a corner of the part that's inside out. It's none only for an empty ring.
- A corner in the middle of a straight side is allowed. A ring with no area, or with a spike or a slit of no width, touches itself and is refused.
- An empty list of polygons makes a map that finds nothing.
- Building takes the polygons. If labels can't be copied, a refusal drops them.
- Nothing owns a point whose x or y is 2,147,483,647, since the nudge takes it past every polygon.
- Building takes just one of my random numbers, unless it refuses the polygons.
