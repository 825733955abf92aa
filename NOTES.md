# Notes

## Rules that must always hold
A polygon is *broken* if `PointMap.new` would refuse it alone, and otherwise *sound*. Two sound polygons *clash* if it would refuse those two together.

1. A lookup gives the answer that I'd get by testing my sound, open polygons one by one, in order, and stopping at the first that contains the point. That holds for either build, anywhere in the coordinate range, however thin an overlap is, and whatever was closed before. Every polygon starts open.
2. A point on a border or a corner has at most one owner, since it's tested after a tiny nudge in one fixed direction.
3. The random numbers never change an answer, whether and why my polygons are refused, or any part of a report.
4. Polygons are blamed just when they cross or overlap, or have a ring or a hole that isn't allowed, and never for only touching a neighbour. `PointMap.new` then refuses them, and names ones that really are at fault. A report names every broken polygon and every clashing pair, once each, and nothing else.
5. A lookup always ends, and never crashes my program.
6. If no polygon has the position that I close, reopen or ask about, I'm told so in a way that I can handle, and the map is unchanged.
7. If my polygons fit, then averaged over shuffles, lookups take logarithmic time, storage is linear and building takes n log n, whatever the shapes and their order.
8. If they don't, a forgiving build may slow with the crossings and the clashing pairs, but not with polygons that only touch or lie close, whichever way they face.
9. Nor does it slow with one polygon's many touches under a pile of overlapping polygons. But where many polygons of one pile each have many touches, with the others' borders or between their own rings, a touch may cost a step for each polygon that its own clashes with.
10. A forgiving map's lookups may slow in proportion to the most polygons that any one clashes with.
11. Closing a polygon, reopening it and asking whether it's closed take constant time. Lookups stay about as fast, however many are closed.

## Other rules that a user would notice
- A refusal reports one fault. A ring with too few corners comes first, and otherwise it's the first that a sweep from west to east finds. So polygons that both cross and overlap may get either fault. But if a polygon in that fault is broken in itself, that's reported instead, wherever it is: a ring that isn't simple, or else a misplaced hole.
- Edges that cross are refused even where no area is in both polygons, because holes take it out.
- A refusal's `near` is a crossing rounded to whole numbers, or a corner at which the fault shows. For a ring that crosses itself, that can be a corner of the part that's inside out. It's none only for an empty ring.
- In a report, an overlap is `near` a corner of one of its two polygons. A pair's entry may have another fault or place than the refusal that those two would get, since a crossing anywhere outranks an overlap.
- A corner in the middle of a straight side is allowed. A ring with no area, or with a spike or a slit of no width, touches itself and is refused.
- An empty list of polygons makes a map that finds nothing.
- Building takes the polygons. If labels can't be copied, a refusal drops them. A forgiving map keeps even a broken polygon's label, though no lookup returns it.
- Nothing owns a point whose x or y is 2,147,483,647, since the nudge takes it past every polygon.
- Building takes just one of my random numbers, if the polygons fit.
- A copy of a map starts with the same polygons closed, and from then on has its own.
