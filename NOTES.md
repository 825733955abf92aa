# Notes

## Open questions about the spec
- Does "reports stay as they are" cover which crossing an entry is `near`, where a pair's westernmost crossings are less than a unit apart in x? The choice between those falls out of the order of the sweep's work. It's kept, except in a map with so many corners on a pile's edges that going through the pile at each would take over 100,000 extra steps. There an entry may name another of those crossings, with the same x. Its polygons and its fault are the same. The alternative is to leave such maps slow.

## Rules that must always hold
1. A lookup gives the answer that I'd get by testing my open polygons one by one, anywhere in the coordinate range.
2. A point on a border or a corner has at most one owner: the polygon that it would be in after a tiny nudge in one fixed direction.
3. The random numbers never change an answer, whether and why my polygons are refused, or any part of a report.
4. `PointMap.new` refuses polygons that cross or overlap, and the ones that are named really are at fault.
5. Neighbours that only touch are never refused or reported.
6. A lookup always ends, and never crashes my program.
7. Averaged over shuffles, lookups take logarithmic time, storage is linear and building takes n log n, whatever the shapes and their order, so long as they fit. If they don't, a forgiving build may slow with the crossings and the clashing pairs, but not with polygons that only touch or lie close, whichever way they face, nor with one polygon's many touches under a pile. Touches have one limit. Where many polygons of one pile each have many touches, with the others' borders or between their own rings, a touch can cost a step for each polygon that its own clashes with. A forgiving map's lookups may slow in proportion to the most polygons that any one clashes with.
8. A forgiving map gives the answer that I'd get by testing my sound, open polygons one by one, in order, and stopping at the first that contains the nudged point. A polygon is sound unless it would be refused alone, which makes it broken.
9. The report names every broken polygon and every clashing pair, once each, and nothing else. Two sound polygons clash if those two would be refused together.
10. No lookup ever returns a closed polygon.
11. Closing a polygon changes the answer only at points that it owned just before. Each goes to the next sound, open polygon that contains it, however thin their overlap. Its neighbours take no ground or border that they don't themselves contain.
12. Answers depend on which polygons are closed now, and not on what was closed before. Every polygon starts open, and with all of them reopened, every answer is as it was when the map was built.
13. Closing a polygon, reopening it and asking whether it's closed take constant time. Lookups stay about as fast, however many are closed.
14. If no polygon has the position that I give to one of those three calls, I'm told so in a way that I can handle, and the map is unchanged.

## Other rules that a user would notice
- A refusal reports one fault. A ring with too few corners comes first, and otherwise it's the first that a sweep from west to east finds. So polygons that both cross and overlap may get either fault. But if a polygon in that fault is broken in itself, that's reported instead, wherever it is: a ring that isn't simple, or else a misplaced hole.
- Edges that cross are refused even where no area is in both polygons, because holes take it out.
- A refusal's `near` is a crossing rounded to whole numbers, or a corner at which the fault shows. For a ring that crosses itself, that can be a corner of the part that's inside out. It's none only for an empty ring.
- In a report, an overlap is `near` a corner of one of its two polygons. A pair's entry may have another fault or place than the refusal that those two would get, since a crossing anywhere outranks an overlap.
- A corner in the middle of a straight side is allowed. A ring with no area, or with a spike or a slit of no width, touches itself and is refused.
- An empty list of polygons makes a map that finds nothing.
- Building takes the polygons. If labels can't be copied, a refusal drops them. A forgiving map keeps even a broken polygon's label, though no lookup returns it.
- Nothing owns a point whose x or y is 2,147,483,647, since the nudge takes it past every polygon.
- Building takes just one of my random numbers, if the polygons fit.
- A copy of a map starts with the same polygons closed, and closing or reopening one in either leaves the other as it was.
