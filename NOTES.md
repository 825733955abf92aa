# Notes

## Open questions about the spec
- "The builder decides whether to allow holes, or corners that touch the middle of another edge." This takes the builder to be the package's author, and not its caller. Both are allowed, and there's no option to turn them off.

## Rules that must always hold
1. A lookup gives the answer that I'd get by testing my polygons one by one, anywhere in the coordinate range.
2. A point on a border or a corner has at most one owner: the polygon that it would be in after a tiny nudge in one fixed direction.
3. The random numbers never change an answer, or whether and why my polygons are refused.
4. Polygons that cross or overlap are refused, and the ones that are named really are at fault.
5. Neighbours that only touch are never refused.
6. A lookup always ends, and never crashes my program.
7. Averaged over shuffles, lookups take logarithmic time, storage is linear and building takes n log n, whatever the shapes and their order.
