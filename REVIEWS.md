# Reviews

## 2027-01-07, at 275c7ce
One bug, of speed. I saw no wrong answer, wrong report or panic.

### Bug: a forgiving build takes quadratic time on polygons that only share a corner
**Input.** The README's "fan of 333,000 thin triangles, with one fault", mirrored so that the shared corner is in the east. For i from 0 to 333,332, polygon i is (0, 0), (-2000000000, 6000 i), (-2000000000, 6000 (i + 1)). Add 1 to the last y of polygon 166,666, so that it overlaps the next. Call `new_forgiving`.

**Right answer.** A map and one entry, in about 3 s, as without the minus signs. Rule 7 in NOTES.md says that a forgiving build may not slow "with polygons that only touch or lie close", and the README says that those add nothing to the k in O((n + k) log n).

**What it did.** It gave the right entry after 18 minutes (1,109 s). Without the minus signs it took 3.2 s, and `new` refuses either fan in under 2 s.

The fault needn't be in the fan. For a quicker case, take the triangles (0, 0), (-1000000, i), (-1000000, i + 1), which fit, and then boxes (0, -20)–(10, -10) and (5, -15)–(15, -5), which cross:

| Triangles | As given | Without the triangles' minus signs |
|-:|-:|-:|
| 10,000 | 1.0 s | 0.04 s |
| 20,000 | 3.9 s | 0.09 s |
| 40,000 | 15 s | 0.2 s |
| 160,000 | 258 s | 1.3 s |

Two other shapes of 160,000 corners show it too, once there's a fault anywhere in the map. A full circle of 53,000 sectors took from 0.3 to 5.5 s, and a box with 53,000 triangular holes that meet at one point from 0.4 to 28 s, depending only on which way they were turned.

### For the owner to decide
The README admits each of these, so I don't count them as bugs. But each could hurt a user.
- **A closed zone blacks out the open ones under it.** With boxes (0, 0)–(10, 10) and (5, 5)–(15, 15), closing the first leaves (7, 7) in none, though the second is open and contains it. So a fallback zone never takes over. This is the open question in NOTES.md.
- **A forgiving build pays for every crossing, even between the same two polygons.** Two combs of 8,003 corners each, laid across each other, take 11 s to give one entry. Twice the corners take four times as long, so a small upload can hold up a service. `new` refuses them in 24 ms.
- **It also pays for every touch under a pile.** 1,000 copies of a box took 48 s with one saw-toothed polygon inside, whose 50,000 teeth touch their south side. They took 20 s over one polygon with 50,000 holes in a chequerboard. The copies alone take 0.3 s. No edges cross in either, so rule 7 in NOTES.md promises more here than the README does.
- **A pile slows lookups all over the map.** Beside 10,000 tidy zones, 1,000 copies of a box that touches none of them took the zones' lookups from 66 ns to 1.7 µs, and 5,000 copies to 8 µs.

### What I tried
All of it went through a separate program that imports the package.
- 76,000 random maps, of which 21,000 fit, against a new model in exact fractions. They were piles, polygons with touching holes, and mosaics, with repeated corners and either winding, sheared and stretched to the ends of the range. I compared both builds' answers at 300 points on and beside the borders, the blame in each refusal, whole reports, `near` for pairs, and the answers after closing all and reopening half.
- Maps with wiggly borders and up to 640,000 corners, alone and with every zone given twice, on one core and on four.
- The times of 15 hard layouts, at two sizes and turned four ways, with and without a distant fault. They included spirals, nested rings, lakes, a far outlier, diagonal strips, a scribble and 160,000 empty rings.
- The README's examples of closing and of untidy polygons, positions out to both ends of `Int`, a copied map, an empty map, and labels that are optional, floats or can't be copied.

## 2027-01-07, a second review, at 2b78718
I found no new bug. The code hasn't changed since the review above, so its bug and its questions for the owner all stand.

### More inputs for the bug above
These are the only slow builds that I saw among the 24 layouts below. `new` refuses each in under a second.
- **Polygons that share two corners are slow in all four directions that I tried.** For i from -37,500 to 37,499, take (0, 0), (1000000000, 99 i), (2000000000, 0), (1000000000, 99 (i + 1)), and add two distant boxes that overlap. I stopped `new_forgiving` after 40 s, and with x and y swapped it took 19 s. Without the boxes it takes 0.5 s.
- **So is a fan that faces west,** if its neighbours all overlap a little, or if its shared corner is in the middle of another polygon's edge. With 100,000 triangles I stopped each after 40 s. Facing east, they take about 1 s.

### For the owner to decide
The README admits this, so I don't count it as a bug.
- **With a known seed, a small map can take gigabytes.** I made 20,000 triangles that fit, for `random.new(1)`: a row of small ones that the shuffle takes early, under long thin ones that it takes from the top down, and one far away to put them all in one tile. `new` took 13 s and 5.3 GB, and with another seed 0.08 s and 29 MB. Twice the triangles take four times the memory. The README's example uses a safe seed, but the comment on `new`, which is what `stet doc` shows, doesn't warn of this.

### What I tried
All of it went through separate programs that import the package.
- 9,100 maps of up to 1,500 corners, of which 3,000 fit, against a new exact model. They were grown regions with touching holes, shared borders of about 32 and 64 edges, and fans, mostly with a fault or two put in. Many had far outliers, to crowd one tile. I compared both builds' answers, refusals and reports, under three seeds each.
- 196 meshes of up to 2.6 million corners, sheared into slivers or with edges only a unit long. Each gave the same 60,000 answers on three different grids of tiles, and the model's at thousands more. One extra triangle hidden in each was refused and reported rightly.
- The times of 24 more layouts, nearly all of 300,000 corners, turned four ways, with and without a distant fault. They included one ring that goes round 75,000 times, 75,000 copies of a hole, and heaps of broken polygons. A pile that's touched from outside was quick on every side.
- The package built as JavaScript and as WebAssembly, and run natively on one core. On about 350 maps, each printed just what the native build did on four.
- A caller's `stet test` and `stet release`, builds inside a parallel loop, lookups from several threads, builds stopped by a limit on time or memory and then run again, and 10 million closings through a field of the caller's record.
