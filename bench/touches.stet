// Large sets of polygons whose borders touch at many places, for the forgiving build's tests.

import pointmap { Point }
import ./layouts { at }

// Thin triangles that share their eastern corner.
pub fn fan(count: Int) -> List<List<Point>> {
  List.filled_by(count, i => [at(0, 0), at(-1_000_000, i), at(-1_000_000, i + 1)])
}

// Thin darts that share both of their tips.
pub fn spindle(count: Int) -> List<List<Point>> {
  List.filled_by(count, dart => {
    i = dart - count / 2
    [at(0, 0), at(1_000_000_000, 99 * i), at(2_000_000_000, 0), at(1_000_000_000, 99 * (i + 1))]
  })
}
