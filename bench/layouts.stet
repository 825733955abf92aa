// Large sets of polygons, for the benchmark and for the tests of how costs grow.

import pointmap { Point, Polygon }
import random
import /tests/shapes { at, box, numbered }

// - patchwork: four-sided patches of uneven shape, like a map of zones.
// - bricks: courses of boxes whose corners touch the middles of their neighbours' edges.
// - stripes: long stripes above a row of posts. Adding the posts first would take quadratic space.
// - fan: thin triangles that all share one corner.
// - comb: one polygon with long teeth, which the sweep line is over all at once.
pub type Layout = patchwork | bricks | stripes | fan | comb

// Every layout lies in the square from 0 to this.
pub const width = 2_000_000_000

// Returns polygons with about this many corners in all, each labelled with its position.
pub fn Layout.polygons(self, corners: Int, edit rng: random.Rng) -> List<Polygon<Int>> {
  outlines = match self {
    :patchwork => patchwork((corners / 4).isqrt(), edit rng)
    :bricks => bricks((corners / 4).isqrt())
    :stripes => stripes(corners / 8)
    :fan => fan(corners / 3)
    :comb => [comb(corners / 2)]
  }

  numbered(outlines)
}

pub fn random_point(edit rng: random.Rng) -> Point { at(rng.below(width), rng.below(width)) }

fn patchwork(across: Int, edit rng: random.Rng) -> List<List<Point>> {
  row = across + 1
  step = width / row
  nodes = List.filled_by(
    row * row,
    i => at(i / row * step + rng.below(step / 2), i % row * step + rng.below(step / 2)),
  )

  List.filled_by(across * across, i => {
    first = i / across * row + i % across
    [first, first + row, first + row + 1, first + 1].map(node => nodes[node])
  })
}

fn bricks(across: Int) -> List<List<Point>> {
  step = width / (across + 1)
  List.filled_by(across * across, i => {
    course = i / across
    left = i % across * step + course % 2 * step / 2
    box(left, course * step, left + step, (course + 1) * step)
  })
}

fn stripes(count: Int) -> List<List<Point>> {
  step = width / (2 * count + 2)
  posts = List.filled_by(count, i => box((2 * i + 1) * step, 0, (2 * i + 2) * step, step))
  posts + List.filled_by(count, i => box(0, (2 * i + 2) * step, width, (2 * i + 3) * step))
}

fn fan(count: Int) -> List<List<Point>> {
  step = width / count
  List.filled_by(count, i => [at(0, 0), at(width, i * step), at(width, (i + 1) * step)])
}

fn comb(teeth: Int) -> List<Point> {
  step = width / (2 * teeth)
  zigzag =
    List.filled_by(2 * teeth + 1, i => at(if i % 2 == 0 { width - i } else { i + 1 }, i * step))
  zigzag + [at(0, width), at(0, 0)]
}
