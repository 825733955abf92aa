// Large sets of polygons whose borders touch at many places, for the forgiving build's tests.

import pointmap { Point, Polygon }
import ./shapes { at, box, numbered }

// - fan: thin triangles that share a corner.
// - spindle: thin darts that share two.
// - wheel: sectors all the way round a corner.
// - shingles: a fan whose neighbours overlap a little.
// - on_edge: a fan whose corner is in the middle of a box's side.
// - on_pile: the same, with many copies of the box, and one more triangle inside them.
// - petals: one polygon, whose holes all meet at a point.
//
// The rest have a deep pile:
// - saw: copies of a box, and a polygon inside them whose teeth touch their side.
// - battlements: the same with flat teeth, and that polygon in the middle of the list.
// - staggered: a saw in boxes of many lengths, whose corners are on each other's sides.
// - chequered: copies of a box, over a polygon whose holes touch.
// - two_piles: the same with two piles side by side, and the holes under each in turn.
// - boards: copies of a polygon whose holes touch.
pub type Touches =
  | fan
  | spindle
  | wheel
  | shingles
  | on_edge
  | on_pile
  | petals
  | saw
  | battlements
  | staggered
  | chequered
  | two_piles
  | boards

// A layout can face four ways, and so can its mirror image.
pub const facings = 8
pub type Facing = Int where 0 <= it < facings

// Returns polygons that are labelled with their positions, and have about `size` corners. No more
// pairs than that clash. Two boxes cross beside them, so that the polygons never all fit.
pub fn Touches.polygons(self, size: Int, facing: Facing) -> List<Polygon<Int>> {
  (count, depth, wall) = (size / 4, size.isqrt(), box(0, -9, 9, 9))
  polygons = match self {
    :fan => numbered(fan(count))
    :spindle => numbered(spindle(count))
    :wheel => numbered(sectors(count))
    :shingles => numbered(fan(count).map(ring => [ring[0], ring[1], at(ring[2].x, ring[2].y + 1)]))
    :on_edge => numbered(fan(count) + [wall])
    :on_pile => numbered(fan(count) + List.filled(depth, wall) + [[at(0, 0), at(5, 0), at(5, 5)]])
    :petals => {
      holes = sectors(2 * count).chunks(2).map(pair => copy pair[0])
      reach = holes[0][1].x + 1
      [Polygon { label: 0, outline: box(-reach, -reach, reach, reach), holes }]
    }
    :saw => numbered(List.filled(depth, box(0, 0, 4 * count + 2, 10)) + [saw(2 * count)])
    :battlements => {
      half = List.filled(depth / 2, box(0, 0, 4 * count + 2, 10))
      numbered(half + [battlements(count)] + half)
    }
    :staggered => {
      boxes = List.filled_by(depth, i => box(-i * depth, 0, size - i * depth / 2, 10))
      numbered([saw(count)] + boxes)
    }
    :chequered =>
      numbered(List.filled(depth, box(-2, -2, depth, depth))) + [chequered(depth / 2, depth - 2)]
    :two_piles => {
      boxes = List.filled_by(2 * depth, i => box(-2, i % 2 * 4 - 2, count, i % 2 * 4 + 2))
      numbered(boxes) + [chequered(count / 2, 4)]
    }
    :boards => List.filled(depth, chequered(depth / 8, 4))
  }

  // Boxes at a fixed distance would give each size a grid of another shape, and so other costs.
  south = polygons.flat_map(polygon => polygon.outline.map(corner => corner.y)).min() else 0
  all = polygons + numbered([box(0, south - 4, 2, south - 2), box(1, south - 3, 3, south - 1)])
  List.filled_by(all.size, label => Polygon<Int> {
    label,
    outline: turned(all[label].outline, facing),
    holes: all[label].holes.map(hole => turned(hole, facing)),
  })
}

pub fn turned(ring: [Point], facing: Facing) -> List<Point> {
  ring.map(corner => {
    x = if facing % 2 == 0 { corner.x } else { -corner.x }
    y = if facing / 2 % 2 == 0 { corner.y } else { -corner.y }
    if facing < 4 { at(x, y) } else { at(y, x) }
  })
}

// Thin triangles that share their eastern corner.
pub fn fan(count: Int) -> List<List<Point>> {
  List.filled_by(count, i => [at(0, 0), at(-1_000_000, i), at(-1_000_000, i + 1)])
}

// Thin darts that share both of their tips.
pub fn spindle(count: Int) -> List<List<Point>> {
  List.filled_by(count, dart => {
    i = dart - count / 2
    [at(0, 0), at(1_000_000_000, 99 * i), at(2_000_000_000, 0), at(1_000_000_000, 99 * (i + 1))]
  })
}

// Triangles that fill a diamond and share its centre, in order round it.
fn sectors(count: Int) -> List<List<Point>> {
  side = count.ceil_div(4)
  quarter = List.filled_by(side, i => at(side - i, i))
  half = quarter + quarter.map(corner => at(-corner.y, corner.x))
  rim = half + half.map(corner => at(-corner.x, -corner.y))
  List.filled_by(rim.size, i => [at(0, 0), rim[i], rim[(i + 1) % rim.size]])
}

// Its teeth point south, and their tips are on the line y = 0.
pub fn saw(teeth: Int) -> List<Point> {
  List.filled_by(2 * teeth + 1, i => at(i + 1, if i % 2 == 0 { 5 } else { 0 }))
    + [at(2 * teeth + 1, 9), at(1, 9)]
}

// Like a saw, but each tooth ends in an edge.
fn battlements(teeth: Int) -> List<Point> {
  List.filled_by(4 * teeth + 1, i => at(i + 1, if i % 4 is 1 | 2 { 0 } else { 5 }))
    + [at(4 * teeth + 1, 9), at(1, 9)]
}

// Its holes are the black squares of a chequerboard, so they touch at their corners.
pub fn chequered(columns: Int, rows: Int) -> Polygon<Int> {
  var holes = List<List<Point>>()
  for i in 0..columns {
    for j in 1 - i % 2..rows by 2 { holes.push(box(i, j, i + 1, j + 1)) }
  }

  Polygon { label: 0, outline: box(-1, -1, columns + 1, rows + 1), holes }
}
