import pointmap { Point, PointMap, Polygon, Refusal }
import random
import ./maps { map_of }
import ./shapes { at, box, high, low, numbered, points }

test "an empty map finds nothing" { expect map_of([]).label_at(at(0, 0)) is none }

test "a box owns its west and south sides, and only its south-west corner" (seed: u64) {
  map = map_of(numbered([box(0, 0, 4, 4)]), seed)
  for x in -1..=5 {
    for y in -1..=5 {
      expect (map.label_at(at(x, y)) == 0) == (0 <= x < 4 and 0 <= y < 4)
    }
  }
}

test "where four boxes meet, the north-east one owns the corner" (seed: u64) {
  map = map_of(
    numbered([box(-2, -2, 0, 0), box(0, -2, 2, 0), box(-2, 0, 0, 2), box(0, 0, 2, 2)]),
    seed,
  )
  expect map.label_at(at(0, 0)) == 3
  expect map.label_at(at(0, -1)) == 1 and map.label_at(at(-1, 0)) == 2
}

test "a sloping border belongs to the polygon east of it" (seed: u64) {
  west = points([(0, 0), (4, 4), (0, 8)])
  east = points([(0, 0), (8, 4), (0, 8), (4, 4)])
  map = map_of(numbered([west, east]), seed)
  expect map.label_at(at(2, 2)) == 1 and map.label_at(at(2, 6)) == 1 and map.label_at(at(4, 4)) == 1
  expect map.label_at(at(3, 4)) == 0
}

test "a sliver across the whole range is found exactly" (seed: u64) {
  south = points([(low, low), (high, low), (high, high - 1)])
  sliver = points([(low, low), (high, high - 1), (high, high)])
  north = points([(low, low), (high, high), (low, high)])
  map = map_of(numbered([south, sliver, north]), seed)
  for x in [low + 1, -1, 0, high - 1] {
    expect map.label_at(at(x, x - 1)) == 0
    expect map.label_at(at(x, x)) == 1
    expect map.label_at(at(x, x + 1)) == if x + 1 < high { some(2) } else { none }
  }

  expect map.label_at(at(low, low)) == 0 and map.label_at(at(high, 0)) is none
}

test "a crossing of the longest edges is placed exactly" {
  bow_tie = points([(low, low), (high, high), (high, low), (low, high)])
  expect map_of(numbered([bow_tie])) fails Refusal { fault: :not_simple, polygons: [0], .. }

  rising = points([(low, low), (high, high), (high, low)])
  falling = points([(low, high), (high, low), (high, high)])
  expect map_of(numbered([rising, falling])) fails Refusal {
    fault: :edges_cross,
    polygons: [0, 1],
    near: some(Point { x: -1, y: -1 }),
  }
}

test "polygons may share a label, and their positions tell them apart" {
  var rng = random.new(1)
  islands =
    [box(0, 0, 1, 1), box(5, 5, 6, 6)].map(outline => Polygon<Text> { label: "Isles", outline })
  map = PointMap<Text>.new(islands, edit rng)
  expect map.label_at(at(0, 0)) == "Isles" and map.label_at(at(5, 5)) == "Isles"
  expect map.position_at(at(0, 0)) == 0 and map.position_at(at(5, 5)) == 1
}

unique type Deed { number: Int }

test "a label needn't be copied, compared or printed" {
  var rng = random.new(1)
  map = PointMap<Deed>.new(
    [Polygon { label: Deed { number: 7 }, outline: box(0, 0, 2, 2) }],
    edit rng,
  )
  expect map.label_at(at(1, 1))?.number == 7
}

test "nor need a forgiving map's" {
  var rng = random.new(1)
  deeds =
    List.filled_by(2, n => Polygon { label: Deed { number: n }, outline: box(n, 0, n + 2, 2) })
  (map, _) = PointMap<Deed>.new_forgiving(deeds, edit rng)
  expect map.label_at(at(2, 1))?.number == 1
}

fn with_holes(holes: [List<Point>]) -> Polygon<Int> {
  Polygon { label: 0, outline: box(0, 0, 9, 9), holes }
}

test "a hole is empty, unless another polygon lies in it" (seed: u64) {
  country = with_holes([box(1, 1, 3, 3), box(3, 3, 6, 6)])
  map = map_of([country, Polygon { label: 1, outline: box(3, 3, 6, 6) }], seed)
  owners = List.filled_by(7, n => map.position_at(at(n, n)) else -1)
  expect owners == [0, -1, -1, 1, 1, 1, 0]
}

test "a hole is refused if it's outside, across or along the outline, or clashes with another" {
  misplaced =
    each(box(10, 10, 12, 12), box(7, 7, 12, 12), box(0, 6, 2, 8), box(2, 2, 3, 3), box(4, 1, 6, 3))
  expect map_of([with_holes([box(1, 1, 4, 4), misplaced])]) fails Refusal {
    fault: :misplaced_hole,
    polygons: [0],
    ..,
  }
}

test "a hole has to be simple" {
  expect map_of([with_holes([points([(1, 1), (5, 5), (5, 1), (1, 5)])])]) fails Refusal {
    fault: :not_simple,
    polygons: [0],
    ..,
  }
}

test "a hole that only goes out along a bent line and back is refused" {
  expect map_of([with_holes([points([(3, 7), (3, 5), (1, 5), (3, 5)])])]) fails Refusal {
    fault: :not_simple,
    polygons: [0],
    ..,
  }
}

// Holes take out all that the two outlines have in common, so no area is in both polygons.
test "edges that cross are refused, even at a corner where nothing overlaps" (seed: u64) {
  south = Polygon<Int> {
    label: 0,
    outline: box(0, -10, 20, 0),
    holes: [points([(5, 0), (3, -6), (17, -6), (15, 0), (10, -2)])],
  }

  north = Polygon<Int> {
    label: 1,
    outline: box(5, -4, 15, 10),
    holes: [points([(5, 0), (10, -2), (15, 0), (10, 3)])],
  }

  expect map_of([south, north], seed) fails Refusal {
    fault: :edges_cross,
    polygons: [0, 1],
    near: some(Point { x: 5, y: 0 }),
  }
}

test "a twisted hole is to blame, and not the polygon that its inside-out part lies in" {
  twisted = points([(15, 15), (2, 18), (2, 16), (15, 15), (8, 10), (8, 12)])
  lake = box(5, 5, 15, 15)
  country = Polygon<Int> { label: 0, outline: box(0, 0, 20, 20), holes: [lake, twisted] }
  expect map_of([country, Polygon { label: 1, outline: lake }]) fails Refusal {
    fault: :not_simple,
    polygons: [0],
    ..,
  }
}

test "a polygon that crosses itself is to blame, and not a neighbour that shares the crossed edge" {
  up = each(1, -1)
  twisted = points([(0, 0), (10, 0), (8, 4 * up), (0, -4 * up)])
  expect map_of(numbered([twisted, box(0, 0, 10, 10 * up)])) fails Refusal {
    fault: :not_simple,
    polygons: [0],
    near: some(Point { x: 4, y: 0 }),
  }
}

test "so is a polygon whose hole pokes through an edge that a neighbour shares" {
  (tip, neighbour) = each((12, box(0, 9, 9, 18)), (-3, box(0, -9, 9, 0)))
  country = with_holes([points([(2, 5), (8, 5), (5, tip)])])
  expect map_of([country, Polygon { label: 1, outline: neighbour }]) fails Refusal {
    fault: :misplaced_hole,
    polygons: [0],
    ..,
  }
}
