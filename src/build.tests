import pointmap { Polygon }
import /bench/layouts { Layout }
import /bench/region { Region, city }
import /tests/crowded { random_layout, stretched, stretched_polygon, zoomed }
import /tests/model { extent }
import /tests/rings { rings_of }
import /tests/shapes { at, box, high, low, nearest_in_range, numbered }
import ./blame_sweep
import ./grid { cells_across, cells_up }
import ./owners { is_test }

fn expect_owner(map: Atlas, polygons: [Polygon<Int>], point: Point) {
  expect (map.find(point) else -1) == (model.owner(polygons, point) else -1)
}

test "wherever the tiles' sides fall, every point has the model's owner" (seed: u64) {
  var rng = random.new(seed)
  zoom = rng.between(1, 4)
  polygons = random_layout(edit rng).map(polygon => zoomed(polygon, zoom))
  south_west = at(-rng.below(16), -rng.below(12))
  north_east = at(extent * zoom + rng.below(16), extent * zoom + rng.below(12))
  grid = Grid.with_tiles(Extent.of([south_west, north_east]), rng.between(1, 6), rng.between(1, 8))
  map = atlas_on(grid, polygons.size, rings_of(polygons), edit rng)
  for x in -1..=extent * zoom {
    for y in -1..=extent * zoom { expect_owner(map, polygons, at(x, y)) }
  }
}

test "so do points near borders that span the coordinate range and many tiles" (seed: u64) {
  var rng = random.new(seed)
  polygons = random_layout(edit rng).map(stretched_polygon)
  grid = Grid.with_tiles(
    Extent.of([at(low, low), at(high, high)]),
    rng.between(1, 30),
    rng.between(1, 30),
  )
  map = atlas_on(grid, polygons.size, rings_of(polygons), edit rng)
  for _ in 0..1000 {
    centre = stretched(at(rng.between(0, extent), rng.between(0, extent)))
    reach = 1 << rng.below(29)
    x = centre.x + rng.between(-reach, reach)
    y = centre.y + rng.between(-reach, reach)
    expect_owner(map, polygons, nearest_in_range(x, y))
  }
}

// These zones are so small that rounding often puts their corners in line, or on other edges.
fn tiny_zones(edit rng: random.Rng) -> List<Polygon<Int>> {
  (across, edges) = (rng.between(1, 3), rng.between(3, 50))
  width = F64(across * edges * rng.between(2, 12))
  Region { origin: at(0, 0), width, across, corners: 4 * across * across * edges }.numbered_zones(
    edit rng,
    4.0 * rng.float(),
  )
}

// Makes a slip that may or may not stop the zones from fitting.
fn spoil(edit zones: List<Polygon<Int>>, edit rng: random.Rng) {
  edit ring = zones[rng.below(zones.size)].outline
  (one, other) = (rng.below(ring.size), rng.below(ring.size))
  near = at(ring[one].x + rng.between(-4, 4), ring[one].y + rng.between(-4, 4))
  speck =
    [near, at(near.x + rng.between(1, 3), near.y), at(near.x, near.y + rng.between(1, 3))].list()
  match rng.below(7) {
    0 => ring[one] = near
    1 => ring[one] = ring[other]
    2 => ring.insert(one, near)
    3 => ring.remove(one)
    4 => zones[rng.below(zones.size)].holes.push(speck)
    5 => zones.push(Polygon { label: zones.size, outline: speck })
    else => zones[rng.below(zones.size)].holes.push(copy zones[rng.below(zones.size)].outline)
  }
}

test "wiggly zones with a slip are refused like the sweep for blame, or else answer like the model" (
  seed: u64,
) {
  var rng = random.new(seed)
  var zones = tiny_zones(edit rng)
  if rng.chance(0.7) { spoil(edit zones, edit rng) }
  rings = rings_of(zones) catch _ { return }
  corners = rings.flat_map(ring => ring.corners)
  grid = Grid.with_tiles(Extent.of(corners), rng.between(1, 16), rng.between(1, 16))
  map = atlas_on(grid, zones.size, rings, edit rng) catch _ {
    expect blame_sweep.check(rings, edit rng) fails _
    return
  }

  blame_sweep.check(rings, edit rng)
  for _ in 0..200 {
    (corner, reach) = (corners[rng.below(corners.size)], 1 << rng.below(6))
    expect_owner(
      map,
      zones,
      at(corner.x + rng.between(-reach, reach), corner.y + rng.between(-reach, reach)),
    )
  }
}

test "storage is linear, even where long edges cross many tiles" {
  var rng = random.new(1)
  rings = rings_of(each(Layout.all).polygons(each(200, 2_000, 20_000), edit rng))
  map = atlas(rings.size, rings, edit rng)
  corners = rings.sum(ring => ring.corners.size)
  expect map.tiles.size <= corners and map.cells.size <= corners
  expect map.search.tests.size <= 6 * corners and map.search.points.size <= 4 * corners
}

test "a city's cells answer nine lookups in ten" {
  var rng = random.new(1), searched = 0
  rings = rings_of(city.numbered_zones(edit rng, 1.5))
  map = atlas(rings.size, rings, edit rng)
  for number in map.tiles {
    for cell in 0..cells_across * cells_up {
      searched += Int(is_test(map.cells[number].link_at(cell % cells_across, cell / cells_across)))
    }
  }

  expect 10 * searched < map.tiles.size * cells_across * cells_up
}

test "in a tile with three owners, only the cells that an edge touches are searched" {
  var rng = random.new(1)
  rings = rings_of(numbered([box(0, 0, 75, 109), box(75, 0, 159, 55)]))
  map = atlas_on(Grid.with_tiles(Extent.of([at(0, 0), at(159, 109)]), 1, 1), 2, rings, edit rng)
  for row in 1..cells_up - 1 {
    for column in 1..cells_across - 1 {
      is_searched = is_test(map.cells[map.tiles[0]].link_at(column, row))
      expect is_searched == (column == 7 or (column > 7 and row == 5))
    }
  }
}

// Returns, for each row of tiles, which of its own chains or walls each tile tests first.
fn first_tests(rings: [Ring], seed: u64) -> List<List<i32>> {
  grid = Grid.with_tiles(Extent.of(rings.flat_map(ring => ring.corners)), 8, 8)
  joined = build_bands(Plan { grid, rings, owners: patch.owners_of(rings) }, rings.size, seed)
  tests = joined.search.finish().tests
  joined.tiles.chunks(8).map(row => row.map(tile => {
    cells = joined.cells[tile]
    test = tests[cells.links[mixed]]
    test.at - if test.edges == 0 { 0 } else { cells.first_point }
  }))
}

test "every bit of the seed changes the shuffle, in every band" {
  var rng = random.new(1)
  rings = rings_of(Layout.patchwork.polygons(4 * least_batch, edit rng))
  usual = first_tests(rings, 0)
  for bit in 0..64 {
    for row, changed in first_tests(rings, u64(1) << bit) { expect changed != usual[row] }
  }
}
