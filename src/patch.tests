import /tests/shapes { at, points }
import ./grid { Extent, Grid }
import ./runs

test "a patch has each run's corners, and knows who owns its south-east corner" {
  corners = points([(10, 10), (40, 10), (10, 30)])
  rings = [Ring.outline(6, corners)]
  tiles = Grid.with_tiles(Extent.of([at(0, 0), at(63, 47)]), 2, 2)
  var all = List<Run>(), patch = Patch {}
  runs.cut(tiles, 0, corners, edit all)

  // The triangle's tip pokes up into the north-west tile, and so leaves its corners to nobody.
  patch.load(tiles.tile(0, 1), all.filter(run => run.tile == 2), rings)
  expect patch.points == [corners[1], corners[2], corners[0]]
  expect patch.paths
    == [Path { first: 0, last: 2, left: 1, right: no_ring, entry: :south, exit: :south }]
  expect patch.next_ground(nobody, owners_of(rings)) == nobody

  patch.paths[0].exit = :east
  expect patch.next_ground(nobody, owners_of(rings)) == 7
}

test "neighbours' runs along one border become one path, which is turned to go across" {
  border = [at(20, 0), at(12, 26), at(25, 30), at(15, 40), at(20, 71)]
  rings = [
    Ring.outline(0, border.list() + [at(0, 71), at(0, 0)]),
    Ring.outline(1, border.list() + [at(95, 71), at(95, 0)]),
  ]
  tiles = Grid.with_tiles(Extent.of([at(-32, 0), at(95, 95)]), 4, 4)
  var all = List<Run>(), patch = Patch {}
  for number, each_ring in rings { runs.cut(tiles, u32(number), each_ring.corners, edit all) }

  // The first ring's west side is in this tile too, so it's left out.
  patch.load(tiles.tile(1, 1), all.filter(run => run.tile == 5 and run.size > 2), rings)
  expect patch.points == border
  expect patch.paths == [Path { first: 0, last: 4, left: 1, right: 2, entry: :south, exit: :north }]

  expect patch.face_along_paths() == 0 and patch.is_transposed
  expect patch.points == border.map(corner => corner.transposed())
  expect patch.paths == [Path { first: 0, last: 4, left: 2, right: 1, entry: :west, exit: :east }]
}
