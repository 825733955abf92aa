import ./grid { Extent, Grid }
import ./runs

test "a patch has each run's corners, and knows who owns its south-east corner" {
  corners: List<Point> =
    [(10, 10), (40, 10), (10, 30)].map(((x, y)) => Point { x: i32(x), y: i32(y) })
  rings = [Ring.outline(6, corners)]
  tiles = Grid.with_tiles(Extent.of([Point { x: 0, y: 0 }, Point { x: 63, y: 47 }]), 2, 2)
  var all = List<Run>(), patch = Patch {}
  runs.cut(tiles, 0, corners, edit all)

  // The triangle's tip pokes up into the north-west tile, and so leaves its corners to nobody.
  patch.load(tiles.tile(0, 1), all.filter(run => run.row == 1), rings)
  expect patch.points == [corners[1], corners[2], corners[0]]
  expect patch.paths
    == [Path { first: 0, last: 2, left: 1, right: nobody, entry: :south, exit: :south }]
  expect patch.next_ground(nobody, owners_of(rings)) == nobody

  patch.paths[0].exit = :east
  expect patch.next_ground(nobody, owners_of(rings)) == 7
}
