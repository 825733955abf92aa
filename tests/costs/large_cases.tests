import pointmap { PointMap, Polygon }
import /tests/answers { expect_owner }
import /tests/maps { forgiving_map_of }
import /tests/shapes { box, numbered }
import /tests/touches

fn LargeCase.run(self) {
  match self {
    :fan_that_faces_west => fan_that_faces_west()
    :darts_that_lie_flat => darts_that_share_two_corners(is_transposed: false)
    :darts_that_stand_up => darts_that_share_two_corners(is_transposed: true)
    :saw_under_a_pile => saw_under_a_pile()
    :chequerboard_under_a_pile => chequerboard_under_a_pile()
  }
}

// The last two polygons have to be the only ones at fault.
fn map_with_one_crossing(polygons: [Polygon<Int>]) -> PointMap<Int> {
  (map, report) = forgiving_map_of(polygons)
  expect report.size == 1 and report[0].fault == :edges_cross
  expect report[0].polygons == [polygons.size - 2, polygons.size - 1]
  map
}

fn fan_that_faces_west() {
  polygons = numbered(touches.fan(40_000) + [box(0, -20, 10, -10), box(5, -15, 15, -5)])
  expect_owner(map_with_one_crossing(polygons), 20, [(-500_000, 10)])
}

fn darts_that_share_two_corners(is_transposed: Bool) {
  outlines = touches.spindle(40_000) + [box(-20, 0, -10, 10), box(-15, 5, -5, 15)]
  polygons = numbered(outlines.map(ring => touches.turned(ring, if is_transposed { 4 } else { 0 })))
  place = if is_transposed { (100, 1_000_000_000) } else { (1_000_000_000, 100) }
  expect_owner(map_with_one_crossing(polygons), 20_001, [place])
}

// Every pair has to be reported as an overlap.
fn map_of_pile(polygons: [Polygon<Int>]) -> PointMap<Int> {
  (map, report) = forgiving_map_of(polygons)
  expect report.size == polygons.size * (polygons.size - 1) / 2
  expect report.all(entry => entry.fault == :interiors_overlap)
  for at in 1..report.size { expect report[at - 1].polygons < report[at].polygons }
  map
}

fn saw_under_a_pile() {
  var map =
    map_of_pile(numbered(List.filled(1_000, box(0, 0, 100_002, 10)) + [touches.saw(50_000)]))
  expect_owner(map, 0, [(2, 1)])

  for position in 0..1_000 { map.close(position) }
  expect_owner(map, 1_000, [(2, 1)])
  expect_owner(map, none, [(2, 0), (3, 1)])
}

fn chequerboard_under_a_pile() {
  board = Polygon { ..touches.chequered(316, 316), label: 1_000 }
  var map = map_of_pile(numbered(List.filled(1_000, box(-2, -2, 318, 318))) + [board])
  expect_owner(map, 0, [(0, 1)])

  for position in 0..1_000 { map.close(position) }
  expect_owner(map, 1_000, [(0, 0)])
  expect_owner(map, none, [(0, 1)])
}
