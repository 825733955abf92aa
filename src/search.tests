fn line(x1: i32, y1: i32, x2: i32, y2: i32) -> Segment {
  Segment { from: Point { x: x1, y: y1 }, to: Point { x: x2, y: y2 } }
}

test "a new search finds nothing" (point: Point) { expect Search.new(3).find(point) is none }

test "two tests divide the north into two quadrants" (point: Point) {
  var search = Search.new(2)
  north = search.add_test(line(0, 0, 0, 1), below: inside(1), above: inside(0))
  search.start_at(search.add_test(line(0, 0, 1, 0), below: outside, above: north))

  expected: Size? = if point.y < 0 { none } else if point.x < 0 { 0 } else { 1 }
  expect search.find(point) == expected
}

test "a test that decides nothing isn't stored" {
  var search = Search.new(1)
  expect search.add_test(line(0, 0, 1, 1), inside(0), inside(0)) == inside(0)
  expect search.tests.is_empty()
}
