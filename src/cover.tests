test "a cover has the polygons whose edges were crossed an odd number of times" (steps: List<u8>) {
  spread = each(1, 1 << 24)
  var cover = Cover.bare, expected = List<Size>(), serials = 0
  for step in steps {
    polygon = Int(step % 16) * spread
    cover = cover.across(polygon, edit serials)
    if expected.find(polygon) is some(at) { expected.remove(at) } else { expected.push(polygon) }
    expect cover.polygons().sorted() == expected.sorted()
  }

  for polygon in expected { cover = cover.across(polygon, edit serials) }
  expect cover is :bare
}
