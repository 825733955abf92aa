import /bench/layouts { Layout }
import /tests/shapes { map_of }

// An input that's made for a known shuffle can take quadratic time, so the shuffle has to come from
// the caller's random numbers.
test "the caller's random numbers decide how the map is laid out" (seed: u64) {
  var rng = random.new(1)
  polygons = Layout.fan.polygons(150, edit rng)
  tests = map_of(polygons, seed).atlas.search.tests
  expect tests == map_of(polygons, seed).atlas.search.tests
  expect tests != map_of(polygons, seed +% 1).atlas.search.tests
}

test "building takes just one of them" {
  var rng = random.new(1)
  polygons = Layout.patchwork.polygons(5_000, edit rng)
  var untouched = copy rng
  _ = PointMap<Int>.new(polygons, edit rng)
  _ = untouched.next()
  expect rng.next() == untouched.next()
}
