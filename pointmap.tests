import /bench/layouts { Layout }
import /tests/maps { forgiving_map_of, map_of }

// An input that's made for a known shuffle can take quadratic time, so the shuffle has to come from
// the caller's random numbers.
test "the caller's random numbers decide how the map is laid out" (seed: u64) {
  var rng = random.new(1)
  polygons = Layout.fan.polygons(150, edit rng)
  tests = map_of(polygons, seed).layers.base.search.tests
  expect tests == map_of(polygons, seed).layers.base.search.tests
  expect tests != map_of(polygons, seed +% 1).layers.base.search.tests
}

test "building takes just one of them" {
  var rng = random.new(1)
  polygons = Layout.patchwork.polygons(5_000, edit rng)
  var untouched = copy rng
  _ = PointMap<Int>.new(polygons, edit rng)
  _ = untouched.next()
  expect rng.next() == untouched.next()
}

test "polygons that fit get the same map from either build, for the same random numbers" {
  var rng = random.new(1)
  polygons = each(Layout.all).polygons(500, edit rng)
  var other = copy rng
  strict = PointMap<Int>.new(polygons, edit rng)
  (map, report) = PointMap<Int>.new_forgiving(polygons, edit other)
  expect report.is_empty() and map.layers == strict.layers and rng.next() == other.next()
}

test "the caller's random numbers decide how each layer is laid out" (seed: u64) {
  var rng = random.new(1)
  fan = Layout.fan.polygons(150, edit rng)
  (one, other) = (forgiving_map_of(fan + fan, seed).0, forgiving_map_of(fan + fan, seed +% 1).0)
  expect one.layers.base != other.layers.base and one.layers.overlays != other.layers.overlays
}
