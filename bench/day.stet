// Times a delivery service's day: one map of a country and 5 million lookups, and then a city's map
// 50 times, with 100,000 lookups after each. Its optional argument is the borders' roughness.
//
// The answers' checksums go to standard output, so that builds can be compared, and the times go to
// standard error. Making the zones and the customers isn't timed.

import pointmap { Point, PointMap, Polygon }
import random
import ./region { city, country }

type Times { building: Duration = 0s, lookups: Duration = 0s }

// Builds a map, looks up each customer, and returns a checksum of the labels.
fn serve(take zones: List<Polygon<Text>>, customers: [Point], edit times: Times) -> u64 {
  var rng = random.new(1), checksum: u64 = 0
  start = Clock.monotonic()
  map = PointMap<Text>.new(zones, edit rng)
  built = Clock.monotonic()
  for customer in customers {
    checksum *%= 31
    if map.label_at(customer) is some(label) { checksum +%= u64(label[label.size - 1]) }
  }

  times.building += built - start
  times.lookups += Clock.monotonic() - built
  checksum
}

fn report(name: Str, checksum: u64, times: Times) {
  Console.print("{name}: {checksum}")
  Log.line("{name}: building {times.building.micros()} us, lookups {times.lookups.micros()} us")
}

fn main() {
  roughness = Env.args().first()?.to_float() else 1.5
  var rng = random.new(1), times = Times {}
  var checksum =
    serve(country.zones(edit rng, roughness), country.customers(5_000_000, edit rng), edit times)
  report("country", checksum, times)

  (checksum, times) = (0, Times {})
  for _ in 0..50 {
    checksum +%= serve(
      city.zones(edit rng, roughness),
      city.customers(100_000, edit rng),
      edit times,
    )
  }

  report("city", checksum, times)
}
