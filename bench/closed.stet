// Times lookups with none, some and all of a map's zones closed.

import pointmap { Point, PointMap }
import random
import ./region { Region, city, country }

const lookups = 5_000_000

// Returns the best time of several runs, for each customer.
fn best_ns(run: fn() -> Int) -> Text {
  var best = 1h, answer = 0
  for _ in 0..7 {
    start = Clock.monotonic()
    answer = run()
    best = min(best, Clock.monotonic() - start)
  }

  "{(1e9 * best.float_seconds() / F64(lookups)).to_fixed(1)} ns (sum {answer})"
}

// A caller that reads the label has to branch on whether there is one, and the processor can't
// predict that when half of the zones are closed. One that adds up positions needn't branch.
fn time_lookups(map: PointMap<Text>, customers: [Point]) -> Text {
  positions = best_ns(() => customers.sum(customer => map.position_at(customer) else 0))
  labels = best_ns(() => customers.sum(customer => map.label_at(customer)?.size else 0))
  "a position in {positions}, a label in {labels}"
}

fn measure(name: Str, place: Region) {
  var rng = random.new(1)
  zones = place.zones(edit rng)
  var order = List.filled_by(zones.size, position => position)
  rng.shuffle(edit order)
  customers = place.customers(lookups, edit rng)
  var map = PointMap<Text>.new(zones, edit rng)
  for percent in [0, 1, 10, 50, 100] {
    for position in order[..order.size * percent / 100] { map.close(position) }
    Console.print("{name}, {percent}% closed: {time_lookups(map, customers)}")
  }
}

fn main() {
  measure("city", city)
  measure("country", country)
}
