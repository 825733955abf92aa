// Times building and lookups for each layout. Its one argument is the number of corners.

import pointmap { PointMap }
import random
import ./layouts { Layout }

const lookups = 1_000_000

fn measure(layout: Layout, corners: Int) {
  var rng = random.new(1)
  polygons = layout.polygons(corners, edit rng)
  points = List.filled_by(lookups, _ => layouts.random_point(edit rng))

  start = Clock.monotonic()
  map = PointMap<Int>.new(polygons, edit rng)
  built = Clock.monotonic()
  owned = points.count(point => map.label_at(point) is not none)
  lookup_ns = (Clock.monotonic() - built).micros() * 1000 / lookups

  Console.print(
    "{layout.name.pad_end(9)} built in {(built - start).ms()} ms, {lookup_ns} ns a lookup, {owned * 100 / lookups}% owned"
  )
}

fn main() -> u8 {
  corners = Env.args().first()?.to_int() else 0
  if not 100 <= corners <= 100_000_000 {
    Log.line("usage: bench CORNERS, from 100 to 100000000")
    return 2
  }

  for layout in Layout.all { measure(layout, corners) }
  0
}
