// Times the forgiving build and its lookups. Its arguments are a size, and then the messes to try,
// if not all of them.

import pointmap { PointMap }
import random
import ./messes { Mess }

const lookups = 200_000

fn measure(mess: Mess, size: Int) {
  var rng = random.new(1)
  polygons = mess.polygons(size, edit rng)
  (count, points) = (polygons.size, mess.points(lookups, edit rng))

  start = Clock.monotonic()
  (map, report) = PointMap<Int>.new_forgiving(polygons, edit rng)
  built = Clock.monotonic()
  owned = points.count(point => map.label_at(point) is not none)
  lookup_ns = (Clock.monotonic() - built).micros() * 1000 / lookups

  building = "{count} polygons, {report.size} entries, built in {(built - start).ms()} ms"
  Console.print(
    "{mess.name.pad_end(10)} {building}, {lookup_ns} ns a lookup, {owned * 100 / lookups}% owned"
  )
}

fn main() -> u8 {
  args = Env.args()
  size = args.first()?.to_int() else 0
  chosen = Mess.all.filter(mess => args.size == 1 or args.any(arg => arg == mess.name))
  if not 4_000 <= size <= 100_000_000 or chosen.size < args.size - 1 {
    Log.line("usage: untidy SIZE [MESS...], with a size from 4000 to 100000000")
    return 2
  }

  for mess in chosen { measure(mess, size) }
  0
}
