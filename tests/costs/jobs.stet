// Jobs whose work and memory test/work.sh counts. They use the package through its public calls.

import pointmap { Point, PointMap, Polygon }
import random
import /bench/layouts { Layout }
import /bench/messes { Mess }
import /bench/region { Region, city }
import /tests/maps { forgiving_map_of, map_of, refusal_of }
import /tests/shapes { at }
import /tests/touches { Facing, Touches }

// A layout and a city's zones fit, and get the strict build. The others get the forgiving one.
pub type Input = layout(Layout) | zones | mess(Mess) | touches(Touches, Facing)

// A job that ends with a step does all that one which ends with its `previous` does.
pub table Step   | previous: Step? {
  make           | none
  refuse         | :make
  build          | :make
  look_up        | :build
  close_all      | :build
  look_up_closed | :close_all
  toggle         | :close_all
}

// `size` is about how many corners the input has.
pub data Job { input: Input, size: Int, last_step: Step }

// A step that repeats a call makes it this many times.
const calls = 1_000

// Returns a count of what the last step found, so that none of its work can be skipped.
pub fn Job.run(self) -> Int {
  var rng = random.new(1)
  polygons = @input.polygons(@size, edit rng)
  points = random_corners(polygons, edit rng)
  if @last_step == :make { return 0 }
  if @last_step == :refuse { return blamed_for_a_flat_ring(polygons, rng.next()) }

  var map = @input.build(polygons, rng.next())
  if @last_step == :close_all or @last_step.previous == :close_all {
    for position in 0..polygons.size { map.close(position) }
  }

  match @last_step {
    :make | :refuse | :build | :close_all => 0
    :look_up | :look_up_closed => points.count(point => map.position_at(point) is not none)
    :toggle => toggle(edit map, polygons.size)
  }
}

fn Input.polygons(self, size: Int, edit rng: random.Rng) -> List<Polygon<Int>> {
  match self {
    :layout(layout) => layout.polygons(size, edit rng)
    :mess(mess) => mess.polygons(size, edit rng)
    :touches(layout, facing) => layout.polygons(size, facing)

    // Their number grows with the size, so that their borders don't.
    :zones =>
      Region { ..city, across: (size / 100).isqrt(), corners: size }.numbered_zones(edit rng, 1.5)
  }
}

fn Input.build(self, polygons: [Polygon<Int>], seed: u64) -> PointMap<Int> {
  if self is :layout(_) | :zones { return map_of(polygons, seed) }

  (map, report) = forgiving_map_of(polygons, seed)
  if report.is_empty() { panic("these polygons have faults") }
  map
}

// Corners are the slowest points to look up, since their cells never have the answer.
fn random_corners(polygons: [Polygon<Int>], edit rng: random.Rng) -> List<Point> {
  corners = polygons.flat_map(polygon => polygon.outline)
  List.filled_by(calls, _ => corners[rng.below(corners.size)])
}

// The ring goes east of every other corner, so the sweep for blame has to pass them all.
fn blamed_for_a_flat_ring(take polygons: List<Polygon<Int>>, seed: u64) -> Int {
  last = polygons.filter_map(polygon => polygon.outline.max()).max() else panic("there are corners")
  flat = List.filled_by(3, step => at(last.x + 1 + step, last.y))
  polygons.push(Polygon { label: polygons.size, outline: flat })
  (refusal_of(polygons, seed) else panic("a flat ring is refused")).polygons.size
}

// Reopens, closes and asks about polygons in turn, and returns how often one was closed.
fn toggle(edit map: PointMap<Int>, polygon_count: Size) -> Int {
  var closed = 0
  for call in 0..calls {
    position = call % polygon_count
    map.reopen(position)
    map.close(position)
    if map.is_closed(position) { closed += 1 }
  }

  closed
}
