// Jobs whose work test/work.sh counts. Each job does all that the one before it does, apart from
// `refuse` and `toggle`, so a difference between two counts is the work of one call of the package.

import pointmap { Point, Polygon }
import random
import /bench/layouts { Layout }
import /bench/messes { Mess }
import /bench/region { Region, city }
import /bench/touches { Facing, Touches }
import ./maps { forgiving_map_of, map_of }
import ./shapes { at }

pub type Job = make | build | look_up | refuse

// With no layout, it makes a city's zones. Their number grows too, so that their borders don't.
fn polygons_of(layout: Layout?, corners: Int, edit rng: random.Rng) -> List<Polygon<Int>> {
  if layout is some(hard) { return hard.polygons(corners, edit rng) }
  Region { ..city, across: (corners / 100).isqrt(), corners }.numbered_zones(edit rng, 1.5)
}

// Returns how many of its lookups found a polygon, or for `refuse`, how many polygons were blamed.
pub fn Job.run(self, layout: Layout?, corners: Int) -> Int {
  var rng = random.new(1)
  var polygons = polygons_of(layout, corners, edit rng)
  all_corners = polygons.flat_map(polygon => polygon.outline)

  // Corners are the slowest points to look up, since their cells never have the answer.
  points = rng.sample(all_corners, 1_000)
  last = all_corners.max() else panic("there are corners")
  match self {
    :make => 0
    :build | :look_up => {
      map = map_of(polygons, rng.next())
      if self == :build { 0 } else { points.count(point => map.position_at(point) is not none) }
    }
    :refuse => {
      // The plain sweep has to pass every other corner before it comes to this flat ring.
      flat = List.filled_by(3, step => at(last.x + 1 + step, last.y))
      polygons.push(Polygon { label: polygons.size, outline: flat })
      _ = map_of(polygons, rng.next()) catch refusal { return refusal.polygons.size }
      panic("a flat ring is refused")
    }
  }
}

pub type ForgivingJob = make | build | look_up

// Returns how many entries the report has, or for `look_up`, how many lookups found a polygon.
pub fn ForgivingJob.run(self, mess: Mess, size: Int) -> Int {
  var rng = random.new(1)
  polygons = mess.polygons(size, edit rng)
  all_corners = polygons.flat_map(polygon => polygon.outline)
  points = List.filled_by(1_000, _ => all_corners[rng.below(all_corners.size)])
  if self == :make { return 0 }

  (map, report) = forgiving_map_of(polygons, rng.next())
  if report.is_empty() { panic("a mess has faults") }
  if self == :build { return report.size }
  points.count(point => map.position_at(point) is not none)
}

// Returns how many entries the report has. Making the polygons is a small part of the work.
pub fn build_touches(layout: Touches, size: Int, facing: Facing) -> Int {
  forgiving_map_of(layout.polygons(size, facing)).1.size
}

pub type ClosingJob = close_all | look_up | toggle

// Builds a map and closes all of its polygons. Then `look_up` returns how many of its lookups found
// one, and `toggle` makes each of the three calls 1,000 times, and returns how many were closed.
pub fn ClosingJob.run(self, mess: Mess, size: Int) -> Int {
  var rng = random.new(1)
  polygons = mess.polygons(size, edit rng)
  all_corners = polygons.flat_map(polygon => polygon.outline)
  points = List.filled_by(1_000, _ => all_corners[rng.below(all_corners.size)])
  var map = forgiving_map_of(polygons, rng.next()).0
  for position in 0..polygons.size { map.close(position) }

  match self {
    :close_all => 0
    :look_up => points.count(point => map.position_at(point) is not none)
    :toggle => {
      var closed = 0
      for call in 0..1_000 {
        position = call % polygons.size
        map.reopen(position)
        map.close(position)
        if map.is_closed(position) { closed += 1 }
      }

      closed
    }
  }
}

test "each job does its work" {
  layout = each(some(Layout.fan), none)
  expect Job.look_up.run(layout, 1_200) > 0 and Job.refuse.run(layout, 1_200) == 1
}

test "so does each forgiving job" {
  expect ForgivingJob.build.run(:fan, 1_200) == 1 and ForgivingJob.look_up.run(:fan, 1_200) > 0
}

test "and each closing job" {
  expect ClosingJob.look_up.run(:fan, 1_200) == 0 and ClosingJob.toggle.run(:fan, 1_200) == 1_000
}
