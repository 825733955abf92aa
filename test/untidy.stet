// Builds large messes on several threads, which plain tests don't get, and checks their reports and
// some of their answers, before and after closing polygons. If any step were quadratic, this would
// take hours.

import parallel
import pointmap { PointMap, Polygon }
import random
import /bench/messes { Mess }
import /src/grid { Extent }
import /tests/maps { names_in, refusals_alone_and_in_pairs }
import /tests/model
import /tests/shapes { at }

fn are_apart(a: Extent, b: Extent) -> Bool {
  a.high.x < b.low.x or b.high.x < a.low.x or a.high.y < b.low.y or b.high.y < a.low.y
}

// There are too many pairs to try, apart from those whose boxes meet.
fn refused_zones(zones: [Polygon<Int>]) -> List<List<Size>> {
  boxes = zones.map(zone => Extent.of(zone.outline))
  names_in(refusals_alone_and_in_pairs(zones, 1, (a, b) => not are_apart(boxes[a], boxes[b])))
}

// Some messes have too many even of those, but are made so that we know which clash.
fn expected_names(mess: Mess, polygons: [Polygon<Int>]) -> List<List<Size>> {
  (middle, last) = (polygons.size / 2, polygons.size - 1)
  match mess {
    :fan => [[middle, middle + 1]]
    :blanket => List.filled_by(last, patch => [patch, last])
    :skewers => List.filled_by(last, tip => [0, tip + 1])
    else => refused_zones(polygons)
  }
}

fn main() -> u8 {
  var rng = random.new(1)
  for mess in Mess.all {
    size = match mess {
      :slips | :simplified => 2_000_000
      :fan | :blanket | :skewers => 500_000
      :stack | :contours | :drawing => 20_000
    }

    polygons = mess.polygons(size, edit rng)
    var (map, report) = PointMap<Int>.new_forgiving(polygons, edit rng)
    if names_in(report) != expected_names(mess, polygons) {
      Log.line("{mess.name}: the report names the wrong polygons")
      return 1
    }

    broken =
      Set.of(report.filter(entry => entry.polygons.size == 1).map(entry => entry.polygons[0]))
    sound = polygons.filter(polygon => not broken.has(polygon.label))
    faults = rng.sample(report, min(report.size, 40)).filter_map(entry => entry.near)
    beside = faults.map(near => at(near.x + rng.between(-9, 9), near.y + rng.between(-9, 9)))
    points = faults + beside + mess.points(40, edit rng)
    for share in [0.0, 0.5, 1.0, 0.0] {
      closed = Set.of(polygons.map(polygon => polygon.label).filter(_ => rng.chance(share)))
      for position in closed { map.close(position) }
      owners = parallel.filled_by(points.size, i => model.earliest_owner(sound, points[i], closed))
      for i, point in points {
        if map.label_at(point) != owners[i] {
          place = "({point.x}, {point.y})"
          Log.line("{mess.name}, with {closed.size} closed: the wrong owner at {place}")
          return 1
        }
      }

      for position in closed { map.reopen(position) }
    }
  }

  0
}
