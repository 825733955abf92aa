import random
import /bench/messes { Mess }
import ./maps { forgiving_map_of, is_refused, names_in, refusals_alone_and_in_pairs }
import ./model
import ./near
import ./shapes { at }
import ./touches { Facing, Touches }

test "a large mess agrees with the model, and its report with what's refused" {
  var rng = random.new(1)
  mess = each(Mess.all)
  polygons = mess.polygons(6_000, edit rng)
  (map, report) = forgiving_map_of(polygons, rng.next())
  sound = polygons.filter(polygon => not is_refused([polygon]))
  expect report.count(entry => entry.polygons.size == 1) == polygons.size - sound.size

  named = Set.of(names_in(report))
  for one in rng.sample(sound, 2) {
    for other in sound.filter(other => other.label != one.label) {
      pair: List<Size> = [min(one.label, other.label), max(one.label, other.label)]
      expect named.has(pair) == is_refused([one, other])
    }
  }

  entries = rng.sample(report, min(report.size, 50))
  for entry in entries {
    expect is_refused(entry.polygons.map(position => polygons[position]))
    if entry.fault == :edges_cross { expect near.is_a_crossing(entry, polygons) }
  }

  corners = rng.sample(polygons.flat_map(polygon => polygon.outline), 100)
  for place in corners + entries.filter_map(entry => entry.near) + mess.points(100, edit rng) {
    for point in [place, at(place.x + rng.between(-1, 1), place.y + rng.between(-1, 1))] {
      expect map.label_at(point) == model.earliest_owner(sound, point)
    }
  }
}

test "polygons that touch at many places are reported just when they're refused together" {
  polygons = each(Touches.all).polygons(100, Facing(each(0..touches.facings)))
  expected = names_in(refusals_alone_and_in_pairs(polygons, 1, (_, _) => true))
  expect expected.all(names => names.size == 2)
  expect names_in(forgiving_map_of(polygons).1) == expected
}
