// Compares the package with the model, on a grid so small that shared edges, corners that touch
// edges, and points in line are all common.

import pointmap { Fault, NoSuchPolygon, Point, PointMap, Polygon, Refusal }
import random
import ./crowded { fits, random_layout, random_polygon, random_ring, stretched, stretched_polygon }
import ./maps { forgiving_map_of, map_of, refusal_of }
import ./model { extent }
import ./mosaic { random_mosaic }
import ./near
import ./shapes { at, box, nearest_in_range, numbered, renumbered }

fn is_deserved(refusal: Refusal, polygons: [Polygon<Int>]) -> Bool {
  blames_rightly(refusal, polygons)
    and (near.is_a_crossing(refusal, polygons) or near.is_a_faulty_corner(refusal, polygons))
}

fn upside_down(point: Point) -> Point { at(point.x, extent - point.y) }

// The refusal is of the polygons once they were stretched, which also turns them upside down.
fn is_deserved_when_stretched(refusal: Refusal, polygons: [Polygon<Int>]) -> Bool {
  corners = polygons.flat_map(polygon => model.rings(polygon).join([]))
  corner = corners.first_where(corner => refusal.near == stretched(corner))
  shrunk = Refusal { ..refusal, near: corner.map(upside_down) }
  blames_rightly(refusal, polygons)
    and (near.is_a_crossing(refusal, polygons.map(stretched_polygon))
      or near.is_a_faulty_corner(
        shrunk,
        polygons.map(polygon => model.mapped(polygon, upside_down)),
      ))
}

// A polygon that's broken in itself is blamed alone, since no change to another would mend it.
fn blames_rightly(refusal: Refusal, polygons: [Polygon<Int>]) -> Bool {
  blamed = refusal.polygons.map(position => polygons[position])
  match blamed {
    [one] => match refusal.fault {
      :too_few_corners => model.has_too_few_corners(one)
      :not_simple => not model.has_simple_rings(one)
      :misplaced_hole => model.has_simple_rings(one) and model.has_misplaced_hole(one)
      else => false
    }
    [a, b] if a.label < b.label and blamed.all(model.is_valid) => match refusal.fault {
      :edges_cross => model.edges_cross(a, b)
      :interiors_overlap => model.clash(a, b)
      else => false
    }
    else => false
  }
}

fn expect_owners(polygons: [Polygon<Int>], edit rng: random.Rng) {
  maps = List.filled_by(3, _ => map_of(polygons, rng.next()))
  for x in -1..=extent + 1 {
    for y in -1..=extent + 1 {
      expected = model.owner(polygons, at(x, y))
      for map in maps { expect map.label_at(at(x, y)) == expected }
    }
  }
}

test "every point has the model's owner, whatever the shuffle" (seed: u64) {
  var rng = random.new(seed)
  polygons = random_layout(edit rng)
  expect_owners(polygons, edit rng)
}

// Returns a point that's on or beside one of the stretched grid's.
fn random_stretched_point(edit rng: random.Rng) -> Point {
  centre = stretched(at(rng.between(0, extent), rng.between(0, extent)))
  nearest_in_range(centre.x + rng.between(-1, 1), centre.y + rng.between(-1, 1))
}

test "so do points on and beside borders that span the coordinate range" (seed: u64) {
  var rng = random.new(seed)
  polygons = random_layout(edit rng).map(stretched_polygon)

  map = map_of(polygons, seed)
  for _ in 0..300 {
    point = random_stretched_point(edit rng)
    expect map.label_at(point) == model.owner(polygons, point)
  }
}

test "one more polygon is refused just when it doesn't fit, and is to blame" (seed: u64) {
  var rng = random.new(seed)
  layout = random_layout(edit rng)
  for _ in 0..20 {
    added = random_polygon(layout.size, edit rng)
    polygons = layout + [added]
    small = refusal_of(polygons, rng.next())
    large = refusal_of(polygons.map(stretched_polygon), rng.next())
    expect (small is none) == fits(layout, added) and (large is none) == (small is none)
    if small is some(refusal) {
      expect is_deserved(refusal, polygons) and refusal.polygons.has(added.label)
    }

    if large is some(refusal) {
      expect is_deserved_when_stretched(refusal, polygons) and refusal.polygons.has(added.label)
    }
  }
}

test "among many faults, a real one is named, and the shuffle doesn't change which" (seed: u64) {
  var rng = random.new(seed)
  var polygons = List<Polygon<Int>>(), is_sound = true
  while polygons.size < 8 {
    added = random_polygon(polygons.size, edit rng)
    if model.has_too_few_corners(added) { continue }  // That would hide every other fault.
    is_sound = is_sound and fits(polygons, added)
    polygons.push(added)

    outcome = refusal_of(polygons, rng.next())
    expect (outcome is none) == is_sound and outcome == refusal_of(polygons, rng.next())
    if outcome is some(refusal) { expect is_deserved(refusal, polygons) }
  }
}

test "holes are accepted just when they're in place, and other polygons can use them" (seed: u64) {
  var rng = random.new(seed)
  var polygons = numbered([box(0, 0, extent, extent)])
  for _ in 0..40 {
    var changed = copy polygons
    ring = random_ring(edit rng)
    is_hole = rng.chance(0.6)
    if is_hole {
      changed[0].holes.push(ring)
    } else {
      changed.push(Polygon { label: changed.size, outline: ring })
    }

    outcome = refusal_of(changed, rng.next())
    expect (outcome is none)
      == if is_hole { model.is_valid(changed[0]) } else { fits(polygons, changed[polygons.size]) }
    if outcome is some(refusal) { expect is_deserved(refusal, changed) } else { polygons = changed }
  }

  expect_owners(polygons, edit rng)
}

test "a mosaic, whose rings touch at many points, is refused just when it doesn't fit" (seed: u64) {
  var rng = random.new(seed)
  polygons = random_mosaic(edit rng)
  outcome = refusal_of(polygons, rng.next())
  expect (outcome is none) == model.all_fit(polygons)
  if outcome is some(refusal) {
    expect is_deserved(refusal, polygons)
  } else {
    expect_owners(polygons, edit rng)
  }
}

// Returns scribbles, or two mosaics on top of each other, and perhaps a copy of one polygon.
fn random_pile(edit rng: random.Rng) -> List<Polygon<Int>> {
  var pile = if rng.chance(0.3) {
    random_mosaic(edit rng) + random_mosaic(edit rng)
  } else {
    List.filled_by(rng.below(12), _ => random_polygon(0, edit rng))
  }

  if rng.chance(0.5) and not pile.is_empty() { pile.push(pile[rng.below(pile.size)]) }
  rng.shuffle(edit pile)
  renumbered(pile)
}

// A broken polygon's entry is its refusal, but for its position. A pair's is the model's.
fn expect_report(report: [Refusal], polygons: [Polygon<Int>], move: fn(Point) -> Point) {
  is_sound = polygons.map(model.is_valid)
  var expected = List<(List<Size>, Fault)>()
  for a, polygon in polygons {
    if not is_sound[a] {
      alone = refusal_of([model.mapped(polygon, move)], 1) else panic("it's broken")
      expect report.has(Refusal { ..alone, polygons: [a] })
      expected.push(([a], alone.fault))
      continue
    }

    for b in a + 1..polygons.size {
      if is_sound[b] and model.fault_between(polygon, polygons[b]) is some(fault) {
        expected.push(([a, b], fault))
      }
    }
  }

  expect report.map(entry => (entry.polygons, entry.fault)) == expected
}

test "a report has each fault once, in order, where it shows, whatever the shuffle" (seed: u64) {
  var rng = random.new(seed)
  polygons = random_pile(edit rng)
  (_, report) = forgiving_map_of(polygons, rng.next())
  expect_report(report, polygons, point => point)
  expect report.all(entry => is_deserved(entry, polygons))
  expect report == forgiving_map_of(polygons, rng.next()).1
  expect report.is_empty() == (refusal_of(polygons, rng.next()) is none)
}

test "a forgiving map gives every point to the earliest sound polygon that has it" (seed: u64) {
  var rng = random.new(seed)
  polygons = random_pile(edit rng)
  sound = polygons.filter(model.is_valid)
  maps = List.filled_by(3, _ => forgiving_map_of(polygons, rng.next()).0)
  for x in -1..=extent + 1 {
    for y in -1..=extent + 1 {
      expected = model.earliest_owner(sound, at(x, y))
      for map in maps { expect map.label_at(at(x, y)) == expected }
    }
  }
}

test "both hold for a pile that spans the coordinate range" (seed: u64) {
  var rng = random.new(seed)
  polygons = random_pile(edit rng)
  (map, report) = forgiving_map_of(polygons.map(stretched_polygon), rng.next())
  expect_report(report, polygons, stretched)
  expect report.all(entry => is_deserved_when_stretched(entry, polygons))

  sound = polygons.filter(model.is_valid).map(stretched_polygon)
  for _ in 0..300 {
    point = random_stretched_point(edit rng)
    expect map.label_at(point) == model.earliest_owner(sound, point)
  }
}

// Closes or reopens a random position, in the map and in the model's set. It may be just out of
// range.
fn take_step(edit map: PointMap<Int>, edit closed: Set<Int>, count: Size, edit rng: random.Rng) {
  position = rng.between(-1, count)
  if not 0 <= position < count {
    expect map.close(position) fails NoSuchPolygon { .. }
    expect map.reopen(position) fails NoSuchPolygon { .. }
    expect map.is_closed(position) fails NoSuchPolygon { .. }
  } else if rng.chance(0.6) {
    map.close(position)
    closed.add(position)
  } else {
    map.reopen(position)
    _ = closed.swap_remove(position)
  }
}

fn expect_closings(take map: PointMap<Int>, polygons: [Polygon<Int>], edit rng: random.Rng) {
  (built, sound, side) = (copy map, polygons.filter(model.is_valid), extent + 3)
  grid = List.filled_by(side * side, i => at(i % side - 1, i / side - 1))

  var closed = Set<Int>()
  for _ in 0..20 {
    take_step(edit map, edit closed, polygons.size, edit rng)
    for position in 0..polygons.size { expect map.is_closed(position) == closed.has(position) }
    for point in grid {
      expected = model.earliest_owner(sound, point, closed)
      expect map.label_at(point) == expected
      expect map.position_at(point).map(position => Int(position)) == expected
    }
  }

  for position in closed { map.reopen(position) }
  for point in grid { expect map.position_at(point) == built.position_at(point) }
}

test "after any closings and reopenings, every point has the model's answer" (seed: u64) {
  var rng = random.new(seed)
  polygons = random_layout(edit rng)
  expect_closings(map_of(polygons, rng.next()), polygons, edit rng)
}

test "so it does in a forgiving map, where polygons overlap or are broken" (seed: u64) {
  var rng = random.new(seed)
  polygons = random_pile(edit rng)
  expect_closings(forgiving_map_of(polygons, rng.next()).0, polygons, edit rng)
}
