// Large sets of polygons that don't fit, for the forgiving build's benchmark and tests.

import pointmap { Point, Polygon }
import random
import /tests/shapes { at, box, numbered, renumbered }
import ./layouts { Layout, width }
import ./region { Region, country }

// - slips: a country in which one zone in thirty has a corner that's out by about a foot.
// - simplified: a country whose zones have each dropped half of their corners, at random.
// - fan: thin triangles that share a corner, one of which reaches into the next.
// - blanket: a patchwork, all under one polygon that has half of the corners.
// - skewers: a comb with a small box across the tip of each tooth.
// - stack: many copies of one box, with a row of small boxes that only touch each long side.
// - contours: rings inside one another, so that every pair overlaps.
// - drawing: triangles at random, so large that most pairs cross.
pub type Mess = slips | simplified | fan | blanket | skewers | stack | contours | drawing

// Returns polygons that are labelled with their positions. `size` is about how many corners they
// have, or for a drawing, how many crossings. The clashing pairs grow no faster than that.
pub fn Mess.polygons(self, size: Int, edit rng: random.Rng) -> List<Polygon<Int>> {
  match self {
    :slips => slips(size, edit rng)
    :simplified => simplified(size, edit rng)
    :fan => {
      var fan = Layout.fan.polygons(size, edit rng)
      fan[fan.size / 2].outline[2].y += 1
      fan
    }
    :blanket =>
      renumbered(Layout.patchwork.polygons(size / 2, edit rng) + numbered([blanket(size / 2)]))
    :skewers => {
      comb = Layout.comb.polygons(size / 3, edit rng)
      tips = comb[0].outline.filter(corner => corner.x > width / 2)
      boxes = tips.map(tip => box(tip.x - 9, tip.y - 9, tip.x + 9, tip.y + 9))
      renumbered(comb + numbered(boxes))
    }
    :stack => numbered(stack(size.isqrt(), size / 8))
    :contours => numbered(contours(size.isqrt()))
    :drawing => {
      triangles =
        List.filled_by(size.isqrt(), _ => List.filled_by(3, _ => layouts.random_point(edit rng)))
      numbered(triangles)
    }
  }
}

// Returns points to look up.
pub fn Mess.points(self, count: Int, edit rng: random.Rng) -> List<Point> {
  if self is :slips | :simplified { return country.customers(count, edit rng) }
  List.filled_by(count, _ => layouts.random_point(edit rng))
}

// A smaller country has fewer zones, with borders that are just as long.
fn country_of(corners: Int) -> Region {
  zones = country.across * country.across * corners / country.corners
  Region { ..country, across: zones.isqrt(), corners }
}

fn slips(corners: Int, edit rng: random.Rng) -> List<Polygon<Int>> {
  var zones = country_of(corners).numbered_zones(edit rng, 1.5)
  for zone in 0..zones.size by 30 {
    edit corner = zones[zone].outline[rng.below(zones[zone].outline.size)]
    corner = at(corner.x + rng.between(-30, 30), corner.y + rng.between(-30, 30))
  }

  zones
}

fn simplified(corners: Int, edit rng: random.Rng) -> List<Polygon<Int>> {
  var zones = Region { ..country_of(corners), corners: 2 * corners }.numbered_zones(edit rng, 1.5)
  for edit zone in zones { zone.outline.retain(_ => rng.chance(0.5)) }
  zones
}

// Has a ragged fringe along its north side.
fn blanket(corners: Int) -> List<Point> {
  fringe = List.filled_by(corners, i => at(i * (width / corners), width + 1 + i % 2))
  fringe + [at(width, width), at(width, -1), at(-1, -1)]
}

fn stack(copies: Int, row: Int) -> List<List<Point>> {
  (step, south, north) = (width / row, width / 4, 3 * width / 4)
  List.filled(copies, box(0, south, width, north))
    + List.filled_by(row, i => box(i * step, 0, i * step + step / 2, south))
    + List.filled_by(row, i => box(i * step, north, i * step + step / 2, width))
}

fn contours(count: Int) -> List<List<Point>> {
  List.filled_by(count, ring => List.filled_by(count, corner => {
    radius = F64(ring + 1) / F64(count + 1)
    angle = (360.0 * F64(corner) / F64(count)).to_radians()
    at(from_middle(radius * angle.cos()), from_middle(radius * angle.sin()))
  }))
}

fn from_middle(part: F64) -> Int {
  ((1.0 + part) * F64(width / 2)).round().to_int() else panic("it's finite")
}
