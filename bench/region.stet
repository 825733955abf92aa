// Made-up delivery zones and customers, in degrees times 10^7.

import pointmap { Point, Polygon }
import random

// A square of `across` by `across` zones, whose south-west corner is at `origin`.
pub data Region { origin: Point, width: F64, across: Int, corners: Int }

pub const country = Region {
  origin: Point { x: -40_000_000, y: 420_000_000 },
  width: 1e8,
  across: 55,
  corners: 2_000_000,
}

pub const city = Region {
  origin: Point { x: 21_000_000, y: 487_000_000 },
  width: 3e6,
  across: 14,
  corners: 20_000,
}

type Place = (F64, F64)

// Neighbours share wiggly borders, and one zone in twenty has a hole. A border's edges go sideways
// by up to `roughness` times as far as they go along it.
pub fn Region.zones(self, edit rng: random.Rng, roughness: F64 = 1.5) -> List<Polygon<Text>> {
  row = @across + 1
  side = @width / F64(@across)
  edges = @corners / (4 * @across * @across)
  nodes = List.filled_by(
    row * row,
    i => (
      side * (F64(i % row) + 0.15 * signed(edit rng)),
      side * (F64(i / row) + 0.15 * signed(edit rng)),
    ),
  )

  // Each node has a border to its east and one to its north. Those that leave the square go unused.
  eastward =
    List.filled_by(row * row - 1, i => @border(nodes[i], nodes[i + 1], edges, roughness, edit rng))

  northward = List.filled_by(
    row * @across,
    i => @border(nodes[i], nodes[i + row], edges, roughness, edit rng),
  )

  List.filled_by(@across * @across, number => {
    node = number / @across * row + number % @across
    var outline = List<Point>()
    outline.reserve_exact(4 * edges)
    outline.extend(eastward[node][..edges])
    outline.extend(northward[node + 1][..edges])
    outline.extend(eastward[node + row][1..].reversed())
    outline.extend(northward[node][1..].reversed())

    var zone = Polygon<Text> { label: "zone {number}", outline }
    if number % 20 == 0 {
      centre = (side * (F64(number % @across) + 0.5), side * (F64(number / @across) + 0.5))
      zone.holes.push(@lake(centre, 0.12 * side, edges, edit rng))
    }

    zone
  })
}

// The same, but each is labelled with its position, as the tests' model wants.
pub fn Region.numbered_zones(self, edit rng: random.Rng, roughness: F64) -> List<Polygon<Int>> {
  zones = @zones(edit rng, roughness)
  List.filled_by(zones.size, label => Polygon<Int> {
    label,
    outline: zones[label].outline,
    holes: zones[label].holes,
  })
}

// Four customers in five live round one of 200 towns, and the rest live anywhere.
pub fn Region.customers(self, count: Int, edit rng: random.Rng) -> List<Point> {
  towns = List.filled_by(200, _ => (@width * rng.float(), @width * rng.float()))
  List.filled_by(count, _ => {
    if rng.chance(0.2) { return @point((@width * rng.float(), @width * rng.float())) }
    (x, y) = towns[rng.below(towns.size)]
    @point((x + 0.008 * @width * rng.normal(), y + 0.008 * @width * rng.normal()))
  })
}

// Wanders to either side of a straight line. It stays close near the ends, so borders can't cross.
fn Region.border(
  self,
  from: Place,
  to: Place,
  edges: Int,
  roughness: F64,
  edit rng: random.Rng,
) -> List<Point> {
  (dx, dy) = (to.0 - from.0, to.1 - from.1)
  var corners: List<Point> = [@point(from)], aside = 0.0
  for i in 1..edges {
    along = F64(i) / F64(edges)
    room = min(0.12, 0.4 * min(along, 1.0 - along))
    aside = (aside + roughness * signed(edit rng) / F64(edges)).clamp(-room, room)
    corners.push(@point((from.0 + along * dx - aside * dy, from.1 + along * dy + aside * dx)))
  }

  corners.push(@point(to))
  corners
}

fn Region.lake(self, centre: Place, radius: F64, edges: Int, edit rng: random.Rng) -> List<Point> {
  List.filled_by(edges, i => {
    angle = (360.0 * F64(i) / F64(edges)).to_radians()
    reach = radius * (1.0 + 0.05 * signed(edit rng))
    @point((centre.0 + reach * angle.cos(), centre.1 + reach * angle.sin()))
  })
}

fn Region.point(self, place: Place) -> Point {
  Point { x: rounded(F64(@origin.x) + place.0), y: rounded(F64(@origin.y) + place.1) }
}

fn rounded(coordinate: F64) -> i32 { i32(coordinate.round().to_int() else panic("it's finite")) }

fn signed(edit rng: random.Rng) -> F64 { 2.0 * rng.float() - 1.0 }
