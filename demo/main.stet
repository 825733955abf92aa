// A delivery service looks up its customers' zones. It draws its map, and then tries to add a zone
// that doesn't fit.

import pointmap { Point, PointMap, Polygon }
import random

data Zone { name: Text, mark: Char, fee: Int }

fn ring(pairs: [(i32, i32)]) -> List<Point> { pairs.map(((x, y)) => Point { x, y }) }

fn zones() -> List<Polygon<Zone>> {
  old_town = ring([(6, 4), (14, 3), (16, 7), (8, 8)])
  [
    Polygon {
      label: Zone { name: "West", mark: '.', fee: 4 },
      outline: ring([(0, 0), (20, 0), (26, 12), (0, 12)]),
      holes: [old_town],
    },
    Polygon { label: Zone { name: "Old Town", mark: '#', fee: 6 }, outline: old_town },
    Polygon {
      label: Zone { name: "Docks", mark: '~', fee: 5 },
      outline: ring([(20, 0), (40, 0), (40, 6), (23, 6)]),
    },
    Polygon {
      label: Zone { name: "Hills", mark: '^', fee: 9 },
      outline: ring([(23, 6), (40, 6), (32, 12), (26, 12)]),
    },
  ]
}

fn draw(map: PointMap<Zone>) {
  for y in reverse 0..12 {
    var row = ""
    for x in 0..40 {
      row.push_char(map.label_at(Point { x: i32(x), y: i32(y) })?.mark else ' ')
    }

    Console.print(row.trim_end())
  }
}

fn main() {
  var rng = random.new(Random.bytes(8).load_le64(0))
  map = PointMap<Zone>.new(zones(), edit rng)
  draw(map)

  // The second customer is on the corner where three zones meet.
  for customer in ring([(10, 5), (23, 6), (39, 11)]) {
    answer = if map.label_at(customer) is some(zone) {
      "{zone.name}, ${zone.fee}"
    } else {
      "no delivery"
    }

    Console.print("({customer.x}, {customer.y}): {answer}")
  }

  airport = Polygon {
    label: Zone { name: "Airport", mark: '+', fee: 12 },
    outline: ring([(34, 8), (44, 8), (44, 12)]),
  }

  proposed = zones() + [airport]
  _ = PointMap<Zone>.new(proposed, edit rng) catch refusal {
    names = refusal.polygons.map(position => proposed[position].label.name)
    Console.print("Can't have both {names.join(" and ")}: {refusal}")
  }
}
