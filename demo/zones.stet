import pointmap { Point, PointMap, Polygon }
import random

fn ring(pairs: [(i32, i32)]) -> List<Point> { pairs.map(((x, y)) => Point { x, y }) }

fn show(map: PointMap<Text>, x: i32, y: i32) {
  Console.print("({x}, {y}) is in {map.label_at(Point { x, y }) else "no zone"}")
}

fn main() {
  var rng = random.new(Random.bytes(8).load_le64(0))
  var zones: List<Polygon<Text>> = [
    Polygon { label: "West", outline: ring([(0, 0), (10, 0), (10, 10), (0, 10)]) },
    Polygon { label: "East", outline: ring([(10, 0), (20, 5), (10, 10)]) },
  ]

  // Build a map, and look up some points. The second is on the border between the zones.
  map = PointMap<Text>.new(zones, edit rng)
  show(map, 3, 4)
  show(map, 10, 5)
  show(map, 30, 5)

  // This zone overlaps both of the others, so `new` refuses the list.
  zones.push(Polygon { label: "Fallback", outline: ring([(0, 0), (40, 0), (40, 10), (0, 10)]) })
  _ = PointMap<Text>.new(zones, edit rng) catch refusal { Console.print("Refused: {refusal}") }

  // The forgiving build accepts it, and reports every fault.
  var (forgiving, report) = PointMap<Text>.new_forgiving(zones, edit rng)
  for entry in report { Console.print("Reported: {entry}") }

  // The earliest zone wins, until it's closed.
  show(forgiving, 12, 5)
  forgiving.close(1)
  show(forgiving, 12, 5)
}
