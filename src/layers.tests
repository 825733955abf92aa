import /tests/rings { rings_of }
import /tests/shapes { at, box, numbered }
import ./clashes

fn layers_of(outlines: [List<Point>]) -> Layers {
  var rng = random.new(1)
  rings = rings_of(numbered(outlines))
  found = clashes.find(outlines.size, rings, edit rng)
  Layers.of(outlines.size, rings, found, edit rng)
}

test "the earliest polygon wins, even from a higher layer" {
  map = layers_of([box(0, 0, 4, 4), box(3, 0, 7, 4), box(6, 0, 10, 4)])
  expect map.overlays.map(overlay => overlay.positions) == [[1]]
  all_open = List.filled(map.base.search.polygon_count, false)
  expect [0, 3, 4, 6, 7, 10].map(x => map.find(at(x, 1), all_open) else -1) == [0, 0, 1, 1, 2, -1]
}

test "a small pile's overlays take no room for the other polygons" {
  row = List.filled_by(1_000, x => box(x, 0, x + 1, 1))
  map = layers_of(row + List.filled(10, box(0, 5, 9, 9)))
  expect map.overlays.size == 9 and map.overlays.all(overlay => overlay.atlas.cells.size == 3)
}
