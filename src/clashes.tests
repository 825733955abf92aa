import pointmap { Polygon }
import /tests/crowded { random_polygon }
import /tests/model
import /tests/mosaic { random_mosaic }
import /tests/near
import /tests/rings { rings_of }
import /tests/shapes { at, box, numbered, points }

fn clashes_of(polygons: [Polygon<Int>], patience: Patience = usual_patience) -> List<Refusal> {
  var rng = random.new(1)
  find(polygons.size, rings_of(polygons), edit rng, patience).sorted_by(clash => clash.polygons)
}

fn faults_either_way(pair: [Polygon<Int>]) -> List<Fault> {
  expect pair.all(model.is_valid)
  faults = clashes_of(pair).map(clash => clash.fault)
  expect faults == clashes_of(pair.reversed()).map(clash => clash.fault)
  faults
}

test "borders that cross only at corners are an overlap" {
  dart = points([(0, 12), (6, 9), (9, 3), (12, 9), (18, 12)])
  expect faults_either_way(numbered([box(3, 0, 15, 9), dart])) == [:interiors_overlap]
}

test "a polygon overlaps a piece of another that a hole cuts off" {
  diamond = points([(0, 6), (6, 0), (12, 6), (6, 12)])
  var pair = numbered([box(0, 0, 12, 12), diamond])
  pair[0].holes.push(diamond)
  expect faults_either_way(pair) == []

  far = each(12, 18)
  pair[1].outline = points([(12, 6), (far, far), (6, 12)])
  expect faults_either_way(pair) == [:interiors_overlap]
}

test "a crossing outranks an overlap that shows before it" {
  expect clashes_of(numbered([box(0, 0, 10, 10), box(2, 2, 12, 4)]))
    == [Refusal { fault: :edges_cross, polygons: [0, 1], near: at(10, 2) }]
}

test "the pairs and their faults are the model's" (seed: u64) {
  var rng = random.new(seed)
  polygons = List.filled_by(20, label => random_polygon(label, edit rng)).filter(model.is_valid)
  var expected = List<(List<Size>, Fault)>()
  for a in 0..polygons.size {
    for b in a + 1..polygons.size {
      if model.fault_between(polygons[a], polygons[b]) is some(fault) {
        expected.push(([a, b], fault))
      }
    }
  }

  expect clashes_of(polygons).map(clash => (clash.polygons, clash.fault)) == expected
}

test "edges that cross at a corner are found, though that corner only touches them" {
  upper = points([(0, 0), (12, 12), (0, 12)])
  lower = points([(0, 12), (0, 0), (12, 0)])
  expect clashes_of(numbered([upper, lower, points([(6, 6), (12, 4), (12, 8)])]))
    == [Refusal { fault: :edges_cross, polygons: [0, 1], near: at(6, 6) }]

  // Here the third polygon's edges lie between the two until they cross.
  north = points([(0, 12), (12, 0), (12, 12)])
  south = points([(0, 0), (12, 0), (12, 12)])
  expect clashes_of(numbered([north, south, points([(6, 6), (0, 4), (0, 8)])]))
    == [Refusal { fault: :edges_cross, polygons: [0, 1], near: at(6, 6) }]
}

// Copies and boxes on a small grid make piles, which mosaics touch with their corners and holes.
fn polygons_with_piles(edit rng: random.Rng) -> List<Polygon<Int>> {
  var polygons = List.filled_by(rng.below(20), _ => random_polygon(0, edit rng))
  polygons.append(random_mosaic(edit rng) + random_mosaic(edit rng))
  polygons.retain(model.is_valid)
  for _ in 0..rng.below(polygons.size + 1) { polygons.push(polygons[rng.below(polygons.size)]) }
  rng.shuffle(edit polygons)
  polygons
}

test "bundling edges changes nothing, except which of a pair's crossings is named" (seed: u64) {
  var rng = random.new(seed)
  polygons = polygons_with_piles(edit rng)
  apart = clashes_of(polygons)

  // With the least patience, every stop bundles its edges. With none, only some do.
  bundled = clashes_of(polygons, Patience { steps: each(Int.min_value(), 0) })
  expect bundled.size == apart.size
  for at, clash in bundled {
    expect clash.polygons == apart[at].polygons and clash.fault == apart[at].fault
    expect clash.near?.x == apart[at].near?.x
    expect clash == apart[at]
      or (clash.fault == :edges_cross and near.is_a_crossing(clash, polygons))
  }
}
