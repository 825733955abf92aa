// Builds maps for the tests, through the public calls, and without using up the polygons.

import parallel
import pointmap { PointMap, Polygon, Refusal }
import random

pub fn map_of(polygons: [Polygon<Int>], seed: u64 = 1) -> PointMap<Int> {
  var rng = random.new(seed)
  PointMap<Int>.new(copy polygons, edit rng)
}

pub fn forgiving_map_of<Label: Owned + Copy>(
  polygons: [Polygon<Label>],
  seed: u64 = 1,
) -> (PointMap<Label>, List<Refusal>) {
  var rng = random.new(seed)
  PointMap<Label>.new_forgiving(copy polygons, edit rng)
}

pub fn refusal_of(polygons: [Polygon<Int>], seed: u64 = 1) -> Refusal? {
  _ = map_of(polygons, seed) catch refusal { return refusal }
  none
}

pub fn is_refused(polygons: [Polygon<Int>]) -> Bool { refusal_of(polygons) is not none }

// Returns the refusals that say whom a report should name, in its order. It asks the strict build
// about each polygon alone, and then about each pair of sound ones that `may_clash`.
pub fn refusals_alone_and_in_pairs(
  polygons: [Polygon<Int>],
  seed: u64,
  may_clash: pure fn(Int, Int) -> Bool,
) -> List<Refusal> {
  alone = parallel.filled_by(polygons.size, a => refusal_of([polygons[a]], seed))
  by_first = parallel.filled_by(polygons.size, a => {
    if alone[a] is some(refusal) { return [Refusal { ..refusal, polygons: [a] }].list() }

    var refusals = List<Refusal>()
    for b in a + 1..polygons.size {
      if alone[b] is not none or not may_clash(a, b) { continue }
      refusal = refusal_of([polygons[a], polygons[b]], seed) else continue
      refusals.push(Refusal { ..refusal, polygons: [a, b] })
    }

    refusals
  })

  by_first.join([])
}

pub fn names_in(report: [Refusal]) -> List<List<Size>> { report.map(entry => entry.polygons) }
