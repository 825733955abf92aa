// Weeds out the polygons that would be refused alone, and gives each the refusal that it would get.
// The rings have to be in order of their polygons, and the refusals are too.

import parallel
import random
import ./batches
import ./blame_sweep
import ./refusal { Refusal }
import ./ring { Given, Ring }

// Fewer corners than this aren't worth a thread of their own.
const least_batch = 1_000

// Tidies the rings, and leaves out each polygon that has one with too few corners.
pub fn tidy(take given: List<Given>) -> (List<Ring>, List<Refusal>) {
  var (rings, refusals) = ring.tidy_each(given)
  refusals.dedup_by(refused => refused.polygons[0])
  remove_blamed(edit rings, refusals)
  (rings, refusals)
}

// Removes each polygon that isn't simple, or has a misplaced hole. The seed only affects speed.
pub fn remove_tangled(edit rings: List<Ring>, seed: u64) -> List<Refusal> {
  polygons = rings.chunks_by(one => one.polygon)
  bounds = batches.bounds(polygons, least_batch, polygon => polygon.sum(one => one.corners.size))
  by_batch = parallel.filled_by(bounds.size - 1, batch => {
    var rng = random.stream(seed, batch), refusals = List<Refusal>()
    for polygon in polygons[bounds[batch]..bounds[batch + 1]] {
      blame_sweep.check(polygon, edit rng) catch refused { refusals.push(refused) }
    }

    refusals
  })

  refusals = by_batch.join([])
  remove_blamed(edit rings, refusals)
  refusals
}

fn remove_blamed(edit rings: List<Ring>, refusals: [Refusal]) {
  blamed = Set.of(refusals.map(refused => refused.polygons[0]))
  rings.retain(one => not blamed.has(one.polygon))
}
