// A polygon's outline or one of its holes, in the form that the sweeps need.

import parallel
import ./batches
import ./geometry { Point, has_no_repeats, turn }
import ./grid { Extent }
import ./refusal { Refusal }

// If the ring is simple, its polygon is to the left of each edge.
pub type Ring {
  pub readonly polygon: Size,
  pub readonly corners: List<Point>,
  pub readonly extent: Extent,
} where corners.size >= 3
  claim every corner in @corners { @extent.has(corner) }
  claim has_no_repeats(@corners) and @corners[0] != @corners[@corners.size - 1]

// A ring as the caller gave it. Its corners can run either way round, and may repeat.
pub data Given { polygon: Size, corners: List<Point>, is_hole: Bool = false }

// Tidying fewer corners than this takes less time than waking a thread.
const least_batch = 50_000

// Tidies the rings in their own memory. It fails with the first that has too few corners.
pub fn tidy_all(take given: List<Given>) -> List<Ring> fails Refusal {
  (rings, refusals) = tidy_each(given)
  if refusals.first() is some(refused) { fail refused }
  rings
}

// Returns the rings that have enough corners, and a refusal for each of the others, both in order.
pub fn tidy_each(take given: List<Given>) -> (List<Ring>, List<Refusal>) {
  bounds = batches.bounds(given, least_batch, ring => ring.corners.size)

  // allow(slow-guard): there are only a few bounds to check.
  tidied = parallel.map_parts(edit given, bounds, (_, edit batch) => {
    var rings = List<Ring>(), refusals = List<Refusal>()
    for edit ring in batch {
      rings.push(Ring.of(ring.polygon, ring.corners.take(), ring.is_hole)) catch refused {
        refusals.push(refused)
      }
    }

    (rings, refusals)
  })

  var rings = List<Ring>(), refusals = List<Refusal>()
  for (tidy, refused) in take tidied {
    rings.append(tidy)
    refusals.append(refused)
  }

  (rings, refusals)
}

pub fn Ring.outline(polygon: Size, take corners: List<Point>) -> Ring fails Refusal {
  Ring.of(polygon, corners, is_hole: false)
}

// A hole runs clockwise, since its polygon is outside it.
fn Ring.of(polygon: Size, take corners: List<Point>, is_hole: Bool) -> Ring fails Refusal {
  claim terminates

  // Tidying neither loses a corner nor makes one up.
  claim if succeeds {
    result.polygon == polygon
      and (every corner in old corners { result.corners.has(corner) })
      and every corner in result.corners { (old corners).has(corner) }
  }

  if has_repeats(corners) { corners.dedup() }
  if corners.size > 1 and corners.first() == corners.last() { _ = corners.pop() }
  if corners.size < 3 {
    fail Refusal { fault: :too_few_corners, polygons: [polygon], near: corners.first() }
  }

  if runs_anticlockwise(corners) == is_hole { corners.reverse() }
  Ring { polygon, extent: Extent.of(corners), corners }
}

pub fn Ring.renumber(edit self, polygon: Size) { @polygon = polygon }

simd fn has_repeats(corners: [Point]) -> Bool {
  claim result or has_no_repeats(corners)

  var repeats: u64 = 0
  for at in 1..corners.size { repeats |= u64(corners[at - 1].rank() == corners[at].rank()) }

  repeats != 0
}

// A simple ring is convex at its least corner, so the turn there says which way it runs.
fn runs_anticlockwise(corners: [Point]) -> Bool {
  at = find_least(corners)
  (previous, next) = neighbours(corners, at)
  turn(previous, corners[at], next) > 0
}

// Vectors can find the least rank and then look for it sooner than one loop could do both.
simd fn find_least(corners: [Point]) -> Size {
  var least = Int.max_value()
  for corner in corners { least = min(least, corner.rank()) }
  for at, corner in corners {
    if corner.rank() == least { return at }
  }

  panic("a ring has corners")
}

// Returns the corners before and after one.
fn neighbours(corners: [Point], at: Size) -> (Point, Point) {
  (corners[(at + corners.size - 1) % corners.size], corners[(at + 1) % corners.size])
}

// `ring` is its ring's position in a list of them.
pub data Corner { at: Point, previous: Point, next: Point, ring: Size }

// Returns every corner in the order that a sweep from west to east meets them.
pub fn sorted_corners(rings: [Ring]) -> List<Corner> {
  var corners = List<Corner>()
  for number, each_ring in rings {
    for index, at in each_ring.corners {
      (previous, next) = neighbours(each_ring.corners, index)
      corners.push(Corner { at, previous, next, ring: number })
    }
  }

  corners.sort_by_int(corner => corner.at.rank())
  corners
}
