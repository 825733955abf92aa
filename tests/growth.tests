// What the tests of costs share. They count steps and nodes, since times vary by machine.

import random
import /bench/layouts { Layout }
import /src/ring { Ring }
import /src/subdivision { Subdivision }
import /src/sweep

pub const shuffles = 4

// Returns a layout's borders. They're in the sweep's order, which is a bad one to add them in.
pub fn plane_of(layout: Layout, corners: Int, edit rng: random.Rng) -> Subdivision {
  polygons = layout.polygons(corners, edit rng)
  var rings = List<Ring>()
  for position, polygon in polygons { rings.push(Ring.outline(position, polygon.outline)) }
  plane = sweep.subdivide(polygons.size, rings, edit rng)

  // Cutting edges at the corners that touch them adds at most one border for each corner.
  expect plane.borders.size <= 2 * rings.sum(ring => ring.corners.size)
  plane
}
