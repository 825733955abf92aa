// Turns polygons into rings, for the tests of the steps that lie behind the public calls.

import pointmap { Polygon }
import random
import /src/blame_sweep
import /src/ring { Given, Ring }

pub fn rings_of(polygons: [Polygon<Int>]) -> List<Ring> {
  var given = List<Given>()
  for position, polygon in polygons {
    given.push(Given { polygon: position, corners: polygon.outline })
    for corners in polygon.holes {
      given.push(Given { polygon: position, corners, is_hole: true })
    }
  }

  ring.tidy_all(given)
}

pub fn fit_in_blame_sweep(rings: [Ring], edit rng: random.Rng) -> Bool {
  blame_sweep.check(rings, edit rng) catch _ { return false }
  true
}
