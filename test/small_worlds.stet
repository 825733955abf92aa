// Builds a great many tiny layouts, most of which don't fit, to reach the faults that only one of a
// tile's checks can notice. The tiles have to refuse just what the plain sweep does, or building
// would panic, and whatever they accept has to answer like the model.

import parallel
import pointmap { Point, Polygon }
import random
import /src/atlas { Atlas }
import /src/build
import /src/grid { Extent, Grid, cells_across, cells_up }
import /src/ring { Given, Ring }
import /src/sweep
import /tests/model
import /tests/mosaic { random_mosaic }

const worlds = 1_000_000

// One world in this many is a mosaic. Those are slow, but have enough corners for the sweep line to
// skip some, by its random numbers.
const worlds_per_mosaic = 50

// The polygons lie in the square from 0 to `width`, and the grid reaches a little beyond that.
data World { polygons: List<Polygon<Int>>, width: Int, grid: Grid }

fn at(x: Int, y: Int) -> Point { Point { x: i32(x), y: i32(y) } }

fn World.draw(seed: Int) -> World {
  var rng = random.new(seed)
  (span, small) = if seed % worlds_per_mosaic == 0 {
    (model.extent, random_mosaic(edit rng))
  } else {
    span = rng.between(2, 9)
    (span, scribble(span, edit rng))
  }

  zoom = rng.between(1, 13)
  polygons =
    small.map(polygon => model.mapped(polygon, point => at(point.x * zoom, point.y * zoom)))
  width = span * zoom
  extent = Extent.of([
    at(-rng.below(cells_across), -rng.below(cells_up)),
    at(width + rng.below(cells_across), width + rng.below(cells_up)),
  ])
  World { polygons, width, grid: Grid.with_tiles(extent, rng.between(1, 5), rng.between(1, 5)) }
}

// Returns up to three rings whose corners are anywhere from 0 to `span`.
fn scribble(span: Int, edit rng: random.Rng) -> List<Polygon<Int>> {
  var polygons = List<Polygon<Int>>()
  for _ in 0..rng.between(1, 3) {
    corners = List.filled_by(
      if rng.chance(0.6) { 3 } else { rng.between(4, 6) },
      _ => at(rng.between(0, span), rng.between(0, span)),
    )

    if edit polygons.last() is some(polygon) and rng.chance(0.2) {
      polygon.holes.push(corners)
    } else {
      polygons.push(Polygon { label: polygons.size, outline: corners })
    }
  }

  polygons
}

fn World.rings(self) -> List<Ring> {
  var given = List<Given>()
  for polygon in @polygons {
    given.push(Given { polygon: polygon.label, corners: polygon.outline })
    for corners in polygon.holes {
      given.push(Given { polygon: polygon.label, corners, is_hole: true })
    }
  }

  ring.tidy_all(given)
}

fn World.is_built_right(self, edit rng: random.Rng) -> Bool {
  rings = @rings() catch _ { return true }
  map = build.atlas_on(@grid, @polygons.size, rings, edit rng) catch _ {
    return not fit(rings, edit rng)
  }

  fit(rings, edit rng) and @is_answered_by(map, edit rng)
}

fn fit(rings: [Ring], edit rng: random.Rng) -> Bool {
  sweep.check(rings, edit rng) catch _ { return false }
  true
}

fn World.is_answered_by(self, map: Atlas, edit rng: random.Rng) -> Bool {
  for _ in 0..100 {
    point = at(rng.between(-1, @width), rng.between(-1, @width))
    if (map.find(point) else -1) != (model.owner(@polygons, point) else -1) { return false }
  }

  true
}

fn main() -> u8 {
  wrong = parallel.filled_by(worlds, seed => {
    var rng = random.stream(seed, 1)
    not World.draw(seed).is_built_right(edit rng)
  })

  seed = wrong.find(true) else return 0
  world = World.draw(seed)
  Log.line("{wrong.count(is_wrong => is_wrong)} worlds are wrong. The first has the seed {seed}:")
  Log.line(
    "{world.polygons}, with tiles at x = {world.grid.x.starts} and y = {world.grid.y.starts}"
  )
  1
}
