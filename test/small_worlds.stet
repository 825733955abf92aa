// Builds a great many tiny layouts, most of which don't fit, to reach the faults that only one of a
// tile's checks can notice. The tiles have to refuse just what the sweep for blame does, or
// building would panic, and whatever they accept has to answer like the model.

import parallel
import pointmap { Polygon }
import random
import /src/atlas { Atlas }
import /src/build
import /src/grid { Extent, Grid, cells_across, cells_up }
import /tests/model
import /tests/mosaic { random_mosaic }
import /tests/rings { fit_in_blame_sweep, rings_of }
import /tests/shapes { at, low, nearest_in_range }

const worlds = 1_000_000

// One world in this many is a mosaic. Those are slow, but have enough corners for the sweep line to
// skip some, by its random numbers.
const worlds_per_mosaic = 50

// One in this many is spread over much of the coordinate range.
const worlds_per_giant = 7

data World { polygons: List<Polygon<Int>>, grid: Grid }

fn World.draw(seed: Int) -> World {
  var rng = random.new(seed)
  (span, small) = if seed % worlds_per_mosaic == 0 {
    (model.extent, random_mosaic(edit rng))
  } else {
    span = rng.between(2, 9)
    (span, scribble(span, edit rng))
  }

  // A giant's corners may be a unit out, so that its edges only just meet or miss.
  is_giant = seed % worlds_per_giant == 0
  [across, up] = [0, 1].map(_ => {
    if is_giant {
      max(1, ((1 << 32) / span) >> (rng.below(2) * rng.below(32)))
    } else {
      rng.between(1, 13)
    }
  }) else panic("there are two axes")

  (origin, slip) = if is_giant { (low, rng.below(2)) } else { (0, 0) }
  polygons = small.map(
    polygon => model.mapped(
      polygon,
      corner => nearest_in_range(
        origin + corner.x * across + rng.between(0, slip),
        origin + corner.y * up + rng.between(0, slip),
      ),
    )
  )

  extent = Extent.of([
    nearest_in_range(origin - rng.below(cells_across), origin - rng.below(cells_up)),
    nearest_in_range(
      origin + span * across + rng.between(1, cells_across),
      origin + span * up + rng.between(1, cells_up),
    ),
  ])

  most = if is_giant { 40 } else { 5 }
  World { polygons, grid: Grid.with_tiles(extent, rng.between(1, most), rng.between(1, most)) }
}

// Returns up to three rings whose corners are anywhere from 0 to `span`.
fn scribble(span: Int, edit rng: random.Rng) -> List<Polygon<Int>> {
  var polygons = List<Polygon<Int>>()
  for _ in 0..rng.between(1, 3) {
    corners = List.filled_by(
      if rng.chance(0.6) { 3 } else { rng.between(4, 6) },
      _ => at(rng.between(0, span), rng.between(0, span)),
    )

    if edit polygons.last() is some(polygon) and rng.chance(0.2) {
      polygon.holes.push(corners)
    } else {
      polygons.push(Polygon { label: polygons.size, outline: corners })
    }
  }

  polygons
}

fn World.is_built_right(self, edit rng: random.Rng) -> Bool {
  rings = rings_of(@polygons) catch _ { return true }
  map = build.atlas_on(@grid, @polygons.size, rings, edit rng) catch _ {
    return not fit_in_blame_sweep(rings, edit rng)
  }

  fit_in_blame_sweep(rings, edit rng) and @is_answered_by(map, edit rng)
}

// Tries points at all distances from the edges.
fn World.is_answered_by(self, map: Atlas, edit rng: random.Rng) -> Bool {
  edges = @polygons.flat_map(polygon => model.rings(polygon).flat_map(ring => model.edges(ring)))
  for _ in 0..100 {
    (from, to) = rng.choice(edges) else return true
    (dx, dy) = (Int(to.x) - from.x, Int(to.y) - from.y)
    (along, reach) = (rng.between(0, 12), 1 + (max(dx.abs(), dy.abs()) >> rng.below(32)))
    point = nearest_in_range(
      from.x + dx * along / 12 + rng.between(-reach, reach),
      from.y + dy * along / 12 + rng.between(-reach, reach),
    )

    if (map.find(point) else -1) != (model.owner(@polygons, point) else -1) { return false }
  }

  true
}

fn main() -> u8 {
  wrong = parallel.filled_by(worlds, seed => {
    var rng = random.stream(seed, 1)
    not World.draw(seed).is_built_right(edit rng)
  })

  seed = wrong.find(true) else return 0
  world = World.draw(seed)
  Log.line("{wrong.count(is_wrong => is_wrong)} worlds are wrong. The first has the seed {seed}:")
  Log.line(
    "{world.polygons}, with tiles at x = {world.grid.x.starts} and y = {world.grid.y.starts}"
  )
  1
}
