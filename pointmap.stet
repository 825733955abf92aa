// Finds which of a fixed set of labelled polygons contains a point, in expected logarithmic time.
//
// A point on a border counts as nudged east by a tiny amount, and north by a far tinier one, so it
// has at most one owner. Here x grows to the east and y to the north.

pub module

import random
import ./src/blame_sweep
import ./src/broken
import ./src/build
import ./src/forgiving
import ./src/geometry
import ./src/layers { Layers }
import ./src/refusal
import ./src/ring { Given }

// Has the fields x and y, each an i32. All the geometry is exact over that whole range.
pub type Point = geometry.Point

// Says what's wrong with one polygon or a pair. `PointMap.new` fails with one, and each entry in
// the report of `PointMap.new_forgiving` is one too. It has a `fault`, the positions of the
// `polygons` that are to blame, and a point that's `near` the trouble.
pub type Refusal = refusal.Refusal
pub type Fault = refusal.Fault

// The outline and each hole are rings, which list their corners in order, either way round, and
// mustn't cross or touch themselves. Holes go inside the outline, and may touch it or each other at
// points, but not along an edge. Other polygons can lie in a hole.
pub data Polygon<Label: Owned> { label: Label, outline: List<Point>, holes: List<List<Point>> = [] }

// Says that the list which a map was built from had no polygon at this position.
pub data NoSuchPolygon { position: Int }

NoSuchPolygon is Shown {
  fn text(self) -> Text { "no polygon has position {@position}" }
}

// `labels` and `closed` have an item for each polygon, even a broken one.
pub type PointMap<Label: Owned> { labels: List<Label>, closed: List<Bool>, layers: Layers }
  claim @labels.size == @layers.base.search.polygon_count
  claim @closed.size == @labels.size

// Builds a map, in expected n log n time for n corners. Polygons may touch in any way, but mustn't
// overlap. The random numbers affect only the map's speed and size, and never an answer or a
// refusal.
//
// If strangers supply the polygons, use a seed that they can't guess, as in
// `random.new(Random.bytes(8).load_le64(0))`. Polygons that are made to suit a known shuffle can
// take quadratic time and memory.
pub fn PointMap.new(take polygons: List<Polygon<Label>>, edit rng: random.Rng) -> PointMap<Label>
    fails Refusal {
  claim if succeeds {
    identical(result.labels, (old polygons).map(polygon => polygon.label))
  }

  claim if succeeds { not result.closed.has(true) }

  // It makes no random numbers of its own, except that each band's are seeded from the caller's.
  claim never uses random.new except [random.stream]
  claim never uses random.stream except [build.build_bands]

  (labels, given) = take_apart(polygons)
  rings = ring.tidy_all(given)
  atlas = build.atlas(labels.size, rings, edit rng) catch _ {
    blame_sweep.check(rings, edit rng)
    panic("the sweep for blame refuses whatever a tile does")
  }

  all_open(labels, Layers { base: atlas })
}

// Builds a map from any polygons, and returns it with a report of all their faults. A point's owner
// is the earliest open polygon that contains it, apart from those that `new` would refuse alone.
//
// The report has that refusal for each of those, and an entry for each pair of the others that
// `new` would refuse together. It's sorted by their positions. The random numbers never affect an
// answer or the report.
//
// If strangers supply the polygons, use a seed that they can't guess, as in
// `random.new(Random.bytes(8).load_le64(0))`. Polygons that are made to suit a known shuffle can
// take quadratic time and memory.
//
// Whatever the seed, building also takes time for each crossing of two edges, and each pair in the
// report. Two polygons alone can have a quadratic number of crossings, as two combs do when they're
// laid across each other, so limit how many corners a stranger may send.
pub fn PointMap.new_forgiving(
  take polygons: List<Polygon<Label>>,
  edit rng: random.Rng,
) -> (PointMap<Label>, List<Refusal>) {
  claim identical(result.0.labels, (old polygons).map(polygon => polygon.label))
  claim not result.0.closed.has(true)

  // As well as each band, each batch of polygons that are checked alone has its own random numbers.
  claim never uses random.new except [random.stream]
  claim never uses random.stream except [build.build_bands, broken.remove_tangled]

  (labels, given) = take_apart(polygons)
  (found, report) = forgiving.map_and_report(labels.size, given, edit rng)
  (all_open(labels, found), report)
}

fn all_open<Label: Owned>(take labels: List<Label>, take found: Layers) -> PointMap<Label> {
  proved require labels.size == found.base.search.polygon_count

  closed = List.filled(labels.size, false)
  PointMap { labels, closed, layers: found }
}

fn take_apart<Label: Owned>(take polygons: List<Polygon<Label>>) -> (List<Label>, List<Given>) {
  var labels = List<Label>(), given = List<Given>()
  for polygon in take polygons {
    Polygon { label, outline, holes } = take polygon
    given.push(Given { polygon: labels.size, corners: outline })
    for corners in take holes {
      given.push(Given { polygon: labels.size, corners, is_hole: true })
    }

    labels.push(label)
  }

  (labels, given)
}

// Returns the label of the polygon that owns a point, or none. A closed polygon owns nothing.
pub inline fn PointMap.label_at(self, point: Point) -> read Label? {
  claim terminates
  claim never panics
  claim if @position_at(point) is some(position) {
    identical(result, some(@labels[position]))
  } else {
    result is none
  }

  @labels[try @position_at(point)]
}

// Like label_at, but returns the polygon's position in the list that the map was built from.
pub inline fn PointMap.position_at(self, point: Point) -> Size? {
  claim terminates
  claim never panics

  // No lookup returns a closed polygon, or one that isn't there.
  claim if result is some(owner) { not @closed[owner] and @layers.has_at(owner, point) }

  // An open polygon loses a point only to an earlier one.
  claim every position in 0..@closed.size {
    if not @closed[position] and @layers.has_at(position, point) {
      result is some(owner) and owner <= position
    }
  }

  @layers.find(point, @closed)
}

// Closes a polygon, in constant time. Until it's reopened, lookups answer as if the map had been
// built without it, so an open polygon under it shows through. Closing it again does nothing.
pub fn PointMap.close(edit self, position: Int) fails NoSuchPolygon {
  claim never panics
  claim fails == not @has_polygon(position)
  claim if fails { identical(self, old self) } else { @is_marked_from(old self, position, true) }

  // It changes the answer at just the points that it owned.
  claim every point: Point {
    before = (old self).position_at(point)
    (@position_at(point) != before) == (before is some(owner) and owner == position)
  }

  @closed[@checked(position)] = true
}

// Undoes `close`, in constant time. It does nothing to a polygon that's open.
pub fn PointMap.reopen(edit self, position: Int) fails NoSuchPolygon {
  claim never panics
  claim fails == not @has_polygon(position)
  claim if fails { identical(self, old self) } else { @is_marked_from(old self, position, false) }

  // It takes those of its points that no earlier polygon owns, and no other answer changes.
  claim every point: Point {
    before = (old self).position_at(point)
    if @layers.has_at(position, point) and position <= (before else position) {
      @position_at(point) is some(owner) and owner == position
    } else {
      @position_at(point) == before
    }
  }

  @closed[@checked(position)] = false
}

// Says whether a polygon is closed, in constant time. They all start open.
pub fn PointMap.is_closed(self, position: Int) -> Bool fails NoSuchPolygon {
  claim never panics
  claim fails == not @has_polygon(position)
  claim if succeeds { result == @closed[position] }

  @closed[@checked(position)]
}

fn PointMap.checked(self, position: Int) -> Size fails NoSuchPolygon {
  if not 0 <= position < @labels.size { fail NoSuchPolygon { position } }
  position
}

spec fn PointMap.has_polygon(self, position: Int) -> Bool { 0 <= position < @labels.size }

// This is the map from before, except that one polygon is now closed or open.
spec fn PointMap.is_marked_from(self, before: PointMap<Label>, position: Int, mark: Bool) -> Bool {
  identical(@labels, before.labels)
    and identical(@layers, before.layers)
    and every other in 0..@closed.size {
      @closed[other] == if other == position { mark } else { before.closed[other] }
    }
}
