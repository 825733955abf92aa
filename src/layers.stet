// A map of polygons that may clash. It has an atlas for each layer of polygons that fit together,
// so no edge is ever cut at a crossing, and the geometry stays exact.

import random
import ./atlas { Atlas }
import ./build
import ./colouring
import ./geometry { Point }
import ./refusal { Refusal }
import ./ring { Ring }

// The base knows polygons by their positions. If they all fit, it's the only layer.
pub data Layers { base: Atlas, overlays: List<Overlay> = [] }
  where every overlay in overlays {
    every position in overlay.positions { position < base.search.polygon_count }
  }

// An atlas takes room for each polygon that it could name, so an overlay's numbers just its own.
pub data Overlay { atlas: Atlas, positions: List<Size> }
  where positions.size == atlas.search.polygon_count

// The rings have to be those of sound polygons, and `clashes` has to name every pair that clash.
pub fn Layers.of(
  polygon_count: Size,
  take rings: List<Ring>,
  clashes: [Refusal],
  edit rng: random.Rng,
) -> Layers {
  claim result.base.search.polygon_count == polygon_count

  var rivals = List.filled(polygon_count, List<Size>())
  for clash in clashes { rivals[clash.polygons[1]].push(clash.polygons[0]) }
  layer_of = colouring.layers_for(rivals)

  var lowest = List<Ring>(), groups = List.filled(layer_of.max() else 0, Group {})
  for one in take rings {
    layer = layer_of[one.polygon]
    if layer == 0 { lowest.push(one) } else { groups[layer - 1].add(one) }
  }

  var overlays = List<Overlay>()
  for group in take groups {
    found = atlas_of(group.positions.size, group.rings, edit rng)
    overlays.push(Overlay { atlas: found, positions: group.positions })
  }

  Layers { base: atlas_of(polygon_count, lowest, edit rng), overlays }
}

// An overlay's polygons, before it's built.
data Group { rings: List<Ring> = [], positions: List<Size> = [] }

// A polygon's rings have to come together.
fn Group.add(edit self, take one: Ring) {
  if @positions.last() != one.polygon { @positions.push(one.polygon) }
  one.renumber(@positions.size - 1)
  @rings.push(one)
}

fn atlas_of(polygon_count: Size, rings: [Ring], edit rng: random.Rng) -> Atlas {
  build.atlas(polygon_count, rings, edit rng) catch _ { panic("polygons that don't clash fit") }
}

// Returns the position of the earliest open polygon that contains a point. A layer's polygons don't
// overlap, so a closed one hides nothing in its own layer.
pub inline fn Layers.find(self, point: Point, closed: [Bool]) -> Size? {
  proved require closed.size == @base.search.polygon_count
  claim terminates
  claim never panics
  claim @is_earliest_open(result, point, closed)

  if @overlays.is_empty() {
    if_open(@base.find(point), closed)
  } else {
    @find_in_all(point, closed)
  }
}

// This is `simd` to keep it from being inlined, where it would slow the maps that have one layer.
simd fn Layers.find_in_all(self, point: Point, closed: [Bool]) -> Size? {
  proved require closed.size == @base.search.polygon_count
  claim @is_earliest_open(result, point, closed)

  var earliest = if_open(@base.find(point), closed)
  for at, overlay in @overlays {
    invariant if earliest is some(owner) {
      owner < closed.size and not closed[owner] and @has_at(owner, point)
    }

    invariant is_no_later(earliest, @base.find(point), closed)
    invariant every done in @overlays[..at] { is_no_later(earliest, done.find(point), closed) }

    // The flag is read last, since a branch on it is hard to predict when some of a pile are
    // closed.
    position = overlay.find(point) else continue
    if position < (earliest else closed.size) and not closed[position] { earliest = position }
  }

  earliest
}

inline fn if_open(found: Size?, closed: [Bool]) -> Size? {
  if closed[try found] { none } else { found }
}

fn Overlay.find(self, point: Point) -> Size? {
  claim result == if @atlas.find(point) is some(number) { some(@positions[number]) } else { none }

  @positions[try @atlas.find(point)]
}

// One of the layers finds this polygon at the point.
pub spec fn Layers.has_at(self, position: Int, point: Point) -> Bool {
  (@base.find(point) is some(found) and found == position)
    or any overlay in @overlays { overlay.find(point) is some(found) and found == position }
}

// The answer is open, one of the layers finds it, and none of them finds an earlier open polygon.
spec fn Layers.is_earliest_open(self, answer: Size?, point: Point, closed: [Bool]) -> Bool {
  (if answer is some(owner) { closed.get(owner) == false and @has_at(owner, point) })
    and is_no_later(answer, @base.find(point), closed)
    and every overlay in @overlays { is_no_later(answer, overlay.find(point), closed) }
}

// Finding nothing, or a closed polygon, counts as later than finding any open one.
spec fn is_no_later(answer: Size?, other: Size?, closed: [Bool]) -> Bool {
  if other is some(theirs) and closed.get(theirs) == false {
    answer is some(ours) and ours <= theirs
  }
}
