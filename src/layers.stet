// A map of polygons that may clash. It has an atlas for each layer of polygons that fit together,
// so no edge is ever cut at a crossing, and the geometry stays exact.

import random
import ./atlas { Atlas }
import ./build
import ./colouring
import ./geometry { Point }
import ./refusal { Refusal }
import ./ring { Ring }

// The base knows polygons by their positions. If they all fit, it's the only layer.
pub data Layers { base: Atlas, overlays: List<Overlay> = [] }
  where every overlay in overlays {
    every position in overlay.positions { position < base.search.polygon_count }
  }

// An atlas takes room for each polygon that it could name, so an overlay's numbers just its own.
pub data Overlay { atlas: Atlas, positions: List<Size> }
  where positions.size == atlas.search.polygon_count

// The rings have to be those of sound polygons, and `clashes` has to name every pair that clash.
pub fn Layers.of(
  polygon_count: Size,
  take rings: List<Ring>,
  clashes: [Refusal],
  edit rng: random.Rng,
) -> Layers {
  claim result.base.search.polygon_count == polygon_count

  var rivals = List.filled(polygon_count, List<Size>())
  for clash in clashes { rivals[clash.polygons[1]].push(clash.polygons[0]) }
  layer_of = colouring.layers_for(rivals)

  var lowest = List<Ring>(), groups = List.filled(layer_of.max() else 0, Group {})
  for one in take rings {
    layer = layer_of[one.polygon]
    if layer == 0 { lowest.push(one) } else { groups[layer - 1].add(one) }
  }

  var overlays = List<Overlay>()
  for group in take groups {
    found = atlas_of(group.positions.size, group.rings, edit rng)
    overlays.push(Overlay { atlas: found, positions: group.positions })
  }

  Layers { base: atlas_of(polygon_count, lowest, edit rng), overlays }
}

// An overlay's polygons, before it's built.
data Group { rings: List<Ring> = [], positions: List<Size> = [] }

// A polygon's rings have to come together.
fn Group.add(edit self, take one: Ring) {
  if @positions.last() != one.polygon { @positions.push(one.polygon) }
  one.renumber(@positions.size - 1)
  @rings.push(one)
}

fn atlas_of(polygon_count: Size, rings: [Ring], edit rng: random.Rng) -> Atlas {
  build.atlas(polygon_count, rings, edit rng) catch _ { panic("polygons that don't clash fit") }
}

// Returns the position of the earliest polygon that contains a point.
pub inline fn Layers.find(self, point: Point) -> Size? {
  claim terminates
  claim never panics
  claim @is_earliest(result, point)
  claim if result is some(position) { position < @base.search.polygon_count }

  if @overlays.is_empty() { @base.find(point) } else { @find_in_all(point) }
}

// This is `simd` to keep it from being inlined, where it would slow the maps that have one layer.
simd fn Layers.find_in_all(self, point: Point) -> Size? {
  claim @is_earliest(result, point)
  claim if result is some(position) { position < @base.search.polygon_count }

  var earliest = @base.find(point)
  for at, overlay in @overlays {
    invariant earliest == @base.find(point)
      or any done in @overlays[..at] { earliest == done.find(point) }

    if overlay.find(point) is some(position) { earliest = min(position, earliest else position) }
  }

  earliest
}

fn Overlay.find(self, point: Point) -> Size? {
  claim result == if @atlas.find(point) is some(number) { some(@positions[number]) } else { none }

  @positions[try @atlas.find(point)]
}

// One of the layers finds this polygon at the point.
pub spec fn Layers.has_at(self, position: Int, point: Point) -> Bool {
  (@base.find(point) is some(found) and found == position)
    or any overlay in @overlays { overlay.find(point) is some(found) and found == position }
}

// One of the layers gives this answer, and none of them finds an earlier polygon.
spec fn Layers.is_earliest(self, answer: Size?, point: Point) -> Bool {
  (answer == @base.find(point) or any overlay in @overlays { answer == overlay.find(point) })
    and is_no_later(answer, @base.find(point))
    and every overlay in @overlays { is_no_later(answer, overlay.find(point)) }
}

// Finding nothing counts as later than finding any polygon.
spec fn is_no_later(answer: Size?, other: Size?) -> Bool {
  if other is some(theirs) { answer is some(ours) and ours <= theirs }
}
