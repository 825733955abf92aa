// A sweep line whose edges may cross and coincide, and which knows who covers each gap between them
// (Bentley and Ottmann). It stops only at corners. The crossings between two stops are swapped in
// any order, as in a bubble sort, so no two of their fractions ever have to be compared.
//
// Edges that coincide are ordered as if each polygon had shrunk very slightly, and a later one by
// more. So neighbours have a gap between them, and a polygon's copy lies inside it.

import random
import ./cover { Cover }
import ./geometry { Point, Segment, Side, turn }
import ./intersection
import ./skip_list { SkipList, end }

// Going up across an edge, we enter its polygon if it's a floor, and otherwise leave it.
pub data Edge { segment: Segment, polygon: Size, is_floor: Bool }

pub data Strand { edge: Edge, above: Cover }

// A place on the line. `due` is the floor of the point where its strand will cross the next one up.
data Slot { strand: Strand? = none, under: u32 = end, due: Point? = none }

// This is out of date if its slot is no longer due there.
data Swap { due: Point, slot: u32 }

// The line's items are positions in `slots`, from the lowest up. The slot at `end` has no strand.
pub type Weave {
  line: SkipList,
  slots: List<Slot> = [Slot {}],
  swaps: Heap<Swap> = Heap(),
  serials: Int = 0,
}

// The strands at one stop, from the lowest up. An edge that passes through is in both lists, or
// may be in neither if the corners there only touch it from outside its polygon.
pub data Junction { arriving: List<Strand>, leaving: List<Strand> }

pub fn Weave.new(edge_count: Size) -> Weave {
  var line = SkipList.new()
  line.reset(edge_count)
  Weave { line }
}

// Returns two edges that cross before the next stop, and swaps them. The one that was lower is
// first. It returns none once the line is ready to pass that stop.
pub fn Weave.next_crossing(edit self, stop: Point) -> (Edge, Edge)? {
  while @swaps.peek() is some(next) and next.due < stop {
    Swap { due, slot } = next
    @swaps.pop(is_sooner)
    if @slots[slot].due != due { continue }

    (under, over) = (@slots[slot].under, @line.after(slot))
    (lower, upper) = (@strand(slot).edge, @strand(over).edge)
    _ = @lay_over(under, [upper, lower])
    return (lower, upper)
  }

  none
}

fn is_sooner(a: Swap, b: Swap) -> Bool { a.due < b.due }

// Moves the line past a stop, given the edges that start or end there. The random numbers only keep
// the line balanced.
pub fn Weave.pass(edit self, stop: Point, own: [Edge], edit rng: random.Rng) -> Junction {
  // Many corners may touch the same deep pile of edges, so those are left alone, unless a swap is
  // due here, which can put them out of order. If one crosses another here, they're swapped later.
  is_in_order = @swaps.peek()?.due != stop
  flanks = if own.size > 4 { outermost(stop, own)[..] } else { own }
  arriving =
    @gather(stop, edge => is_in_order and flanks.all(flank => edge.is_only_touched_by(flank)))

  under = @line.before_cursor()
  var edges = own.filter(edge => edge.segment.from == stop)
  for strand in arriving {
    if strand.edge.segment.to != stop { edges.push(strand.edge) }
  }

  // The slots are used again, so that the line only changes by the difference.
  for _ in edges.size..arriving.size {
    @slots[@line.after_cursor()] = Slot {}
    @line.remove()
  }

  for _ in arriving.size..edges.size {
    _ = @line.insert(edit rng)
    @slots.push(Slot {})
  }

  edges.sort_with((a, b) => leaves_lower(stop, a, b))
  Junction { arriving, leaving: @lay_over(under, edges) }
}

// Returns the strands that reach a stop, and puts the cursor under them. It leaves out the lowest
// ceilings and the highest floors, as far as `is_left_alone` allows.
fn Weave.gather(edit self, stop: Point, is_left_alone: fn(Edge) -> Bool) -> List<Strand> {
  @line.seek(slot => {
    edge = strand_in(@slots[slot]).edge
    side = edge.segment.side_of(stop)
    side == :above or (side == :on and not edge.is_floor and is_left_alone(edge))
  })

  var strands = List<Strand>(), next = @line.after_cursor()
  while next != end {
    edge = @strand(next).edge
    if edge.segment.side_of(stop) != :on or (edge.is_floor and is_left_alone(edge)) { break }
    strands.push(@strand(next))
    next = @line.after(next)
  }

  strands
}

// Says whether another edge, which meets this one, keeps to its outer side.
fn Edge.is_only_touched_by(self, other: Edge) -> Bool {
  inside: Side = if @is_floor { :above } else { :below }
  (from, to) = (@segment.side_of(other.segment.from), @segment.side_of(other.segment.to))
  if from == :on and to == :on {
    other.is_floor != @is_floor
  } else {
    from != inside and to != inside
  }
}

// Returns the lowest and highest of the edges that end at a stop, and of those that start there. If
// these keep to one side of a line through the stop, so do all the rest.
fn outermost(stop: Point, own: [Edge]) -> List<Edge> {
  extremes(own.filter(edge => edge.segment.to == stop), (a, b) => arrives_lower(stop, a, b))
    + extremes(own.filter(edge => edge.segment.from == stop), (a, b) => leaves_lower(stop, a, b))
}

fn extremes(edges: [Edge], is_lower: fn(Edge, Edge) -> Bool) -> List<Edge> {
  var lowest = edges.first() else return []
  var highest = lowest
  for edge in edges {
    if is_lower(edge, lowest) { lowest = edge }
    if is_lower(highest, edge) { highest = edge }
  }

  [lowest, highest]
}

fn arrives_lower(stop: Point, a: Edge, b: Edge) -> Bool {
  area = turn(stop, a.segment.from, b.segment.from)
  area < 0 or (area == 0 and a.lift() < b.lift())
}

fn leaves_lower(stop: Point, a: Edge, b: Edge) -> Bool {
  area = turn(stop, a.segment.to, b.segment.to)
  area > 0 or (area == 0 and a.lift() < b.lift())
}

// Says how far an edge moves up when its polygon shrinks.
fn Edge.lift(self) -> Int {
  if @is_floor { 1 + @polygon } else { -1 - @polygon }
}

// Puts edges that won't cross each other in the slots over one, and returns their strands.
fn Weave.lay_over(edit self, base: u32, edges: [Edge]) -> List<Strand> {
  var under = base, strands = List<Strand>()
  var above = @slots[base].strand?.above else Cover.bare
  for edge in edges {
    slot = @line.after(under)
    above = above.across(edge.polygon, edit @serials)
    strands.push(Strand { edge, above })
    @slots[slot] = Slot { strand: Strand { edge, above }, under }
    under = slot
  }

  @slots[@line.after(under)].under = under
  @watch(base)
  if under != base { @watch(under) }
  strands
}

// Plans a swap, if a slot's strand has yet to cross the one over it.
fn Weave.watch(edit self, slot: u32) {
  @slots[slot].due = none
  over = @line.after(slot)
  if slot == end or over == end { return }

  (lower, upper) = (@strand(slot).edge.segment, @strand(over).edge.segment)
  if upper.side_of(lower.to) == :above and lower.crosses(upper) {
    due = intersection.floor(lower, upper)
    @slots[slot].due = due
    @swaps.push(Swap { due, slot }, is_sooner)
  }
}

fn Weave.strand(self, slot: u32) -> read Strand { strand_in(@slots[slot]) }

fn strand_in(slot: Slot) -> read Strand {
  slot.strand else panic("a slot on the line has a strand")
}
