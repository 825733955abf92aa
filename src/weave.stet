// A sweep line whose edges may cross and coincide, and which knows who covers each gap between them
// (Bentley and Ottmann). It stops only at corners. The crossings between two stops are swapped in
// any order, as in a bubble sort, so no two of their fractions ever have to be compared.

part bundles

import random
import ./cover { Cover }
import ./edges { Edge, leaves_lower, outermost }
import ./geometry { Point }
import ./intersection
import ./junction { Bundled, Junction, Spoke }
import ./patience { Patience }
import ./skip_list { SkipList, end }

// With no more edges than this at a stop, it's quicker to try them all than to find the outermost.
const few_edges = 8

data Strand { edge: Edge, above: Cover }

// A place on the line. `due` is the floor of the point where its strand will cross the next one up.
data Slot { strand: Strand? = none, under: u32 = end, due: Point? = none }

// This is out of date if its slot is no longer due there.
data Swap { due: Point, slot: u32 }

// The line's items are positions in `slots`, from the lowest up. The slot at `end` has no strand.
pub type Weave {
  line: SkipList,
  slots: List<Slot> = [Slot {}],
  swaps: Heap<Swap> = Heap(),
  serials: Int = 0,
  bundles: Map<Size, Bundle> = Map(),
  bundles_made: Size = 0,
  patience: Patience,
}

pub fn Weave.new(edge_count: Size, patience: Patience) -> Weave {
  var line = SkipList.new()
  line.reset(edge_count)
  Weave { line, patience }
}

// Swaps the edges that cross before the next stop, so that the line is ready to pass it. It calls
// `note` with each pair, and the one that was lower is first.
pub fn Weave.advance(edit self, stop: Point, note: fn(Edge, Edge)) {
  while @swaps.peek() is some(next) and next.due < stop {
    Swap { due, slot } = next
    @swaps.pop(is_sooner)
    if @slots[slot].due != due { continue }

    (under, lower) = (@slots[slot].under, @strand(slot).edge)
    Strand { edge: upper, above } = copy @strand(@line.after(slot))
    var between = @cover_over(under)
    each_edge(@bundles, upper, high => {
      between = between.across(high.polygon, edit @serials)
      each_edge(@bundles, lower, low => note(low, high))
    })

    @lay_over(under, [Strand { edge: upper, above: between }, Strand { edge: lower, above }])
  }
}

fn is_sooner(a: Swap, b: Swap) -> Bool { a.due < b.due }

// Moves the line past a stop, given the edges that start or end there, and returns all that meet
// there, apart from some that those only graze. The random numbers only keep the line balanced.
pub fn Weave.pass(edit self, stop: Point, own: [Edge], edit rng: random.Rng) -> Junction {
  var arriving = @gather(stop, own)
  (ground, slot_count) = (@cover_over(@line.before_cursor()), arriving.size)
  if arriving.any(strand => is_bundle(strand.edge)) {
    arriving = @loosen(stop, own, ground, arriving)
  }

  var leaving = @strands_leaving(stop, own, ground, arriving)
  found = @junction_of(stop, arriving, leaving)
  stays_loose = found.bundles.is_empty() and @patience.pay(own.size, found.passing.size)
  if not stays_loose { leaving = @tie(leaving) }
  @replace(slot_count, leaving, edit rng)
  found
}

fn Weave.junction_of(self, stop: Point, arriving: [Strand], leaving: [Strand]) -> Junction {
  var found = Junction {}
  found.spokes.reserve_exact(arriving.size + leaving.size)
  for strand in arriving {
    Strand { edge, above } = strand
    if is_bundle(edge) {
      found.bundles.push(Bundled { edge, polygons: @bundles[edge.polygon].polygons })
    } else {
      found.spokes.push(Spoke { edge, above })
      if edge.segment.to != stop { found.passing.push(edge) }
    }
  }

  found.spokes.reverse()
  for strand in leaving {
    Strand { edge, above } = strand
    if not is_bundle(edge) { found.spokes.push(Spoke { edge, above }) }
  }

  found
}

// Returns the edges of the strands that go on past a stop which they've reached.
fn passing(arriving: [Strand], stop: Point) -> List<Edge> {
  arriving.filter_map(strand => if strand.edge.segment.to != stop { strand.edge } else { none })
}

// Returns the strands that leave a stop, from the lowest up, given the cover under them.
fn Weave.strands_leaving(
  edit self,
  stop: Point,
  own: [Edge],
  ground: Cover,
  arriving: [Strand],
) -> List<Strand> {
  var edges = own.filter(edge => edge.segment.from == stop)
  edges.append(passing(arriving, stop))
  edges.sort_with((a, b) => leaves_lower(stop, a, b))

  var strands = List<Strand>()
  strands.reserve_exact(edges.size)
  for at, edge in edges {
    // The highest has the same ground over it as the highest that arrived.
    above = if at == edges.size - 1 {
      copy (arriving.last()?.above else ground)
    } else if is_bundle(edge) {
      @cover_past(edge, arriving, edges[..at])
    } else {
      (strands.last()?.above else ground).across(edge.polygon, edit @serials)
    }

    strands.push(Strand { edge, above })
  }

  strands
}

// Puts strands in place of the `count` that are after the cursor.
fn Weave.replace(edit self, count: Size, strands: [Strand], edit rng: random.Rng) {
  under = @line.before_cursor()

  // The slots are used again, so that the line only changes by the difference.
  for _ in strands.size..count {
    @slots[@line.after_cursor()] = Slot {}
    @line.remove()
  }

  for _ in count..strands.size {
    _ = @line.insert(edit rng)
    @slots.push(Slot {})
  }

  @lay_over(under, strands)
}

// Returns the strands that reach a stop, and puts the cursor under them. It leaves alone those that
// the stop's own edges only graze from outside, since many corners may graze the same deep pile.
// If one of those crosses another edge here, they're swapped later.
fn Weave.gather(edit self, stop: Point, own: [Edge]) -> List<Strand> {
  // The grazed ones are the lowest ceilings and the highest floors, unless a swap is due here.
  if @swaps.peek()?.due == stop { return @gather_all_but(stop, _ => false) }

  flanks = if own.size > few_edges { outermost(stop, own)[..] } else { own }
  @gather_all_but(stop, edge => flanks.all(flank => edge.depth_of(flank) == :outside))
}

// Leaves out the lowest ceilings and the highest floors, as far as `is_left_alone` allows.
fn Weave.gather_all_but(edit self, stop: Point, is_left_alone: fn(Edge) -> Bool) -> List<Strand> {
  @line.seek(slot => {
    edge = strand_in(@slots[slot]).edge
    side = edge.segment.side_of(stop)
    side == :above or (side == :on and not edge.is_floor and is_left_alone(edge))
  })

  var strands = List<Strand>(), next = @line.after_cursor()
  while next != end {
    edge = @strand(next).edge
    if edge.segment.side_of(stop) != :on or (edge.is_floor and is_left_alone(edge)) { break }
    strands.push(@strand(next))
    next = @line.after(next)
  }

  strands
}

// Puts strands that won't cross each other in the slots over one.
fn Weave.lay_over(edit self, base: u32, strands: [Strand]) {
  var under = base
  for strand in strands {
    slot = @line.after(under)
    @slots[slot] = Slot { strand, under }
    under = slot
  }

  @slots[@line.after(under)].under = under
  @watch(base)
  if under != base { @watch(under) }
}

// Plans a swap, if a slot's strand has yet to cross the one over it.
fn Weave.watch(edit self, slot: u32) {
  @slots[slot].due = none
  over = @line.after(slot)
  if slot == end or over == end { return }

  (lower, upper) = (@strand(slot).edge.segment, @strand(over).edge.segment)
  if upper.side_of(lower.to) == :above and lower.crosses(upper) {
    due = intersection.floor(lower, upper)
    @slots[slot].due = due
    @swaps.push(Swap { due, slot }, is_sooner)
  }
}

fn Weave.cover_over(self, slot: u32) -> Cover { @slots[slot].strand?.above else Cover.bare }

fn Weave.strand(self, slot: u32) -> read Strand { strand_in(@slots[slot]) }

fn strand_in(slot: Slot) -> read Strand {
  slot.strand else panic("a slot on the line has a strand")
}
