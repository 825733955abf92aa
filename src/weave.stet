// A sweep line whose edges may cross and coincide, and which knows who covers each gap between them
// (Bentley and Ottmann). It stops only at corners. The crossings between two stops are swapped in
// any order, as in a bubble sort, so no two of their fractions ever have to be compared.

import random
import ./bundles { Bundles }
import ./cover { Cover }
import ./edge_crossing
import ./edges { Course, Edge, outermost }
import ./geometry { Point }
import ./junction { Junction }
import ./patience { Patience }
import ./skip_list { SkipList, end }
import ./strand { Strand }

// With no more edges than this at a stop, it's quicker to try them all than to find the outermost.
const few_edges = 8

// A place on the line. `due` is the floor of the point where its strand will cross the next one up.
data Slot { strand: Strand? = none, under: u32 = end, due: Point? = none }

// This is out of date if its slot is no longer due there.
data Swap { due: Point, slot: u32 }

// The line's items are positions in `slots`, from the lowest up. The slot at `end` has no strand.
pub type Weave {
  line: SkipList,
  slots: List<Slot> = [Slot {}],
  swaps: Heap<Swap> = Heap(),
  serials: Int = 0,
  bundles: Bundles = Bundles.new(),
  patience: Patience,
}

pub fn Weave.new(edge_count: Size, patience: Patience) -> Weave {
  var line = SkipList.new()
  line.reset(edge_count)
  Weave { line, patience }
}

// Swaps the edges that cross before the next stop, so that the line is ready to pass it. It calls
// `note` with each pair, and the one that was lower is first.
pub fn Weave.advance(edit self, stop: Point, note: fn(Edge, Edge)) {
  while @swaps.peek() is some(next) and next.due < stop {
    Swap { due, slot } = next
    @swaps.pop(is_sooner)
    if @slots[slot].due != due { continue }

    under = @slots[slot].under
    (lower, upper) = (copy @strand(slot), copy @strand(@line.after(slot)))
    var between = @cover_over(under)
    @bundles.each_edge(upper, high => {
      between = between.across(high.polygon, edit @serials)
      @bundles.each_edge(lower, low => note(low, high))
    })

    @lay_over(under, [Strand { ..upper, above: between }, Strand { ..lower, above: upper.above }])
  }
}

fn is_sooner(a: Swap, b: Swap) -> Bool { a.due < b.due }

// Moves the line past a stop, given the edges that start or end there, and returns all that meet
// there, apart from some that those only graze. The random numbers only keep the line balanced.
pub fn Weave.pass(edit self, stop: Point, own: [Edge], edit rng: random.Rng) -> Junction {
  var arriving = @gather(stop, own)
  (ground, slot_count) = (@cover_over(@line.before_cursor()), arriving.size)
  @bundles.loosen(edit arriving, stop, own, ground, edit @serials)
  var leaving = strands_leaving(stop, own, arriving)
  @add_covers(edit leaving, arriving, ground)

  met = Junction.of(stop, arriving, leaving, @bundles)
  if met.bundles.is_empty() and @patience.pay(own.size, met.passing.size) {
    @replace(slot_count, met.leaving, edit rng)
  } else {
    @replace(slot_count, @bundles.tie(met.leaving, edit @serials), edit rng)
  }

  met
}

// Returns the strands that leave a stop, from the lowest up. They have no covers yet.
fn strands_leaving(stop: Point, own: [Edge], arriving: [Strand]) -> List<Strand> {
  var strands = List<Strand>()
  for edge in own {
    if edge.course.segment.from == stop { strands.push(Strand.of(edge)) }
  }

  for strand in arriving {
    if strand.passes(stop) {
      strands.push(Strand { course: strand.course, load: strand.load })
    }
  }

  strands.sort_with((a, b) => a.leaves_under(b, stop))
  strands
}

// Works out the cover over each strand that leaves a stop, going up from the `ground` under them.
fn Weave.add_covers(edit self, edit leaving: [Strand], arriving: [Strand], ground: Cover) {
  if leaving.is_empty() { return }

  highest = leaving.size - 1
  for at in 0..highest {
    leaving[at].above = match leaving[at].load {
      :loose(polygon) => (leaving[..at].last()?.above else ground).across(polygon, edit @serials)
      :bundle(id) => bundles.cover_past(id, arriving, leaving[..at], edit @serials)
    }
  }

  // It has the same ground over it as the highest that arrived.
  leaving[highest].above = arriving.last()?.above else ground
}

// Puts strands in place of the `count` that are after the cursor.
fn Weave.replace(edit self, count: Size, strands: [Strand], edit rng: random.Rng) {
  under = @line.before_cursor()

  // The slots are used again, so that the line only changes by the difference.
  for _ in strands.size..count {
    @slots[@line.after_cursor()] = Slot {}
    @line.remove()
  }

  for _ in count..strands.size {
    _ = @line.insert(edit rng)
    @slots.push(Slot {})
  }

  @lay_over(under, strands)
}

// Returns the strands that reach a stop, and puts the cursor under them. It leaves alone those that
// the stop's own edges only graze from outside, since many corners may graze the same deep pile.
// If one of those crosses another edge here, they're swapped later.
fn Weave.gather(edit self, stop: Point, own: [Edge]) -> List<Strand> {
  // The grazed ones are the lowest ceilings and the highest floors, unless a swap is due here.
  if @swaps.peek()?.due == stop { return @gather_all_but(stop, _ => false) }

  flanks = if own.size > few_edges { outermost(stop, own)[..] } else { own }
  @gather_all_but(stop, course => flanks.all(flank => course.depth_of(flank.course) == :outside))
}

// Leaves out the lowest ceilings and the highest floors, as far as `is_left_alone` allows.
inline fn Weave.gather_all_but(
  edit self,
  stop: Point,
  is_left_alone: fn(Course) -> Bool,
) -> List<Strand> {
  @line.seek(slot => {
    course = strand_in(@slots[slot]).course
    side = course.segment.side_of(stop)
    side == :above or (side == :on and not course.is_floor and is_left_alone(course))
  })

  var strands = List<Strand>(), next = @line.after_cursor()
  while next != end {
    course = @strand(next).course
    if course.segment.side_of(stop) != :on or (course.is_floor and is_left_alone(course)) { break }
    strands.push(@strand(next))
    next = @line.after(next)
  }

  strands
}

// Puts strands that won't cross each other in the slots over one.
fn Weave.lay_over(edit self, base: u32, strands: [Strand]) {
  var under = base
  for strand in strands {
    slot = @line.after(under)
    @slots[slot] = Slot { strand, under }
    under = slot
  }

  @slots[@line.after(under)].under = under
  @watch(base)
  if under != base { @watch(under) }
}

// Plans a swap, if a slot's strand has yet to cross the one over it.
fn Weave.watch(edit self, slot: u32) {
  @slots[slot].due = none
  over = @line.after(slot)
  if slot == end or over == end { return }

  (lower, upper) = (@strand(slot).course.segment, @strand(over).course.segment)
  if upper.side_of(lower.to) == :above and lower.crosses(upper) {
    due = edge_crossing.floor(lower, upper)
    @slots[slot].due = due
    @swaps.push(Swap { due, slot }, is_sooner)
  }
}

fn Weave.cover_over(self, slot: u32) -> Cover { @slots[slot].strand?.above else Cover.bare }

fn Weave.strand(self, slot: u32) -> read Strand { strand_in(@slots[slot]) }

fn strand_in(slot: Slot) -> read Strand {
  slot.strand else panic("a slot on the line has a strand")
}
