// Finds every pair of sound polygons that clash, in one sweep. It doesn't go through the pairs that
// only touch or lie close.
//
// The sweep line acts as if each polygon had shrunk a little. If two then overlap, either their
// borders cross, in the middle of two edges or at a corner, or a piece of one is inside the other.

import random
import ./cover { Cover }
import ./edge_crossing
import ./edges { Course, Edge }
import ./geometry { Point, Segment }
import ./junction { Junction, Share }
import ./patience { Patience }
import ./recall { Recall }
import ./refusal { Fault, Refusal }
import ./ring { Corner, Ring }
import ./weave { Weave }

// Bundling edges can change which of a pair's crossings is found first, among those that are less
// than a unit apart in x. So it waits for this many steps, and is kept for maps that would be slow.
const usual_patience = Patience { steps: 100_000 }

data Clash { fault: Fault, near: Point }

// What a stop is to a polygon. Where two of its rings touch, they may cut a piece off. Every piece
// has such a stop on its outer border, or else the polygon's first corner.
type Role = first_corner | rings_touch | one_ring

// What's known of a polygon at the latest stop that it has been at.
data Visit { stop: Point? = none, role: Role = :one_ring, is_open: Bool = false }

// `visits` is by polygon.
type Survey {
  corner_count: Size,
  visits: List<Visit>,
  clashes: Map<(Size, Size), Clash> = Map(),
  recall: Recall<(Size, Share)> = Recall.new(),
}

// Returns an entry for each pair, in no special order. The random numbers only affect speed.
pub fn find(
  polygon_count: Size,
  rings: [Ring],
  edit rng: random.Rng,
  patience: Patience = usual_patience,
) -> List<Refusal> {
  all_corners = ring.sorted_corners(rings)
  var line = Weave.new(all_corners.size, patience)
  var survey = Survey {
    corner_count: all_corners.size,
    visits: List.filled(polygon_count, Visit {}),
  }

  for corners in all_corners.chunks_by(corner => corner.at) {
    stop = corners[0].at
    line.advance(stop, (lower, upper) => survey.note_crossing(lower, upper))
    for corner in corners { survey.visit(rings[corner.ring].polygon, stop) }
    survey.inspect(stop, line.pass(stop, edges_at(corners, rings), edit rng))
  }

  survey.clashes.map(((a, b), clash) => refusal.between(a, b, clash.fault, clash.near))
}

// Returns the edges that start or end at some corners.
fn edges_at(corners: [Corner], rings: [Ring]) -> List<Edge> {
  var edges = List<Edge>()
  edges.reserve_exact(2 * corners.size)
  for corner in corners {
    for (from, to) in [(corner.previous, corner.at), (corner.at, corner.next)] {
      segment = if from < to { Segment { from, to } } else { Segment { from: to, to: from } }
      course = Course { segment, is_floor: from < to }
      edges.push(Edge { course, polygon: rings[corner.ring].polygon })
    }
  }

  edges
}

// Records that one of a polygon's rings goes through a stop.
fn Survey.visit(edit self, polygon: Size, stop: Point) {
  last = @visits[polygon].stop
  role: Role = if last is none {
    :first_corner
  } else if last == stop {
    :rings_touch
  } else {
    :one_ring
  }

  @visits[polygon] = Visit { stop, role }
}

fn Survey.inspect(edit self, stop: Point, junction: Junction) {
  // Most stops are only a bend, where nothing can clash.
  if junction.is_bend() { return }

  for edge in junction.passing { @visit(edge.polygon, stop) }
  @find_crossed_edges(junction.passing)
  @find_crossed_borders(stop, junction)
  @find_covered_pieces(stop, junction)
}

// Edges that pass through a stop cross there, unless they're in line. Those in line are together.
fn Survey.find_crossed_edges(edit self, passing: [Edge]) {
  var first_in_line = 0
  for at, edge in passing {
    if passing[first_in_line].course.segment.side_of(edge.course.segment.to) != :on {
      first_in_line = at
    }

    for lower in passing[..first_in_line] { @note_crossing(lower, edge) }
  }
}

// Goes once round the spokes of the polygons that have just one ring at a stop. Borders that only
// touch there nest like brackets.
fn Survey.find_crossed_borders(edit self, stop: Point, junction: Junction) {
  var open = List<Edge>()
  junction.each_spoke((edge, _) => {
    polygon = edge.polygon
    if @visits[polygon].role != :one_ring { return }
    if @visits[polygon].is_open {
      @note_bundles(junction, @close_bracket(edit open, polygon, stop), edge, stop)
    } else {
      @visits[polygon].is_open = true
      open.push(edge)
    }
  })
}

// Removes a polygon's edge from the open ones and returns it. Its border crosses all that follow.
fn Survey.close_bracket(edit self, edit open: List<Edge>, polygon: Size, stop: Point) -> Edge {
  at = open.find_last_where(other => other.polygon == polygon)
    else panic("it was opened at this stop")
  for other in open[at + 1..] { @note_overlap(polygon, other.polygon, stop) }
  open.remove(at)
}

// Where a piece of a polygon may be inside another, notes every polygon that its spokes lie in.
// That finds all that the brackets would, but is too slow for every corner of a deep pile.
fn Survey.find_covered_pieces(edit self, stop: Point, junction: Junction) {
  junction.each_spoke((edge, above) => {
    polygon = edge.polygon
    match @visits[polygon].role {
      :one_ring => return

      // A polygon has just one first corner, so remembering this cover would be wasted work.
      :first_corner => for other in above.polygons() { @note_overlap(polygon, other, stop) }

      // Its rings may touch again and again, under much the same cover.
      :rings_touch => @note_all(polygon, above, :all, stop)
    }

    // A spoke along a bundle lies in its earlier polygons, though the ground over it doesn't.
    @note_bundles(junction, none, edge, stop)
  })
}

// Notes the bundled polygons whose edges a border crosses, on its way round the stop to an edge.
inline fn Survey.note_bundles(edit self, junction: Junction, from: Edge?, to: Edge, stop: Point) {
  junction.each_bundle_crossed(from, to, (others, share) => {
    @note_all(to.polygon, others, share, stop)
  })
}

// Notes that a polygon overlaps a share of some others, without going through the same ones again.
inline fn Survey.note_all(edit self, polygon: Size, others: Cover, share: Share, near: Point) {
  @recall.keep_within(@room_for_recall())
  for other in @recall.news((polygon, share), others) {
    if share.has(other, polygon) { @note_overlap(polygon, other, near) }
  }
}

// What's recalled would grow with each cover that the sweep makes, so it's kept in proportion to
// the input and the report. A set takes up to two entries for each member, one to name a part of it
// and one to mark that as listed, so even the largest set fits.
fn Survey.room_for_recall(self) -> Int { 2 * (@corner_count + @clashes.size) }

// A pair keeps its first crossing, or if it has none, its first overlap.
fn Survey.note_crossing(edit self, lower: Edge, upper: Edge) {
  pair = pair_of(lower.polygon, upper.polygon)
  if @clashes.get(pair)?.fault == :edges_cross { return }
  @clashes[pair] = Clash {
    fault: :edges_cross,
    near: edge_crossing.near(lower.course.segment, upper.course.segment),
  }
}

fn Survey.note_overlap(edit self, a: Size, b: Size, near: Point) {
  if a == b { return }
  _ = @clashes.get_or_insert_by(pair_of(a, b), () => Clash { fault: :interiors_overlap, near })
}

fn pair_of(a: Size, b: Size) -> (Size, Size) { (min(a, b), max(a, b)) }
