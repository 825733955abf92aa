// Finds the first fault in some polygons, and says who's to blame. It's plain and slow, so building
// calls it only once a tile has found that there's a fault. An edge is cut wherever a corner
// touches it, and edges that then coincide count as one border.
//
// A line sweeps from west to east, and stops at each corner. It keeps the borders that it's over in
// order, so it knows who owns each gap between them, and finds the first crossing by comparing only
// borders that become adjacent (Shamos and Hoey). What it finds doesn't depend on random numbers.

import random
import ./edge_crossing
import ./geometry { Point, Segment, turn }
import ./refusal { Refusal }
import ./ring { Corner, Ring }
import ./sequence { Sequence }

// The part of a ring's edge that's still ahead of the sweep line. Going up across it, we enter its
// polygon if it's a floor, and otherwise leave it.
data Edge { end: Point, ring: Size, polygon: Size, is_floor: Bool }

// A border that has started, and not yet ended. It's the ceiling of one
// polygon, the floor of another, or both. Its segment goes as far as the nearer of their ends.
data Strand { segment: Segment, ceiling: Edge?, floor: Edge? }

type Sweep {
  rings: [Ring],
  line: Sequence<Strand>,     // From the lowest strand to the highest.
  last_vertex: List<Point?>,  // By ring, where the sweep last met it.
}

// The random numbers only keep the sweep line's tree balanced.
pub fn check(rings: [Ring], edit rng: random.Rng) fails Refusal {
  claim terminates

  sweep_rings(rings, edit rng) catch refused {
    // A broken polygon can seem to clash with a sound neighbour, as when it crosses an edge that
    // they share, or has a hole that's inside out.
    for suspect in refused.polygons {
      check_alone(rings.filter(each_ring => each_ring.polygon == suspect), edit rng)
    }

    fail refused
  }
}

// Checks the rings of one polygon, as if there were no others.
fn check_alone(rings: [Ring], edit rng: random.Rng) fails Refusal {
  for one in rings {
    sweep_rings([Ring.outline(one.polygon, one.corners)], edit rng)
  }

  if rings.size == 1 { return }

  // Each ring is simple, so if they clash, a hole is in the wrong place.
  sweep_rings(rings, edit rng) catch refused { fail Refusal { ..refused, fault: :misplaced_hole } }
}

fn sweep_rings(rings: [Ring], edit rng: random.Rng) fails Refusal {
  var sweep = Sweep {
    rings,
    line: Sequence.new(),
    last_vertex: List<Point?>.filled(rings.size, none),
  }

  all_corners = ring.sorted_corners(rings)
  for corners in all_corners.chunks_by(corner => corner.at) { sweep.pass(corners, edit rng) }
}

// Moves the line past one vertex, given all the corners that are there.
fn Sweep.pass(edit self, corners: [Corner], edit rng: random.Rng) fails Refusal {
  point = corners[0].at
  var arriving = @line.split_off(strand => strand.segment.side_of(point) == :above)
  higher = arriving.split_off(strand => strand.segment.side_of(point) == :on)

  passing = edges_past(arriving, point)
  var edges = copy passing
  for edge in passing { @meet(edge.ring, point) }
  for corner in corners {
    @meet(corner.ring, point)
    polygon = @rings[corner.ring].polygon
    for (end, is_floor) in [(corner.previous, false), (corner.next, true)] {
      if point < end {
        edges.push(Edge { end, ring: corner.ring, polygon, is_floor })
      }
    }
  }

  edges.sort_with((a, b) => is_reached_first(point, a, b))
  var beneath = @line.last()
  check_owners(point, beneath?.floor?.polygon, edges)
  check_in_line(point, passing)
  for strand in start_strands(point, edges) {
    check_apart(beneath, strand)
    @line.push(strand, edit rng)
    beneath = strand
  }

  check_apart(beneath, higher.first())
  @line.append(higher)
}

// Returns the edges that carry on, of the strands that end at a point.
fn edges_past(strands: Sequence<Strand>, point: Point) -> List<Edge> {
  var edges = List<Edge>()
  strands.each(strand => {
    for side in [strand.ceiling, strand.floor] {
      if side is some(edge) and edge.end != point { edges.push(edge) }
    }
  })

  edges
}

// A simple ring goes through a vertex at most once, whether at a corner or along an edge.
fn Sweep.meet(edit self, ring_number: Size, vertex: Point) fails Refusal {
  if @last_vertex[ring_number] == vertex {
    fail refusal.not_simple(@rings[ring_number].polygon, vertex)
  }

  @last_vertex[ring_number] = vertex
}

// Orders the edges that leave a point from the lowest to the highest. Where some coincide, we leave
// one polygon before we enter the next.
fn is_reached_first(point: Point, a: Edge, b: Edge) -> Bool {
  area = turn(point, a.end, b.end)
  area > 0 or (area == 0 and not a.is_floor and b.is_floor)
}

// Goes up across the edges that leave a point, starting in the gap that `lowest_owner` has. We must
// leave only the polygon that we're in, and enter one only from unowned ground.
fn check_owners(point: Point, lowest_owner: Size?, edges: [Edge]) fails Refusal {
  var owner = lowest_owner
  for edge in edges {
    if edge.is_floor {
      if owner is some(other) {
        fail refusal.between(other, edge.polygon, :interiors_overlap, point)
      }

      owner = edge.polygon
    } else {
      if owner != edge.polygon { fail refusal.not_simple(edge.polygon, point) }
      owner = none
    }
  }
}

// Edges that pass through a vertex cross there, unless they're in line. They may never have been
// adjacent, and the owners round the vertex can still be in order, if holes have corners there.
fn check_in_line(point: Point, passing: [Edge]) fails Refusal {
  first = passing.first() else return
  if passing.first_where(edge => turn(point, first.end, edge.end) != 0) is some(other) {
    fail refusal.between(first.polygon, other.polygon, :edges_cross, point)
  }
}

// Makes a strand for each direction in which edges leave a vertex. Their owners have been checked,
// so edges that coincide are a ceiling and then a floor.
fn start_strands(point: Point, edges: [Edge]) -> List<Strand> {
  var strands = List<Strand>()
  for edge in edges {
    if edit strands.last() is some(shared) and shared.segment.side_of(edge.end) == :on {
      shared.floor = edge
      if edge.end < shared.segment.to { shared.segment = Segment { from: point, to: edge.end } }
    } else {
      strands.push(Strand {
        segment: Segment { from: point, to: edge.end },
        ceiling: if edge.is_floor { none } else { edge },
        floor: if edge.is_floor { edge } else { none },
      })
    }
  }

  strands
}

// Refuses two strands that have just become adjacent, if they're going to cross.
fn check_apart(lower: Strand?, upper: Strand?) fails Refusal {
  if lower is some(a) and upper is some(b) and a.segment.crosses(b.segment) {
    fail refusal.between(
      a.polygon(),
      b.polygon(),
      :edges_cross,
      edge_crossing.near(a.segment, b.segment),
    )
  }
}

// Returns a polygon that has an edge along this strand.
fn Strand.polygon(self) -> Size {
  (@floor else @ceiling else panic("a strand has an edge")).polygon
}
