// The edges of the sweep for clashes, and how they lie compared with each other at a stop.

import ./geometry { Point, Segment, Side, turn }

// Where an edge lies. Going up across it, we enter its polygon if it's a floor, and otherwise
// leave.
pub data Course { segment: Segment, is_floor: Bool }

pub data Edge { course: Course, polygon: Size }

// An edge is `along` another if they coincide, and their polygons are on the same side.
pub type Depth = outside | along | inside

// Says how far another edge, which meets this one, goes into its polygon there.
pub fn Course.depth_of(self, other: Course) -> Depth {
  inside: Side = if @is_floor { :above } else { :below }
  (from, to) = (@segment.side_of(other.segment.from), @segment.side_of(other.segment.to))
  if from == :on and to == :on and other.is_floor == @is_floor { return :along }
  if from == inside or to == inside { :inside } else { :outside }
}

// Returns the lowest and highest of the edges that end at a stop, and of those that start there. If
// these keep to one side of a line through the stop, so do all the rest.
pub fn outermost(stop: Point, own: [Edge]) -> List<Edge> {
  ending = own.filter(edge => edge.course.segment.to == stop)
  starting = own.filter(edge => edge.course.segment.from == stop)
  extremes(ending, (a, b) => turn(stop, b.from, a.from))
    + extremes(starting, (a, b) => turn(stop, a.to, b.to))
}

// `rise` has the sign of the second segment's height over the first.
fn extremes(edges: [Edge], rise: fn(Segment, Segment) -> i128) -> List<Edge> {
  var lowest = edges.first() else return []
  var highest = lowest
  for edge in edges {
    if is_lower(edge.course, lowest.course, rise) { lowest = edge }
    if is_lower(highest.course, edge.course, rise) { highest = edge }
  }

  [lowest, highest]
}

// Where edges coincide, we leave one polygon before we enter the next.
fn is_lower(a: Course, b: Course, rise: fn(Segment, Segment) -> i128) -> Bool {
  height = rise(a.segment, b.segment)
  height > 0 or (height == 0 and not a.is_floor and b.is_floor)
}
