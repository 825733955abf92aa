// The edges of the sweep for clashes, and how they lie compared with each other at a stop.
//
// Edges that coincide are ordered as if each polygon had shrunk very slightly, and a later one by
// more. So neighbours have a gap between them, and a polygon's copy lies inside it.

import ./geometry { Point, Segment, Side, turn }

// Going up across an edge, we enter its polygon if it's a floor, and otherwise leave it.
pub data Edge { segment: Segment, polygon: Size, is_floor: Bool }

// An edge is `along` another if they coincide, and their polygons are on the same side.
pub type Depth = outside | along | inside

// Says how far another edge, which meets this one, goes into its polygon there.
pub fn Edge.depth_of(self, other: Edge) -> Depth {
  inside: Side = if @is_floor { :above } else { :below }
  (from, to) = (@segment.side_of(other.segment.from), @segment.side_of(other.segment.to))
  if from == :on and to == :on and other.is_floor == @is_floor { return :along }
  if from == inside or to == inside { :inside } else { :outside }
}

// Says how far an edge moves up when its polygon shrinks.
pub fn Edge.lift(self) -> Int {
  if @is_floor { 1 + @polygon } else { -1 - @polygon }
}

// Returns the lowest and highest of the edges that end at a stop, and of those that start there. If
// these keep to one side of a line through the stop, so do all the rest.
pub fn outermost(stop: Point, own: [Edge]) -> List<Edge> {
  extremes(own.filter(edge => edge.segment.to == stop), (a, b) => arrives_lower(stop, a, b))
    + extremes(own.filter(edge => edge.segment.from == stop), (a, b) => leaves_lower(stop, a, b))
}

fn extremes(edges: [Edge], is_lower: fn(Edge, Edge) -> Bool) -> List<Edge> {
  var lowest = edges.first() else return []
  var highest = lowest
  for edge in edges {
    if is_lower(edge, lowest) { lowest = edge }
    if is_lower(highest, edge) { highest = edge }
  }

  [lowest, highest]
}

fn arrives_lower(stop: Point, a: Edge, b: Edge) -> Bool {
  area = turn(stop, a.segment.from, b.segment.from)
  area < 0 or (area == 0 and a.lift() < b.lift())
}

pub fn leaves_lower(stop: Point, a: Edge, b: Edge) -> Bool {
  area = turn(stop, a.segment.to, b.segment.to)
  area > 0 or (area == 0 and a.lift() < b.lift())
}
