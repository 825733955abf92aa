// The plane, divided among polygons by borders that meet only at their ends.

import ./geometry { Point, Segment }

// Runs between two vertices, given by position. `above` is the polygon on its upper side, if any.
pub data Border { from: Size, to: Size, above: Size? } where from < to

// The vertices are in ascending order, so comparing two positions compares the points.
pub data Subdivision { polygon_count: Size, vertices: List<Point>, borders: List<Border> }

pub fn Subdivision.segment(self, border: Border) -> Segment {
  Segment { from: @vertices[border.from], to: @vertices[border.to] }
}
