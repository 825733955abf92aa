// What the line of the sweep for clashes holds.
//
// Strands that coincide are ordered as if each polygon had shrunk very slightly, and a later one by
// more. So neighbours have a gap between them, and a polygon's copy lies inside it.

import ./cover { Cover }
import ./edges { Course, Edge }
import ./geometry { Point, turn }

pub type BundleId = Size

// A strand is one polygon's loose edge, or a bundle of edges that coincide.
pub type Load = loose(Size) | bundle(BundleId)

// `above` has the polygons that cover the ground just over it.
pub data Strand { course: Course, load: Load, above: Cover = :bare }

pub fn Strand.of(edge: Edge) -> Strand {
  Strand { course: edge.course, load: :loose(edge.polygon) }
}

pub fn Strand.loose_edge(self) -> Edge? {
  if @load is :loose(polygon) { Edge { course: @course, polygon } } else { none }
}

// Says whether it goes on past a stop that it has reached.
pub fn Strand.passes(self, stop: Point) -> Bool { @course.segment.to != stop }

pub fn Strand.leaves_under(self, other: Strand, stop: Point) -> Bool {
  area = turn(stop, @course.segment.to, other.course.segment.to)
  area > 0 or (area == 0 and @lift() < other.lift())
}

// Says how far it moves up as the polygons shrink. A bundle lies inside the loose edges along it.
pub fn Strand.lift(self) -> Int {
  inward = match @load {
    :loose(polygon) => 1 + polygon
    :bundle(_) => Int.max_value()
  }

  if @course.is_floor { inward } else { -inward }
}
