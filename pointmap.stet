// Finds which of a fixed set of labelled polygons contains a point.

pub module

import ./src/geometry

pub type Point = geometry.Point
