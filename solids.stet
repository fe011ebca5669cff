// Cuts convex solids by planes with integer coefficients, without rounding.
//
// Each corner is stored as the meeting of three of the planes that you gave, so the numbers are no
// wider after a million cuts than after one.

pub module

import ./geometry/corners
import ./geometry/faces
import ./geometry/planes
import ./geometry/polyhedra
import ./geometry/regions
import ./geometry/segments

pub type Coefficient = planes.Coefficient

pub const max_coefficient = planes.max_coefficient

pub type Plane = planes.Plane
pub type PlaneError = planes.PlaneError
pub type Point = planes.Point

pub type Corner = corners.Corner
pub type Side = corners.Side

pub type Face = faces.Face
pub type Solid = polyhedra.Solid
pub type SolidError = polyhedra.SolidError

pub type Cut = polyhedra.Cut
pub type Pieces = polyhedra.Pieces

pub type Region = regions.Region
pub type Relation = regions.Relation
pub type Segment = segments.Segment
