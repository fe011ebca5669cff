// Cuts convex solids by planes with integer coefficients, without rounding.
//
// Each corner is stored as the meeting of three of the planes that you gave, so the numbers are no
// wider after a million cuts than after one. Solids make up properties of any shape, and
// `building.check_plan(properties)` says whether those fill a building exactly.

pub module

import ./geometry/corners
import ./geometry/faces
import ./geometry/measures
import ./geometry/neighbors
import ./geometry/planes
import ./geometry/polyhedra
import ./geometry/properties
import ./geometry/regions
import ./geometry/segments

// A plane is refused if a coefficient is further from zero than this, which is 10^18.
pub const max_coefficient = planes.max_coefficient

pub type Coefficient = planes.Coefficient
pub type Offset = planes.Offset
pub type Plane = planes.Plane
pub type PlaneError = planes.PlaneError
pub type Point = planes.Point

pub type Corner = corners.Corner
pub type Side = corners.Side

pub type Face = faces.Face
pub type Solid = polyhedra.Solid
pub type SolidError = polyhedra.SolidError

pub type Volume = measures.Volume

pub type Cut = polyhedra.Cut
pub type Pieces = polyhedra.Pieces

pub type Region = regions.Region
pub type Relation = regions.Relation
pub type Segment = segments.Segment

pub type Halves = properties.Halves
pub type Place = properties.Place
pub type Property = properties.Property

pub type Overhang = properties.Overhang
pub type Overlap = properties.Overlap
pub type PlanReport = properties.PlanReport

pub type Contact = neighbors.Contact

// Finds every pair of solids that touch or overlap, in order of their indexes. Any pair that isn't
// listed stands apart.
pub fn contacts(solids: [Solid]) -> List<Contact> { neighbors.contacts(solids) }
