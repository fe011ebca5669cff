// Cuts convex solids by planes with integer coefficients, without rounding.
//
// Each corner is stored as the meeting of three of the planes that you gave, so the numbers are no
// wider after a million cuts than after one.

pub module

import ./geometry/bounds { Bounds, BoundsTree }
import ./geometry/corners
import ./geometry/faces
import ./geometry/planes
import ./geometry/polyhedra
import ./geometry/regions
import ./geometry/segments

// A plane is refused if a coefficient is further from zero than this, which is 10^18.
pub const max_coefficient = planes.max_coefficient

pub type Coefficient = planes.Coefficient
pub type Plane = planes.Plane
pub type PlaneError = planes.PlaneError
pub type Point = planes.Point

pub type Corner = corners.Corner
pub type Side = corners.Side

pub type Face = faces.Face
pub type Solid = polyhedra.Solid
pub type SolidError = polyhedra.SolidError

pub type Cut = polyhedra.Cut
pub type Pieces = polyhedra.Pieces

pub type Region = regions.Region
pub type Relation = regions.Relation
pub type Segment = segments.Segment

// Two solids that touch or overlap, by their indexes. `first` is less than `second`.
pub data Contact { first: Size, second: Size, relation: Relation }

// Finds every pair of solids that touch or overlap, in order of their indexes. Any pair that isn't
// listed stands apart.
pub fn contacts(solids: [Solid]) -> List<Contact> {
  boxes = solids.map(solid => Bounds.around(solid))
  tree = BoundsTree(boxes)

  var found = List<Contact>()
  for first, solid in solids {
    var nearby = tree.meeting(boxes[first])
    nearby.retain(second => second > first)
    nearby.sort()
    for second in nearby {
      relation = solid.relation(solids[second])
      if relation is not :apart { found.push(Contact { first, second, relation }) }
    }
  }

  found
}
