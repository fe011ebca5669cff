// What two solids have in common.

import ./corners { Corner }
import ./exact { Fraction }
import ./faces { Face }
import ./polyhedra { Solid }
import ./segments { Segment }
import ./shapes { points_of }

// A convex part of space. Each case is the smallest that fits, so a face has area, and a solid has
// volume.
pub type Region = empty | point(Corner) | segment(Segment) | face(Face) | solid(Solid)

// Solids overlap if they share some volume, and touch if they share only points on their surfaces.
pub type Relation = apart | touching | overlapping

// How two solids stand, if this is their intersection.
pub fn Region.relation(self) -> Relation {
  match self {
    :empty => :apart
    :point(_) | :segment(_) | :face(_) => :touching
    :solid(_) => :overlapping
  }
}

// Its corners, for claims.
internal spec fn Region.points(self) -> [Fraction] {
  match self {
    :empty => []
    :point(corner) => [corner.point()]
    :segment(segment) => [segment.start.point(), segment.end.point()]
    :face(face) => points_of(face.corners)
    :solid(solid) => points_of(solid.corners)
  }
}
