// What two solids have in common.

import ./corners { Corner }
import ./faces { Face }
import ./polyhedra { Solid }
import ./segments { Segment }

// A convex part of space. Each case is the smallest that fits, so a face has area, and a solid has
// volume.
pub type Region = empty | point(Corner) | segment(Segment) | face(Face) | solid(Solid)

// Solids overlap if they share some volume, and touch if they share only points on their surfaces.
pub type Relation = apart | touching | overlapping

// How two solids stand, if this is their intersection.
pub fn Region.relation(self) -> Relation {
  match self {
    :empty => :apart
    :point(_) | :segment(_) | :face(_) => :touching
    :solid(_) => :overlapping
  }
}
