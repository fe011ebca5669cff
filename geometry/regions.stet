// What two solids have in common.

import ./corners { Corner }
import ./faces { Face }
import ./planes { Plane }
import ./polyhedra { Solid }
import ./segments { Segment }

// A convex part of space. Each case is the smallest that fits, so a face has area, and a solid has
// volume.
pub type Region = empty | point(Corner) | segment(Segment) | face(Face) | solid(Solid)

// Solids overlap if they share some volume, and touch if they share only points on their surfaces.
pub type Relation = apart | touching | overlapping

// How two solids stand, if this is their intersection.
pub fn Region.relation(self) -> Relation {
  match self {
    :empty => :apart
    :point(_) | :segment(_) | :face(_) => :touching
    :solid(_) => :overlapping
  }
}

internal fn Region.reaches_above(self, plane: Plane) -> Bool {
  match self {
    :empty => false
    :point(corner) => corner.side(plane) is :above
    :segment(segment) => segment.start.side(plane) is :above or segment.end.side(plane) is :above
    :face(face) => face.corners.any(corner => corner.side(plane) is :above)
    :solid(solid) => solid.has_corner(:above, plane)
  }
}

// The part that's on or below a plane, of a region that reaches above it.
internal fn Region.trimmed(self, plane: Plane) -> Region {
  match self {
    :empty | :point(_) => :empty
    :segment(segment) => segment.trimmed(plane)
    :face(face) => face.trimmed(plane)
    :solid(solid) => solid.trimmed(plane)
  }
}
