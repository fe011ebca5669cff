// Flat convex polygons in space.

import ./corners { Corner }
import ./planes { Plane }

// The corners run counterclockwise, seen from above the plane. The face lies below each of its
// borders, and border i passes through corner i and the next one.
pub type Face {
  pub readonly plane: Plane,
  pub readonly corners: List<Corner>,
  pub readonly borders: List<Plane>,
} where corners.size >= 3 and borders.size == corners.size

internal fn Face.new(plane: Plane, take corners: List<Corner>, take borders: List<Plane>) -> Face {
  Face { plane, corners, borders }
}
