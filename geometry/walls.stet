// Tells solids apart by the planes that pass between them.

import ./corners { Side }
import ./planes { Plane }
import ./polyhedra { Solid }

// Whether the solids' boxes, or a face of either, show that they don't overlap. That's quicker than
// `relation`, but misses those that only a plane along an edge of each would part.
pub fn are_plainly_parted(solid: Solid, other: Solid) -> Bool {
  not solid.bounds.meets(other.bounds)
    or solid.planes.any(plane => not reaches(other, :below, plane))
    or other.planes.any(plane => not reaches(solid, :below, plane))
}

// Whether the solid has a corner on that side of the plane.
fn reaches(solid: Solid, side: Side, plane: Plane) -> Bool {
  if solid.bounds.is_clearly_below(plane) { return side is :below }
  if solid.bounds.is_clearly_above(plane) { return side is :above }
  solid.corners.any(corner => corner.side(plane) == side)
}

// For each solid, the indexes of the others that it might meet, in order.
pub fn nearby(solids: [Solid], others: [Solid]) -> List<List<Size>> {
  solids.map(solid => {
    var found = List<Size>()
    for index, other in others {
      if solid.bounds.meets(other.bounds) { found.push(index) }
    }

    found
  })
}
