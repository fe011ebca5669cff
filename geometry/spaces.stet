// What claims say about the space that a list of solids takes up. None of this is compiled.

import ./exact { Fraction }
import ./polyhedra { Solid }
import ./separators { are_parted }
import ./shapes { are_in }

// Whether the point is on or below all the planes of one of the solids.
pub spec fn holds(solids: [Solid], point: Fraction) -> Bool {
  any solid in solids { point.is_in(solid.planes) }
}

// How many of the solids have the point strictly inside the hull of their corners.
pub spec fn depth(solids: [Solid], point: Fraction) -> Int {
  solids.count(solid => solid.shape().surrounds(point))
}

// Whether one of the solids holds all of the piece's corners.
pub spec fn lies_in_one(piece: Solid, solids: [Solid]) -> Bool {
  opaque

  any solid in solids { are_in(piece.shape().points, solid.planes) }
}

// Whether the two share no interior, or else that's what `relation` says of them.
pub spec fn is_clear_of(solid: Solid, other: Solid) -> Bool {
  opaque

  are_parted(solid.shape(), other.shape(), :overlapping)
    or (solid.relation(other) returns _ and solid.relation(other) is not :overlapping)
}

pub spec fn are_clear_of(solids: [Solid], others: [Solid]) -> Bool {
  every solid in solids {
    every other in others { is_clear_of(solid, other) }
  }
}

// Whether the two have no point in common, or else that's what `relation` says of them.
pub spec fn stands_apart(solid: Solid, other: Solid) -> Bool {
  opaque

  are_parted(solid.shape(), other.shape(), :meeting)
    or (solid.relation(other) returns _ and solid.relation(other) is :apart)
}
