// Lemmas for cutting by many planes.

import ../exact { Fraction, row }
import ../planes { Plane }
import ../polyhedra { Solid }
import ../shapes { Shape }
import ./halves
import ./lines { are_on_or_below, is_among }

// Whether the shape is inside the whole, and none of the planes goes through it.
pub spec fn is_cell(shape: Shape, whole: Shape, planes: [Plane]) -> Bool {
  opaque

  (every point in shape.points { is_among(point, whole.points) })
    and every plane in planes { not shape.is_split_by(plane) }
}

// A point, and a rule to try there: that it isn't lost, or that it isn't inside two pieces.
pub spec data Probe { point: Fraction, is_for_loss: Bool }

// Both rules say that a cut never lowers the total of this over all of the pieces.
pub spec fn Probe.score(self, shape: Shape) -> Int {
  opaque

  if @is_for_loss { Int(@point.is_in(shape.planes)) } else { -Int(shape.surrounds(@point)) }
}

pub spec fn pieces_score(pieces: [Solid], probe: Probe) -> Int {
  pieces.sum(piece => probe.score(piece.shape()))
}

pub proof fn whole_is_cell(whole: Shape) {
  claim is_cell(whole, whole, [])
  claim every plane: Plane { whole.is_split_by(plane) or is_cell(whole, whole, [plane]) }
}

pub proof fn halves_are_cells(below: Shape, above: Shape, whole: Shape, plane: Plane) {
  require below.is_piece(whole, plane),
    above.is_piece(whole, plane.flipped()),
    whole.is_split_by(plane)
  claim is_cell(below, whole, [plane]), is_cell(above, whole, [plane])
  claim every probe: Probe {
    probe.score(below) + probe.score(above) >= probe.score(whole)
  } by {
    // A point that's inside a piece is strictly on its side of the plane, so it's not in both.
    piece_surrounds_less(below, whole, plane, probe.point)
    piece_surrounds_less(above, whole, plane.flipped(), probe.point)
  }
}

proof fn piece_surrounds_less(piece: Shape, whole: Shape, cap: Plane, point: Fraction) {
  require piece.is_piece(whole, cap), whole.has_corner(:below, cap)
  claim if piece.surrounds(point) { whole.surrounds(point) and point.height(row(cap)) < 0 }
}

pub proof fn cell_of_cell(
  cell: Shape,
  middle: Shape,
  whole: Shape,
  first: [Plane],
  later: [Plane],
) {
  require is_cell(middle, whole, first), is_cell(cell, middle, later)
  claim is_cell(cell, whole, first + later)

  prove every plane in first { not cell.is_split_by(plane) } by {
    halves.flipping_swaps_sides(plane)
    prove are_on_or_below(middle.points, row(plane))
      or are_on_or_below(middle.points, row(plane).flipped())
  }
}

pub proof fn cell_is_in_whole(cell: Shape, whole: Shape, planes: [Plane]) {
  require is_cell(cell, whole, planes), whole.is_convex()
  claim every plane in planes { not cell.is_split_by(plane) }
  claim every point in cell.points { point.is_in(whole.planes) }
}
