// Lemmas for each step of making a piece. Packed and listed outlines both use them.

import ../corners { Side }
import ../exact { Fraction, Row, meet, row }
import ../planes { Plane }
import ../shapes { Shape, is_edge, is_edge_both_ways, is_exit, is_remnant, is_ring }
import ../sides { Sides }
import ./lines { are_below, are_on_or_below, is_among, is_on_both, runs_along }

pub proof fn edge_is_in_order(whole: Shape, at: Int) {
  require whole.is_convex(), 0 <= at < whole.edges.size
  claim is_edge(whole.edges[at], whole.planes, whole.points)
}

pub proof fn edges_run_both_ways(whole: Shape) {
  require whole.is_convex()
  claim every edge in whole.edges { is_edge_both_ways(edge, whole.planes, whole.points) } by {
    lines.runs_back(
      whole.points[edge.start],
      whole.points[edge.end],
      row(whole.planes[edge.left]),
      row(whole.planes[edge.right]),
    )
  }
}

pub proof fn corners_are_among(corners: [Fraction]) {
  claim every point in corners { is_among(point, corners) }
}

// A point among the corners is on the same side of a plane as they all are.
pub proof fn sides_with_corners(point: Fraction, corners: [Fraction], plane: Row) {
  require is_among(point, corners)
  claim if are_on_or_below(corners, plane) { point.height(plane) <= 0 }
  claim if are_below(corners, plane) { point.height(plane) < 0 }
}

pub proof fn among_corners_is_in(point: Fraction, whole: Shape) {
  require whole.is_convex(), is_among(point, whole.points)
  claim point.is_in(whole.planes)
}

pub proof fn sides_are_found(sides: Sides, shape: Shape, plane: Plane) {
  require sides.are_of(shape.points, plane)
  claim every side: Side { sides.all.has(side) == shape.has_corner(side, plane) }
  claim shape.has_corner(:below, plane.flipped()) == shape.has_corner(:above, plane)
}

pub proof fn crossing_is_added(
  whole: Shape,
  found: [Fraction],
  point: Fraction,
  at: Int,
  plane: Plane,
) {
  require whole.is_convex(), whole.has_crossings(found, at, plane)
  require whole.crosses(at, plane), whole.is_crossing(point, at, plane)
  claim whole.has_crossings(found + [point], at + 1, plane)

  edge = whole.edges[at]
  (start, end) = (whole.points[edge.start], whole.points[edge.end])
  (left, right) = (row(whole.planes[edge.left]), row(whole.planes[edge.right]))
  lines.runs_back(start, end, left, right)
  lines.meet_is_on_its_planes(left, right, row(plane))
  prove every roof: Row {
    if are_below(whole.points, roof) { is_among(point, whole.points) }
  } by {
    if start.height(row(plane)) < 0 {
      lines.crossing_is_among(whole.points, start, end, left, right, row(plane), roof)
    } else {
      lines.crossing_is_among(whole.points, end, start, right, left, row(plane), roof)
    }
  }
}

pub proof fn no_crossings_between(
  whole: Shape,
  found: [Fraction],
  start: Int,
  end: Int,
  plane: Plane,
) {
  require 0 <= start <= end, every at in start..end { not whole.crosses(at, plane) }
  decreases end
  claim whole.crossing_count(end, plane) == whole.crossing_count(start, plane)
  claim whole.has_crossings(found, end, plane) == whole.has_crossings(found, start, plane)

  if end > start { no_crossings_between(whole, found, start, end - 1, plane) }
}

pub proof fn count_grows(whole: Shape, start: Int, end: Int, plane: Plane) {
  require start <= end
  claim whole.crossing_count(start, plane) <= whole.crossing_count(end, plane)
}

pub proof fn flipping_swaps_sides(plane: Plane) {
  claim row(plane.flipped()) == row(plane).flipped()
  claim every point: Fraction {
    point.height(row(plane.flipped())) == -point.height(row(plane))
  }
}

// Both pieces of a cut have the same new corners.
pub proof fn crossings_from_above(whole: Shape, found: [Fraction], plane: Plane) {
  require whole.has_crossings(found, whole.edges.size, plane)
  claim whole.has_crossings(found, whole.edges.size, plane.flipped())

  cap = plane.flipped()
  flipping_swaps_sides(plane)

  prove every left: Row {
    every right: Row { meet(right, left, row(cap)) == meet(left, right, row(plane)) }
  }
}

pub proof fn crossing_is_listed(whole: Shape, found: [Fraction], at: Int, plane: Plane) {
  require whole.has_crossings(found, whole.edges.size, plane), whole.crosses(at, plane)
  claim whole.crossing_count(at, plane) < found.size
  claim whole.is_crossing(found[whole.crossing_count(at, plane)], at, plane)
  claim found[whole.crossing_count(at, plane)].height(row(plane)) == 0
}

pub proof fn crossings_are_among(whole: Shape, found: [Fraction], plane: Plane) {
  require whole.has_crossings(found, whole.edges.size, plane)
  claim found.size == whole.crossing_count(whole.edges.size, plane)
  claim every point in found {
    is_among(point, whole.points) and point.height(row(plane)) == 0
  }
}

// `first` and `last` are the ends of edge `at` in the piece, whose corners are `points`.
pub proof fn edge_is_kept(
  whole: Shape,
  at: Int,
  cap: Plane,
  first: Fraction,
  last: Fraction,
  points: [Fraction],
) {
  spec edge = whole.edges[at]
  spec start = whole.height(edge.start, cap)
  spec end = whole.height(edge.end, cap)

  require whole.is_convex(), 0 <= at < whole.edges.size, is_edge(edge, whole.planes, whole.points)
  require start < 0 or end < 0, points.has(first), points.has(last)
  require every point in points { is_among(point, whole.points) }
  require if start > 0 {
    whole.is_crossing(first, at, cap)
  } else {
    first == whole.points[edge.start]
  }

  require if end > 0 { whole.is_crossing(last, at, cap) } else { last == whole.points[edge.end] }

  claim is_remnant(first, last, whole.planes[edge.left], whole.planes[edge.right], cap, points)
  claim (first.height(row(cap)) == 0) == (start >= 0), (last.height(row(cap)) == 0) == (end >= 0)

  (left, right) = (whole.planes[edge.left], whole.planes[edge.right])
  if start > 0 {
    lines.shortened_edge(last, row(right), row(left), row(cap))
    lines.runs_back(last, first, row(right), row(left))
  }

  if end > 0 { lines.meet_is_on_its_planes(row(left), row(right), row(cap)) }

  if start >= 0 {
    edge_reaches_cap(whole, last, first, right, left, cap, points)
  }

  if end >= 0 {
    edge_reaches_cap(whole, first, last, left, right, cap, points)
  }
}

proof fn edge_reaches_cap(
  whole: Shape,
  start: Fraction,
  exit: Fraction,
  face: Plane,
  border: Plane,
  cap: Plane,
  points: [Fraction],
) {
  require whole.is_convex(), whole.planes.has(border), points.has(start), points.has(exit)
  require every point in points { is_among(point, whole.points) }
  require runs_along(start, exit, row(face), row(border))
  require start.height(row(cap)) < 0, exit.height(row(cap)) == 0
  claim is_exit(exit, face, cap, points)

  prove every entry in points {
    if is_on_both(entry, row(face), row(cap)) { runs_along(exit, entry, row(face), row(cap)) }
  } by {
    among_corners_is_in(entry, whole)
    prove every roof: Row {
      if are_below(whole.points, roof) { runs_along(exit, entry, row(face), row(cap)) }
    } by {
      sides_with_corners(exit, whole.points, roof)
      lines.edge_goes_up(start, exit, row(face), row(border), row(cap), roof)
      lines.edge_on_cap(exit, entry, row(face), row(border), row(cap), roof)
    }
  }
}

pub proof fn face_is_closed(
  exit: Fraction,
  entry: Fraction,
  face: Plane,
  cap: Plane,
  points: [Fraction],
) {
  require is_exit(exit, face, cap, points),
    points.has(entry),
    is_on_both(entry, row(face), row(cap))
  claim runs_along(exit, entry, row(face), row(cap))
}

pub proof fn piece_is_convex(piece: Shape, whole: Shape, cap: Plane) {
  require whole.is_convex(), piece.planes.last() == cap
  require every plane in piece.planes { plane == cap or whole.planes.has(plane) }
  require every point in piece.points {
    is_among(point, whole.points) and point.height(row(cap)) <= 0
  }

  require every edge in piece.edges { is_edge(edge, piece.planes, piece.points) }
  require every point in whole.points { point.height(row(cap)) > 0 or piece.points.has(point) }
  claim piece.is_piece(whole, cap)

  prove every point in piece.points { point.is_in(piece.planes) }
}

pub proof fn ring_is_on_face(points: [Fraction], face: Plane, borders: [Plane]) {
  require is_ring(points, face, borders)
  claim every at in 0..points.size { points[at].side(face) is :on }
}
