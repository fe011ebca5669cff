// What a cut does to one edge. An edge lies where two planes meet, and the order of its ends has to
// agree with the order of its planes. That's what makes w positive at each corner that a cut adds.

import ../exact { Fraction, Row, meet }
import ../planes { Offset }

// The edge is on both planes, and points along the cross product of their normals. Any other two
// planes that tell its ends apart have to agree about that.
pub spec fn runs_along(start: Fraction, end: Fraction, left: Row, right: Row) -> Bool {
  opaque

  is_on_both(start, left, right) and is_on_both(end, left, right) and every p: Row {
    every q: Row {
      if sweep(start, end, p, q) > 0 { meet(left, right, p).height(q) > 0 }
    }
  }
}

pub spec fn is_on_both(point: Fraction, left: Row, right: Row) -> Bool {
  point.height(left) == 0 and point.height(right) == 0
}

// The height above q of the place where the edge crosses p, if it does so going upward.
pub spec fn sweep(start: Fraction, end: Fraction, p: Row, q: Row) -> Int {
  opaque

  end.height(p) * start.height(q) - start.height(p) * end.height(q)
}

// Whether the point is in the convex hull of the corners: no plane separates it from them.
pub spec fn is_among(point: Fraction, corners: [Fraction]) -> Bool {
  opaque

  every plane: Row {
    (if are_on_or_below(corners, plane) { point.height(plane) <= 0 })
      and (if are_below(corners, plane) { point.height(plane) < 0 })
  }
}

pub spec fn are_on_or_below(corners: [Fraction], plane: Row) -> Bool {
  every corner in corners { corner.height(plane) <= 0 }
}

pub spec fn are_below(corners: [Fraction], plane: Row) -> Bool {
  every corner in corners { corner.height(plane) < 0 }
}

// Whether some plane has all of the first points strictly below it, and all of the others above.
pub spec fn are_separate(points: [Fraction], others: [Fraction]) -> Bool {
  opaque

  any separator: Row {
    are_below(points, separator) and every other in others { other.height(separator) > 0 }
  }
}

pub proof fn separation_is_mutual(points: [Fraction], others: [Fraction]) {
  require are_separate(points, others)
  claim are_separate(others, points)

  prove every separator: Row {
    if are_below(points, separator) and (every other in others { other.height(separator) > 0 }) {
      are_separate(others, points)
    }
  } by {
    prove every point: Fraction {
      point.height(separator.flipped()) == -point.height(separator)
    }
  }
}

pub proof fn meet_is_on_its_planes(p: Row, q: Row, r: Row) {
  claim is_on_both(meet(p, q, r), p, q) and meet(p, q, r).height(r) == 0
}

pub proof fn meet_goes_round(p: Row, q: Row, r: Row) {
  claim meet(q, r, p) == meet(p, q, r), meet(r, p, q) == meet(p, q, r)
}

pub proof fn meet_moves(p: Row, q: Row, r: Row, offset: Offset) {
  claim meet(p.moved(offset), q.moved(offset), r.moved(offset)) == meet(p, q, r).moved(offset)
}

// A height above a fourth plane is a 4 by 4 determinant.
pub proof fn swapping_negates(p: Row, q: Row, r: Row, s: Row) {
  claim meet(q, p, r).height(s) == -meet(p, q, r).height(s)
  claim meet(p, r, q).height(s) == -meet(p, q, r).height(s)
  claim meet(p, q, s).height(r) == -meet(p, q, r).height(s)
}

// Along a line, a point's heights above any three planes depend on each other.
proof fn three_heights(point: Fraction, left: Row, right: Row, p: Row, q: Row, r: Row) {
  require is_on_both(point, left, right)
  claim point.height(p) * meet(left, right, q).height(r)
    == point.height(q) * meet(left, right, p).height(r)
      - point.height(r) * meet(left, right, p).height(q)

  (at_p, at_q) = (meet(left, right, p), meet(left, right, q))
  (above_p, above_q, scale) = (point.height(p), point.height(q), at_p.height(q))
  height_is_linear(point, scale, at_p, above_q, at_q, -above_p, r)
}

proof fn height_is_linear(sum: Fraction, k: Int, u: Fraction, m: Int, v: Fraction, n: Int, r: Row) {
  require sum.x * k == u.x * m + v.x * n, sum.y * k == u.y * m + v.y * n
  require sum.z * k == u.z * m + v.z * n, sum.w * k == u.w * m + v.w * n
  claim sum.height(r) * k == u.height(r) * m + v.height(r) * n
}

pub proof fn ends_are_on_both(start: Fraction, end: Fraction, left: Row, right: Row) {
  require runs_along(start, end, left, right)
  claim is_on_both(start, left, right), is_on_both(end, left, right)
}

proof fn sweep_agrees(start: Fraction, end: Fraction, left: Row, right: Row, p: Row, q: Row) {
  require runs_along(start, end, left, right)
  claim if sweep(start, end, p, q) > 0 { meet(left, right, p).height(q) > 0 }
  claim if sweep(start, end, p, q) < 0 { meet(left, right, p).height(q) < 0 }

  prove sweep(start, end, q, p) == -sweep(start, end, p, q)
}

pub proof fn runs_back(start: Fraction, end: Fraction, left: Row, right: Row) {
  require runs_along(start, end, left, right)
  claim runs_along(end, start, right, left)

  prove every p: Row {
    every q: Row {
      if sweep(end, start, p, q) > 0 { meet(right, left, p).height(q) > 0 }
    }
  } by {
    sweep_agrees(start, end, left, right, p, q)
  }
}

// An edge that starts below a plane is still in order if it's cut off there.
pub proof fn shortened_edge(start: Fraction, left: Row, right: Row, plane: Row) {
  spec end = meet(left, right, plane)

  require is_on_both(start, left, right), start.height(plane) < 0

  claim runs_along(start, end, left, right)

  prove every p: Row {
    every q: Row {
      if sweep(start, end, p, q) > 0 { meet(left, right, p).height(q) > 0 }
    }
  } by {
    three_heights(start, left, right, plane, p, q)
  }
}

// The corner where an edge crosses a plane is between the edge's ends. Both ends are below `roof`,
// which rules out two opposite directions.
proof fn crossing_is_between(
  start: Fraction,
  end: Fraction,
  left: Row,
  right: Row,
  plane: Row,
  roof: Row,
  other: Row,
) {
  spec crossing = meet(left, right, plane)

  require runs_along(start, end, left, right), start.height(plane) < 0 < end.height(plane)
  require start.height(roof) < 0, end.height(roof) < 0
  require start.height(other) <= 0, end.height(other) <= 0

  claim crossing.height(other) <= 0
  claim if start.height(other) < 0 { crossing.height(other) < 0 }

  if start.height(other) < 0 or end.height(other) < 0 {
    sweep_agrees(start, end, left, right, plane, other)
  } else {
    three_heights(start, left, right, plane, other, roof)
    three_heights(end, left, right, plane, other, roof)
  }
}

pub proof fn crossing_is_among(
  corners: [Fraction],
  start: Fraction,
  end: Fraction,
  left: Row,
  right: Row,
  plane: Row,
  roof: Row,
) {
  spec crossing = meet(left, right, plane)

  require runs_along(start, end, left, right), start.height(plane) < 0 < end.height(plane)
  require corners.has(start), corners.has(end), are_below(corners, roof)

  claim is_among(crossing, corners)

  prove every other: Row {
    if are_on_or_below(corners, other) {
      crossing.height(other) <= 0 and (if are_below(corners, other) { crossing.height(other) < 0 })
    }
  } by {
    crossing_is_between(start, end, left, right, plane, roof, other)
  }
}

// An edge that goes up through a plane, or to it or from it, meets it at a point with w > 0.
pub proof fn edge_goes_up(
  start: Fraction,
  end: Fraction,
  left: Row,
  right: Row,
  plane: Row,
  roof: Row,
) {
  require runs_along(start, end, left, right), start.height(roof) < 0, end.height(roof) < 0
  require start.height(plane) <= 0 <= end.height(plane), start.height(plane) < end.height(plane)
  claim meet(left, right, plane).height(roof) < 0

  sweep_agrees(start, end, left, right, plane, roof)
}

// An edge of a face meets a cap at `exit`, going up. The face's new edge on the cap is then in
// order, wherever it ends, as long as that isn't beyond the first edge's other plane.
pub proof fn edge_on_cap(
  exit: Fraction,
  entry: Fraction,
  face: Row,
  border: Row,
  cap: Row,
  roof: Row,
) {
  require is_on_both(exit, face, border), exit.height(cap) == 0, exit.height(roof) < 0
  require meet(face, border, cap).height(roof) < 0
  require is_on_both(entry, face, cap), entry.height(border) <= 0
  claim runs_along(exit, entry, face, cap)

  swapping_negates(face, border, cap, roof)
  prove every p: Row {
    every q: Row {
      if sweep(exit, entry, p, q) > 0 { meet(face, cap, p).height(q) > 0 }
    }
  } by {
    sweep_is_in_proportion(exit, entry, face, cap, border, roof, p, q)
  }
}

proof fn sweep_is_in_proportion(
  start: Fraction,
  end: Fraction,
  left: Row,
  right: Row,
  border: Row,
  roof: Row,
  p: Row,
  q: Row,
) {
  spec corner = meet(left, right, border)

  require is_on_both(start, left, right), is_on_both(end, left, right), start.height(border) == 0

  claim sweep(start, end, p, q) * corner.height(roof)
    == start.height(roof) * end.height(border) * meet(left, right, p).height(q)

  three_heights(start, left, right, border, p, roof)
  three_heights(start, left, right, border, q, roof)
  three_heights(end, left, right, border, p, q)
  unfold sweep(start, end, p, q)
}
