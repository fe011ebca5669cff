// Lemmas that carry a solid's rules over to its pieces.

import ../exact { Fraction, Row, row }
import ../planes { Plane }
import ../shapes { Shape, have_room }
import ./halves

// A point that's inside the planes can be moved toward a corner, until it's below `cap` too.
pub proof fn room_is_left(planes: [Plane], corner: Fraction, cap: Plane) {
  require have_room(planes), corner.w >= 0, corner.is_in(planes), corner.height(row(cap)) < 0
  claim have_room(planes + [cap])

  prove every point: Fraction {
    if point.w > 0 and point.is_inside(planes) { have_room(planes + [cap]) }
  } by {
    steps = max(point.height(row(cap)), 0) + 1
    moved = toward(point, corner, steps)
    prove every plane in planes + [cap] { moved.height(row(plane)) < 0 } by {
      moving_adds_height(point, corner, steps, row(plane))
    }
  }
}

pub spec fn toward(point: Fraction, corner: Fraction, steps: Int) -> Fraction {
  Fraction {
    x: point.x + steps * corner.x,
    y: point.y + steps * corner.y,
    z: point.z + steps * corner.z,
    w: point.w + steps * corner.w,
  }
}

proof fn moving_adds_height(point: Fraction, corner: Fraction, steps: Int, plane: Row) {
  spec moved = toward(point, corner, steps).height(plane)

  require steps > 0

  claim if corner.height(plane) <= 0 { moved <= point.height(plane) }
  claim if corner.height(plane) < 0 { moved <= point.height(plane) - steps }
}

pub proof fn fewer_planes_have_room(planes: [Plane], fewer: [Plane]) {
  require have_room(planes), every plane in fewer { planes.has(plane) }
  claim have_room(fewer)
}

// Cutting a shape by one more plane keeps it within the trimmers, if it has a corner below that
// one.
pub proof fn piece_is_within(piece: Shape, whole: Shape, trimmers: [Plane], cap: Plane) {
  require whole.is_within(trimmers), piece.is_piece(whole, cap), whole.has_corner(:below, cap)
  claim piece.is_within(trimmers + [cap])
  claim if whole.is_bounded() { piece.is_bounded() }

  room_is_beside(whole, trimmers, cap)
  fewer_planes_have_room(trimmers + whole.planes + [cap], trimmers + [cap] + piece.planes)
  horizon = row(Plane.horizon())
  prove every point: Fraction { point.height(horizon) == -point.w }
  prove every point in piece.points {
    point.w >= 0 and point.is_in(trimmers) and if whole.is_bounded() { point.w > 0 }
  } by {
    halves.sides_with_corners(point, whole.points, horizon)
  }
}

// The same, for a trimmer that has nothing to cut off.
pub proof fn whole_is_within(whole: Shape, trimmers: [Plane], trimmer: Plane) {
  require whole.is_within(trimmers),
    whole.has_corner(:below, trimmer),
    not whole.has_corner(:above, trimmer)
  claim whole.is_within(trimmers + [trimmer])

  room_is_beside(whole, trimmers, trimmer)
}

proof fn room_is_beside(whole: Shape, trimmers: [Plane], cap: Plane) {
  require whole.is_within(trimmers), whole.has_corner(:below, cap)
  claim have_room(trimmers + whole.planes + [cap])

  prove every corner in whole.points {
    if corner.side(cap) is :below { have_room(trimmers + whole.planes + [cap]) }
  } by {
    room_is_left(trimmers + whole.planes, corner, cap)
  }
}

pub proof fn piece_is_solid(piece: Shape, whole: Shape, cap: Plane) {
  require whole.is_solid(), piece.is_piece(whole, cap), whole.has_corner(:below, cap)
  claim piece.is_solid()

  piece_is_within(piece, whole, [], cap)
}

pub proof fn crossings_are_points(whole: Shape, crossings: [Fraction], plane: Plane) {
  require whole.is_bounded(), whole.has_crossings(crossings, whole.edges.size, plane)
  claim every point in crossings { point.w > 0 }

  prove every point: Fraction { point.height(row(Plane.horizon())) == -point.w }
}

pub proof fn opposite_planes_leave_no_room(planes: [Plane], plane: Plane) {
  require planes.has(plane), planes.has(plane.flipped())
  claim not have_room(planes)
}

pub proof fn corner_inside_leaves_room(shape: Shape, planes: [Plane]) {
  require shape.is_solid(), any corner in shape.points { corner.is_inside(planes) }
  claim have_room(shape.planes + planes)

  prove every corner in shape.points {
    if corner.is_inside(planes) { have_room(shape.planes + planes) }
  } by {
    room_is_left_by_all(shape.planes, corner, planes)
  }
}

proof fn room_is_left_by_all(planes: [Plane], corner: Fraction, caps: [Plane]) {
  require have_room(planes), corner.w >= 0, corner.is_in(planes), corner.is_inside(caps)
  decreases caps.size
  claim have_room(planes + caps)

  if caps.last() is some(cap) {
    rest = caps[..caps.size - 1]
    room_is_left_by_all(planes, corner, rest)
    room_is_left(planes + rest, corner, cap)
  }
}
