// Why a moved solid is still a solid. A point's height above a plane is the same once both have
// been moved, and its sign doesn't depend on which planes the point is made of.

import ../exact { Fraction, Row, meet, row }
import ../planes { Offset, Plane }
import ../shapes { Shape, are_moved, have_point, have_room, is_edge, is_same_point }
import ./lines { are_below, runs_along, sweep }

proof fn heights_are_kept(point: Fraction, plane: Row, offset: Offset) {
  claim point.moved(offset).height(plane.moved(offset)) == point.height(plane)
}

// The plane that the offset moves to this one.
spec fn source_of(plane: Row, offset: Offset) -> Row {
  opaque

  claim result.moved(offset) == plane

  Row { ..plane, d: plane.d - plane.a * offset[0] - plane.b * offset[1] - plane.c * offset[2] }
}

// The point that the offset moves to this one.
spec fn start_of(point: Fraction, offset: Offset) -> Fraction {
  opaque

  claim result.moved(offset) == point

  Fraction { x, y, z, w } = point
  Fraction { x: x - offset[0] * w, y: y - offset[1] * w, z: z - offset[2] * w, w }
}

proof fn heights_are_in_proportion(point: Fraction, other: Fraction, plane: Row) {
  require is_same_point(point, other)
  claim point.height(plane) * other.w == other.height(plane) * point.w
  claim point.height(plane).sign() == other.height(plane).sign()
}

proof fn edge_moves(start: Fraction, end: Fraction, left: Row, right: Row, offset: Offset) {
  require runs_along(start, end, left, right)
  claim runs_along(start.moved(offset), end.moved(offset), left.moved(offset), right.moved(offset))

  // Both ends keep their heights, so the edge is still on both of its planes.
  prove every plane: Row {
    start.moved(offset).height(plane.moved(offset)) == start.height(plane)
      and end.moved(offset).height(plane.moved(offset)) == end.height(plane)
  }

  prove every p: Row {
    every q: Row {
      if sweep(start.moved(offset), end.moved(offset), p, q) > 0 {
        meet(left.moved(offset), right.moved(offset), p).height(q) > 0
      }
    }
  } by {
    (old_p, old_q) = (source_of(p, offset), source_of(q, offset))
    prove sweep(start.moved(offset), end.moved(offset), p, q) == sweep(start, end, old_p, old_q)
    lines.meet_moves(left, right, old_p, offset)
    heights_are_kept(meet(left, right, old_p), old_q, offset)
  }
}

proof fn edge_has_same_start(
  same: Fraction,
  start: Fraction,
  end: Fraction,
  left: Row,
  right: Row,
) {
  require runs_along(start, end, left, right), is_same_point(same, start)
  claim runs_along(same, end, left, right)

  heights_are_in_proportion(same, start, left)
  heights_are_in_proportion(same, start, right)
  prove every p: Row {
    every q: Row {
      if sweep(same, end, p, q) > 0 { meet(left, right, p).height(q) > 0 }
    }
  } by {
    heights_are_in_proportion(same, start, p)
    heights_are_in_proportion(same, start, q)
    prove sweep(same, end, p, q) * start.w == sweep(start, end, p, q) * same.w
  }
}

proof fn moved_edge_is_edge(moved: Shape, shape: Shape, offset: Offset, at: Int) {
  require moved.is_moved(shape, offset), 0 <= at < shape.edges.size
  require is_edge(shape.edges[at], shape.planes, shape.points)
  claim is_edge(shape.edges[at], moved.planes, moved.points)

  edge = shape.edges[at]
  (start, end) = (shape.points[edge.start], shape.points[edge.end])
  (new_start, new_end) = (moved.points[edge.start], moved.points[edge.end])
  (left, right) = (row(moved.planes[edge.left]), row(moved.planes[edge.right]))
  edge_moves(start, end, row(shape.planes[edge.left]), row(shape.planes[edge.right]), offset)
  edge_has_same_start(new_start, start.moved(offset), end.moved(offset), left, right)
  lines.runs_back(new_start, end.moved(offset), left, right)

  // The same goes for its end, with the edge turned round.
  edge_has_same_start(new_end, end.moved(offset), new_start, right, left)

  // That leaves it to be turned back.
  lines.runs_back(new_end, new_start, right, left)
}

proof fn point_moves(moved: [Plane], planes: [Plane], offset: Offset, point: Fraction) {
  require are_moved(moved, planes, offset)
  claim point.moved(offset).is_in(moved) == point.is_in(planes)
  claim point.moved(offset).is_inside(moved) == point.is_inside(planes)
}

pub proof fn room_moves(moved: [Plane], planes: [Plane], offset: Offset) {
  require are_moved(moved, planes, offset)
  claim have_room(moved) == have_room(planes), have_point(moved) == have_point(planes)

  prove every point: Fraction {
    (if point.w > 0 and point.is_inside(planes) { have_room(moved) })
      and if point.w > 0 and point.is_in(planes) { have_point(moved) }
  } by {
    point_moves(moved, planes, offset, point)
  }

  prove every point: Fraction {
    (if point.w > 0 and point.is_inside(moved) { have_room(planes) })
      and if point.w > 0 and point.is_in(moved) { have_point(planes) }
  } by {
    point_moves(moved, planes, offset, start_of(point, offset))
  }
}

pub proof fn moved_shape_is_solid(moved: Shape, shape: Shape, offset: Offset) {
  require shape.is_solid(), moved.is_moved(shape, offset)
  claim moved.is_solid()

  prove every at in 0..moved.points.size { moved.points[at].is_in(moved.planes) } by {
    point_moves(moved.planes, shape.planes, offset, shape.points[at])
    prove every plane in moved.planes { moved.points[at].height(row(plane)) <= 0 } by {
      heights_are_in_proportion(moved.points[at], shape.points[at].moved(offset), row(plane))
    }
  }

  prove every at in 0..shape.edges.size {
    is_edge(shape.edges[at], moved.planes, moved.points)
  } by {
    moved_edge_is_edge(moved, shape, offset, at)
  }

  prove are_below(moved.points, row(Plane.horizon()))

  room_moves(moved.planes, shape.planes, offset)
}
