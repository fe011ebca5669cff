// Why a box and a cone are convex. In both, just three planes meet at each corner.

part of polyhedra

// The corner is strictly below all but its own three planes.
spec fn is_simple_corner(planes: [Plane], meeting: (Int, Int, Int)) -> Bool {
  (p, q, r) = meeting
  0 <= min(p, min(q, r)) and max(p, max(q, r)) < planes.size and every k in 0..planes.size {
    k == p or k == q or k == r or meeting_point(planes, meeting).height(row(planes[k])) < 0
  }
}

spec fn meeting_point(planes: [Plane], meeting: (Int, Int, Int)) -> Fraction {
  (p, q, r) = meeting
  if min(p, min(q, r)) < 0 or max(p, max(q, r)) >= planes.size {
    return Fraction { x: 0, y: 0, z: 0, w: 0 }
  }

  meet(row(planes[p]), row(planes[q]), row(planes[r]))
}

// The edge's end has its two planes in order, and its start has them the other way round.
spec fn is_simple_edge(edge: Edge, meetings: [(Int, Int, Int)]) -> Bool {
  if edge.start >= meetings.size or edge.end >= meetings.size { return false }
  behind = third_plane(meetings[edge.start], edge.right, edge.left) else return false
  ahead = third_plane(meetings[edge.end], edge.left, edge.right) else return false
  ahead != behind and ahead != edge.left and ahead != edge.right
}

// The plane that comes after these two, going round a corner.
spec fn third_plane(meeting: (Int, Int, Int), first: Int, second: Int) -> Int? {
  (p, q, r) = meeting
  if (p, q) == (first, second) {
    r
  } else if (q, r) == (first, second) {
    p
  } else if (r, p) == (first, second) {
    q
  } else {
    none
  }
}

spec fn is_assembled(shape: Shape, meetings: [(Int, Int, Int)], edges: [Edge]) -> Bool {
  shape.edges == edges and shape.points.size == meetings.size and every at in 0..meetings.size {
    shape.points[at] == meeting_point(shape.planes, meetings[at])
  }
}

proof fn simple_shape_is_convex(shape: Shape, meetings: [(Int, Int, Int)], roof: Row) {
  require is_assembled(shape, meetings, shape.edges)
  require every meeting in meetings { is_simple_corner(shape.planes, meeting) }
  require every edge in shape.edges { is_simple_edge(edge, meetings) }
  require are_below(shape.points, roof)
  claim shape.is_convex()

  prove every at in 0..meetings.size { shape.points[at].is_in(shape.planes) } by {
    (p, q, r) = meetings[at]
    lines.meet_is_on_its_planes(row(shape.planes[p]), row(shape.planes[q]), row(shape.planes[r]))
  }

  prove every edge in shape.edges { is_edge(edge, shape.planes, shape.points) } by {
    start = shape.points[edge.start]
    behind = third_plane(meetings[edge.start], edge.right, edge.left) else 0
    ahead = third_plane(meetings[edge.end], edge.left, edge.right) else 0
    (left, right) = (row(shape.planes[edge.left]), row(shape.planes[edge.right]))
    lines.meet_goes_round(right, left, row(shape.planes[behind]))
    lines.shortened_edge(start, left, right, row(shape.planes[ahead]))
  }
}

proof fn cone_is_convex(cone: Shape) {
  require cone.planes.size == 4, cone.planes[3] == Plane.horizon()
  require meeting_point(cone.planes, (0, 1, 2)).w > 0, is_assembled(cone, cone_corners, cone_edges)
  claim cone.is_within([])

  (p, q, r, s) =
    (row(cone.planes[0]), row(cone.planes[1]), row(cone.planes[2]), row(cone.planes[3]))
  roof = Row { a: p.a + q.a + r.a, b: p.b + q.b + r.b, c: p.c + q.c + r.c, d: p.d + q.d + r.d + 1 }
  prove every point: Fraction { point.height(s) == -point.w }
  prove every point: Fraction {
    point.height(roof) == point.height(p) + point.height(q) + point.height(r) - point.w
  }

  depth = meet(p, q, r).height(s)
  prove meet(q, p, s).height(r) == depth
    and meet(r, q, s).height(p) == depth
    and meet(p, r, s).height(q) == depth
  lines.meet_is_on_its_planes(p, q, r)
  lines.meet_is_on_its_planes(q, p, s)
  lines.meet_is_on_its_planes(r, q, s)
  lines.meet_is_on_its_planes(p, r, s)
  simple_shape_is_convex(cone, cone_corners, roof)

  // The sum of the four corners is inside.
  middle = solidity.toward(
    solidity.toward(solidity.toward(cone.points[0], cone.points[1], 1), cone.points[2], 1),
    cone.points[3],
    1,
  )
  prove every plane: Row {
    middle.height(plane)
      == cone.points[0].height(plane)
        + cone.points[1].height(plane)
        + cone.points[2].height(plane)
        + cone.points[3].height(plane)
  }

  prove middle.w > 0 and middle.is_inside([] + cone.planes)
}

// Whether these are the planes of a box, for the axes before `count`.
spec fn are_box_planes(planes: [Plane], count: Int, low: Point, high: Point) -> Bool {
  0 <= count <= 3 and planes.size == 2 * count and every axis in 0..count {
    (a, b, c) = (Int(axis == 0), Int(axis == 1), Int(axis == 2))
    low[axis] < high[axis]
      and row(planes[2 * axis]) == Row { a: -a, b: -b, c: -c, d: -low[axis] }
      and row(planes[2 * axis + 1]) == Row { a, b, c, d: high[axis] }
  }
}

proof fn box_is_solid(box: Shape, low: Point, high: Point) {
  require are_box_planes(box.planes, 3, low, high), is_assembled(box, box_corners, box_edges)
  claim box.is_solid(), every at in 0..8 { box.points[at] == box_corner(at, low, high) }
  claim every point: Fraction { point.is_in(box.planes) == point.is_between(low, high) }

  prove every at in 0..8 { box.points[at] == box_corner(at, low, high) }
  prove every at in 0..8 { is_simple_corner(box.planes, box_corners[at]) } by {
    prove meeting_point(box.planes, box_corners[at]) == box_corner(at, low, high)
  }

  simple_shape_is_convex(box, box_corners, Row { a: 0, b: 0, c: 0, d: 1 })
  middle = Fraction { x: low[0] + high[0], y: low[1] + high[1], z: low[2] + high[2], w: 2 }
  prove middle.is_inside(box.planes)
}
