// Makes a piece of a solid that has too many faces for a packed outline.

part of outlines

// What a cut leaves of one face. Its outline reaches the cutting plane at the corner `exit`, and
// comes back from it at `entry`. Unless those are the same, a new edge has to join them.
type Remnant { is_kept: Bool = false, exit: u32? = none, entry: u32? = none }

spec fn Remnant.is_of(self, face: Plane, cap: Plane, points: [Fraction]) -> Bool {
  (if @exit is some(exit) {
    @is_kept and exit < points.size and is_exit(points[exit], face, cap, points)
  })
    and (if @entry is some(entry) {
      entry < points.size and is_on_both(points[entry], row(face), row(cap))
    })
}

// Whether these edges and faces are what a cut left, while the faces still have their old indexes.
spec fn are_remains(
  edges: [Edge],
  faces: [Remnant],
  planes: [Plane],
  cap: Plane,
  points: [Fraction],
) -> Bool {
  faces.size == planes.size
    and (every k in 0..faces.size { faces[k].is_of(planes[k], cap, points) })
    and every edge in edges {
      is_edge(edge, planes, points) and faces[edge.left].is_kept and faces[edge.right].is_kept
    }
}

fn listed_piece<C: Plain + Placed>(
  old_edges: [Edge],
  side: Side,
  cap: Plane,
  cut: Division<C>,
) -> Mesh<C> {
  spec whole = cut.shape(old_edges)

  proved require cut.is_by(old_edges, side, cap)
  claim result.shape().is_piece(whole, cap), cut.keeps(result.corners, cap)

  sides = cut.sides.list(cut.corners.size)
  (corners, new_corner) = kept_corners(side, sides, cut)
  spec points = points_of(corners)
  proof kept_corners_are_among(cut, old_edges, side, cap, corners)

  // An edge that lies in the cutting plane is dropped here, and comes back as an edge of the cap.
  var edges = List<Edge>(), remnants = List.filled(cut.planes.size, Remnant {}), crossing = u32(0)
  edges.reserve_exact(3 * corners.size / 2)
  for at, edge in old_edges {
    invariant crossing == whole.crossing_count(at, cap)
    invariant are_remains(edges, remnants, cut.planes, cap, points)

    proof halves.edge_is_in_order(whole, at)
    (start, end) = (sides[edge.start], sides[edge.end])
    prove whole.crosses(at, cap) == start.is_opposite(end)
    if start != side and end != side { continue }

    first = if start.is_opposite(side) { crossing } else { new_corner[edge.start] }
    last = if end.is_opposite(side) { crossing } else { new_corner[edge.end] }
    proof if start.is_opposite(end) {
      halves.crossing_is_listed(whole, points_of(cut.crossings), at, cap)
    }

    proof halves.edge_is_kept(whole, at, cap, points[first], points[last], points)
    if start.is_opposite(end) { crossing += 1 }
    edges.push(Edge(first, last, edge.left, edge.right))

    remnants[edge.left].is_kept = true
    remnants[edge.right].is_kept = true
    if start != side {
      (remnants[edge.left].entry, remnants[edge.right].exit) = (first, first)
    }

    if end != side {
      (remnants[edge.left].exit, remnants[edge.right].entry) = (last, last)
    }
  }

  planes = close_faces(edit edges, remnants, cut.planes, cap, proof_only(points))
  proof halves.piece_is_convex(Shape { planes, points, edges }, whole, cap)
  Mesh { outline: Outline(edges, planes), planes, corners }
}

// Returns the piece's corners, and the new index of each old one that's among them.
inline fn kept_corners<C: Plain>(
  side: Side,
  sides: [Side],
  cut: Division<C>,
) -> (List<C>, List<u32>) {
  proved require sides.size == cut.corners.size
  claim result.1.size == sides.size
  claim are_kept(result.0, result.1, side, sides, cut)

  var corners = List<C>()
  corners.reserve_exact(cut.crossings.size + sides.count(other => not other.is_opposite(side)))
  corners.extend(cut.crossings)
  var new_corner = List.filled(sides.size, u32(0))
  for index, corner in cut.corners {
    if sides[index].is_opposite(side) { continue }
    new_corner[index] = u32(corners.size)
    corners.push(corner)
  }

  (corners, new_corner)
}

spec fn are_kept<C>(
  kept: [C],
  new_corner: [u32],
  side: Side,
  sides: [Side],
  cut: Division<C>,
) -> Bool {
  sides.size <= min(new_corner.size, cut.corners.size)
    and cut.crossings.size <= kept.size
    and (every k in 0..cut.crossings.size { kept[k] == cut.crossings[k] })
    and (every k in 0..sides.size {
      sides[k].is_opposite(side)
        or (new_corner[k] < kept.size and kept[new_corner[k]] == cut.corners[k])
    })
    and every at in cut.crossings.size..kept.size {
      any k in 0..sides.size {
        kept[at] == cut.corners[k] and not sides[k].is_opposite(side)
      }
    }
}

// Returns the piece's planes. It renumbers the edges' faces to match, and adds the edges that go
// around the cap.
fn close_faces(
  edit edges: List<Edge>,
  remnants: [Remnant],
  old_planes: [Plane],
  cap: Plane,
  points: ProofOnly<List<Fraction>>,
) -> List<Plane> {
  proved require are_remains(edges, remnants, old_planes, cap, points)
  claim result.last() == cap, every plane in result { plane == cap or old_planes.has(plane) }
  claim every edge in edges { is_edge(edge, result, points) }

  var planes = List<Plane>(), new_face = List.filled(remnants.size, u32(0))
  planes.reserve_exact(remnants.count(remnant => remnant.is_kept) + 1)
  for index, face in remnants {
    invariant every k in 0..index {
      if remnants[k].is_kept {
        new_face[k] < planes.size and planes[new_face[k]] == old_planes[k]
      }
    }

    new_face[index] = u32(planes.size)
    if face.is_kept { planes.push(old_planes[index]) }
  }

  cap_index = u32(planes.size)
  planes.push(cap)
  for edit edge in edges {
    (edge.left, edge.right) = (new_face[edge.left], new_face[edge.right])
  }

  for index, face in remnants {
    if face.exit == face.entry { continue }
    (some(exit), some(entry)) = (face.exit, face.entry) else panic("a face is a closed ring")
    edges.push(Edge(exit, entry, new_face[index], cap_index))
  }

  planes
}
