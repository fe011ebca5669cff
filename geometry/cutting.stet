// Cuts a solid by a plane. The only arithmetic is in finding each corner's side, and in making a
// corner where the plane crosses an edge. The rest is bookkeeping on indexes.

part of polyhedra

// A plane that only touches a solid leaves it whole, so a piece never lacks volume.
pub type Cut = all_below | all_above | split(Pieces)

// `face` is what the two pieces share. Its plane is the one that made the cut.
pub data Pieces { below: Solid, above: Solid, face: Face }

pub fn Solid.cut(self, plane: Plane) -> Cut {
  if @bounds.is_clearly_below(plane) { return :all_below }
  if @bounds.is_clearly_above(plane) { return :all_above }
  if not @has_corner(:above, plane) { return :all_below }
  if not @has_corner(:below, plane) { return :all_above }

  (below, above) = @split(plane)
  face = below.face(below.planes.size - 1)
  :split(Pieces { below, above, face })
}

// Cuts the solid by every plane, and returns all the pieces. Those below the first plane come
// before those above it, and within each group the next plane sets the order in the same way.
pub fn Solid.cut_all(self, planes: [Plane]) -> List<Solid> {
  var finished = List<Solid>()

  // Each piece waits with the index of the next plane to try on it.
  var waiting: List<(Solid, Int)> = [(self, 0)]
  while waiting.pop() is some((piece, next)) {
    skipped = planes[next..].find_where(plane => piece.is_split_by(plane)) else {
      finished.push(piece)
      continue
    }

    (below, above) = piece.split(planes[next + skipped])
    waiting.push((above, next + skipped + 1))
    waiting.push((below, next + skipped + 1))
  }

  finished
}

fn Solid.is_split_by(self, plane: Plane) -> Bool {
  @has_corner(:above, plane) and @has_corner(:below, plane)
}

// The pieces below and above a plane that has corners on both sides.
fn Solid.split(self, plane: Plane) -> (Solid, Solid) {
  claim none_on_side(result.0.corners, :above, plane)
  claim none_on_side(result.1.corners, :below, plane)

  sides = @sides(plane)
  crossings = @crossings(plane, sides)
  (@piece(:below, plane, sides, crossings), @piece(:above, plane.flipped(), sides, crossings))
}

// The side that each corner is on.
fn Solid.sides(self, plane: Plane) -> List<Side> { @corners.map(corner => corner.side(plane)) }

// Half of a cut, by a plane that has corners on both sides.
fn Solid.piece_below(self, plane: Plane, sides: [Side]) -> Solid {
  @piece(:below, plane, sides, @crossings(plane, sides))
}

// The new corners, in the order of the edges that they're on.
fn Solid.crossings(self, plane: Plane, sides: [Side]) -> List<Corner> {
  claim every corner in result { corner.side(plane) is :on }

  var crossings = List<Corner>()
  for edge in @edges {
    start = sides[edge.start]
    if start.is_opposite(sides[edge.end]) {
      crossings.push(Corner.crossing(@planes[edge.left], @planes[edge.right], plane, start))
    }
  }

  crossings
}

// What a cut leaves of one face. Its outline reaches the cutting plane at the corner `exit`, and
// comes back from it at `entry`. Unless those are the same, a new edge has to join them.
type Remnant { is_kept: Bool = false, exit: u32 = 0, entry: u32 = 0, new_index: u32 = 0 }

// Builds the piece on one side of a cut, with `cap` as its last plane.
fn Solid.piece(self, side: Side, cap: Plane, sides: [Side], crossings: [Corner]) -> Solid {
  require sides.size == @corners.size
  claim every corner in result.corners {
    crossings.has(corner)
      or any i in 0..sides.size { corner == @corners[i] and not sides[i].is_opposite(side) }
  }

  var corners = List<Corner>()
  corners.reserve(crossings.size + sides.count(other => not other.is_opposite(side)))
  corners.extend(crossings)
  var new_corner = List.filled(@corners.size, u32(0))
  for index, corner in @corners {
    if sides[index].is_opposite(side) { continue }
    new_corner[index] = u32(corners.size)
    corners.push(corner)
  }

  // An edge that lies in the cutting plane is dropped here, and comes back as an edge of the cap.
  var edges = List<Edge>(), remnants = List.filled(@planes.size, Remnant {}), crossing = u32(0)
  edges.reserve(3 * corners.size / 2)
  for edge in @edges {
    (start, end) = (sides[edge.start], sides[edge.end])
    if start != side and end != side { continue }

    first = if start.is_opposite(side) { crossing } else { new_corner[edge.start] }
    last = if end.is_opposite(side) { crossing } else { new_corner[edge.end] }
    if start.is_opposite(end) { crossing += 1 }
    edges.push(Edge(first, last, edge.left, edge.right))

    remnants[edge.left].is_kept = true
    remnants[edge.right].is_kept = true
    if start != side {
      (remnants[edge.left].entry, remnants[edge.right].exit) = (first, first)
    }

    if end != side {
      (remnants[edge.left].exit, remnants[edge.right].entry) = (last, last)
    }
  }

  var planes = List<Plane>()
  planes.reserve(remnants.count(remnant => remnant.is_kept) + 1)
  for index, edit remnant in remnants {
    remnant.new_index = u32(planes.size)
    if remnant.is_kept { planes.push(@planes[index]) }
  }

  close_faces(edit edges, remnants, u32(planes.size))
  planes.push(cap)
  Solid { planes, bounds: bounds_around(corners), corners, edges }
}

// Renumbers the edges' faces, and adds the edges that go around the cap.
fn close_faces(edit edges: List<Edge>, remnants: [Remnant], cap: u32) {
  for edit edge in edges {
    edge.left = remnants[edge.left].new_index
    edge.right = remnants[edge.right].new_index
  }

  for face in remnants {
    if face.exit != face.entry { edges.push(Edge(face.exit, face.entry, face.new_index, cap)) }
  }
}

spec fn none_on_side(corners: [Corner], side: Side, plane: Plane) -> Bool {
  every corner in corners { corner.side(plane) != side }
}
