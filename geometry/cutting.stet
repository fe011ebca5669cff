// Cuts a solid by a plane. The only arithmetic is in finding each corner's side, and in making a
// corner where the plane crosses an edge. The rest is bookkeeping on indexes.

part of polyhedra

// A plane that only touches a solid leaves it whole, so a piece never lacks volume.
pub type Cut = all_below | all_above | split(Pieces)

// `face` is what the two pieces share. Its plane is the one that made the cut.
pub data Pieces { below: Solid, above: Solid, face: Face }

pub fn Solid.cut(self, plane: Plane) -> Cut {
  if @bounds.is_clearly_below(plane) { return :all_below }
  if @bounds.is_clearly_above(plane) { return :all_above }
  if not @has_corner(:above, plane) { return :all_below }
  if not @has_corner(:below, plane) { return :all_above }

  (below, above) = @split(plane)
  face = below.face(below.planes.size - 1)
  :split(Pieces { below, above, face })
}

// Cuts the solid by every plane, and returns all the pieces. Those below the first plane come
// before those above it, and within each group the next plane sets the order in the same way.
pub fn Solid.cut_all(self, planes: [Plane]) -> List<Solid> {
  var finished = List<Solid>()

  // Each piece waits with the index of the next plane to try on it.
  var waiting: List<(Solid, Int)> = [(self, 0)]
  while waiting.pop() is some((piece, next)) {
    skipped = planes[next..].find_where(plane => piece.is_split_by(plane)) else {
      finished.push(piece)
      continue
    }

    (below, above) = piece.split(planes[next + skipped])
    waiting.push((above, next + skipped + 1))
    waiting.push((below, next + skipped + 1))
  }

  finished
}

fn Solid.is_split_by(self, plane: Plane) -> Bool {
  @has_corner(:above, plane) and @has_corner(:below, plane)
}

// The pieces below and above a plane that has corners on both sides.
fn Solid.split(self, plane: Plane) -> (Solid, Solid) {
  sides = @sides(plane)
  crossings = @crossings(plane, sides)
  (@piece(:below, plane, sides, crossings), @piece(:above, plane.flipped(), sides, crossings))
}

// The side that each corner is on.
fn Solid.sides(self, plane: Plane) -> List<Side> { @corners.map(corner => corner.side(plane)) }

// Half of a cut, by a plane that has corners on both sides.
fn Solid.piece_below(self, plane: Plane, sides: [Side]) -> Solid {
  @piece(:below, plane, sides, @crossings(plane, sides))
}

// The new corners, in the order of the edges that they're on.
fn Solid.crossings(self, plane: Plane, sides: [Side]) -> List<Corner> {
  var crossings = List<Corner>()
  @outline.each_crossing(sides, (left, right) => {
    crossings.push(Corner.ordered(@planes[left], @planes[right], plane))
  })

  crossings
}

// Builds the piece on one side of a cut, with `cap` as its last plane.
fn Solid.piece(self, side: Side, cap: Plane, sides: [Side], crossings: [Corner]) -> Solid {
  finish(@outline.piece(side, cap, Division {
    planes: @planes,
    corners: @corners,
    sides,
    crossings,
  }))
}
