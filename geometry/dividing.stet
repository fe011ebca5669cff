// Cuts a solid by many planes at once. Most pieces are cut again straight away, so their corners
// are only indexes into one list, and a piece becomes a Solid once no plane is left to cut it.

part of polyhedra

type Divider {
  points: List<Located> = [],
  positions: List<[F64; 3]> = [],
  sides: List<Side> = [],
  crossings: List<u32> = [],
}

// `next` is the index of the next plane to try, and the piece's corners are among the first
// `point_count`.
data Waiting { piece: Mesh<u32>, next: Int, point_count: Size }

// Cuts the solid by every plane, and returns all the pieces. Those below the first plane come
// before those above it, and within each group the next plane sets the order in the same way.
pub fn Solid.cut_all(self, planes: [Plane]) -> List<Solid> {
  var divider = Divider {}, finished = List<Solid>()
  indexes = @corners.map(corner => divider.add(corner))
  whole = Mesh { planes: @planes, corners: indexes, outline: @outline }

  var waiting: List<Waiting> = [Waiting { piece: whole, next: 0, point_count: indexes.size }]
  while waiting.pop() is some(job) {
    divider.truncate(job.point_count)
    var piece = job.piece, bounds = divider.bounds(piece)
    for at in job.next..planes.size {
      if bounds.is_clear_of(planes[at]) or not divider.splits(piece, planes[at]) { continue }

      (below, above) = divider.split(piece, planes[at])
      waiting.push(Waiting { piece: above, next: at + 1, point_count: divider.points.size })
      (piece, bounds) = (below, divider.bounds(below))
    }

    corners = piece.corners.map(index => divider.points[index].corner)
    finished.push(finish(Mesh { planes: piece.planes, corners, outline: piece.outline }, bounds))
  }

  finished
}

fn Divider.add(edit self, corner: Corner) -> u32 {
  point = corner.located()
  @points.push(point)
  @positions.push(point.location.approximate_position())
  u32(@points.size - 1)
}

fn Divider.truncate(edit self, count: Size) {
  @points.truncate(count)
  @positions.truncate(count)
}

// Whether the piece has corners on both sides. If so, `sides` is ready for `split`.
fn Divider.splits(edit self, piece: Mesh<u32>, plane: Plane) -> Bool {
  @sides.clear()
  var seen = [false; 3]
  for index in piece.corners {
    side = @points[index].side(plane)
    @sides.push(side)
    seen[Int(side)] = true
  }

  seen[Int(Side.below)] and seen[Int(Side.above)]
}

fn Divider.split(edit self, piece: Mesh<u32>, plane: Plane) -> (Mesh<u32>, Mesh<u32>) {
  @crossings.clear()
  sides = @sides.take()
  piece.outline.each_crossing(sides, (left, right) => {
    @crossings.push(@add(Corner.ordered(piece.planes[left], piece.planes[right], plane)))
  })

  cut = Division { planes: piece.planes, corners: piece.corners, sides, crossings: @crossings }
  pieces =
    (piece.outline.piece(:below, plane, cut), piece.outline.piece(:above, plane.flipped(), cut))
  @sides = sides
  pieces
}

fn Divider.bounds(self, piece: Mesh<u32>) -> Bounds {
  var bounds = Bounds {}
  for index in piece.corners { bounds.include_point(@positions[index]) }
  bounds.with_margin()
}
