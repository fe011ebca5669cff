// Cuts a solid by many planes at once. Most pieces are cut again straight away, so their corners
// are only indexes into one list, and a piece becomes a Solid once no plane is left to cut it.

part of polyhedra

// With fewer planes than this left to try, a piece isn't worth handing to another thread.
const min_shared_planes = 4

// `positions` are those of the points. `crossings` is scratch space for one cut.
type Divider {
  points: List<Located> = [],
  positions: List<[F64; 3]> = [],
  found: List<Corner> = [],
  crossings: List<Handle> = [],
}

// An index into a divider's points. Proofs keep the corner that it stands for beside it.
data Handle { index: u32, corner: ProofOnly<Corner> }

Handle is Placed {
  spec fn point(self) -> Fraction { @corner.point() }
}

data Part { mesh: Mesh<Handle>, bounds: Bounds }

// `next` is the index of the next plane to try, and the part's corners are among the first
// `point_count`.
data Waiting { part: Part, next: Int, point_count: Size }

// Cuts the solid by every plane, and returns all the pieces. Those below the first plane come
// before those above it, and within each group the next plane sets the order in the same way.
pub fn Solid.cut_all(self, planes: [Plane]) -> List<Solid> {
  var divider = Divider {}
  corners = @corners.map(corner => divider.add(corner))
  var parts: List<Part> = [
    Part { mesh: Mesh { planes: @planes, corners, outline: @outline }, bounds: @bounds },
  ]

  // The first planes are taken in turn, until there are enough parts to share the rest out evenly.
  for at, plane in planes {
    left = planes.size - at
    if left >= min_shared_planes and parts.size >= 2 * left {
      groups = parallel.map(parts, part => divider.pieces_of(part, planes[at..]))
      return joined(groups)
    }

    parts = divider.cut_each(parts, plane)
  }

  var pieces = List<Solid>()
  pieces.reserve_exact(parts.size)
  for part in take parts { pieces.push(divider.finish(part)) }
  pieces
}

fn joined(take groups: List<List<Solid>>) -> List<Solid> {
  var pieces = List<Solid>()
  pieces.reserve_exact(groups.sum(group => group.size))
  for group in take groups { pieces.append(group) }
  pieces
}

fn Divider.cut_each(edit self, take parts: List<Part>, plane: Plane) -> List<Part> {
  var next = List<Part>()
  next.reserve(2 * parts.size)
  for part in take parts {
    next.push(part)
    if @cut(edit next[next.size - 1], plane) is some(above) { next.push(above) }
  }

  next
}

// This goes depth first with a divider of its own, which only holds the corners still needed.
fn Divider.pieces_of(self, whole: Part, planes: [Plane]) -> List<Solid> {
  var divider = Divider {}, pieces = List<Solid>(), start = copy whole
  divider.points.reserve(start.mesh.corners.size + 32)
  divider.positions.reserve(start.mesh.corners.size + 32)
  for at, edit handle in start.mesh.corners {
    divider.points.push(@points[handle.index])
    divider.positions.push(@positions[handle.index])
    handle.index = u32(at)
  }

  var waiting: List<Waiting> = [Waiting { part: start, next: 0, point_count: divider.points.size }]
  while waiting.pop() is some(job) {
    divider.points.truncate(job.point_count)
    divider.positions.truncate(job.point_count)

    var part = job.part
    for at in job.next..planes.size {
      above = divider.cut(edit part, planes[at]) else continue
      waiting.push(Waiting { part: above, next: at + 1, point_count: divider.points.size })
    }

    pieces.push(divider.finish(part))
  }

  pieces
}

fn Divider.add(edit self, corner: Corner) -> Handle {
  point = corner.located()
  @points.push(point)
  @positions.push(point.location.quick_position())
  Handle { index: u32(@points.size - 1), corner: proof_only(corner) }
}

// If the plane splits the part, this leaves the half below it, and returns the half above.
inline fn Divider.cut(edit self, edit part: Part, plane: Plane) -> Part? {
  if part.bounds.is_clear_of(plane) { return none }

  sides = Sides.of(part.mesh.corners, handle => @points[handle.index].side(plane))
  if sides.has_below() and sides.has_above() { @split(edit part, plane, sides) } else { none }
}

fn Divider.split(edit self, edit part: Part, plane: Plane, sides: Sides) -> Part {
  mesh = part.mesh
  @crossings.clear()
  @found.clear()
  mesh.outline.add_crossings(
    mesh.planes,
    proof_only(points_of(mesh.corners)),
    plane,
    sides,
    edit @found,
  )
  for at in 0..@found.size { @crossings.push(@add(@found[at])) }

  cut = Division { planes: mesh.planes, corners: mesh.corners, sides, crossings: @crossings }
  above = @part(mesh.outline.piece(:above, plane.flipped(), cut))
  part = @part(mesh.outline.piece(:below, plane, cut))
  above
}

inline fn Divider.part(self, take mesh: Mesh<Handle>) -> Part {
  var bounds = Bounds {}
  for handle in mesh.corners { bounds.include_point(@positions[handle.index]) }
  Part { mesh, bounds: bounds.with_margin() }
}

fn Divider.finish(self, take part: Part) -> Solid {
  corners = part.mesh.corners.map(handle => @points[handle.index].corner)
  finish(Mesh { planes: part.mesh.planes, corners, outline: part.mesh.outline }, part.bounds)
}
