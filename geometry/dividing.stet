// Cuts a solid by many planes at once. Most pieces are cut again straight away, so their corners
// are only indexes into one list, and a piece becomes a Solid once no plane is left to cut it.

part of polyhedra

// With fewer planes than this left to try, a piece isn't worth handing to another thread.
const min_shared_planes = 4

// `positions` are those of the points. `crossings` is scratch space for one cut.
type Divider {
  points: List<Located> = [],
  positions: List<[F64; 3]> = [],
  found: List<Corner> = [],
  crossings: List<Handle> = [],
}
  claim @positions.size == @points.size
  claim every k in 0..@points.size {
    if @points[k].point().w > 0 { is_position(@positions[k], @points[k].point()) }
  }

// An index into a divider's points. Proofs keep the corner that it stands for beside it.
data Handle { index: u32, corner: ProofOnly<Corner> }

Handle is Placed {
  spec fn point(self) -> Fraction { @corner.point() }
}

type Part { mesh: Mesh<Handle>, bounds: Bounds }
  claim @mesh.shape().is_solid(), @bounds.holds(points_of(@mesh.corners))

// `next` is the index of the next plane to try, and the part's corners are among the first
// `point_count`.
data Waiting { part: Part, next: Int, point_count: Size }

// Cuts the solid by every plane, and returns all the pieces. Those below the first plane come
// before those above it, and within each group the next plane sets the order in the same way.
pub fn Solid.cut_all(self, planes: [Plane]) -> List<Solid> {
  // No plane goes through a piece, and no piece has a corner outside the solid.
  claim every piece in result {
    (every plane in planes { not piece.shape().is_split_by(plane) })
      and every corner in piece.corners { corner.point().is_in(@planes) }
  }

  // No space is lost.
  claim every point: Fraction {
    if point.is_in(@planes) {
      any piece in result { point.is_in(piece.planes) }
    }
  }

  // No two pieces share any interior.
  claim every point: Fraction { result.count(piece => piece.shape().surrounds(point)) <= 1 }

  pieces = @cells(planes)
  proof cells_fill_whole(pieces, @shape(), planes)
  pieces
}

fn Solid.cells(self, planes: [Plane]) -> List<Solid> {
  claim are_cells(result, @shape(), planes)

  var divider = Divider {}
  corners = divider.add_all(@corners)
  var parts: List<Part> = [
    Part { mesh: Mesh { planes: @planes, corners, outline: @outline }, bounds: @bounds },
  ]

  // The first planes are taken in turn, until there are enough parts to share the rest out evenly.
  proof cells.whole_is_cell(@shape())
  for at, plane in planes {
    invariant every part in parts { divider.has(part) }

    // The parts are what the planes so far divide the solid into.
    invariant are_parts(parts, @shape(), planes[..at])

    left = planes.size - at
    if left >= min_shared_planes and parts.size >= 2 * left {
      // With `parallel.map` here, an importer's claims can't be proved. See test/importing.sh.
      groups = parallel.filled_by(parts.size, k => divider.pieces_of(parts[k], planes[at..]))
      proof groups_are_cells(groups, parts, @shape(), planes, at)
      return joined(groups)
    }

    parts = divider.cut_each(parts, plane, proof_only(@shape()), proof_only(planes[..at]))
  }

  spec all = parts
  var pieces = List<Solid>()
  pieces.reserve_exact(parts.size)
  for at, part in take parts {
    invariant pieces.size == at, every k in 0..at { pieces[k].shape() == all[k].shape() }

    pieces.push(divider.finish(part))
  }

  pieces
}

fn joined(take groups: List<List<Solid>>) -> List<Solid> {
  claim identical(result, groups.flat_map(group => group))

  var pieces = List<Solid>()
  pieces.reserve_exact(groups.sum(group => group.size))
  for group in take groups { pieces.append(group) }
  pieces
}

fn Divider.cut_each(
  edit self,
  take parts: List<Part>,
  plane: Plane,
  whole: ProofOnly<Shape>,
  done: ProofOnly<List<Plane>>,
) -> List<Part> {
  proved require are_parts(parts, whole, done), every part in parts { @has(part) }
  claim are_parts(result, whole, done + [plane]), every part in result { @has(part) }

  var next = List<Part>()
  next.reserve(2 * parts.size)
  for at, part in take parts {
    invariant every probe: Probe {
      parts_score(next, probe) >= parts_score((old parts)[..at], probe)
    }

    spec before = part.shape()
    next.push(part)
    above = @cut(edit next[next.size - 1], plane)
    spec below = next[next.size - 1]
    proof cells.cell_of_cell(below.shape(), before, whole, done, [plane])

    if above is some(half) { next.push(half) }
  }

  next
}

// This goes depth first with a divider of its own, which only holds the corners still needed.
fn Divider.pieces_of(self, whole: Part, planes: [Plane]) -> List<Solid> {
  proved require @has(whole)
  claim are_cells(result, whole.shape(), planes)

  var divider = Divider {}, pieces = List<Solid>()
  start = divider.adopt(whole, self)
  var waiting: List<Waiting> = [Waiting { part: start, next: 0, point_count: divider.points.size }]
  proof cells.whole_is_cell(whole.shape())
  while waiting.pop() is some(job) {
    invariant are_waiting(waiting, divider.points)
    invariant are_under_way(pieces, waiting, whole.shape(), planes)
    invariant every probe: Probe {
      pieces_score(pieces, probe) + jobs_score(waiting, probe) >= probe.score(whole.shape())
    }

    divider.points.truncate(job.point_count)
    divider.positions.truncate(job.point_count)

    var part = job.part
    for at in job.next..planes.size {
      invariant are_waiting(waiting, divider.points), divider.has(part)
      invariant are_under_way(pieces, waiting, whole.shape(), planes)
      invariant is_cell(part.shape(), whole.shape(), planes[..at])
      invariant every probe: Probe {
        pieces_score(pieces, probe) + jobs_score(waiting, probe) + probe.score(part.shape())
          >= probe.score(whole.shape())
      }

      spec before = part.shape()
      above = divider.cut(edit part, planes[at])
      proof {
        prove planes[..at + 1] == planes[..at] + [planes[at]]
        cells.cell_of_cell(part.shape(), before, whole.shape(), planes[..at], [planes[at]])
        if above is some(half) {
          cells.cell_of_cell(half.shape(), before, whole.shape(), planes[..at], [planes[at]])
        }
      }

      if above is some(half) {
        waiting.push(Waiting { part: half, next: at + 1, point_count: divider.points.size })
      }
    }

    pieces.push(divider.finish(part))
  }

  pieces
}

// Copies a part from another divider.
fn Divider.adopt(edit self, part: Part, other: Divider) -> Part {
  proved require other.has(part)
  claim @has(result), result.shape() == part.shape()

  var mesh = copy part.mesh
  @points.reserve(mesh.corners.size + 32)
  @positions.reserve(mesh.corners.size + 32)
  for at, edit handle in mesh.corners {
    invariant are_among(mesh.corners[..at], @points)

    @points.push(other.points[handle.index])
    @positions.push(other.positions[handle.index])
    handle.index = u32(@points.size - 1)
  }

  Part { mesh, bounds: part.bounds }
}

fn Divider.add_all(edit self, corners: [Corner]) -> List<Handle> {
  claim (old @points).is_prefix_of(@points), are_among(result, @points)
  claim points_of(result) == points_of(corners)

  var handles = List<Handle>()
  handles.reserve_exact(corners.size)
  for corner in corners { handles.push(@add(corner)) }

  handles
}

fn Divider.add(edit self, corner: Corner) -> Handle {
  claim (old @points).is_prefix_of(@points), are_among([result], @points), result.corner == corner

  point = corner.located()
  @points.push(point)
  @positions.push(point.location.quick_position())
  Handle { index: u32(@points.size - 1), corner: proof_only(corner) }
}

// If the plane splits the part, this leaves the half below it, and returns the half above.
inline fn Divider.cut(edit self, edit part: Part, plane: Plane) -> Part? {
  proved require @has(part)
  claim (old @points).is_prefix_of(@points), @has(part)
  claim if result is some(above) {
    @has(above) and is_cell(above.shape(), (old part).shape(), [plane])
  }

  claim is_cell(part.shape(), (old part).shape(), [plane])
  claim every probe: Probe {
    above = if result is some(half) { probe.score(half.shape()) } else { 0 }
    probe.score(part.shape()) + above >= probe.score((old part).shape())
  }

  spec whole = part.shape()
  proof {
    halves.flipping_swaps_sides(plane)
    clear_plane_misses(part.bounds, whole.points, plane)
    clear_plane_misses(part.bounds, whole.points, plane.flipped())
  }

  if part.bounds.is_clear_of(plane) { return none }

  sides = Sides.of(part.mesh.corners, handle => @points[handle.index].side(plane))
  proof halves.sides_are_found(sides, part.shape(), plane)
  if not (sides.has_below() and sides.has_above()) { return none }

  above = @split(edit part, plane, sides)
  proof cells.halves_are_cells(part.shape(), above.shape(), whole, plane)
  above
}

// `simd` lets it use AVX2 to find the edges that are crossed.
simd fn Divider.split(edit self, edit part: Part, plane: Plane, sides: Sides) -> Part {
  spec whole = (old part).shape()

  proved require @has(part), sides.are_of(whole.points, plane)
  proved require whole.has_corner(:below, plane), whole.has_corner(:above, plane)
  claim (old @points).is_prefix_of(@points), @has(part), @has(result)
  claim part.shape().is_piece(whole, plane), result.shape().is_piece(whole, plane.flipped())

  mesh = part.mesh
  @found.clear()
  mesh.outline.add_crossings(mesh.planes, proof_only(whole.points), plane, sides, edit @found)
  spec found = @found
  @crossings.clear()
  for at in 0..@found.size {
    invariant @crossings.size == at, every k in 0..at { @crossings[k].corner == found[k] }

    @crossings.push(@add(@found[at]))
  }

  cut = Division { planes: mesh.planes, corners: mesh.corners, sides, crossings: @crossings }
  proof divides_both_ways(cut, whole.edges, plane)

  upper = mesh.outline.piece(:above, plane.flipped(), cut)
  proof volumes.piece_is_solid(upper.shape(), whole, plane.flipped())
  above = @part(upper)

  lower = mesh.outline.piece(:below, plane, cut)
  part = @part(lower)
  above
}

inline fn Divider.part(self, take mesh: Mesh<Handle>) -> Part {
  proved require mesh.shape().is_solid(), are_among(mesh.corners, @points)
  claim result.mesh == mesh

  var bounds = Bounds {}
  for handle in mesh.corners { bounds.include_point(@positions[handle.index]) }

  box = bounds.with_margin(proof_only(points_of(mesh.corners)))
  Part { mesh, bounds: box }
}

fn Divider.finish(self, take part: Part) -> Solid {
  proved require @has(part)
  claim result.shape() == part.shape()

  corners = part.mesh.corners.map(handle => @points[handle.index].corner)
  finish(Mesh { planes: part.mesh.planes, corners, outline: part.mesh.outline }, part.bounds)
}
