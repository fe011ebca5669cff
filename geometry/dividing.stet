// Cuts a solid by many planes at once. Most pieces are cut again straight away, so their corners
// are only indexes into one list, and a piece becomes a Solid once no plane is left to cut it.

part of polyhedra

// With fewer planes than this left to try, a piece isn't worth handing to another thread.
const min_shared_planes = 4

// `positions` are those of the points.
type Divider { points: List<Located> = [], positions: List<[F64; 3]> = [] }
  claim @positions.size == @points.size
  claim every k in 0..@points.size {
    if @points[k].point().w > 0 { is_position(@positions[k], @points[k].point()) }
  }

// An index into a divider's points. Proofs keep the corner that it stands for beside it.
data Handle { index: u32, corner: ProofOnly<Corner> }

Handle is Placed {
  spec fn point(self) -> Fraction { @corner.point() }
}

// A piece that may still be cut again. Its corners mean nothing without its divider.
type Fragment { mesh: Mesh<Handle>, bounds: Bounds }
  claim @mesh.shape().is_solid(), @bounds.holds(points_of(@mesh.corners))

// `next` is the index of the next plane to try, and the fragment's corners are among the first
// `point_count`.
data Waiting { fragment: Fragment, next: Int, point_count: Size }

// Cuts the solid by every plane, and returns all the pieces. Those below the first plane come
// before those above it, and within each group the next plane sets the order in the same way.
pub fn Solid.cut_all(self, planes: [Plane]) -> List<Solid> {
  // No plane goes through a piece, and no piece has a corner outside the solid.
  claim every piece in result {
    (every plane in planes { not piece.shape().is_split_by(plane) })
      and every corner in piece.corners { corner.point().is_in(@planes) }
  }

  // No space is lost.
  claim every point: Fraction {
    if point.is_in(@planes) {
      any piece in result { point.is_in(piece.planes) }
    }
  }

  // No two pieces share any interior.
  claim every point: Fraction { result.count(piece => piece.shape().surrounds(point)) <= 1 }

  pieces = @cells(planes)
  proof cells_fill_whole(pieces, @shape(), planes)
  pieces
}

fn Solid.cells(self, planes: [Plane]) -> List<Solid> {
  claim are_cells(result, @shape(), planes)

  var divider = Divider {}
  corners = divider.add_all(@corners)
  var fragments: List<Fragment> = [
    Fragment { mesh: Mesh { planes: @planes, corners, outline: @outline }, bounds: @bounds },
  ]

  // The first planes are taken in turn, until there are enough fragments to share the rest out
  // evenly.
  proof cells.whole_is_cell(@shape())
  for at, plane in planes {
    invariant every fragment in fragments { divider.has(fragment) }

    // The fragments are what the planes so far divide the solid into.
    invariant are_fragments(fragments, @shape(), planes[..at])

    left = planes.size - at
    if left >= min_shared_planes and fragments.size >= 2 * left {
      // With `parallel.map` here, an importer's claims can't be proved. See test/importing.sh.
      groups =
        parallel.filled_by(fragments.size, k => divider.pieces_of(fragments[k], planes[at..]))
      proof groups_are_cells(groups, fragments, @shape(), planes, at)
      return joined(groups)
    }

    fragments = divider.cut_each(fragments, plane, proof_only(@shape()), proof_only(planes[..at]))
  }

  spec all = fragments
  var pieces = List<Solid>()
  pieces.reserve_exact(fragments.size)
  for at, fragment in take fragments {
    invariant pieces.size == at, every k in 0..at { pieces[k].shape() == all[k].shape() }

    pieces.push(divider.finish(fragment))
  }

  pieces
}

fn joined(take groups: List<List<Solid>>) -> List<Solid> {
  claim identical(result, groups.flat_map(group => group))

  var pieces = List<Solid>()
  pieces.reserve_exact(groups.sum(group => group.size))
  for group in take groups { pieces.append(group) }
  pieces
}

fn Divider.cut_each(
  edit self,
  take fragments: List<Fragment>,
  plane: Plane,
  whole: ProofOnly<Shape>,
  done: ProofOnly<List<Plane>>,
) -> List<Fragment> {
  proved require are_fragments(fragments, whole, done),
    every fragment in fragments { @has(fragment) }
  claim are_fragments(result, whole, done + [plane]), every fragment in result { @has(fragment) }

  var next = List<Fragment>()
  next.reserve(2 * fragments.size)
  for at, fragment in take fragments {
    invariant every probe: Probe {
      fragments_score(next, probe) >= fragments_score((old fragments)[..at], probe)
    }

    spec before = fragment.shape()
    next.push(fragment)
    above = @cut(edit next[next.size - 1], plane)
    spec below = next[next.size - 1]
    proof cells.cell_of_cell(below.shape(), before, whole, done, [plane])

    if above is some(half) { next.push(half) }
  }

  next
}

// This goes depth first with a divider of its own, which only holds the corners still needed.
fn Divider.pieces_of(self, whole: Fragment, planes: [Plane]) -> List<Solid> {
  proved require @has(whole)
  claim are_cells(result, whole.shape(), planes)

  var divider = Divider {}, pieces = List<Solid>()
  start = divider.adopt(whole, self)
  var waiting: List<Waiting> = [
    Waiting { fragment: start, next: 0, point_count: divider.points.size },
  ]
  proof cells.whole_is_cell(whole.shape())
  while waiting.pop() is some(job) {
    invariant are_waiting(waiting, divider.points)
    invariant are_under_way(pieces, waiting, whole.shape(), planes)
    invariant every probe: Probe {
      pieces_score(pieces, probe) + jobs_score(waiting, probe) >= probe.score(whole.shape())
    }

    divider.points.truncate(job.point_count)
    divider.positions.truncate(job.point_count)

    var fragment = job.fragment
    for at in job.next..planes.size {
      invariant are_waiting(waiting, divider.points), divider.has(fragment)
      invariant are_under_way(pieces, waiting, whole.shape(), planes)
      invariant is_cell(fragment.shape(), whole.shape(), planes[..at])
      invariant every probe: Probe {
        pieces_score(pieces, probe) + jobs_score(waiting, probe) + probe.score(fragment.shape())
          >= probe.score(whole.shape())
      }

      spec before = fragment.shape()
      above = divider.cut(edit fragment, planes[at])
      proof {
        prove planes[..at + 1] == planes[..at] + [planes[at]]
        cells.cell_of_cell(fragment.shape(), before, whole.shape(), planes[..at], [planes[at]])
        if above is some(half) {
          cells.cell_of_cell(half.shape(), before, whole.shape(), planes[..at], [planes[at]])
        }
      }

      if above is some(half) {
        waiting.push(Waiting { fragment: half, next: at + 1, point_count: divider.points.size })
      }
    }

    pieces.push(divider.finish(fragment))
  }

  pieces
}

// Copies a fragment from another divider.
fn Divider.adopt(edit self, fragment: Fragment, other: Divider) -> Fragment {
  proved require other.has(fragment)
  claim @has(result), result.shape() == fragment.shape()

  var mesh = copy fragment.mesh
  @points.reserve(mesh.corners.size + 32)
  @positions.reserve(mesh.corners.size + 32)
  for at, edit handle in mesh.corners {
    invariant are_among(mesh.corners[..at], @points)

    @points.push(other.points[handle.index])
    @positions.push(other.positions[handle.index])
    handle.index = u32(@points.size - 1)
  }

  Fragment { mesh, bounds: fragment.bounds }
}

fn Divider.add_all(edit self, corners: [Corner]) -> List<Handle> {
  claim (old @points).is_prefix_of(@points), are_among(result, @points)
  claim points_of(result) == points_of(corners)

  var handles = List<Handle>()
  handles.reserve_exact(corners.size)
  for corner in corners { handles.push(@add(corner)) }

  handles
}

fn Divider.add(edit self, corner: Corner) -> Handle {
  claim (old @points).is_prefix_of(@points), are_among([result], @points), result.corner == corner

  point = corner.located()
  @points.push(point)
  @positions.push(point.location.quick_position())
  Handle { index: u32(@points.size - 1), corner: proof_only(corner) }
}

// If the plane splits the fragment, this leaves the half below it, and returns the half above.
inline fn Divider.cut(edit self, edit fragment: Fragment, plane: Plane) -> Fragment? {
  proved require @has(fragment)
  claim (old @points).is_prefix_of(@points), @has(fragment)
  claim if result is some(above) {
    @has(above) and is_cell(above.shape(), (old fragment).shape(), [plane])
  }

  claim is_cell(fragment.shape(), (old fragment).shape(), [plane])
  claim every probe: Probe {
    above = if result is some(half) { probe.score(half.shape()) } else { 0 }
    probe.score(fragment.shape()) + above >= probe.score((old fragment).shape())
  }

  spec whole = fragment.shape()
  proof {
    halves.flipping_swaps_sides(plane)
    clear_plane_misses(fragment.bounds, whole.points, plane)
    clear_plane_misses(fragment.bounds, whole.points, plane.flipped())
  }

  if fragment.bounds.is_clear_of(plane) { return none }

  sides = Sides.of(fragment.mesh.corners, handle => @points[handle.index].side(plane))
  proof halves.sides_are_found(sides, fragment.shape(), plane)
  if not (sides.has_below() and sides.has_above()) { return none }

  above = @split(edit fragment, plane, sides)
  proof cells.halves_are_cells(fragment.shape(), above.shape(), whole, plane)
  above
}

// `simd` lets it use AVX2 to find the edges that are crossed.
simd fn Divider.split(edit self, edit fragment: Fragment, plane: Plane, sides: Sides) -> Fragment {
  spec whole = (old fragment).shape()

  proved require @has(fragment), sides.are_of(whole.points, plane)
  proved require whole.has_corner(:below, plane), whole.has_corner(:above, plane)
  claim (old @points).is_prefix_of(@points), @has(fragment), @has(result)
  claim fragment.shape().is_piece(whole, plane), result.shape().is_piece(whole, plane.flipped())

  mesh = fragment.mesh
  spec var added = List<Handle>()
  cut = mesh.outline.divide(mesh.planes, mesh.corners, plane, sides, corner => {
    invariant (old @points).is_prefix_of(@points), are_among(added, @points)

    handle = @add(corner)
    spec added = added + [handle]
    handle
  })

  prove cut.crossings == added

  upper = mesh.outline.piece(:above, plane.flipped(), cut)
  proof solidity.piece_is_solid(upper.shape(), whole, plane.flipped())
  above = @fragment(upper)

  lower = mesh.outline.piece(:below, plane, cut)
  fragment = @fragment(lower)
  above
}

inline fn Divider.fragment(self, take mesh: Mesh<Handle>) -> Fragment {
  proved require mesh.shape().is_solid(), are_among(mesh.corners, @points)
  claim result.mesh == mesh

  var bounds = Bounds {}
  for handle in mesh.corners { bounds.include_point(@positions[handle.index]) }

  box = bounds.with_margin(proof_only(points_of(mesh.corners)))
  Fragment { mesh, bounds: box }
}

fn Divider.finish(self, take fragment: Fragment) -> Solid {
  proved require @has(fragment)
  claim result.shape() == fragment.shape()

  corners = fragment.mesh.corners.map(handle => @points[handle.index].corner)
  finish(
    Mesh { planes: fragment.mesh.planes, corners, outline: fragment.mesh.outline },
    fragment.bounds,
  )
}
