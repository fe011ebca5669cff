// What stays true of the fragments while `cut_all` works on them.

part of polyhedra

spec fn Fragment.shape(self) -> Shape { @mesh.shape() }

// Whether each handle's corner is at its index.
spec fn are_among(handles: [Handle], points: [Located]) -> Bool {
  every handle in handles {
    handle.index < points.size and points[handle.index].corner == handle.corner
  }
}

spec fn Divider.has(self, fragment: Fragment) -> Bool { are_among(fragment.mesh.corners, @points) }

// No job needs a point that's dropped when a later one starts.
spec fn are_waiting(jobs: [Waiting], points: [Located]) -> Bool {
  every k in 0..jobs.size {
    jobs[k].point_count <= points.size
      and (every handle in jobs[k].fragment.mesh.corners { handle.index < jobs[k].point_count })
      and are_among(jobs[k].fragment.mesh.corners, points)
      and every earlier in 0..k { jobs[earlier].point_count <= jobs[k].point_count }
  }
}

spec fn fragments_score(fragments: [Fragment], probe: Probe) -> Int {
  fragments.sum(fragment => probe.score(fragment.shape()))
}

spec fn jobs_score(jobs: [Waiting], probe: Probe) -> Int {
  jobs.sum(job => probe.score(job.fragment.shape()))
}

// Whether these are what the planes divide the whole into.
spec fn are_cells(pieces: [Solid], whole: Shape, planes: [Plane]) -> Bool {
  (every piece in pieces { is_cell(piece.shape(), whole, planes) })
    and every probe: Probe { pieces_score(pieces, probe) >= probe.score(whole) }
}

spec fn are_fragments(fragments: [Fragment], whole: Shape, planes: [Plane]) -> Bool {
  (every fragment in fragments { is_cell(fragment.shape(), whole, planes) })
    and every probe: Probe { fragments_score(fragments, probe) >= probe.score(whole) }
}

spec fn are_under_way(pieces: [Solid], jobs: [Waiting], whole: Shape, planes: [Plane]) -> Bool {
  (every piece in pieces { is_cell(piece.shape(), whole, planes) }) and every job in jobs {
    0 <= job.next <= planes.size and is_cell(job.fragment.shape(), whole, planes[..job.next])
  }
}

proof fn groups_are_cells(
  groups: [List<Solid>],
  fragments: [Fragment],
  whole: Shape,
  planes: [Plane],
  at: Int,
) {
  require 0 <= at <= planes.size,
    are_fragments(fragments, whole, planes[..at]),
    groups.size == fragments.size
  require every k in 0..fragments.size { are_cells(groups[k], fragments[k].shape(), planes[at..]) }
  claim are_cells(groups.flat_map(group => group), whole, planes)

  prove every k in 0..fragments.size {
    every piece in groups[k] { is_cell(piece.shape(), whole, planes) }
  } by {
    cells.cell_of_cell(piece.shape(), fragments[k].shape(), whole, planes[..at], planes[at..])
  }

  prove every probe: Probe {
    pieces_score(groups.flat_map(group => group), probe) >= fragments_score(fragments, probe)
  } by {
    scores_add_up(groups, fragments, probe)
  }
}

proof fn scores_add_up(groups: [List<Solid>], fragments: [Fragment], probe: Probe) {
  require groups.size == fragments.size
  require every k in 0..fragments.size {
    pieces_score(groups[k], probe) >= probe.score(fragments[k].shape())
  }

  decreases fragments.size
  claim pieces_score(groups.flat_map(group => group), probe) >= fragments_score(fragments, probe)

  if fragments.size > 0 {
    scores_add_up(groups[..fragments.size - 1], fragments[..fragments.size - 1], probe)
  }
}

proof fn cells_fill_whole(pieces: [Solid], whole: Shape, planes: [Plane]) {
  require are_cells(pieces, whole, planes), whole.is_convex()
  claim every piece in pieces {
    (every plane in planes { not piece.shape().is_split_by(plane) })
      and every corner in piece.corners { corner.point().is_in(whole.planes) }
  } by {
    cells.cell_is_in_whole(piece.shape(), whole, planes)
  }

  claim every point: Fraction {
    if point.is_in(whole.planes) {
      any piece in pieces { point.is_in(piece.planes) }
    }
  } by {
    probe = Probe { point, is_for_loss: true }
    prove pieces_score(pieces, probe) >= 1
    prove pieces_score(pieces, probe) == pieces.count(piece => point.is_in(piece.planes))
  }

  claim every point: Fraction { pieces.count(piece => piece.shape().surrounds(point)) <= 1 } by {
    probe = Probe { point, is_for_loss: false }
    prove pieces_score(pieces, probe) >= -1
    prove pieces_score(pieces, probe) == -pieces.count(piece => piece.shape().surrounds(point))
  }
}
