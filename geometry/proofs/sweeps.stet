// What stays true of the pending cutters during a sweep.

part of carving

// Whether the core and the step make up the job's piece, and the core has all its cutters pending.
spec fn Sweep.is_consistent(self) -> Bool {
  @step.is_of(@job, @cutters)
    and @job.has_pending(@core, @pending, @cutters)
    and every probe: Probe {
      @step.score(probe) + probe.score(@core.shape()) >= probe.score(@job.piece.shape())
    }
}

// Whether it's a piece of this job's, and nothing that's been dropped from the list matters to it.
spec fn Job.has_pending(self, piece: Solid, pending: [Pending], cutters: [Solid]) -> Bool {
  opaque

  is_within(piece, @piece)
    and (every next in pending { next.is_for(piece, cutters) })
    and every index in @near { is_pending(index, piece, pending, cutters) }
}

// Whether the cutter is still in the list, or doesn't have to be.
spec fn is_pending(index: Size, piece: Solid, pending: [Pending], cutters: [Solid]) -> Bool {
  (any next in pending { next.index == index })
    or index >= cutters.size
    or are_parted(piece.shape(), cutters[index].shape(), :overlapping)
}

// Whether it lists only its cutter's planes, and the piece is on or below all the others.
spec fn Pending.is_for(self, piece: Solid, cutters: [Solid]) -> Bool {
  opaque

  @index < cutters.size
    and (every plane in @planes { cutters[@index].planes.has(plane) })
    and every plane in cutters[@index].planes {
      @planes.has(plane) or are_on_or_below(piece.shape().points, row(plane))
    }
}

// Whether the piece is on or below a plane that can part it from a cutter.
spec fn is_under(piece: Solid, cap: Plane) -> Bool {
  separators.is_proper(cap) and are_on_or_below(piece.shape().points, row(cap))
}

// What's pending for a piece will do for any piece of that one.
proof fn piece_keeps_pending(
  piece: Solid,
  core: Solid,
  job: Job,
  pending: [Pending],
  cutters: [Solid],
) {
  require job.has_pending(core, pending, cutters), is_within(piece, core)
  claim job.has_pending(piece, pending, cutters)

  cells.cell_of_cell(piece.shape(), core.shape(), job.piece.shape(), [], [])
  piece_stays_parted(piece, core)
  prove every plane: Row {
    if are_on_or_below(core.shape().points, plane) { are_on_or_below(piece.shape().points, plane) }
  }
}

// A piece that's below each plane that a cutter has left is all in that cutter.
proof fn piece_is_in_cutter(piece: Solid, next: Pending, cutters: [Solid]) {
  require next.is_for(piece, cutters)
  require every plane in next.planes { are_on_or_below(piece.shape().points, row(plane)) }
  claim lies_in_one(piece, cutters)
}

proof fn pending_are_near(
  piece: Solid,
  job: Job,
  pending: [Pending],
  near: [Size],
  cutters: [Solid],
) {
  require job.has_pending(piece, pending, cutters), every next in pending { near.has(next.index) }
  claim job.has_piece(piece, near, cutters)
}
