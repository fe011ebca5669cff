// What stays true of the pieces while a solid is carved.

part of carving

spec fn Shares.score(self, probe: Probe) -> Int {
  pieces_score(@inside, probe) + pieces_score(@outside, probe)
}

spec fn jobs_score(jobs: [Job], probe: Probe) -> Int {
  jobs.sum(job => probe.score(job.piece.shape()))
}

spec fn Step.score(self, probe: Probe) -> Int { @shares.score(probe) + jobs_score(@jobs, probe) }

spec fn is_within(piece: Solid, whole: Solid) -> Bool { is_cell(piece.shape(), whole.shape(), []) }

// Whether it's a piece of this job's, and is parted from each of the job's cutters that isn't near.
spec fn Job.has_piece(self, piece: Solid, near: [Size], cutters: [Solid]) -> Bool {
  is_within(piece, @piece) and keeps_near(near, @near, piece, cutters, :overlapping)
}

// Whether these are pieces of the whole, and each is in the right list.
spec fn Shares.are_of(self, whole: Job, cutters: [Solid]) -> Bool {
  (every piece in @inside {
    is_within(piece, whole.piece) and lies_in_one(piece, cutters)
  }) and every piece in @outside { whole.has_piece(piece, [], cutters) }
}

spec fn Step.is_of(self, whole: Job, cutters: [Solid]) -> Bool {
  @shares.are_of(whole, cutters)
    and every job in @jobs { whole.has_piece(job.piece, job.near, cutters) }
}

spec fn Step.divides(self, whole: Job, cutters: [Solid]) -> Bool {
  @is_of(whole, cutters)
    and every probe: Probe { @score(probe) >= probe.score(whole.piece.shape()) }
}

proof fn step_is_of_whole(step: Step, job: Job, whole: Job, cutters: [Solid]) {
  require step.is_of(job, cutters), whole.has_piece(job.piece, job.near, cutters)
  claim step.is_of(whole, cutters)

  prove every piece in step.shares.inside { is_within(piece, whole.piece) } by {
    cells.cell_of_cell(piece.shape(), job.piece.shape(), whole.piece.shape(), [], [])
  }

  prove every piece in step.shares.outside { whole.has_piece(piece, [], cutters) } by {
    piece_of_piece(piece, [], job, whole, cutters)
  }

  // A new job has dropped only the cutters that it or the old job was parted from.
  prove every next in step.jobs { whole.has_piece(next.piece, next.near, cutters) }
}

proof fn piece_of_piece(piece: Solid, near: [Size], job: Job, whole: Job, cutters: [Solid]) {
  require job.has_piece(piece, near, cutters), whole.has_piece(job.piece, job.near, cutters)
  claim whole.has_piece(piece, near, cutters)

  cells.cell_of_cell(piece.shape(), job.piece.shape(), whole.piece.shape(), [], [])
  piece_stays_parted(piece, job.piece)
}

// `solid` is a piece of `whole`, and is being cut in two.
proof fn halves_are_within(below: Solid, above: Solid, solid: Solid, whole: Solid, plane: Plane) {
  require below.shape().is_piece(solid.shape(), plane), solid.shape().is_split_by(plane)
  require above.shape().is_piece(solid.shape(), plane.flipped()), is_within(solid, whole)
  claim is_within(below, solid), is_within(below, whole), is_within(above, whole)
  claim every probe: Probe {
    probe.score(below.shape()) + probe.score(above.shape()) >= probe.score(solid.shape())
  }

  cells.halves_are_cells(below.shape(), above.shape(), solid.shape(), plane)
  prove is_within(below, solid) and is_within(above, solid)
}

// Whatever is parted from a solid is parted from its pieces.
proof fn piece_stays_parted(piece: Solid, whole: Solid) {
  require is_within(piece, whole)
  claim every other: Shape {
    if are_parted(whole.shape(), other, :overlapping) {
      are_parted(piece.shape(), other, :overlapping)
    }
  }

  prove every point: Fraction {
    if piece.shape().surrounds(point) { whole.shape().surrounds(point) }
  }
}

// A piece that's beyond a face of one cutter has only the rest left to try.
proof fn peeled_piece_is_parted(
  piece: Solid,
  plane: Plane,
  index: Size,
  rest: [Size],
  near: [Size],
  cutters: [Solid],
) {
  require index < cutters.size, cutters[index].planes.has(plane)
  require not piece.shape().has_corner(:below, plane)
  require every other in near { other == index or rest.has(other) }
  claim keeps_near(rest, near, piece, cutters, :overlapping)

  separators.face_parts(cutters[index], piece, :overlapping)
}

proof fn piece_is_in_planes(piece: Solid, whole: Solid, planes: [Plane]) {
  require is_within(piece, whole), are_in(whole.shape().points, planes)
  claim are_in(piece.shape().points, planes)

  prove every point in piece.shape().points { point.is_in(planes) } by {
    prove is_among(point, whole.shape().points)
  }
}

proof fn shares_divide_solid(shares: Shares, job: Job, cutters: [Solid]) {
  spec solid = job.piece

  require shares.are_of(job, cutters), has_all_near(job.near, solid, cutters, :overlapping)
  require every probe: Probe { shares.score(probe) >= probe.score(solid.shape()) }

  claim shares.divide([solid], cutters)

  prove every piece in shares.outside { has_all_near([], piece, cutters, :overlapping) } by {
    outside_piece_is_parted(piece, job, cutters)
  }

  parted_pieces_are_clear(shares.outside, cutters)

  prove every piece in shares.inside + shares.outside { lies_in_one(piece, [solid]) } by {
    piece_is_in_planes(piece, solid, solid.planes)
  }

  prove every point: Fraction { shares.fill_at(point, [solid]) } by {
    scores_fill_solid(shares, solid, point)
  }
}

// A cutter was either never near the whole solid, or was parted from this piece of it.
proof fn outside_piece_is_parted(piece: Solid, job: Job, cutters: [Solid]) {
  require job.has_piece(piece, [], cutters)
  require has_all_near(job.near, job.piece, cutters, :overlapping)
  claim has_all_near([], piece, cutters, :overlapping)

  piece_stays_parted(piece, job.piece)
}

proof fn parted_pieces_are_clear(pieces: [Solid], cutters: [Solid]) {
  require every piece in pieces { has_all_near([], piece, cutters, :overlapping) }
  claim are_clear_of(pieces, cutters)
}

proof fn scores_fill_solid(shares: Shares, solid: Solid, point: Fraction) {
  spec (lost, doubled) = (Probe { point, is_for_loss: true }, Probe { point, is_for_loss: false })

  require shares.score(lost) >= lost.score(solid.shape())
  require shares.score(doubled) >= doubled.score(solid.shape())

  claim shares.fill_at(point, [solid])

  scores_are_counts(shares.inside, point)
  scores_are_counts(shares.outside, point)
}

proof fn scores_are_counts(solids: [Solid], point: Fraction) {
  claim pieces_score(solids, Probe { point, is_for_loss: true })
    == solids.count(solid => point.is_in(solid.planes))
  claim pieces_score(solids, Probe { point, is_for_loss: false }) == -depth(solids, point)
}

proof fn shares_add_up(
  both: Shares,
  first: Shares,
  more: Shares,
  solids: [Solid],
  at: Int,
  cutters: [Solid],
) {
  require 0 <= at < solids.size, first.divide(solids[..at], cutters)
  require more.divide([solids[at]], cutters)
  require identical(both.inside, first.inside + more.inside)
  require identical(both.outside, first.outside + more.outside)
  claim both.divide(solids[..at + 1], cutters)
}
