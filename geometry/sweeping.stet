// Carves a piece by many cutters that no separator shares out, such as the wedges around a round
// shaft.
//
// Nearly any of their planes would slice through many of the others, so the order matters. And what
// is left may gain a face with each cut, which makes it too slow to try with every cutter again. So
// the cutters are tried with it once, and from then on only with each new cut.

part of carving

// A piece with no more corners than this is quick to try with every cutter. It has nothing to do
// with what can be packed, and another number would divide properties into other parts.
const max_simple_corners = 16

// A cutter by its index, and those of its planes that may still go through the piece.
data Pending { index: Size, planes: List<Plane> }

// Cuts one slice after another from the piece. What's left of it so far is the core.
fn Job.sweep(self, cutters: [Solid]) -> Step {
  claim result.divides(self, cutters)

  // The seed is fixed, so every run makes the same choices.
  var step = Step {}, core = copy @piece, pending = @pending(cutters), rng = random.new(@near.size)
  while not pending.is_empty() {
    invariant step.is_of(self, cutters), @has_pending(core, pending, cutters)
    invariant every probe: Probe {
      step.score(probe) + probe.score(core.shape()) >= probe.score(@piece.shape())
    }

    next = pending[choose(pending, cutters, rng.below(pending.size))]
    plane = next.planes.first() else {
      proof piece_is_in_cutter(core, next, cutters)
      step.shares.inside.push(core)
      return step
    }

    // Cutters that overlap each other can be cut away many at a time, and it's slow to learn that
    // of each in turn. So if the core is simple, they're all tried with it again.
    if core.corners.size <= max_simple_corners and is_beyond(core, plane, :overlapping) { break }

    cap = @slice(edit core, plane, next, pending, edit step, cutters)
    keep_below(edit pending, cap, cutters, proof_only(self), proof_only(core))
  }

  near = pending.map(next => next.index)
  proof pending_are_near(core, self, pending, near, cutters)
  step.add(core, cutters, near)
  step
}

// Cuts the core by one of the next cutter's planes, and gives one half to the step. Returns the
// plane, whichever way round has the core below it.
fn Job.slice(
  self,
  edit core: Solid,
  plane: Plane,
  next: Pending,
  pending: [Pending],
  edit step: Step,
  cutters: [Solid],
) -> Plane {
  proved require step.is_of(self, cutters), @has_pending(core, pending, cutters)
  proved require pending.has(next), next.planes.first() == plane
  claim step.is_of(self, cutters), @has_pending(core, pending, cutters), is_under(core, result)
  claim every probe: Probe {
    step.score(probe) + probe.score(core.shape())
      >= (old step).score(probe) + probe.score((old core).shape())
  }

  proof {
    prove next.is_for(core, cutters) and is_within(core, @piece)
    halves.flipping_swaps_sides(plane)
  }

  Pieces { below, above, .. } = match take core.cut(plane) {
    :all_below => return plane
    :all_above => return plane.flipped()
    :split(pieces) => pieces
  }

  proof {
    halves_are_within(below, above, core, @piece, plane)

    // Either half may carry on as the core.
    piece_keeps_pending(below, core, self, pending, cutters)
    piece_keeps_pending(above, core, self, pending, cutters)
  }

  if next.planes.size == 1 {
    proof piece_is_in_cutter(below, next, cutters)
    step.shares.inside.push(below)
    core = above
    return plane.flipped()
  }

  // The simpler half is the one that's tried with every cutter again.
  near = pending.map(other => other.index)
  proof {
    // Either half may become a job, too.
    pending_are_near(below, self, pending, near, cutters)
    pending_are_near(above, self, pending, near, cutters)
  }

  if below.corners.size < above.corners.size {
    step.add(below, cutters, near)
    core = above
    plane.flipped()
  } else {
    step.add(above, cutters, near)
    core = below
    plane
  }
}

fn Job.pending(self, cutters: [Solid]) -> List<Pending> {
  claim @has_pending(@piece, result, cutters)

  corners = @piece.located_corners()
  @near.map(index => Pending(index, @piece, corners, cutters))
}

fn Pending.new(index: Size, piece: Solid, corners: [Located], cutters: [Solid]) -> Pending {
  proved require points_of(corners) == piece.shape().points
  claim result.index == index, result.is_for(piece, cutters)

  planes = cutters[index].planes.filter(plane => {
    not piece.planes.has(plane) and has_corner(corners, :above, plane)
  })

  Pending { index, planes }
}

// The position of the cutter whose first plane is to make the next cut. A poor choice only costs
// time and parts.
fn choose(pending: [Pending], cutters: [Solid], spot: Int) -> Int {
  // A cutter with one plane left has all that's below it, so that cut slices no neighbor. Ties go
  // to a random spot, since working along a ring of wedges the wrong way slices each many times.
  var best = spot
  for at, next in pending {
    (size, least) = (next.planes.size, pending[best].planes.size)
    if (size, (at - spot).abs()) < (least, (best - spot).abs()) { best = at }
  }

  if pending[best].planes.size <= 1 { return best }

  // Parts are mostly kept in the order that they were cut off, so the first cut can be made again.
  plane = pending[0].planes[0]
  is_clean = pending.all(next => {
    is_beyond(cutters[next.index], plane, :overlapping)
      or is_beyond(cutters[next.index], plane.flipped(), :overlapping)
  })

  if is_clean { 0 } else { best }
}

// Drops what can't matter to the core, now that it's on or below the cap.
fn keep_below(
  edit pending: List<Pending>,
  cap: Plane,
  cutters: [Solid],
  job: ProofOnly<Job>,
  core: ProofOnly<Solid>,
) {
  proved require job.has_pending(core, pending, cutters), is_under(core, cap)
  claim job.has_pending(core, pending, cutters)

  pending.retain(next => not is_beyond(cutters[next.index], cap, :overlapping))
  prove every index in job.near { is_pending(index, core, pending, cutters) } by {
    if index < cutters.size and separators.lies_beyond(cutters[index].shape(), cap, :overlapping) {
      separators.row_parts(core.shape(), cutters[index].shape(), row(cap), :overlapping)
    }
  }

  spec kept = pending
  for edit next in pending {
    invariant every k in 0..pending.size {
      pending[k].index == kept[k].index and pending[k].is_for(core, cutters)
    }

    next.planes.retain(plane => plane != cap)
  }
}
