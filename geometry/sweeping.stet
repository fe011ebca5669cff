// Carves a piece by many cutters that no separator shares out, such as the wedges around a round
// shaft.
//
// Nearly any of their planes would slice through many of the others, so the order matters. And what
// is left may gain a face with each cut, which makes it too slow to try with every cutter again. So
// the cutters are tried with it once, and from then on only with each new cut.

part of carving

// A piece with no more corners than this is quick to try with every cutter. It has nothing to do
// with what can be packed, and another number would divide properties into other parts.
const max_simple_corners = 16

// A cutter by its index, and those of its planes that may still go through the piece.
data Pending { index: Size, planes: List<Plane> }

// A job that's being swept. The core is what's left of its piece, and the step has all the rest.
type Sweep {
  job: read Job,
  cutters: [Solid],
  core: Solid,
  pending: List<Pending>,
  step: Step = Step {},
}

// Cuts one slice after another from the piece.
fn Job.sweep(self, cutters: [Solid]) -> Step {
  claim result.divides(self, cutters)

  var sweep = Sweep { job: self, cutters, core: @piece, pending: @pending(cutters) }

  // The seed is fixed, so every run makes the same choices.
  var rng = random.new(@near.size)
  while not sweep.pending.is_empty() {
    invariant identical(sweep.job, self), identical(sweep.cutters, cutters), sweep.is_consistent()

    next = sweep.choose(edit rng)
    plane = next.planes.first() else {
      proof piece_is_in_cutter(sweep.core, next, cutters)
      sweep.step.shares.inside.push(take sweep.core)
      return sweep.step
    }

    if sweep.is_stale(plane) { break }

    cap = sweep.slice(plane, next.planes.size == 1)
    sweep.drop_beyond(cap)
  }

  near = indexes_in(sweep.pending)
  proof pending_are_near(sweep.core, self, sweep.pending, near, cutters)
  sweep.step.add(take sweep.core, cutters, near)
  sweep.step
}

// Cutters that overlap each other can be cut away many at a time, and it's slow to learn that of
// each in turn. So if a simple core is already beyond the next plane, the sweep ends, and they're
// all tried with it again.
fn Sweep.is_stale(self, plane: Plane) -> Bool {
  @core.corners.size <= max_simple_corners and is_beyond(@core, plane, :overlapping)
}

// Cuts the core by a cutter's plane, keeps one half, and hands the other on to the step. `is_last`
// says that the cutter has no other plane left. Returns the cap, which is the plane turned so that
// the core is below it.
fn Sweep.slice(edit self, plane: Plane, is_last: Bool) -> Plane {
  proved require @is_consistent()
  proved require any next in @pending {
    next.planes.first() == plane and is_last == (next.planes.size == 1)
  }

  claim @is_consistent(), is_under(@core, result)

  proof halves.flipping_swaps_sides(plane)
  Pieces { below, above, .. } = match take @core.cut(plane) {
    :all_below => return plane
    :all_above => return plane.flipped()
    :split(pieces) => pieces
  }

  proof {
    halves_are_within(below, above, @core, @job.piece, plane)
    piece_keeps_pending(below, @core, @job, @pending, @cutters)
    piece_keeps_pending(above, @core, @job, @pending, @cutters)
  }

  // What's below a cutter's last plane is inside it. Otherwise the slice has to be tried with every
  // cutter again, so it's the simpler half.
  (slice, core, cap) = if is_last or below.corners.size < above.corners.size {
    (below, above, plane.flipped())
  } else {
    (above, below, plane)
  }

  @core = core
  if is_last {
    prove every next in @pending {
      if next.planes == [plane] { lies_in_one(slice, @cutters) }
    } by {
      piece_is_in_cutter(slice, next, @cutters)
    }

    @step.shares.inside.push(slice)
  } else {
    near = indexes_in(@pending)
    proof pending_are_near(slice, @job, @pending, near, @cutters)
    @step.add(slice, @cutters, near)
  }

  cap
}

fn indexes_in(pending: [Pending]) -> List<Size> { pending.map(next => next.index) }

fn Job.pending(self, cutters: [Solid]) -> List<Pending> {
  claim @has_pending(@piece, result, cutters)

  corners = @piece.located_corners()
  @near.map(index => Pending(index, @piece, corners, cutters))
}

fn Pending.new(index: Size, piece: Solid, corners: [Located], cutters: [Solid]) -> Pending {
  proved require points_of(corners) == piece.shape().points
  claim result.index == index, result.is_for(piece, cutters)

  planes = cutters[index].planes.filter(plane => {
    not piece.planes.has(plane) and has_corner(corners, :above, plane)
  })

  Pending { index, planes }
}

// The cutter whose first plane is to make the next cut. A poor choice only costs time and parts.
fn Sweep.choose(self, edit rng: Rng) -> read Pending {
  claim @pending.has(result)

  // A cutter with one plane left has all that's below it, so that cut slices no neighbor.
  best = @with_fewest_planes(rng.below(@pending.size))
  if best.planes.size <= 1 { return best }

  // Parts are mostly kept in the order that they were cut off, so the first cut can be made again.
  earliest = @pending[0]
  if @slices_no_cutter(earliest.planes[0]) { earliest } else { best }
}

// Ties go to the nearest to `spot`, which is a random place in the list, since working along a ring
// of wedges the wrong way slices each many times.
fn Sweep.with_fewest_planes(self, spot: Int) -> read Pending {
  claim @pending.has(result)

  var best = spot
  for at, next in @pending {
    (size, least) = (next.planes.size, @pending[best].planes.size)
    if (size, (at - spot).abs()) < (least, (best - spot).abs()) { best = at }
  }

  @pending[best]
}

fn Sweep.slices_no_cutter(self, plane: Plane) -> Bool {
  @pending.all(next => {
    is_beyond(@cutters[next.index], plane, :overlapping)
      or is_beyond(@cutters[next.index], plane.flipped(), :overlapping)
  })
}

// Drops the cutters and planes that can't matter to the core, now that it's on or below the cap.
fn Sweep.drop_beyond(edit self, cap: Plane) {
  proved require @is_consistent(), is_under(@core, cap)
  claim @is_consistent()

  cutters = @cutters
  @pending.retain(next => not is_beyond(cutters[next.index], cap, :overlapping))
  prove every index in @job.near { is_pending(index, @core, @pending, cutters) } by {
    if index < cutters.size and separators.lies_beyond(cutters[index].shape(), cap, :overlapping) {
      separators.row_parts(@core.shape(), cutters[index].shape(), row(cap), :overlapping)
    }
  }

  spec kept = @pending
  for edit next in @pending {
    invariant every k in 0..@pending.size {
      @pending[k].index == kept[k].index and @pending[k].is_for(@core, cutters)
    }

    next.planes.retain(plane => plane != cap)
  }
}
