// Carves a piece by many cutters that no wall shares out, such as the wedges around a round shaft.
//
// Nearly any of their planes would slice through many of the others, so the order matters. And what
// is left may gain a face with each cut, which makes it too slow to try with every cutter again. So
// the cutters are tried with it once, and from then on only with each new cut.

part of carving

// A cutter by its index, and those of its planes that may still go through the piece.
data Pending { index: Size, planes: List<Plane> }

// Cuts one slice after another from the piece, until no cutter is left or one holds all the rest.
fn Job.sweep(self, cutters: [Solid]) -> Step {
  claim result.divides(self, cutters)

  // The seed is fixed, so every run makes the same choices.
  var step = Step {}, core = copy @piece, pending = @pending(cutters), rng = random.new(@near.size)
  while not pending.is_empty() {
    invariant step.is_of(self, cutters), @has_pending(core, pending, cutters)
    invariant every probe: Probe {
      step.score(probe) + probe.score(core.shape()) >= probe.score(@piece.shape())
    }

    next = pending[choose(pending, cutters, rng.below(pending.size))]
    plane = next.planes.first() else {
      step.shares.inside.push(core)
      return step
    }

    wall = match take core.cut(plane) {
      :all_below => plane
      :all_above => plane.flipped()
      :split(pieces) => if next.planes.size == 1 {
        step.shares.inside.push(pieces.below)
        core = pieces.above
        plane.flipped()
      } else if pieces.below.corners.size < pieces.above.corners.size {
        // The simpler half is the one that's tried with every cutter again.
        step.add(pieces.below, cutters, indexes_of(pending))
        core = pieces.above
        plane.flipped()
      } else {
        step.add(pieces.above, cutters, indexes_of(pending))
        core = pieces.below
        plane
      }
    }

    keep_below(edit pending, wall, cutters)
  }

  step.shares.outside.push(core)
  step
}

fn Job.pending(self, cutters: [Solid]) -> List<Pending> {
  claim @has_pending(@piece, result, cutters)

  corners = @piece.corners.map(corner => corner.located())
  @near.map(index => Pending {
    index,
    planes: cutters[index].planes.filter(plane => {
      not @piece.planes.has(plane) and has_corner(corners, :above, plane)
    }),
  })
}

// The position of the cutter whose first plane is to make the next cut. A poor choice only costs
// time and parts.
fn choose(pending: [Pending], cutters: [Solid], spot: Int) -> Int {
  // A cutter with one plane left has all that's below it, so that cut slices no neighbor. Ties go
  // to a random spot, since working along a ring of wedges the wrong way slices each many times.
  var best = spot
  for at, next in pending {
    (size, least) = (next.planes.size, pending[best].planes.size)
    if (size, (at - spot).abs()) < (least, (best - spot).abs()) { best = at }
  }

  if pending[best].planes.size <= 1 { return best }

  // Parts are mostly kept in the order that they were cut off, so the first cut can be made again.
  wall = pending[0].planes[0]
  is_clean = pending.all(next => {
    is_beyond(cutters[next.index], wall, :overlapping)
      or is_beyond(cutters[next.index], wall.flipped(), :overlapping)
  })

  if is_clean { 0 } else { best }
}

// What's still pending for a piece that's all on or below the wall.
fn keep_below(edit pending: List<Pending>, wall: Plane, cutters: [Solid]) {
  pending.retain(next => not is_beyond(cutters[next.index], wall, :overlapping))
  for edit next in pending { next.planes.retain(plane => plane != wall) }
}

fn indexes_of(pending: [Pending]) -> List<Size> { pending.map(next => next.index) }
