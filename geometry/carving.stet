// Divides solids into what's inside some other solids, the cutters, and what's outside them all.
// It only ever cuts, and by the cutters' own planes, so both shares come from the same pieces.

part sweeping, proofs/shares, proofs/sweeps

import parallel
import random { Rng }
import ./corners { Located }
import ./exact { Fraction, Row, row }
import ./planes { Plane }
import ./polyhedra { Pieces, Solid }
import ./proofs/cells { Probe, is_cell, pieces_score }
import ./proofs/halves
import ./proofs/lines { are_on_or_below, is_among }
import ./separators { are_parted, has_all_near, is_beyond, keeps_near, nearby, separator_among }
import ./shapes { Shape, are_in, points_of }
import ./spaces { are_clear_of, depth, holds, lies_in_one }
import ./trimming { has_corner }

// Peeling tries each piece that it cuts off with all the other cutters, so it only suits this many.
const max_peeled = 32

pub data Shares { inside: List<Solid> = [], outside: List<Solid> = [] }

// Whether the shares fill the solids without overlapping, and each piece is in the right list.
pub spec fn Shares.divide(self, solids: [Solid], cutters: [Solid]) -> Bool {
  opaque

  (every point: Fraction { @fill_at(point, solids) })
    and (every piece in @inside { lies_in_one(piece, solids) and lies_in_one(piece, cutters) })
    and (every piece in @outside { lies_in_one(piece, solids) })
    and are_clear_of(@outside, cutters)
}

// Whether the point isn't lost, and isn't inside more of the pieces than of the solids.
pub spec fn Shares.fill_at(self, point: Fraction, solids: [Solid]) -> Bool {
  (if holds(solids, point) { holds(@inside, point) or holds(@outside, point) })
    and depth(@inside, point) + depth(@outside, point) <= depth(solids, point)
}

// A piece that's still to be divided, and the indexes of the cutters that may overlap it.
data Job { piece: Solid, near: List<Size> }

// What becomes of one job: the pieces that are settled, and those that aren't yet.
data Step { shares: Shares = Shares {}, jobs: List<Job> = [] }

// The shares of all of the solids, in order. The cutters may overlap each other.
pub fn carve(solids: [Solid], cutters: [Solid]) -> Shares {
  claim result.divide(solids, cutters)

  var all = Shares {}
  for at, shares in take carve_each(solids, cutters) {
    // The shares so far are those of the solids so far.
    invariant all.divide(solids[..at], cutters)

    spec (before, more) = (all, shares)
    all.append(shares)
    proof shares_add_up(all, before, more, solids, at, cutters)
  }

  all
}

pub fn carve_each(solids: [Solid], cutters: [Solid]) -> List<Shares> {
  claim result.size == solids.size
  claim every at in 0..solids.size { result[at].divide([solids[at]], cutters) }

  near = nearby(solids, cutters, :overlapping)
  parallel.filled_by(solids.size, at => carve_one(solids[at], cutters, near[at]))
}

fn carve_one(solid: Solid, cutters: [Solid], near: [Size]) -> Shares {
  // As a `proved require`, this would keep other claims from calling `carve`.
  claim if has_all_near(near, solid, cutters, :overlapping) { result.divide([solid], cutters) }

  // A cutter's planes can go through a solid that the cutter itself doesn't overlap.
  if not near.any(index => solid.relation(cutters[index]) is :overlapping) {
    return Shares { outside: [solid] }
  }

  job = Job { piece: solid, near }
  spec whole = job
  shares = job.finish(cutters)
  proof if has_all_near(near, solid, cutters, :overlapping) {
    shares_divide_solid(shares, whole, cutters)
  }

  shares
}

// Takes a step in all of the jobs at once, until none is left.
fn Job.finish(take self, cutters: [Solid]) -> Shares {
  spec whole = old self

  claim result.are_of(whole, cutters)
  claim every probe: Probe { result.score(probe) >= probe.score(whole.piece.shape()) }

  var all = Step { jobs: [self] }
  while not all.jobs.is_empty() {
    // The settled pieces and the jobs always make up the whole between them.
    invariant all.divides(whole, cutters)

    jobs = replace(edit all.jobs, [])
    steps = parallel.filled_by(jobs.size, at => jobs[at].step(cutters))
    for at, step in take steps {
      invariant all.is_of(whole, cutters)
      invariant every probe: Probe {
        all.score(probe) + jobs_score(jobs[at..], probe) >= probe.score(whole.piece.shape())
      }

      proof step_is_of_whole(step, jobs[at], whole, cutters)
      all.append(step)
    }
  }

  all.shares
}

// Divides the piece in one of three ways. If it has few cutters, one of them is peeled. If it has
// many, they're shared out between the two sides of a separator, and if there's none that splits
// the piece, it's swept.
fn Job.step(self, cutters: [Solid]) -> Step {
  claim result.divides(self, cutters)

  if @near.size <= max_peeled { return @peel(cutters) }
  @separate(cutters) else @sweep(cutters)
}

// Cuts the piece by a separator, so that each half is only tried with the cutters on its side.
fn Job.separate(self, cutters: [Solid]) -> Step? {
  claim if result is some(step) { step.divides(self, cutters) }

  separator = try separator_among(cutters, @near)
  :split(pieces) = take @piece.cut(separator) else return none
  proof halves_are_within(pieces.below, pieces.above, @piece, @piece, separator)
  prove @has_piece(pieces.below, @near, cutters) and @has_piece(pieces.above, @near, cutters)
  var step = Step {}
  step.add(pieces.below, cutters, @near)
  step.add(pieces.above, cutters, @near)
  step
}

// Cuts off whatever is beyond each plane of one cutter, and leaves that to the rest.
fn Job.peel(self, cutters: [Solid]) -> Step {
  claim result.divides(self, cutters)

  var step = Step {}, core = copy @piece, rest = copy @near

  // If the cutters are in a row, the middle one halves them.
  index = rest.remove(rest.size / 2)
  prove every other in @near { other == index or rest.has(other) }
  planes = cutters[index].planes
  for at, plane in planes {
    invariant step.is_of(self, cutters), is_within(core, @piece)
    invariant are_in(core.shape().points, planes[..at])
    invariant every probe: Probe {
      step.score(probe) + probe.score(core.shape()) >= probe.score(@piece.shape())
    }

    match take core.cut(plane) {
      :all_below => {}
      :all_above => {
        proof peeled_piece_is_parted(core, plane, index, rest, @near, cutters)
        step.add(core, cutters, rest)
        return step
      }
      :split(pieces) => {
        proof {
          halves_are_within(pieces.below, pieces.above, core, @piece, plane)
          peeled_piece_is_parted(pieces.above, plane, index, rest, @near, cutters)
          piece_is_in_planes(pieces.below, core, planes[..at])
        }

        step.add(pieces.above, cutters, rest)
        core = pieces.below
      }
    }
  }

  prove lies_in_one(core, cutters)
  step.shares.inside.push(core)
  step
}

fn Step.add(edit self, take piece: Solid, cutters: [Solid], chosen: [Size]) {
  claim every whole: Job {
    if (old self).is_of(whole, cutters) and whole.has_piece(old piece, chosen, cutters) {
      @is_of(whole, cutters)
    }
  }

  claim every probe: Probe {
    @score(probe) == (old self).score(probe) + probe.score((old piece).shape())
  }

  near = separators.near(piece, cutters, chosen, :overlapping)
  if near.is_empty() { @shares.outside.push(piece) } else { @jobs.push(Job { piece, near }) }
}

fn Step.append(edit self, take more: Step) {
  claim every probe: Probe {
    @score(probe) == (old self).score(probe) + (old more).score(probe)
  }

  @shares.append(more.shares)
  @jobs.append(more.jobs)
}

fn Shares.append(edit self, take more: Shares) {
  @inside.append(more.inside)
  @outside.append(more.outside)
}
