// Divides solids into what's inside some other solids, the cutters, and what's outside them all.
// It only ever cuts, and by the cutters' own planes, so both shares come from the same pieces.

import parallel
import ./polyhedra { Solid }
import ./walls { nearby, wall_among }

pub data Shares { inside: List<Solid> = [], outside: List<Solid> = [] }

// A piece that's still to be divided, and the indexes of the cutters that may overlap it.
data Job { piece: Solid, near: List<Size> }

// What becomes of one job: the pieces that are settled, and those that aren't yet.
data Step { shares: Shares = Shares {}, jobs: List<Job> = [] }

// The shares of all of the solids, in order. The cutters may overlap each other.
pub fn carve(solids: [Solid], cutters: [Solid]) -> Shares {
  var all = Shares {}
  for shares in take carve_each(solids, cutters) { all.append(shares) }
  all
}

pub fn carve_each(solids: [Solid], cutters: [Solid]) -> List<Shares> {
  near = nearby(solids, cutters, :overlapping)
  parallel.filled_by(solids.size, at => carve_one(solids[at], cutters, near[at]))
}

fn carve_one(solid: Solid, cutters: [Solid], near: [Size]) -> Shares {
  // A cutter's planes can go through a solid that the cutter itself doesn't overlap.
  if not near.any(index => solid.relation(cutters[index]) is :overlapping) {
    return Shares { outside: [solid] }
  }

  var shares = Shares {}, jobs: List<Job> = [Job { piece: solid, near }]
  while not jobs.is_empty() {
    steps = parallel.filled_by(jobs.size, at => jobs[at].step(cutters))
    jobs.clear()
    for step in take steps {
      shares.append(step.shares)
      jobs.append(step.jobs)
    }
  }

  shares
}

// A wall shares out many cutters, so that each piece is only tried with those that are near it.
fn Job.step(self, cutters: [Solid]) -> Step {
  if wall_among(cutters, @near) is some(wall) and @piece.cut(wall) is :split(pieces) {
    var step = Step {}
    step.add(pieces.below, cutters, @near)
    step.add(pieces.above, cutters, @near)
    return step
  }

  // If the cutters are in a row, the middle one halves them.
  var rest = copy @near
  index = rest.remove(rest.size / 2)
  peel(@piece, cutters[index], cutters, rest)
}

// Cuts off whatever is beyond each plane of one cutter, and leaves that to the rest.
fn peel(piece: Solid, cutter: Solid, cutters: [Solid], rest: [Size]) -> Step {
  var step = Step {}, core = copy piece
  for plane in cutter.planes {
    match take core.cut(plane) {
      :all_below => {}
      :all_above => {
        step.add(core, cutters, rest)
        return step
      }
      :split(pieces) => {
        step.add(pieces.above, cutters, rest)
        core = pieces.below
      }
    }
  }

  step.shares.inside.push(core)
  step
}

fn Step.add(edit self, take piece: Solid, cutters: [Solid], chosen: [Size]) {
  near = walls.near(piece, cutters, chosen, :overlapping)
  if near.is_empty() { @shares.outside.push(piece) } else { @jobs.push(Job { piece, near }) }
}

fn Shares.append(edit self, take more: Shares) {
  @inside.append(more.inside)
  @outside.append(more.outside)
}
