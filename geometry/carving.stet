// Divides solids into what's inside some other solids, the cutters, and what's outside them all.
// It only ever cuts, and by the cutters' own planes, so both shares come from the same pieces.

import parallel
import ./polyhedra { Solid }
import ./walls { are_plainly_parted, nearby }

pub data Shares { inside: List<Solid> = [], outside: List<Solid> = [] }

// A piece that's still to be divided, and the indexes of the cutters that may overlap it.
data Job { piece: Solid, near: List<Size> }

// The shares of all of the solids, in order. The cutters may overlap each other.
pub fn carve(solids: [Solid], cutters: [Solid]) -> Shares {
  var all = Shares {}
  for shares in take carve_each(solids, cutters) {
    all.inside.append(shares.inside)
    all.outside.append(shares.outside)
  }

  all
}

pub fn carve_each(solids: [Solid], cutters: [Solid]) -> List<Shares> {
  near = nearby(solids, cutters)
  parallel.filled_by(solids.size, at => carve_one(solids[at], cutters, near[at]))
}

fn carve_one(solid: Solid, cutters: [Solid], near: [Size]) -> Shares {
  // A cutter's planes can go through a solid that the cutter itself doesn't overlap.
  if not near.any(index => solid.relation(cutters[index]) is :overlapping) {
    return Shares { outside: [solid] }
  }

  var shares = Shares {}, jobs: List<Job> = [job_for(solid, cutters, near)]
  while jobs.pop() is some(job) {
    if job.near.is_empty() {
      shares.outside.push(job.piece)
    } else if peel(job, cutters, edit jobs) is some(core) {
      shares.inside.push(core)
    }
  }

  shares
}

// Cuts off whatever is beyond each plane of one cutter, and leaves that as a job for the rest.
// Returns what's inside that cutter, if anything is.
fn peel(take job: Job, cutters: [Solid], edit jobs: List<Job>) -> Solid? {
  var core = job.piece, rest = job.near

  // If the cutters are in a row, the middle one halves them.
  cutter = cutters[rest.remove(rest.size / 2)]
  for plane in cutter.planes {
    match take core.cut(plane) {
      :all_below => {}
      :all_above => {
        jobs.push(job_for(core, cutters, rest))
        return none
      }
      :split(pieces) => {
        jobs.push(job_for(pieces.above, cutters, rest))
        core = pieces.below
      }
    }
  }

  core
}

fn job_for(take piece: Solid, cutters: [Solid], near: [Size]) -> Job {
  Job { near: near.filter(index => not are_plainly_parted(piece, cutters[index])), piece }
}
