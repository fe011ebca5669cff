// Tells solids apart by the planes that pass between them.
//
// Many solids are divided into ever smaller groups by separators. A separator is one of their own
// planes, with many of them on each side. Unlike a tree of boxes, that's as quick when they're thin
// and slanted, or far from the origin. A poor choice of separator only costs time.

part proofs/parting

import parallel
import random { Rng }
import ./bounds { clear_plane_misses }
import ./exact { Fraction, Row, row }
import ./planes { Plane }
import ./polyhedra { Solid }
import ./proofs/halves
import ./proofs/lines { are_below, are_on_or_below, is_among }
import ./shapes { Shape }

// With no more solids than this in either list, it's quicker to try every pair than to find a
// separator.
const max_undivided = 32

// A separator is judged on this many solids from each list.
const sample_size = 24

// The search for a separator tries no more planes than this.
const max_tries = 256

// A separator that's to be cut along may go through this many solids for each one on its emptier
// side.
const max_across = 8

// Which pairs are wanted. Solids that touch a separator from opposite sides can't overlap, but may
// touch.
pub type Wanted = overlapping | meeting

// Indexes into two lists of solids. Each of `own` is still to be tried with each of `theirs`.
data Group { own: List<Size>, theirs: List<Size> }

// Indexes of solids, by their side of a separator.
data Sorted { below: List<Size> = [], across: List<Size> = [], above: List<Size> = [] }

// For each solid, the indexes of the others that no separator parts from it. Many solids share a
// list.
pub type Shortlists { lists: List<List<Size>>, list_of: List<Int> }

// For each solid, the indexes of some of the others, in order. No pair that's wanted is left out.
pub fn nearby(solids: [Solid], others: [Solid], wanted: Wanted) -> List<List<Size>> {
  claim result.size == solids.size
  claim every at in 0..solids.size { has_all_near(result[at], solids[at], others, wanted) }

  shortlists = Shortlists(solids, others, wanted)
  parallel.filled_by(solids.size, at => near(solids[at], others, shortlists.at(at), wanted))
}

pub fn Shortlists.new(solids: [Solid], others: [Solid], wanted: Wanted) -> Shortlists {
  claim are_listed(result.lists, result.list_of, solids, others, wanted)

  // A solid's list has all of the others, until its group is settled.
  var lists: List<List<Size>> = [indexes_of(others)], list_of = List.filled(solids.size, 0)
  var groups: List<Group> = [Group { own: indexes_of(solids), theirs: indexes_of(others) }]
  while groups.pop() is some(group) {
    invariant are_listed(lists, list_of, solids, others, wanted)
    invariant every waiting in groups { waiting.is_complete(solids, others, wanted) }

    if group.divided(solids, others, wanted) is some(smaller) {
      groups.append(smaller)
    } else {
      lists.push(group.theirs)
      for at in group.own { list_of[at] = lists.size - 1 }
    }
  }

  Shortlists { lists, list_of }
}

pub fn Shortlists.at(self, index: Int) -> [Size] { @lists[@list_of[index]] }

// The chosen others, less those that a box or a face of either parts from the solid.
pub fn near(solid: Solid, others: [Solid], chosen: [Size], wanted: Wanted) -> List<Size> {
  claim keeps_near(result, chosen, solid, others, wanted),
    every index in result { chosen.has(index) }
  claim if has_all_near(chosen, solid, others, wanted) {
    has_all_near(result, solid, others, wanted)
  }

  chosen.filter(index => not are_plainly_parted(solid, others[index], wanted))
}

fn indexes_of(solids: [Solid]) -> List<Size> {
  claim every index: Size { result.has(index) == (index < solids.size) }

  List.filled_by(solids.size, index => Size(index))
}

// Leaves out the pairs that are on opposite sides of a separator, if there's one that's worth the
// work.
fn Group.divided(self, solids: [Solid], others: [Solid], wanted: Wanted) -> List<Group>? {
  proved require @is_complete(solids, others, wanted)
  claim if result is some(groups) {
    every group in groups { group.is_complete(solids, others, wanted) }
  }

  separator = try @find_separator(solids, others, wanted)
  own = sorted(solids, @own, separator, wanted)
  below = Group { own: own.below, theirs: not_beyond(others, @theirs, separator, wanted) }
  above = Group { own: own.above, theirs: not_beyond(others, @theirs, separator.flipped(), wanted) }
  prove every at in below.own { has_all_near(below.theirs, solids[at], others, wanted) } by {
    far_side_is_parted(solids[at], others, @theirs, below.theirs, separator, wanted)
  }

  // The same goes for the other side, with the separator turned round.
  prove every at in above.own { has_all_near(above.theirs, solids[at], others, wanted) }

  [below, above, Group { own: own.across, theirs: @theirs }]
}

// A plane that has many of the chosen solids on each side, and goes through few.
pub fn separator_among(solids: [Solid], chosen: [Size]) -> Plane? {
  separator = try Group { own: chosen, theirs: chosen }.find_separator(solids, solids, :overlapping)

  // A sample can flatter a separator that has only one or two solids on one side.
  sides = sorted(solids, chosen, separator, :overlapping)
  if sides.across.size > max_across * min(sides.below.size, sides.above.size) { return none }
  separator
}

// A separator has to part more than 1/16 of a sample's pairs, and one that parts 7/16 is good
// enough. The seed is fixed, so every run makes the same choice.
fn Group.find_separator(self, solids: [Solid], others: [Solid], wanted: Wanted) -> Plane? {
  claim if result is some(separator) { is_proper(separator) }

  size = min(@own.size, @theirs.size)
  if size <= max_undivided { return none }

  var rng = random.new(size)
  own_sample = List.filled_by(sample_size, _ => pick(@own, edit rng))
  their_sample = List.filled_by(sample_size, _ => pick(@theirs, edit rng))

  var best: Plane? = none, most = sample_size * sample_size / 16
  for turn in 0..min(size, max_tries) {
    source = if turn % 2 == 0 {
      solids[pick(@own, edit rng)]
    } else {
      others[pick(@theirs, edit rng)]
    }

    separator = pick(source.planes, edit rng)
    proof planes_are_separators(source)
    own = sorted(solids, own_sample, separator, wanted)
    theirs = sorted(others, their_sample, separator, wanted)
    parted = own.below.size * theirs.above.size + own.above.size * theirs.below.size
    if parted > most { (best, most) = (separator, parted) }
    if most >= sample_size * sample_size * 7 / 16 { break }
  }

  best
}

fn pick<T: Plain>(items: [T], edit rng: Rng) -> T { items[rng.below(items.size)] }

fn sorted(solids: [Solid], chosen: [Size], separator: Plane, wanted: Wanted) -> Sorted {
  claim every index in result.across { chosen.has(index) }
  claim every index in result.above {
    chosen.has(index)
      and index < solids.size
      and lies_beyond(solids[index].shape(), separator, wanted)
  }

  claim every index in result.below {
    chosen.has(index)
      and index < solids.size
      and lies_beyond(solids[index].shape(), separator.flipped(), wanted)
  }

  var sides = Sorted {}
  for index in chosen {
    if is_beyond(solids[index], separator, wanted) {
      sides.above.push(index)
    } else if is_beyond(solids[index], separator.flipped(), wanted) {
      sides.below.push(index)
    } else {
      sides.across.push(index)
    }
  }

  sides
}

fn not_beyond(solids: [Solid], chosen: [Size], separator: Plane, wanted: Wanted) -> List<Size> {
  claim has_this_side(result, chosen, solids, separator, wanted)

  chosen.filter(index => not is_beyond(solids[index], separator, wanted))
}

// This is quicker than `relation`, but misses the solids that only a plane along an edge of each
// would part.
inline fn are_plainly_parted(solid: Solid, other: Solid, wanted: Wanted) -> Bool {
  claim if result { are_parted(solid.shape(), other.shape(), wanted) }

  proof {
    if not solid.bounds.meets(other.bounds) { boxes_part(solid, other, wanted) }
    face_parts(solid, other, wanted)
    face_parts(other, solid, wanted)
  }

  not solid.bounds.meets(other.bounds)
    or solid.planes.any(plane => is_beyond(other, plane, wanted))
    or other.planes.any(plane => is_beyond(solid, plane, wanted))
}

// Whether the solid is above the plane. It may touch it, if only overlaps are wanted.
pub fn is_beyond(solid: Solid, plane: Plane, wanted: Wanted) -> Bool {
  claim if result { lies_beyond(solid.shape(), plane, wanted) }

  proof clear_plane_misses(solid.bounds, solid.shape().points, plane)
  if solid.bounds.is_clearly_above(plane) { return true }
  if solid.bounds.is_clearly_below(plane) { return false }
  solid.corners.all(corner => match corner.side(plane) {
    :below => false
    :on => wanted is :overlapping
    :above => true
  })
}
