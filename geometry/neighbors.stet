// Finds the pairs that meet among many solids.
//
// Solids that are next to each other in a list are usually close in space too, as the pieces of one
// building are. So the tree holds short runs of them, and is searched once for each run.

part proofs/pairs

import masks
import parallel
import ./batches { Batch }
import ./bounds { Bounds, holding_box_meets_itself }
import ./polyhedra { Solid }
import ./regions { Relation }
import ./shapes { points_of }
import ./trees { BoundsTree }

// `masks.bitmask_x16` tests this many boxes side by side.
const lanes = 16

// A run's own solids have to fit in the first block of those that are near it.
const max_run = lanes

// A thread takes this many solids at a time.
const batch_size = 1024

// Two solids that touch or overlap, by their indexes. `first` is less than `second`.
pub data Contact { first: Size, second: Size, relation: Relation }

// Run i is `solids[starts[i]..starts[i + 1]]`, and `boxes[i]` holds all of it.
data Runs { starts: List<Size>, boxes: List<Bounds> = [] }

pub fn contacts(solids: [Solid]) -> List<Contact> {
  // Each one has the relation that its two solids do.
  claim every contact in result {
    contact.first < contact.second < solids.size
      and contact.relation is not :apart
      and stands(solids[contact.first], contact.relation, solids[contact.second])
  }

  // No pair is left out unless it stands apart.
  claim every second in 0..solids.size {
    every first in 0..second {
      stands(solids[first], :apart, solids[second])
        or any contact in result { contact.first == first and contact.second == second }
    }
  }

  // They're in order, and none is listed twice.
  claim every at in 1..result.size { result[at - 1].is_before(result[at]) }

  contacts_in_batches(solids, batch_size)
}

// Whether `relation` gives this answer for the two solids.
spec fn stands(solid: Solid, relation: Relation, other: Solid) -> Bool {
  opaque

  solid.relation(other) returns _ and solid.relation(other) == relation
}

spec fn Contact.is_before(self, other: Contact) -> Bool {
  @first < other.first or (@first == other.first and @second < other.second)
}

internal fn contacts_in_batches(solids: [Solid], size: Size) -> List<Contact> {
  require size > 0
  claim are_contacts(result, solids, 0, solids.size)

  batches = find_batches(solids, size)
  var ends: List<Int> = [0], total = 0
  for at, batch in batches {
    invariant ends.size == at + 1, ends[0] == 0, ends[at] == total

    total += batch.count
    ends.push(total)
  }

  var found = List.filled(total, Contact { first: 0, second: 0, relation: :apart })
  parallel.parts(edit found, ends, (at, edit own) => {
    // The list so far has the contacts of the solids in the earlier batches.
    invariant are_contacts(found[..ends[at]], solids, 0, start_of(at, size, solids.size))

    spec before = found[..ends[at]]
    batches[at].unpack(edit own)
    proof contacts_join(before, batches[at].contacts, solids, batches[at].start, batches[at].first)
  })

  found
}

fn find_batches(solids: [Solid], size: Size) -> List<Batch> {
  require size > 0
  claim result.size == solids.size.ceil_div(size)
  claim every at, batch in result {
    batch.start == start_of(at, size, solids.size)
      and batch.first == start_of(at + 1, size, solids.size)
      and is_complete(batch, solids)
  }

  (runs, first_runs) = find_runs(solids, size)
  tree = BoundsTree(runs.boxes)
  parallel.filled_by(first_runs.size - 1, at => {
    find_batch(solids, runs, tree, first_runs[at], first_runs[at + 1])
  })
}

fn find_batch(
  solids: [Solid],
  runs: Runs,
  tree: BoundsTree,
  first_run: Size,
  end_run: Size,
) -> Batch {
  proved require runs.cover(solids, 0, solids.size), first_run <= end_run <= runs.boxes.size
  proved require identical(tree.boxes, runs.boxes)
  claim result.start == runs.starts[first_run], result.first == runs.starts[end_run]
  claim is_complete(result, solids)

  var batch = Batch(runs.starts[first_run]), nearby = Nearby {}
  for run in first_run..end_run {
    invariant batch.start == runs.starts[first_run], batch.first == runs.starts[run]

    nearby.gather(solids, runs, tree, run)
    add_run(edit batch, solids, nearby, runs.starts[run + 1] - runs.starts[run])
  }

  batch
}

// No run crosses from one batch into the next, and this also returns where each batch's runs start.
fn find_runs(solids: [Solid], size: Size) -> (Runs, List<Size>) {
  require size > 0
  claim result.0.cover(solids, 0, solids.size)
  claim result.1.size == solids.size.ceil_div(size) + 1
  claim result.0.are_batched(result.1, solids, size)

  by_batch = parallel.filled_by(solids.size.ceil_div(size), at => {
    runs_in(solids, batch_start(solids, size, at), batch_start(solids, size, at + 1))
  })

  var runs = Runs { starts: [0] }, first_runs: List<Size> = [0]
  for at, more in by_batch {
    invariant runs.cover(solids, 0, batch_start(solids, size, at))

    runs.starts.extend(more.starts[1..])
    runs.boxes.extend(more.boxes)
    first_runs.push(runs.boxes.size)
  }

  (runs, first_runs)
}

// The index of a batch's first solid, or the end of the list.
fn batch_start(solids: [Solid], size: Size, batch: Size) -> Size {
  claim result == start_of(batch, size, solids.size)

  min(batch * size, solids.size)
}

// A run ends where its box would become mostly empty, so a shuffled list has runs of one.
fn runs_in(solids: [Solid], start: Size, end: Size) -> Runs {
  require start <= end <= solids.size
  claim result.cover(solids, start, end)

  proof boxes_are_ordered(solids)
  var runs = Runs { starts: [start] }, at = start
  while at < end {
    spec first = at
    var box = solids[at].bounds, filled = box.volume()
    limit = min(at + max_run, end)
    at += 1
    while at < limit {
      invariant every k in first..at { box.is_around(solids[k].bounds) }

      joined = box.joined(solids[at].bounds)
      filled += solids[at].bounds.volume()
      if joined.volume() > 4.0 * filled { break }
      (box, at) = (joined, at + 1)
    }

    runs.starts.push(at)
    runs.boxes.push(box)
  }

  runs
}

// The solids of one run, and then the later ones whose boxes meet its box, in order.
type Nearby { runs: List<Size> = [], indexes: List<Size> = [], blocks: List<Block> = [] }

// A box in each lane, laid out to be tested side by side.
data Block {
  low: [[F64; lanes]; 3] = [[0.0; lanes]; 3],
  high: [[F64; lanes]; 3] = [[0.0; lanes]; 3],
}

fn Nearby.gather(edit self, solids: [Solid], runs: Runs, tree: BoundsTree, run: Size) {
  proved require runs.cover(solids, 0, solids.size), run < runs.boxes.size
  proved require identical(tree.boxes, runs.boxes)
  claim are_near(@indexes, solids, runs.starts[run], runs.starts[run + 1])
  claim are_laid_out(@blocks, @indexes, solids)

  box = runs.boxes[run]
  @runs.clear()
  tree.add_meeting(box, run, edit @runs)
  @runs.sort()
  proof sorted_without_repeats_rises(@runs)

  @indexes.clear()
  add_meeting_solids(solids, runs, @runs, box, edit @indexes)
  proof gathered_solids_are_near(@indexes, solids, runs, @runs, run)
  lay_out(edit @blocks, @indexes, solids)
}

// Adds the indexes of the solids in the chosen runs whose boxes meet this one.
inline fn add_meeting_solids(
  solids: [Solid],
  runs: Runs,
  chosen: [Size],
  box: Bounds,
  edit indexes: List<Size>,
) {
  proved require runs.cover(solids, 0, solids.size), indexes.is_empty(), rises(chosen)
  proved require every run in chosen { run < runs.boxes.size }
  claim are_gathered(indexes, solids, runs, chosen, box)

  proof starts_rise(runs, solids)
  for run in chosen {
    for index in runs.starts[run]..runs.starts[run + 1] {
      invariant rises(indexes)
      invariant every found in indexes { runs.starts[chosen[0]] <= found < index }
      invariant has_meeting(indexes, solids, runs.starts[run], index, box)

      if not solids[index].bounds.meets(box) { continue }
      indexes.push(index)
      for at in 0..solids[index].planes.size by 2 { solids[index].planes.prefetch(at) }
    }
  }
}

inline fn lay_out(edit blocks: List<Block>, indexes: [Size], solids: [Solid]) {
  claim are_laid_out(blocks, indexes, solids)

  blocks.grow_to(indexes.size.ceil_div(lanes), Block {})
  for at, index in indexes { blocks[at / lanes].put(at % lanes, solids[index].bounds) }
}

inline fn Block.put(edit self, lane: Int, box: Bounds) {
  require 0 <= lane < lanes
  claim every k in 0..lanes {
    identical(@box(k), if k == lane { box } else { (old self).box(k) })
  }

  for axis in 0..3 {
    @low[axis][lane] = box.low[axis]
    @high[axis][lane] = box.high[axis]
  }
}

// Has a bit for each of the boxes that meets this one.
simd fn Block.meeting(self, box: Bounds) -> u16 {
  claim every k in 0..64 { has_bit(result, k) == (k < lanes and box.meets(@box(k))) }

  masks.bitmask_x16(k => {
    (@low[0][k] <= box.high[0])
      & (box.low[0] <= @high[0][k])
      & (@low[1][k] <= box.high[1])
      & (box.low[1] <= @high[1][k])
      & (@low[2][k] <= box.high[2])
      & (box.low[2] <= @high[2][k])
  })
}

// Adds the contacts of the first `count` of the nearby solids with those that come after them.
fn add_run(edit batch: Batch, solids: [Solid], nearby: Nearby, count: Int) {
  proved require are_near(nearby.indexes, solids, batch.first, batch.first + count)
  proved require are_laid_out(nearby.blocks, nearby.indexes, solids), is_complete(batch, solids)
  claim is_complete(batch, solids)
  claim batch.start == old batch.start, batch.first == old batch.first + count

  for at in 0..count { add_solid(edit batch, solids, nearby, at) }
}

inline fn add_solid(edit batch: Batch, solids: [Solid], nearby: Nearby, at: Int) {
  spec indexes = nearby.indexes

  proved require 0 <= at < min(indexes.size, lanes), indexes[at] == batch.first, rises(indexes)
  proved require are_laid_out(nearby.blocks, indexes, solids), is_complete(batch, solids)
  proved require has_meeting(indexes, solids, batch.first, solids.size, solids[batch.first].bounds)
  claim is_complete(batch, solids)
  claim batch.start == old batch.start, batch.first == old batch.first + 1

  solid = solids[batch.first]
  for start in 0..nearby.indexes.size by lanes {
    var hits = nearby.meeting_after(at, start, solid.bounds)
    proof skipped_solids_are_apart(batch, solids, indexes, at, start, next_hit(start, hits))
    while hits != 0 {
      invariant every k in 0..64 {
        has_bit(hits, k)
          == (k >= masks.first_set_bit(hits) and nearby.is_hit(at, start, k, solid.bounds))
      }

      invariant has_reached(batch, solids, indexes, at, next_hit(start, hits))

      spec tried = next_hit(start, hits) + 1
      second = nearby.indexes[start + masks.first_set_bit(hits)]
      hits = masks.clear_first_set_bit(hits)
      relation = solid.relation_nearby(solids[second])
      prove stands(solid, relation, solids[second])
      if relation is not :apart { batch.add(second, relation) }
      prove has_reached(batch, solids, indexes, at, tried)
      proof skipped_solids_are_apart(batch, solids, indexes, at, tried, next_hit(start, hits))
    }
  }

  proof solid_is_finished(batch, solids, indexes, at)
  batch.end_solid()
}

// Has a bit for each solid in the block at `start` that comes after `at`, and meets the box.
inline fn Nearby.meeting_after(self, at: Int, start: Int, box: Bounds) -> u64 {
  proved require 0 <= at < lanes, 0 <= start < @indexes.size, start % lanes == 0
  claim every k in 0..64 { has_bit(result, k) == @is_hit(at, start, k, box) }

  var hits = u64(@blocks[start / lanes].meeting(box))
  if start == 0 { hits &= ~u64(1) <<% at }
  if @indexes.size - start < lanes { hits &= (u64(1) << (@indexes.size - start)) - 1 }
  hits
}
