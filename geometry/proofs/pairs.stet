// Why `contacts` asks about every pair of solids whose boxes meet, and lists each answer once.

part of neighbors

spec fn start_of(batch: Int, size: Int, total: Int) -> Int { min(batch * size, total) }

// Whether the runs divide up the solids from `start` to `end`, and each one's box holds it.
spec fn Runs.cover(self, solids: [Solid], start: Int, end: Int) -> Bool {
  @starts.size == @boxes.size + 1
    and @starts[0] == start
    and @starts[@boxes.size] == end
    and every run in 0..@boxes.size { is_run(solids, @starts[run], @starts[run + 1], @boxes[run]) }
}

spec fn is_run(solids: [Solid], start: Int, end: Int, box: Bounds) -> Bool {
  0 <= start < end <= min(start + max_run, solids.size)
    and box.is_around(box)
    and every index in start..end { box.is_around(solids[index].bounds) }
}

// Whether each batch starts with the run that's listed for it, and the last one ends the runs.
spec fn Runs.are_batched(self, first_runs: [Size], solids: [Solid], size: Int) -> Bool {
  every at, run in first_runs {
    run < @starts.size
      and @starts[run] == start_of(at, size, solids.size)
      and if at > 0 { first_runs[at - 1] <= run }
  }
}

spec fn rises(numbers: [Size]) -> Bool {
  every later in 0..numbers.size {
    every earlier in 0..later { numbers[earlier] < numbers[later] }
  }
}

// Whether the indexes have each solid from `start` to `end` whose box meets this one.
spec fn has_meeting(indexes: [Size], solids: [Solid], start: Int, end: Int, box: Bounds) -> Bool {
  every index: Size {
    if start <= index < min(end, solids.size) and solids[index].bounds.meets(box) {
      indexes.has(index)
    }
  }
}

spec fn are_gathered(
  indexes: [Size],
  solids: [Solid],
  runs: Runs,
  chosen: [Size],
  box: Bounds,
) -> Bool {
  rises(indexes)
    and (every run in chosen {
      run + 1 < runs.starts.size
        and has_meeting(indexes, solids, runs.starts[run], runs.starts[run + 1], box)
    })
    and every index in indexes {
      chosen.size > 0 and runs.starts[chosen[0]] <= index < solids.size
    }
}

// Whether the indexes begin with a run's solids, and go on to all later ones that any of those
// meet.
spec fn are_near(indexes: [Size], solids: [Solid], start: Int, end: Int) -> Bool {
  rises(indexes)
    and 0 <= start <= end <= solids.size
    and end - start <= min(indexes.size, max_run)
    and (every at in 0..end - start { indexes[at] == start + at })
    and every first in start..end {
      has_meeting(indexes, solids, first, solids.size, solids[first].bounds)
    }
}

spec fn Block.box(self, lane: Int) -> Bounds {
  require 0 <= lane < lanes

  Bounds {
    low: [@low[0][lane], @low[1][lane], @low[2][lane]],
    high: [@high[0][lane], @high[1][lane], @high[2][lane]],
  }
}

spec fn are_laid_out(blocks: [Block], indexes: [Size], solids: [Solid]) -> Bool {
  indexes.size <= lanes * blocks.size and every at, index in indexes {
    index < solids.size and identical(blocks[at / lanes].box(at % lanes), solids[index].bounds)
  }
}

proof fn boxes_are_ordered(solids: [Solid]) {
  claim every solid in solids { solid.bounds.meets(solid.bounds) } by {
    holding_box_meets_itself(solid.bounds, points_of(solid.corners))
  }
}

proof fn starts_rise(runs: Runs, solids: [Solid]) {
  require runs.cover(solids, 0, solids.size)
  claim rises(runs.starts)
}

proof fn sorted_without_repeats_rises(numbers: [Size]) {
  require numbers.is_sorted(), every number: Size { numbers.count_of(number) <= 1 }
  claim rises(numbers)
}

// The run that a solid is in, among the first `count`.
spec fn run_of(index: Int, starts: [Size], count: Int) -> Int {
  require 0 <= count < starts.size
  decreases count
  claim if starts[0] <= index < starts[count] {
    0 <= result < count and starts[result] <= index < starts[result + 1]
  }

  if count == 0 { return 0 }
  if starts[count - 1] <= index { count - 1 } else { run_of(index, starts, count - 1) }
}

proof fn gathered_solids_are_near(
  indexes: [Size],
  solids: [Solid],
  runs: Runs,
  chosen: [Size],
  run: Size,
) {
  require runs.cover(solids, 0, solids.size), run < runs.boxes.size
  require are_gathered(indexes, solids, runs, chosen, runs.boxes[run])
  require every other in chosen { run <= other }
  require every other: Size {
    if run <= other < runs.boxes.size and runs.boxes[other].meets(runs.boxes[run]) {
      chosen.has(other)
    }
  }

  claim are_near(indexes, solids, runs.starts[run], runs.starts[run + 1])

  (start, end, box) = (runs.starts[run], runs.starts[run + 1], runs.boxes[run])
  starts_rise(runs, solids)
  boxes_are_ordered(solids)
  prove every index: Size {
    if start <= index < solids.size and solids[index].bounds.meets(box) { indexes.has(index) }
  } by {
    other = run_of(index, runs.starts, runs.boxes.size)
    prove run <= other and runs.boxes[other].is_around(solids[index].bounds)
  }

  rising_list_starts_with(indexes, start, end)
}

proof fn rising_list_starts_with(numbers: [Size], start: Size, end: Size) {
  require rises(numbers), start <= end, every number in numbers { start <= number }
  require every number: Size {
    if start <= number < end { numbers.has(number) }
  }

  decreases end
  claim end - start <= numbers.size, every at in 0..end - start { numbers[at] == start + at }

  if start < end {
    rising_list_starts_with(numbers, start, end - 1)
    prove numbers.has(Size(end - 1))
  }
}

spec fn Contact.is_among(self, solids: [Solid]) -> Bool {
  @first < @second < solids.size
    and @relation is not :apart
    and stands(solids[@first], @relation, solids[@second])
}

// Whether the pair is listed, or has no need to be.
spec fn is_settled(found: [Contact], solids: [Solid], first: Int, second: Int) -> Bool {
  0 <= first < second < solids.size
    and (stands(solids[first], :apart, solids[second])
      or any contact in found { contact.first == first and contact.second == second })
}

spec fn are_true(found: [Contact], solids: [Solid]) -> Bool {
  (every contact in found { contact.is_among(solids) })
    and every at in 1..found.size { found[at - 1].is_before(found[at]) }
}

spec fn are_settled(found: [Contact], solids: [Solid], start: Int, end: Int) -> Bool {
  every first in start..end {
    every second in first + 1..solids.size { is_settled(found, solids, first, second) }
  }
}

// Whether these are the contacts that the solids from `start` to `end` have with later ones.
spec fn are_contacts(found: [Contact], solids: [Solid], start: Int, end: Int) -> Bool {
  start <= end
    and are_true(found, solids)
    and are_settled(found, solids, start, end)
    and every contact in found { start <= contact.first < end }
}

spec fn is_complete(batch: Batch, solids: [Solid]) -> Bool {
  opaque

  batch.second == batch.first and are_contacts(batch.contacts, solids, batch.start, batch.first)
}

// Whether the solid that's being added, which is `indexes[at]`, has been tried with the later ones
// that come before `indexes[position]`.
spec fn has_reached(
  batch: Batch,
  solids: [Solid],
  indexes: [Size],
  at: Int,
  position: Int,
) -> Bool {
  0 <= at
    and batch.start <= batch.first
    and are_true(batch.contacts, solids)
    and are_settled(batch.contacts, solids, batch.start, batch.first)
    and (every contact in batch.contacts {
      batch.start <= contact.first <= batch.first
        and (contact.first < batch.first or contact.second <= batch.second)
    })
    and every k in at + 1..indexes.size {
      if k < position {
        is_settled(batch.contacts, solids, batch.first, indexes[k])
      } else {
        batch.second < indexes[k]
      }
    }
}

// The position of the first hit in the block at `start`, or else the end of that block.
spec fn next_hit(start: Int, hits: u64) -> Int { start + min(masks.first_set_bit(hits), lanes) }

spec fn Nearby.is_hit(self, at: Int, start: Int, lane: Int, box: Bounds) -> Bool {
  0 <= lane < lanes
    and 0 <= start / lanes < @blocks.size
    and at < start + lane < @indexes.size
    and box.meets(@blocks[start / lanes].box(lane))
}

proof fn skipped_solids_are_apart(
  batch: Batch,
  solids: [Solid],
  indexes: [Size],
  at: Int,
  from: Int,
  to: Int,
) {
  require has_reached(batch, solids, indexes, at, from), from <= to
  require at < indexes.size, indexes[at] == batch.first, rises(indexes)
  require every index in indexes { index < solids.size }
  require every k in max(from, at + 1)..min(to, indexes.size) {
    not solids[batch.first].bounds.meets(solids[indexes[k]].bounds)
  }

  claim has_reached(batch, solids, indexes, at, to)
}

proof fn solid_is_finished(batch: Batch, solids: [Solid], indexes: [Size], at: Int) {
  require has_reached(batch, solids, indexes, at, indexes.size)
  require at < indexes.size, indexes[at] == batch.first, batch.first < solids.size, rises(indexes)
  require has_meeting(indexes, solids, batch.first, solids.size, solids[batch.first].bounds)
  claim are_contacts(batch.contacts, solids, batch.start, batch.first + 1)

  // A later solid is among the indexes, and so was tried, unless its box doesn't meet this one's.
  prove every second in batch.first + 1..solids.size {
    is_settled(batch.contacts, solids, batch.first, second)
  }
}

proof fn contacts_join(found: [Contact], more: [Contact], solids: [Solid], middle: Int, end: Int) {
  require are_contacts(found, solids, 0, middle), are_contacts(more, solids, middle, end)
  claim are_contacts(found + more, solids, 0, end)
}
