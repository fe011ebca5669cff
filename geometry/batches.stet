// Holds the contacts of some solids in a byte or two each, until there's a list of the right size
// to put them in.

import leb128
import ./neighbors { Contact }
import ./regions { Relation }

// Each solid from `start` on has a number for each of its contacts and then a zero. The number is
// twice the step from the last index, and one more for an overlap. `first` is the solid that's
// being added, and `second` is the last index.
pub type Batch {
  pub readonly start: Size,
  pub readonly first: Size,
  pub readonly second: Size,
  pub readonly count: Size,
  steps: List<u8>,
  pub readonly contacts: ProofOnly<List<Contact>>,
}
  claim @count == @contacts.size, can_pack(@contacts, @start)
  claim @steps == packed(@contacts, @start) + zeros(@first - last_of(@contacts, @start).first)
  claim @first >= last_of(@contacts, @start).first
  claim @second == step_start(last_of(@contacts, @start), @first), @second >= @first

pub fn Batch.new(start: Size) -> Batch {
  claim result.start == start, result.first == start, result.second == start
  claim result.contacts == []

  Batch { start, first: start, second: start, count: 0, steps: [], contacts: proof_only([]) }
}

internal inline fn Batch.add(edit self, second: Size, relation: Relation) {
  proved require second > @second, relation is not :apart
  claim @start == old @start, @first == old @first, @second == second
  claim @contacts == old @contacts + [Contact { first: @first, second, relation }]

  leb128.put(edit @steps, u64(2 * (second - @second) + Int(relation is :overlapping)))
  (@count, @second) = (@count + 1, second)
  @contacts = proof_only(@contacts + [Contact { first: @first, second, relation }])
}

pub inline fn Batch.end_solid(edit self) {
  claim @start == old @start, @first == old @first + 1, @second == @first
  claim @contacts == old @contacts

  @steps.push(0)
  @first += 1
  @second = @first
}

internal fn Batch.unpack(self, edit contacts: [Contact]) {
  proved require contacts.size == @count
  claim contacts == @contacts

  var at = 0, first = @start, second = @start
  for index in 0..contacts.size {
    invariant at == packed(@contacts[..index], @start).size
    invariant first == last_of(@contacts[..index], @start).first
    invariant second == last_of(@contacts[..index], @start).second

    spec (last, next) = (last_of(@contacts[..index], @start), @contacts[index])
    spec number_at = at + next.first - first
    proof contact_is_packed(@steps, @contacts, @start, index)
    while @steps[at] == 0 {
      invariant last.first <= first <= next.first, at == number_at - (next.first - first)
      invariant second == step_start(last, first)

      (at, first, second) = (at + 1, first + 1, first + 1)
    }

    step = leb128.read(@steps, edit at) else panic("a batch has a number for each contact")
    second += Int(step / 2)
    contacts[index] = Contact {
      first,
      second,
      relation: if step % 2 == 1 { :overlapping } else { :touching },
    }
  }
}

spec fn packed(contacts: [Contact], start: Size) -> [u8] {
  next = contacts.last() else return []
  before = contacts[..contacts.size - 1]
  last = last_of(before, start)
  packed(before, start) + zeros(next.first - last.first) + leb128.encoding(number_for(next, last))
}

spec fn zeros(count: Int) -> [u8] { repeated_byte(0, max(count, 0)) }

// The contact that the next one is counted from.
spec fn last_of(contacts: [Contact], start: Size) -> Contact {
  contacts.last() else Contact { first: start, second: start, relation: :apart }
}

spec fn step_start(last: Contact, first: Int) -> Int {
  if first == last.first { last.second } else { first }
}

spec fn number_for(next: Contact, last: Contact) -> Int {
  2 * max(next.second - step_start(last, next.first), 0) + Int(next.relation is :overlapping)
}

// Whether each contact is a step on from the one before it.
spec fn can_pack(contacts: [Contact], start: Size) -> Bool {
  every index, next in contacts {
    last = last_of(contacts[..index], start)
    next.first >= last.first
      and next.second > step_start(last, next.first)
      and next.relation is not :apart
  }
}

proof fn contact_is_packed(steps: [u8], contacts: [Contact], start: Size, index: Int) {
  spec (last, next) = (last_of(contacts[..index], start), contacts[index])
  spec at = packed(contacts[..index], start).size
  spec number_at = at + next.first - last.first

  require 0 <= index < contacts.size, can_pack(contacts, start)
  require packed(contacts, start).is_prefix_of(steps)

  claim at <= number_at < steps.size, steps[number_at] != 0
  claim every k in at..number_at { steps[k] == 0 }
  claim leb128.first(steps[number_at..]) == number_for(next, last)
  claim number_at + leb128.end(steps[number_at..], 0) == packed(contacts[..index + 1], start).size

  packing_only_adds(contacts, start, index + 1)
}

proof fn packing_only_adds(contacts: [Contact], start: Size, count: Int) {
  require 0 <= count <= contacts.size
  decreases contacts.size
  claim packed(contacts[..count], start).is_prefix_of(packed(contacts, start))

  if count < contacts.size {
    packing_only_adds(contacts[..contacts.size - 1], start, count)
  }
}
