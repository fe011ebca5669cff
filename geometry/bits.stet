// Sets of indexes, with a bit for each.

import masks
import ./capacity { nibble_values }

// Visits the index of each bit that's set, from the lowest up.
pub inline fn each_bit(bits: u64, visit: fn(Int)) {
  var rest = bits
  while rest != 0 {
    invariant every k in 0..64 {
      has_bit(rest, k) == (k >= masks.first_set_bit(rest) and has_bit(bits, k))
    }

    visit(masks.first_set_bit(rest))
    rest = masks.clear_first_set_bit(rest)
  }
}

// The indexes below `count`.
pub inline fn low_bits(count: Int) -> u16 {
  require 0 <= count <= nibble_values
  claim every k in 0..64 { has_bit(result, k) == (k < count) }

  u16((1 << count) - 1)
}

// Adds the items whose bits are set.
pub inline fn push_picked<T: Plain>(edit list: List<T>, items: [T], bits: u64) {
  claim identical(list, old list + picked(items, bits, 64))

  each_bit(bits, at => {
    invariant identical(list, old list + picked(items, bits, at))

    list.push(items[at])
    prove identical(list, old list + picked(items, bits, at + 1))
  })
}

// Counts the bits that are set, from `first` up. Returns each one's number, with zero for a bit
// that's clear, and then the next number.
pub inline fn numbering(bits: u64, first: Size) -> ([u8; nibble_values], Int) {
  claim result.1 == first + rank(bits, 64)
  claim every k in 0..nibble_values {
    result.0[k] == if has_bit(bits, k) { first + rank(bits, k) } else { 0 }
  }

  var numbers = [u8(0); nibble_values], next: Int = first
  each_bit(bits, at => {
    invariant next == first + rank(bits, at)
    invariant every k in 0..nibble_values {
      numbers[k] == if k < at and has_bit(bits, k) { first + rank(bits, k) } else { 0 }
    }

    numbers[at] = u8(next)
    next += 1
  })

  (numbers, next)
}

// The number of bits that are set below this one.
pub spec fn rank(bits: u64, at: Int) -> Int {
  decreases at
  claim 0 <= result <= max(at, 0)

  if at <= 0 { 0 } else { rank(bits, at - 1) + Int(has_bit(bits, at - 1)) }
}

// The items before `end` whose bits are set.
pub spec fn picked<T: Exact>(items: [T], bits: u64, end: Int) -> [T] {
  decreases end

  if end <= 0 { return [] }
  before = picked(items, bits, end - 1)
  if has_bit(bits, end - 1) and end <= items.size { before + [items[end - 1]] } else { before }
}

pub proof fn clear_bits_pick_nothing<T: Exact>(items: [T], bits: u64, start: Int, end: Int) {
  about picked(items, bits, start), picked(items, bits, end)

  require 0 <= start <= end, every k in start..end { not has_bit(bits, k) }
  decreases end

  claim identical(picked(items, bits, end), picked(items, bits, start))

  if end > start { clear_bits_pick_nothing(items, bits, start, end - 1) }
}

pub proof fn picked_items_go_by_rank<T: Exact>(items: [T], bits: u64, end: Int) {
  spec found = picked(items, bits, end)

  require every k in 0..64 {
    if has_bit(bits, k) { k < items.size }
  }

  decreases end

  claim found.size == rank(bits, end)
  claim every k in 0..end {
    if has_bit(bits, k) {
      rank(bits, k) < found.size and identical(found[rank(bits, k)], items[k])
    }
  }

  claim every item in found {
    any k in 0..end { has_bit(bits, k) and identical(item, items[k]) }
  }

  if end > 0 { picked_items_go_by_rank(items, bits, end - 1) }
}
