// Boxes around solids. These use floats, so they only ever rule out what's clearly apart.

part proofs/boxes

import ./exact { Fraction, Row, row }
import ./planes { Coefficient, Plane }
import ./proofs/lines { are_separate }
import ./proofs/positions { has_position, is_position, position }

// A box reaches past its corners by this fraction of each coordinate, and by this much again.
const margin = 1e-11

// Each side of a box is kept within this, on the side that only makes the box larger. So a Plane's
// coefficients are enough to pass between any two boxes that don't meet.
const max_gap = 5e17

// A height is only trusted if it's more than this fraction of its terms, and than `min_height`.
pub const clearance = 2e-12
pub const min_height = 1e-40

// Heights are counted in units of 2^60, since the prover follows rounding only below 1e60.
pub const unit = 1.0 / 1_152_921_504_606_846_976.0

// It starts out empty.
pub data Bounds { low: [F64; 3] = [F64.infinity(); 3], high: [F64; 3] = [-F64.infinity(); 3] }

// Whether the box holds all of the points, with room to spare for their rounding. The lemmas
// `clear_plane_misses` and `parted_boxes_separate` say what that's worth in exact terms.
pub spec fn Bounds.holds(self, points: [Fraction]) -> Bool {
  opaque

  every point in points { @holds_point(point) }
}

spec fn Bounds.holds_point(self, point: Fraction) -> Bool {
  has_position(point) and every axis in 0..3 {
    is_well_within(position(point, axis), @low[axis], @high[axis])
  }
}

spec fn is_well_within(at: F64, low: F64, high: F64) -> Bool {
  opaque

  -2e56 <= low <= max_gap
    and -max_gap <= high <= 2e56
    and -1e56 <= at <= 1e56
    and low <= at - 5e-12 * (at.abs() + 1.0)
    and at + 5e-12 * (at.abs() + 1.0) <= high
}

// Whether a box that has no margin yet has the point's position.
pub spec fn Bounds.covers(self, point: Fraction) -> Bool {
  opaque

  has_position(point) and every axis in 0..3 { @low[axis] <= position(point, axis) <= @high[axis] }
}

// Whether it holds all of the other box. A box is around itself unless it has a NaN.
pub spec fn Bounds.is_around(self, other: Bounds) -> Bool {
  (@low[0] <= other.low[0] and other.high[0] <= @high[0])
    and (@low[1] <= other.low[1] and other.high[1] <= @high[1])
    and (@low[2] <= other.low[2] and other.high[2] <= @high[2])
}

// Whether it's empty, or made of corners' positions.
pub spec fn Bounds.is_in_range(self) -> Bool {
  every axis in 0..3 { @low[axis] >= -1e56 and @high[axis] <= 1e56 }
}

pub inline fn Bounds.include_point(edit self, point: [F64; 3]) {
  claim every exact: Fraction {
    if (old self).is_in_range() and is_position(point, exact) {
      @is_in_range() and @covers(exact) and every other: Fraction {
        if (old self).covers(other) { @covers(other) }
      }
    }
  }

  self = @joined(Bounds { low: point, high: point })
}

// The smallest box that holds both. No coordinate is a NaN, so this can do without the extra steps
// in `min` and `max`.
pub inline fn Bounds.joined(self, other: Bounds) -> Bounds {
  claim if @is_in_range() and other.is_in_range() {
    result.is_in_range() and every point: Fraction {
      if @covers(point) or other.covers(point) { result.covers(point) }
    }
  }

  claim if @is_around(self) and other.is_around(other) {
    result.is_around(self) and result.is_around(other)
  }

  var both = self
  for axis in 0..3 {
    both.low[axis] = if @low[axis] < other.low[axis] { @low[axis] } else { other.low[axis] }
    both.high[axis] = if @high[axis] > other.high[axis] { @high[axis] } else { other.high[axis] }
  }

  both
}

// A box around approximate positions has to grow a little to be sure of holding the true ones.
internal inline fn Bounds.with_margin(self, points: ProofOnly<List<Fraction>>) -> Bounds {
  proved require @is_in_range(), every point in points { @covers(point) }
  claim result.holds(points)

  grown = Bounds {
    low: [lowered(@low[0]), lowered(@low[1]), lowered(@low[2])],
    high: [raised(@high[0]), raised(@high[1]), raised(@high[2])],
  }

  prove every point in points { grown.holds_point(point) } by {
    prove every axis in 0..3 {
      is_well_within(position(point, axis), grown.low[axis], grown.high[axis])
    } by {
      margin_is_enough(position(point, axis), @low[axis], @high[axis])
    }
  }

  grown
}

inline fn lowered(low: F64) -> F64 {
  lower = low - margin * (low.abs() + 1.0)
  if lower < max_gap { lower } else { max_gap }
}

inline fn raised(high: F64) -> F64 {
  higher = high + margin * (high.abs() + 1.0)
  if higher > -max_gap { higher } else { -max_gap }
}

pub inline fn Bounds.meets(self, other: Bounds) -> Bool {
  (@low[0] <= other.high[0] and other.low[0] <= @high[0])
    and (@low[1] <= other.high[1] and other.low[1] <= @high[1])
    and (@low[2] <= other.high[2] and other.low[2] <= @high[2])
}

// Whether all of the box is above the plane, by more than this sum could be rounded.
pub inline fn Bounds.is_clearly_above(self, plane: Plane) -> Bool {
  is_sum_clear(
    @least_term(plane.a, 0),
    @least_term(plane.b, 1),
    @least_term(plane.c, 2),
    weight(-plane.d),
  )
}

inline fn Bounds.least_term(self, coefficient: Coefficient, axis: Int) -> F64 {
  require 0 <= axis < 3

  (at_low, at_high) = (weight(coefficient) * @low[axis], weight(coefficient) * @high[axis])
  if at_low < at_high { at_low } else { at_high }
}

pub inline fn weight(coefficient: Coefficient) -> F64 { F64(coefficient) * unit }

inline fn is_sum_clear(a: F64, b: F64, c: F64, d: F64) -> Bool {
  (a + b) + (c + d)
    > 2.0 * clearance * ((a.abs() + b.abs()) + (c.abs() + d.abs())) + 2.0 * min_height
}

// What `is_sum_clear` comes to. Unlike a rounded sum, it stays true when a term grows.
pub spec fn is_clearly_positive(a: F64, b: F64, c: F64, d: F64) -> Bool {
  gain(a) + gain(b) + gain(c) + gain(d)
    > (1.0 + clearance) * (loss(a) + loss(b) + loss(c) + loss(d)) + min_height
}

pub spec fn gain(term: F64) -> F64 {
  if term > 0.0 { term } else { 0.0 }
}

pub spec fn loss(term: F64) -> F64 {
  if term < 0.0 { -term } else { 0.0 }
}

pub inline fn Bounds.is_clearly_below(self, plane: Plane) -> Bool {
  @is_clearly_above(plane.flipped())
}

pub inline fn Bounds.is_clear_of(self, plane: Plane) -> Bool {
  @is_clearly_above(plane) | @is_clearly_below(plane)
}

pub inline fn Bounds.center(self) -> [F64; 3] {
  [(@low[0] + @high[0]) / 2.0, (@low[1] + @high[1]) / 2.0, (@low[2] + @high[2]) / 2.0]
}

pub inline fn Bounds.volume(self) -> F64 {
  (@high[0] - @low[0]) * (@high[1] - @low[1]) * (@high[2] - @low[2])
}
