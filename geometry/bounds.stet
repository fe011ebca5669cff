// Boxes around solids. These use floats, so they only ever rule out what's clearly apart.

import ./corners { position_error }
import ./planes { Plane }

// It starts out empty.
pub data Bounds { low: [F64; 3] = [F64.infinity(); 3], high: [F64; 3] = [-F64.infinity(); 3] }

pub inline fn Bounds.include_point(edit self, point: [F64; 3]) {
  self = @joined(Bounds { low: point, high: point })
}

// The smallest box that holds both. No coordinate is a NaN, so this can do without the extra steps
// in `min` and `max`.
pub inline fn Bounds.joined(self, other: Bounds) -> Bounds {
  var both = self
  for axis in 0..3 {
    both.low[axis] = if @low[axis] < other.low[axis] { @low[axis] } else { other.low[axis] }
    both.high[axis] = if @high[axis] > other.high[axis] { @high[axis] } else { other.high[axis] }
  }

  both
}

// A box around approximate positions has to grow a little to be sure of holding the true ones.
pub inline fn Bounds.with_margin(self) -> Bounds {
  var grown = self
  for axis in 0..3 {
    grown.low[axis] -= 2.0 * position_error * @low[axis].abs()
    grown.high[axis] += 2.0 * position_error * @high[axis].abs()
  }

  grown
}

pub inline fn Bounds.meets(self, other: Bounds) -> Bool {
  (@low[0] <= other.high[0] and other.low[0] <= @high[0])
    and (@low[1] <= other.high[1] and other.low[1] <= @high[1])
    and (@low[2] <= other.high[2] and other.low[2] <= @high[2])
}

// Whether all of the box is above the plane, by more than this sum could be rounded.
pub inline fn Bounds.is_clearly_above(self, plane: Plane) -> Bool {
  var height = -F64(plane.d), size = height.abs()
  for axis, coefficient in [plane.a, plane.b, plane.c] {
    (at_low, at_high) = (F64(coefficient) * @low[axis], F64(coefficient) * @high[axis])
    least = if at_low < at_high { at_low } else { at_high }
    height += least
    size += least.abs()
  }

  height > position_error * size
}

pub inline fn Bounds.is_clearly_below(self, plane: Plane) -> Bool {
  @is_clearly_above(plane.flipped())
}

pub inline fn Bounds.is_clear_of(self, plane: Plane) -> Bool {
  @is_clearly_above(plane) | @is_clearly_below(plane)
}

pub inline fn Bounds.center(self) -> [F64; 3] {
  [(@low[0] + @high[0]) / 2.0, (@low[1] + @high[1]) / 2.0, (@low[2] + @high[2]) / 2.0]
}

pub inline fn Bounds.volume(self) -> F64 {
  (@high[0] - @low[0]) * (@high[1] - @low[1]) * (@high[2] - @low[2])
}
