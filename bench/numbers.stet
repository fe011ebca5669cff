// Makes the numbers and planes that the benches and the tests both need.

import random { Rng }
import solids { Plane }

pub fn whole(number: F64) -> Int { number.round().to_int() else panic("no shape is that large") }

// A random number that's no further from zero than the limit.
pub fn signed(edit rng: Rng, limit: Int) -> Int { rng.below(2 * limit + 1) - limit }

// The same plane, with each of its coefficients multiplied by the factor.
pub fn scaled(plane: Plane, factor: Int) -> Plane {
  require factor > 0

  Plane(factor * plane.a, factor * plane.b, factor * plane.c, factor * plane.d)
}
