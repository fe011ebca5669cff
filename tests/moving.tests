import big { Integer }
import random
import solids { Offset, Plane, max_coefficient }
import ./samples { large_plane, signed }

fn opposite(offset: Offset) -> Offset { [-offset[0], -offset[1], -offset[2]] }

test "a moved plane keeps its normal" {
  expect Plane(7, 1, 0, 45).moved([10, -20, 5]) == Plane(7, 1, 0, 95)
  expect Plane(0, 0, -2, 6).moved([3, 4, 5]) == Plane(0, 0, -2, -4)
  expect Plane(2, 4, 6, 8).moved([0, 0, 0]) == Plane(2, 4, 6, 8)
}

test "a plane may be moved to the limit, but not past it" {
  (n, sign) = (max_coefficient, each(1, -1))
  expect Plane(1, 0, 0, -sign * n).moved([2 * sign * n, 0, 0]) == Plane(1, 0, 0, sign * n)
  expect Plane(1, 0, 0, -sign * n).moved([2 * sign * n + sign, 0, 0]) fails :oversized

  // It isn't reduced to make it fit.
  expect Plane(2, 0, 0, 0).moved([sign * n, 0, 0]) fails :oversized
}

test "any offset along a plane leaves it where it is, and none wraps round" {
  (n, far) = (max_coefficient, each(Int.min_value(), Int.max_value(), 1 << 46))
  expect Plane(n, -n, 0, 5).moved([far; 3]) == Plane(n, -n, 0, 5)
  expect Plane(n, n, n, n).moved([far; 3]) fails :oversized
}

test "a plane of any width is moved exactly, and back, or else is oversized" (seed: Int) {
  var rng = random.new(seed)
  plane = large_plane(edit rng, 10.pow(rng.below(19)))
  reach = 10.pow(rng.below(19))
  offset = [signed(edit rng, reach), signed(edit rng, reach), signed(edit rng, reach)]

  var sum = Integer.from_int(plane.d)
  for axis, coefficient in [plane.a, plane.b, plane.c] {
    sum = sum.add(Integer.from_int(coefficient).mul_int(offset[axis]))
  }

  if sum.to_int() is some(d) and -max_coefficient <= d <= max_coefficient {
    expect plane.moved(offset) == Plane(plane.a, plane.b, plane.c, d)
    expect plane.moved(offset).moved(opposite(offset)) == plane
  } else {
    expect plane.moved(offset) fails :oversized
  }
}
