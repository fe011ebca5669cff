// Lemmas for `Plane.through`.

part of planes

proof fn divides_in_turn(divisor: Int, multiple: Int, number: Int) {
  require divisor > 0, divides(divisor, multiple), divides(multiple, number.abs())
  claim number / divisor * divisor == number
}

// What's true of (a, b, c), if it's the cross product of two sides of a triangle over `divisor`.
proof fn reduced_normal(p: Point, q: Point, r: Point, divisor: Int, a: Int, b: Int, c: Int) {
  spec d = a * p[0] + b * p[1] + c * p[2]

  require divisor > 0, a * divisor == twice_area(p, q, r, 1, 2)
  require b * divisor == twice_area(p, q, r, 2, 0), c * divisor == twice_area(p, q, r, 0, 1)

  claim a * q[0] + b * q[1] + c * q[2] == d and a * r[0] + b * r[1] + c * r[2] == d
  claim if (a, b, c) != (0, 0, 0) {
    a * (a * divisor) + b * (b * divisor) + c * (c * divisor) > 0
  }

  claim if is_nearby(p) and is_nearby(q) and is_nearby(r) {
    is_small(a) and is_small(b) and is_small(c) and is_small(d)
  }

  if is_nearby(p) and is_nearby(q) and is_nearby(r) {
    nearby_triangle_fits(p[0], p[1], p[2], q[0], q[1], q[2], r[0], r[1], r[2])
    factor_fits(a, divisor)
    factor_fits(b, divisor)
    prove d * divisor == six_volumes(p[0], p[1], p[2], q[0], q[1], q[2], r[0], r[1], r[2])
    factor_fits(d, divisor)
  }
}

type Near = Int where -500_000 <= it <= 500_000

spec fn is_small(number: Int) -> Bool { -max_coefficient <= number <= max_coefficient }

proof fn factor_fits(factor: Int, divisor: Int) {
  require divisor > 0, is_small(factor * divisor)
  claim is_small(factor)
}

// Of the tetrahedron between the origin and three points.
spec fn six_volumes(a: Int, b: Int, c: Int, d: Int, e: Int, f: Int, g: Int, h: Int, i: Int) -> Int {
  a * (e * i - f * h) + b * (f * g - d * i) + c * (d * h - e * g)
}

proof fn nearby_triangle_fits(
  a: Near,
  b: Near,
  c: Near,
  d: Near,
  e: Near,
  f: Near,
  g: Near,
  h: Near,
  i: Near,
) {
  claim is_small(six_volumes(a, b, c, d, e, f, g, h, i))
  claim is_small((e - b) * (i - c) - (f - c) * (h - b))
  claim is_small((f - c) * (g - a) - (d - a) * (i - c))
  claim is_small((d - a) * (h - b) - (e - b) * (g - a))
}
