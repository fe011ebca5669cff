// Planes with integer coefficients. Every number enters the package here, and is checked here.

part proofs/through

must not panic

import ./exact { Fraction, row }

// This is just under 2^60, so a determinant of three planes fits in three 64-bit words, and a sum
// of four products of a coefficient and a word fits in an i128.
pub const max_coefficient = 1_000_000_000_000_000_000

pub type Coefficient = Int where -max_coefficient <= it <= max_coefficient

// Whole coordinates, in the order x, y, z.
pub type Point = [Int; 3]

// How far to move something along x, y and z.
pub type Offset = [Int; 3]

// The points where a*x + b*y + c*z = d. A point is below the plane if that sum is less than d, and
// above it if the sum is greater, so the normal (a, b, c) points to the side that's called above.
pub type Plane {
  pub readonly a: Coefficient,
  pub readonly b: Coefficient,
  pub readonly c: Coefficient,
  pub readonly d: Coefficient,
}

// `==` compares the coefficients, so z = 1 isn't equal to 2z = 2.
pub Plane is Equal

pub Plane is Shown {
  fn text(self) -> Text { "Plane({@a}, {@b}, {@c}, {@d})" }
}

pub type PlaneError = oversized | no_normal

pub PlaneError is Shown {
  fn text(self) -> Text {
    match self {
      :oversized => "a plane's coefficients and points must be between -10^18 and 10^18"
      :no_normal => "a plane's a, b and c can't all be zero, and its points can't be in a line"
    }
  }
}

pub fn Plane.new(a: Int, b: Int, c: Int, d: Int) -> Plane fails PlaneError {
  spec fits = max(max(a, b), max(c, d)) <= 1_000_000_000_000_000_000
    and min(min(a, b), min(c, d)) >= -1_000_000_000_000_000_000

  claim if not fits { fails :oversized }
  claim succeeds == (fits and (a != 0 or b != 0 or c != 0))
  claim if succeeds {
    result.a == a and result.b == b and result.c == c and result.d == d
  }

  plane = Plane { a: checked(a), b: checked(b), c: checked(c), d: checked(d) }
  if a == 0 and b == 0 and c == 0 { fail :no_normal }
  plane
}

// The plane through three points, in lowest terms. Seen from above it, they run counterclockwise.
pub fn Plane.through(p: Point, q: Point, r: Point) -> Plane fails PlaneError {
  spec normal = (twice_area(p, q, r, 1, 2), twice_area(p, q, r, 2, 0), twice_area(p, q, r, 0, 1))

  claim if succeeds { result.holds(p) and result.holds(q) and result.holds(r) }
  claim if succeeds {
    result.a * normal.0 + result.b * normal.1 + result.c * normal.2 > 0
  }

  claim if fails :no_normal { normal == (0, 0, 0) }
  claim if is_nearby(p) and is_nearby(q) and is_nearby(r) { succeeds == (normal != (0, 0, 0)) }

  (x, y, z) = (checked(p[0]), checked(p[1]), checked(p[2]))
  (ux, uy, uz) = (checked(q[0]) - x, checked(q[1]) - y, checked(q[2]) - z)
  (vx, vy, vz) = (checked(r[0]) - x, checked(r[1]) - y, checked(r[2]) - z)

  nx = i128(uy) * vz - i128(uz) * vy
  ny = i128(uz) * vx - i128(ux) * vz
  nz = i128(ux) * vy - i128(uy) * vx
  divisor = gcd(gcd(nx.abs(), ny.abs()), nz.abs())
  if divisor == 0 { fail :no_normal }

  proof {
    divides_in_turn(divisor, gcd(nx.abs(), ny.abs()), nx)
    divides_in_turn(divisor, gcd(nx.abs(), ny.abs()), ny)
    divides_in_turn(divisor, divisor, nz)
    reduced_normal(p, q, r, divisor, nx / divisor, ny / divisor, nz / divisor)
  }

  (a, b, c) = (checked(nx / divisor), checked(ny / divisor), checked(nz / divisor))
  Plane { a, b, c, d: checked(i128(a) * x + i128(b) * y + i128(c) * z) }
}

// The same plane, with above and below exchanged.
pub fn Plane.flipped(self) -> Plane { Plane { a: -@a, b: -@b, c: -@c, d: -@d } }

// The plane with every point shifted by the offset. Only `d` changes, and it has to stay within the
// limit, though the offset itself needn't.
pub fn Plane.moved(self, offset: Offset) -> Plane fails PlaneError {
  claim if @can_move(offset) { succeeds } else { fails :oversized }
  claim if succeeds { row(result) == row(self).moved(offset) }

  // A point that's moved along with it stays on its side.
  claim if succeeds {
    every point: Fraction { point.moved(offset).side(result) == point.side(self) }
  }

  shift = i128(@a) * offset[0] + i128(@b) * offset[1] + i128(@c) * offset[2]
  Plane { ..self, d: checked(shift + @d) }
}

internal spec fn Plane.can_move(self, offset: Offset) -> Bool {
  row(self).moved(offset).d.abs() <= 1_000_000_000_000_000_000
}

internal spec fn can_all_move(planes: [Plane], offset: Offset) -> Bool {
  every plane in planes { plane.can_move(offset) }
}

// The plane or its flip, and the same one whichever of the two is asked.
internal fn Plane.unoriented(self) -> Plane {
  if (@a, @b, @c) > (0, 0, 0) { self } else { @flipped() }
}

// The parallel plane that goes through the origin.
internal fn Plane.at_origin(self) -> Plane { Plane { ..self, d: 0 } }

// The plane at infinity, 0 = 1, which every finite point is below. No caller ever receives it.
internal fn Plane.horizon() -> Plane { Plane { a: 0, b: 0, c: 0, d: 1 } }

// The planes x = 0, y = 0 and z = 0.
internal fn Plane.axes() -> [Plane; 3] {
  [
    Plane { a: 1, b: 0, c: 0, d: 0 },
    Plane { a: 0, b: 1, c: 0, d: 0 },
    Plane { a: 0, b: 0, c: 1, d: 0 },
  ]
}

fn checked(number: i128) -> Coefficient fails PlaneError {
  if not -max_coefficient <= number <= max_coefficient { fail :oversized }
  Int(number)
}

fn gcd(first: i128, second: i128) -> i128 {
  require first >= 0, second >= 0
  claim result >= 0
  claim (result == 0) == (first == 0 and second == 0)
  claim divides(result, first) and divides(result, second)

  var divisor = first, rest = second
  while rest > 0 {
    invariant every common: i128 {
      if divides(common, divisor) and divides(common, rest) {
        divides(common, first) and divides(common, second)
      }
    }

    decreases rest

    (divisor, rest) = (rest, divisor % rest)
  }

  divisor
}

spec fn Plane.holds(self, point: Point) -> Bool {
  @a * point[0] + @b * point[1] + @c * point[2] == @d
}

// Of the triangle's shadow on the plane of two axes. It's positive if that runs counterclockwise.
spec fn twice_area(p: Point, q: Point, r: Point, right: Int, up: Int) -> Int {
  require 0 <= right < 3, 0 <= up < 3

  (q[right] - p[right]) * (r[up] - p[up]) - (q[up] - p[up]) * (r[right] - p[right])
}

spec fn is_nearby(point: Point) -> Bool {
  point[0].abs() <= 500_000 and point[1].abs() <= 500_000 and point[2].abs() <= 500_000
}

spec fn divides(divisor: Int, number: Int) -> Bool {
  if divisor == 0 { number == 0 } else { number % divisor == 0 }
}
