// Corners, and the one question that all of the geometry rests on: which side of a plane is a
// corner on?

must not panic

import ./planes { Plane }
import ./wide { Wide, expand, minor, word_base }

// An approximate coordinate is off by less than this fraction of itself.
pub const position_error = 1e-14

pub type Side = below | on | above

internal fn Side.is_opposite(self, other: Side) -> Bool {
  (self is :below and other is :above) or (self is :above and other is :below)
}

// The point where three planes meet. By Cramer's rule it's (x/w, y/w, z/w). Those four determinants
// come straight from the planes and never from another corner, which is why they can't grow.
pub type Corner { pub readonly planes: [Plane; 3], x: Wide, y: Wide, z: Wide, w: Wide, words: u8 }
  claim @words >= max(max(@x.words(), @y.words()), max(@z.words(), @w.words()))
  claim @x.value() == x_determinant(@planes[0], @planes[1], @planes[2])
  claim @y.value() == y_determinant(@planes[0], @planes[1], @planes[2])
  claim @z.value() == z_determinant(@planes[0], @planes[1], @planes[2])
  claim @w.value() == w_determinant(@planes[0], @planes[1], @planes[2])

// Returns none unless the planes have exactly one point in common. Their order doesn't matter.
pub fn Corner.of(p: Plane, q: Plane, r: Plane) -> Corner? {
  claim (result is none) == (w_determinant(p, q, r) == 0)
  claim if result is some(corner) {
    corner.w.value() > 0
      and corner.height(p) == 0
      and corner.height(q) == 0
      and corner.height(r) == 0
  }

  corner = Corner.ordered(p, q, r)
  match corner.side(Plane.horizon()) {
    :below => corner
    :on => none
    :above => Corner.ordered(q, p, r)
  }
}

// The caller has to order the planes so that w isn't negative, or `side` gives opposite answers.
internal fn Corner.ordered(p: Plane, q: Plane, r: Plane) -> Corner {
  claim result.planes == [p, q, r]

  ab = minor(q.a, q.b, r.a, r.b)
  ac = minor(q.a, q.c, r.a, r.c)
  ad = minor(q.a, q.d, r.a, r.d)
  bc = minor(q.b, q.c, r.b, r.c)
  bd = minor(q.b, q.d, r.b, r.d)
  dc = minor(q.d, q.c, r.d, r.c)

  x = expand([p.b, p.c, p.d], [-dc, bd, bc])
  y = expand([p.a, p.d, p.c], [dc, ac, ad])
  z = expand([p.a, p.b, p.d], [bd, ad, ab])
  w = expand([p.a, p.b, p.c], [bc, ac, ab])
  words = max(max(x.words(), y.words()), max(z.words(), w.words()))
  Corner { planes: [p, q, r], x, y, z, w, words }
}

// Where a plane crosses an edge, which runs from the side `start` of it to the opposite side. The
// edge is where `left` meets `right`, and it points along the cross product of their normals.
internal fn Corner.crossing(left: Plane, right: Plane, plane: Plane, start: Side) -> Corner {
  claim result.side(left) is :on and result.side(right) is :on and result.side(plane) is :on

  if start is :below {
    Corner.ordered(left, right, plane)
  } else {
    Corner.ordered(right, left, plane)
  }
}

// Takes the sign of the 4 by 4 determinant of the corner's planes and this one. That has four
// words, but it's worked out from the leading word down, and only as far as it takes to be sure.
pub inline fn Corner.side(self, plane: Plane) -> Side {
  claim result == side_at(@height(plane))

  // The words still to come can move the sum by less than this. So a larger sum has the final sign,
  // and any other is small enough to shift up by a word.
  doubt = plane.a.abs() + plane.b.abs() + plane.c.abs() + plane.d.abs()

  proof weight_is_bounded(plane, @x.middle, @y.middle, @z.middle, @w.middle)
  proof weight_is_bounded(plane, @x.low, @y.low, @z.low, @w.low)

  var sum: i128 = 0
  if @words >= 3 {
    sum = weigh(plane, @x.high, @y.high, @z.high, @w.high)
    if sum.abs() > doubt { return side_of(sum) }
  }

  if @words >= 2 {
    sum = sum * word_base + weigh(plane, @x.middle, @y.middle, @z.middle, @w.middle)
    if sum.abs() > doubt { return side_of(sum) }
  }

  side_of(sum * word_base + weigh(plane, @x.low, @y.low, @z.low, @w.low))
}

// Whether two corners are the same point, even if they're made of different planes.
pub fn Corner.is_at(self, other: Corner) -> Bool { other.planes.all(plane => @side(plane) is :on) }

// The corner's x, y and z to 14 digits, for drawing it. To compare corners, use `side` or `is_at`.
pub fn Corner.approximate_position(self) -> [F64; 3] {
  w = @w.to_float()
  [@x.to_float() / w, @y.to_float() / w, @z.to_float() / w]
}

fn side_of(sum: i128) -> Side {
  if sum < 0 { :below } else if sum == 0 { :on } else { :above }
}

// One word's share of a*x + b*y + c*z - d*w.
fn weigh(plane: Plane, x: Int, y: Int, z: Int, w: Int) -> i128 {
  i128(plane.a) * x + i128(plane.b) * y + i128(plane.c) * z - i128(plane.d) * w
}

// The claims above use these definitions, whose arithmetic is unlimited.

// The value of a*x + b*y + c*z - d at the corner, times w.
spec fn Corner.height(self, plane: Plane) -> Int {
  plane.a * @x.value() + plane.b * @y.value() + plane.c * @z.value() - plane.d * @w.value()
}

spec fn side_at(height: Int) -> Side {
  if height < 0 { :below } else if height == 0 { :on } else { :above }
}

spec fn x_determinant(p: Plane, q: Plane, r: Plane) -> Int {
  p.b * (q.c * r.d - q.d * r.c) - p.c * (q.b * r.d - q.d * r.b) + p.d * (q.b * r.c - q.c * r.b)
}

spec fn y_determinant(p: Plane, q: Plane, r: Plane) -> Int {
  p.a * (q.d * r.c - q.c * r.d) - p.d * (q.a * r.c - q.c * r.a) + p.c * (q.a * r.d - q.d * r.a)
}

spec fn z_determinant(p: Plane, q: Plane, r: Plane) -> Int {
  p.a * (q.b * r.d - q.d * r.b) - p.b * (q.a * r.d - q.d * r.a) + p.d * (q.a * r.b - q.b * r.a)
}

spec fn w_determinant(p: Plane, q: Plane, r: Plane) -> Int {
  p.a * (q.b * r.c - q.c * r.b) - p.b * (q.a * r.c - q.c * r.a) + p.c * (q.a * r.b - q.b * r.a)
}

// This doesn't depend on the definitions above: if a point (x/w, y/w, z/w) is on all three planes,
// then their corner is on the same side of any other plane as that point is.
pub proof fn corner_sides_with_its_point(planes: [Plane; 3], other: Plane, point: Fraction) {
  require point.w > 0
  require point.height(planes[0]) == 0, point.height(planes[1]) == 0, point.height(planes[2]) == 0

  claim if Corner.of(planes[0], planes[1], planes[2]) is some(corner) {
    corner.side(other) == side_at(point.height(other))
  }

  if Corner.of(planes[0], planes[1], planes[2]) is some(corner) {
    cramers_rule(corner, point)
    prove corner.height(other) * point.w == point.height(other) * corner.w.value()
  }
}

pub spec data Fraction { x: Int, y: Int, z: Int, w: Int }

spec fn Fraction.height(self, plane: Plane) -> Int {
  plane.a * @x + plane.b * @y + plane.c * @z - plane.d * @w
}

proof fn cramers_rule(corner: Corner, point: Fraction) {
  require point.height(corner.planes[0]) == 0, point.height(corner.planes[1]) == 0
  require point.height(corner.planes[2]) == 0
  claim corner.x.value() * point.w == point.x * corner.w.value()
  claim corner.y.value() * point.w == point.y * corner.w.value()
  claim corner.z.value() * point.w == point.z * corner.w.value()
}

proof fn weight_is_bounded(plane: Plane, x: Int, y: Int, z: Int, w: Int) {
  spec bound = (plane.a.abs() + plane.b.abs() + plane.c.abs() + plane.d.abs()) * (1 << 63)
  claim -bound <= weigh(plane, x, y, z, w) <= bound
}
