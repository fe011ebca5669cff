// Corners, and the one question that all of the geometry rests on: which side of a plane is a
// corner on?

must not panic

import ./exact { Fraction, Placed, Row, meet, row }
import ./planes { Offset, Plane, PlaneError, can_all_move }
import ./proofs/lines
import ./proofs/positions { is_position, position }
import ./wide { Wide, expand, is_word, minor, word_base }

const max_narrow = 1 << 20

pub type Side = below | on | above

internal fn Side.is_opposite(self, other: Side) -> Bool {
  (self is :below and other is :above) or (self is :above and other is :below)
}

// The point where three planes meet. They're all that it stores, since there are millions of
// corners. Different planes can meet at the same point, so compare corners with `is_at`.
pub type Corner { pub readonly planes: [Plane; 3] }

pub Corner is Placed {
  spec fn point(self) -> Fraction { meet(row(@planes[0]), row(@planes[1]), row(@planes[2])) }
}

// By Cramer's rule, a corner is at (x/w, y/w, z/w). Those four determinants come straight from the
// planes and never from another corner, which is why they can't grow.
internal type Location { x: Wide, y: Wide, z: Wide, w: Wide, words: u8 }
  claim @words >= max(max(@x.words(), @y.words()), max(@z.words(), @w.words()))
  claim max(max(@x.high.abs(), @y.high.abs()), max(@z.high.abs(), @w.high.abs())) < 1 << 55

// A corner that's about to be tested against several planes.
internal type Located { pub readonly corner: Corner, pub readonly location: Location }
  claim @location.point() == @corner.point()

pub Located is Placed {
  spec fn point(self) -> Fraction { @corner.point() }
}

// Returns none unless the planes have exactly one point in common. Their order doesn't matter.
pub fn Corner.of(p: Plane, q: Plane, r: Plane) -> Corner? {
  claim (result is none) == (meet(row(p), row(q), row(r)).w == 0)
  claim if result is some(corner) {
    corner.point().w > 0 and [p, q, r].all(plane => corner.point().side(plane) is :on)
  }

  corner = Corner.ordered(p, q, r)
  match corner.side(Plane.horizon()) {
    :below => corner
    :on => none
    :above => Corner.ordered(q, p, r)
  }
}

// The caller has to order the planes so that w isn't negative, or `side` gives opposite answers.
internal fn Corner.ordered(p: Plane, q: Plane, r: Plane) -> Corner {
  claim result.planes == [p, q, r]

  Corner { planes: [p, q, r] }
}

// The normals don't change, so the planes are still in order.
internal fn Corner.moved(self, offset: Offset) -> Corner fails PlaneError {
  claim if can_all_move(@planes, offset) { succeeds } else { fails :oversized }
  claim if succeeds { result.point() == @point().moved(offset) }

  proof lines.meet_moves(row(@planes[0]), row(@planes[1]), row(@planes[2]), offset)
  Corner.ordered(@planes[0].moved(offset), @planes[1].moved(offset), @planes[2].moved(offset))
}

// Calls `use` with the corner's determinants. It's compiled once for each width, so that the narrow
// one does nothing with the words that are known to be zero.
internal inline fn Corner.with_location<T>(self, use: fn(Location) -> T) -> T {
  (p, q, r) = (@planes[0], @planes[1], @planes[2])
  if is_narrow(p) and is_narrow(q) and is_narrow(r) {
    use(narrow_location(p, q, r))
  } else {
    use(wide_location(self))
  }
}

internal inline fn Corner.located(self) -> Located {
  claim result.corner == self

  @with_location(location => Located { corner: self, location: location.shortened() })
}

// The same determinants, with a note to skip any leading words that are zero in all four.
inline fn Location.shortened(self) -> Location {
  is_short = @words == 2 and (@x.middle | @y.middle | @z.middle | @w.middle) == 0
  Location { ..self, words: if is_short { 1 } else { @words } }
}

// Whether the normal has up to six digits, as most do. `d` may have any size.
inline fn is_narrow(plane: Plane) -> Bool {
  -max_narrow <= plane.a <= max_narrow
    and -max_narrow <= plane.b <= max_narrow
    and -max_narrow <= plane.c <= max_narrow
}

// The cross products of narrow normals fit in one word, as does w, and x, y and z fit in two.
inline fn narrow_location(p: Plane, q: Plane, r: Plane) -> Location {
  require is_narrow(p), is_narrow(q), is_narrow(r)
  claim result.point() == meet(row(p), row(q), row(r))

  (qr, rp, pq) = (cross(q, r), cross(r, p), cross(p, q))
  Location {
    x: Wide.from(i128(p.d) * qr.0 + i128(q.d) * rp.0 + i128(r.d) * pq.0),
    y: Wide.from(i128(p.d) * qr.1 + i128(q.d) * rp.1 + i128(r.d) * pq.1),
    z: Wide.from(i128(p.d) * qr.2 + i128(q.d) * rp.2 + i128(r.d) * pq.2),
    w: Wide { high: 0, middle: 0, low: p.a * qr.0 + p.b * qr.1 + p.c * qr.2 },
    words: 2,
  }
}

inline fn cross(p: Plane, q: Plane) -> (Int, Int, Int) {
  require is_narrow(p), is_narrow(q)

  (p.b * q.c - p.c * q.b, p.c * q.a - p.a * q.c, p.a * q.b - p.b * q.a)
}

fn wide_location(corner: Corner) -> Location {
  claim result.point() == corner.point()

  (p, q, r) = (corner.planes[0], corner.planes[1], corner.planes[2])
  ab = minor(q.a, q.b, r.a, r.b)
  ac = minor(q.a, q.c, r.a, r.c)
  ad = minor(q.a, q.d, r.a, r.d)
  bc = minor(q.b, q.c, r.b, r.c)
  bd = minor(q.b, q.d, r.b, r.d)
  dc = minor(q.d, q.c, r.d, r.c)

  x = expand([p.b, p.c, p.d], [-dc, bd, bc])
  y = expand([p.a, p.d, p.c], [dc, ac, ad])
  z = expand([p.a, p.b, p.d], [bd, ad, ab])
  w = expand([p.a, p.b, p.c], [bc, ac, ab])
  Location { x, y, z, w, words: if (x.high | y.high | z.high | w.high) == 0 { 2 } else { 3 } }
}

// Where a plane crosses an edge, which runs from the side `start` of it to the opposite side. The
// edge is where `left` meets `right`, and it points along the cross product of their normals.
internal fn Corner.crossing(left: Plane, right: Plane, plane: Plane, start: Side) -> Corner {
  claim result.side(left) is :on and result.side(right) is :on and result.side(plane) is :on
  claim result.planes == if start is :below { [left, right, plane] } else { [right, left, plane] }

  if start is :below {
    Corner.ordered(left, right, plane)
  } else {
    Corner.ordered(right, left, plane)
  }
}

pub fn Corner.side(self, plane: Plane) -> Side {
  claim result == @point().side(plane)

  @with_location(location => location.side(plane))
}

internal inline fn Located.side(self, plane: Plane) -> Side {
  claim result == @point().side(plane)

  @location.side(plane)
}

// Takes the sign of the 4 by 4 determinant of the corner's planes and this one. That has four
// words, but it's worked out from the leading word down, and only as far as it takes to be sure.
internal inline fn Location.side(self, plane: Plane) -> Side {
  claim result == @point().side(plane)

  // The words still to come can move the sum by less than this. So a larger sum has the final sign,
  // and any other is small enough to shift up by a word.
  doubt = plane.a.abs() + plane.b.abs() + plane.c.abs() + plane.d.abs()

  proof weight_is_bounded(plane, @x.middle, @y.middle, @z.middle, @w.middle)
  proof weight_is_bounded(plane, @x.low, @y.low, @z.low, @w.low)

  var sum: i128 = 0
  if @words >= 3 {
    sum = weigh(plane, @x.high, @y.high, @z.high, @w.high)
    if sum > doubt { return :above }
    if sum < -doubt { return :below }
  }

  if @words >= 2 {
    sum = sum * word_base + weigh(plane, @x.middle, @y.middle, @z.middle, @w.middle)
    if sum > doubt { return :above }
    if sum < -doubt { return :below }
  }

  side_of(sum * word_base + weigh(plane, @x.low, @y.low, @z.low, @w.low))
}

// Whether two corners are the same point, even if they're made of different planes.
pub fn Corner.is_at(self, other: Corner) -> Bool {
  claim if other.point().w > 0 and @point().w > 0 { result == @point().is_at(other.point()) }

  proof corner_is_its_point(other, @point())
  @with_location(location => other.planes.all(plane => location.side(plane) is :on))
}

// The corner is at the first three of these, over the last.
internal fn Corner.determinants(self) -> [Wide; 4] {
  @with_location(location => [location.x, location.y, location.z, location.w])
}

// The corner's x, y and z to 14 digits, for drawing it. To compare corners, use `side` or `is_at`.
pub fn Corner.approximate_position(self) -> [F64; 3] {
  @with_location(location => location.approximate_position())
}

internal inline fn Location.approximate_position(self) -> [F64; 3] {
  w = @w.to_float()
  [@x.to_float() / w, @y.to_float() / w, @z.to_float() / w]
}

// This has one more rounding than `approximate_position`, which is good enough for a box.
internal inline fn Location.quick_position(self) -> [F64; 3] {
  claim if @point().w > 0 { is_position(result, @point()) }

  proof if @point().w > 0 {
    positions.ratio_is_position(@x, @w)
    positions.ratio_is_position(@y, @w)
    positions.ratio_is_position(@z, @w)
    prove every axis in 0..3 { -1e56 <= position(@point(), axis) <= 1e56 } by {
      positions.position_is_in_range(@point(), axis)
    }
  }

  scale = 1.0 / @w.to_float()
  [@x.to_float() * scale, @y.to_float() * scale, @z.to_float() * scale]
}

fn side_of(sum: i128) -> Side {
  if sum < 0 { :below } else if sum == 0 { :on } else { :above }
}

// One word's share of a*x + b*y + c*z - d*w.
fn weigh(plane: Plane, x: Int, y: Int, z: Int, w: Int) -> i128 {
  i128(plane.a) * x + i128(plane.b) * y + i128(plane.c) * z - i128(plane.d) * w
}

internal spec fn Location.point(self) -> Fraction {
  Fraction { x: @x.value(), y: @y.value(), z: @z.value(), w: @w.value() }
}

// This doesn't depend on how `meet` is defined: if a point (x/w, y/w, z/w) is on all three planes,
// then their corner is on the same side of any other plane as that point is.
pub proof fn corner_sides_with_its_point(planes: [Plane; 3], other: Plane, point: Fraction) {
  require point.w > 0, point.side(planes[0]) is :on
  require point.side(planes[1]) is :on, point.side(planes[2]) is :on

  claim if Corner.of(planes[0], planes[1], planes[2]) is some(corner) {
    corner.side(other) == point.side(other)
  }

  if Corner.of(planes[0], planes[1], planes[2]) is some(corner) {
    found = corner.point()
    cramers_rule(row(corner.planes[0]), row(corner.planes[1]), row(corner.planes[2]), point)
    prove found.height(row(other)) * point.w == point.height(row(other)) * found.w
  }
}

internal proof fn corner_is_its_point(corner: Corner, point: Fraction) {
  spec found = corner.point()
  spec is_on_all = every plane in corner.planes { point.side(plane) is :on }

  claim if found.w > 0 { is_on_all == point.is_at(found) }

  (p, q, r) = (row(corner.planes[0]), row(corner.planes[1]), row(corner.planes[2]))
  if is_on_all { cramers_rule(p, q, r, point) }
  if found.w > 0 and point.is_at(found) {
    lines.meet_is_on_its_planes(p, q, r)
    prove every plane: Row {
      point.height(plane) * found.w == found.height(plane) * point.w
    }
  }
}

proof fn cramers_rule(p: Row, q: Row, r: Row, point: Fraction) {
  spec found = meet(p, q, r)

  require point.height(p) == 0, point.height(q) == 0, point.height(r) == 0

  claim found.x * point.w == point.x * found.w
  claim found.y * point.w == point.y * found.w
  claim found.z * point.w == point.z * found.w
}

proof fn weight_is_bounded(plane: Plane, x: Int, y: Int, z: Int, w: Int) {
  spec bound = (plane.a.abs() + plane.b.abs() + plane.c.abs() + plane.d.abs()) * (1 << 63)

  require is_word(x), is_word(y), is_word(z), is_word(w)

  claim -bound <= weigh(plane, x, y, z, w) <= bound
}
