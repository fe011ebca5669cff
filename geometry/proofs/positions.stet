// What a corner's position in floats says about its true side of a plane.

import ../bounds { clearance, gain, is_clearly_positive, loss, min_height, unit, weight }
import ../exact { Fraction, Row }
import ../planes { Coefficient }
import ../wide { Wide, is_word }
import ./rounding { is_near, magnitude }

// Whether it's a point and not a direction, with numbers that fit in a Wide.
pub spec fn has_position(point: Fraction) -> Bool {
  point.w > 0 and is_wide(point.x) and is_wide(point.y) and is_wide(point.z) and is_wide(point.w)
}

pub spec fn is_wide(number: Int) -> Bool { -(1 << 184) < number < 1 << 184 }

// The float that the package works out for one of a point's coordinates.
pub spec fn position(point: Fraction, axis: Int) -> F64 {
  number = if axis == 0 { point.x } else if axis == 1 { point.y } else { point.z }
  ratio(number, point.w)
}

spec fn ratio(number: Int, w: Int) -> F64 {
  opaque

  wide_of(number).to_float() * (1.0 / wide_of(w).to_float())
}

spec fn wide_of(number: Int) -> Wide {
  opaque

  claim if is_wide(number) { result.value() == number }

  low = signed_word(number)
  middle = signed_word((number - low) / (1 << 64))
  Wide { high: signed_word(((number - low) / (1 << 64) - middle) / (1 << 64)), middle, low }
}

spec fn signed_word(number: Int) -> Int {
  rest = (number + (1 << 63)) % (1 << 64)
  (if rest < 0 { rest + (1 << 64) } else { rest }) - (1 << 63)
}

pub spec fn is_position(floats: [F64; 3], point: Fraction) -> Bool {
  opaque

  has_position(point) and every axis in 0..3 {
    -1e56 <= floats[axis] <= 1e56 and floats[axis] == position(point, axis)
  }
}

// A number has just one form as a Wide, so it doesn't matter how that was worked out.
pub proof fn ratio_is_position(number: Wide, w: Wide) {
  spec found = number.to_float() * (1.0 / w.to_float())

  require is_wide(number.value()), is_wide(w.value())

  claim identical(found, ratio(number.value(), w.value()))

  prove wide_of(number.value()) == number and wide_of(w.value()) == w
}

pub proof fn position_is_in_range(point: Fraction, axis: Int) {
  require has_position(point)
  claim -1e56 <= position(point, axis) <= 1e56

  number = if axis == 0 { point.x } else if axis == 1 { point.y } else { point.z }
  wide_is_in_range(wide_of(number))
  wide_is_in_range(wide_of(point.w))
  ratio_is_in_range(wide_of(number).to_float(), wide_of(point.w).to_float())
}

proof fn wide_is_in_range(wide: Wide) {
  require is_wide(wide.value())
  claim -3e55 <= wide.to_float() <= 3e55
  claim if wide.value() > 0 { wide.to_float() >= 0.9 }
  claim if wide.value() < 0 { wide.to_float() <= -0.9 }

  rounding.wide_is_near(wide)
  rounding.magnitude_is_in_range(wide.value().abs())
  words_are_in_range(wide.high, wide.middle, wide.low)
  sign_is_kept(wide.to_float(), magnitude(wide.value().abs()))
}

proof fn sign_is_kept(number: F64, size: F64) {
  require -3e55 <= number <= 3e55
  claim if size >= unit and is_near(number * unit, size, 1e-13) { number >= 0.9 }
  claim if size >= unit and is_near(-number * unit, size, 1e-13) { number <= -0.9 }
}

proof fn words_are_in_range(high: Int, middle: Int, low: Int) {
  require -(1 << 56) <= high <= 1 << 56, is_word(middle), is_word(low)
  claim -3e55 <= Wide { high, middle, low }.to_float() <= 3e55
}

proof fn ratio_is_in_range(number: F64, w: F64) {
  require -3e55 <= number <= 3e55, 0.9 <= w <= 3e55
  claim 1e-56 <= 1.0 / w <= 1.2, -1e56 <= number * (1.0 / w) <= 1e56
}

pub proof fn clear_height_is_true(
  point: Fraction,
  a: Coefficient,
  b: Coefficient,
  c: Coefficient,
  d: Coefficient,
) {
  spec x = weight(a) * position(point, 0)
  spec y = weight(b) * position(point, 1)
  spec z = weight(c) * position(point, 2)

  require has_position(point), is_clearly_positive(x, y, z, weight(-d))

  claim point.height(Row { a, b, c, d }) > 0

  scale = 1.0 / wide_of(point.w).to_float()
  wide_is_in_range(wide_of(point.w))
  ratio_is_in_range(0.0, wide_of(point.w).to_float())
  term_is_share(a, point.x, point.w)
  term_is_share(b, point.y, point.w)
  term_is_share(c, point.z, point.w)
  weight_is_share(-d, point.w)
  shares_add_up(x, y, z, weight(-d), a * point.x, b * point.y, c * point.z, -d * point.w, scale)
}

spec fn size_of(number: Int) -> Int {
  if number < 0 { -number } else { number }
}

spec fn is_at_most(f: F64, g: F64, error: F64) -> Bool {
  0.0 <= f <= 2e59 and 0.0 <= g <= 2e59 and f <= (1.0 + error) * g + error * 1e-36
}

// Whether a term is no higher than `number * unit * scale`, give or take its rounding.
spec fn is_share(term: F64, number: Int, scale: F64) -> Bool {
  opaque

  -(1 << 244) < number < 1 << 244
    and is_at_most(gain(term), magnitude(number) * scale, 3e-13)
    and is_at_most(magnitude(-number) * scale, loss(term), 3e-13)
}

proof fn term_is_share(coefficient: Coefficient, number: Int, w: Int) {
  spec scale = 1.0 / wide_of(w).to_float()

  require is_wide(number), is_wide(w), 1e-56 <= scale <= 1.2

  claim is_share(weight(coefficient) * ratio(number, w), coefficient * number, scale)

  product = coefficient * number
  float = wide_of(number).to_float()
  wide_is_in_range(wide_of(number))
  rounding.wide_is_near(wide_of(number))
  prove identical(ratio(number, w), float * scale)
  if product == 0 {
    prove coefficient == 0 or number == 0
    zero_is_share(coefficient, float, scale)
  } else {
    size = if float > 0.0 { float } else { -float }
    prove coefficient.abs() * size_of(number) == size_of(product)
    rounding.magnitude_is_multiplied(coefficient.abs(), size_of(number))
    size_is_near(coefficient.abs(), size, magnitude(size_of(number)), magnitude(size_of(product)))
    scale_keeps_nearness(weight(coefficient.abs()), size, scale, magnitude(size_of(product)))
    signs_multiply(coefficient, float, scale)
    prove (product > 0) == ((coefficient > 0) == (number > 0))
    term = weight(coefficient) * (float * scale)
    signed_size_is_share(term, weight(coefficient.abs()) * (size * scale), product, scale)
  }
}

proof fn zero_is_share(coefficient: Coefficient, number: F64, scale: F64) {
  require coefficient == 0 or number == 0.0, -3e55 <= number <= 3e55, 1e-56 <= scale <= 1.2
  claim weight(coefficient) * (number * scale) == 0.0,
    0.0 * scale == 0.0,
    is_at_most(0.0, 0.0, 3e-13)
}

proof fn size_is_near(coefficient: Coefficient, size: F64, number: F64, product: F64) {
  require coefficient >= 1, 0.9 <= size <= 3e55
  require is_near(size * unit, number, 1e-13), is_near(F64(coefficient) * number, product, 1e-13)
  claim is_near(weight(coefficient) * size, product, 2.1e-13), product <= 4e55
  claim 0.0 <= weight(coefficient) <= 1.0
}

proof fn scale_keeps_nearness(factor: F64, size: F64, scale: F64, product: F64) {
  spec term = factor * (size * scale)

  require 0.0 <= factor <= 1.0, 0.9 <= size <= 3e55, 1e-56 <= scale <= 1.2
  require is_near(factor * size, product, 2.1e-13), product <= 4e55

  claim is_about(term, product * scale, 2.5e-13), is_about(term, product * scale, 3e-13)
}

proof fn signs_multiply(coefficient: Coefficient, number: F64, scale: F64) {
  spec term = weight(coefficient) * (number * scale)
  spec size = weight(coefficient.abs()) * ((if number > 0.0 { number } else { -number }) * scale)

  require -3e55 <= number <= 3e55, 1e-56 <= scale <= 1.2

  claim term == if (coefficient > 0) == (number > 0.0) { size } else { -size }

  amount = if number > 0.0 { number } else { -number }
  weight_is_negated(coefficient.abs())
  product_is_negated(amount, scale)
  product_is_negated(weight(coefficient.abs()), amount * scale)
}

proof fn weight_is_negated(coefficient: Coefficient) {
  require coefficient >= 0
  claim weight(-coefficient) == -weight(coefficient), 0.0 <= weight(coefficient) <= 1.0

  product_is_negated(F64(coefficient), unit)
}

proof fn product_is_negated(f: F64, g: F64) {
  require 0.0 <= f <= 1e56, 0.0 <= g <= 1e56, f * g <= 1e56
  claim -f * g == -(f * g), f * -g == -(f * g), -f * -g == f * g, f * g >= 0.0
}

// A term is a share if its size is, and it has the number's sign.
proof fn signed_size_is_share(term: F64, size: F64, number: Int, scale: F64) {
  require -(1 << 244) < number < 1 << 244, 1e-56 <= scale <= 1.2
  require is_about(size, share(size_of(number), scale), 3e-13)
  require term == if number > 0 { size } else { -size }
  claim is_share(term, number, scale)

  rounding.magnitude_is_in_range(-size_of(number))
  zero_is_share(0, 0.0, scale)
  if number > 0 {
    prove gain(term) == size and loss(term) == 0.0
  } else {
    prove gain(term) == 0.0 and loss(term) == size
  }
}

proof fn weight_is_share(coefficient: Coefficient, w: Int) {
  require 0 < w < 1 << 184
  claim is_share(weight(coefficient), coefficient * w, 1.0 / wide_of(w).to_float())

  float = wide_of(w).to_float()
  wide_is_in_range(wide_of(w))
  ratio_is_in_range(float, float)
  rounding.wide_is_near(wide_of(w))
  product = coefficient * w
  prove -(1 << 244) < product < 1 << 244
  zero_is_share(0, 0.0, 1.0 / float)
  if coefficient != 0 {
    rounding.magnitude_is_multiplied(coefficient.abs(), w)
    size_is_near(coefficient.abs(), float, magnitude(w), magnitude(size_of(product)))
    scale_undoes_w(weight(coefficient.abs()), float, 1.0 / float, magnitude(size_of(product)))
    weight_is_negated(coefficient.abs())
    signed_size_is_share(weight(coefficient), weight(coefficient.abs()), product, 1.0 / float)
  }
}

proof fn scale_undoes_w(factor: F64, w: F64, scale: F64, product: F64) {
  require 0.0 <= factor <= 1.0, 0.9 <= w <= 3e55, scale == 1.0 / w
  require is_near(factor * w, product, 2.1e-13), product <= 4e55
  claim is_at_most(factor, product * scale, 3e-13), is_at_most(product * scale, factor, 3e-13)

  scale_keeps_nearness(factor, w, scale, product)
}

proof fn shares_add_up(a: F64, b: F64, c: F64, d: F64, i: Int, j: Int, k: Int, l: Int, scale: F64) {
  require is_share(a, i, scale), is_share(b, j, scale), is_share(c, k, scale), is_share(d, l, scale)
  require 1e-56 <= scale <= 1.2, is_clearly_positive(a, b, c, d)
  claim i + j + k + l > 0

  (up, down) = (
    positive(i) + positive(j) + positive(k) + positive(l),
    positive(-i) + positive(-j) + positive(-k) + positive(-l),
  )
  if up <= down {
    four_magnitudes_add(i, j, k, l, scale)
    four_magnitudes_add(-i, -j, -k, -l, scale)
    magnitudes_are_in_order(up, down, scale)
    (gains, losses) = (gain(a) + gain(b) + gain(c) + gain(d), loss(a) + loss(b) + loss(c) + loss(d))
    four_bounds_add(
      gain(a),
      gain(b),
      gain(c),
      gain(d),
      share(i, scale),
      share(j, scale),
      share(k, scale),
      share(l, scale),
    )
    four_bounds_add(
      share(-i, scale),
      share(-j, scale),
      share(-k, scale),
      share(-l, scale),
      loss(a),
      loss(b),
      loss(c),
      loss(d),
    )
    bounds_chain(
      gains,
      shares(i, j, k, l, scale),
      share(up, scale),
      share(down, scale),
      shares(-i, -j, -k, -l, scale),
      losses,
    )
  }
}

spec fn positive(number: Int) -> Int {
  if number > 0 { number } else { 0 }
}

spec fn share(number: Int, scale: F64) -> F64 { magnitude(number) * scale }

spec fn shares(i: Int, j: Int, k: Int, l: Int, scale: F64) -> F64 {
  share(i, scale) + share(j, scale) + share(k, scale) + share(l, scale)
}

proof fn four_bounds_add(a: F64, b: F64, c: F64, d: F64, e: F64, f: F64, g: F64, h: F64) {
  require is_at_most(a, e, 3e-13),
    is_at_most(b, f, 3e-13),
    is_at_most(c, g, 3e-13),
    is_at_most(d, h, 3e-13)
  claim a + b + c + d <= 1.00000000000031 * (e + f + g + h) + 1e-47
}

proof fn bounds_chain(gains: F64, ups: F64, up: F64, down: F64, downs: F64, losses: F64) {
  require 0.0 <= gains <= 9e59, 0.0 <= losses <= 9e59, gains <= 1.00000000000031 * ups + 1e-47
  require is_at_most(ups, up, 4e-13), is_at_most(up, down, 2e-13), is_at_most(down, downs, 4e-13)
  require downs <= 1.00000000000031 * losses + 1e-47
  claim gains <= (1.0 + clearance) * losses + min_height
}

proof fn magnitudes_are_in_order(less: Int, more: Int, scale: F64) {
  require 0 <= less <= more < 1 << 246, 1e-56 <= scale <= 1.2
  claim is_at_most(share(less, scale), share(more, scale), 2e-13)

  two_shares_add(less, more - less, scale)
}

proof fn four_magnitudes_add(i: Int, j: Int, k: Int, l: Int, scale: F64) {
  spec total = share(positive(i) + positive(j) + positive(k) + positive(l), scale)

  require i < 1 << 244, j < 1 << 244, k < 1 << 244, l < 1 << 244, 1e-56 <= scale <= 1.2

  claim is_at_most(shares(i, j, k, l, scale), total, 4e-13),
    is_at_most(total, shares(i, j, k, l, scale), 4e-13)

  two_shares_add(i, j, scale)
  two_shares_add(positive(i) + positive(j), k, scale)
  two_shares_add(positive(i) + positive(j) + positive(k), l, scale)
  sums_chain(
    share(i, scale) + share(j, scale),
    share(k, scale),
    share(l, scale),
    share(positive(i) + positive(j), scale),
    share(positive(i) + positive(j) + positive(k), scale),
    total,
  )
}

spec fn is_about(f: F64, g: F64, error: F64) -> Bool {
  is_at_most(f, g, error) and is_at_most(g, f, error)
}

proof fn sums_chain(ab: F64, c: F64, d: F64, two: F64, three: F64, four: F64) {
  require 0.0 <= c <= 4e58, 0.0 <= d <= 4e58, 0.0 <= four <= 4e58
  require is_about(ab, two, 1.1e-13),
    is_about(two + c, three, 1.1e-13),
    is_about(three + d, four, 1.1e-13)
  claim is_about(ab + c + d, four, 4e-13)
}

proof fn two_shares_add(n: Int, m: Int, scale: F64) {
  spec total = share(positive(n) + positive(m), scale)

  require positive(n) + positive(m) < 1 << 246, 1e-56 <= scale <= 1.2

  claim is_about(share(n, scale) + share(m, scale), total, 1.1e-13)
  claim 0.0 <= share(n, scale) <= 4e58, 0.0 <= share(m, scale) <= 4e58, 0.0 <= total <= 4e58

  rounding.magnitude_is_in_range(n)
  if n > 0 or m > 0 { rounding.magnitudes_add(positive(n), positive(m)) }
  scale_is_spread(magnitude(n), magnitude(m), magnitude(positive(n) + positive(m)), scale)
}

proof fn scale_is_spread(f: F64, g: F64, sum: F64, scale: F64) {
  require 0.0 <= f <= 3e58, 0.0 <= g <= 3e58, 0.0 <= sum <= 3e58, 1e-56 <= scale <= 1.2
  require is_near(f + g, sum, 1e-13) or (f == 0.0 and g == 0.0 and sum == 0.0)
  claim is_about(f * scale + g * scale, sum * scale, 1.1e-13)
  claim 0.0 <= f * scale <= 4e58, 0.0 <= g * scale <= 4e58, 0.0 <= sum * scale <= 4e58
}
