// Why what a box rules out is truly apart.

part of bounds

// A plane that a box is clearly above has all of its points strictly above it.
pub proof fn clear_plane_misses(box: Bounds, points: [Fraction], plane: Plane) {
  require box.holds(points)
  claim if box.is_clearly_above(plane) {
    every point in points { point.height(row(plane)) > 0 }
  }

  if box.is_clearly_above(plane) {
    prove every point in points { point.height(row(plane)) > 0 } by {
      prove box.holds_point(point)
      (x, y, z) = (position(point, 0), position(point, 1), position(point, 2))
      least_term_is_least(box, plane.a, 0, x)
      least_term_is_least(box, plane.b, 1, y)
      least_term_is_least(box, plane.c, 2, z)
      clear_sum_is_positive(
        box.least_term(plane.a, 0),
        box.least_term(plane.b, 1),
        box.least_term(plane.c, 2),
        weight(-plane.d),
      )
      higher_terms_are_clear(
        [box.least_term(plane.a, 0), box.least_term(plane.b, 1), box.least_term(plane.c, 2)],
        [weight(plane.a) * x, weight(plane.b) * y, weight(plane.c) * z],
        weight(-plane.d),
      )
      positions.clear_height_is_true(point, plane.a, plane.b, plane.c, plane.d)
    }
  }
}

// If two boxes don't meet, some plane has the points of one strictly on each side.
pub proof fn parted_boxes_separate(
  box: Bounds,
  points: [Fraction],
  other: Bounds,
  others: [Fraction],
) {
  require box.holds(points), other.holds(others), points.size > 0, others.size > 0
  claim if not box.meets(other) { are_separate(points, others) }

  prove every axis in 0..3 {
    (if box.high[axis] < other.low[axis] { are_separate(points, others) })
      and if other.high[axis] < box.low[axis] { are_separate(points, others) }
  } by {
    // Either box may come first along the axis.
    if box.high[axis] < other.low[axis] { gap_separates(box, points, other, others, axis) }
    if other.high[axis] < box.low[axis] {
      gap_separates(other, others, box, points, axis)
      lines.separation_is_mutual(others, points)
    }
  }
}

// So it has no NaN, and isn't inside out.
pub proof fn holding_box_meets_itself(box: Bounds, points: [Fraction]) {
  require box.holds(points), points.size > 0
  claim box.meets(box)

  prove every axis in 0..3 { box.low[axis] <= box.high[axis] } by {
    well_within_is_within(position(points[0], axis), box.low[axis], box.high[axis])
  }
}

proof fn well_within_is_within(at: F64, low: F64, high: F64) {
  require is_well_within(at, low, high)
  claim low <= at <= high
}

proof fn gap_separates(
  box: Bounds,
  points: [Fraction],
  other: Bounds,
  others: [Fraction],
  axis: Int,
) {
  require box.holds(points), other.holds(others), points.size > 0, others.size > 0
  require 0 <= axis < 3, box.high[axis] < other.low[axis]
  claim are_separate(points, others)

  gap = other.low[axis]
  (steps, d) = (steps_at(gap), separator_at(gap))
  separator = Row {
    a: if axis == 0 { steps } else { 0 },
    b: if axis == 1 { steps } else { 0 },
    c: if axis == 2 { steps } else { 0 },
    d,
  }

  prove every point in others { point.height(separator) > 0 } by {
    separator_is_cleared_from_above(gap, position(point, axis), other.high[axis])
    clear_on_one_axis(point, axis, steps, d)
  }

  prove every point in points { point.height(separator) < 0 } by {
    separator_is_cleared_from_below(gap, position(point, axis), box.low[axis], box.high[axis])
    clear_on_one_axis(point, axis, -steps, -d)
  }
}

// The separator in a gap is where `steps_at(gap)` times one coordinate is `separator_at(gap)`. That
// has at least 44 bits, unless the gap is near zero.
spec fn steps_at(gap: F64) -> Coefficient {
  if gap.abs() <= 16_384.0 {
    1 << 45
  } else if gap.abs() <= 536_870_912.0 {
    1 << 30
  } else if gap.abs() <= 17_592_186_044_416.0 {
    1 << 15
  } else {
    1
  }
}

spec fn separator_at(gap: F64) -> Coefficient {
  require -max_gap <= gap <= max_gap

  Int(F64(steps_at(gap)) * gap)
}

spec fn is_clear_sum(term: F64, constant: F64) -> Bool {
  opaque

  -1e56 <= term <= 1e56
    and -1.0 <= constant <= 1.0
    and gain(term) + gain(constant) > 1.000000000003 * (loss(term) + loss(constant)) + 1e-30
}

proof fn separator_is_cleared_from_above(gap: F64, at: F64, high: F64) {
  require -max_gap <= gap <= max_gap, is_well_within(at, gap, high)
  claim is_clear_sum(weight(steps_at(gap)) * at, weight(-separator_at(gap)))
}

proof fn separator_is_cleared_from_below(gap: F64, at: F64, low: F64, high: F64) {
  require -max_gap <= gap <= max_gap, is_well_within(at, low, high), high < gap
  claim is_clear_sum(weight(-steps_at(gap)) * at, weight(separator_at(gap)))
}

proof fn clear_on_one_axis(point: Fraction, axis: Int, steps: Coefficient, d: Coefficient) {
  spec separator = Row {
    a: if axis == 0 { steps } else { 0 },
    b: if axis == 1 { steps } else { 0 },
    c: if axis == 2 { steps } else { 0 },
    d,
  }

  require has_position(point),
    0 <= axis < 3,
    is_clear_sum(weight(steps) * position(point, axis), weight(-d))

  claim point.height(separator) > 0

  prove every other in 0..3 { weight(0) * position(point, other) == 0.0 } by {
    positions.position_is_in_range(point, other)
  }

  zeros_add_nothing(
    weight(separator.a) * position(point, 0),
    weight(separator.b) * position(point, 1),
    weight(separator.c) * position(point, 2),
    weight(steps) * position(point, axis),
    weight(-d),
  )
  positions.clear_height_is_true(point, separator.a, separator.b, separator.c, d)
}

proof fn zeros_add_nothing(x: F64, y: F64, z: F64, term: F64, constant: F64) {
  require is_clear_sum(term, constant)
  require (x == term and y == 0.0 and z == 0.0)
    or (x == 0.0 and y == term and z == 0.0)
    or (x == 0.0 and y == 0.0 and z == term)
  claim is_clearly_positive(x, y, z, constant)
}

proof fn margin_is_enough(at: F64, low: F64, high: F64) {
  require -1e56 <= low <= at <= high <= 1e56
  claim is_well_within(at, lowered(low), raised(high))

  prove low - margin * (low.abs() + 1.0) <= at - 5e-12 * (at.abs() + 1.0) by {
    cases low < 0.0, at < 0.0
  }
}

proof fn least_term_is_least(box: Bounds, coefficient: Coefficient, axis: Int, at: F64) {
  require 0 <= axis < 3, is_well_within(at, box.low[axis], box.high[axis])
  claim -3e56 <= box.least_term(coefficient, axis) <= weight(coefficient) * at <= 3e56
}

proof fn higher_terms_are_clear(least: [F64; 3], terms: [F64; 3], constant: F64) {
  require -1.0 <= constant <= 1.0,
    every axis in 0..3 { -3e56 <= least[axis] <= terms[axis] <= 3e56 }
  require is_clearly_positive(least[0], least[1], least[2], constant)
  claim is_clearly_positive(terms[0], terms[1], terms[2], constant)

  prove every axis in 0..3 {
    0.0 <= gain(least[axis]) <= gain(terms[axis]) <= 3e56
      and 0.0 <= loss(terms[axis]) <= loss(least[axis]) <= 3e56
  }

  losses = loss(terms[0]) + loss(terms[1]) + loss(terms[2]) + loss(constant)
  least_losses = loss(least[0]) + loss(least[1]) + loss(least[2]) + loss(constant)
  sums_are_in_order(
    [gain(least[0]), gain(least[1]), gain(least[2])],
    [gain(terms[0]), gain(terms[1]), gain(terms[2])],
    gain(constant),
  )
  sums_are_in_order(
    [loss(terms[0]), loss(terms[1]), loss(terms[2])],
    [loss(least[0]), loss(least[1]), loss(least[2])],
    loss(constant),
  )
  limits_are_in_order(losses, least_losses)
}

proof fn sums_are_in_order(less: [F64; 3], more: [F64; 3], last: F64) {
  require 0.0 <= last <= 1.0, 0.0 <= less[0] <= more[0] <= 3e56
  require 0.0 <= less[1] <= more[1] <= 3e56, 0.0 <= less[2] <= more[2] <= 3e56
  claim 0.0 <= less[0] + less[1] + less[2] + last <= more[0] + more[1] + more[2] + last <= 1e57
}

proof fn limits_are_in_order(less: F64, more: F64) {
  require 0.0 <= less <= more <= 1e57
  claim (1.0 + clearance) * less + min_height <= (1.0 + clearance) * more + min_height
}

proof fn clear_sum_is_positive(a: F64, b: F64, c: F64, d: F64) {
  require -3e56 <= a <= 3e56, -3e56 <= b <= 3e56, -3e56 <= c <= 3e56, -1.0 <= d <= 1.0
  require is_sum_clear(a, b, c, d)
  claim is_clearly_positive(a, b, c, d)

  addition_balances(a, b)
  addition_balances(c, d)
  addition_balances(a + b, c + d)
  balances_add_up(
    [gain(a), gain(b), gain(c), gain(d), gain(a + b), gain(c + d)],
    [loss(a), loss(b), loss(c), loss(d), loss(a + b), loss(c + d)],
    (a + b) + (c + d),
    [a.abs(), b.abs(), c.abs(), d.abs()],
  )
}

// The prover can't follow terms that cancel, so this puts each on the side where it's positive.
proof fn addition_balances(x: F64, y: F64) {
  require -7e56 <= x <= 7e56, -7e56 <= y <= 7e56
  claim is_balanced(gain(x + y), loss(x + y), gain(x) + gain(y), loss(x) + loss(y)) by {
    cases x < 0.0, y < 0.0, x + y < 0.0
  }
}

spec fn is_balanced(up: F64, down: F64, gains: F64, losses: F64) -> Bool {
  0.0 <= up <= 2e57
    and 0.0 <= down <= 2e57
    and down <= 1.01 * losses + 1e-45
    and up + losses <= 1.00000000000001 * (down + gains) + 1e-45
}

// The first four gains and losses are the terms', and the last two are those of each pair's sum.
proof fn balances_add_up(up: [F64; 6], down: [F64; 6], sum: F64, sizes: [F64; 4]) {
  spec size = (sizes[0] + sizes[1]) + (sizes[2] + sizes[3])
  spec gains = up[0] + up[1] + up[2] + up[3]
  spec losses = down[0] + down[1] + down[2] + down[3]

  require every k in 0..6 { 0.0 <= up[k] <= 2e57 and 0.0 <= down[k] <= 2e57 }
  require is_balanced(up[4], down[4], up[0] + up[1], down[0] + down[1])
  require is_balanced(up[5], down[5], up[2] + up[3], down[2] + down[3])
  require is_balanced(sum, 0.0, up[4] + up[5], down[4] + down[5])
  require every k in 0..4 { down[k] <= sizes[k] <= 3e56 }
  require sum > 2.0 * clearance * size + 2.0 * min_height

  claim gains > (1.0 + clearance) * losses + min_height
}
