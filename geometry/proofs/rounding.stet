// Ties floats to the unlimited integers that they stand for.
//
// A claim can only convert a 64-bit integer to a float, so `magnitude` converts a larger one by
// dropping its low digits. The lemmas show that it nearly keeps sums and products.

import ../bounds { unit }
import ../wide { Wide, is_word }

const word = 18_446_744_073_709_551_616.0
const step = 65_536
const max_digits = 1 << 62
const min_digits = max_digits / step

type Digits = Int where 0 <= it < max_digits

// About `number * unit`.
pub spec fn magnitude(number: Int) -> F64 {
  opaque

  scaled(number, unit)
}

// About `number * scale`.
spec fn scaled(number: Int, scale: F64) -> F64 { F64(digits(number)) * last_scale(number, scale) }

// What's left of a number, once enough of its low digits are dropped.
spec fn digits(number: Int) -> Digits {
  decreases number
  claim (result == 0) == (number <= 0), if number >= min_digits { result >= min_digits }

  if number < 0 { 0 } else if number < max_digits { number } else { digits(number / step) }
}

// The scale grows to make up for them.
spec fn last_scale(number: Int, scale: F64) -> F64 {
  decreases number
  claim if scale >= 0.0 { result >= scale }

  if number < max_digits { scale } else { last_scale(number / step, scale * 65_536.0) }
}

// Both are positive, and each is off from the other by at most this fraction.
pub spec fn is_near(f: F64, g: F64, error: F64) -> Bool {
  1e-20 <= f <= 2e59 and 1e-20 <= g <= 2e59 and f <= (1.0 + error) * g and g <= (1.0 + error) * f
}

pub proof fn magnitude_is_in_range(number: Int) {
  require number < 1 << 246
  claim if number <= 0 { magnitude(number) == 0.0 } else { unit <= magnitude(number) <= 3e58 }

  prove last_scale(number, unit) <= 6e39 by { unfold last_scale(number, unit) 13 }

  digits_are_in_range(digits(number), last_scale(number, unit))
}

proof fn digits_are_in_range(number: Digits, scale: F64) {
  require unit <= scale <= 6e39
  claim if number == 0 { F64(number) * scale == 0.0 } else { unit <= F64(number) * scale <= 3e58 }
}

pub proof fn magnitudes_add(n: Int, m: Int) {
  require n >= 0, m >= 0, 0 < n + m < 1 << 246
  claim is_near(magnitude(n) + magnitude(m), magnitude(n + m), 1e-13)

  if n + m < max_digits {
    exact_digits_add(n, m, n + m)
  } else {
    if n < max_digits { digits_are_tracked(n, unit) }
    if m < max_digits { digits_are_tracked(m, unit) }
    prove last_scale(n + m, unit) <= 6e39 by { unfold last_scale(n + m, unit) 13 }
    tracked_numbers_add(magnitude(n), magnitude(m), n, m, n + m, unit)
  }
}

// Whether `f` is about `number * scale`, where the number may have lost some low digits since.
spec fn tracks(f: F64, number: Int, scale: F64) -> Bool {
  number >= 0
    and if number < max_digits {
      is_within_two(f, number, scale)
    } else {
      f == scaled(number, scale)
    }
}

spec fn is_within_two(f: F64, number: Digits, scale: F64) -> Bool {
  opaque

  0.0 <= f <= 3e58
    and f <= (F64(number) + 2.0) * scale * 1.000000000000001
    and F64(number) * scale <= (f + 2.0 * scale) * 1.000000000000001
}

proof fn tracked_numbers_add(f: F64, g: F64, n: Int, m: Int, sum: Int, scale: F64) {
  require tracks(f, n, scale), tracks(g, m, scale), n + m <= sum <= n + m + 1, sum >= min_digits
  require scale >= 1e-20, last_scale(sum, scale) <= 6e39
  decreases sum
  claim is_near(f + g, scaled(sum, scale), 1e-13)

  if sum < max_digits {
    tracked_digits_add(f, g, n, m, sum, scale)
  } else {
    tracking_goes_on(f, n, scale)
    tracked_numbers_add(f, g, n / step, m / step, sum / step, scale * 65_536.0)
  }
}

proof fn tracking_goes_on(f: F64, number: Int, scale: F64) {
  require tracks(f, number, scale), scale >= 1e-20, scale * 65_536.0 <= 6e39
  claim tracks(f, number / step, scale * 65_536.0)

  prove scale <= 6e39

  if number < max_digits { dropped_digits_are_tracked(f, number, scale) }
  if number / step < max_digits { digits_are_tracked(number / step, scale * 65_536.0) }
}

proof fn digits_are_tracked(number: Digits, scale: F64) {
  require 1e-20 <= scale <= 6e39
  claim is_within_two(F64(number) * scale, number, scale)
}

proof fn dropped_digits_are_tracked(f: F64, number: Digits, scale: F64) {
  require 1e-20 <= scale <= 6e39, scale * 65_536.0 <= 6e39, is_within_two(f, number, scale)
  claim is_within_two(f, number / step, scale * 65_536.0)
}

proof fn tracked_digits_add(f: F64, g: F64, n: Digits, m: Digits, sum: Digits, scale: F64) {
  require 1e-20 <= scale <= 6e39, is_within_two(f, n, scale), is_within_two(g, m, scale)
  require n + m <= sum <= n + m + 1, sum >= min_digits
  claim is_near(f + g, F64(sum) * scale, 1e-13)
}

proof fn exact_digits_add(n: Digits, m: Digits, sum: Digits) {
  require n + m == sum, sum >= 1
  claim is_near(F64(n) * unit + F64(m) * unit, F64(sum) * unit, 1e-13)
}

pub proof fn magnitude_is_multiplied(factor: Int, number: Int) {
  require 1 <= factor < 1 << 60, 1 <= number < 1 << 184
  claim is_near(F64(factor) * magnitude(number), magnitude(factor * number), 1e-13)

  prove last_scale(number, unit) <= 3e20 by { unfold last_scale(number, unit) 9 }

  scaled_is_multiplied(factor, number, factor * number, unit)
}

proof fn scaled_is_multiplied(factor: Digits, number: Int, product: Int, scale: F64) {
  require 1 <= factor < 1 << 60, number >= 1, is_product(product, factor, number)
  require scale >= 1e-19, last_scale(number, scale) <= 3e20
  decreases number
  claim is_near(F64(factor) * scaled(number, scale), scaled(product, scale), 1e-13)

  if number < max_digits {
    scaled_digits_are_multiplied(factor, number, product, scale)
  } else {
    prove digits(product) == digits(product / step)
    prove identical(last_scale(product, scale), last_scale(product / step, scale * 65_536.0))
    scaled_is_multiplied(factor, number / step, product / step, scale * 65_536.0)
  }
}

proof fn scaled_digits_are_multiplied(factor: Digits, number: Digits, product: Int, scale: F64) {
  require 1 <= factor < 1 << 60, number >= 1, is_product(product, factor, number)
  require 1e-19 <= scale <= 3e20
  claim is_near(F64(factor) * (F64(number) * scale), scaled(product, scale), 1e-13)

  exact = factor * number
  (high, low) = ((exact + (1 << 63)) / (1 << 64), (exact + (1 << 63)) % (1 << 64) - (1 << 63))
  digits_are_multiplied(factor, number, high, low)
  two_words_are_near(high, low, product)
  scale_comes_out(product, scale)
  products_are_near(
    F64(factor),
    F64(number),
    two_words(high, low),
    scaled(product, 1.0),
    scaled(product, scale),
    scale,
  )
}

// It's exact, unless both it and the number have lost some low digits.
spec fn is_product(product: Int, factor: Int, number: Int) -> Bool {
  product == factor * number
    or (number >= min_digits and factor * number <= product < factor * (number + 1))
}

spec fn two_words(high: Int, low: Int) -> F64 {
  require is_word(high), is_word(low)

  F64(high) * word + F64(low)
}

proof fn digits_are_multiplied(factor: Digits, number: Digits, high: Digits, low: Int) {
  require factor >= 1, number >= 1, is_word(low), high * (1 << 64) + low == factor * number
  claim is_near(F64(factor) * F64(number), two_words(high, low), 5e-15) by {
    cases high == 0, low < 0
  }
}

proof fn products_are_near(a: F64, n: F64, words: F64, unscaled: F64, product: F64, scale: F64) {
  require 1.0 <= a <= 2e18, 1.0 <= n <= 5e18, 1e-19 <= scale <= 3e20, 1.0 <= unscaled <= 4e38
  require is_near(a * n, words, 5e-15), is_near(words, unscaled, 8e-14)
  require is_near(product, unscaled * scale, 4e-15)
  claim is_near(a * (n * scale), product, 1e-13)
}

spec fn is_close(number: Int, exact: Int) -> Bool {
  exact >= 1 and (number - exact).abs() * min_digits <= exact
}

// `number` is close to the size of the two words, whichever sign they have.
proof fn two_words_are_near(high: Int, low: Int, number: Int) {
  spec exact = high * (1 << 64) + low

  require is_word(high), is_word(low), is_close(number, exact.abs())

  claim is_near(
    if exact > 0 { two_words(high, low) } else { -two_words(high, low) },
    scaled(number, 1.0),
    8e-14,
  )

  prove number < 1 << 128
  level = if number < 1 << 62 {
    0
  } else if number < 1 << 78 {
    1
  } else if number < 1 << 94 {
    2
  } else if number < 1 << 110 {
    3
  } else if number < 1 << 126 {
    4
  } else {
    5
  }

  kept = digits(number)
  prove kept * power(level) <= number < (kept + 1) * power(level)

  prove last_scale(number, 1.0) == float_power(level)

  if exact > 0 {
    positive_words_are_near(high, low, kept, level)
  } else {
    negative_words_are_near(high, low, kept, level)
  }
}

spec fn power(level: Int) -> Int {
  match level {
    0 => 1
    1 => 1 << 16
    2 => 1 << 32
    3 => 1 << 48
    4 => 1 << 64
    else => 1 << 80
  }
}

spec fn float_power(level: Int) -> F64 {
  match level {
    0 => 1.0
    1 => 65_536.0
    2 => 4_294_967_296.0
    3 => word / 65_536.0
    4 => word
    else => word * 65_536.0
  }
}

proof fn positive_words_are_near(high: Int, low: Int, kept: Digits, level: Int) {
  spec number = kept * power(level)

  require is_word(high), is_word(low), kept >= 1, 0 <= level <= 5
  require (number - (high * (1 << 64) + low)).abs() * min_digits <= 3 * number

  claim is_near(two_words(high, low), F64(kept) * float_power(level), 8e-14) by {
    cases level, high == 0
  }
}

proof fn negative_words_are_near(high: Int, low: Int, kept: Digits, level: Int) {
  spec number = kept * power(level)

  require is_word(high), is_word(low), kept >= 1, 0 <= level <= 5
  require (number + (high * (1 << 64) + low)).abs() * min_digits <= 3 * number

  claim is_near(-two_words(high, low), F64(kept) * float_power(level), 8e-14) by {
    cases level, high == 0
  }
}

proof fn scale_comes_out(number: Int, scale: F64) {
  require 1 <= number < 1 << 128, 1e-19 <= scale <= 3e20
  claim is_near(scaled(number, scale), scaled(number, 1.0) * scale, 4e-15)
  claim 1.0 <= scaled(number, 1.0) <= 4e38, if number >= max_digits { scaled(number, 1.0) >= 4e18 }

  prove is_near(last_scale(number, scale), last_scale(number, 1.0) * scale, 2e-15) by {
    unfold last_scale(number, 1.0) 6
    unfold last_scale(number, scale) 6
  }

  prove last_scale(number, 1.0) <= 2e19
      or (last_scale(number, 1.0) <= 1.3e24 and digits(number) <= 1 << 48) by {
    unfold last_scale(number, 1.0) 6
    unfold digits(number) 6
  }

  prove if number >= max_digits { last_scale(number, 1.0) >= 65_536.0 }

  scales_are_near(digits(number), last_scale(number, scale), last_scale(number, 1.0), scale)
}

proof fn scales_are_near(kept: Digits, last: F64, unscaled: F64, scale: F64) {
  require kept >= 1, 1e-19 <= scale <= 3e20, is_near(last, unscaled * scale, 2e-15)
  require 1.0 <= unscaled <= 2e19 or (1.0 <= unscaled <= 1.3e24 and kept <= 1 << 48)
  claim 1.0 <= F64(kept) * unscaled <= 4e38
  claim is_near(F64(kept) * last, F64(kept) * unscaled * scale, 4e-15)
  claim if kept >= min_digits and unscaled >= 65_536.0 { F64(kept) * unscaled >= 4e18 }
}

pub proof fn wide_is_near(wide: Wide) {
  spec number = wide.value()

  require number.abs() < 1 << 184

  claim if number == 0 { wide.to_float() == 0.0 }
  claim if number > 0 { is_near(wide.to_float() * unit, magnitude(number), 1e-13) }
  claim if number < 0 { is_near(-wide.to_float() * unit, magnitude(-number), 1e-13) }

  size = number.abs()
  if wide.high != 0 {
    leading = size / (1 << 64)
    prove identical(scaled(size, unit), scaled(leading, 16.0)) by {
      unfold last_scale(size, unit) 4
    }

    scale_comes_out(leading, 16.0)
    two_words_are_near(wide.high, wide.middle, leading)
    word_is_in_range(wide.low)
    last_word_is_lost(
      two_words(wide.high, wide.middle),
      F64(wide.low),
      scaled(leading, 1.0),
      scaled(size, unit),
    )
  }

  if wide.high == 0 and number != 0 {
    scale_comes_out(size, unit)
    two_words_are_near(wide.middle, wide.low, size)
    words = two_words(wide.middle, wide.low)
    unit_is_applied(if number > 0 { words } else { -words }, scaled(size, 1.0), scaled(size, unit))
  }
}

proof fn last_word_is_lost(words: F64, low: F64, unscaled: F64, size: F64) {
  require -1e19 <= low <= 1e19, 4e18 <= unscaled <= 4e38, is_near(size, unscaled * 16.0, 4e-15)
  claim if is_near(words, unscaled, 8e-14) { is_near((words * word + low) * unit, size, 1e-13) }
  claim if is_near(-words, unscaled, 8e-14) { is_near(-(words * word + low) * unit, size, 1e-13) }
}

proof fn unit_is_applied(words: F64, unscaled: F64, size: F64) {
  require 1.0 <= unscaled <= 4e38,
    is_near(words, unscaled, 8e-14),
    is_near(size, unscaled * unit, 4e-15)
  claim is_near(words * unit, size, 1e-13)
}

proof fn word_is_in_range(number: Int) {
  require is_word(number)
  claim -1e19 <= F64(number) <= 1e19
}
