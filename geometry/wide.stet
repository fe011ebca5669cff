// Integers of three 64-bit words, which is enough for any determinant of three planes.

must not panic

import ./planes { Coefficient, max_coefficient }

pub const word_base: i128 = 1 << 64

const max_minor = 2 * i128(max_coefficient) * max_coefficient

// A 2 by 2 determinant of coefficients.
pub type Minor = i128 where -max_minor <= it <= max_minor

// Every word is signed. So a small number's leading words are zero whatever its sign, and the words
// after any one of them add up to less than one of its units.
pub data Wide { high: Int, middle: Int, low: Int }

pub spec fn is_word(number: Int) -> Bool { -(1 << 63) <= number < 1 << 63 }

pub spec fn Wide.value(self) -> Int { (@high * (1 << 64) + @middle) * (1 << 64) + @low }

pub inline fn Wide.from(number: i128) -> Wide {
  require -(1 << 126) <= number <= 1 << 126
  claim result.value() == number

  (middle, low) = split(number)
  Wide { high: 0, middle, low }
}

// The number of words, not counting leading zeros.
pub fn Wide.words(self) -> u8 {
  if @high != 0 { 3 } else if @middle != 0 { 2 } else { 1 }
}

// Each word cancels at most about half of those before it, so this is off by only a few roundings.
pub inline fn Wide.to_float(self) -> F64 {
  base = 18_446_744_073_709_551_616.0
  if @high != 0 { return (F64(@high) * base + F64(@middle)) * base + F64(@low) }
  F64(@middle) * base + F64(@low)
}

pub fn minor(a: Coefficient, b: Coefficient, c: Coefficient, d: Coefficient) -> Minor {
  i128(a) * d - i128(b) * c
}

// Expands a 3 by 3 determinant along a row. Each minor leaves out the column that it goes with.
pub inline fn expand(row: [Coefficient; 3], minors: [Minor; 3]) -> Wide {
  claim result.value() == row[0] * minors[0] - row[1] * minors[1] + row[2] * minors[2]

  (high_0, low_0) = split(minors[0])
  (high_1, low_1) = split(minors[1])
  (high_2, low_2) = split(minors[2])
  lows = i128(row[0]) * low_0 - i128(row[1]) * low_1 + i128(row[2]) * low_2
  highs = i128(row[0]) * high_0 - i128(row[1]) * high_1 + i128(row[2]) * high_2

  (carry, low) = split(lows)
  (high, middle) = split(highs + carry)
  Wide { high, middle, low }
}

// Returns a number's high and low words, both signed.
fn split(number: i128) -> (Int, Int) {
  require -(1 << 126) <= number <= 1 << 126
  claim result.0 * (1 << 64) + result.1 == number

  low = Int.wrap(number)
  (Int((number - low) >> 64), low)
}
