// Checks that the package's answers agree with those of src/model.tests.

import big
import ./model { Ratio }
import ./samples
import ./symbol { Symbol }
import ./value { Surd, Value }

pub fn check_symbol(symbol: Symbol, expected: Ratio, largest_prime: Int) {
  value = symbol.exact()
  expect symbol.to_float().bits() == value.to_float().bits()
  check_value(value, expected, largest_prime)
}

// Expects the model's signed square, the nearest double and the one form. It looks for squares
// under the root as far as that of `largest_prime`.
pub fn check_value(value: Value, expected: Ratio, largest_prime: Int) {
  float = value.to_float()
  expect midpoint_squared(float, float.nextafter(-F64.infinity())).compare(expected) <= 0
  expect midpoint_squared(float, float.nextafter(F64.infinity())).compare(expected) >= 0

  expect value.is_zero() == expected.over.is_zero()
  :nonzero(Surd { fraction, radicand }) = value else return

  over = fraction.numerator.mul(fraction.numerator.abs()).mul(radicand.to_integer())
  expect Ratio { over, under: fraction.denominator.pow(2).to_integer() }.compare(expected) == 0

  // The value is in its one form.
  expect fraction.numerator.magnitude.gcd(fraction.denominator).to_u64() == 1
  for n in 2..=largest_prime {
    expect radicand.div_rem(big.Nat.from_u64(u64(n * n)))?.remainder != big.Nat.zero()
  }
}

pub fn check_three_j(rows: samples.Rows) {
  symbol = samples.three_j(rows.top, rows.bottom)
  check_symbol(symbol, model.three_j(rows.top, rows.bottom), rows.top.sum() / 2 + 1)
}

pub fn check_six_j(rows: samples.Rows) {
  symbol = samples.six_j(rows.top, rows.bottom)
  check_symbol(
    symbol,
    model.six_j(rows.top, rows.bottom),
    (rows.top.sum() + rows.bottom.sum()) / 2 + 1,
  )
}

pub fn check_nine_j(rows: [[Int; 3]; 3]) {
  check_symbol(samples.nine_j(rows), model.nine_j(rows), rows.sum(row => row.sum()) / 2 + 1)
}

// Returns the square of the midpoint between two doubles, with its sign.
fn midpoint_squared(a: F64, b: F64) -> Ratio {
  twice = times_2_to_1200(a).add(times_2_to_1200(b))
  Ratio { over: twice.mul(twice.abs()), under: big.Integer.from_int(1).shl(2402) }
}

pub fn times_2_to_1200(x: F64) -> big.Integer {
  (fraction, exponent) = x.frexp()
  digits = big.Integer.from_float(fraction.ldexp(53)) else panic("it's finite")
  digits.shl(1200 - 53 + exponent)
}
