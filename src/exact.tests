import random
import ./model { Ratio }
import ./samples
import ./symbol { Symbol }
import ./value { sqrt }

type Weight = Int where 0 <= it <= 16
type Loops = Int where 0 <= it <= 4
type Word = u64 where it > 0

// A factor of a product. The numbers are those that `samples` makes a symbol from.
type Factor =
  | root(Radicand)
  | fraction(Numerator, Denominator)
  | three_j([Loops; 3], [Loops; 3])
  | six_j([Loops; 4], [Loops; 3])
  | nine_j([Bit; 9], [Bit; 6])

type Radicand = Int where 0 < it < 1 << 32
type Numerator = Int where it != 0
type Denominator = Int where it > 0
type Bit = Int where 0 <= it <= 1
type FewFactors = List<Factor> where it.size <= 6

// A double's last 52 bits, and how far a number is from it to the next, in 1024ths.
type Mantissa = u64 where it < 1 << 52
type Way = Int where 0 < it < 1024

// Returns the square of the midpoint between two doubles, with its sign.
fn midpoint_squared(a: F64, b: F64) -> Ratio {
  twice = times_2_to_1200(a).add(times_2_to_1200(b))
  Ratio { over: twice.mul(twice.abs()), under: big.Integer.from_int(1).shl(2402) }
}

fn times_2_to_1200(x: F64) -> big.Integer {
  (fraction, exponent) = x.frexp()
  digits = big.Integer.from_float(fraction.ldexp(53)) else panic("it's finite")
  digits.shl(1200 - 53 + exponent)
}

fn check(symbol: Symbol, expected: Ratio, largest_prime: Int) {
  value = symbol.exact()
  expect symbol.to_float().bits() == value.to_float().bits()
  check_value(value, expected, largest_prime)
}

fn check_value(value: Value, expected: Ratio, largest_prime: Int) {
  float = value.to_float()
  expect midpoint_squared(float, float.nextafter(-F64.infinity())).compare(expected) <= 0
  expect midpoint_squared(float, float.nextafter(F64.infinity())).compare(expected) >= 0

  expect value.is_zero() == expected.over.is_zero()
  :nonzero(Surd { fraction, radicand }) = value else return

  over = fraction.numerator.mul(fraction.numerator.abs()).mul(radicand.to_integer())
  expect Ratio { over, under: fraction.denominator.pow(2).to_integer() }.compare(expected) == 0

  // The value is in its one form.
  expect fraction.numerator.magnitude.gcd(fraction.denominator).to_u64() == 1
  for n in 2..=largest_prime {
    expect radicand.div_rem(big.Nat.from_u64(u64(n * n)))?.remainder != big.Nat.zero()
  }
}

fn check_three_j(rows: samples.Rows) {
  symbol = samples.three_j(rows.top, rows.bottom)
  check(symbol, model.three_j(rows.top, rows.bottom), rows.top.sum() / 2 + 1)
}

fn check_six_j(rows: samples.Rows) {
  symbol = samples.six_j(rows.top, rows.bottom)
  check(symbol, model.six_j(rows.top, rows.bottom), (rows.top.sum() + rows.bottom.sum()) / 2 + 1)
}

fn check_nine_j(rows: [[Int; 3]; 3]) {
  check(samples.nine_j(rows), model.nine_j(rows), rows.sum(row => row.sum()) / 2 + 1)
}

test "every 3j symbol up to j = 4 agrees with Racah's formula" {
  for rows in samples.small_three_js(8) { check_three_j(rows) }
}

test "every 6j symbol up to j = 3 agrees with Racah's formula" {
  for rows in samples.small_six_js(6) { check_six_j(rows) }
}

// This has each arrangement, and the symbols that the parity rule forbids.
test "every 9j symbol up to j = 2 agrees with its sum of 6j symbols" {
  for rows in samples.small_nine_js(4) { check_nine_j(rows) }
}

test "a larger 3j symbol agrees with Racah's formula" (a: [Weight; 3], b: [Weight; 3]) {
  check_three_j(samples.three_j_of([a[0], a[1], a[2]], [b[0], b[1], b[2]]))
}

test "a larger 6j symbol agrees with Racah's formula" (a: [Weight; 4], b: [Weight; 3]) {
  check_six_j(samples.six_j_of([a[0], a[1], a[2], a[3]], [b[0], b[1], b[2]]))
}

test "a larger 9j symbol agrees with its sum of 6j symbols" (short: [Loops; 9], long: [Loops; 6]) {
  check_nine_j(samples.nine_j_of(short.map(n => Int(n)), long.map(n => Int(n))))
}

// Returns the factor's value, and its signed square by the model.
fn Factor.evaluate(self) -> (Value, Ratio) {
  match self {
    :root(n) => (sqrt(n), model.root(n))
    :fraction(over, under) => {
      made = Fraction(big.Integer.from_int(over), big.Nat.from_u64(u64(under)))
      (made.to_value(), model.fraction(over, under))
    }
    :three_j(a, b) => {
      samples.Rows { top, bottom } = samples.three_j_of([a[0], a[1], a[2]], [b[0], b[1], b[2]])
      (samples.three_j(top, bottom).exact(), model.three_j(top, bottom))
    }
    :six_j(a, b) => {
      samples.Rows { top, bottom } = samples.six_j_of([a[0], a[1], a[2], a[3]], [b[0], b[1], b[2]])
      (samples.six_j(top, bottom).exact(), model.six_j(top, bottom))
    }
    :nine_j(short, long) => {
      rows = samples.nine_j_of(short.map(n => Int(n)), long.map(n => Int(n)))
      (samples.nine_j(rows).exact(), model.nine_j(rows))
    }
  }
}

test "a product agrees with the formulas, in any order and grouping" (
  factors: FewFactors,
  seed: u32,
) {
  var product = sqrt(1), expected = model.root(1), parts: List<Value> = [sqrt(1)]
  for factor in factors {
    (value, square) = factor.evaluate()
    (product, expected) = (product.mul(value), expected.mul(square))
    parts.push(value)
    check_value(product, expected, 100)
  }

  var rng = random.new(seed)
  while parts.size > 1 {
    left = parts.remove(rng.below(parts.size))
    right = parts.remove(rng.below(parts.size))
    parts.push(left.mul(right))
  }

  expect parts == [product]
}

test "a product's double is the nearest at every size, until it's zero or infinite" {
  // The root is about 20, and the symbol about 1/17.
  (factor, last) =
    each((Factor.root(399), F64.infinity()), (Factor.six_j([2, 1, 1, 1], [1, 1, 1]), 0.0))
  (step, square) = factor.evaluate()
  var product = sqrt(1), expected = model.root(1)
  for _ in 0..270 {
    (product, expected) = (product.mul(step), expected.mul(square))
    if product.to_float().is_finite() { check_value(product, expected, 10) }
  }

  expect product.to_float().bits() == last.bits() and not product.is_zero()
  expect product.negated().to_float().bits() == (-last).bits()
}

test "a zero says whether a rule or cancellation caused it" {
  expect samples.three_j([2, 2, 6], [0, 0, 0]).exact() == :forbidden(:triangle)
  expect samples.three_j([2, 2, 2], [0, 0, 0]).exact() == :forbidden(:parity)
  expect samples.three_j([6, 6, 4], [4, -4, 0]).exact() == :cancelled
  expect samples.six_j([4, 4, 4], [3, 3, 3]).exact() == :cancelled
  expect samples.six_j([10, 10, 6], [6, 6, 6]).exact() == :cancelled
}

test "a zero's double is 0.0, whatever its cause and its symbol's sign" {
  zero = each(
    samples.three_j([2, 2, 2], [0, 0, 0]),
    samples.six_j([4, 4, 4], [3, 3, 3]),
    // This one is too large for the short cut.
    samples.three_j([96, 96, 4], [56, -56, 0]),
  )

  expect zero.exact().is_zero()
  expect zero.to_float().bits() == 0 and zero.negated().to_float().bits() == 0
}

test "doubles stay nearest through the subnormal range and below it" {
  // This symbol is about 4^-j.
  var subnormals = 0, zeros = 0
  for twice in 1016..1080 by 3 {
    rows = samples.Rows { top: [twice, twice, 2 * twice], bottom: [twice, -twice, 0] }
    symbol = samples.three_j(rows.top, rows.bottom)
    check(symbol, model.three_j(rows.top, rows.bottom), 10)
    subnormals += Int(0.0 < symbol.to_float().abs() < F64.smallest_normal())
    zeros += Int(symbol.to_float() == 0.0)
    expect symbol.negated().to_float().bits() == (-symbol.to_float()).bits()
  }

  expect subnormals > 10 and zeros > 0
}

test "so do the doubles of 9j symbols" {
  // This symbol is about 16^-j.
  var subnormals = 0, zeros = 0
  for twice in 500..540 by 3 {
    rows = [[twice, twice, 2 * twice], [twice, twice, 2 * twice], [2 * twice, 2 * twice, 0]]
    symbol = samples.nine_j(rows)
    check(symbol, model.nine_j(rows), 10)
    subnormals += Int(0.0 < symbol.to_float().abs() < F64.smallest_normal())
    zeros += Int(symbol.to_float() == 0.0)
    expect symbol.negated().to_float().bits() == (-symbol.to_float()).bits()
  }

  expect subnormals > 5 and zeros > 0
}

test "a subnormal double isn't left to exact arithmetic, which is far slower" {
  symbol = samples.three_j([20_000, 20_000, 40_000], [5346, -5346, 0])
  expect evaluate(Series.of(samples.shape_of(symbol))).estimate_size() == 3.637005e-318
}

test "a symbol that's near a midpoint is rounded by its exact value" {
  for rows in samples.six_js_near_midpoints {
    check_six_j(rows)
    shape = samples.shape_of(samples.six_j(rows.top, rows.bottom))
    expect evaluate(Series.of(shape)).estimate_size() is none
  }
}

// Checks the number that's this far from one double to the next, with a spare factor on each side.
fn check_estimate(below: F64, way: Way, spare: Word) {
  above = below.nextafter(2.0)
  sum = times_2_to_1200(below).mul_int(1024 - way).add(times_2_to_1200(above).mul_int(way))
  number = Unreduced {
    sum,
    numerator: Factors { words: [spare] },
    denominator: Factors { words: List.filled(22, u64(1) << 55) + [spare, spare] },
    radicand: Factors { words: [spare, spare] },
  }

  expected: F64? = if way < 512 { below } else if way > 512 { above } else { none }
  expect number.estimate_size() == expected
}

test "at every size, only an unreduced number that's near a midpoint is left to exact arithmetic" (
  mantissa: Mantissa,
  way: Way,
  spare: Word,
) {
  for exponent in 0..1023 {
    check_estimate(F64.from_bits(u64(exponent) << 52 | mantissa), way, spare)
  }
}

test "that holds next to zero and to the smallest normal double" {
  below = F64.from_bits(each(0, 1, (1 << 52) - 2, (1 << 52) - 1, 1 << 52))
  check_estimate(below, each(1, 255, 257, 511, 512, 513, 767, 769, 1023), 3)
}

test "an unreduced number at a midpoint, or a hair from one, is rounded by its exact value" {
  (hair, expected) = each((-1, 1.0), (0, 1.0), (1, 1.0 + F64.epsilon()))
  sum = big.Integer.from_int((1 << 53) + 1).shl(126 - 53).add_int(hair)
  denominator = Factors { words: [1 << 63, 1 << 63] }
  expect Unreduced { sum, numerator: Factors {}, denominator, radicand: Factors {} }.to_float()
    == expected
}

test "symmetric 3j symbols have the same value, with the proper sign" (
  a: [Weight; 3],
  b: [Weight; 3],
) {
  samples.Rows { top: j, bottom: m } = samples.three_j_of([a[0], a[1], a[2]], [b[0], b[1], b[2]])
  original = samples.three_j(j, m).exact()
  expected = if j.sum() % 4 == 0 { original } else { original.negated() }
  expect samples.three_j([j[0], j[2], j[1]], [m[0], m[2], m[1]]).exact() == expected
  expect samples.three_j(j, [-m[0], -m[1], -m[2]]).to_float().bits() == expected.to_float().bits()
}
