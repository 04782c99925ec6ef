// Runs very large symbols through the built package, against answers that were found another way.

import big { Nat }
import random
import wigner { FloatTable, Fraction, Symbol, Value, half, whole }
import ./harness { check, seconds_for, within_three_tries }

// Returns the product of the numbers in low..high.
fn product(low: Int, high: Int) -> Nat {
  if high <= low { return Nat.from_u64(1) }
  if high == low + 1 { return Nat.from_u64(u64(low)) }
  middle = low + (high - low) / 2

  // allow(may-not-terminate): each call halves the range.
  product(low, middle).mul(product(middle, high))
}

fn factorial(n: Int) -> Nat { product(1, n + 1) }

// With every m zero, Dixon's identity gives the sum of j + 1 terms in closed form.
fn check_long_three_j(j: Int) {
  square = wigner.three_j([whole(j); 3], [whole(0); 3]).exact().squared()
  over = factorial(j).pow(3).mul(factorial(3 * j / 2).pow(2))
  under = factorial(3 * j + 1).mul(factorial(j / 2).pow(6))
  check(
    "a 3j symbol with every j {j}",
    square.numerator.magnitude.mul(under) == square.denominator.mul(over),
  )
}

// The expected doubles were worked out with Python's integers.
fn check_long_six_j(j: Int, expected: F64) {
  symbol = wigner.six_j([whole(j); 3], [whole(j); 3])
  check(
    "a 6j symbol with every j {j}",
    symbol.to_float() == expected and symbol.exact().to_float() == expected,
  )
}

// (j j 1; m -m 0) is (-1)^(j - m) m / sqrt(j (j + 1) (2j + 1)).
fn check_largest_spin() {
  twice = (1 << 31) - 1
  value =
    wigner.three_j([half(twice), half(twice), whole(1)], [half(1), half(-1), whole(0)]).exact()
  inverse = Fraction.whole(twice).mul(Fraction.whole((twice + 1) * (twice + 2)))
  check(
    "the largest spin",
    value.to_float() < 0.0 and value.squared().mul(inverse) == Fraction.whole(1),
  )

  weight = wigner.sqrt(twice).mul(wigner.sqrt(twice + 1)).mul(wigner.sqrt(twice + 2))
  check("a product with the largest spin", value.mul(weight) == wigner.sqrt(1).negated())
}

// The roots of 1 to n multiply to the root of n!, which is far too large for a double.
fn check_many_roots(n: Int) {
  var root = wigner.sqrt(1)
  for factor in 1..=n { root = root.mul(wigner.sqrt(factor)) }
  check(
    "the product of {n} roots",
    "{root.mul(root)}" == "{factorial(n)}" and root.to_float() == F64.infinity(),
  )
}

fn check_table(max_spin: Int) {
  floats = FloatTable(:six_j, whole(max_spin))
  values = wigner.ExactTable(:six_j, whole(max_spin))
  var rng = random.new(1), compared = 0, agreed = 0
  for _ in 0..6_000_000 {
    j = List.filled_by(6, _ => half(rng.below(2 * max_spin + 1)))
    symbol = wigner.six_j([j[0], j[1], j[2]], [j[3], j[4], j[5]])
    if symbol.broken_rule() is not none { continue }
    value = symbol.exact()
    compared += 1
    agreed += Int(values.get(symbol) == value and floats.get(symbol) == value.to_float())
  }

  check(
    "{compared} symbols from tables of {floats.size()}",
    compared > 100_000 and agreed == compared,
  )
}

// This has only one term, but its value has about as many digits as the spin is large.
fn stretched(j: Int) -> Symbol {
  wigner.three_j([whole(j), whole(j), whole(2 * j)], [whole(0); 3])
}

// With 16 times the spin, work that grows as the square takes 256 times as long, and work that
// grows as long multiplication does about 30 times.
fn check_growth(what: Str, seconds_at: fn(Int) -> F64) {
  is_gentle = within_three_tries(() => seconds_at(800_000) < 100.0 * seconds_at(50_000))
  check("the time for {what} grows far more slowly than the square of the spin", is_gentle)
}

fn check_value_time(what: Str, work: fn(Value) -> Bool) {
  check_growth(what, j => {
    value = stretched(j).exact()
    seconds_for(() => work(value))
  })
}

// The two fractions share some of their factors, and each has some of its own.
fn check_fraction_time(what: Str, work: fn(Fraction, Fraction) -> Fraction) {
  check_growth(what, j => {
    (:nonzero(a), :nonzero(b)) =
      (stretched(j).exact(), stretched(j + j / 3).exact()) else panic("a single term isn't zero")
    seconds_for(() => not work(a.fraction, b.fraction).numerator.is_zero())
  })
}

// So do the two values, under their roots as well.
fn check_product_time() {
  check_growth("a product of values", j => {
    (a, b) = (stretched(j).exact(), stretched(j + j / 3).exact())
    seconds_for(() => not a.mul(b).is_zero())
  })
}

// These are the calls that multiply or divide long numbers, on a 3j symbol or its value.
fn check_times() {
  check_growth("a symbol's double", j => seconds_for(() => stretched(j).to_float() > 0.0))
  check_growth("exact()", j => seconds_for(() => not stretched(j).exact().is_zero()))
  check_value_time("a value's double", value => value.to_float() > 0.0)
  check_value_time("printing", value => "{value}".size > 1)
  check_fraction_time("making a fraction", (a, b) => Fraction(a.numerator, b.numerator.magnitude))
  check_fraction_time("add", (a, b) => a.add(b))
  check_fraction_time("mul", (a, b) => a.mul(b))
  check_product_time()
  check_value_time("squared()", value => not value.squared().numerator.is_zero())
}

fn main() {
  check_long_three_j(20_000)
  check_long_six_j(10_000, 2.7703136404705368e-8)
  check_long_six_j(70_000, -2.4864006202707202e-8)
  check_many_roots(20_000)
  check_table(16)
  check_largest_spin()
  check_times()
}
