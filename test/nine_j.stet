// Runs large 9j symbols and tables through the built package, and times those that have a limit.

import wigner { ExactTable, FloatTable, Spin, Symbol, half, whole }
import ./harness { check, seconds_for }

fn all_equal(j: Int) -> Symbol { wigner.nine_j([whole(j); 3], [whole(j); 3], [whole(j); 3]) }

// The double for spin 1,000 was worked out with Python's fractions.
fn check_long_sums() {
  expected = 1.2783353005450656e-7
  check(
    "the double with every spin 200",
    seconds_for(() => all_equal(200).to_float() == expected) < 1.0,
  )
  check(
    "the exact value with every spin 200",
    seconds_for(() => all_equal(200).exact().to_float() == expected) < 1.0,
  )
  check("the double with every spin 1,000", all_equal(1000).to_float() == 1.7498513855961559e-9)
}

// As it's given, the sum has 20,001 terms, which would take hours. Another arrangement has one.
fn check_short_sum() {
  j = whole(10_000)
  nine = wigner.nine_j([j, j, j], [j, whole(0), j], [j, j, j])
  six = wigner.six_j([j; 3], [j; 3]).exact().squared()
  weight = wigner.Fraction.whole(20_001 * 20_001)
  check(
    "a 9j symbol with a zero",
    seconds_for(() => nine.exact().squared().mul(weight) == six) < 10.0,
  )
}

// Returns the triads that total at most 3 * max_spin.
fn triads(max_spin: Int) -> List<[Spin; 3]> {
  var all = List<[Spin; 3]>()
  for a in 0..=3 * max_spin {
    for b in 0..=3 * max_spin {
      for c in half(a).couplings(half(b)) {
        if a + b + c.twice <= 6 * max_spin { all.push([half(a), half(b), c]) }
      }
    }
  }

  all
}

// Tries every allowed symbol whose rows fit, and evaluates one in 16 of those that are held.
fn check_table(max_spin: Int, size: Int) {
  (floats, values) = (FloatTable(:nine_j, whole(max_spin)), ExactTable(:nine_j, whole(max_spin)))
  rows = triads(max_spin)
  var held = 0, is_right = floats.size() == size and values.size() == size
  for top in rows {
    for middle in rows {
      for bottom in rows {
        symbol = wigner.nine_j(top, middle, bottom)
        if symbol.broken_rule() is not none { continue }
        fits = [0, 1, 2].all(i => top[i].twice + middle[i].twice + bottom[i].twice <= 6 * max_spin)
        float = floats.get(symbol)
        held += Int(fits)
        is_right = is_right and (float is not none) == fits
        if fits and held % 16 == 0 {
          value = symbol.exact()
          is_right =
            is_right and values.get(symbol) == value and float?.bits() == value.to_float().bits()
        }
      }
    }
  }

  check("{held} symbols from tables of {size}", is_right and held > 60 * size)
}

fn is_refused(max_spin: Spin) -> Bool {
  _ = FloatTable(:nine_j, max_spin) catch wigner.TooLarge { .. } { return true }
  false
}

// Spin 10 is the first that's over the default limit, and those just above it are the slowest.
fn check_refusals() {
  for twice in [20, 21, 26, 32, 33, 2000] {
    check(
      "refusing a table of spin {half(twice)}",
      seconds_for(() => is_refused(half(twice))) < 10.0,
    )
  }
}

fn main() {
  check_long_sums()
  check_short_sum()
  check_table(4, 86_750)
  check_refusals()
}
