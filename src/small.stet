// A short cut to the double of a small symbol, with no primes and no allocation.
//
// The factorials of a term pair off into four binomial coefficients, and what's left over is the
// same for every term. The sum of the binomials' products is exact, in two words.

import u128
import ./pair { Pair }
import ./series { Series }
import ./shape { Count }

// The short cut takes a series whose factorials are all of numbers below this. The first three
// binomials then come from rows that add up to under 63, so their products total less than 2^63.
const size = 64

const binomials: [[Int; size]; size] = pascals_triangle()

// The powers 1, -1, 1/2 and -1/2 of each factorial.
const factorials: [Pair; size] = factorial_table(x => x)
const inverses: [Pair; size] = factorial_table(x => Pair { high: 1.0 }.div(x))
const roots: [Pair; size] = factorial_table(x => x.sqrt())
const inverse_roots: [Pair; size] = factorial_table(x => Pair { high: 1.0 }.div(x.sqrt()))

// Returns the nearest double to the series' value. Returns none if the series is too large, or if
// the value is too near the midpoint between two doubles.
pub simd fn to_float(series: Series) -> F64? {
  if series.largest() >= size { return none }

  (n, top, rising) = (series.steps, series.top, series.rising)
  (second, third) = (n + rising[1] + series.falling[0], n + rising[2] + series.falling[1])
  var sum: i128 = 0
  for k in reverse 0..=n {
    three = binomials[n][k] * binomials[second][rising[1] + k] * binomials[third][rising[2] + k]
    sum = i128(three) * binomials[top + k][rising[0] + k] - sum
  }

  if sum == 0 { return 0.0 }

  shared = product(inverses, [n, second, third]).mul_loosely(factorials[top - rising[0]])
  root = product(roots, series.root_over).mul_loosely(product(inverse_roots, series.root_under))
  magnitude = u128.wrap(sum.abs())
  (digits, _) = pair.leading([magnitude.low, magnitude.high])
  rounded = try digits.mul(shared.mul_loosely(root)).rounded()
  if sum < 0 { -rounded } else { rounded }
}

inline fn product<n>(table: [Pair; size], places: [Count; n]) -> Pair {
  require n > 0

  var total = table[places[0]]
  for i in 1..n { total = total.mul_loosely(table[places[i]]) }
  total
}

fn pascals_triangle() -> [[Int; size]; size] {
  var rows = [[0; size]; size]
  for n in 0..size {
    rows[n][0] = 1
    for k in 1..=n { rows[n][k] = rows[n - 1][k - 1] + rows[n - 1][k] }
  }

  rows
}

fn factorial_table(convert: fn(Pair) -> Pair) -> [Pair; size] {
  var entries = [Pair { high: 1.0 }; size], factorial = Pair { high: 1.0 }
  for n in 2..size {
    factorial = factorial.mul(Pair.of(u64(n)))
    entries[n] = convert(factorial)
  }

  entries
}
