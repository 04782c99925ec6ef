// Pulls out of a series the factors that all its terms share, without working out any factorial.
//
// A prime p divides x! once for each multiple of p up to x, once more for each multiple of p^2, and
// so on. So each power q of a prime adds some quotients by q to a term, and subtracts others. A
// term has as many factorials that grow with k above the line, or shrink below it, as grow below
// it. So that count repeats every q terms, and its least value is found from a few remainders. The
// sum of those least values over the powers of p is shared by every term.

import ./primes
import ./series { Series }
import ./words { Factors }

// The value is (numerator / denominator) * sqrt(radicand) times a sum of whole terms, which starts
// with `first_term`. The fraction is in lowest terms, and no square divides the radicand.
pub data Factored {
  first_term: Factors = Factors {},
  numerator: Factors = Factors {},
  denominator: Factors = Factors {},
  radicand: Factors = Factors {},
}

pub fn factor(series: Series) -> Factored {
  var factored = Factored {}
  end = series.largest() + 1
  var start = min(end, primes.segment_size)
  factored.add_primes(series, primes.small.below(start))
  while start < end {
    next = min(start + primes.segment_size, end)
    factored.add_primes(series, primes.small.sieve(start, next))
    start = next
  }

  factored
}

// Several primes are counted side by side. All these doubles hold whole numbers, exactly.
const lanes = 4

type Row = [F64; lanes]

simd fn Factored.add_primes(edit self, series: Series, batch: [u32]) {
  largest = F64(series.largest())
  for start in 0..batch.size by lanes {
    block = batch[start..min(start + lanes, batch.size)]

    // Lanes beyond the block keep a number that's too large to count.
    var bases = [largest + 1.0; lanes]
    for lane, prime in block { bases[lane] = F64(prime) }

    var powers = copy bases, in_first_term = [0.0; lanes], in_square = [0.0; lanes]
    while powers[0] <= largest {
      count_multiples(series, powers, edit in_first_term, edit in_square)
      for lane in 0..lanes { powers[lane] *= bases[lane] }
    }

    for lane, prime in block {
      @add_prime(prime, whole(in_first_term[lane]), whole(in_square[lane]))
    }
  }
}

// Adds what these prime powers give to two exponents: the one in the first term once the shared
// factors are out, and the one in the square of the shared factors times the root.
inline fn count_multiples(
  series: Series,
  powers: Row,
  edit in_first_term: Row,
  edit in_square: Row,
) {
  (steps, top) = (F64(series.steps), F64(series.top))
  var inverses = [0.0; lanes]
  for lane in 0..lanes { inverses[lane] = 1.0 / powers[lane] }

  for i in 0..series.root_over.size {
    x = F64(series.root_over[i])
    for lane in 0..lanes { in_square[lane] += quotient(x, inverses[lane]) }
  }

  for i in 0..series.root_under.size {
    x = F64(series.root_under[i])
    for lane in 0..lanes { in_square[lane] -= quotient(x, inverses[lane]) }
  }

  // Find the count for the first term, and the first k at which each factorial changes it.
  var first = [0.0; lanes], gains = [[0.0; lanes]; 4], losses = [[0.0; lanes]; 3]
  for lane in 0..lanes {
    count = quotient(top, inverses[lane])
    first[lane] = count
    gains[3][lane] = (count + 1.0) * powers[lane] - top
  }

  gaps = [0, series.falling[0], series.falling[1]]
  for i in 0..3 {
    (rising, falling) = (F64(series.rising[i]), steps + F64(gaps[i]))
    for lane in 0..lanes {
      rising_count = quotient(rising, inverses[lane])
      falling_count = quotient(falling, inverses[lane])
      first[lane] -= rising_count + falling_count
      losses[i][lane] = (rising_count + 1.0) * powers[lane] - rising
      gains[i][lane] = falling - falling_count * powers[lane] + 1.0
    }
  }

  // The count is least at the first term, or just after a loss. The loss from k! comes as the
  // period ends, where the count is back at its start.
  var deepest = [0.0; lanes]
  for i in 0..3 {
    for lane in 0..lanes {
      k = losses[i][lane]
      depth = has_passed(losses[0][lane], k)
        + has_passed(losses[1][lane], k)
        + has_passed(losses[2][lane], k)
        - has_passed(gains[0][lane], k)
        - has_passed(gains[1][lane], k)
        - has_passed(gains[2][lane], k)
        - has_passed(gains[3][lane], k)
      deepest[lane] = if (k <= steps) & (depth > deepest[lane]) { depth } else { deepest[lane] }
    }
  }

  for lane in 0..lanes {
    in_first_term[lane] += deepest[lane]
    in_square[lane] += 2.0 * (first[lane] - deepest[lane])
  }
}

// Returns x / q rounded down, given 1 / q. The half keeps the true product at least 1 / 2q from a
// whole number, and for an x below 2^32 the rounding errors are a million times less than that.
inline fn quotient(x: F64, inverse: F64) -> F64 { ((x + 0.5) * inverse).floor() }

inline fn has_passed(change: F64, k: F64) -> F64 {
  if change <= k { 1.0 } else { 0.0 }
}

inline fn whole(exponent: F64) -> Int { exponent.to_int() else panic("an exponent is small") }

inline fn Factored.add_prime(edit self, prime: u32, in_first_term: Int, in_square: Int) {
  for _ in 0..in_first_term { @first_term.push(prime) }
  if in_square.floor_mod(2) == 1 { @radicand.push(prime) }

  exponent = in_square.floor_div(2)
  for _ in 0..exponent { @numerator.push(prime) }
  for _ in exponent..0 { @denominator.push(prime) }
}
