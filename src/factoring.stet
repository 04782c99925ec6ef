// Pulls out of a series the factors that all its terms share, without working out any factorial.
//
// A prime p divides x! once for each multiple of p up to x, once more for each multiple of p^2, and
// so on. So each power q of a prime adds some quotients by q to a term, and subtracts others. A
// term has as many factorials that grow with k above the line, or shrink below it, as grow below
// it. So that count repeats every q terms, and its least value is found from a few remainders. The
// sum of those least values over the powers of p is shared by every term.

part proofs/factoring

import ./factorial { are_below, exponent, factorials, multiples, share }
import ./primes
import ./series { Series }
import ./shape { Count }
import ./whole { Whole, is_divisor, is_small }
import ./words { Factors }

// The value is (numerator / denominator) * sqrt(radicand) times a sum of whole terms, which starts
// with `first_term`. The fraction is in lowest terms, and no square divides the radicand.
pub data Factored {
  first_term: Factors = Factors {},
  numerator: Factors = Factors {},
  denominator: Factors = Factors {},
  radicand: Factors = Factors {},
}

pub fn factor(series: Series) -> Factored {
  proved require series.is_bounded()

  claim result.is_positive()
  claim series.has_whole_terms(result.first_term.value())
  claim result.keeps_value_of(series)

  var factored = Factored {}
  end = series.largest() + 1
  var start = min(end, primes.segment_size)
  proof primes.are_in_order(0, start)
  factored.add_primes(series, primes.small.below(start), proof_only([]))
  while start < end {
    // The factoring is right as far as the primes below `start` go.
    invariant factored.accounts_for(series, primes.between(0, start))
    decreases end - start

    next = min(start + primes.segment_size, end)
    proof primes.are_in_order(start, next)
    proof primes.joins(0, start, next)
    factored.add_primes(
      series,
      primes.small.sieve(start, next),
      proof_only(primes.between(0, start)),
    )
    start = next
  }

  proof all_pulled_out(factored, series, end)
  factored
}

pub spec fn Factored.is_positive(self) -> Bool {
  @first_term.value() > 0
    and @numerator.value() > 0
    and @denominator.value() > 0
    and @radicand.value() > 0
}

// Says that what's pulled out, times what's left of the first term, is that term times the root.
// Both sides are squared, and cleared of fractions.
pub spec fn Factored.keeps_value_of(self, series: Series) -> Bool {
  @square() * (series.under(0) * series.under(0) * factorials(series.root_under))
    == @denominator.value() * @denominator.value()
      * (series.over(0) * series.over(0) * factorials(series.root_over))
}

// The square of first_term * numerator * sqrt(radicand).
pub spec fn Factored.square(self) -> Int {
  outside = @first_term.value() * @numerator.value()
  outside * outside * @radicand.value()
}

// Several primes are counted side by side.
const lanes = 4

type Row = [Whole; lanes]

// Adds the primes that come after those that are `done`.
simd fn Factored.add_primes(edit self, series: Series, batch: [u32], done: ProofOnly<[Int]>) {
  proved require series.is_bounded(), are_rising(batch), @accounts_for(series, done)

  claim @accounts_for(series, done + batch)

  var start: Size = 0
  while start < batch.size {
    decreases batch.size - start

    block = batch[start..min(start + lanes, batch.size)]

    // Lanes beyond the block repeat its first prime.
    var bases = [Whole.from_int(block[0]); lanes]
    for lane, prime in block { bases[lane] = Whole.from_int(prime) }

    (in_first_term, in_square) = count_exponents(series, bases)
    for lane, prime in block {
      spec before = self
      @add_prime(prime, in_first_term[lane].to_int(), in_square[lane].to_int())
      proof one_more_prime(
        before,
        self,
        series,
        done + batch[..start + lane],
        prime,
        in_first_term[lane].value(),
        in_square[lane].value(),
      )
    }

    start += block.size
  }
}

// Returns two exponents of each prime: the one in the first term once the shared factors are out,
// and the one in the square of the shared factors times the root.
inline fn count_exponents(series: Series, bases: Row) -> (Row, Row) {
  proved require series.is_bounded()
  proved require every lane in 0..lanes { 2 <= bases[0].value() <= bases[lane].value() < 1 << 32 }

  claim every lane in 0..lanes {
    are_exponents(series, bases[lane].value(), result.0[lane].value(), result.1[lane].value())
  }

  end = Whole.from_int(series.largest() + 1)
  var powers = copy bases
  var in_first_term = [Whole.from_int(0); lanes]
  var in_square = [Whole.from_int(0); lanes]
  spec var rounds: Int = 0

  while powers[0].is_below(end) {
    invariant 0 <= rounds <= 32
      and (powers[0].value() >= 1 << rounds or powers[0].value() >= end.value())
    invariant every lane in 0..lanes { powers[0].value() <= powers[lane].value() }

    decreases 32 - rounds

    spec earlier = powers
    (firsts, squares) = count_multiples(series, powers)
    for lane in 0..lanes {
      invariant every i in 0..lanes {
        powers[i].value()
          == if i < lane {
            next_power(earlier[i].value(), bases[i].value(), end.value())
          } else {
            earlier[i].value()
          }
      }

      invariant every i in 0..lanes {
        has_counted(
          series,
          bases[i].value(),
          powers[i].value(),
          if i < lane { rounds + 1 } else { rounds },
          in_first_term[i].value(),
          in_square[i].value(),
        )
      }

      (first, square) = (firsts[lane], squares[lane])
      proof one_more_round(
        series,
        bases[lane].value(),
        powers[lane].value(),
        rounds,
        in_first_term[lane].value(),
        in_square[lane].value(),
        first.value(),
        square.value(),
      )
      in_first_term[lane] = in_first_term[lane].plus(first)
      in_square[lane] = in_square[lane].plus(square)
      powers[lane] = powers[lane].times_up_to(bases[lane], end)
    }

    prove every lane in 0..lanes { powers[0].value() <= powers[lane].value() } by {
      powers_keep_their_order(
        earlier[0].value(),
        bases[0].value(),
        earlier[lane].value(),
        bases[lane].value(),
        end.value(),
      )
    }

    spec rounds += 1
  }

  prove every lane in 0..lanes {
    are_exponents(series, bases[lane].value(), in_first_term[lane].value(), in_square[lane].value())
  } by {
    all_counted(
      series,
      bases[lane].value(),
      powers[lane].value(),
      rounds,
      in_first_term[lane].value(),
      in_square[lane].value(),
    )
  }

  (in_first_term, in_square)
}

// Returns what one power of each prime adds to those two exponents.
inline fn count_multiples(series: Series, powers: Row) -> (Row, Row) {
  proved require series.is_bounded(), every power in powers { is_divisor(power.value()) }

  claim every lane in 0..lanes {
    are_counts(series, powers[lane].value(), result.0[lane].value(), result.1[lane].value())
  }

  (n, r, f) = (series.steps, series.rising, series.falling)
  below: [Count; 6] = [r[0], r[1], r[2], n, n + f[0], n + f[1]]
  in_below = sum_quotients(below, powers)
  in_root_over = sum_quotients(series.root_over, powers)
  in_root_under = sum_quotients(series.root_under, powers)

  var in_first_term = [Whole.from_int(0); lanes], in_square = [Whole.from_int(0); lanes]
  for lane in 0..lanes {
    deepest = deepest_dip(series, powers[lane])
    shared = powers[lane].quotient_of(series.top).minus(in_below[lane]).minus(deepest)
    square = shared.plus(shared).plus(in_root_over[lane]).minus(in_root_under[lane])
    proof counts_add_up(series, powers[lane].value(), below, deepest.value(), square.value())
    (in_first_term[lane], in_square[lane]) = (deepest, square)
  }

  (in_first_term, in_square)
}

inline fn sum_quotients<n>(numbers: [Count; n], powers: Row) -> Row {
  proved require n <= 16, every power in powers { is_divisor(power.value()) }

  claim every lane in 0..lanes {
    is_sum(numbers, n, powers[lane].value(), result[lane].value())
  }

  var sums = [Whole.from_int(0); lanes]
  for i in 0..n {
    invariant every lane in 0..lanes {
      is_sum(numbers, i, powers[lane].value(), sums[lane].value())
    }

    for lane in 0..lanes {
      proof one_more_quotient(numbers, i, powers[lane].value())
      sums[lane] = sums[lane].plus(powers[lane].quotient_of(numbers[i]))
    }
  }

  sums
}

// Returns how far the count of the power's multiples ever falls below that in the first term.
inline fn deepest_dip(series: Series, power: Whole) -> Whole {
  proved require series.is_bounded(), is_divisor(power.value())

  claim 0 <= result.value() <= 3
  claim every k in 0..min(series.steps + 1, power.value()) {
    dip(series, power.value(), k) <= result.value()
  }

  // Find the first k at which each factorial changes the count.
  (n, r, f, one) = (series.steps, series.rising, series.falling, Whole.from_int(1))
  losses = [
    power.minus(power.remainder_of(r[0])),
    power.minus(power.remainder_of(r[1])),
    power.minus(power.remainder_of(r[2])),
  ]
  gains = [
    power.minus(power.remainder_of(series.top)),
    power.remainder_of(n).plus(one),
    power.remainder_of(n + f[0]).plus(one),
    power.remainder_of(n + f[1]).plus(one),
  ]

  // The count is least at the first term, or just after a loss. The loss from k! comes as the
  // period ends, where the count is back at its start.
  var deepest = Whole.from_int(0)
  for i in 0..3 {
    invariant 0 <= deepest.value() <= 3
    invariant every j in 0..i {
      losses[j].value() > n or dip(series, power.value(), losses[j].value()) <= deepest.value()
    }

    k = losses[i]
    lost = has_passed(losses[0], k).plus(has_passed(losses[1], k)).plus(has_passed(losses[2], k))
    gained = has_passed(gains[0], k)
      .plus(has_passed(gains[1], k))
      .plus(has_passed(gains[2], k))
      .plus(has_passed(gains[3], k))
    depth = lost.minus(gained)
    prove depth.value() == dip(series, power.value(), k.value())

    deepest = if k.is_below(Whole.from_int(n + 1)) & deepest.is_below(depth) {
      depth
    } else {
      deepest
    }
  }

  prove every k in 0..n + 1 { dip(series, power.value(), k) <= deepest.value() } by {
    deepest_is_at_a_loss(series, power.value(), k, deepest.value())
  }

  deepest
}

inline fn has_passed(change: Whole, k: Whole) -> Whole {
  proved require is_small(change.value()), is_small(k.value())

  claim result.value() == passed(change.value(), k.value())

  if k.is_below(change) { Whole.from_int(0) } else { Whole.from_int(1) }
}

inline fn Factored.add_prime(edit self, prime: u32, in_first_term: Int, in_square: Int) {
  claim @has_gained(old self, prime, in_first_term, in_square)

  push_power(edit @first_term, prime, in_first_term)
  if in_square.floor_mod(2) == 1 { @radicand.push(prime) }

  outside = in_square.floor_div(2)
  push_power(edit @numerator, prime, outside)
  push_power(edit @denominator, prime, -outside)
}

// This does nothing if the count is negative.
inline fn push_power(edit factors: Factors, prime: u32, count: Int) {
  claim factors.value() == (old factors).value() * Int(prime).power(count)

  for i in 0..count {
    invariant factors.value() == (old factors).value() * Int(prime).power(i)

    factors.push(prime)
  }
}
