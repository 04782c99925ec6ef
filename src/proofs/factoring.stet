// Why the factors that are pulled out leave every term whole, and the value unchanged.

part of factoring

// Term k is the first term times the factorials of `gained` over those of `lost`.
spec fn gained(series: Series, k: Int) -> [Int] { [series.top + k] + series.below(0) }
spec fn lost(series: Series, k: Int) -> [Int] { [series.top] + series.below(k) }

// The square of the first term times the root is the factorials of one list over those of the
// other.
spec fn square_over(series: Series) -> [Int] { [series.top] + ([series.top] + series.root_over) }

spec fn square_under(series: Series) -> [Int] {
  series.below(0) + (series.below(0) + series.root_under)
}

proof fn terms_are_bounded(series: Series, k: Int, end: Int) {
  require series.is_bounded(), 0 <= k <= series.steps, end > series.largest()

  claim are_below(gained(series, k), end) and are_below(lost(series, k), end)
}

proof fn square_is_bounded(series: Series, end: Int) {
  require series.is_bounded(), end > series.largest()

  claim are_below(square_over(series), end) and are_below(square_under(series), end)
}

// One power of a prime.

spec fn passed(change: Int, k: Int) -> Int {
  if change <= k { 1 } else { 0 }
}

// How many fewer multiples of q term k has than the first, for a k below q.
spec fn dip(series: Series, q: Int, k: Int) -> Int {
  opaque

  require q > 0

  (n, r, f) = (series.steps, series.rising, series.falling)
  passed(q - r[0] % q, k)
    + passed(q - r[1] % q, k)
    + passed(q - r[2] % q, k)
    - passed(q - series.top % q, k)
    - passed(n % q + 1, k)
    - passed((n + f[0]) % q + 1, k)
    - passed((n + f[1]) % q + 1, k)
}

proof fn deepest_is_at_a_loss(series: Series, q: Int, k: Int, deepest: Int) {
  spec (a, b, c) = (q - series.rising[0] % q, q - series.rising[1] % q, q - series.rising[2] % q)

  require q > 0, 0 <= k <= series.steps, deepest >= 0
  require a > series.steps or dip(series, q, a) <= deepest
  require b > series.steps or dip(series, q, b) <= deepest
  require c > series.steps or dip(series, q, c) <= deepest

  claim dip(series, q, k) <= deepest
}

proof fn rising_quotient(x: Int, k: Int, q: Int) {
  require x >= 0, k >= 0, q > 0

  claim (x + k) / q == x / q + k / q + passed(q - x % q, k % q)
}

proof fn falling_quotient(x: Int, k: Int, q: Int) {
  require x >= k >= 0, q > 0

  claim (x - k) / q == x / q - k / q - passed(x % q + 1, k % q)
}

proof fn count_repeats(series: Series, k: Int, q: Int) {
  spec (n, r, f) = (series.steps, series.rising, series.falling)

  require q > 0, 0 <= k <= n

  claim multiples(lost(series, k), q) - multiples(gained(series, k), q) == dip(series, q, k % q)

  rising_quotient(series.top, k, q)
  rising_quotient(r[0], k, q)
  rising_quotient(r[1], k, q)
  rising_quotient(r[2], k, q)
  falling_quotient(n, k, q)
  falling_quotient(n + f[0], k, q)
  falling_quotient(n + f[1], k, q)
}

// Says that this is the sum of the first `count` numbers' quotients by q.
spec fn is_sum(numbers: [Int], count: Int, q: Int, sum: Int) -> Bool {
  q > 0
    and 0 <= count <= numbers.size
    and sum == multiples(numbers[..count], q)
    and 0 <= sum <= count * (1 << 32)
}

proof fn one_more_quotient(numbers: [Int], i: Int, q: Int) {
  require 0 <= i < numbers.size, q > 0

  claim multiples(numbers[..i + 1], q) == multiples(numbers[..i], q) + numbers[i] / q
}

// Says that these counts of the multiples of q keep every term whole, and the value as it was.
spec fn are_counts(series: Series, q: Int, first: Int, square: Int) -> Bool {
  q > 0
    and 0 <= first <= 3
    and -(1 << 40) <= square <= 1 << 40
    and (every k in 0..series.steps + 1 {
      first + multiples(gained(series, k), q) >= multiples(lost(series, k), q)
    })
    and square + 2 * first == multiples(square_over(series), q) - multiples(square_under(series), q)
}

proof fn counts_add_up(series: Series, q: Int, below: [Int], first: Int, square: Int) {
  require q > 0, 0 <= first <= 3, -(1 << 40) <= square <= 1 << 40, series.below(0) == [0] + below
  require every k in 0..min(series.steps + 1, q) { dip(series, q, k) <= first }
  require square
    == 2 * (series.top / q - multiples(below, q) - first)
      + multiples(series.root_over, q)
      - multiples(series.root_under, q)

  claim are_counts(series, q, first, square)

  prove every k in 0..series.steps + 1 {
    first + multiples(gained(series, k), q) >= multiples(lost(series, k), q)
  } by {
    count_repeats(series, k, q)
  }
}

// All the powers of a prime.

// What the powers of p from q on add to the exponent of p in term k, compared with the first.
spec fn in_term(series: Series, k: Int, p: Int, q: Int) -> Int {
  opaque

  exponent(gained(series, k), p, q) - exponent(lost(series, k), p, q)
}

spec fn in_whole_square(series: Series, p: Int, q: Int) -> Int {
  opaque

  exponent(square_over(series), p, q) - exponent(square_under(series), p, q)
}

// Says that these exponents of p keep every term whole, and the value as it was.
spec fn are_exponents(series: Series, p: Int, first: Int, square: Int) -> Bool {
  opaque

  claim if result { is_small(first) and is_small(square) }

  is_small(first)
    and is_small(square)
    and first >= 0
    and (every k in 0..series.steps + 1 { first + in_term(series, k, p, p) >= 0 })
    and square + 2 * first == in_whole_square(series, p, p)
}

// Says the same of the powers below q, of which there have been this many.
spec fn has_counted(series: Series, p: Int, q: Int, rounds: Int, first: Int, square: Int) -> Bool {
  is_divisor(q)
    and 0 <= first <= 3 * rounds
    and -rounds * (1 << 40) <= square <= rounds * (1 << 40)
    and has_counted_up_to(series, p, q, first, square)
}

spec fn has_counted_up_to(series: Series, p: Int, q: Int, first: Int, square: Int) -> Bool {
  opaque

  (every k in 0..series.steps + 1 { first + in_term(series, k, p, p) >= in_term(series, k, p, q) })
    and square + 2 * first == in_whole_square(series, p, p) - in_whole_square(series, p, q)
}

spec fn next_power(q: Int, p: Int, end: Int) -> Int { min(q * p, end) }

proof fn powers_keep_their_order(q: Int, p: Int, larger_q: Int, larger_p: Int, end: Int) {
  require 0 <= q <= larger_q, 0 <= p <= larger_p

  claim next_power(q, p, end) <= next_power(larger_q, larger_p, end)
}

proof fn power_is_counted(numbers: [Int], p: Int, q: Int, end: Int) {
  require p >= 2, q >= 1, are_below(numbers, end)

  claim exponent(numbers, p, q)
    == multiples(numbers, q) + exponent(numbers, p, next_power(q, p, end))
}

proof fn one_more_round(
  series: Series,
  p: Int,
  q: Int,
  rounds: Int,
  first: Int,
  square: Int,
  more_first: Int,
  more_square: Int,
) {
  spec end = series.largest() + 1
  spec next = next_power(q, p, end)

  require series.is_bounded(), p >= 2, has_counted(series, p, q, rounds, first, square)
  require are_counts(series, q, more_first, more_square)

  claim has_counted(series, p, next, rounds + 1, first + more_first, square + more_square)

  prove every k in 0..series.steps + 1 {
    more_first + in_term(series, k, p, q) >= in_term(series, k, p, next)
  } by {
    terms_are_bounded(series, k, end)
    power_is_counted(gained(series, k), p, q, end)
  }

  square_is_bounded(series, end)
}

proof fn all_counted(series: Series, p: Int, q: Int, rounds: Int, first: Int, square: Int) {
  require series.is_bounded(),
    q > series.largest(),
    rounds <= 32,
    has_counted(series, p, q, rounds, first, square)

  claim are_exponents(series, p, first, square)

  prove every k in 0..series.steps + 1 { in_term(series, k, p, q) == 0 } by {
    factorial.no_more_powers(gained(series, k), p, q)
  }

  square_is_bounded(series, q)
}

// All the primes.

spec fn are_rising(list: [u32]) -> Bool {
  every k in 0..list.size {
    every i in 0..k + 1 { 2 <= list[i] <= list[k] }
  }
}

spec fn Factored.has_gained(self, before: Factored, p: Int, first: Int, square: Int) -> Bool {
  @first_term.value() == before.first_term.value() * p.power(first)
    and @radicand.value()
      == before.radicand.value() * (if square.floor_mod(2) == 1 { p } else { 1 })
    and @numerator.value() == before.numerator.value() * p.power(square.floor_div(2))
    and @denominator.value() == before.denominator.value() * p.power(-square.floor_div(2))
}

spec fn is_whole_in(series: Series, first: Int, k: Int, done: [Int]) -> Bool {
  opaque

  first * share(gained(series, k), done) % share(lost(series, k), done) == 0
}

// Says that the factoring is right as far as these primes go.
spec fn Factored.accounts_for(self, series: Series, done: [Int]) -> Bool {
  opaque

  (first, under) = (@first_term.value(), @denominator.value())
  @is_positive()
    and (every k in 0..series.steps + 1 { is_whole_in(series, first, k, done) })
    and @square() * share(square_under(series), done)
      == under * under * share(square_over(series), done)
}

proof fn one_more_prime(
  before: Factored,
  after: Factored,
  series: Series,
  done: [Int],
  p: Int,
  first: Int,
  square: Int,
) {
  require p >= 2, before.accounts_for(series, done), are_exponents(series, p, first, square)
  require after.has_gained(before, p, first, square)

  claim after.accounts_for(series, done + [p])

  prove every k in 0..series.steps + 1 {
    is_whole_in(series, after.first_term.value(), k, done + [p])
  } by {
    stays_whole(series, before.first_term.value(), k, done, p, first)
  }

  half = square.floor_div(2)
  (added, taken) = (2 * (first + max(half, 0)) + square.floor_mod(2), 2 * max(-half, 0))
  square_gains(before, after, p, first, square)
  stays_equal(
    before.square(),
    before.denominator.value() * before.denominator.value(),
    square_under(series),
    square_over(series),
    done,
    p,
    added,
    taken,
  )
  prove after.is_positive()
}

proof fn square_gains(before: Factored, after: Factored, p: Int, first: Int, square: Int) {
  spec (up, down) = (max(square.floor_div(2), 0), max(-square.floor_div(2), 0))
  spec (was, is_now) = (before.denominator.value(), after.denominator.value())

  require p >= 2, first >= 0, after.has_gained(before, p, first, square)

  claim after.square() == before.square() * p.power(2 * (first + up) + square.floor_mod(2))
  claim is_now * is_now == was * was * p.power(2 * down)

  prove after.numerator.value() == before.numerator.value() * p.power(up)
  prove is_now == was * p.power(down)
  prove after.radicand.value() == before.radicand.value() * p.power(square.floor_mod(2))
  (outside, new_outside) = (
    before.first_term.value() * before.numerator.value(),
    after.first_term.value() * after.numerator.value(),
  )
  powers_multiply(p, was, is_now, down, was, is_now, down)
  powers_multiply(
    p,
    before.first_term.value(),
    after.first_term.value(),
    first,
    before.numerator.value(),
    after.numerator.value(),
    up,
  )
  powers_multiply(p, outside, new_outside, first + up, outside, new_outside, first + up)
  powers_multiply(
    p,
    outside * outside,
    new_outside * new_outside,
    2 * (first + up),
    before.radicand.value(),
    after.radicand.value(),
    square.floor_mod(2),
  )
}

proof fn powers_multiply(p: Int, a: Int, new_a: Int, i: Int, b: Int, new_b: Int, j: Int) {
  require i >= 0, j >= 0, new_a == a * p.power(i), new_b == b * p.power(j)

  claim new_a * new_b == a * b * p.power(i + j)

  power_of_sum(p, i, j)
}

proof fn stays_equal(a: Int, b: Int, xs: [Int], ys: [Int], done: [Int], p: Int, i: Int, j: Int) {
  require p >= 2, i >= 0, j >= 0, a * share(xs, done) == b * share(ys, done)
  require i + exponent(xs, p, p) == j + exponent(ys, p, p)

  claim a * p.power(i) * share(xs, done + [p]) == b * p.power(j) * share(ys, done + [p])

  factorial.one_more_prime(xs, done, p)
  factorial.one_more_prime(ys, done, p)
  power_of_sum(p, i, exponent(xs, p, p))
  power_of_sum(p, j, exponent(ys, p, p))
  prove a * p.power(i) * share(xs, done + [p])
    == a * share(xs, done) * p.power(i + exponent(xs, p, p))
  prove b * p.power(j) * share(ys, done + [p])
    == b * share(ys, done) * p.power(j + exponent(ys, p, p))
}

proof fn stays_whole(series: Series, first: Int, k: Int, done: [Int], p: Int, count: Int) {
  require p >= 2,
    count >= 0,
    count + in_term(series, k, p, p) >= 0,
    is_whole_in(series, first, k, done)

  claim is_whole_in(series, first * p.power(count), k, done + [p])

  (xs, ys, left) = (gained(series, k), lost(series, k), count + in_term(series, k, p, p))
  term = first * share(xs, done) / share(ys, done)
  stays_equal(first, term, xs, ys, done, p, count, left)
}

proof fn all_pulled_out(factored: Factored, series: Series, end: Int) {
  spec first = factored.first_term.value()

  require series.is_bounded(),
    end > series.largest(),
    factored.accounts_for(series, primes.between(0, end))

  claim factored.is_positive() and series.has_whole_terms(first) and factored.keeps_value_of(series)

  prove every k in 0..series.steps + 1 { series.has_term(first, k, series.term(first, k)) } by {
    term_is_whole(series, first, k, end)
  }

  square_is_bounded(series, end)
  factorial.legendre(square_over(series), end)
  square_as_factorials(series)
}

proof fn square_as_factorials(series: Series) {
  claim factorials(square_over(series))
    == series.over(0) * series.over(0) * factorials(series.root_over)
  claim factorials(square_under(series))
    == series.under(0) * series.under(0) * factorials(series.root_under)

  unfold series.under(0)
}

proof fn term_is_whole(series: Series, first: Int, k: Int, end: Int) {
  require series.is_bounded(), end > series.largest(), 0 <= k <= series.steps
  require is_whole_in(series, first, k, primes.between(0, end))

  claim series.has_term(first, k, series.term(first, k))

  factorial.legendre(gained(series, k), end)
  factorial.legendre(lost(series, k), end)
}
