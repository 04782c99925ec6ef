// Lemmas about primes and the sieve.

part of primes

pub proof fn is_at_least_two(p: Int) {
  require is_prime(p)

  claim p >= 2
}

pub proof fn has_a_factor(n: Int, divisor: Int) {
  require 2 <= divisor < n, n % divisor == 0

  claim not is_prime(n)
}

// The least divisor of n that's at least `from`.
spec fn factor_from(n: Int, from: Int) -> Int {
  require 2 <= from <= n
  decreases n - from

  claim from <= result <= n and n % result == 0
  claim every divisor in from..result { n % divisor != 0 }

  if n % from == 0 { from } else { factor_from(n, from + 1) }
}

pub spec fn least_factor(n: Int) -> Int {
  opaque

  if n < 2 { n } else { factor_from(n, 2) }
}

pub proof fn least_factor_is_prime(n: Int) {
  spec p = least_factor(n)

  require n >= 2

  claim 2 <= p <= n and n % p == 0 and is_prime(p)
  claim is_prime(n) or p * p <= n

  rest = n / p
  if p < n { prove n % rest == 0 }
}

pub proof fn divides_multiple(n: Int, divisor: Int, times: Int) {
  require divisor > 0, n % divisor == 0

  claim n * times % divisor == 0
}

pub proof fn joins(start: Int, middle: Int, end: Int) {
  require start <= middle <= end
  decreases end - middle

  claim between(start, end) == between(start, middle) + between(middle, end)

  if middle < end { joins(start, middle, end - 1) }
}

pub proof fn are_in_order(start: Int, end: Int) {
  spec list = between(start, end)

  decreases end - start

  claim every i in 0..list.size {
    start <= list[i] < end and list[i] >= 2 and is_prime(list[i])
  }

  claim every k in 0..list.size {
    every i in 0..k { list[i] < list[k] }
  }

  if start < end { are_in_order(start, end - 1) }
}

// A prime comes just after all those below it.
proof fn place_of_prime(p: Int, end: Int) {
  spec at = between(0, p).size

  require is_prime(p), 0 <= p < end

  claim at < between(0, end).size and between(0, end)[at] == p
}

proof fn odd_small_primes(list: [u32]) {
  require list == between(0, segment_size)

  claim list.size > 0 and list[0] == 2
  claim every i in 1..list.size { 2 < list[i] < segment_size and list[i] % 2 == 1 }

  place_of_prime(2, segment_size)
  are_in_order(0, segment_size)
}

// Says that one of the divisors in places 1..count divides n.
spec fn has_factor_in(n: Int, divisors: [u32], count: Int) -> Bool {
  require count <= divisors.size

  count > 1
    and ((divisors[count - 1] > 0 and n % divisors[count - 1] == 0)
      or has_factor_in(n, divisors, count - 1))
}

proof fn factor_is_found(n: Int, divisors: [u32], at: Int, count: Int) {
  require 1 <= at < count <= divisors.size, divisors[at] > 0, n % divisors[at] == 0
  decreases count

  claim has_factor_in(n, divisors, count)

  if at < count - 1 { factor_is_found(n, divisors, at, count - 1) }
}

proof fn found_factor_is_proper(n: Int, divisors: [u32], count: Int) {
  require count <= divisors.size, has_factor_in(n, divisors, count)
  require every i in 1..count { 2 <= divisors[i] < n }
  decreases count

  claim not is_prime(n)

  if n % divisors[count - 1] == 0 {} else { found_factor_is_proper(n, divisors, count - 1) }
}

proof fn trial_division(n: Int, list: [u32], tried: Int, end: Int) {
  require list == between(0, segment_size), segment_size <= n < end <= 1 << 32, n % 2 == 1
  require 1 <= tried <= list.size, tried == list.size or list[tried] * list[tried] >= end

  claim is_prime(n) != has_factor_in(n, list, tried)

  odd_small_primes(list)
  if has_factor_in(n, list, tried) { found_factor_is_proper(n, list, tried) }
  if not is_prime(n) {
    p = least_factor(n)
    at = between(0, p).size
    least_factor_is_prime(n)
    place_of_prime(p, segment_size)
    are_in_order(0, segment_size)
    prove tried == list.size or p < list[tried]
    factor_is_found(n, list, at, tried)
  }
}

spec fn is_in_progression(n: Int, first: Int, step: Int) -> Bool {
  opaque

  step > 0 and n >= first and (n - first) % step == 0
}

proof fn multiples_from_square(m: Int, n: Int) {
  require m >= 2, n >= 2

  claim if is_in_progression(m, n * n, n) { not is_prime(m) }
  claim if not is_prime(m) and least_factor(m) == n { is_in_progression(m, n * n, n) }

  least_factor_is_prime(m)
  prove m < n * n or (m - n * n) % n == m % n
}

// `times` is the least odd number for which times * prime is at least `start`.
proof fn odd_multiples(start: Int, prime: Int, times: Int, at: Int) {
  spec (first, n) = ((times * prime - start) / 2, start + 2 * at + 1)

  require start >= 0, start % 2 == 0, prime > 0, prime % 2 == 1, times % 2 == 1, at >= 0
  require (times - 2) * prime < start <= times * prime

  claim is_in_progression(at, first, prime) == (n % prime == 0)

  prove n == times * prime + 2 * (at - first)
}
