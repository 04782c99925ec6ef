// Legendre's formula, and the lemmas that it takes.

part of factorial

// Factorials are the product of their shares of all the primes.
pub proof fn legendre(numbers: [Int], end: Int) {
  require are_below(numbers, end)
  decreases numbers.size

  claim share(numbers, between(0, end)) == factorials(numbers)

  if numbers.size == 0 {
    share_of_nothing(numbers, between(0, end))
  } else {
    share_splits(numbers, between(0, end))
    legendre_for_one(numbers[0], end)
    legendre(numbers[1..], end)
  }
}

pub proof fn one_more_power(numbers: [Int], p: Int, q: Int) {
  require p >= 2, q >= 1, every x in numbers { x >= 0 }
  decreases numbers.size

  claim exponent(numbers, p, q) == multiples(numbers, q) + exponent(numbers, p, q * p)

  if numbers.size > 0 { one_more_power(numbers[1..], p, q) }
}

pub proof fn no_more_powers(numbers: [Int], p: Int, q: Int) {
  require are_below(numbers, q)
  decreases numbers.size

  claim exponent(numbers, p, q) == 0

  if numbers.size > 0 { no_more_powers(numbers[1..], p, q) }
}

pub proof fn factorials_join(a: [Int], b: [Int]) {
  decreases a.size

  claim factorials(a + b) == factorials(a) * factorials(b)

  if a.size > 0 { factorials_join(a[1..], b) }
}

pub proof fn multiples_join(a: [Int], b: [Int], q: Int) {
  require q > 0
  decreases a.size

  claim multiples(a + b, q) == multiples(a, q) + multiples(b, q)

  if a.size > 0 { multiples_join(a[1..], b, q) }
}

proof fn share_of_nothing(numbers: [Int], list: [Int]) {
  require numbers.size == 0 or numbers == [0]
  decreases list.size

  claim share(numbers, list) == 1

  if list.size > 0 { share_of_nothing(numbers, list[..list.size - 1]) }
}

proof fn share_splits(numbers: [Int], list: [Int]) {
  require numbers.size > 0
  decreases list.size

  claim share(numbers, list) == share([numbers[0]], list) * share(numbers[1..], list)

  if list.size > 0 {
    p = list[list.size - 1]
    share_splits(numbers, list[..list.size - 1])
    power_of_sum(max(p, 1), exponent([numbers[0]], p, p), exponent(numbers[1..], p, p))
  }
}

proof fn legendre_for_one(x: Int, end: Int) {
  require 0 <= x < end
  decreases x

  claim share([x], between(0, end)) == factorial(x)

  if x == 0 {
    share_of_nothing([x], between(0, end))
  } else {
    legendre_for_one(x - 1, end)
    share_steps(x, end)
    is_product_of_primes(x, end)
  }
}

// How many times p divides n.
spec fn valuation(n: Int, p: Int) -> Int {
  decreases n

  claim result >= 0

  if p >= 2 and n > 0 and n % p == 0 { 1 + valuation(n / p, p) } else { 0 }
}

// The part of n that's made of the primes below `end`.
spec fn smooth_part(n: Int, end: Int) -> Int {
  decreases end

  if end <= 0 { return 1 }
  if is_prime(end - 1) {
    smooth_part(n, end - 1) * (end - 1).power(valuation(n, end - 1))
  } else {
    smooth_part(n, end - 1)
  }
}

proof fn share_steps(x: Int, end: Int) {
  require x >= 1
  decreases end

  claim share([x], between(0, end)) == share([x - 1], between(0, end)) * smooth_part(x, end)

  if end > 0 {
    p = end - 1
    share_steps(x, p)
    if is_prime(p) {
      exponent_steps(x, p)
      one_more_prime([x], between(0, p), p)
      power_of_sum(p, exponent([x - 1], p, p), valuation(x, p))
    }
  }
}

pub proof fn one_more_prime(numbers: [Int], list: [Int], p: Int) {
  require p >= 2

  claim share(numbers, list + [p]) == share(numbers, list) * p.power(exponent(numbers, p, p))
}

proof fn exponent_shifts(x: Int, p: Int, q: Int) {
  require x >= 0, p >= 2, q >= 1
  decreases x - q + 1

  claim exponent_in(x, p, q * p) == exponent_in(x / p, p, q)

  if q * p <= x { exponent_shifts(x, p, q * p) }
}

proof fn exponent_steps(x: Int, p: Int) {
  require x >= 1, p >= 2
  decreases x

  claim exponent_in(x, p, p) == exponent_in(x - 1, p, p) + valuation(x, p)

  exponent_shifts(x, p, p)
  if x % p == 0 { exponent_steps(x / p, p) }
}

proof fn is_product_of_primes(n: Int, end: Int) {
  require 1 <= n < end
  decreases n

  claim smooth_part(n, end) == n

  if n == 1 {
    one_has_no_factors(end)
  } else {
    q = primes.least_factor(n)
    is_product_of_primes(n / q, end)
    smooth_part_of_multiple(n / q, q, end)
  }
}

proof fn one_has_no_factors(end: Int) {
  decreases end

  claim smooth_part(1, end) == 1

  if end > 0 { one_has_no_factors(end - 1) }
}

proof fn smooth_part_of_multiple(n: Int, q: Int, end: Int) {
  require n >= 1, is_prime(q), q >= 2
  decreases end

  claim smooth_part(n * q, end) == smooth_part(n, end) * if q < end { q } else { 1 }

  if end > 0 {
    p = end - 1
    smooth_part_of_multiple(n, q, p)
    if p == q {} else if is_prime(p) { other_prime_adds_nothing(n, q, p) }
  }
}

proof fn other_prime_adds_nothing(n: Int, q: Int, p: Int) {
  require n >= 1, is_prime(p), is_prime(q), p != q
  decreases n

  claim valuation(n * q, p) == valuation(n, p)

  primes.is_at_least_two(q)
  if n % p == 0 {
    other_prime_adds_nothing(n / p, q, p)
  } else {
    prove n * q == (n / p * q) * p + n % p * q
    euclid(n % p, q, p)
    prove n * q % p != 0
  }
}

// A prime divides a product only if it divides a factor.
proof fn euclid(a: Int, b: Int, p: Int) {
  require is_prime(p), 0 < a < p, b > 0, b % p != 0
  decreases a

  claim a * b % p != 0

  if a > 1 and a * b % p == 0 {
    prove p % a * b == (b - p / a * (a * b / p)) * p
    euclid(p % a, b, p)
  }
}
