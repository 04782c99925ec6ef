// Factorials, and their prime factors by Legendre's formula. This is all for claims: the code never
// works a factorial out.

part proofs/factorial

import ./primes { between, is_prime }

pub spec fn factorial(n: Int) -> Int {
  claim result > 0

  if n <= 0 { 1 } else { n * factorial(n - 1) }
}

// The product of these numbers' factorials.
pub spec fn factorials(numbers: [Int]) -> Int {
  claim result > 0

  if numbers.size == 0 { 1 } else { factorial(numbers[0]) * factorials(numbers[1..]) }
}

pub spec fn are_below(numbers: [Int], end: Int) -> Bool {
  every x in numbers { 0 <= x < end }
}

// How many multiples of q there are up to each of these numbers, in all.
pub spec fn multiples(numbers: [Int], q: Int) -> Int {
  require q > 0

  if numbers.size == 0 { 0 } else { numbers[0] / q + multiples(numbers[1..], q) }
}

// The same for q, q * p, q * p^2 and so on. With q = p, that's the exponent of p in the factorials.
pub spec fn exponent(numbers: [Int], p: Int, q: Int) -> Int {
  claim result >= 0

  if numbers.size == 0 { 0 } else { exponent_in(numbers[0], p, q) + exponent(numbers[1..], p, q) }
}

spec fn exponent_in(x: Int, p: Int, q: Int) -> Int {
  decreases x - q + 1

  claim result >= 0

  if p < 2 or q < 1 or q > x { 0 } else { x / q + exponent_in(x, p, q * p) }
}

// The part of the factorials that's made of these primes.
pub spec fn share(numbers: [Int], list: [Int]) -> Int {
  claim result > 0

  if list.size == 0 { return 1 }
  p = list[list.size - 1]
  share(numbers, list[..list.size - 1]) * max(p, 1).power(exponent(numbers, p, p))
}
