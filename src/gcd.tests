import random

// With no numbers counted as short, the library's `gcd` does none of the work.
fn check(a: Nat, b: Nat, expected: Nat) {
  expect of(a, b, short_bits: 0) == expected
  expect of(b, a, short_bits: 100) == expected
}

// Runs Euclid's algorithm backward from the answer, so that it will meet these quotients.
fn check_quotients(common: Nat, quotients: [Nat]) {
  var larger = copy common, smaller = Nat.zero()
  for quotient in quotients {
    (larger, smaller) = (larger.mul(quotient).add(smaller), larger)
  }

  check(larger, smaller, common)
}

test "a gcd by halving agrees with the library's" (a: List<u64>, b: List<u64>, common: List<u64>) {
  (x, y) =
    (Nat.from_limbs(a).mul(Nat.from_limbs(common)), Nat.from_limbs(b).mul(Nat.from_limbs(common)))
  check(x, y, x.gcd(y))
}

test "a gcd by halving finds a known divisor, through small quotients and huge ones" (
  common: List<u64>,
  seed: u32,
) {
  var rng = random.new(seed)
  quotients = List.filled_by(500, _ => {
    Nat.from_u64(u64(1 + rng.below(4))).shl(if rng.below(50) == 0 { rng.below(400) } else { 0 })
  })

  check_quotients(Nat.from_limbs(common), quotients)
}

test "a gcd is right for Fibonacci numbers, which take the most steps" {
  check_quotients(Nat.from_u64(each(1, 6)), List.filled(5000, Nat.from_u64(1)))
}

fn ones(count: Int) -> Nat { Integer.from_int(1).shl(count).sub_int(1).magnitude }

test "a gcd is right for numbers that are all ones, whose top bits are the same" {
  (a, b) = (each(0, 1, 640, 3000, 4181), each(0, 64, 2584, 2999, 3000))
  check(ones(a), ones(b), ones(a.gcd(b)))
}
