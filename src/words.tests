// Each operation is compared with the standard library's.

import big { Nat }

type Positive = u64 where it > 0

const ones: u64 = 0xffff_ffff_ffff_ffff

fn times(number: Nat, factor: u64) -> Nat { number.mul(Nat.from_u64(factor)) }

test "multiplying by a word agrees with the library" (digits: List<u64>, factor: Positive) {
  var number = Nat.from_limbs(digits).limbs
  multiply(edit number, factor)
  expect number == times(Nat.from_limbs(digits), factor).limbs
}

test "the remainder by a word agrees with the library" (digits: List<u64>, divisor: Positive) {
  division = Nat.from_limbs(digits).div_rem(Nat.from_u64(divisor))
  expect division?.remainder == Nat.from_u64(remainder(digits, divisor))
}

fn check_scaling(digits: [u64], up: u64, down: u64, start: [u64]) {
  base = Nat.from_limbs(digits)
  var alone = times(base, down).limbs, term = times(base, down).limbs, total = copy start
  scale(edit alone, up, down)
  scale_and_add(edit term, up, down, edit total)

  expect alone == times(base, up).limbs
  expect term == alone
  expect Nat.from_limbs(total) == Nat.from_limbs(start).add(times(base, up))
}

test "scaling a long number and adding it to a total agree with the library" (
  digits: List<u64>,
  up: u64,
  down: Positive,
  start: List<u64>,
) {
  check_scaling(digits, up, down, start)
}

test "scaling carries through words that are all ones" {
  digits = List.filled(each(0..4), ones)
  check_scaling(digits, each(1, ones), each(1, 6, 1 << 63, ones), List.filled(each(0..8), ones))
}

test "a carry stops at the first word that has room" {
  check_scaling([1], 1, 1, [ones, ones, ones, 7, ones])
}

test "a division may be exact only after the multiplication" {
  var number: List<u64> = [0, 5]
  scale(edit number, 21, 70)
  expect number == [1 << 63, 1]
}

// Expects both ways of scaling to fail if the result isn't whole, and only then.
fn check_exactness(digits: [u64], up: u64, down: u64) {
  number = Nat.from_limbs(digits)
  var alone = copy number.limbs, term = copy number.limbs, total = List<u64>()
  if times(number, up).div_rem(Nat.from_u64(down))?.remainder == Nat.zero() {
    expect scale(edit alone, up, down) succeeds
    expect scale_and_add(edit term, up, down, edit total) succeeds
  } else {
    expect scale(edit alone, up, down) fails Inexact {}
    expect scale_and_add(edit term, up, down, edit total) fails Inexact {}
  }
}

test "a division that leaves a remainder fails, whether by its odd part or by its twos" {
  check_exactness([7], 1, 3)
  check_exactness([ones, ones - 1], 2, 5)
  check_exactness([0, 0, 1], 1, ones)
  check_exactness([7], 2, 4)
  check_exactness([3, 3], 1, 6)
  check_exactness([1 << 62, 1], 1, 1 << 63)
  check_exactness([6], 2, 12)
}

test "only an exact division succeeds" (digits: List<u64>, up: u64, down: Positive) {
  check_exactness(digits, up, down)
}

test "subtracting long numbers agrees with the library" (a: List<u64>, b: List<u64>) {
  expect difference(a, b) == Nat.from_limbs(a).to_integer().sub(Nat.from_limbs(b).to_integer())
  expect difference(a, a).is_zero()
}

test "subtracting borrows through zeros" {
  expect difference([1], [0, 0, 1]) == Nat.from_limbs([ones, ones]).to_integer().neg()
}

test "a product of words is the same however it's packed and split" {
  var factors = Factors {}, expected = Nat.from_u64(1)
  for n in 1..=each(0, 1, 21, 2000) {
    factors.push(u64(n))
    expected = times(expected, u64(n))
  }

  expect product(factors.words) == expected
}
