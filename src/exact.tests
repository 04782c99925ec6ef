import ./model { Ratio }
import ./samples

type Weight = Int where 0 <= it <= 16

fn check(value: Value, expected: Ratio, largest_prime: Int) {
  expect value.is_zero() == expected.over.is_zero()
  :nonzero(Surd { fraction, radicand }) = value else return

  over = fraction.numerator.mul(fraction.numerator.abs()).mul(radicand.to_integer())
  expect Ratio { over, under: fraction.denominator.pow(2).to_integer() }.compare(expected) == 0

  // The value is in its one form.
  expect fraction.numerator.magnitude.gcd(fraction.denominator).to_u64() == 1
  for n in 2..=largest_prime {
    expect radicand.div_rem(big.Nat.from_u64(u64(n * n)))?.remainder != big.Nat.zero()
  }
}

fn check_three_j(rows: samples.Rows) {
  value = samples.three_j(rows.top, rows.bottom).exact()
  check(value, model.three_j(rows.top, rows.bottom), rows.top.sum() / 2 + 1)
}

fn check_six_j(rows: samples.Rows) {
  value = samples.six_j(rows.top, rows.bottom).exact()
  check(value, model.six_j(rows.top, rows.bottom), (rows.top.sum() + rows.bottom.sum()) / 2 + 1)
}

test "every 3j symbol up to j = 4 agrees with Racah's formula" {
  for rows in samples.small_three_js(8) { check_three_j(rows) }
}

test "every 6j symbol up to j = 3 agrees with Racah's formula" {
  for rows in samples.small_six_js(6) { check_six_j(rows) }
}

test "a larger 3j symbol agrees with Racah's formula" (a: [Weight; 3], b: [Weight; 3]) {
  check_three_j(samples.three_j_of([a[0], a[1], a[2]], [b[0], b[1], b[2]]))
}

test "a larger 6j symbol agrees with Racah's formula" (a: [Weight; 4], b: [Weight; 3]) {
  check_six_j(samples.six_j_of([a[0], a[1], a[2], a[3]], [b[0], b[1], b[2]]))
}

test "a zero says whether a rule or cancellation caused it" {
  expect samples.three_j([2, 2, 6], [0, 0, 0]).exact() == :forbidden(:triangle)
  expect samples.three_j([2, 2, 2], [0, 0, 0]).exact() == :forbidden(:parity)
  expect samples.three_j([6, 6, 4], [4, -4, 0]).exact() == :cancelled
  expect samples.six_j([4, 4, 4], [3, 3, 3]).exact() == :cancelled
  expect samples.six_j([10, 10, 6], [6, 6, 6]).exact() == :cancelled
}
