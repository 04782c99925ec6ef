// Runs a 9j symbol with the largest spin through the built package. Its sum goes beyond that spin.

import wigner { Fraction, half, whole }
import /test/harness { check }

// With n = 2j + 1, {j j 1; j j 1; 1 1 2} is 2 (n^2 + 1) / (15 (n - 1) n (n + 1)).
fn main() {
  n = 1 << 31
  row = [half(n - 1), half(n - 1), whole(1)]
  :nonzero(surd) =
    wigner.nine_j(row, row, [whole(1), whole(1), whole(2)]).exact() else panic("wrong: it's zero")
  under = Fraction.whole(15 * n).mul(Fraction.whole(n * n - 1))
  over = Fraction.whole(2).mul(Fraction.whole(n * n + 1))
  check(
    "a 9j symbol with the largest spin",
    surd.radicand.to_u64() == 1 and surd.fraction.mul(under) == over,
  )
}
