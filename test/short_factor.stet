// Times the built package's arithmetic on a long number and a short one.

import big { Integer, Nat }
import wigner { Fraction, Value, whole }

// A busy machine gets three tries.
fn check(what: Str, holds: fn() -> Bool) -> Bool {
  is_right = [1, 2, 3].any(_ => holds())
  Console.print("{if is_right { "right" } else { "wrong" }}: {what}")
  is_right
}

fn fraction(numerator: Int, denominator: u64) -> Fraction {
  Fraction(Integer.from_int(numerator), Nat.from_u64(denominator))
}

fn product_in_pairs(factor: Value, count: Int) -> Value {
  if count == 1 { return copy factor }

  // allow(may-not-terminate): each call halves the count.
  product_in_pairs(factor, count / 2).mul(product_in_pairs(factor, count - count / 2))
}

fn check_many_factors(side: Str, times: fn(Value, Value) -> Value) -> Bool {
  factor = wigner.six_j([whole(20); 3], [whole(20); 3]).exact()
  expected = product_in_pairs(factor, 4000)
  check("4,000 factors take under 2 s, with the long one on the {side}", () => {
    start = Clock.monotonic()
    var product = wigner.sqrt(1)
    for _ in 0..4000 { product = times(product, factor) }
    Clock.monotonic() - start < 2s and product == expected
  })
}

fn check_long_symbol() -> Bool {
  j = [whole(10_000_000), whole(10_000_000), whole(19_998_000)]
  start = Clock.monotonic()
  value = wigner.three_j(j, [whole(0); 3]).exact()
  limit = (Clock.monotonic() - start) / 10

  (root, third) = (wigner.sqrt(3), fraction(1, 3).to_value())
  check("multiplying a long symbol by a root takes under a tenth as long as finding it", () => {
    before = Clock.monotonic()
    product = value.mul(root)
    Clock.monotonic() - before < limit and product.mul(root).mul(third) == value
  })
}

fn main() -> u8 {
  verdicts = [
    check_many_factors("left", (long, short) => long.mul(short)),
    check_many_factors("right", (long, short) => short.mul(long)),
    check_long_symbol(),
  ]

  u8(verdicts.has(false))
}
