// Times the built package's arithmetic on a long number and a short one.

import big { Integer, Nat }
import wigner { Fraction, Surd, Value, whole }
import ./harness { check, seconds_for, within_three_tries }

fn product_in_pairs(factor: Value, count: Int) -> Value {
  if count == 1 { return copy factor }

  // allow(may-not-terminate): each call halves the count.
  product_in_pairs(factor, count / 2).mul(product_in_pairs(factor, count - count / 2))
}

fn check_many_factors(side: Str, times: fn(Value, Value) -> Value) {
  factor = wigner.six_j([whole(20); 3], [whole(20); 3]).exact()
  expected = product_in_pairs(factor, 4000)
  is_quick = within_three_tries(() => {
    seconds = seconds_for(() => {
      var product = wigner.sqrt(1)
      for _ in 0..4000 { product = times(product, factor) }
      product == expected
    })

    seconds < 2.0
  })

  check("4,000 factors take under 2 s, with the long one on the {side}", is_quick)
}

fn check_long_symbol() {
  j = [whole(10_000_000), whole(10_000_000), whole(19_998_000)]
  var value = Value.cancelled
  to_find = seconds_for(() => {
    value = wigner.three_j(j, [whole(0); 3]).exact()
    not value.is_zero()
  })

  (root, third) = (wigner.sqrt(3), Fraction(Integer.from_int(1), Nat.from_u64(3)).to_value())
  check(
    "a long symbol times two roots of 3 is 3 times it",
    value.mul(root).mul(root).mul(third) == value,
  )
  check(
    "multiplying a long symbol by a root takes under a tenth as long as finding it",
    within_three_tries(() => seconds_for(() => not value.mul(root).is_zero()) < to_find / 10.0),
  )
}

fn parts_of(value: Value) -> Surd {
  :nonzero(surd) = value else panic("these values aren't zero")
  surd
}

// A pass divides each of the long value's parts by a word, so its time is in proportion to their
// length. The work may take a few passes, and no more for a longer value.
fn check_passes(what: Str, long: Value, work: fn() -> Bool) {
  surd = parts_of(long)
  parts = [surd.fraction.numerator.magnitude, surd.fraction.denominator, surd.radicand]
  word = Nat.from_u64(1_000_003)
  bits = parts.sum(part => part.bit_length())
  is_quick = within_three_tries(() => {
    pass = seconds_for(() => parts.all(part => part.div_rem(word)?.quotient != copy part))
    seconds_for(work) < 30.0 * pass
  })

  check("{what} takes under 30 passes over {bits} bits", is_quick)
}

// Every call that takes two numbers is here, with the long one on each side.
fn check_calls(long: Value, short: Value) {
  (x, y) = (parts_of(long).fraction, parts_of(short).fraction)
  check_passes("long * short", long, () => not long.mul(short).is_zero())
  check_passes("short * long", long, () => not short.mul(long).is_zero())
  check_passes("long * short, as fractions,", long, () => x.mul(y) != y)
  check_passes("short * long, as fractions,", long, () => y.mul(x) != y)
  check_passes("long + short", long, () => x.add(y) != y)
  check_passes("short + long", long, () => y.add(x) != y)
  check_passes("long / short", long, () => Fraction(x.numerator, y.denominator) != y)
  check_passes("short / long", long, () => Fraction(y.numerator, x.denominator) != y)
}

// The symbols' three parts are all long. The last short value has the most to cancel against them.
fn check_every_call() {
  shorts = [
    wigner.sqrt(3),
    wigner.six_j([whole(40); 3], [whole(40); 3]).exact(),
    Fraction(Integer.from_int(-2 * 3 * 5 * 7 * 11 * 13), Nat.from_u64(17 * 19 * 23 * 29 * 31))
      .to_value()
      .mul(wigner.sqrt(223_092_870)),
  ]

  for j in [50_000, 800_000] {
    long = wigner.three_j([whole(j), whole(j), whole(2 * j)], [whole(0); 3]).exact()
    for short in shorts { check_calls(long, short) }
  }
}

fn main() {
  check_many_factors("left", (long, short) => long.mul(short))
  check_many_factors("right", (long, short) => short.mul(long))
  check_long_symbol()
  check_every_call()
}
