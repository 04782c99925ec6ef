// Times the built package's arithmetic on a long number and a short one.

import big { Integer, Nat }
import wigner { Fraction, Surd, Value, whole }

// A busy machine gets three tries.
fn check(what: Str, holds: fn() -> Bool) -> Bool {
  is_right = [1, 2, 3].any(_ => holds())
  Console.print("{if is_right { "right" } else { "wrong" }}: {what}")
  is_right
}

fn fraction(numerator: Int, denominator: u64) -> Fraction {
  Fraction(Integer.from_int(numerator), Nat.from_u64(denominator))
}

fn product_in_pairs(factor: Value, count: Int) -> Value {
  if count == 1 { return copy factor }

  // allow(may-not-terminate): each call halves the count.
  product_in_pairs(factor, count / 2).mul(product_in_pairs(factor, count - count / 2))
}

fn check_many_factors(side: Str, times: fn(Value, Value) -> Value) -> Bool {
  factor = wigner.six_j([whole(20); 3], [whole(20); 3]).exact()
  expected = product_in_pairs(factor, 4000)
  check("4,000 factors take under 2 s, with the long one on the {side}", () => {
    start = Clock.monotonic()
    var product = wigner.sqrt(1)
    for _ in 0..4000 { product = times(product, factor) }
    Clock.monotonic() - start < 2s and product == expected
  })
}

fn check_long_symbol() -> Bool {
  j = [whole(10_000_000), whole(10_000_000), whole(19_998_000)]
  start = Clock.monotonic()
  value = wigner.three_j(j, [whole(0); 3]).exact()
  limit = (Clock.monotonic() - start) / 10

  (root, third) = (wigner.sqrt(3), fraction(1, 3).to_value())
  check("multiplying a long symbol by a root takes under a tenth as long as finding it", () => {
    before = Clock.monotonic()
    product = value.mul(root)
    Clock.monotonic() - before < limit and product.mul(root).mul(third) == value
  })
}

// Returns the mean time for some work. Its answer is used, so that it can't be dropped.
fn seconds_for(work: fn() -> Bool) -> F64 {
  start = Clock.monotonic()
  var rounds = 0
  while rounds == 0 or Clock.monotonic() - start < 10ms {
    if not work() { panic("the work that was timed went wrong") }
    rounds += 1
  }

  (Clock.monotonic() - start).float_seconds() / F64(rounds)
}

fn parts_of(value: Value) -> Surd {
  :nonzero(surd) = value else panic("these values aren't zero")
  surd
}

// A pass divides each of the long value's parts by a word, so its time is in proportion to their
// length. The work may take a few passes, and no more for a longer value.
fn check_passes(what: Str, long: Value, work: fn() -> Bool) -> Bool {
  surd = parts_of(long)
  parts = [surd.fraction.numerator.magnitude, surd.fraction.denominator, surd.radicand]
  word = Nat.from_u64(1_000_003)
  bits = parts.sum(part => part.bit_length())
  check("{what} takes under 30 passes over {bits} bits", () => {
    pass = seconds_for(() => parts.all(part => part.div_rem(word)?.quotient != copy part))
    seconds_for(work) < 30.0 * pass
  })
}

// Every call that takes two numbers is here, with the long one on each side.
fn check_calls(long: Value, short: Value) -> Bool {
  (x, y) = (parts_of(long).fraction, parts_of(short).fraction)
  verdicts = [
    check_passes("long * short", long, () => not long.mul(short).is_zero()),
    check_passes("short * long", long, () => not short.mul(long).is_zero()),
    check_passes("long * short, as fractions,", long, () => x.mul(y) != y),
    check_passes("short * long, as fractions,", long, () => y.mul(x) != y),
    check_passes("long + short", long, () => x.add(y) != y),
    check_passes("short + long", long, () => y.add(x) != y),
    check_passes("long / short", long, () => Fraction(x.numerator, y.denominator) != y),
    check_passes("short / long", long, () => Fraction(y.numerator, x.denominator) != y),
  ]

  not verdicts.has(false)
}

// The symbols' three parts are all long. The last short value has the most to cancel against them.
fn check_every_call() -> Bool {
  shorts = [
    wigner.sqrt(3),
    wigner.six_j([whole(40); 3], [whole(40); 3]).exact(),
    fraction(-2 * 3 * 5 * 7 * 11 * 13, 17 * 19 * 23 * 29 * 31)
      .to_value()
      .mul(wigner.sqrt(223_092_870)),
  ]

  var is_right = true
  for j in [50_000, 800_000] {
    long = wigner.three_j([whole(j), whole(j), whole(2 * j)], [whole(0); 3]).exact()
    for short in shorts { is_right = check_calls(long, short) and is_right }
  }

  is_right
}

fn main() -> u8 {
  verdicts = [
    check_many_factors("left", (long, short) => long.mul(short)),
    check_many_factors("right", (long, short) => short.mul(long)),
    check_long_symbol(),
    check_every_call(),
  ]

  u8(verdicts.has(false))
}
