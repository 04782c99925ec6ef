import big { Integer, Nat }

type Positive = u64 where it > 0

// Returns the pair's exact value times 2^400.
fn exactly(pair: Pair) -> Integer {
  high = Integer.from_float(pair.high.ldexp(400)) else panic("it's finite")
  low = Integer.from_float(pair.low.ldexp(400)) else panic("it's finite")
  high.add(low)
}

fn is_close(a: Integer, b: Integer) -> Bool { a.sub(b).abs().shl(100).compare(b) <= 0 }

test "each operation on pairs of doubles is good to 100 bits" (
  a: Positive,
  b: Positive,
  c: Positive,
  d: Positive,
) {
  expect exactly(Pair.of(a)) == Nat.from_u64(a).shl(400).to_integer()

  (x, y) = (Pair.of(a).div(Pair.of(b)), Pair.of(c).div(Pair.of(d)))
  expect is_close(exactly(x.mul(y)).shl(400), exactly(x).mul(exactly(y)))
  expect is_close(exactly(x.div(y)).mul(exactly(y)), exactly(x).shl(400))
  expect is_close(exactly(x.sqrt()).pow(2), exactly(x).shl(400))
}

test "a pair holds the top of a long integer to 100 bits" (digits: List<u64>) {
  number = Nat.from_limbs(digits)
  (top, exponent) = leading(number.limbs)
  expect is_close(exactly(top).shl(exponent), number.shl(400).to_integer())
}

test "a pair that's too near a midpoint isn't rounded" {
  half_place = 1.0.ldexp(-53)
  expect Pair { high: 1.0, low: half_place }.rounded() is none
  expect Pair { high: 1.0, low: half_place - 1.0.ldexp(-70) }.rounded() is none
  expect Pair { high: 1.0, low: half_place - 1.0.ldexp(-60) }.rounded() == 1.0

  // Just below a power of 2, the doubles are twice as close together.
  expect Pair { high: 1.0, low: -half_place / 2.0 }.rounded() is none
}
