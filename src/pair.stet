// Double-double arithmetic, which keeps a number as the sum of two doubles. Each operation is off
// by less than one part in 2^100. Call these from a `simd fn`, where `mul_add` is one instruction.

// `low` is at most half of the last place of `high`.
pub data Pair { high: F64, low: F64 = 0.0 }

// This is exact.
pub inline fn Pair.of(word: u64) -> Pair {
  normalized(F64(u32(word >> 32)) * 4294967296.0, F64(u32.wrap(word)))
}

// Returns the top of a long integer, and the power of 2 to multiply that by.
pub inline fn leading(number: [u64]) -> (Pair, Int) {
  // The top word may hold just one bit, so it takes three to fill a pair.
  skipped = max(number.size - 3, 0)
  var total = Pair { high: 0.0 }
  for word in reverse number[skipped..] {
    total = total.scaled(18446744073709551616.0).add(Pair.of(word))
  }

  (total, 64 * skipped)
}

// This is exact for a power of 2.
pub inline fn Pair.scaled(self, factor: F64) -> Pair {
  Pair { high: @high * factor, low: @low * factor }
}

// Neither number may be negative.
inline fn Pair.add(self, other: Pair) -> Pair {
  high = @high + other.high
  from_other = high - @high
  error = (@high - (high - from_other)) + (other.high - from_other)
  normalized(high, error + (@low + other.low))
}

pub inline fn Pair.mul(self, other: Pair) -> Pair {
  product = @mul_loosely(other)
  normalized(product.high, product.low)
}

// This is sooner ready, but lets `low` grow by half a place each time. So use it only in a short
// run that ends with `mul`. In a run of 30, each is good to 90 bits.
pub inline fn Pair.mul_loosely(self, other: Pair) -> Pair {
  high = @high * other.high
  error = @high.mul_add(other.high, -high)
  Pair { high, low: @low.mul_add(other.high, @high.mul_add(other.low, error)) }
}

pub inline fn Pair.div(self, other: Pair) -> Pair {
  high = @high / other.high
  rest = (-high).mul_add(other.high, @high) + (-high).mul_add(other.low, @low)
  normalized(high, rest / other.high)
}

pub inline fn Pair.sqrt(self) -> Pair {
  high = @high.sqrt()
  normalized(high, ((-high).mul_add(high, @high) + @low) / (2.0 * high))
}

// This is 2^-66, which covers the errors of 2^34 operations. No symbol takes that many.
const margin = 1.0 / 73786976294838206464.0

// Returns the nearest double to the number that this pair estimates, or none if that number may be
// on either side of the midpoint between two doubles.
pub inline fn Pair.rounded(self) -> F64? {
  error = @high * margin
  if @high + (@low - error) == @high + (@low + error) { @high } else { none }
}

// The same, for that number times 2^exponent.
pub inline fn Pair.rounded_at(self, exponent: Int) -> F64? {
  // Measure it in units of the smallest normal double, which is 2^-1022.
  units = Pair { high: @high.ldexp(exponent + 1022), low: @low.ldexp(exponent + 1022) }
  if units.high >= 1.0 { return (try @rounded()).ldexp(exponent) }

  // A subnormal double has fewer bits, so scaling down to one would round a second time. But in
  // those units, they're spaced just as the doubles from 1 to 2 are.
  ((try units.add(Pair { high: 1.0 }).rounded()) - 1.0) * F64.smallest_normal()
}

// `large` has to be 0 or at least as large as `small`.
inline fn normalized(large: F64, small: F64) -> Pair {
  high = large + small
  Pair { high, low: small - (high - large) }
}
