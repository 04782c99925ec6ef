// Whole numbers that are kept in doubles, since vectors can multiply and round those quickly. The
// claims here say that nothing is lost, so that callers can be proved as if they used integers.

part proofs/whole

import ./shape { Count }

pub spec fn is_small(n: Int) -> Bool { -(1 << 48) <= n <= 1 << 48 }

// This isn't a record, since a row of records wouldn't be vectorized.
pub type Whole = distinct F64

// The number that it holds. Any other double gets a value that isn't small, which no method takes.
pub spec fn Whole.value(self) -> Int { value_of(F64(self)) }

pub inline fn Whole.from_int(n: Int) -> Whole {
  proved require is_small(n)

  claim result.value() == n

  Whole(F64(n))
}

pub inline fn Whole.to_int(self) -> Int {
  proved require is_small(@value())

  claim result == @value()

  F64(self).to_int() else panic("a Whole is small")
}

pub inline fn Whole.plus(self, other: Whole) -> Whole {
  proved require is_small(@value()), is_small(other.value()), is_small(@value() + other.value())

  claim result.value() == @value() + other.value()

  proof sums_are_exact(F64(self), @value(), F64(other), other.value())
  Whole(F64(self) + F64(other))
}

pub inline fn Whole.minus(self, other: Whole) -> Whole {
  proved require is_small(@value()), is_small(other.value()), is_small(@value() - other.value())

  claim result.value() == @value() - other.value()

  proof sums_are_exact(F64(self), @value(), F64(other), other.value())
  Whole(F64(self) - F64(other))
}

pub inline fn Whole.is_below(self, other: Whole) -> Bool {
  proved require is_small(@value()), is_small(other.value())

  claim result == (@value() < other.value())

  F64(self) < F64(other)
}

// Returns the product, or `limit` if that's less.
pub inline fn Whole.times_up_to(self, other: Whole, limit: Whole) -> Whole {
  proved require is_divisor(@value()), is_divisor(other.value()), is_divisor(limit.value())

  claim result.value() == min(@value() * other.value(), limit.value())

  product = (F64(self) * F64(other) + 0.5).floor()
  proof product_is_exact(F64(self), @value(), F64(other), other.value(), limit.value())
  if product < F64(limit) { Whole(product) } else { limit }
}

pub spec fn is_divisor(n: Int) -> Bool { 1 <= n <= 1 << 32 }

// Dividing is multiplying by the inverse, which callers in a loop work out only once.
pub inline fn Whole.quotient_of(self, x: Count) -> Whole {
  proved require is_divisor(@value())

  claim result.value() == x / @value()

  // The half keeps the true product at least 1 / 2q from a whole number, and for an x below 2^32
  // the rounding errors are a million times less than that.
  proof quotient_is_exact(x, F64(self), @value())
  Whole(((F64(x) + 0.5) * (1.0 / F64(self))).floor())
}

pub inline fn Whole.remainder_of(self, x: Count) -> Whole {
  proved require is_divisor(@value())

  claim result.value() == x % @value()

  quotient = @quotient_of(x)
  proof remainder_is_exact(x, F64(self), @value(), F64(quotient), quotient.value())
  Whole((F64(x) + 0.5 - F64(quotient) * F64(self)).floor())
}
