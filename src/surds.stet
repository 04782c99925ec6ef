// Products and sums of exact values, each in its one form. Every zero here is `:cancelled`.

import big { Nat }
import ./gcd
import ./shape { Count }
import ./value { Fraction, Surd, Value, multiplied, reduced, without_factor }

pub fn product(left: Value, right: Value) -> Value {
  (:nonzero(a), :nonzero(b)) = (left, right) else return :cancelled

  // A prime that's under both roots comes out from under them.
  common = gcd.of(a.radicand, b.radicand)
  radicand = without_factor(a.radicand, common).mul(without_factor(b.radicand, common))
  fraction = reduced(
    multiplied(a.fraction.numerator.mul(b.fraction.numerator), common),
    a.fraction.denominator.mul(b.fraction.denominator),
  )

  :nonzero(Surd { fraction, radicand })
}

// The two have to have the same radicand, unless one of them is zero.
pub fn sum(take left: Value, take right: Value) -> Value {
  :nonzero(a) = left else return right
  :nonzero(b) = right else return left
  if a.radicand != b.radicand { panic("the terms of a sum have the same root") }

  fraction = a.fraction.add(b.fraction)
  if fraction.numerator.is_zero() { return :cancelled }
  :nonzero(Surd { fraction, radicand: a.radicand })
}

pub fn root(n: Count) -> Value {
  require n > 0

  var outside = 1, inside: Int = n
  for factor in 2..=n.isqrt() {
    while inside % (factor * factor) == 0 {
      inside /= factor * factor
      outside *= factor
    }
  }

  :nonzero(Surd { fraction: Fraction.whole(outside), radicand: Nat.from_u64(u64(inside)) })
}
