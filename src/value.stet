// Exact values, and all the arithmetic on them. That on their fractions is in src/fraction.stet.
//
// Each value has only one form, so that `==` compares them as numbers. Callers can read the parts,
// but only this package can put them together.

part fraction, proofs/fraction, proofs/value_products, proofs/value_sums

import big { Integer, Nat }
import ./gcd
import ./long { is_one }
import ./rational { Rational }
import ./rule { Rule }

// The exact value of a symbol, a root, a fraction or a product. It prints as "0", "1/6" or
// "-2/35*sqrt(70)".
pub type Value =
  // It's zero by a selection rule.
  | forbidden(Rule)
  // It passes every selection rule, but its terms add up to zero.
  | cancelled
  | nonzero(Surd)

// The number fraction * sqrt(radicand). No square but 1 divides the radicand.
pub type Surd { pub readonly fraction: Fraction, pub readonly radicand: Nat }
  claim @fraction.numerator.value() != 0 and @radicand.value() > 0

// The caller has to know that no square divides the radicand. That has no quick test.
internal inline fn Surd.from_parts(take fraction: Fraction, take radicand: Nat) -> Surd {
  proved require fraction.numerator.value() != 0, radicand.value() > 0

  Surd { fraction, radicand }
}

// The square of the value, with the value's sign. Claims use it to say which number this is.
pub spec fn Value.signed_square(self) -> Rational {
  :nonzero(surd) = self else return Rational { over: 0 }
  signed_square(
    surd.fraction.numerator.value(),
    surd.fraction.denominator.value(),
    surd.radicand.value(),
  )
}

// The same, for over / under * sqrt(radicand).
pub spec fn signed_square(over: Int, under: Int, radicand: Int) -> Rational {
  Rational { over: over * over.abs() * radicand, under: if under == 0 { 1 } else { under * under } }
}

// Says that the value is the number with this signed square. By the claim of `Value.is_zero`, it's
// then one of the two zeros just if that number is 0.
pub spec fn is_value(found: Value, signed_square: Rational) -> Bool {
  found.signed_square().equals(signed_square)
}

pub Value is Shown {
  fn text(self) -> Text {
    :nonzero(surd) = self else return "0"
    if is_one(surd.radicand) { "{surd.fraction}" } else { "{surd.fraction}*sqrt({surd.radicand})" }
  }
}

pub Surd is Shown {
  fn text(self) -> Text { "Surd \{ fraction: {@fraction}, radicand: {@radicand} }" }
}

// Returns the positive square root of n.
pub fn sqrt(n: Int) -> Value {
  require 0 < n < 1 << 32

  claim is_value(result, Rational { over: n })

  var outside = 1, inside = n
  for factor in 2..=n.isqrt() {
    while inside % (factor * factor) == 0 {
      invariant outside > 0 and outside * outside * inside == n

      inside /= factor * factor
      outside *= factor
    }
  }

  :nonzero(Surd { fraction: Fraction.whole(outside), radicand: Nat.from_u64(u64(inside)) })
}

pub fn Value.is_zero(self) -> Bool {
  // Any value that's 0 is one of the zeros that have a cause, wherever it came from.
  claim result == (@signed_square().over == 0)

  self is not :nonzero(_)
}

// Returns minus the value. A zero keeps its cause.
pub fn Value.negated(take self) -> Value {
  claim if old self is :nonzero(before) {
    result is :nonzero(after)
      and after.fraction.numerator.value() == -before.fraction.numerator.value()
      and after.fraction.denominator == before.fraction.denominator
      and after.radicand == before.radicand
  } else {
    result == old self
  }

  if edit self is :nonzero(surd) {
    edit numerator = surd.fraction.numerator
    numerator.negative = not numerator.negative and not numerator.is_zero()
  }

  self
}

internal inline fn Value.negated_if(take self, is_negated: Bool) -> Value {
  claim result.signed_square() == (old self).signed_square().negated_if(is_negated)
  claim every s: Rational {
    if is_value(old self, s) { is_value(result, s.negated_if(is_negated)) }
  }

  if is_negated { @negated() } else { self }
}

// Returns the product. A zero factor passes its cause on. So that the order doesn't matter, a
// selection rule comes before cancellation, and an earlier rule before a later one.
pub fn Value.mul(self, other: Value) -> Value {
  claim result.signed_square().equals(@signed_square().times(other.signed_square()))
  claim every s: Rational {
    every t: Rational {
      if is_value(self, s) and is_value(other, t) { is_value(result, s.times(t)) }
    }
  } by {
    products_follow(self, other, result, s, t)
  }

  claim result.is_zero() == (@is_zero() or other.is_zero())
  claim (result is :forbidden(_)) == (self is :forbidden(_) or other is :forbidden(_))

  match (self, other) {
    (:nonzero(a), :nonzero(b)) => :nonzero(a.mul(b))
    (:forbidden(a), :forbidden(b)) => :forbidden(if Int(a) <= Int(b) { a } else { b })
    (:forbidden(broken), _) | (_, :forbidden(broken)) => :forbidden(broken)
    (:cancelled, _) | (_, :cancelled) => :cancelled
  }
}

fn Surd.mul(self, other: Surd) -> Surd {
  claim Value.nonzero(result)
    .signed_square()
    .equals(Value.nonzero(self).signed_square().times(Value.nonzero(other).signed_square()))

  // A prime that's under both roots comes out from under them.
  (left, right, common) = gcd.cancel(@radicand, other.radicand)
  radicand = left.mul(right)
  outside = @fraction.mul(other.fraction)
  spec unscaled = outside.rational()
  fraction = outside.scaled(common)
  proof multiplying_keeps_the_value(
    self,
    other,
    common.value(),
    unscaled,
    fraction,
    radicand.value(),
  )
  Surd { fraction, radicand }
}

// Returns the sum of two terms. They have to have the same radicand, unless one is `:cancelled`.
internal fn Value.add(take self, take other: Value) -> Value {
  proved require self is not :forbidden(_), other is not :forbidden(_)

  claim result is not :forbidden(_)

  // Two values that are s and t times some root add up to s + t times it.
  claim every s: Rational {
    every t: Rational {
      every under_root: Rational {
        if under_root.over > 0
            and is_value(old self, s.signed_square().times(under_root))
            and is_value(old other, t.signed_square().times(under_root)) {
          is_value(result, s.plus(t).signed_square().times(under_root))
        }
      }
    }
  } by {
    sums_follow(old self, old other, result, s, t, under_root)
  }

  :nonzero(a) = self else return other
  :nonzero(b) = other else return self
  if a.radicand != b.radicand { panic("the terms of a sum have the same root") }

  fraction = a.fraction.add(b.fraction)
  prove fraction.rational().equals(fraction_of(self).plus(fraction_of(other)))
  prove fraction.numerator.is_zero() == (fraction.rational().over == 0)
  if fraction.numerator.is_zero() { return :cancelled }
  :nonzero(Surd { fraction, radicand: a.radicand })
}

// Returns the nearest double, or the even one of two that are equally near. A symbol can be too
// small for any double but 0.0 or -0.0 once its spins are in the hundreds. A product that's too
// large for one gives an infinity with its sign.
pub fn Value.to_float(self) -> F64 {
  :nonzero(Surd { fraction, radicand }) = self else return 0.0
  (over, under) = (fraction.numerator.magnitude.pow(2).mul(radicand), fraction.denominator.pow(2))

  // Take the root to over 64 bits, and add a last bit that says whether anything was left over.
  shift = max(66 + (under.bit_length() - over.bit_length()) / 2, 0)
  scaled = over.shl(2 * shift)
  root = long.divide(scaled, under).quotient.sqrt()
  is_inexact = root.pow(2).mul(under) != scaled
  bits = root.shl(1).to_integer().add_int(Int(is_inexact))

  size = bits.divide_to_float(Integer.from_int(1).shl(shift + 1)) else F64.infinity()
  if fraction.numerator.negative { -size } else { size }
}

// Returns the value's square, which for a normalized coefficient is a probability.
pub fn Value.squared(self) -> Fraction {
  spec signed = @signed_square()

  claim result.rational().equals(signed.negated_if(signed.over < 0))

  :nonzero(surd) = self else return Fraction.whole(0)
  Fraction { numerator, denominator } = surd.fraction
  with_sign(false, numerator.magnitude.pow(2), denominator.pow(2)).scaled(surd.radicand)
}
