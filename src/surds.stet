// Products and sums of exact values, each in its one form. Every zero here is `:cancelled`.

part proofs/surds

import big { Nat }
import ./rational { Rational }
import ./shape { Count }
import ./value { Fraction, Surd, Value }

// Says that the value has this signed square, and is `:cancelled` just if that's 0.
pub spec fn is_value(found: Value, signed_square: Rational) -> Bool {
  found is not :forbidden(_)
    and found.signed_square().equals(signed_square)
    and found.is_zero() == (found.signed_square().over == 0)
}

pub fn product(left: Value, right: Value) -> Value {
  proved require is_value(left, left.signed_square()), is_value(right, right.signed_square())

  claim is_value(result, left.signed_square().times(right.signed_square()))
  claim every s: Rational {
    every t: Rational {
      if is_value(left, s) and is_value(right, t) { is_value(result, s.times(t)) }
    }
  } by {
    products_follow(left, right, result, s, t)
  }

  left.mul(right)
}

// The two have to have the same radicand, unless one of them is zero.
pub fn sum(take left: Value, take right: Value) -> Value {
  proved require is_value(left, left.signed_square()), is_value(right, right.signed_square())

  // Two values that are s and t times some root add up to s + t times it.
  claim every s: Rational {
    every t: Rational {
      every under_root: Rational {
        if under_root.over > 0
            and is_value(old left, s.signed_square().times(under_root))
            and is_value(old right, t.signed_square().times(under_root)) {
          is_value(result, s.plus(t).signed_square().times(under_root))
        }
      }
    }
  } by {
    sums_follow(old left, old right, result, s, t, under_root)
  }

  :nonzero(a) = left else return right
  :nonzero(b) = right else return left
  if a.radicand != b.radicand { panic("the terms of a sum have the same root") }

  fraction = a.fraction.add(b.fraction)
  prove fraction.rational().equals(fraction_of(left).plus(fraction_of(right)))
  prove fraction.numerator.is_zero() == (fraction.rational().over == 0)
  if fraction.numerator.is_zero() { return :cancelled }
  :nonzero(Surd.from_parts(fraction, a.radicand))
}

pub inline fn negated_if(take number: Value, is_negated: Bool) -> Value {
  claim every s: Rational {
    if is_value(old number, s) { is_value(result, s.negated_if(is_negated)) }
  }

  if is_negated { number.negated() } else { number }
}

pub fn root(n: Count) -> Value {
  require n > 0

  claim is_value(result, Rational { over: n })

  var outside = 1, inside: Int = n
  for factor in 2..=n.isqrt() {
    while inside % (factor * factor) == 0 {
      invariant outside > 0 and outside * outside * inside == n

      inside /= factor * factor
      outside *= factor
    }
  }

  :nonzero(Surd.from_parts(Fraction.whole(outside), Nat.from_u64(u64(inside))))
}
