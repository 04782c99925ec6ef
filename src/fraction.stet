// Fractions in lowest terms, and their arithmetic. This is a part of the module `value`, since a
// value holds a fraction, and a fraction turns into a value.

part of value

// A fraction in lowest terms.
pub type Fraction { pub readonly numerator: Integer, pub readonly denominator: Nat }
  where not denominator.is_zero()

// The caller has to know that the two have no common factor.
internal inline fn Fraction.from_parts(take numerator: Integer, take denominator: Nat) -> Fraction {
  Fraction { numerator, denominator }
}

// The number that the fraction stands for, for claims.
pub spec fn Fraction.rational(self) -> Rational {
  Rational { over: @numerator.value(), under: @denominator.value() }
}

pub Fraction is Shown {
  fn text(self) -> Text {
    if is_one(@denominator) { "{@numerator}" } else { "{@numerator}/{@denominator}" }
  }
}

// Returns numerator / denominator, in lowest terms.
pub fn Fraction.new(numerator: Integer, denominator: Nat) -> Fraction {
  require not denominator.is_zero()

  claim result.rational().equals(Rational { over: numerator.value(), under: denominator.value() })

  (over, under, _) = gcd.cancel(numerator.magnitude, denominator)
  with_sign(numerator.negative, over, under)
}

pub fn Fraction.whole(n: Int) -> Fraction {
  claim result.rational() == Rational { over: n }

  Fraction { numerator: Integer.from_int(n), denominator: Nat.from_u64(1) }
}

// Returns the fraction as an exact value. It can't be 0, since that zero would have no cause.
pub fn Fraction.to_value(take self) -> Value {
  require not @numerator.is_zero()

  claim result.signed_square() == (old self).rational().signed_square()

  :nonzero(Surd { fraction: self, radicand: Nat.from_u64(1) })
}

pub fn Fraction.add(self, other: Fraction) -> Fraction {
  claim result.rational().equals(@rational().plus(other.rational()))

  if @is_tiny() and other.is_tiny() {
    sum = long.multiply(@numerator, other.denominator)
      .add(long.multiply(other.numerator, @denominator))
    return Fraction(sum, @denominator.mul(other.denominator))
  }

  // Only what the denominators share can cancel against the sum.
  (left, right, common) = gcd.cancel(@denominator, other.denominator)
  sum = long.multiply(@numerator, right).add(long.multiply(other.numerator, left))
  (over, under, cancelled) = gcd.cancel(sum.magnitude, common)
  proof adding_keeps_the_value(
    @rational(),
    other.rational(),
    left.value(),
    right.value(),
    common.value(),
    if sum.negative { -over.value() } else { over.value() },
    under.value(),
    cancelled.value(),
  )
  with_sign(sum.negative, over, under.mul(left).mul(right))
}

pub fn Fraction.mul(self, other: Fraction) -> Fraction {
  claim result.rational().equals(@rational().times(other.rational()))

  if @is_tiny() and other.is_tiny() {
    return Fraction(@numerator.mul(other.numerator), @denominator.mul(other.denominator))
  }

  // A numerator can only cancel against the other denominator. So if either fraction is short, no
  // gcd is of two long numbers.
  (a, d, _) = gcd.cancel(@numerator.magnitude, other.denominator)
  (c, b, _) = gcd.cancel(other.numerator.magnitude, @denominator)
  with_sign(@numerator.negative != other.numerator.negative, a.mul(c), b.mul(d))
}

fn Fraction.scaled(take self, factor: Nat) -> Fraction {
  claim result.rational().equals((old self).rational().times(Rational { over: factor.value() }))

  if is_one(factor) { return self }
  (over, under, _) = gcd.cancel(factor, @denominator)
  Fraction { numerator: long.multiply(@numerator, over), denominator: under }
}

// The sides of two such fractions multiply within a word, where one gcd is quicker than two.
fn Fraction.is_tiny(self) -> Bool {
  @numerator.magnitude.bit_length() <= 32 and @denominator.bit_length() <= 32
}

fn with_sign(is_negative: Bool, take over: Nat, take under: Nat) -> Fraction {
  Fraction { numerator: Integer.from_sign_and_magnitude(is_negative, over), denominator: under }
}
