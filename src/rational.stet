// Fractions of any size, for claims. They needn't be in lowest terms.

pub spec data Rational { over: Int, under: Int = 1 } where under > 0

pub spec fn Rational.equals(self, other: Rational) -> Bool {
  @over * other.under == other.over * @under
}

pub spec fn Rational.plus(self, other: Rational) -> Rational {
  Rational { over: @over * other.under + other.over * @under, under: @under * other.under }
}

pub spec fn Rational.times(self, other: Rational) -> Rational {
  Rational { over: @over * other.over, under: @under * other.under }
}

pub spec fn Rational.negated_if(self, is_negated: Bool) -> Rational {
  Rational { over: if is_negated { -@over } else { @over }, under: @under }
}

// The square of a number, with that number's sign. Unlike the number, it needs no square root, and
// it's different for any two numbers.
pub spec fn Rational.signed_square(self) -> Rational {
  Rational { over: @over * @over.abs(), under: @under * @under }
}

pub proof fn equality_chains(a: Rational, b: Rational, c: Rational) {
  require a.equals(b), b.equals(c)

  claim a.equals(c)
}

pub proof fn sums_are_equal(a: Rational, b: Rational, c: Rational, d: Rational) {
  require a.equals(c), b.equals(d)

  claim a.plus(b).equals(c.plus(d))
}

pub proof fn products_are_equal(a: Rational, b: Rational, c: Rational, d: Rational) {
  require a.equals(c), b.equals(d)

  claim a.times(b).equals(c.times(d))
}

pub proof fn squares_are_equal(a: Rational, b: Rational) {
  require a.equals(b)

  claim a.signed_square().equals(b.signed_square())
}

pub proof fn squares_multiply(a: Rational, b: Rational) {
  claim a.times(b).signed_square() == a.signed_square().times(b.signed_square())
}
