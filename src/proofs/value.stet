// Lemmas that products and sums are the right numbers.

part of value

proof fn multiplying_keeps_the_value(
  a: Surd,
  b: Surd,
  common: Int,
  unscaled: Rational,
  fraction: Fraction,
  rest: Int,
) {
  spec found = fraction.rational()
  spec (p, q) = (a.fraction.rational(), b.fraction.rational())
  spec (left, right) = (Value.nonzero(a).signed_square(), Value.nonzero(b).signed_square())
  spec whole = Rational { over: p.over * q.over * common, under: p.under * q.under }

  require common > 0, unscaled.equals(p.times(q))
  require found.equals(unscaled.times(Rational { over: common }))
  require rest * (common * common) == a.radicand.value() * b.radicand.value()

  claim found.over != 0 and rest > 0
  claim signed_square(found.over, found.under, rest).equals(left.times(right))

  scale = Rational { over: common }
  rational.products_are_equal(unscaled, scale, p.times(q), scale)
  rational.equality_chains(found, unscaled.times(scale), whole)

  radicand = Rational { over: rest }
  rational.squares_are_equal(found, whole)
  rational.products_are_equal(found.signed_square(), radicand, whole.signed_square(), radicand)
  factor_comes_out(p, q, a.radicand.value(), b.radicand.value(), common, rest)
}

proof fn factor_comes_out(p: Rational, q: Rational, m: Int, n: Int, common: Int, rest: Int) {
  require common > 0, rest * (common * common) == m * n

  claim p.times(q).times(Rational { over: common }).signed_square().times(Rational { over: rest })
    == p.signed_square()
      .times(Rational { over: m })
      .times(q.signed_square().times(Rational { over: n }))
}

// `common` comes out of both denominators, and then `cancelled` out of that and the numerator.
proof fn adding_keeps_the_value(
  p: Rational,
  q: Rational,
  left: Int,
  right: Int,
  common: Int,
  over: Int,
  under: Int,
  cancelled: Int,
) {
  require left * common == p.under, right * common == q.under
  require over * cancelled == p.over * right + q.over * left, under * cancelled == common

  claim over * p.plus(q).under == p.plus(q).over * (under * left * right)
}
