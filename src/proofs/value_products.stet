// Lemmas that a product of values is the right number.

part of value

proof fn multiplying_keeps_the_value(
  a: Surd,
  b: Surd,
  common: Int,
  unscaled: Rational,
  fraction: Fraction,
  rest: Int,
) {
  spec found = fraction.rational()
  spec (p, q) = (a.fraction.rational(), b.fraction.rational())
  spec (left, right) = (Value.nonzero(a).signed_square(), Value.nonzero(b).signed_square())
  spec whole = Rational { over: p.over * q.over * common, under: p.under * q.under }

  require common > 0, unscaled.equals(p.times(q))
  require found.equals(unscaled.times(Rational { over: common }))
  require rest * (common * common) == a.radicand.value() * b.radicand.value()

  claim found.over != 0 and rest > 0
  claim signed_square(found.over, found.under, rest).equals(left.times(right))

  scale = Rational { over: common }
  rational.products_are_equal(unscaled, scale, p.times(q), scale)
  rational.equality_chains(found, unscaled.times(scale), whole)

  radicand = Rational { over: rest }
  rational.squares_are_equal(found, whole)
  rational.products_are_equal(found.signed_square(), radicand, whole.signed_square(), radicand)
  factor_comes_out(p, q, a.radicand.value(), b.radicand.value(), common, rest)
}

proof fn factor_comes_out(p: Rational, q: Rational, m: Int, n: Int, common: Int, rest: Int) {
  require common > 0, rest * (common * common) == m * n

  claim p.times(q).times(Rational { over: common }).signed_square().times(Rational { over: rest })
    == p.signed_square()
      .times(Rational { over: m })
      .times(q.signed_square().times(Rational { over: n }))
}

proof fn products_follow(left: Value, right: Value, found: Value, s: Rational, t: Rational) {
  require is_value(left, s), is_value(right, t)
  require is_value(found, left.signed_square().times(right.signed_square()))

  claim is_value(found, s.times(t))

  rational.products_are_equal(left.signed_square(), right.signed_square(), s, t)
}
