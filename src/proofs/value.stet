// Lemmas that a product of two values is the right number.

part of value

proof fn multiplying_keeps_the_value(a: Surd, b: Surd, common: Int, found: Surd) {
  spec (p, q) = (a.fraction.rational(), b.fraction.rational())
  spec (left, right) = (Value.nonzero(a).signed_square(), Value.nonzero(b).signed_square())
  spec whole = Rational { over: p.over * q.over * common, under: p.under * q.under }

  require common > 0, found.fraction.rational().equals(whole)
  require found.radicand.value() * (common * common) == a.radicand.value() * b.radicand.value()

  claim Value.nonzero(found).signed_square().equals(left.times(right))

  radicand = Rational { over: found.radicand.value() }
  rational.squares_are_equal(found.fraction.rational(), whole)
  rational.products_are_equal(
    found.fraction.rational().signed_square(),
    radicand,
    whole.signed_square(),
    radicand,
  )
  factor_comes_out(p, q, a.radicand.value(), b.radicand.value(), common, radicand.over)
}

proof fn factor_comes_out(p: Rational, q: Rational, m: Int, n: Int, common: Int, rest: Int) {
  require common > 0, rest * (common * common) == m * n

  claim p.times(q).times(Rational { over: common }).signed_square().times(Rational { over: rest })
    == p.signed_square()
      .times(Rational { over: m })
      .times(q.signed_square().times(Rational { over: n }))
}
