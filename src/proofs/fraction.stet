// A lemma that a sum of fractions is the right number.

part of value

// `common` comes out of both denominators, and then `cancelled` out of that and the numerator.
proof fn adding_keeps_the_value(
  p: Rational,
  q: Rational,
  left: Int,
  right: Int,
  common: Int,
  over: Int,
  under: Int,
  cancelled: Int,
) {
  require left * common == p.under, right * common == q.under
  require over * cancelled == p.over * right + q.over * left, under * cancelled == common

  claim over * p.plus(q).under == p.plus(q).over * (under * left * right)
}
