// Lemmas that a number has the series' value, before it's reduced and after.

part of exact

proof fn factors_and_total_give_the_value(series: Series, factored: factoring.Factored) {
  spec first = factored.first_term.value()
  spec total = series.total(first, series.steps + 1)
  spec (over, under, radicand) =
    (factored.numerator.value(), factored.denominator.value(), factored.radicand.value())

  require factored.is_positive(), series.has_whole_terms(first), factored.keeps_value_of(series)

  claim value.signed_square(total * over, under, radicand).equals(series.signed_square())

  series.total_is_the_scaled_sum(first, series.steps + 1)
  outside = Rational { over: over * over * radicand, under: under * under }
  scaled_squares(
    total,
    series.scale(first),
    series.partial_sum(series.steps + 1),
    outside,
    series.under_root(),
  )
  splits_square(total, over, under, radicand)
}

proof fn splits_square(total: Int, over: Int, under: Int, radicand: Int) {
  require over > 0, under > 0

  claim value.signed_square(total * over, under, radicand)
    == Rational { over: total }.signed_square()
      .times(Rational { over: over * over * radicand, under: under * under })
}

proof fn scaled_squares(
  total: Int,
  scale: Rational,
  sum: Rational,
  outside: Rational,
  root: Rational,
) {
  spec square = Rational { over: total }.signed_square()

  require scale.over > 0, Rational { over: total }.times(scale).equals(sum)
  require outside.equals(scale.times(scale).times(root))

  claim square.times(outside).equals(sum.signed_square().times(root))

  scaled = Rational { over: total }.times(scale)
  rational.products_are_equal(scaled.signed_square(), root, sum.signed_square(), root)
  rational.products_are_equal(square, outside, square, scale.times(scale).times(root))
  prove square.times(scale.times(scale).times(root)) == scaled.signed_square().times(root)
}

proof fn cancelling_keeps_the_value(
  sum: Int,
  over: Int,
  under: Int,
  radicand: Int,
  new_size: Int,
  new_under: Int,
) {
  spec new_sum = if sum < 0 { -new_size } else { new_size }
  spec new_square = value.signed_square(new_sum * over, new_under, radicand)

  require sum != 0, over > 0, under > 0, radicand > 0, new_under > 0
  require new_size * under == sum.abs() * new_under

  claim new_square.equals(value.signed_square(sum * over, under, radicand)) and new_square.over != 0

  before = Rational { over: sum * over, under }
  after = Rational { over: new_sum * over, under: new_under }
  prove new_size > 0 and after.equals(before)
}
