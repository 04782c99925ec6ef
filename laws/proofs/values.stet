// Lemmas that a symbol's standard form and sign stand for the textbook formula.

part of proved

// Says that two numbers are written alike, or else are both 0.
spec fn is_same(a: Rational, b: Rational) -> Bool { a == b or (a.over == 0 and b.over == 0) }

proof fn three_j_shape_has_the_value(a: [Int; 3], b: [Int; 3]) {
  spec bounds = Bounds {
    lower: Triple.of(a[0], a[1], a[2]),
    fourth: none,
    upper: Triple.of(b[0], b[1], b[2]),
  }

  require are_bounds(a, b)

  claim if of_three_j(a, b) is some((shape, is_negated)) {
    shape.bounds().signed_square().negated_if(is_negated) == bounds.with_phase()
  } else {
    bounds.with_phase().over == 0
  }

  (first, last) = (bounds.first(), bounds.last())
  backward = bounds.reversed(last)
  racah.reversing_keeps_the_size(bounds, last)
  if of_three_j(a, b) is some((shape, is_negated)) {
    sorted = shape.bounds()
    if is_shifted(bounds, sorted, -first) and is_negated == (first % 2 != 0) {
      racah.shifting_keeps_the_value(bounds, sorted, -first)
    } else {
      prove is_shifted(backward, sorted, 0) and is_negated == (last % 2 != 0)
    }
  } else {
    prove is_shifted(bounds, backward, -first) and (last - first) % 2 != 0
    racah.shifting_keeps_the_value(bounds, backward, -first)
  }
}

spec fn is_shifted(x: Bounds, y: Bounds, shift: Int) -> Bool {
  y.lower.is_like(x.lower.plus(shift)) and y.upper.is_like(x.upper.plus(shift))
}

proof fn three_j_roots_match(j: [Spin; 3], m: [Spin; 3]) {
  spec bounds = three_j_bounds(j, m)

  require can_couple(j, m)

  claim bounds.under_root() == three_j_root(j, m)

  (j1, j2, j3) = (j[0].twice, j[1].twice, j[2].twice)
  (m1, m2, m3) = (m[0].twice, m[1].twice, m[2].twice)
  x = Triple { a: (j1 + j2 - j3) / 2, b: (j2 + m2) / 2, c: (j1 - m1) / 2 }
  y = Triple { a: (j1 + j3 - j2) / 2, b: (j1 + m1) / 2, c: (j3 - m3) / 2 }
  z = Triple { a: (j2 + j3 - j1) / 2, b: (j3 + m3) / 2, c: (j2 - m2) / 2 }
  racah.factorials_commute(bounds.upper.plus(-bounds.lower.a), x)
  racah.factorials_commute(bounds.upper.plus(-bounds.lower.b), y)
  racah.factorials_commute(bounds.upper.plus(-bounds.lower.c), z)
  racah.factorials_transpose(x, y, z)
  racah.factorials_commute(Triple { a: x.a, b: y.a, c: z.a }, Triple { a: x.a, b: z.a, c: y.a })
  racah.factorials_commute(Triple { a: x.b, b: y.b, c: z.b }, Triple { a: y.b, b: x.b, c: z.b })
  racah.factorials_commute(Triple { a: x.c, b: y.c, c: z.c }, Triple { a: x.c, b: z.c, c: y.c })
  prove bounds.under_root().over
    == factorials_of(x.a, z.a, y.a) * factorials_of(y.b, x.b, z.b) * factorials_of(x.c, z.c, y.c)
}

proof fn three_j_follows_the_formula(j: [Spin; 3], m: [Spin; 3]) {
  claim is_same(three_j(j, m).signed_square(), three_j_formula(j, m))

  three_j_is_forbidden_by_just_the_rules(j, m)
  if can_couple(j, m) {
    bounds = three_j_bounds(j, m)
    three_j_shape_has_the_value(lower_bounds(j, m), upper_bounds(j, m))
    three_j_roots_match(j, m)
    prove bounds.formula(three_j_root(j, m)) == bounds.with_phase() by {
      unfold bounds.signed_square()
    }

    prove is_same(
      three_j(j, m).signed_square(),
      bounds.with_phase().negated_if(phase(j, m) % 2 != 0),
    )
  }
}

proof fn six_j_follows_the_formula(top: [Spin; 3], bottom: [Spin; 3]) {
  claim is_same(six_j(top, bottom).signed_square(), six_j_formula(top, bottom))

  if has_four_triads(top, bottom) {
    shapes.six_j_rows_have_the_value(twice(top), twice(bottom))
    prove six_j(top, bottom).signed_square() == six_j_formula(top, bottom)
  }
}

proof fn clebsch_gordan_is_weighted(j: [Spin; 3], m: [Spin; 3]) {
  spec weight =
    Rational { over: j[2].twice + 1 }.negated_if((j[0].twice - j[1].twice + m[2].twice) % 4 != 0)

  claim clebsch_gordan(j, m).signed_square()
    == three_j(j, [m[0], m[1], m[2].negated()]).signed_square().times(weight)
}

proof fn recoupling_is_weighted(j: [Spin; 3], j12: Spin, j23: Spin, all: Spin) {
  spec weight =
    Rational { over: (j12.twice + 1) * (j23.twice + 1) }.negated_if((total(j) + all.twice) % 4 != 0)

  claim recoupling(j, j12, j23, all).signed_square()
    == six_j([j[0], j[1], j12], [j[2], all, j23]).signed_square().times(weight)
}

proof fn weighting_keeps_the_value(
  weighted: Symbol,
  plain: Symbol,
  formula: Rational,
  weight: Rational,
) {
  require is_same(plain.signed_square(), formula),
    weighted.signed_square() == plain.signed_square().times(weight)

  claim is_same(weighted.signed_square(), formula.times(weight))
}

// The arrangement whose terms are added up.
spec fn summed(square: Square) -> Symmetry {
  square.to_standard().then(sums.to_fewest_terms(square.arranged(square.to_standard())))
}

proof fn nine_j_follows_the_formula(rows: [[Spin; 3]; 3]) {
  require has_no_negative(rows), first_rule_of_nine(rows) is none

  claim nine_j(rows[0], rows[1], rows[2]).signed_square()
    == nine_j_formula(rows, summed(square_of(rows)))

  square = square_of(rows)
  standard = square.arranged(square.to_standard())
  square.symmetries_combine(square.to_standard(), sums.to_fewest_terms(standard))
  rearranging_keeps_the_signs(rows, summed(square))
  arranges_alike(rows, summed(square))
  prove nine_j_formula(rows, summed(square)) == square.summed_by(summed(square))
  has_its_form(rows)
  nine_j_names_the_first_rule(rows)
  :allowed(Allowed { standard: :nine_j(nine), is_negated }) =
    form_of(nine_j(rows[0], rows[1], rows[2])) else return
  nine.is_weighted()
  fewest = sums.to_fewest_terms(standard)
  prove nine.weight() == Rational { over: 1 }
  prove nine.signed_square() == standard.summed_by(fewest)
  prove standard.arranged(fewest).nine() == square.arranged(summed(square)).nine()
  prove square.summed_by(summed(square)) == standard.summed_by(fewest).negated_if(is_negated) by {
    unfold square.summed_by(summed(square))
    unfold standard.summed_by(fewest)
  }
}

proof fn four_spin_recoupling_is_weighted(rows: [[Spin; 3]; 3]) {
  require first_rule_of_nine(rows) is none

  claim four_spin_recoupling(rows[0], rows[1], rows[2]).signed_square()
    == nine_j(rows[0], rows[1], rows[2]).signed_square().times(weight_of(rows))

  nine_j_names_the_first_rule(rows)
  has_its_form(rows)
  :allowed(Allowed { standard: :nine_j(plain), is_negated: sign }) =
    form_of(nine_j(rows[0], rows[1], rows[2])) else return
  :allowed(Allowed { standard: :nine_j(weighted), is_negated }) =
    form_of(four_spin_recoupling(rows[0], rows[1], rows[2])) else return
  prove weighted.square == plain.square and is_negated == sign
  prove plain.weight() == Rational { over: 1 } and weighted.weight() == weight_of(rows)
  plain.is_weighted()
  weighted.is_weighted()
}
