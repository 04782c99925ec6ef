// Lemmas that a 9j symbol's standard square and sign stand for the one that was given.

part of proved

spec fn has_no_negative(rows: [[Spin; 3]; 3]) -> Bool {
  not (has_negative(rows[0]) or has_negative(rows[1]) or has_negative(rows[2]))
}

spec fn square_of(rows: [[Spin; 3]; 3]) -> Square {
  require has_no_negative(rows)

  ([a, b, c], [d, e, f], [g, h, i]) = (twice(rows[0]), twice(rows[1]), twice(rows[2]))
  Square { rows: [[a, b, c], [d, e, f], [g, h, i]] }
}

proof fn rearranging_keeps_the_signs(rows: [[Spin; 3]; 3], symmetry: Symmetry) {
  claim has_no_negative(rearranged(rows, symmetry)) == has_no_negative(rows)
}

proof fn arranges_alike(rows: [[Spin; 3]; 3], symmetry: Symmetry) {
  require has_no_negative(rows), has_no_negative(rearranged(rows, symmetry))

  claim square_of(rearranged(rows, symmetry)) == square_of(rows).arranged(symmetry)
  claim changes_sign(rows, symmetry) == square_of(rows).is_negated_by(symmetry)
}

spec fn standard_form(square: Square) -> Allowed {
  symmetry = square.to_standard()
  Allowed {
    standard: :nine_j(NineJ { square: square.arranged(symmetry) }),
    is_negated: square.is_negated_by(symmetry),
  }
}

proof fn has_its_form(rows: [[Spin; 3]; 3]) {
  spec form = form_of(nine_j(rows[0], rows[1], rows[2]))

  claim if not has_no_negative(rows) {
    form == :forbidden(:negative_spin)
  } else if not square_of(rows).nine().has_triads() {
    form == :forbidden(:triangle)
  } else if square_of(rows).is_own_opposite() {
    form == :forbidden(:parity)
  } else {
    form == :allowed(standard_form(square_of(rows)))
  }

  if Square.of([rows[0], rows[1], rows[2]]) is some(given) {
    prove has_no_negative(rows) and identical(given, square_of(rows))
  }
}

// The arrangement whose terms are added up.
spec fn summed(square: Square) -> Symmetry {
  square.to_standard().then(sums.to_fewest_terms(square.arranged(square.to_standard())))
}

proof fn nine_j_follows_the_formula(rows: [[Spin; 3]; 3]) {
  require has_no_negative(rows), first_rule_of_nine(rows) is none

  claim nine_j(rows[0], rows[1], rows[2]).signed_square()
    == nine_j_formula(rows, summed(square_of(rows)))

  square = square_of(rows)
  standard = square.arranged(square.to_standard())
  square.symmetries_combine(square.to_standard(), sums.to_fewest_terms(standard))
  rearranging_keeps_the_signs(rows, summed(square))
  arranges_alike(rows, summed(square))
  prove nine_j_formula(rows, summed(square)) == square.summed_by(summed(square))
  has_its_form(rows)
  nine_j_names_the_first_rule(rows)
  :allowed(Allowed { standard: :nine_j(nine), is_negated }) =
    form_of(nine_j(rows[0], rows[1], rows[2])) else return
  nine.is_weighted()
  fewest = sums.to_fewest_terms(standard)
  prove nine.weight() == Rational { over: 1 }
  prove nine.signed_square() == standard.summed_by(fewest)
  prove standard.arranged(fewest).nine() == square.arranged(summed(square)).nine()
  prove square.summed_by(summed(square)) == standard.summed_by(fewest).negated_if(is_negated) by {
    unfold square.summed_by(summed(square))
    unfold standard.summed_by(fewest)
  }
}

proof fn four_spin_recoupling_is_weighted(rows: [[Spin; 3]; 3]) {
  require first_rule_of_nine(rows) is none

  claim four_spin_recoupling(rows[0], rows[1], rows[2]).signed_square()
    == nine_j(rows[0], rows[1], rows[2]).signed_square().times(weight_of(rows))

  nine_j_names_the_first_rule(rows)
  has_its_form(rows)
  :allowed(Allowed { standard: :nine_j(plain), is_negated: sign }) =
    form_of(nine_j(rows[0], rows[1], rows[2])) else return
  :allowed(Allowed { standard: :nine_j(weighted), is_negated }) =
    form_of(four_spin_recoupling(rows[0], rows[1], rows[2])) else return
  prove weighted.square == plain.square and is_negated == sign
  prove plain.weight() == Rational { over: 1 } and weighted.weight() == weight_of(rows)
  plain.is_weighted()
  weighted.is_weighted()
}
