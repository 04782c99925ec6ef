// Lemmas that a 9j symbol's standard square and sign stand for the one that was given.

part of proved

spec fn has_no_negative(rows: [[Spin; 3]; 3]) -> Bool {
  not (has_negative(rows[0]) or has_negative(rows[1]) or has_negative(rows[2]))
}

spec fn square_of(rows: [[Spin; 3]; 3]) -> Square {
  require has_no_negative(rows)

  ([a, b, c], [d, e, f], [g, h, i]) = (twice(rows[0]), twice(rows[1]), twice(rows[2]))
  Square { rows: [[a, b, c], [d, e, f], [g, h, i]] }
}

proof fn rearranging_keeps_the_signs(rows: [[Spin; 3]; 3], symmetry: Symmetry) {
  claim has_no_negative(rearranged(rows, symmetry)) == has_no_negative(rows)
}

proof fn arranges_alike(rows: [[Spin; 3]; 3], symmetry: Symmetry) {
  require has_no_negative(rows), has_no_negative(rearranged(rows, symmetry))

  claim square_of(rearranged(rows, symmetry)) == square_of(rows).arranged(symmetry)
  claim changes_sign(rows, symmetry) == square_of(rows).is_negated_by(symmetry)
}

spec fn standard_form(square: Square) -> Allowed {
  symmetry = square.to_standard()
  Allowed {
    standard: :nine_j(NineJ { square: square.arranged(symmetry) }),
    is_negated: square.is_negated_by(symmetry),
  }
}

proof fn has_its_form(rows: [[Spin; 3]; 3]) {
  spec form = form_of(nine_j(rows[0], rows[1], rows[2]))

  claim if not has_no_negative(rows) {
    form == :forbidden(:negative_spin)
  } else if not square_of(rows).nine().has_triads() {
    form == :forbidden(:triangle)
  } else if square_of(rows).is_own_opposite() {
    form == :forbidden(:parity)
  } else {
    form == :allowed(standard_form(square_of(rows)))
  }

  if Square.of([rows[0], rows[1], rows[2]]) is some(given) {
    prove has_no_negative(rows) and identical(given, square_of(rows))
  }
}
