// The laws of 9j symbols, and of the coefficient of four spins. Their sum is in src/racah.stet.

part of proved

spec fn nine_of(rows: [[Spin; 3]; 3]) -> Nine {
  ([a, b, c], [d, e, f], [g, h, i]) = (twice(rows[0]), twice(rows[1]), twice(rows[2]))
  Nine { a, b, c, d, e, f, g, h, i }
}

spec fn columns_of(rows: [[Spin; 3]; 3]) -> [[Spin; 3]; 3] {
  [[a, b, c], [d, e, f], [g, h, i]] = rows
  [[a, d, g], [b, e, h], [c, f, i]]
}

spec fn is_odd_in_all(rows: [[Spin; 3]; 3]) -> Bool {
  (total(rows[0]) + total(rows[1]) + total(rows[2])) % 4 != 0
}

spec fn has_equal_lines(lines: [[Spin; 3]; 3]) -> Bool {
  lines[0] == lines[1] or lines[0] == lines[2] or lines[1] == lines[2]
}

spec fn first_rule_of_nine(rows: [[Spin; 3]; 3]) -> Rule? {
  if has_negative(rows[0]) or has_negative(rows[1]) or has_negative(rows[2]) {
    return Rule.negative_spin
  }

  if not nine_of(rows).has_triads() { return Rule.triangle }
  if is_odd_in_all(rows) and (has_equal_lines(rows) or has_equal_lines(columns_of(rows))) {
    Rule.parity
  } else {
    none
  }
}

pub proof fn nine_j_names_the_first_rule(rows: [[Spin; 3]; 3]) {
  claim nine_j(rows[0], rows[1], rows[2]).broken_rule() == first_rule_of_nine(rows)
  claim four_spin_recoupling(rows[0], rows[1], rows[2]).broken_rule() == first_rule_of_nine(rows)
}

spec fn in_order<T: Exact>(three: [T; 3], order: Order) -> [T; 3] {
  [a, b, c] = three
  match order {
    :abc => [a, b, c]
    :bca => [b, c, a]
    :cab => [c, a, b]
    :bac => [b, a, c]
    :acb => [a, c, b]
    :cba => [c, b, a]
  }
}

// The 72 arrangements, written apart from the code's.
spec fn rearranged(rows: [[Spin; 3]; 3], symmetry: Symmetry) -> [[Spin; 3]; 3] {
  opaque

  [top, middle, bottom] = in_order(rows, symmetry.rows)
  moved = [
    in_order(top, symmetry.columns),
    in_order(middle, symmetry.columns),
    in_order(bottom, symmetry.columns),
  ]
  if symmetry.is_transposed { columns_of(moved) } else { moved }
}

// Each swap of two rows or two columns multiplies the symbol by -1 to the power of its total.
spec fn changes_sign(rows: [[Spin; 3]; 3], symmetry: Symmetry) -> Bool {
  is_odd_in_all(rows)
    and (symmetry.rows is :bac | :acb | :cba) != (symmetry.columns is :bac | :acb | :cba)
}

// `symmetric_symbols_agree` carries this over to their values.
pub proof fn nine_j_has_72_symmetries(rows: [[Spin; 3]; 3], symmetry: Symmetry) {
  spec original = nine_j(rows[0], rows[1], rows[2])
  spec moved = rearranged(rows, symmetry)

  claim nine_j(moved[0], moved[1], moved[2])
    == if changes_sign(rows, symmetry) { original.negated() } else { original }

  has_its_form(rows)
  has_its_form(moved)
  rearranging_keeps_the_signs(rows, symmetry)
  if has_no_negative(rows) {
    square = square_of(rows)
    arranges_alike(rows, symmetry)
    square.keeps_triangles(symmetry)
    square.keeps_its_rules(symmetry)
    square.arrangements_agree(symmetry)
  }
}

// The symbol's square, with its sign, going by DLMF 34.6.2 for one of its arrangements. That all 72
// give the same is a theorem (DLMF 34.7), which is tested here but not proved.
spec fn nine_j_formula(rows: [[Spin; 3]; 3], symmetry: Symmetry) -> Rational {
  nine_of(rearranged(rows, symmetry)).signed_square().negated_if(changes_sign(rows, symmetry))
}

pub proof fn nine_j_is_exact(rows: [[Spin; 3]; 3]) {
  require first_rule_of_nine(rows) is none

  claim if nine_j(rows[0], rows[1], rows[2]).exact() returns found {
    any symmetry: Symmetry { is_value(found, nine_j_formula(rows, symmetry)) }
  }

  nine_j_follows_the_formula(rows)
}

// It's sqrt((2c + 1) (2f + 1) (2g + 1) (2h + 1)) times the 9j symbol.
pub proof fn four_spin_recoupling_is_exact(rows: [[Spin; 3]; 3]) {
  require first_rule_of_nine(rows) is none

  claim if four_spin_recoupling(rows[0], rows[1], rows[2]).exact() returns found {
    any symmetry: Symmetry {
      is_value(found, nine_j_formula(rows, symmetry).times(weight_of(rows)))
    }
  }

  nine_j_follows_the_formula(rows)
  four_spin_recoupling_is_weighted(rows)
}

spec fn weight_of(rows: [[Spin; 3]; 3]) -> Rational {
  nine = nine_of(rows)
  Rational { over: (nine.c + 1) * (nine.f + 1) * (nine.g + 1) * (nine.h + 1) }
}

pub proof fn tables_hold_nine_js_up_to_their_spin(
  floats: FloatTable,
  values: ExactTable,
  kind: Kind,
  max_spin: Spin,
  rows: [[Spin; 3]; 3],
) {
  spec symbol = nine_j(rows[0], rows[1], rows[2])
  spec columns = columns_of(rows)
  spec is_small = every i in 0..3 { max(total(rows[i]), total(columns[i])) <= 3 * max_spin.twice }
  spec is_held = symbol.broken_rule() is not none or (kind == :nine_j and is_small)

  require max_spin.twice >= 0

  claim if floats.is_for(kind, max_spin) { floats.holds(symbol) == is_held }
  claim if values.is_for(kind, max_spin) { values.holds(symbol) == is_held }

  has_its_form(rows)
  if has_no_negative(rows) {
    square = square_of(rows)
    square.keeps_its_rules(square.to_standard())
    prove if square.nine().has_triads() {
      is_small == (square.perimeter() <= 3 * max_spin.twice / 2)
    }
  }
}

pub proof fn tables_hold_only_plain_four_spin_recouplings(
  floats: FloatTable,
  values: ExactTable,
  rows: [[Spin; 3]; 3],
) {
  spec symbol = four_spin_recoupling(rows[0], rows[1], rows[2])
  spec nine = nine_of(rows)

  claim if floats.holds(symbol) or values.holds(symbol) {
    symbol.broken_rule() is not none
      or (nine.c == 0 and nine.f == 0 and nine.g == 0 and nine.h == 0)
  }
}
