// Exact values are those of the textbook formulas, DLMF 34.2.4, 34.4.2 and 34.6.2, whose sums are
// in src/racah.stet.
//
// A value is compared by its square, with its sign kept, which is a fraction.

part of proved

spec fn three_j_bounds(j: [Spin; 3], m: [Spin; 3]) -> Bounds {
  (j1, j2, j3, m1, m2) = (j[0].twice, j[1].twice, j[2].twice, m[0].twice, m[1].twice)
  Bounds {
    lower: Triple { a: 0, b: (j2 - j3 - m1) / 2, c: (j1 - j3 + m2) / 2 },
    fourth: none,
    upper: Triple { a: (j1 + j2 - j3) / 2, b: (j1 - m1) / 2, c: (j2 + m2) / 2 },
  }
}

spec fn three_j_root(j: [Spin; 3], m: [Spin; 3]) -> Rational {
  (j1, j2, j3) = (j[0].twice, j[1].twice, j[2].twice)
  (m1, m2, m3) = (m[0].twice, m[1].twice, m[2].twice)
  plus = factorials_of((j1 + m1) / 2, (j2 + m2) / 2, (j3 + m3) / 2)
  minus = factorials_of((j1 - m1) / 2, (j2 - m2) / 2, (j3 - m3) / 2)
  racah.triangle(j1, j2, j3).times(Rational { over: plus * minus })
}

spec fn three_j_formula(j: [Spin; 3], m: [Spin; 3]) -> Rational {
  if not can_couple(j, m) { return Rational { over: 0 } }
  three_j_bounds(j, m).formula(three_j_root(j, m)).negated_if(phase(j, m) % 2 != 0)
}

spec fn six_j_formula(top: [Spin; 3], bottom: [Spin; 3]) -> Rational {
  if not has_four_triads(top, bottom) { return Rational { over: 0 } }
  ([a, b, c], [d, e, f]) = (twice(top), twice(bottom))
  racah.six_j(Triple.of(a, b, c), Triple.of(d, e, f))
}

pub proof fn three_j_is_exact(j: [Spin; 3], m: [Spin; 3]) {
  claim if three_j(j, m).exact() returns found { is_value(found, three_j_formula(j, m)) }

  three_j_follows_the_formula(j, m)
}

pub proof fn six_j_is_exact(top: [Spin; 3], bottom: [Spin; 3]) {
  claim if six_j(top, bottom).exact() returns found { is_value(found, six_j_formula(top, bottom)) }

  six_j_follows_the_formula(top, bottom)
}

// It's (-1)^(j1 - j2 + m3) sqrt(2 j3 + 1) times the 3j symbol with m3 negated.
pub proof fn clebsch_gordan_is_exact(j: [Spin; 3], m: [Spin; 3]) {
  spec bottom = [m[0], m[1], m[2].negated()]
  spec weight =
    Rational { over: j[2].twice + 1 }.negated_if((j[0].twice - j[1].twice + m[2].twice) % 4 != 0)

  claim if clebsch_gordan(j, m).exact() returns found {
    is_value(found, three_j_formula(j, bottom).times(weight))
  }

  three_j_follows_the_formula(j, bottom)
  clebsch_gordan_is_weighted(j, m)
}

// It's (-1)^(j1 + j2 + j3 + total) sqrt((2 j12 + 1) (2 j23 + 1)) times a 6j symbol.
pub proof fn recoupling_is_exact(j: [Spin; 3], j12: Spin, j23: Spin, all: Spin) {
  spec top = [j[0], j[1], j12]
  spec bottom = [j[2], all, j23]
  spec weight =
    Rational { over: (j12.twice + 1) * (j23.twice + 1) }.negated_if((total(j) + all.twice) % 4 != 0)

  claim if recoupling(j, j12, j23, all).exact() returns found {
    is_value(found, six_j_formula(top, bottom).times(weight))
  }

  six_j_follows_the_formula(top, bottom)
  recoupling_is_weighted(j, j12, j23, all)
  weighting_keeps_the_value(
    recoupling(j, j12, j23, all),
    six_j(top, bottom),
    six_j_formula(top, bottom),
    weight,
  )
}

// The symbol's square, with its sign, going by DLMF 34.6.2 for one of its arrangements. That all 72
// give the same is a theorem (DLMF 34.7), which is tested here but not proved.
spec fn nine_j_formula(rows: [[Spin; 3]; 3], symmetry: Symmetry) -> Rational {
  nine_of(rearranged(rows, symmetry)).signed_square().negated_if(changes_sign(rows, symmetry))
}

pub proof fn nine_j_is_exact(rows: [[Spin; 3]; 3]) {
  require first_rule_of_nine(rows) is none

  claim if nine_j(rows[0], rows[1], rows[2]).exact() returns found {
    any symmetry: Symmetry { is_value(found, nine_j_formula(rows, symmetry)) }
  }

  nine_j_follows_the_formula(rows)
}

// It's sqrt((2c + 1) (2f + 1) (2g + 1) (2h + 1)) times the 9j symbol.
pub proof fn four_spin_recoupling_is_exact(rows: [[Spin; 3]; 3]) {
  require first_rule_of_nine(rows) is none

  claim if four_spin_recoupling(rows[0], rows[1], rows[2]).exact() returns found {
    any symmetry: Symmetry {
      is_value(found, nine_j_formula(rows, symmetry).times(weight_of(rows)))
    }
  }

  nine_j_follows_the_formula(rows)
  four_spin_recoupling_is_weighted(rows)
}

spec fn weight_of(rows: [[Spin; 3]; 3]) -> Rational {
  nine = nine_of(rows)
  Rational { over: (nine.c + 1) * (nine.f + 1) * (nine.g + 1) * (nine.h + 1) }
}
