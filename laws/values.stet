// The laws that exact values are those of the textbook formulas, DLMF 34.2.4 and 34.4.2.
//
// A value is compared by its square, with its sign kept, which is a fraction. Every number that's
// read from a Spin is twice that spin.

part of proved

spec fn twice(row: [Spin; 3]) -> [Int; 3] { [row[0].twice, row[1].twice, row[2].twice] }

spec fn three_j_bounds(j: [Spin; 3], m: [Spin; 3]) -> Bounds {
  (j1, j2, j3, m1, m2) = (j[0].twice, j[1].twice, j[2].twice, m[0].twice, m[1].twice)
  Bounds {
    lower: Triple { a: 0, b: (j2 - j3 - m1) / 2, c: (j1 - j3 + m2) / 2 },
    fourth: none,
    upper: Triple { a: (j1 + j2 - j3) / 2, b: (j1 - m1) / 2, c: (j2 + m2) / 2 },
  }
}

spec fn three_j_root(j: [Spin; 3], m: [Spin; 3]) -> Rational {
  (j1, j2, j3) = (j[0].twice, j[1].twice, j[2].twice)
  (m1, m2, m3) = (m[0].twice, m[1].twice, m[2].twice)
  plus = factorials_of((j1 + m1) / 2, (j2 + m2) / 2, (j3 + m3) / 2)
  minus = factorials_of((j1 - m1) / 2, (j2 - m2) / 2, (j3 - m3) / 2)
  racah.triangle(j1, j2, j3).times(Rational { over: plus * minus })
}

spec fn three_j_formula(j: [Spin; 3], m: [Spin; 3]) -> Rational {
  if not can_couple(j, m) { return Rational { over: 0 } }
  three_j_bounds(j, m).formula(three_j_root(j, m)).negated_if(phase(j, m) % 2 != 0)
}

spec fn has_four_triads(top: [Spin; 3], bottom: [Spin; 3]) -> Bool {
  (a, b, c, d, e, f) = (top[0], top[1], top[2], bottom[0], bottom[1], bottom[2])
  is_triad(a, b, c) and is_triad(a, e, f) and is_triad(d, b, f) and is_triad(d, e, c)
}

spec fn six_j_formula(top: [Spin; 3], bottom: [Spin; 3]) -> Rational {
  if not has_four_triads(top, bottom) { return Rational { over: 0 } }
  ([a, b, c], [d, e, f]) = (twice(top), twice(bottom))
  racah.six_j(Triple.of(a, b, c), Triple.of(d, e, f))
}

pub proof fn three_j_is_exact(j: [Spin; 3], m: [Spin; 3]) {
  claim if three_j(j, m).exact() returns found { is_value(found, three_j_formula(j, m)) }

  three_j_follows_the_formula(j, m)
}

pub proof fn six_j_is_exact(top: [Spin; 3], bottom: [Spin; 3]) {
  claim if six_j(top, bottom).exact() returns found { is_value(found, six_j_formula(top, bottom)) }

  six_j_follows_the_formula(top, bottom)
}

// It's (-1)^(j1 - j2 + m3) sqrt(2 j3 + 1) times the 3j symbol with m3 negated.
pub proof fn clebsch_gordan_is_exact(j: [Spin; 3], m: [Spin; 3]) {
  spec bottom = [m[0], m[1], m[2].negated()]
  spec weight =
    Rational { over: j[2].twice + 1 }.negated_if((j[0].twice - j[1].twice + m[2].twice) % 4 != 0)

  claim if clebsch_gordan(j, m).exact() returns found {
    is_value(found, three_j_formula(j, bottom).times(weight))
  }

  three_j_follows_the_formula(j, bottom)
  clebsch_gordan_is_weighted(j, m)
}

// It's (-1)^(j1 + j2 + j3 + total) sqrt((2 j12 + 1) (2 j23 + 1)) times a 6j symbol.
pub proof fn recoupling_is_exact(j: [Spin; 3], j12: Spin, j23: Spin, all: Spin) {
  spec top = [j[0], j[1], j12]
  spec bottom = [j[2], all, j23]
  spec weight =
    Rational { over: (j12.twice + 1) * (j23.twice + 1) }.negated_if((total(j) + all.twice) % 4 != 0)

  claim if recoupling(j, j12, j23, all).exact() returns found {
    is_value(found, six_j_formula(top, bottom).times(weight))
  }

  six_j_follows_the_formula(top, bottom)
  recoupling_is_weighted(j, j12, j23, all)
  weighting_keeps_the_value(
    recoupling(j, j12, j23, all),
    six_j(top, bottom),
    six_j_formula(top, bottom),
    weight,
  )
}
