// Lemmas that a symbol's shape and sign stand for the textbook formula.

part of proved

// Says that two numbers are written alike, or else are both 0.
spec fn is_same(a: Rational, b: Rational) -> Bool { a == b or (a.over == 0 and b.over == 0) }

spec fn triple_of(numbers: [Int; 3]) -> Triple {
  Triple { a: numbers[0], b: numbers[1], c: numbers[2] }
}

// The signed square of the formula with these bounds.
spec fn square_of(bounds: Bounds) -> Rational {
  bounds.signed_square().negated_if(bounds.first() % 2 != 0)
}

proof fn three_j_shape_has_the_value(a: [Int; 3], b: [Int; 3]) {
  spec bounds = Bounds { lower: triple_of(a), fourth: none, upper: triple_of(b) }

  require are_bounds(a, b)

  claim if of_three_j(a, b) is some((shape, is_negated)) {
    shape.bounds().signed_square().negated_if(is_negated) == square_of(bounds)
  } else {
    square_of(bounds).over == 0
  }

  (first, last) = (bounds.first(), bounds.last())
  backward = bounds.reversed(last)
  racah.reversing_keeps_the_size(bounds, last)
  if of_three_j(a, b) is some((shape, is_negated)) {
    sorted = shape.bounds()
    if is_shifted(bounds, sorted, -first) and is_negated == (first % 2 != 0) {
      racah.shifting_keeps_the_value(bounds, sorted, -first)
    } else {
      prove is_shifted(backward, sorted, 0) and is_negated == (last % 2 != 0)
    }
  } else {
    prove is_shifted(bounds, backward, -first) and (last - first) % 2 != 0
    racah.shifting_keeps_the_value(bounds, backward, -first)
  }
}

spec fn is_shifted(x: Bounds, y: Bounds, shift: Int) -> Bool {
  y.lower.is_like(x.lower.plus(shift)) and y.upper.is_like(x.upper.plus(shift))
}

proof fn three_j_roots_match(j: [Spin; 3], m: [Spin; 3]) {
  spec bounds = three_j_bounds(j, m)

  require can_couple(j, m)

  claim bounds.under_root() == three_j_root(j, m)

  (j1, j2, j3) = (j[0].twice, j[1].twice, j[2].twice)
  (m1, m2, m3) = (m[0].twice, m[1].twice, m[2].twice)
  x = Triple { a: (j1 + j2 - j3) / 2, b: (j2 + m2) / 2, c: (j1 - m1) / 2 }
  y = Triple { a: (j1 + j3 - j2) / 2, b: (j1 + m1) / 2, c: (j3 - m3) / 2 }
  z = Triple { a: (j2 + j3 - j1) / 2, b: (j3 + m3) / 2, c: (j2 - m2) / 2 }
  racah.factorials_commute(bounds.upper.plus(-bounds.lower.a), x)
  racah.factorials_commute(bounds.upper.plus(-bounds.lower.b), y)
  racah.factorials_commute(bounds.upper.plus(-bounds.lower.c), z)
  racah.factorials_transpose(x, y, z)
  racah.factorials_commute(Triple { a: x.a, b: y.a, c: z.a }, Triple { a: x.a, b: z.a, c: y.a })
  racah.factorials_commute(Triple { a: x.b, b: y.b, c: z.b }, Triple { a: y.b, b: x.b, c: z.b })
  racah.factorials_commute(Triple { a: x.c, b: y.c, c: z.c }, Triple { a: x.c, b: z.c, c: y.c })
  prove bounds.under_root().over
    == factorials_of(x.a, z.a, y.a) * factorials_of(y.b, x.b, z.b) * factorials_of(x.c, z.c, y.c)
}

proof fn three_j_follows_the_formula(j: [Spin; 3], m: [Spin; 3]) {
  claim is_same(three_j(j, m).signed_square(), three_j_formula(j, m))

  three_j_is_forbidden_by_just_the_rules(j, m)
  if can_couple(j, m) {
    bounds = three_j_bounds(j, m)
    three_j_shape_has_the_value(lower_bounds(j, m), upper_bounds(j, m))
    three_j_roots_match(j, m)
    prove racah_formula(bounds, three_j_root(j, m)) == square_of(bounds) by {
      unfold bounds.signed_square()
    }

    prove is_same(three_j(j, m).signed_square(), square_of(bounds).negated_if(phase(j, m) % 2 != 0))
  }
}

proof fn six_j_shape_has_the_value(a: [Int; 4], b: [Int; 3]) {
  spec bounds = Bounds {
    lower: Triple { a: a[0], b: a[1], c: a[2] },
    fourth: a[3],
    upper: triple_of(b),
  }

  require every i in 0..4 {
    every k in 0..3 { 0 <= a[i] <= b[k] < 1 << 32 }
  }

  require a[0] + a[1] + a[2] + a[3] == b[0] + b[1] + b[2]

  claim of_six_j(a, b).0.bounds().signed_square().negated_if(of_six_j(a, b).1) == square_of(bounds)

  sorted = of_six_j(a, b).0.bounds()
  prove sorted.fourth == bounds.first() and sorted.upper.is_like(bounds.upper)
  if a[3] == bounds.first() {
    racah.shifting_keeps_the_value(bounds, sorted, 0)
  } else {
    // Move the largest lower bound to the front, and from there to the fourth place.
    others = if a[0] == bounds.first() {
      (a[1], a[2])
    } else if a[1] == bounds.first() {
      (a[0], a[2])
    } else {
      (a[0], a[1])
    }

    moved = Bounds { ..bounds, lower: Triple { a: bounds.first(), b: others.0, c: others.1 } }
    racah.shifting_keeps_the_value(bounds, moved, 0)
    racah.trading_keeps_the_value(moved)
    racah.shifting_keeps_the_value(moved.traded(), sorted, 0)
  }
}

// The gaps from each lower bound to the upper ones are the triads' differences, in another order.
proof fn gaps_regroup(w: Triple, x: Triple, y: Triple, z: Triple) {
  claim factorials_of(w.a, w.b, w.c) * factorials_of(x.a, x.b, x.c) * factorials_of(y.a, y.b, y.c)
      * factorials_of(z.a, z.b, z.c)
    == factorials_of(z.a, x.b, y.c) * factorials_of(y.a, w.b, z.c) * factorials_of(x.a, z.b, w.c)
      * factorials_of(w.a, y.b, x.c)
}

proof fn six_j_roots_match(top: [Spin; 3], bottom: [Spin; 3]) {
  spec bounds = six_j_bounds(top, bottom)

  require has_four_triads(top, bottom)

  claim bounds.under_root() == six_j_root(top, bottom)

  (a, b, c, d, e, f) = (top[0], top[1], top[2], bottom[0], bottom[1], bottom[2])
  (lower, fourth) = (bounds.lower, bounds.fourth else 0)
  (w, x, y, z) = (
    bounds.upper.plus(-lower.a),
    bounds.upper.plus(-lower.b),
    bounds.upper.plus(-lower.c),
    bounds.upper.plus(-fourth),
  )
  gaps_regroup(w, x, y, z)
  prove triangle(a, b, c).over == factorials_of(z.a, x.b, y.c)
  prove triangle(a, e, f).over == factorials_of(y.a, w.b, z.c)
  prove triangle(d, b, f).over == factorials_of(x.a, z.b, w.c)
  prove triangle(d, e, c).over == factorials_of(w.a, y.b, x.c)
  unfold bounds.under_root()
  prove bounds.under_root().over == six_j_root(top, bottom).over
  unfold factorials_of(lower.a + 1, lower.b + 1, lower.c + 1)
}

proof fn six_j_follows_the_formula(top: [Spin; 3], bottom: [Spin; 3]) {
  claim is_same(six_j(top, bottom).signed_square(), six_j_formula(top, bottom))

  if has_four_triads(top, bottom) {
    bounds = six_j_bounds(top, bottom)
    (a, b) = (bounds.lower, bounds.upper)
    six_j_shape_has_the_value([a.a, a.b, a.c, bounds.fourth else 0], [b.a, b.b, b.c])
    six_j_roots_match(top, bottom)
    prove racah_formula(bounds, six_j_root(top, bottom)) == square_of(bounds) by {
      unfold bounds.signed_square()
    }

    prove six_j(top, bottom).signed_square() == square_of(bounds)
  }
}

proof fn clebsch_gordan_is_weighted(j: [Spin; 3], m: [Spin; 3]) {
  spec weight =
    Rational { over: j[2].twice + 1 }.negated_if((j[0].twice - j[1].twice + m[2].twice) % 4 != 0)

  claim clebsch_gordan(j, m).signed_square()
    == three_j(j, [m[0], m[1], m[2].negated()]).signed_square().times(weight)
}

proof fn recoupling_is_weighted(j: [Spin; 3], j12: Spin, j23: Spin, all: Spin) {
  spec weight =
    Rational { over: (j12.twice + 1) * (j23.twice + 1) }.negated_if((total(j) + all.twice) % 4 != 0)

  claim recoupling(j, j12, j23, all).signed_square()
    == six_j([j[0], j[1], j12], [j[2], all, j23]).signed_square().times(weight)
}

proof fn weighting_keeps_the_value(
  weighted: Symbol,
  plain: Symbol,
  formula: Rational,
  weight: Rational,
) {
  require is_same(plain.signed_square(), formula),
    weighted.signed_square() == plain.signed_square().times(weight)

  claim is_same(weighted.signed_square(), formula.times(weight))
}
