// Lemmas that a 6j symbol's shape and sign stand for the textbook formula.

part of shape

proof fn six_j_shape_has_the_value(a: [Int; 4], b: [Int; 3]) {
  spec bounds = Bounds {
    lower: Triple.of(a[0], a[1], a[2]),
    fourth: a[3],
    upper: Triple.of(b[0], b[1], b[2]),
  }

  require every i in 0..4 {
    every k in 0..3 { 0 <= a[i] <= b[k] < 1 << 34 }
  }

  require min(b[0], min(b[1], b[2])) < 1 << 32
  require a[0] + a[1] + a[2] + a[3] == b[0] + b[1] + b[2]

  claim of_six_j(a, b).0.bounds().signed_square().negated_if(of_six_j(a, b).1)
    == bounds.with_phase()

  sorted = of_six_j(a, b).0.bounds()
  prove sorted.fourth == bounds.first() and sorted.upper.is_like(bounds.upper)
  if a[3] == bounds.first() {
    racah.shifting_keeps_the_value(bounds, sorted, 0)
  } else {
    // Move the largest lower bound to the front, and from there to the fourth place.
    others = if a[0] == bounds.first() {
      (a[1], a[2])
    } else if a[1] == bounds.first() {
      (a[0], a[2])
    } else {
      (a[0], a[1])
    }

    moved = Bounds { ..bounds, lower: Triple { a: bounds.first(), b: others.0, c: others.1 } }
    racah.shifting_keeps_the_value(bounds, moved, 0)
    racah.trading_keeps_the_value(moved)
    racah.shifting_keeps_the_value(moved.traded(), sorted, 0)
  }
}

pub proof fn six_j_rows_have_the_value(top: [Int; 3], bottom: [Int; 3]) {
  spec upper = Triple.of(top[0], top[1], top[2])
  spec lower = Triple.of(bottom[0], bottom[1], bottom[2])
  spec bounds = racah.six_j_bounds(upper, lower)

  require racah.has_four_triads(upper, lower), bounds.last() < 1 << 32

  claim of_six_j_rows(top, bottom).0
      .bounds()
      .signed_square()
      .negated_if(of_six_j_rows(top, bottom).1)
    == racah.six_j(upper, lower)

  (a, b) = (bounds.lower, bounds.upper)
  six_j_shape_has_the_value([a.a, a.b, a.c, bounds.fourth else 0], [b.a, b.b, b.c])
  racah.six_j_roots_match(upper, lower)
}
