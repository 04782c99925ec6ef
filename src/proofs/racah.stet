// Lemmas that a formula keeps its value when its bounds are reordered, shifted or reversed.

part of racah

// Says that the other has the same three numbers, in some order.
pub spec fn Triple.is_like(self, other: Triple) -> Bool {
  (x, y, z) = (other.a, other.b, other.c)
  @a == x and (@b == y and @c == z or @b == z and @c == y)
    or @a == y and (@b == x and @c == z or @b == z and @c == x)
    or @a == z and (@b == x and @c == y or @b == y and @c == x)
}

pub spec fn Triple.plus(self, n: Int) -> Triple { Triple { a: @a + n, b: @b + n, c: @c + n } }
pub spec fn Triple.taken_from(self, n: Int) -> Triple { Triple { a: n - @a, b: n - @b, c: n - @c } }

pub proof fn factorials_commute(x: Triple, y: Triple) {
  require x.is_like(y)

  claim factorials_of(x.a, x.b, x.c) == factorials_of(y.a, y.b, y.c)
}

proof fn sums_shift(x: Bounds, y: Bounds, shift: Int, start: Int, count: Int) {
  require every z in start..start + count { y.size(z + shift) == x.size(z) }
  decreases count

  claim y.sum(start + shift, count) == x.sum(start, count)

  if count > 0 { sums_shift(x, y, shift, start, count - 1) }
}

proof fn sum_from_the_front(x: Bounds, start: Int, count: Int) {
  require count > 0
  decreases count

  claim x.sum(start, count) == x.size(start).plus(x.sum(start + 1, count - 1).negated_if(true))

  if count > 1 {
    sum_from_the_front(x, start, count - 1)
    regroups(x.size(start), x.sum(start + 1, count - 2), x.size(start + count - 1), count % 2 == 0)
  }
}

proof fn regroups(first: Rational, middle: Rational, last: Rational, is_negated: Bool) {
  claim first.plus(middle.negated_if(true)).plus(last.negated_if(is_negated))
    == first.plus(middle.plus(last.negated_if(not is_negated)).negated_if(true))
}

proof fn sums_reverse(x: Bounds, y: Bounds, pivot: Int, start: Int, count: Int) {
  require count >= 0, every z in start..start + count { y.size(pivot - z) == x.size(z) }
  decreases count

  claim y.sum(pivot - (start + count - 1), count) == x.sum(start, count).negated_if(count % 2 == 0)

  if count > 0 {
    last = start + count - 1
    sums_reverse(x, y, pivot, start, count - 1)
    sum_from_the_front(y, pivot - last, count)
  }
}

// The product of every (b - a)!.
spec fn all_gaps(a: Triple, b: Triple) -> Int {
  b.gaps_above(a.a) * b.gaps_above(a.b) * b.gaps_above(a.c)
}

proof fn gaps_shift(a: Triple, b: Triple, c: Triple, d: Triple, shift: Int) {
  require c.is_like(a.plus(shift)), d.is_like(b.plus(shift))

  claim all_gaps(c, d) == all_gaps(a, b)

  factorials_commute(d.plus(-c.a), b.plus(shift - c.a))
  factorials_commute(d.plus(-c.b), b.plus(shift - c.b))
  factorials_commute(d.plus(-c.c), b.plus(shift - c.c))
}

proof fn gaps_reverse(a: Triple, b: Triple, pivot: Int) {
  spec (c, d) = (b.taken_from(pivot), a.taken_from(pivot))

  claim all_gaps(c, d) == all_gaps(a, b)

  factorials_transpose(b.plus(-a.a), b.plus(-a.b), b.plus(-a.c))
}

pub proof fn factorials_transpose(x: Triple, y: Triple, z: Triple) {
  claim factorials_of(x.a, x.b, x.c) * factorials_of(y.a, y.b, y.c) * factorials_of(z.a, z.b, z.c)
    == factorials_of(x.a, y.a, z.a) * factorials_of(x.b, y.b, z.b) * factorials_of(x.c, y.c, z.c)

  products_transpose(
    x.factorials(),
    y.factorials(),
    z.factorials(),
    Triple {
      a: factorials_of(x.a, x.b, x.c),
      b: factorials_of(y.a, y.b, y.c),
      c: factorials_of(z.a, z.b, z.c),
    },
    Triple {
      a: factorials_of(x.a, y.a, z.a),
      b: factorials_of(x.b, y.b, z.b),
      c: factorials_of(x.c, y.c, z.c),
    },
  )
}

spec fn Triple.factorials(self) -> Triple {
  Triple { a: factorial(@a), b: factorial(@b), c: factorial(@c) }
}

proof fn products_transpose(x: Triple, y: Triple, z: Triple, rows: Triple, columns: Triple) {
  require rows.a == x.a * x.b * x.c, rows.b == y.a * y.b * y.c, rows.c == z.a * z.b * z.c
  require columns.a == x.a * y.a * z.a, columns.b == x.b * y.b * z.b, columns.c == x.c * y.c * z.c

  claim rows.a * rows.b * rows.c == columns.a * columns.b * columns.c
}

// Only a 3j symbol's bounds can be shifted, but either kind's can be reordered.
pub proof fn shifting_keeps_the_value(x: Bounds, y: Bounds, shift: Int) {
  require y.fourth == x.fourth, x.fourth is none or shift == 0
  require y.lower.is_like(x.lower.plus(shift)), y.upper.is_like(x.upper.plus(shift))

  claim y.signed_square() == x.signed_square()

  sums_shift(x, y, shift, x.first(), x.last() - x.first() + 1)
  prove y.under_root() == x.under_root() by {
    gaps_shift(x.lower, x.upper, y.lower, y.upper, shift)
    if x.fourth is some(fourth) {
      factorials_commute(y.upper.plus(-fourth), x.upper.plus(-fourth))
      factorials_commute(y.lower.plus(1), x.lower.plus(1))
    }
  }
}

pub spec fn Bounds.reversed(self, pivot: Int) -> Bounds {
  Bounds { lower: @upper.taken_from(pivot), fourth: none, upper: @lower.taken_from(pivot) }
}

// A 3j symbol's sum can be run backward.
pub proof fn reversing_keeps_the_size(x: Bounds, pivot: Int) {
  spec (y, count) = (x.reversed(pivot), x.last() - x.first() + 1)

  require x.fourth is none, count > 0

  claim y.signed_square() == x.signed_square().negated_if(count % 2 == 0)

  prove y.first() == pivot - x.last() and y.last() == pivot - x.first()

  sums_reverse(x, y, pivot, x.first(), count)
  prove y.under_root() == x.under_root() by {
    gaps_reverse(x.lower, x.upper, pivot)
    unfold y.under_root()
  }

  unfold y.signed_square()
  unfold x.signed_square()
}

// Puts a 6j symbol's fourth lower bound in the place of its first.
pub spec fn Bounds.traded(self) -> Bounds {
  Bounds { lower: Triple { ..@lower, a: @fourth else 0 }, fourth: @lower.a, upper: @upper }
}

pub proof fn trading_keeps_the_value(x: Bounds) {
  spec (y, a, fourth) = (x.traded(), x.lower, x.fourth else 0)

  require x.fourth is not none

  claim y.signed_square() == x.signed_square()

  prove y.first() == x.first() and y.last() == x.last()
  prove every z in x.first()..x.last() + 1 { y.size(z + 0) == x.size(z) } by {
    factorials_trade(z - a.a, z - a.b, z - a.c, z - fourth)
  }

  sums_shift(x, y, 0, x.first(), x.last() - x.first() + 1)
  prove y.under_root() == x.under_root() by {
    factorials_trade(a.a + 1, a.b + 1, a.c + 1, fourth + 1)
  }
}

proof fn factorials_trade(a: Int, b: Int, c: Int, d: Int) {
  claim factorials_of(a, b, c) * factorial(d) == factorials_of(d, b, c) * factorial(a)
}

// The signed square of the formula with these bounds.
pub spec fn Bounds.with_phase(self) -> Rational { @signed_square().negated_if(@first() % 2 != 0) }

// The gaps from each lower bound to the upper ones are the triads' differences, in another order.
proof fn gaps_regroup(w: Triple, x: Triple, y: Triple, z: Triple) {
  claim factorials_of(w.a, w.b, w.c) * factorials_of(x.a, x.b, x.c) * factorials_of(y.a, y.b, y.c)
      * factorials_of(z.a, z.b, z.c)
    == factorials_of(z.a, x.b, y.c) * factorials_of(y.a, w.b, z.c) * factorials_of(x.a, z.b, w.c)
      * factorials_of(w.a, y.b, x.c)
}

pub proof fn six_j_roots_match(top: Triple, bottom: Triple) {
  spec bounds = six_j_bounds(top, bottom)

  require has_four_triads(top, bottom)

  claim bounds.under_root() == six_j_root(top, bottom)

  (a, b, c, d, e, f) = (top.a, top.b, top.c, bottom.a, bottom.b, bottom.c)
  (lower, fourth) = (bounds.lower, bounds.fourth else 0)
  (w, x, y, z) = (
    bounds.upper.plus(-lower.a),
    bounds.upper.plus(-lower.b),
    bounds.upper.plus(-lower.c),
    bounds.upper.plus(-fourth),
  )
  gaps_regroup(w, x, y, z)
  prove triangle(a, b, c).over == factorials_of(z.a, x.b, y.c)
  prove triangle(a, e, f).over == factorials_of(y.a, w.b, z.c)
  prove triangle(d, b, f).over == factorials_of(x.a, z.b, w.c)
  prove triangle(d, e, c).over == factorials_of(w.a, y.b, x.c)
  unfold bounds.under_root()
  prove bounds.under_root().over == six_j_root(top, bottom).over
  unfold factorials_of(lower.a + 1, lower.b + 1, lower.c + 1)
}
