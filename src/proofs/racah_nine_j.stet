// Lemmas that the terms of a 9j symbol share a square root.

part of racah

pub proof fn Nine.term_splits(self, x: Int) {
  require @has_triads(), @has_term(x)

  claim @term(x) == @fraction(x).signed_square().times(@under_root())

  (a, b, c, d, e, f, g, h, i) = (@a, @b, @c, @d, @e, @f, @g, @h, @i)
  (top1, top2, top3) = (Triple.of(a, d, g), Triple.of(b, e, h), Triple.of(c, f, i))
  (bottom1, bottom2, bottom3) = (Triple.of(h, i, x), Triple.of(d, x, f), Triple.of(x, a, b))
  six_j_splits(top1, bottom1)
  six_j_splits(top2, bottom2)
  six_j_splits(top3, bottom3)
  roots_pair_off(self, x)
  squares_regroup(
    six_j_sum(top1, bottom1),
    six_j_sum(top2, bottom2),
    six_j_sum(top3, bottom3),
    six_j_root(top1, bottom1),
    six_j_root(top2, bottom2),
    six_j_root(top3, bottom3),
    triangle(a, i, x).times(triangle(d, h, x)).times(triangle(b, f, x)),
    @under_root(),
    x,
  )
}

proof fn six_j_splits(top: Triple, bottom: Triple) {
  claim six_j(top, bottom) == six_j_sum(top, bottom).signed_square().times(six_j_root(top, bottom))

  unfold six_j(top, bottom)
}

proof fn triangle_commutes(a: Int, b: Int, c: Int) {
  claim triangle(b, a, c) == triangle(a, b, c)
  claim triangle(a, c, b) == triangle(a, b, c)
  claim triangle(b, c, a) == triangle(a, b, c)
  claim triangle(c, a, b) == triangle(a, b, c)
  claim triangle(c, b, a) == triangle(a, b, c)
}

proof fn roots_pair_off(nine: Nine, x: Int) {
  spec (a, b, c, d, e, f, g, h, i) =
    (nine.a, nine.b, nine.c, nine.d, nine.e, nine.f, nine.g, nine.h, nine.i)
  spec shared = triangle(a, i, x).times(triangle(d, h, x)).times(triangle(b, f, x))

  claim six_j_root(Triple.of(a, d, g), Triple.of(h, i, x))
      .times(six_j_root(Triple.of(b, e, h), Triple.of(d, x, f)))
      .times(six_j_root(Triple.of(c, f, i), Triple.of(x, a, b)))
    == shared.times(shared).times(nine.under_root())

  triangle_commutes(a, i, x)
  triangle_commutes(d, h, x)
  triangle_commutes(b, f, x)
  triangle_commutes(a, b, c)
  triangle_commutes(d, e, f)
  triangle_commutes(g, h, i)

  // Each 6j symbol has one row, one column and two triads with x.
  (abc, def, ghi) = (triangle(a, b, c), triangle(d, e, f), triangle(g, h, i))
  (adg, beh, cfi) = (triangle(a, d, g), triangle(b, e, h), triangle(c, f, i))
  (aix, dhx, bfx) = (triangle(a, i, x), triangle(d, h, x), triangle(b, f, x))
  (p, q, r) = (aix.times(dhx), bfx.times(dhx), bfx.times(aix))
  (u, v, w) = (adg.times(ghi), beh.times(def), cfi.times(abc))
  prove six_j_root(Triple.of(a, d, g), Triple.of(h, i, x)) == p.times(u)
  prove six_j_root(Triple.of(b, e, h), Triple.of(d, x, f)) == q.times(v)
  prove six_j_root(Triple.of(c, f, i), Triple.of(x, a, b)) == r.times(w)
  products_regroup(p, q, r, u, v, w)
  prove p.times(q).times(r) == shared.times(shared)
  prove u.times(v).times(w) == nine.under_root() by { unfold nine.under_root() }
}

proof fn products_regroup(
  p: Rational,
  q: Rational,
  r: Rational,
  u: Rational,
  v: Rational,
  w: Rational,
) {
  claim p.times(u).times(q.times(v)).times(r.times(w))
    == p.times(q).times(r).times(u.times(v).times(w))
}

// The three 6j symbols are p, q and r, times the roots of u, v and w.
proof fn squares_regroup(
  p: Rational,
  q: Rational,
  r: Rational,
  u: Rational,
  v: Rational,
  w: Rational,
  shared: Rational,
  root: Rational,
  x: Int,
) {
  spec weight = Rational { over: x + 1 }

  require x >= 0, shared.over > 0, u.times(v).times(w) == shared.times(shared).times(root)

  claim p.signed_square()
      .times(u)
      .times(Rational { over: (x + 1) * (x + 1) })
      .times(q.signed_square().times(v))
      .times(r.signed_square().times(w))
      .negated_if(x % 2 != 0)
    == p
      .times(weight)
      .times(q)
      .times(r)
      .times(shared)
      .negated_if(x % 2 != 0)
      .signed_square()
      .times(root)

  rational.squares_multiply(p, weight)
  rational.squares_multiply(p.times(weight), q)
  rational.squares_multiply(p.times(weight).times(q), r)
  rational.squares_multiply(p.times(weight).times(q).times(r), shared)
  roots_come_last(
    p.signed_square(),
    q.signed_square(),
    r.signed_square(),
    u,
    v,
    w,
    weight.signed_square(),
    shared.signed_square(),
    root,
  )
}

proof fn roots_come_last(
  p: Rational,
  q: Rational,
  r: Rational,
  u: Rational,
  v: Rational,
  w: Rational,
  weight: Rational,
  shared: Rational,
  root: Rational,
) {
  require u.times(v).times(w) == shared.times(root)

  claim p.times(u).times(weight).times(q.times(v)).times(r.times(w))
    == p.times(weight).times(q).times(r).times(shared).times(root)
}

pub proof fn Nine.sum_skips(self, start: Int, end: Int) {
  require 0 <= start <= end, every x in start..end { not @has_term(x) }
  decreases end

  claim @sum(end) == @sum(start)

  if start < end { @sum_skips(start, end - 1) }
}
