// Lemmas that a sum of values is the right number.

part of value

// Says that the three have the same radicand, apart from zeros, and that their fractions add up.
spec fn is_sum(found: Value, left: Value, right: Value) -> Bool {
  radicand = shared_radicand(left, right)
  (if right is :nonzero(surd) { surd.radicand.value() == radicand })
    and (if found is :nonzero(surd) { surd.radicand.value() == radicand })
    and fraction_of(found).equals(fraction_of(left).plus(fraction_of(right)))
    and (found is :cancelled) == (fraction_of(found).over == 0)
}

spec fn fraction_of(number: Value) -> Rational {
  if number is :nonzero(surd) { surd.fraction.rational() } else { Rational { over: 0 } }
}

spec fn shared_radicand(left: Value, right: Value) -> Int {
  if left is :nonzero(surd) { return surd.radicand.value() }
  if right is :nonzero(surd) { surd.radicand.value() } else { 1 }
}

proof fn sums_follow(
  left: Value,
  right: Value,
  found: Value,
  s: Rational,
  t: Rational,
  root: Rational,
) {
  require root.over > 0, is_sum(found, left, right)
  require is_value(left, s.signed_square().times(root)),
    is_value(right, t.signed_square().times(root))

  claim is_value(found, s.plus(t).signed_square().times(root))

  (p, q, r) = (fraction_of(left), fraction_of(right), shared_radicand(left, right))
  radicand = Rational { over: r }
  like_roots_add(p, q, r, s, t, root)
  rational.squares_are_equal(fraction_of(found), p.plus(q))
  rational.products_are_equal(
    fraction_of(found).signed_square(),
    radicand,
    p.plus(q).signed_square(),
    radicand,
  )
  prove found.signed_square() == fraction_of(found).signed_square().times(radicand)
  rational.equality_chains(
    found.signed_square(),
    p.plus(q).signed_square().times(radicand),
    s.plus(t).signed_square().times(root),
  )
}

// If p sqrt(r) is s sqrt(root), and q sqrt(r) is t sqrt(root), then so it is with their sums.
proof fn like_roots_add(
  p: Rational,
  q: Rational,
  r: Int,
  s: Rational,
  t: Rational,
  root: Rational,
) {
  spec radicand = Rational { over: r }

  require r > 0, root.over > 0
  require p.signed_square().times(radicand).equals(s.signed_square().times(root))
  require q.signed_square().times(radicand).equals(t.signed_square().times(root))

  claim p.plus(q).signed_square().times(radicand).equals(s.plus(t).signed_square().times(root))

  // Put both sides over common denominators.
  (left, right) = (p.under * q.under, s.under * t.under)
  (a, b, c, d) = (p.over * q.under, q.over * p.under, s.over * t.under, t.over * s.under)
  expanding_keeps_roots(
    p,
    Rational { over: a, under: left },
    radicand,
    s,
    Rational { over: c, under: right },
    root,
  )
  expanding_keeps_roots(
    q,
    Rational { over: b, under: left },
    radicand,
    t,
    Rational { over: d, under: right },
    root,
  )
  numerators_add(a, b, left, r, c, d, right, root)
}

proof fn expanding_keeps_roots(
  p: Rational,
  new_p: Rational,
  r: Rational,
  s: Rational,
  new_s: Rational,
  root: Rational,
) {
  require new_p.equals(p),
    s.equals(new_s),
    p.signed_square().times(r).equals(s.signed_square().times(root))

  claim new_p.signed_square().times(r).equals(new_s.signed_square().times(root))

  rational.squares_are_equal(new_p, p)
  rational.products_are_equal(new_p.signed_square(), r, p.signed_square(), r)
  rational.products_are_equal(s.signed_square(), root, new_s.signed_square(), root)
}

// Says that a / left * sqrt(r) is c / right * sqrt(root).
spec fn are_equal_roots(a: Int, left: Int, r: Int, c: Int, right: Int, root: Rational) -> Bool {
  require left > 0, right > 0

  Rational { over: a, under: left }.signed_square()
    .times(Rational { over: r })
    .equals(Rational { over: c, under: right }.signed_square().times(root))
}

proof fn numerators_add(
  a: Int,
  b: Int,
  left: Int,
  r: Int,
  c: Int,
  d: Int,
  right: Int,
  root: Rational,
) {
  require left > 0, right > 0, r > 0, root.over > 0
  require are_equal_roots(a, left, r, c, right, root), are_equal_roots(b, left, r, d, right, root)

  claim are_equal_roots(a + b, left, r, c + d, right, root)

  whole_roots_add(a, b, r * (right * right * root.under), c, d, root.over * (left * left))
}

proof fn whole_roots_add(a: Int, b: Int, m: Int, c: Int, d: Int, n: Int) {
  require m > 0, n > 0, a * a.abs() * m == c * c.abs() * n, b * b.abs() * m == d * d.abs() * n

  claim (a + b) * (a + b).abs() * m == (c + d) * (c + d).abs() * n

  prove a.sign() == c.sign() and b.sign() == d.sign()
  prove a * a * m == c * c * n and b * b * m == d * d * n

  equal_squares(a * b * m, c * d * n)
}

proof fn equal_squares(x: Int, y: Int) {
  require x * x == y * y, x.sign() == y.sign()

  claim x == y
}
