// Racah's formulas, for claims, in terms of the bounds of their sums.
//
// With lower bounds a and upper bounds b, a term is 1 over every (z - a)! and every (b - z)!, and a
// 6j symbol's has (z + 1)! above the line. Under the root is every (b - a)!, over the factorial of
// each triad's perimeter plus 1.

part proofs/racah, proofs/racah_nine_j

import ./factorial { factorial }
import ./rational { Rational }

// A 3j symbol has three lower bounds, and a 6j symbol has a fourth.
pub spec data Bounds { lower: Triple, fourth: Int?, upper: Triple }

pub spec data Triple { a: Int, b: Int, c: Int }

// This takes no array, since an array's numbers have only 64 bits even in a claim.
pub spec fn Triple.of(a: Int, b: Int, c: Int) -> Triple { Triple { a, b, c } }

// The product of the three numbers' factorials.
pub spec fn factorials_of(a: Int, b: Int, c: Int) -> Int {
  opaque

  claim result > 0

  factorial(a) * factorial(b) * factorial(c)
}

pub spec fn Triple.gaps_above(self, z: Int) -> Int { factorials_of(@a - z, @b - z, @c - z) }
pub spec fn Triple.gaps_below(self, z: Int) -> Int { factorials_of(z - @a, z - @b, z - @c) }

pub spec fn Bounds.first(self) -> Int {
  max(max(@lower.a, @lower.b), max(@lower.c, @fourth else @lower.c))
}

pub spec fn Bounds.last(self) -> Int { min(@upper.a, min(@upper.b, @upper.c)) }

// The size of term z.
pub spec fn Bounds.size(self, z: Int) -> Rational {
  opaque

  under = @lower.gaps_below(z) * @upper.gaps_above(z)
  fourth = @fourth else return Rational { over: 1, under }
  Rational { over: factorial(z + 1), under: under * factorial(z - fourth) }
}

// The sum of `count` terms from `start` on, whose signs alternate from plus.
pub spec fn Bounds.sum(self, start: Int, count: Int) -> Rational {
  if count <= 0 { return Rational { over: 0 } }
  @sum(start, count - 1).plus(@size(start + count - 1).negated_if(count % 2 == 0))
}

pub spec fn Bounds.under_root(self) -> Rational {
  opaque

  (a, b) = (@lower, @upper)
  over = b.gaps_above(a.a) * b.gaps_above(a.b) * b.gaps_above(a.c)
  fourth = @fourth
    else return Rational { over, under: factorial(b.a + b.b + b.c - a.a - a.b - a.c + 1) }
  Rational {
    over: over * b.gaps_above(fourth),
    under: factorials_of(a.a + 1, a.b + 1, a.c + 1) * factorial(fourth + 1),
  }
}

// The square of the formula's value, with its sign, if the first term is taken to be positive.
pub spec fn Bounds.signed_square(self) -> Rational {
  opaque

  @sum(@first(), @last() - @first() + 1).signed_square().times(@under_root())
}

// The sum over every z between the bounds of (-1)^z times a term, times a square root. Like each
// formula below, it's given as its square with its sign.
pub spec fn Bounds.formula(self, under_root: Rational) -> Rational {
  sum = @sum(@first(), @last() - @first() + 1)
  sum.signed_square().times(under_root).negated_if(@first() % 2 != 0)
}

// The square of the triangle coefficient. From here on, every number is twice a spin.
pub spec fn triangle(a: Int, b: Int, c: Int) -> Rational {
  opaque

  claim result.over > 0

  Rational {
    over: factorials_of((a + b - c) / 2, (b + c - a) / 2, (a + c - b) / 2),
    under: factorial((a + b + c) / 2 + 1),
  }
}

pub spec fn is_triad(a: Int, b: Int, c: Int) -> Bool {
  (a - b).abs() <= c <= a + b and (a + b + c) % 2 == 0
}

pub spec fn has_four_triads(top: Triple, bottom: Triple) -> Bool {
  (a, b, c, d, e, f) = (top.a, top.b, top.c, bottom.a, bottom.b, bottom.c)
  is_triad(a, b, c) and is_triad(a, e, f) and is_triad(d, b, f) and is_triad(d, e, c)
}

pub spec fn six_j_bounds(top: Triple, bottom: Triple) -> Bounds {
  (a, b, c, d, e, f) = (top.a, top.b, top.c, bottom.a, bottom.b, bottom.c)
  Bounds {
    lower: Triple { a: (a + b + c) / 2, b: (a + e + f) / 2, c: (d + b + f) / 2 },
    fourth: (d + e + c) / 2,
    upper: Triple { a: (a + b + d + e) / 2, b: (b + c + e + f) / 2, c: (a + c + d + f) / 2 },
  }
}

pub spec fn six_j_root(top: Triple, bottom: Triple) -> Rational {
  (a, b, c, d, e, f) = (top.a, top.b, top.c, bottom.a, bottom.b, bottom.c)
  triangle(a, b, c).times(triangle(a, e, f)).times(triangle(d, b, f)).times(triangle(d, e, c))
}

// An allowed 6j symbol, by DLMF 34.4.2.
pub spec fn six_j(top: Triple, bottom: Triple) -> Rational {
  opaque

  six_j_bounds(top, bottom).formula(six_j_root(top, bottom))
}

// The 9j symbol {a b c; d e f; g h i}.
pub spec data Nine { a: Int, b: Int, c: Int, d: Int, e: Int, f: Int, g: Int, h: Int, i: Int }

pub spec fn Nine.has_triads(self) -> Bool {
  is_triad(@a, @b, @c)
    and is_triad(@d, @e, @f)
    and is_triad(@g, @h, @i)
    and is_triad(@a, @d, @g)
    and is_triad(@b, @e, @h)
    and is_triad(@c, @f, @i)
}

// Says that x has a term in DLMF 34.6.2, since none of its three 6j symbols is forbidden.
pub spec fn Nine.has_term(self, x: Int) -> Bool {
  is_triad(@a, @i, x) and is_triad(@d, @h, x) and is_triad(@b, @f, x)
}

// That term, which is (-1)^(2x) (2x + 1) {a d g; h i x} {b e h; d x f} {c f i; x a b}.
pub spec fn Nine.term(self, x: Int) -> Rational {
  opaque

  six_j(Triple.of(@a, @d, @g), Triple.of(@h, @i, x))
    .times(Rational { over: (x + 1) * (x + 1) })
    .times(six_j(Triple.of(@b, @e, @h), Triple.of(@d, x, @f)))
    .times(six_j(Triple.of(@c, @f, @i), Triple.of(x, @a, @b)))
    .negated_if(x % 2 != 0)
}

// Squares can't be added up. So each term is written as a fraction, times the square root of this,
// which is the same for all. `Nine.term_splits` proves that they can be.
pub spec fn Nine.under_root(self) -> Rational {
  opaque

  claim result.over > 0

  of_rows = triangle(@a, @b, @c).times(triangle(@d, @e, @f)).times(triangle(@g, @h, @i))
  of_rows.times(triangle(@a, @d, @g).times(triangle(@b, @e, @h)).times(triangle(@c, @f, @i)))
}

pub spec fn Nine.fraction(self, x: Int) -> Rational {
  opaque

  six_j_sum(Triple.of(@a, @d, @g), Triple.of(@h, @i, x))
    .times(Rational { over: x + 1 })
    .times(six_j_sum(Triple.of(@b, @e, @h), Triple.of(@d, x, @f)))
    .times(six_j_sum(Triple.of(@c, @f, @i), Triple.of(x, @a, @b)))
    .times(triangle(@a, @i, x).times(triangle(@d, @h, x)).times(triangle(@b, @f, x)))
    .negated_if(x % 2 != 0)
}

// The sum of the fractions for every x below `end`.
pub spec fn Nine.sum(self, end: Int) -> Rational {
  if end <= 0 { return Rational { over: 0 } }
  if @has_term(end - 1) { @sum(end - 1).plus(@fraction(end - 1)) } else { @sum(end - 1) }
}

// The sum of all the terms. No x above a + i has one.
pub spec fn Nine.signed_square(self) -> Rational {
  opaque

  @sum(@a + @i + 1).signed_square().times(@under_root())
}

// A 6j symbol without its square root. This is the number itself, and not its square.
spec fn six_j_sum(top: Triple, bottom: Triple) -> Rational {
  opaque

  bounds = six_j_bounds(top, bottom)
  bounds.sum(bounds.first(), bounds.last() - bounds.first() + 1).negated_if(bounds.first() % 2 != 0)
}
