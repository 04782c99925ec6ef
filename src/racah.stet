// Racah's formulas, for claims, in terms of the bounds of their sums.
//
// With lower bounds a and upper bounds b, a term is 1 over every (z - a)! and every (b - z)!, and a
// 6j symbol's has (z + 1)! above the line. Under the root is every (b - a)!, over the factorial of
// each triad's perimeter plus 1.

part proofs/racah

import ./factorial { factorial }
import ./rational { Rational }

// A 3j symbol has three lower bounds, and a 6j symbol has a fourth.
pub spec data Bounds { lower: Triple, fourth: Int?, upper: Triple }

pub spec data Triple { a: Int, b: Int, c: Int }

// The product of the three numbers' factorials.
pub spec fn factorials_of(a: Int, b: Int, c: Int) -> Int {
  opaque

  claim result > 0

  factorial(a) * factorial(b) * factorial(c)
}

pub spec fn Triple.gaps_above(self, z: Int) -> Int { factorials_of(@a - z, @b - z, @c - z) }
pub spec fn Triple.gaps_below(self, z: Int) -> Int { factorials_of(z - @a, z - @b, z - @c) }

pub spec fn Bounds.first(self) -> Int {
  max(max(@lower.a, @lower.b), max(@lower.c, @fourth else @lower.c))
}

pub spec fn Bounds.last(self) -> Int { min(@upper.a, min(@upper.b, @upper.c)) }

// The size of term z.
pub spec fn Bounds.size(self, z: Int) -> Rational {
  opaque

  under = @lower.gaps_below(z) * @upper.gaps_above(z)
  fourth = @fourth else return Rational { over: 1, under }
  Rational { over: factorial(z + 1), under: under * factorial(z - fourth) }
}

// The sum of `count` terms from `start` on, whose signs alternate from plus.
pub spec fn Bounds.sum(self, start: Int, count: Int) -> Rational {
  if count <= 0 { return Rational { over: 0 } }
  @sum(start, count - 1).plus(@size(start + count - 1).negated_if(count % 2 == 0))
}

pub spec fn Bounds.under_root(self) -> Rational {
  opaque

  (a, b) = (@lower, @upper)
  over = b.gaps_above(a.a) * b.gaps_above(a.b) * b.gaps_above(a.c)
  fourth = @fourth
    else return Rational { over, under: factorial(b.a + b.b + b.c - a.a - a.b - a.c + 1) }
  Rational {
    over: over * b.gaps_above(fourth),
    under: factorials_of(a.a + 1, a.b + 1, a.c + 1) * factorial(fourth + 1),
  }
}

// The square of the formula's value, with its sign, if the first term is taken to be positive.
pub spec fn Bounds.signed_square(self) -> Rational {
  opaque

  @sum(@first(), @last() - @first() + 1).signed_square().times(@under_root())
}
