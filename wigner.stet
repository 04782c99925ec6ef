// Exact Wigner 3j, 6j and 9j symbols, for whole and half-whole spins.

pub module

import ./src/rational
import ./src/rule
import ./src/spin
import ./src/symbol
import ./src/tables
import ./src/value

pub type Twice = spin.Twice
pub type Spin = spin.Spin
pub type SpinError = spin.SpinError
pub type Symbol = symbol.Symbol
pub type Rule = rule.Rule
pub type Value = value.Value
pub type Surd = value.Surd
pub type Fraction = value.Fraction
pub type Kind = tables.Kind
pub type FloatTable = tables.FloatTable
pub type ExactTable = tables.ExactTable
pub type TooLarge = tables.TooLarge

// This is only for claims, which get one from `Value.signed_square`.
pub type Rational = rational.Rational

// Returns the spin n.
pub fn whole(n: Int) -> Spin {
  require -(spin.max_twice / 2) <= n <= spin.max_twice / 2

  Spin { twice: 2 * n }
}

// Returns the spin n/2.
pub fn half(n: Twice) -> Spin { Spin { twice: n } }

// Returns the positive square root of n, as an exact value.
pub fn sqrt(n: Int) -> Value {
  require 1 <= n <= 4_294_967_295

  claim result.signed_square().equals(Rational { over: n })

  value.sqrt(n)
}

// Returns the 3j symbol with the top row j1, j2, j3 and the bottom row m1, m2, m3.
pub fn three_j(j: [Spin; 3], m: [Spin; 3]) -> Symbol { symbol.three_j(j, m) }

// Returns the 6j symbol with these two rows.
pub fn six_j(top: [Spin; 3], bottom: [Spin; 3]) -> Symbol { symbol.six_j(top, bottom) }

// Returns the 9j symbol with these three rows.
pub fn nine_j(top: [Spin; 3], middle: [Spin; 3], bottom: [Spin; 3]) -> Symbol {
  symbol.nine_j(top, middle, bottom)
}

// Returns the Clebsch-Gordan coefficient <j1 m1, j2 m2 | j3 m3>, for which m3 has to be m1 + m2.
// The squares total 1 over all m1 and m2, and also over all j3.
pub fn clebsch_gordan(j: [Spin; 3], m: [Spin; 3]) -> Symbol { symbol.clebsch_gordan(j, m) }

// Returns the overlap of two ways to couple j1, j2 and j3 to a total: the first two to j12 first,
// or the last two to j23 first. It's Racah's U coefficient, which is a normalized 6j symbol. The
// squares total 1 over all j12, and also over all j23.
pub fn recoupling(j: [Spin; 3], j12: Spin, j23: Spin, total: Spin) -> Symbol {
  symbol.recoupling(j, j12, j23, total)
}

// Returns the overlap of two ways to couple four spins, <(a b) c, (d e) f; i | (a d) g, (b e) h;
// i>, from the rows a b c, d e f and g h i. It's a normalized 9j symbol. The squares total 1 over
// all c and f, and also over all g and h. The rows l1 s1 j1, l2 s2 j2 and L S J give the
// coefficient that changes LS coupling to jj coupling.
pub fn four_spin_recoupling(top: [Spin; 3], middle: [Spin; 3], bottom: [Spin; 3]) -> Symbol {
  symbol.four_spin_recoupling(top, middle, bottom)
}
