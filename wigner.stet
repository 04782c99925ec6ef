// Exact Wigner 3j and 6j symbols, for whole and half-whole spins.

pub module

import ./src/rule
import ./src/spin
import ./src/symbol
import ./src/value

pub type Twice = spin.Twice
pub type Spin = spin.Spin
pub type SpinError = spin.SpinError
pub type Symbol = symbol.Symbol
pub type Rule = rule.Rule
pub type Value = value.Value
pub type Surd = value.Surd
pub type Fraction = value.Fraction

// Returns the spin n.
pub fn whole(n: Int) -> Spin {
  require -(spin.max_twice / 2) <= n <= spin.max_twice / 2

  Spin { twice: 2 * n }
}

// Returns the spin n/2.
pub fn half(n: Twice) -> Spin { Spin { twice: n } }

// Returns the 3j symbol with the top row j1, j2, j3 and the bottom row m1, m2, m3.
pub fn three_j(j: [Spin; 3], m: [Spin; 3]) -> Symbol { symbol.three_j(j, m) }

// Returns the 6j symbol with these two rows.
pub fn six_j(top: [Spin; 3], bottom: [Spin; 3]) -> Symbol { symbol.six_j(top, bottom) }
