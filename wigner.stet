// Exact Wigner 3j and 6j symbols, for whole and half-whole spins.

pub module

import ./src/spin

pub type Twice = spin.Twice

pub type Spin = spin.Spin
pub type SpinError = spin.SpinError

// Returns the spin n.
pub fn whole(n: Int) -> Spin {
  require -(spin.max_twice / 2) <= n <= spin.max_twice / 2

  Spin { twice: 2 * n }
}

// Returns the spin n/2.
pub fn half(n: spin.Twice) -> Spin { Spin { twice: n } }
