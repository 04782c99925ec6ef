// Racah's formulas as DLMF 34.2.4 and 34.4.2 give them, with whole factorials and no symmetry. This
// calls none of the package's code. Every number passed in is twice a spin.

import big { Integer }

// A fraction that needn't be in lowest terms. Its denominator is positive.
pub data Ratio { over: Integer, under: Integer }

// Returns the square of an allowed 3j symbol, with the symbol's sign.
pub fn three_j(j: [Int; 3], m: [Int; 3]) -> Ratio {
  (j1, j2, j3, m1, m2, m3) = (j[0], j[1], j[2], m[0], m[1], m[2])
  var sum = ratio([], []).times(0)
  for s in 0..=j1 + j2 by 2 {
    under = [s, j1 + j2 - j3 - s, j1 - m1 - s, j2 + m2 - s, j3 - j2 + m1 + s, j3 - j1 - m2 + s]
    if under.all(n => n >= 0) { sum = sum.plus(ratio([], under).times(phase(s))) }
  }

  root = delta(j1, j2, j3).mul(ratio([j1 + m1, j1 - m1, j2 + m2, j2 - m2, j3 + m3, j3 - m3], []))
  signed_square(sum).mul(root).times(phase(j1 - j2 - m3))
}

// Returns the square of an allowed 6j symbol, with the symbol's sign.
pub fn six_j(j: [Int; 3], l: [Int; 3]) -> Ratio {
  (j1, j2, j3, l1, l2, l3) = (j[0], j[1], j[2], l[0], l[1], l[2])
  var sum = ratio([], []).times(0)
  for s in 0..=j1 + j2 + l1 + l2 by 2 {
    under = [
      s - j1 - j2 - j3,
      s - j1 - l2 - l3,
      s - l1 - j2 - l3,
      s - l1 - l2 - j3,
      j1 + j2 + l1 + l2 - s,
      j2 + j3 + l2 + l3 - s,
      j3 + j1 + l3 + l1 - s,
    ]

    if under.all(n => n >= 0) { sum = sum.plus(ratio([s + 2], under).times(phase(s))) }
  }

  root = delta(j1, j2, j3).mul(delta(j1, l2, l3)).mul(delta(l1, j2, l3)).mul(delta(l1, l2, j3))
  signed_square(sum).mul(root)
}

fn delta(a: Int, b: Int, c: Int) -> Ratio {
  ratio([a + b - c, a - b + c, b + c - a], [a + b + c + 2])
}

fn phase(twice: Int) -> Int {
  if twice % 4 == 0 { 1 } else { -1 }
}

fn ratio(over: [Int], under: [Int]) -> Ratio {
  Ratio { over: factorials(over), under: factorials(under) }
}

fn factorials(doubled: [Int]) -> Integer {
  var product = Integer.from_int(1)
  for twice in doubled {
    for n in 2..=twice / 2 { product = product.mul_int(n) }
  }

  product
}

fn signed_square(x: Ratio) -> Ratio { x.mul(Ratio { over: x.over.abs(), under: x.under }) }

pub fn Ratio.times(self, n: Int) -> Ratio { Ratio { over: @over.mul_int(n), under: @under } }

pub fn Ratio.mul(self, other: Ratio) -> Ratio {
  Ratio { over: @over.mul(other.over), under: @under.mul(other.under) }
}

pub fn Ratio.plus(self, other: Ratio) -> Ratio {
  Ratio { over: @over.mul(other.under).add(other.over.mul(@under)), under: @under.mul(other.under) }
}

pub fn Ratio.compare(self, other: Ratio) -> Int {
  @over.mul(other.under).compare(other.over.mul(@under))
}
