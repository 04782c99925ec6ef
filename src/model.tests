// Racah's formulas as DLMF 34.2.4, 34.4.2 and 34.6.2 give them, with whole factorials and no
// symmetry. This calls none of the package's code. Every number passed in is twice a spin.

import big { Integer }

// A fraction that needn't be in lowest terms. Its denominator is positive.
pub data Ratio { over: Integer, under: Integer }

// Returns the square of an allowed 3j symbol, with the symbol's sign.
pub fn three_j(j: [Int; 3], m: [Int; 3]) -> Ratio {
  (j1, j2, j3, m1, m2, m3) = (j[0], j[1], j[2], m[0], m[1], m[2])
  var sum = ratio([], []).times(0)
  for s in 0..=j1 + j2 by 2 {
    under = [s, j1 + j2 - j3 - s, j1 - m1 - s, j2 + m2 - s, j3 - j2 + m1 + s, j3 - j1 - m2 + s]
    if under.all(n => n >= 0) { sum = sum.plus(ratio([], under).times(phase(s))) }
  }

  root = delta(j1, j2, j3).mul(ratio([j1 + m1, j1 - m1, j2 + m2, j2 - m2, j3 + m3, j3 - m3], []))
  signed_square(sum).mul(root).times(phase(j1 - j2 - m3))
}

// Returns the square of an allowed 6j symbol, with the symbol's sign.
pub fn six_j(j: [Int; 3], l: [Int; 3]) -> Ratio {
  (j1, j2, j3, l1, l2, l3) = (j[0], j[1], j[2], l[0], l[1], l[2])
  root = delta(j1, j2, j3).mul(delta(j1, l2, l3)).mul(delta(l1, j2, l3)).mul(delta(l1, l2, j3))
  signed_square(six_j_sum(j, l)).mul(root)
}

// Returns the square of a 9j symbol whose rows and columns are triangles, with the symbol's sign.
pub fn nine_j(rows: [[Int; 3]; 3]) -> Ratio {
  [[a, b, c], [d, e, f], [g, h, i]] = rows
  var sum = ratio([], []).times(0)
  for x in 0..=a + i {
    if not (couples(a, i, x) and couples(d, h, x) and couples(b, f, x)) { continue }

    // Each triad with x is under the roots of two 6j symbols.
    term = delta(a, i, x)
      .mul(delta(d, h, x))
      .mul(delta(b, f, x))
      .mul(six_j_sum([a, d, g], [h, i, x]))
      .mul(six_j_sum([b, e, h], [d, x, f]))
      .mul(six_j_sum([c, f, i], [x, a, b]))
    sum = sum.plus(term.times(phase(2 * x) * (x + 1)))
  }

  of_rows = delta(a, b, c).mul(delta(d, e, f)).mul(delta(g, h, i))
  of_columns = delta(a, d, g).mul(delta(b, e, h)).mul(delta(c, f, i))
  signed_square(sum).mul(of_rows).mul(of_columns)
}

// Returns the square of the root of n, which isn't doubled.
pub fn root(n: Int) -> Ratio { ratio([], []).times(n) }

// Returns the square of a fraction, with its sign. Its numbers aren't doubled either.
pub fn fraction(over: Int, under: Int) -> Ratio {
  signed_square(Ratio { over: Integer.from_int(over), under: Integer.from_int(under) })
}

fn couples(a: Int, b: Int, c: Int) -> Bool { (a - b).abs() <= c <= a + b and (a + b + c) % 2 == 0 }

fn six_j_sum(j: [Int; 3], l: [Int; 3]) -> Ratio {
  (j1, j2, j3, l1, l2, l3) = (j[0], j[1], j[2], l[0], l[1], l[2])
  var sum = ratio([], []).times(0)
  for s in 0..=j1 + j2 + l1 + l2 by 2 {
    under = [
      s - j1 - j2 - j3,
      s - j1 - l2 - l3,
      s - l1 - j2 - l3,
      s - l1 - l2 - j3,
      j1 + j2 + l1 + l2 - s,
      j2 + j3 + l2 + l3 - s,
      j3 + j1 + l3 + l1 - s,
    ]

    if under.all(n => n >= 0) { sum = sum.plus(ratio([s + 2], under).times(phase(s))) }
  }

  sum
}

fn delta(a: Int, b: Int, c: Int) -> Ratio {
  ratio([a + b - c, a - b + c, b + c - a], [a + b + c + 2])
}

fn phase(twice: Int) -> Int {
  if twice % 4 == 0 { 1 } else { -1 }
}

fn ratio(over: [Int], under: [Int]) -> Ratio {
  Ratio { over: factorials(over), under: factorials(under) }
}

fn factorials(doubled: [Int]) -> Integer {
  var product = Integer.from_int(1)
  for twice in doubled {
    for n in 2..=twice / 2 { product = product.mul_int(n) }
  }

  product
}

fn signed_square(x: Ratio) -> Ratio { x.mul(Ratio { over: x.over.abs(), under: x.under }) }

pub fn Ratio.times(self, n: Int) -> Ratio { Ratio { over: @over.mul_int(n), under: @under } }

pub fn Ratio.mul(self, other: Ratio) -> Ratio {
  Ratio { over: @over.mul(other.over), under: @under.mul(other.under) }
}

pub fn Ratio.plus(self, other: Ratio) -> Ratio {
  Ratio { over: @over.mul(other.under).add(other.over.mul(@under)), under: @under.mul(other.under) }
}

pub fn Ratio.compare(self, other: Ratio) -> Int {
  @over.mul(other.under).compare(other.over.mul(@under))
}
