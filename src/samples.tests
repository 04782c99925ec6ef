// Symbols and fractions for the tests. Every number in a symbol is twice a spin.

import big { Integer, Nat }
import ./shape { Shape }
import ./spin { Spin }
import ./symbol { Allowed, Symbol }
import ./value { Fraction }

pub data Rows { top: [Int; 3], bottom: [Int; 3] }

// Each of these is within one part in 2^66 of the midpoint between two doubles, some above it and
// some below. They were found by a search with Python's fractions.
pub const six_js_near_midpoints: List<Rows> = [
  Rows { top: [15, 9, 8], bottom: [1, 7, 8] },
  Rows { top: [21, 18, 25], bottom: [13, 16, 23] },
  Rows { top: [19, 16, 17], bottom: [10, 13, 18] },
  Rows { top: [27, 23, 28], bottom: [16, 18, 25] },
  Rows { top: [24, 14, 20], bottom: [15, 13, 21] },
  Rows { top: [27, 24, 21], bottom: [20, 17, 28] },
]

pub fn fraction(numerator: Int, denominator: u64) -> Fraction {
  Fraction(Integer.from_int(numerator), Nat.from_u64(denominator))
}

pub fn spins(twice: [Int; 3]) -> [Spin; 3] {
  [Spin { twice: twice[0] }, Spin { twice: twice[1] }, Spin { twice: twice[2] }]
}

pub fn three_j(j: [Int; 3], m: [Int; 3]) -> Symbol { symbol.three_j(spins(j), spins(m)) }
pub fn six_j(top: [Int; 3], bottom: [Int; 3]) -> Symbol { symbol.six_j(spins(top), spins(bottom)) }

pub fn nine_j(rows: [[Int; 3]; 3]) -> Symbol {
  symbol.nine_j(spins(rows[0]), spins(rows[1]), spins(rows[2]))
}

// Returns the shape of an allowed 3j or 6j symbol.
pub fn shape_of(allowed: Symbol) -> Shape {
  :allowed(Allowed { standard: :three_or_six_j(standard), .. }) =
    allowed.form else panic("it has a shape")
  standard.shape
}

// Returns every three numbers from `low` to `high`.
pub fn triples(low: Int, high: Int) -> List<[Int; 3]> {
  var all = List<[Int; 3]>()
  for a in low..=high {
    for b in low..=high {
      for c in low..=high { all.push([a, b, c]) }
    }
  }

  all
}

// Returns the 3j symbols with no j above `limit` that pass every rule, except perhaps parity.
pub fn small_three_js(limit: Int) -> List<Rows> {
  var all = List<Rows>()
  for j in triples(0, limit).filter(j => is_triad(j[0], j[1], j[2])) {
    for m1 in -j[0]..=j[0] by 2 {
      for m2 in -j[1]..=j[1] by 2 {
        if (m1 + m2).abs() <= j[2] { all.push(Rows { top: j, bottom: [m1, m2, -m1 - m2] }) }
      }
    }
  }

  all
}

// Returns the 6j symbols with no spin above `limit` that pass every rule.
pub fn small_six_js(limit: Int) -> List<Rows> {
  var all = List<Rows>()
  rows = triples(0, limit)
  for top in rows.filter(j => is_triad(j[0], j[1], j[2])) {
    for bottom in rows {
      (a, b, c, d, e, f) = (top[0], top[1], top[2], bottom[0], bottom[1], bottom[2])
      if is_triad(a, e, f) and is_triad(d, b, f) and is_triad(d, e, c) {
        all.push(Rows { top, bottom })
      }
    }
  }

  all
}

// Returns the 9j symbols with no spin above `limit` that pass every rule, except perhaps parity.
pub fn small_nine_js(limit: Int) -> List<[[Int; 3]; 3]> {
  var all = List<[[Int; 3]; 3]>()
  rows = triples(0, limit).filter(j => is_triad(j[0], j[1], j[2]))
  for top in rows {
    for middle in rows {
      for bottom in rows {
        if [0, 1, 2].all(i => is_triad(top[i], middle[i], bottom[i])) {
          all.push([top, middle, bottom])
        }
      }
    }
  }

  all
}

pub fn is_triad(a: Int, b: Int, c: Int) -> Bool {
  (a - b).abs() <= c <= a + b and (a + b + c) % 2 == 0
}

// Returns a 3j symbol that passes every rule, except perhaps parity. No number may be negative.
pub fn three_j_of(even: [Int; 3], odd: [Int; 3]) -> Rows {
  // A Regge square is a sum of the six permutation matrices. These are its rows j - m and j + m.
  minus = [even[1] + odd[0], even[2] + odd[1], even[0] + odd[2]]
  plus = [even[2] + odd[2], even[0] + odd[0], even[1] + odd[1]]
  Rows {
    top: [plus[0] + minus[0], plus[1] + minus[1], plus[2] + minus[2]],
    bottom: [plus[0] - minus[0], plus[1] - minus[1], plus[2] - minus[2]],
  }
}

// Returns an allowed 6j symbol, by laying spin-1/2 loops round the faces and the four-sided
// circuits of its tetrahedron.
pub fn six_j_of(faces: [Int; 4], circuits: [Int; 3]) -> Rows {
  (w, x, y, z) = (faces[0], faces[1], faces[2], faces[3])
  (r, s, t) = (circuits[1] + circuits[2], circuits[0] + circuits[2], circuits[0] + circuits[1])
  Rows { top: [y + z + r, x + z + s, x + y + t], bottom: [w + x + r, w + y + s, w + z + t] }
}

// Returns a 9j symbol that passes every rule, except perhaps parity, by laying spin-1/2 loops
// through its spins. Nine short loops each miss a row and a column, and six long ones a diagonal.
pub fn nine_j_of(short: [Int], long: [Int]) -> [[Int; 3]; 3] {
  var rows = [[0; 3]; 3]
  for row in 0..3 {
    for column in 0..3 {
      for at, count in short {
        if at / 3 != row and at % 3 != column { rows[row][column] += count }
      }

      for at, count in long {
        if (at + row * (1 + at / 3)) % 3 != column { rows[row][column] += count }
      }
    }
  }

  rows
}
