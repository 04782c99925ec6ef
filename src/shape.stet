// The form that's shared by all symbols that a symmetry relates.
//
// Racah's formulas give both kinds of symbol as a sum over k, from the largest of some lower bounds
// a to the smallest of three upper bounds b. Regge's symmetries, which include the classical ones,
// just permute and shift those bounds, or for a 3j symbol run the sum backward. So sorting the
// bounds, and keeping only the gaps between them, leaves one shape for up to 72 3j symbols or 144
// 6j symbols.

part proofs/shape

import ./racah { Bounds, Triple }
import ./rational { Rational }

// Which of Racah's two formulas a shape is for.
pub type Formula = three_j | six_j

// A number whose factorial may be needed.
pub type Count = Int where 0 <= it < 1 << 32

pub data Shape {
  formula: Formula,
  // The sum has one term more than this.
  steps: Count,
  // How far the other lower bounds are below the largest, in rising order. A 3j symbol has only two
  // others, so its first gap is 0.
  lower: [Count; 3],
  // How far the other upper bounds are above the smallest, in rising order.
  upper: [Count; 2],
}

// Says that this is the one shape that's chosen for its symbols.
pub spec fn Shape.is_sorted(self) -> Bool {
  (p, q) = (@lower, @upper)
  is_forward = p[1] + p[2] > q[0] + q[1] or (p[1] + p[2] == q[0] + q[1] and p[1] >= q[0])
  p[0] <= p[1] <= p[2] and q[0] <= q[1] and (@formula == :six_j or (p[0] == 0 and is_forward))
}

// The bounds of a sum that has this shape. The shape's value is that of their formula.
pub spec fn Shape.bounds(self) -> Bounds {
  (p, q, is_six_j) = (@lower, @upper, @formula == :six_j)
  first = if is_six_j { 3 * @steps + p[0] + p[1] + p[2] + q[0] + q[1] } else { 0 }
  Bounds {
    lower: Triple { a: p[0], b: p[1], c: p[2] }.taken_from(first),
    fourth: if is_six_j { first } else { none },
    upper: Triple { a: 0, b: q[0], c: q[1] }.plus(first + @steps),
  }
}

// The square of the shape's value times the roots of these weights, with that value's sign.
pub spec fn Shape.signed_square(self, weights: [Count; 2]) -> Rational {
  @bounds().signed_square().times(Rational { over: weights[0] * weights[1] })
}

// Returns j1 + j2 + j3 for a 3j symbol, and the largest such sum of a 6j symbol's four triads.
pub fn Shape.perimeter(self) -> Int {
  3 * @steps + @lower[0] + @lower[1] + @lower[2] + @upper[0] + @upper[1]
}

// Returns the shape of a 3j symbol's sum, and whether the sum is minus that of the shape. Returns
// none if it's both, since the terms read the same backward but for their signs.
pub inline fn of_three_j(lower_bounds: [Int; 3], upper_bounds: [Int; 3]) -> (Shape, Bool)? {
  (a1, a2, first) = sort3(lower_bounds[0], lower_bounds[1], lower_bounds[2])
  (last, b1, b2) = sort3(upper_bounds[0], upper_bounds[1], upper_bounds[2])
  steps = last - first
  (p1, p2, q1, q2) = (first - a2, first - a1, b1 - last, b2 - last)
  if p1 == q1 and p2 == q2 and is_odd(steps) { return none }

  // The sum runs in the direction that gives the lower bounds the larger gaps.
  if p1 + p2 > q1 + q2 or (p1 + p2 == q1 + q2 and p1 >= q1) {
    (Shape { formula: :three_j, steps, lower: [0, p1, p2], upper: [q1, q2] }, is_odd(first))
  } else {
    (Shape { formula: :three_j, steps, lower: [0, q1, q2], upper: [p1, p2] }, is_odd(last))
  }
}

// Returns the shape of a 6j symbol's sum, and whether the sum is minus that of the shape.
pub inline fn of_six_j(lower_bounds: [Int; 4], upper_bounds: [Int; 3]) -> (Shape, Bool) {
  (low, middle, high) = sort3(lower_bounds[0], lower_bounds[1], lower_bounds[2])
  first = max(high, lower_bounds[3])
  (a1, a2, a3) = sort3(low, middle, min(high, lower_bounds[3]))
  (last, b1, b2) = sort3(upper_bounds[0], upper_bounds[1], upper_bounds[2])
  shape = Shape {
    formula: :six_j,
    steps: last - first,
    lower: [first - a3, first - a2, first - a1],
    upper: [b1 - last, b2 - last],
  }

  (shape, is_odd(first))
}

// The same, from twice each spin of an allowed 6j symbol.
pub inline fn of_six_j_rows(top: [Int; 3], bottom: [Int; 3]) -> (Shape, Bool) {
  ([a, b, c], [d, e, f]) = (top, bottom)
  lower_bounds = [(a + b + c) / 2, (a + e + f) / 2, (d + b + f) / 2, (d + e + c) / 2]
  upper_bounds = [(a + b + d + e) / 2, (b + c + e + f) / 2, (a + c + d + f) / 2]
  of_six_j(lower_bounds, upper_bounds)
}

pub fn is_odd(n: Int) -> Bool { n % 2 != 0 }

// This takes twice each spin.
pub inline fn is_triangle(a: Int, b: Int, c: Int) -> Bool {
  c <= a + b and a <= b + c and b <= a + c and not is_odd(a + b + c)
}

inline fn sort3(a: Int, b: Int, c: Int) -> (Int, Int, Int) {
  (low, high) = (min(a, b), max(a, b))
  (min(low, c), max(low, min(high, c)), max(high, c))
}
