// Applies the selection rules to a symbol's spins, and reduces it to a shape and a sign. A 9j
// symbol has a square in place of a shape.

import ./exact
import ./nine_j { NineJ, Weight }
import ./rational { Rational }
import ./rule { Rule }
import ./shape as shapes { Count, Shape, is_odd, is_triangle }
import ./small
import ./spin { Spin }
import ./square { Square }
import ./series { Series }
import ./value { Value }

pub type Form = forbidden(Rule) | allowed(Allowed) | nine_j(NineJ)

// The value is that of the shape, times the square root of each weight.
pub data Allowed { shape: Shape, is_negated: Bool, weights: [Count; 2] = [1, 1] }

// A weight is 2j + 1 for a spin in one of the triads.
pub spec fn Allowed.has_small_weights(self) -> Bool {
  1 <= @weights[0] <= @weights[1] <= @shape.perimeter() + 1
}

// A symbol or a coefficient that hasn't been evaluated yet. Two allowed symbols are equal when a
// symmetry that keeps the sign relates them.
pub type Symbol { internal readonly form: Form }
  claim if @form is :allowed(allowed) { allowed.shape.is_sorted() and allowed.has_small_weights() }
  claim if @form is :nine_j(nine) { nine.square.is_allowed() and nine.square.is_standard() }

pub Symbol is Equal

// This is for the laws' proofs, which are outside this folder.
pub spec fn form_of(symbol: Symbol) -> Form { symbol.form }

// The square of the number that the symbol stands for, with its sign. laws/values.stet shows that
// it's the one in Racah's formula.
pub spec fn Symbol.signed_square(self) -> Rational {
  match @form {
    :forbidden(_) => Rational { over: 0 }
    :allowed(allowed) => allowed.signed_square()
    :nine_j(nine) => nine.signed_square()
  }
}

pub spec fn Allowed.signed_square(self) -> Rational {
  @shape.signed_square(@weights).negated_if(@is_negated)
}

// Returns the 3j symbol with the top row j and the bottom row m.
pub fn three_j(j: [Spin; 3], m: [Spin; 3]) -> Symbol {
  (j1, j2, j3) = (j[0].twice, j[1].twice, j[2].twice)
  (m1, m2, m3) = (m[0].twice, m[1].twice, m[2].twice)
  if min(j1, min(j2, j3)) < 0 { return forbidden(:negative_spin) }
  if not (is_projection(j1, m1) and is_projection(j2, m2) and is_projection(j3, m3)) {
    return forbidden(:projection)
  }

  if m1 + m2 + m3 != 0 { return forbidden(:projection_sum) }
  if not is_triangle(j1, j2, j3) { return forbidden(:triangle) }

  lower_bounds = [0, (j2 - j3 - m1) / 2, (j1 - j3 + m2) / 2]
  upper_bounds = [(j1 + j2 - j3) / 2, (j1 - m1) / 2, (j2 + m2) / 2]
  (shape, is_negated) = shapes.of_three_j(lower_bounds, upper_bounds) else return forbidden(:parity)
  Symbol { form: :allowed(Allowed { shape, is_negated: is_negated != is_odd((j1 - j2 - m3) / 2) }) }
}

// Returns the 6j symbol with these two rows.
pub fn six_j(top: [Spin; 3], bottom: [Spin; 3]) -> Symbol {
  (a, b, c) = (top[0].twice, top[1].twice, top[2].twice)
  (d, e, f) = (bottom[0].twice, bottom[1].twice, bottom[2].twice)
  if min(min(a, min(b, c)), min(d, min(e, f))) < 0 { return forbidden(:negative_spin) }
  if not (is_triangle(a, b, c)
      and is_triangle(a, e, f)
      and is_triangle(d, b, f)
      and is_triangle(d, e, c)) {
    return forbidden(:triangle)
  }

  (shape, is_negated) = shapes.of_six_j_rows([a, b, c], [d, e, f])
  Symbol { form: :allowed(Allowed { shape, is_negated }) }
}

// Returns the 9j symbol with these three rows.
pub fn nine_j(top: [Spin; 3], middle: [Spin; 3], bottom: [Spin; 3]) -> Symbol {
  given = Square.of([top, middle, bottom]) else return forbidden(:negative_spin)
  if not given.has_triangles() { return forbidden(:triangle) }
  if given.is_own_opposite() { return forbidden(:parity) }

  symmetry = given.to_standard()
  (square, is_negated) = (given.arranged(symmetry), given.is_negated_by(symmetry))
  proof {
    given.becomes_standard()
    given.keeps_triangles(symmetry)
    given.keeps_its_rules(symmetry)
  }

  Symbol { form: :nine_j(NineJ { square, is_negated }) }
}

// Returns <j1 m1, j2 m2 | j3 m3>.
pub fn clebsch_gordan(j: [Spin; 3], m: [Spin; 3]) -> Symbol {
  phase = (j[0].twice - j[1].twice + m[2].twice) / 2
  three_j(j, [m[0], m[1], m[2].negated()]).weighted(phase, 1, j[2].twice + 1)
}

// Returns <(j1 j2) j12, j3; total | j1, (j2 j3) j23; total>.
pub fn recoupling(j: [Spin; 3], j12: Spin, j23: Spin, total: Spin) -> Symbol {
  phase = (j[0].twice + j[1].twice + j[2].twice + total.twice) / 2
  six_j([j[0], j[1], j12], [j[2], total, j23]).weighted(phase, j12.twice + 1, j23.twice + 1)
}

// Returns <(a b) c, (d e) f; i | (a d) g, (b e) h; i>, from the rows a b c, d e f and g h i.
pub fn four_spin_recoupling(top: [Spin; 3], middle: [Spin; 3], bottom: [Spin; 3]) -> Symbol {
  plain = nine_j(top, middle, bottom)
  :nine_j(nine) = plain.form else return plain

  // They're sorted so that symmetric coefficients compare equal.
  weights = sort4(top[2].twice + 1, middle[2].twice + 1, bottom[0].twice + 1, bottom[1].twice + 1)
  Symbol { form: :nine_j(NineJ { ..nine, weights }) }
}

// Returns the first selection rule that makes the symbol zero. If there's none, the symbol may
// still be zero by cancellation.
pub fn Symbol.broken_rule(self) -> Rule? {
  if @form is :forbidden(rule) { rule } else { none }
}

// Returns the symbol's exact value.
pub fn Symbol.exact(self) -> Value {
  // A selection rule is given as the cause of a zero just when the symbol breaks it.
  claim if result is :forbidden(rule) { @broken_rule() == rule } else { @broken_rule() is none }
  claim result.signed_square().equals(@signed_square())

  match @form {
    :forbidden(rule) => :forbidden(rule)
    :allowed(allowed) => allowed.exact()
    :nine_j(nine) => nine.exact()
  }
}

// Returns the same double as `exact().to_float()`, but sooner unless it's a 9j symbol. Both kinds
// of zero give 0.0.
pub fn Symbol.to_float(self) -> F64 {
  match @form {
    :forbidden(_) => 0.0
    :allowed(allowed) => allowed.to_float()
    :nine_j(nine) => nine.to_float()
  }
}

// Returns minus the symbol.
pub fn Symbol.negated(self) -> Symbol {
  match @form {
    :forbidden(_) => self
    :allowed(allowed) => {
      Symbol { form: :allowed(Allowed { ..allowed, is_negated: not allowed.is_negated }) }
    }
    :nine_j(nine) => Symbol { form: :nine_j(NineJ { ..nine, is_negated: not nine.is_negated }) }
  }
}

pub fn Allowed.exact(self) -> Value {
  proved require @has_small_weights()

  claim result is not :forbidden(_) and result.signed_square().equals(@signed_square())

  series = Series.of(@shape, @weights)
  unreduced = exact.evaluate(series)
  spec square = unreduced.signed_square()
  unsigned = unreduced.to_value()
  proof {
    rational.equality_chains(unsigned.signed_square(), square, series.signed_square())
  }

  @signed_value(unsigned)
}

pub inline fn Allowed.to_float(self) -> F64 {
  proved require @has_small_weights()

  // A value that's too small for a double keeps its sign, and a true zero has none.
  float = nonzero_float(Series.of(@shape, @weights)) else return 0.0
  if @is_negated { -float } else { float }
}

// Returns the nearest double to the series' value, or none if its terms cancel.
inline fn nonzero_float(series: Series) -> F64? {
  proved require series.is_bounded()

  if small.to_float(series) is some(float) {
    return if float == 0.0 { none } else { float }
  }

  unreduced = exact.evaluate(series)
  if unreduced.sum.is_zero() { none } else { unreduced.to_float() }
}

// Turns the double of the shape into that of the symbol. Subtracting keeps a zero positive.
pub inline fn Allowed.signed_float(self, float: F64) -> F64 {
  if @is_negated { 0.0 - float } else { float }
}

// Turns the value of the shape into that of the symbol.
pub inline fn Allowed.signed_value(self, take value: Value) -> Value {
  claim result.signed_square() == (old value).signed_square().negated_if(@is_negated)

  value.negated_if(@is_negated)
}

// Multiplies a plain symbol by (-1)^phase and the roots of two weights.
fn Symbol.weighted(self, phase: Int, a: Int, b: Int) -> Symbol {
  proved require if @form is :allowed(allowed) {
    1 <= min(a, b) and max(a, b) <= allowed.shape.perimeter() + 1
  }

  :allowed(Allowed { shape, is_negated, .. }) = @form else return self
  weights: [Count; 2] = [min(a, b), max(a, b)]
  Symbol { form: :allowed(Allowed { shape, is_negated: is_negated != is_odd(phase), weights }) }
}

fn sort4(a: Weight, b: Weight, c: Weight, d: Weight) -> [Weight; 4] {
  claim result[0] * result[1] * result[2] * result[3] == a * b * c * d

  (p, q) = (max(min(a, b), min(c, d)), min(max(a, b), max(c, d)))
  [min(min(a, b), min(c, d)), min(p, q), max(p, q), max(max(a, b), max(c, d))]
}

fn forbidden(rule: Rule) -> Symbol { Symbol { form: :forbidden(rule) } }

// This takes twice each spin.
inline fn is_projection(j: Int, m: Int) -> Bool { -j <= m <= j and not is_odd(j + m) }
