// Applies the selection rules to a symbol's spins, and reduces an allowed symbol to a sign and the
// standard one of those that a symmetry relates it to.

import ./nine_j { NineJ, Weight }
import ./rational { Rational }
import ./rule { Rule }
import ./shape as shapes { Count, is_odd, is_triangle }
import ./spin { Spin }
import ./square { Square }
import ./three_or_six_j { ThreeOrSixJ }
import ./value { Value, is_value }

pub type Form = forbidden(Rule) | allowed(Allowed)

// A symbol of any kind that breaks no selection rule. It's the standard one, or minus that.
pub data Allowed { standard: Standard, is_negated: Bool }

// The one that stands for a whole set of symmetric symbols.
pub type Standard = three_or_six_j(ThreeOrSixJ) | nine_j(NineJ)

pub spec fn Standard.is_valid(self) -> Bool {
  match self {
    :three_or_six_j(symbol) => symbol.shape.is_sorted() and symbol.has_small_weights()
    :nine_j(symbol) => symbol.square.is_allowed() and symbol.square.is_standard()
  }
}

// A symbol or a coefficient that hasn't been evaluated yet. Two allowed symbols are equal when a
// symmetry that keeps the sign relates them.
pub type Symbol { internal readonly form: Form }
  claim if @form is :allowed(allowed) { allowed.standard.is_valid() }

pub Symbol is Equal

// This is for the laws' proofs, which are outside this folder.
pub spec fn form_of(symbol: Symbol) -> Form { symbol.form }

// The square of the number that the symbol stands for, with its sign. laws/values.stet shows that
// it's the one in Racah's formula.
pub spec fn Symbol.signed_square(self) -> Rational {
  :allowed(allowed) = @form else return Rational { over: 0 }
  allowed.standard.signed_square().negated_if(allowed.is_negated)
}

pub spec fn Standard.signed_square(self) -> Rational {
  match self {
    :three_or_six_j(symbol) => symbol.signed_square()
    :nine_j(symbol) => symbol.signed_square()
  }
}

// Returns the 3j symbol with the top row j and the bottom row m.
pub fn three_j(j: [Spin; 3], m: [Spin; 3]) -> Symbol {
  (j1, j2, j3) = (j[0].twice, j[1].twice, j[2].twice)
  (m1, m2, m3) = (m[0].twice, m[1].twice, m[2].twice)
  if min(j1, min(j2, j3)) < 0 { return forbidden(:negative_spin) }
  if not (is_projection(j1, m1) and is_projection(j2, m2) and is_projection(j3, m3)) {
    return forbidden(:projection)
  }

  if m1 + m2 + m3 != 0 { return forbidden(:projection_sum) }
  if not is_triangle(j1, j2, j3) { return forbidden(:triangle) }

  lower_bounds = [0, (j2 - j3 - m1) / 2, (j1 - j3 + m2) / 2]
  upper_bounds = [(j1 + j2 - j3) / 2, (j1 - m1) / 2, (j2 + m2) / 2]
  (shape, is_negated) = shapes.of_three_j(lower_bounds, upper_bounds) else return forbidden(:parity)
  with_sign(:three_or_six_j(ThreeOrSixJ { shape }), is_negated != is_odd((j1 - j2 - m3) / 2))
}

// Returns the 6j symbol with these two rows.
pub fn six_j(top: [Spin; 3], bottom: [Spin; 3]) -> Symbol {
  (a, b, c) = (top[0].twice, top[1].twice, top[2].twice)
  (d, e, f) = (bottom[0].twice, bottom[1].twice, bottom[2].twice)
  if min(min(a, min(b, c)), min(d, min(e, f))) < 0 { return forbidden(:negative_spin) }
  if not (is_triangle(a, b, c)
      and is_triangle(a, e, f)
      and is_triangle(d, b, f)
      and is_triangle(d, e, c)) {
    return forbidden(:triangle)
  }

  (shape, is_negated) = shapes.of_six_j_rows([a, b, c], [d, e, f])
  with_sign(:three_or_six_j(ThreeOrSixJ { shape }), is_negated)
}

// Returns the 9j symbol with these three rows.
pub fn nine_j(top: [Spin; 3], middle: [Spin; 3], bottom: [Spin; 3]) -> Symbol {
  given = Square.of([top, middle, bottom]) else return forbidden(:negative_spin)
  if not given.has_triangles() { return forbidden(:triangle) }
  if given.is_own_opposite() { return forbidden(:parity) }

  symmetry = given.to_standard()
  (square, is_negated) = (given.arranged(symmetry), given.is_negated_by(symmetry))
  proof {
    given.becomes_standard()
    given.keeps_triangles(symmetry)
    given.keeps_its_rules(symmetry)
  }

  with_sign(:nine_j(NineJ { square }), is_negated)
}

// Returns <j1 m1, j2 m2 | j3 m3>.
pub fn clebsch_gordan(j: [Spin; 3], m: [Spin; 3]) -> Symbol {
  phase = (j[0].twice - j[1].twice + m[2].twice) / 2
  three_j(j, [m[0], m[1], m[2].negated()]).weighted(phase, 1, j[2].twice + 1)
}

// Returns <(j1 j2) j12, j3; total | j1, (j2 j3) j23; total>.
pub fn recoupling(j: [Spin; 3], j12: Spin, j23: Spin, total: Spin) -> Symbol {
  phase = (j[0].twice + j[1].twice + j[2].twice + total.twice) / 2
  six_j([j[0], j[1], j12], [j[2], total, j23]).weighted(phase, j12.twice + 1, j23.twice + 1)
}

// Returns <(a b) c, (d e) f; i | (a d) g, (b e) h; i>, from the rows a b c, d e f and g h i.
pub fn four_spin_recoupling(top: [Spin; 3], middle: [Spin; 3], bottom: [Spin; 3]) -> Symbol {
  plain = nine_j(top, middle, bottom)
  :allowed(Allowed { standard: :nine_j(nine), is_negated }) = plain.form else return plain

  // They're sorted so that symmetric coefficients compare equal.
  weights = sort4(top[2].twice + 1, middle[2].twice + 1, bottom[0].twice + 1, bottom[1].twice + 1)
  with_sign(:nine_j(NineJ { ..nine, weights }), is_negated)
}

// Returns the first selection rule that makes the symbol zero. If there's none, the symbol may
// still be zero by cancellation.
pub fn Symbol.broken_rule(self) -> Rule? {
  if @form is :forbidden(rule) { rule } else { none }
}

// Returns the symbol's exact value.
pub fn Symbol.exact(self) -> Value {
  // A selection rule is given as the cause of a zero just when the symbol breaks it.
  claim if result is :forbidden(rule) { @broken_rule() == rule } else { @broken_rule() is none }
  claim is_value(result, @signed_square())

  match @form {
    :forbidden(rule) => :forbidden(rule)
    :allowed(allowed) => allowed.standard.exact().negated_if(allowed.is_negated)
  }
}

// Returns the same double as `exact().to_float()`, but sooner unless it's a 9j symbol. Both kinds
// of zero give 0.0.
pub fn Symbol.to_float(self) -> F64 {
  :allowed(allowed) = @form else return 0.0

  // A value that's too small for a double keeps its sign, and a true zero has none.
  float = allowed.standard.nonzero_float() else return 0.0
  if allowed.is_negated { -float } else { float }
}

// Returns minus the symbol.
pub fn Symbol.negated(self) -> Symbol {
  :allowed(allowed) = @form else return self
  with_sign(allowed.standard, not allowed.is_negated)
}

inline fn Standard.exact(self) -> Value {
  proved require @is_valid()

  claim result is not :forbidden(_)
  claim is_value(result, @signed_square())

  match self {
    :three_or_six_j(symbol) => symbol.exact()
    :nine_j(symbol) => symbol.exact()
  }
}

inline fn Standard.nonzero_float(self) -> F64? {
  proved require @is_valid()

  match self {
    :three_or_six_j(symbol) => symbol.nonzero_float()
    :nine_j(symbol) => symbol.nonzero_float()
  }
}

// Multiplies a plain 3j or 6j symbol by (-1)^phase and the roots of two weights.
fn Symbol.weighted(self, phase: Int, a: Int, b: Int) -> Symbol {
  proved require if @form is :allowed(Allowed { standard: :three_or_six_j(plain), .. }) {
    1 <= min(a, b) and max(a, b) <= plain.shape.perimeter() + 1
  }

  :allowed(Allowed { standard: :three_or_six_j(plain), is_negated }) = @form else return self
  weights: [Count; 2] = [min(a, b), max(a, b)]
  with_sign(:three_or_six_j(ThreeOrSixJ { ..plain, weights }), is_negated != is_odd(phase))
}

fn sort4(a: Weight, b: Weight, c: Weight, d: Weight) -> [Weight; 4] {
  claim result[0] * result[1] * result[2] * result[3] == a * b * c * d

  (p, q) = (max(min(a, b), min(c, d)), min(max(a, b), max(c, d)))
  [min(min(a, b), min(c, d)), min(p, q), max(p, q), max(max(a, b), max(c, d))]
}

inline fn with_sign(standard: Standard, is_negated: Bool) -> Symbol {
  proved require standard.is_valid()

  Symbol { form: :allowed(Allowed { standard, is_negated }) }
}

fn forbidden(rule: Rule) -> Symbol { Symbol { form: :forbidden(rule) } }

// This takes twice each spin.
inline fn is_projection(j: Int, m: Int) -> Bool { -j <= m <= j and not is_odd(j + m) }
