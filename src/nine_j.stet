// Evaluates a 9j symbol as a sum of products of three 6j symbols, by DLMF 34.6.2.
//
// A triad that holds x is in two of a term's 6j symbols, so its root is squared. That leaves the
// same root in every term, and only fractions to add up. Every number here is twice a spin.

import ./exact
import ./series { Series }
import ./shape as shapes { Count, is_odd }
import ./spin { max_twice }
import ./square { Order, Square, Symmetry }
import ./surds
import ./value { Value }

// 2j + 1, for some spin j.
pub type Weight = Int where 1 <= it <= max_twice + 1

// The value is that of the square's symbol, times the square root of each weight.
pub data NineJ { square: Square, is_negated: Bool = false, weights: [Weight; 4] = [1, 1, 1, 1] }

pub fn NineJ.exact(self) -> Value {
  var size = evaluate(@square)
  for weight in @weights {
    if weight > 1 { size = surds.product(size, surds.root(weight)) }
  }

  @signed_value(size)
}

pub fn NineJ.to_float(self) -> F64 { @exact().to_float() }

// Turns the double of the square into that of the symbol. Subtracting keeps a zero positive.
pub inline fn NineJ.signed_float(self, float: F64) -> F64 {
  if @is_negated { 0.0 - float } else { float }
}

// Turns the value of the square into that of the symbol.
pub inline fn NineJ.signed_value(self, take value: Value) -> Value {
  if @is_negated { value.negated() } else { value }
}

fn evaluate(square: Square) -> Value {
  symmetry = to_fewest_terms(square)
  total = sum_terms(square.arranged(symmetry))
  if square.is_negated_by(symmetry) { total.negated() } else { total }
}

// One arrangement can have a single term where another has millions. Reordering the columns gives
// every number of terms that there can be.
fn to_fewest_terms(square: Square) -> Symmetry {
  var best = Symmetry {}
  for columns in Order.all {
    symmetry = Symmetry { columns }
    if count_terms(square.arranged(symmetry)) < count_terms(square.arranged(best)) {
      best = symmetry
    }
  }

  best
}

// x has to couple with a and i, with d and h, and with b and f.
inline fn lowest_x(square: Square) -> Int {
  [[a, b, _], [d, _, f], [_, h, i]] = square.rows
  max((a - i).abs(), max((d - h).abs(), (b - f).abs()))
}

inline fn count_terms(square: Square) -> Int {
  [[a, b, _], [d, _, f], [_, h, i]] = square.rows
  (min(a + i, min(d + h, b + f)) - lowest_x(square)) / 2 + 1
}

fn sum_terms(square: Square) -> Value {
  var total = Value.cancelled
  for k in 0..count_terms(square) {
    total = surds.sum(total, term(square, lowest_x(square) + 2 * k))
  }

  total
}

fn term(square: Square, x: Count) -> Value {
  [[a, b, c], [d, e, f], [g, h, i]] = square.rows

  // The two roots of 2x + 1 go with the first 6j symbol.
  first_two = surds.product(six_j([a, d, g], [h, i, x], x + 1), six_j([b, e, h], [d, x, f], 1))
  size = surds.product(first_two, six_j([c, f, i], [x, a, b], 1))
  if is_odd(x) { size.negated() } else { size }
}

// Returns an allowed 6j symbol times a weight. It doesn't take Spins, since x can be too large for
// one. No factorial is, since the sum's last is of at most a + d + h + i + 1, or the like.
fn six_j(top: [Count; 3], bottom: [Count; 3], weight: Count) -> Value {
  (shape, is_negated) = shapes.of_six_j_rows(top, bottom)
  size = exact.evaluate(Series.of(shape, [weight, weight])).to_value()
  if is_negated { size.negated() } else { size }
}
