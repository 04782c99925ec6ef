// Evaluates a 9j symbol as a sum of products of three 6j symbols, by DLMF 34.6.2.
//
// A triad that holds x is in two of a term's 6j symbols, so its root is squared. That leaves the
// same root in every term, and only fractions to add up. Every number here is twice a spin.

part proofs/nine_j

import ./racah { Triple }
import ./rational { Rational }
import ./shape as shapes { Count, is_odd }
import ./spin { max_twice }
import ./square { Order, Square, Symmetry }
import ./three_or_six_j { ThreeOrSixJ }
import ./value { Value, is_value, sqrt }

// 2j + 1, for some spin j.
pub type Weight = Int where 1 <= it <= max_twice + 1

// The value is that of the square's symbol, times the square root of each weight.
pub data NineJ { square: Square, weights: [Weight; 4] = [1, 1, 1, 1] }

// The square of that number, with its sign, by the sum for the arrangement with the fewest terms.
pub spec fn NineJ.signed_square(self) -> Rational { with_weights(@square, @weights, 4) }

spec fn with_weights(square: Square, weights: [Weight; 4], count: Int) -> Rational {
  require count <= 4

  if count <= 0 { return square.summed_by(to_fewest_terms(square)) }
  with_weights(square, weights, count - 1).times(Rational { over: weights[count - 1] })
}

pub fn NineJ.exact(self) -> Value {
  require @square.has_triangles()

  claim result is not :forbidden(_)
  claim is_value(result, @signed_square())

  var product = evaluate(@square)
  for at, weight in @weights {
    invariant is_value(product, with_weights(@square, @weights, at))

    if weight > 1 { product = product.mul(sqrt(weight)) }
  }

  product
}

// Returns the nearest double, or none if the terms cancel.
pub fn NineJ.nonzero_float(self) -> F64? {
  found = @exact()
  if found.is_zero() { none } else { found.to_float() }
}

fn evaluate(square: Square) -> Value {
  proved require square.has_triangles()

  claim result is not :forbidden(_)
  claim is_value(result, square.summed_by(to_fewest_terms(square)))

  symmetry = to_fewest_terms(square)
  proof square.keeps_triangles(symmetry)
  sum_terms(square.arranged(symmetry)).negated_if(square.is_negated_by(symmetry))
}

// One arrangement can have a single term where another has millions. Reordering the columns gives
// every number of terms that there can be.
pub fn to_fewest_terms(square: Square) -> Symmetry {
  claim never panics

  var best = Symmetry {}
  for columns in Order.all {
    symmetry = Symmetry { columns }
    if count_terms(square.arranged(symmetry)) < count_terms(square.arranged(best)) {
      best = symmetry
    }
  }

  best
}

// x has to couple with a and i, with d and h, and with b and f.
inline fn lowest_x(square: Square) -> Int {
  [[a, b, _], [d, _, f], [_, h, i]] = square.rows
  max((a - i).abs(), max((d - h).abs(), (b - f).abs()))
}

inline fn count_terms(square: Square) -> Int {
  [[a, b, _], [d, _, f], [_, h, i]] = square.rows
  (min(a + i, min(d + h, b + f)) - lowest_x(square)) / 2 + 1
}

fn sum_terms(square: Square) -> Value {
  spec nine = square.nine()

  proved require nine.has_triads()

  claim result is not :forbidden(_)
  claim is_value(result, nine.signed_square())

  var total = Value.cancelled
  proof nine.sum_skips(0, lowest_x(square))
  for k in 0..count_terms(square) {
    invariant total is not :forbidden(_)
    invariant is_value(
      total,
      nine.sum(lowest_x(square) + 2 * k).signed_square().times(nine.under_root()),
    )

    x = lowest_x(square) + 2 * k
    prove nine.has_term(x) and not nine.has_term(x + 1)
    proof nine.term_splits(x)
    total = total.add(term(square, x))
  }

  spec end = lowest_x(square) + 2 * count_terms(square)
  proof nine.sum_skips(end - 1, end)
  proof nine.sum_skips(end - 1, nine.a + nine.i + 1)
  total
}

fn term(square: Square, x: Count) -> Value {
  proved require square.nine().has_triads(), square.nine().has_term(x)

  claim result is not :forbidden(_)
  claim is_value(result, square.nine().term(x))

  [[a, b, c], [d, e, f], [g, h, i]] = square.rows

  // The two roots of 2x + 1 go with the first 6j symbol.
  six_j([a, d, g], [h, i, x], x + 1)
    .mul(six_j([b, e, h], [d, x, f], 1))
    .mul(six_j([c, f, i], [x, a, b], 1))
    .negated_if(is_odd(x))
}

// Returns an allowed 6j symbol times a weight. It doesn't take Spins, since x can be too large for
// one. No factorial is, since the sum's last is of at most a + d + h + i + 1, or the like.
fn six_j(top: [Int; 3], bottom: [Int; 3], weight: Count) -> Value {
  spec upper = Triple.of(top[0], top[1], top[2])
  spec lower = Triple.of(bottom[0], bottom[1], bottom[2])

  proved require racah.has_four_triads(upper, lower),
    racah.six_j_bounds(upper, lower).last() < 1 << 32
  proved require 1 <= weight <= bottom[2] + 1

  claim result is not :forbidden(_)
  claim is_value(result, racah.six_j(upper, lower).times(Rational { over: weight * weight }))

  proof shapes.six_j_rows_have_the_value(top, bottom)
  (shape, is_negated) = shapes.of_six_j_rows(top, bottom)
  ThreeOrSixJ { shape, weights: [weight, weight] }.exact().negated_if(is_negated)
}
