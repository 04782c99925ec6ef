// Evaluates a 3j or a 6j symbol, which is a single series by Racah's formula.

import ./exact
import ./rational { Rational }
import ./series { Series }
import ./shape { Count, Shape }
import ./small
import ./value { Value, is_value }

// The value is that of the shape, times the square root of each weight.
pub data ThreeOrSixJ { shape: Shape, weights: [Count; 2] = [1, 1] }

// A weight is 2j + 1 for a spin in one of the triads.
pub spec fn ThreeOrSixJ.has_small_weights(self) -> Bool {
  1 <= @weights[0] <= @weights[1] <= @shape.perimeter() + 1
}

// The square of that number, with its sign.
pub spec fn ThreeOrSixJ.signed_square(self) -> Rational { @shape.signed_square(@weights) }

pub fn ThreeOrSixJ.exact(self) -> Value {
  proved require @has_small_weights()

  claim result is not :forbidden(_)
  claim is_value(result, @signed_square())

  series = Series.of(@shape, @weights)
  unreduced = exact.evaluate(series)
  spec square = unreduced.signed_square()
  reduced = unreduced.to_value()
  proof rational.equality_chains(reduced.signed_square(), square, series.signed_square())
  reduced
}

// Returns the nearest double, or none if the terms cancel.
pub inline fn ThreeOrSixJ.nonzero_float(self) -> F64? {
  proved require @has_small_weights()

  series = Series.of(@shape, @weights)
  if small.to_float(series) is some(float) {
    return if float == 0.0 { none } else { float }
  }

  unreduced = exact.evaluate(series)
  if unreduced.sum.is_zero() { none } else { unreduced.to_float() }
}
