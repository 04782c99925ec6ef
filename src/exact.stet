// Evaluates a series exactly.

import big
import ./factoring
import ./series { Series }
import ./value { Fraction, Surd, Value }
import ./words { Factors }

// The number sum * numerator / denominator * sqrt(radicand). The last three aren't multiplied out,
// since a double doesn't need that.
pub data Product { sum: big.Integer, numerator: Factors, denominator: Factors, radicand: Factors }

pub fn evaluate(series: Series) -> Product {
  factoring.Factored { first_term, numerator, denominator, radicand } = factoring.factor(series)
  Product { sum: series.sum(words.product(first_term.words)), numerator, denominator, radicand }
}

pub fn Product.to_value(take self) -> Value {
  if @sum.is_zero() { return :cancelled }

  // Only the sum can still share factors with the denominator. They're found a word at a time.
  negative = @sum.negative
  var sum = take @sum.magnitude.limbs
  for edit word in @denominator.words {
    common = words.remainder(sum, word).gcd(word)
    if common > 1 {
      words.scale(edit sum, 1, common)
      word /= common
    }
  }

  magnitude = big.Nat { limbs: sum }.mul(words.product(@numerator.words))
  fraction = Fraction {
    numerator: big.Integer { negative, magnitude },
    denominator: words.product(@denominator.words),
  }

  :nonzero(Surd { fraction, radicand: words.product(@radicand.words) })
}
