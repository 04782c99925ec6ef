// Evaluates a series exactly, and gives the answer as a value or as the nearest double.

import big
import ./factoring
import ./pair { Pair }
import ./series { Series }
import ./value { Fraction, Surd, Value }
import ./words { Factors }

// The number sum * numerator / denominator * sqrt(radicand). The last three aren't multiplied out,
// since a double doesn't need that.
pub data Product { sum: big.Integer, numerator: Factors, denominator: Factors, radicand: Factors }

pub fn evaluate(series: Series) -> Product {
  proved require series.is_bounded()

  factoring.Factored { first_term, numerator, denominator, radicand } = factoring.factor(series)
  sum = series.sum(words.product(first_term.words)) catch _ { panic("every term is whole") }
  Product { sum, numerator, denominator, radicand }
}

pub fn Product.to_value(take self) -> Value {
  claim result is not :forbidden(_)
  claim (result is :cancelled) == (old self).sum.is_zero()

  if @sum.is_zero() { return :cancelled }

  // Only the sum can still share factors with the denominator. They're found a word at a time.
  negative = @sum.negative
  var sum = take @sum.magnitude.limbs
  for edit word in @denominator.words {
    common = words.remainder(sum, word).gcd(word)
    if common > 1 {
      words.scale(edit sum, 1, common) catch _ { panic("a common factor divides the sum") }
      word /= common
    }
  }

  magnitude = big.Nat { limbs: sum }.mul(words.product(@numerator.words))
  fraction = Fraction {
    numerator: big.Integer { negative, magnitude },
    denominator: words.product(@denominator.words),
  }

  :nonzero(Surd { fraction, radicand: words.product(@radicand.words) })
}

pub fn Product.to_float(take self) -> F64 {
  if @sum.is_zero() { return 0.0 }
  size = @estimate_size() else return @to_value().to_float()
  if @sum.negative { -size } else { size }
}

// Returns the nearest double to the product's size, unless that takes exact arithmetic to settle.
simd fn Product.estimate_size(self) -> F64? {
  (sum, sum_exponent) = pair.leading(@sum.magnitude.limbs)
  (over, over_exponent) = estimate_product(@numerator.words)
  (under, under_exponent) = estimate_product(@denominator.words)
  (radicand, radicand_exponent) = estimate_product(@radicand.words)
  exponent = sum_exponent + over_exponent - under_exponent + radicand_exponent / 2
  digits = try sum.mul(over).div(under).mul(radicand.sqrt()).rounded()

  // A subnormal number has fewer bits, so scaling down to one would round a second time.
  size = digits.ldexp(exponent)
  is_subnormal = size <= F64.smallest_normal() and digits.ldexp(exponent + 2) > 0.0
  if is_subnormal { none } else { size }
}

// Returns the product as a pair below 2^256, and the even power of 2 to multiply that by.
inline fn estimate_product(factors: [u64]) -> (Pair, Int) {
  var product = Pair { high: 1.0 }, exponent = 0
  for factor in factors {
    product = product.mul(Pair.of(factor))
    if product.high >= 1.0.ldexp(256) {
      product = product.scaled(1.0.ldexp(-256))
      exponent += 256
    }
  }

  (product, exponent)
}
