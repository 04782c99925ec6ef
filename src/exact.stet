// Evaluates a series exactly, and gives the answer as a value or as the nearest double.

part proofs/exact

import big
import ./factoring
import ./pair { Pair }
import ./rational { Rational }
import ./series { Series }
import ./value { Fraction, Surd, Value }
import ./words { Factors, product_of }

// The number sum * numerator / denominator * sqrt(radicand), before it's reduced to a Value. The
// last three aren't multiplied out, since a double doesn't need that.
pub data Unreduced { sum: big.Integer, numerator: Factors, denominator: Factors, radicand: Factors }

pub spec fn Unreduced.signed_square(self) -> Rational {
  value.signed_square(@sum.value() * @numerator.value(), @denominator.value(), @radicand.value())
}

pub spec fn Unreduced.has_positive_factors(self) -> Bool {
  @numerator.value() > 0 and @denominator.value() > 0 and @radicand.value() > 0
}

pub fn evaluate(series: Series) -> Unreduced {
  proved require series.is_bounded()

  claim result.has_positive_factors() and result.signed_square().equals(series.signed_square())

  factored = factoring.factor(series)
  proof factors_and_total_give_the_value(series, factored)
  factoring.Factored { first_term, numerator, denominator, radicand } = take factored
  sum = series.sum(words.product(first_term.words)) catch _ {
    // No input gets here.
    prove false
    panic("every term is whole")
  }

  Unreduced { sum, numerator, denominator, radicand }
}

pub fn Unreduced.to_value(take self) -> Value {
  proved require @has_positive_factors()

  claim result is not :forbidden(_)
  claim (result is :cancelled) == (old self).sum.is_zero()
  claim result.signed_square().equals((old self).signed_square())

  if @sum.is_zero() { return :cancelled }

  // Only the sum can still share factors with the denominator.
  spec before = (@sum.value(), @numerator.value(), @denominator.value(), @radicand.value())
  negative = @sum.negative
  var sum = take @sum.magnitude.limbs, denominator = take @denominator.words
  cancel_by_words(edit sum, edit denominator)
  proof cancelling_keeps_the_value(
    before.0,
    before.1,
    before.2,
    before.3,
    words.value(sum),
    product_of(denominator),
  )

  magnitude = big.Nat { limbs: sum }.mul(words.product(@numerator.words))
  fraction = Fraction.from_parts(big.Integer { negative, magnitude }, words.product(denominator))
  :nonzero(Surd.from_parts(fraction, words.product(@radicand.words)))
}

// Divides out what a number shares with a product, a word at a time.
inline fn cancel_by_words(edit number: List<u64>, edit factors: [u64]) {
  claim words.value(number) * product_of(old factors)
    == words.value(old number) * product_of(factors)
  claim if product_of(old factors) > 0 { product_of(factors) > 0 }

  for at in 0..factors.size {
    invariant words.value(number) * product_of(old factors)
      == words.value(old number) * product_of(factors)

    word = factors[at]
    common = words.remainder(number, word).gcd(word)
    if common > 1 {
      spec (was, earlier) = (words.value(number), factors)
      if word % common != 0 { panic("a common factor divides the word") }
      words.scale(edit number, 1, common) catch _ { panic("a common factor divides the sum") }
      factors[at] = word / common
      proof words.dividing_one_factor(earlier, at, word / common, common)
    }
  }
}

pub fn Unreduced.to_float(take self) -> F64 {
  proved require @has_positive_factors()

  if @sum.is_zero() { return 0.0 }
  size = @estimate_size() else return @to_value().to_float()
  if @sum.negative { -size } else { size }
}

// Returns the nearest double to the number's size, unless that takes exact arithmetic to settle.
simd fn Unreduced.estimate_size(self) -> F64? {
  (sum, sum_exponent) = pair.leading(@sum.magnitude.limbs)
  (over, over_exponent) = estimate_product(@numerator.words)
  (under, under_exponent) = estimate_product(@denominator.words)
  (radicand, radicand_exponent) = estimate_product(@radicand.words)
  exponent = sum_exponent + over_exponent - under_exponent + radicand_exponent / 2
  sum.mul(over).div(under).mul(radicand.sqrt()).rounded_at(exponent)
}

// Returns the product as a pair below 2^256, and the even power of 2 to multiply that by.
inline fn estimate_product(factors: [u64]) -> (Pair, Int) {
  var product = Pair { high: 1.0 }, exponent = 0
  for factor in factors {
    product = product.mul(Pair.of(factor))
    if product.high >= 1.0.ldexp(256) {
      product = product.scaled(1.0.ldexp(-256))
      exponent += 256
    }
  }

  (product, exponent)
}
