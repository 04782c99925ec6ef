import random
import ./agreement { check_value }
import ./model { Ratio }
import ./samples { fraction }

type Positive = Int where 0 < it < 1 << 16

fn surd(numerator: Int, denominator: u64, radicand: u64) -> Value {
  :nonzero(Surd { fraction: fraction(numerator, denominator), radicand: Nat.from_u64(radicand) })
}

test "a value prints, negates and squares" {
  expect "{surd(2, 35, 70).negated()}" == "-2/35*sqrt(70)"
  expect "{surd(1, 6, 1)}" == "1/6"
  expect surd(1, 6, 5) is :nonzero(parts) and "{parts}" == `Surd { fraction: 1/6, radicand: 5 }`
  expect surd(-2, 35, 70).squared() == fraction(8, 35)
  expect not surd(1, 6, 1).is_zero()
}

test "a zero prints and squares as 0, and keeps its cause when it's negated" {
  zero = each(Value.cancelled, Value.forbidden(:triangle))
  expect zero.negated() == zero and zero.is_zero()
  expect "{zero}" == "0" and zero.squared() == Fraction.whole(0)
}

test "a double overflows from the midpoint above the largest one" {
  (hair, expected) = each((-1, F64.max_value()), (0, F64.infinity()), (1, F64.infinity()))
  numerator = Integer.from_int((1 << 54) - 1).shl(970).mul_int(3).add_int(hair)
  large = Fraction(numerator, Nat.from_u64(3)).to_value()
  expect large.to_float() == expected and large.negated().to_float() == -expected
}

test "a root has no square left under it" {
  expect "{sqrt(1)} {sqrt(2)} {sqrt(4)} {sqrt(720)}" == "1 1*sqrt(2) 2 12*sqrt(5)"
  expect "{sqrt(1 << 31)}" == "32768*sqrt(2)"
  expect "{sqrt(65_521 * 65_521)}" == "65521"
}

test "the product of two roots is the root of the product" (a: Positive, b: Positive) {
  expect sqrt(a).mul(sqrt(b)) == sqrt(a * b)
}

// The zeros, in the order in which a product prefers their causes.
const zeros: List<Value> = [
  :forbidden(:negative_spin),
  :forbidden(:projection),
  :forbidden(:projection_sum),
  :forbidden(:triangle),
  :forbidden(:parity),
  :cancelled,
]

test "anything times zero is zero, with the first cause that either factor has" {
  for at, zero in zeros {
    for other in zeros[at..] + [surd(-2, 35, 70)] {
      expect zero.mul(other) == zero and other.mul(zero) == zero
    }
  }
}

test "a product of values is in lowest terms" {
  expect "{fraction(-5, 6).to_value().mul(sqrt(6)).mul(sqrt(15))}" == "-5/2*sqrt(10)"
  expect sqrt(2).mul(:cancelled) == :cancelled and Value.cancelled.mul(sqrt(2)) == :cancelled
}

// A factor of a product. The numbers are those that `samples` makes a symbol from.
type Factor =
  | root(Radicand)
  | fraction(Numerator, Denominator)
  | three_j([Loops; 3], [Loops; 3])
  | six_j([Loops; 4], [Loops; 3])
  | nine_j([Bit; 9], [Bit; 6])

type Loops = Int where 0 <= it <= 4
type Radicand = Int where 0 < it < 1 << 32
type Numerator = Int where it != 0
type Denominator = Int where it > 0
type Bit = Int where 0 <= it <= 1
type FewFactors = List<Factor> where it.size <= 6

// Returns the factor's value, and its signed square by the model.
fn Factor.evaluate(self) -> (Value, Ratio) {
  match self {
    :root(n) => (sqrt(n), model.root(n))
    :fraction(over, under) => (fraction(over, u64(under)).to_value(), model.fraction(over, under))
    :three_j(a, b) => {
      samples.Rows { top, bottom } = samples.three_j_of([a[0], a[1], a[2]], [b[0], b[1], b[2]])
      (samples.three_j(top, bottom).exact(), model.three_j(top, bottom))
    }
    :six_j(a, b) => {
      samples.Rows { top, bottom } = samples.six_j_of([a[0], a[1], a[2], a[3]], [b[0], b[1], b[2]])
      (samples.six_j(top, bottom).exact(), model.six_j(top, bottom))
    }
    :nine_j(short, long) => {
      rows = samples.nine_j_of(short.map(n => Int(n)), long.map(n => Int(n)))
      (samples.nine_j(rows).exact(), model.nine_j(rows))
    }
  }
}

test "a product agrees with the formulas, in any order and grouping" (
  factors: FewFactors,
  seed: u32,
) {
  var product = sqrt(1), expected = model.root(1), parts: List<Value> = [sqrt(1)]
  for factor in factors {
    (value, square) = factor.evaluate()
    (product, expected) = (product.mul(value), expected.mul(square))
    parts.push(value)
    check_value(product, expected, 100)
  }

  var rng = random.new(seed)
  while parts.size > 1 {
    left = parts.remove(rng.below(parts.size))
    right = parts.remove(rng.below(parts.size))
    parts.push(left.mul(right))
  }

  expect parts == [product]
}

test "a product's double is the nearest at every size, until it's zero or infinite" {
  // The root is about 20, and the symbol about 1/17.
  (factor, last) =
    each((Factor.root(399), F64.infinity()), (Factor.six_j([2, 1, 1, 1], [1, 1, 1]), 0.0))
  (step, square) = factor.evaluate()
  var product = sqrt(1), expected = model.root(1)
  for _ in 0..270 {
    (product, expected) = (product.mul(step), expected.mul(square))
    if product.to_float().is_finite() { check_value(product, expected, 10) }
  }

  expect product.to_float().bits() == last.bits() and not product.is_zero()
  expect product.negated().to_float().bits() == (-last).bits()
}

test "a sum of values is in lowest terms, and may cancel" {
  (sixth, half) = (fraction(1, 6).to_value().mul(sqrt(3)), fraction(1, 2).to_value().mul(sqrt(3)))
  expect "{sixth.add(half.negated())}" == "-1/3*sqrt(3)"
  expect half.add(half.negated()) == :cancelled
  expect Value.cancelled.add(half) == half and half.add(:cancelled) == half
}
