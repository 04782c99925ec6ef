type Small = Int where -12 <= it <= 12
type Under = Int where 1 <= it <= 12
type Positive = Int where 0 < it < 1 << 16

// A side of a fraction: a number of any length, times a small one so that sides often share
// factors.
data Side { long: List<u64>, small: Under }

fn Side.number(self) -> Nat {
  Nat.from_limbs(@long).add(Nat.from_u64(1)).mul(Nat.from_u64(u64(@small)))
}

fn fraction(numerator: Int, denominator: u64) -> Fraction {
  Fraction(Integer.from_int(numerator), Nat.from_u64(denominator))
}

fn surd(numerator: Int, denominator: u64, radicand: u64) -> Value {
  :nonzero(Surd { fraction: fraction(numerator, denominator), radicand: Nat.from_u64(radicand) })
}

test "fractions stay in lowest terms" {
  expect "{fraction(1, 6).add(fraction(-2, 3))}" == "-1/2"
  expect fraction(1, 6).add(fraction(-1, 6)) == Fraction.whole(0)
  expect "{fraction(-3, 4).mul(fraction(8, 3))}" == "-2"
}

test "fractions compare equal just when they're the same number" (
  a: (Small, Under),
  b: (Small, Under),
  spare: Side,
) {
  common = spare.number()
  expanded = Fraction(common.to_integer().mul_int(a.0), common.mul(Nat.from_u64(u64(a.1))))
  expect expanded == fraction(a.0, u64(a.1))
  expect (expanded == fraction(b.0, u64(b.1))) == (a.0 * b.1 == b.0 * a.1)
}

fn expect_in_lowest_terms(found: Fraction, over: Integer, under: Integer) {
  expect found.numerator.mul(under) == over.mul(found.denominator.to_integer())
  expect found.numerator.magnitude.gcd(found.denominator) == Nat.from_u64(1)
}

test "every way to a fraction gives its lowest terms" (
  sides: [Side; 4],
  shared: [Side; 3],
  signs: [Small; 2],
  radicand: Under,
) {
  // A long factor is shared across each diagonal, and by the two denominators.
  [x, y, z] = shared.map(side => side.number()) else panic("there are three")
  a = sides[0].number().mul(x).to_integer().mul_int(signs[0])
  c = sides[2].number().mul(y).to_integer().mul_int(signs[1])
  (b, d) = (sides[1].number().mul(y).mul(z), sides[3].number().mul(x).mul(z))
  (left, right) = (Fraction(a, b), Fraction(c, d))

  (b_signed, d_signed) = (b.to_integer(), d.to_integer())
  under = b_signed.mul(d_signed)
  expect_in_lowest_terms(left, a, b_signed)
  expect_in_lowest_terms(left.mul(right), a.mul(c), under)
  expect_in_lowest_terms(left.add(right), a.mul(d_signed).add(c.mul(b_signed)), under)
  expect left.add(right).add(right.mul(Fraction.whole(-1))) == left

  if a.is_zero() { return }
  square = left.to_value().mul(sqrt(radicand)).squared()
  expect_in_lowest_terms(square, a.mul(a).mul_int(radicand), b_signed.mul(b_signed))
}

test "that holds for sides that are just under or over 32 or 64 bits" {
  edges =
    [0, 32, 64].flat_map(bits => [0, 1, 2].map(n => Integer.from_int(1).shl(bits).add_int(n - 1)))
  var fractions = List<Fraction>()
  for over in edges {
    for under in edges[1..] { fractions.push(Fraction(over, under.magnitude)) }
  }

  for left in fractions {
    for right in fractions {
      (a, b) = (left.numerator.neg(), left.denominator.to_integer())
      (c, d) = (right.numerator, right.denominator.to_integer())
      negated = left.mul(Fraction.whole(-1))
      expect_in_lowest_terms(negated.mul(right), a.mul(c), b.mul(d))
      expect_in_lowest_terms(negated.add(right), a.mul(d).add(c.mul(b)), b.mul(d))
    }
  }
}

test "a value prints, negates and squares" {
  expect "{surd(2, 35, 70).negated()}" == "-2/35*sqrt(70)"
  expect "{surd(1, 6, 1)}" == "1/6"
  expect surd(1, 6, 5) is :nonzero(parts) and "{parts}" == `Surd { fraction: 1/6, radicand: 5 }`
  expect surd(-2, 35, 70).squared() == fraction(8, 35)
  expect not surd(1, 6, 1).is_zero()
}

test "a double overflows from the midpoint above the largest one" {
  (hair, expected) = each((-1, F64.max_value()), (0, F64.infinity()), (1, F64.infinity()))
  numerator = Integer.from_int((1 << 54) - 1).shl(970).mul_int(3).add_int(hair)
  large = Fraction(numerator, Nat.from_u64(3)).to_value()
  expect large.to_float() == expected and large.negated().to_float() == -expected
}

// The zeros, in the order in which a product prefers their causes.
const zeros: List<Value> = [
  :forbidden(:negative_spin),
  :forbidden(:projection),
  :forbidden(:projection_sum),
  :forbidden(:triangle),
  :forbidden(:parity),
  :cancelled,
]

test "anything times zero is zero, with the first cause that either factor has" {
  for at, zero in zeros {
    for other in zeros[at..] + [surd(-2, 35, 70)] {
      expect zero.mul(other) == zero and other.mul(zero) == zero
    }
  }
}

test "a zero keeps its cause" {
  zero = each(Value.cancelled, Value.forbidden(:triangle))
  expect zero.negated() == zero and zero.is_zero()
  expect "{zero}" == "0" and zero.squared() == Fraction.whole(0)
}

test "a root has no square left under it" {
  expect "{sqrt(1)} {sqrt(2)} {sqrt(4)} {sqrt(720)}" == "1 1*sqrt(2) 2 12*sqrt(5)"
  expect "{sqrt(1 << 31)}" == "32768*sqrt(2)"
  expect "{sqrt(65_521 * 65_521)}" == "65521"
}

test "the product of two roots is the root of the product" (a: Positive, b: Positive) {
  expect sqrt(a).mul(sqrt(b)) == sqrt(a * b)
}

test "a product of values is in lowest terms" {
  expect "{fraction(-5, 6).to_value().mul(sqrt(6)).mul(sqrt(15))}" == "-5/2*sqrt(10)"
  expect sqrt(2).mul(:cancelled) == :cancelled and Value.cancelled.mul(sqrt(2)) == :cancelled
}

test "a sum of values is in lowest terms, and may cancel" {
  (sixth, half) = (fraction(1, 6).to_value().mul(sqrt(3)), fraction(1, 2).to_value().mul(sqrt(3)))
  expect "{sixth.add(half.negated())}" == "-1/3*sqrt(3)"
  expect half.add(half.negated()) == :cancelled
  expect Value.cancelled.add(half) == half and half.add(:cancelled) == half
}
