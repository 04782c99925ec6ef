import ./samples { fraction }

type Small = Int where -12 <= it <= 12
type Under = Int where 1 <= it <= 12

// A side of a fraction: a number of any length, times a small one so that sides often share
// factors.
data Side { long: List<u64>, small: Under }

fn Side.number(self) -> Nat {
  Nat.from_limbs(@long).add(Nat.from_u64(1)).mul(Nat.from_u64(u64(@small)))
}

test "fractions stay in lowest terms" {
  expect "{fraction(1, 6).add(fraction(-2, 3))}" == "-1/2"
  expect fraction(1, 6).add(fraction(-1, 6)) == Fraction.whole(0)
  expect "{fraction(-3, 4).mul(fraction(8, 3))}" == "-2"
}

test "fractions compare equal just when they're the same number" (
  a: (Small, Under),
  b: (Small, Under),
  spare: Side,
) {
  common = spare.number()
  expanded = Fraction(common.to_integer().mul_int(a.0), common.mul(Nat.from_u64(u64(a.1))))
  expect expanded == fraction(a.0, u64(a.1))
  expect (expanded == fraction(b.0, u64(b.1))) == (a.0 * b.1 == b.0 * a.1)
}

fn expect_in_lowest_terms(found: Fraction, over: Integer, under: Integer) {
  expect found.numerator.mul(under) == over.mul(found.denominator.to_integer())
  expect found.numerator.magnitude.gcd(found.denominator) == Nat.from_u64(1)
}

test "every way to a fraction gives its lowest terms" (
  sides: [Side; 4],
  shared: [Side; 3],
  signs: [Small; 2],
  radicand: Under,
) {
  // A long factor is shared across each diagonal, and by the two denominators.
  [x, y, z] = shared.map(side => side.number()) else panic("there are three")
  a = sides[0].number().mul(x).to_integer().mul_int(signs[0])
  c = sides[2].number().mul(y).to_integer().mul_int(signs[1])
  (b, d) = (sides[1].number().mul(y).mul(z), sides[3].number().mul(x).mul(z))
  (left, right) = (Fraction(a, b), Fraction(c, d))

  (b_signed, d_signed) = (b.to_integer(), d.to_integer())
  under = b_signed.mul(d_signed)
  expect_in_lowest_terms(left, a, b_signed)
  expect_in_lowest_terms(left.mul(right), a.mul(c), under)
  expect_in_lowest_terms(left.add(right), a.mul(d_signed).add(c.mul(b_signed)), under)
  expect left.add(right).add(right.mul(Fraction.whole(-1))) == left

  if a.is_zero() { return }
  square = left.to_value().mul(sqrt(radicand)).squared()
  expect_in_lowest_terms(square, a.mul(a).mul_int(radicand), b_signed.mul(b_signed))
}

test "sums and products are in lowest terms with sides just under or over 32 or 64 bits" {
  edges =
    [0, 32, 64].flat_map(bits => [0, 1, 2].map(n => Integer.from_int(1).shl(bits).add_int(n - 1)))
  var fractions = List<Fraction>()
  for over in edges {
    for under in edges[1..] { fractions.push(Fraction(over, under.magnitude)) }
  }

  for left in fractions {
    for right in fractions {
      (a, b) = (left.numerator.neg(), left.denominator.to_integer())
      (c, d) = (right.numerator, right.denominator.to_integer())
      negated = left.mul(Fraction.whole(-1))
      expect_in_lowest_terms(negated.mul(right), a.mul(c), b.mul(d))
      expect_in_lowest_terms(negated.add(right), a.mul(d).add(c.mul(b)), b.mul(d))
    }
  }
}
