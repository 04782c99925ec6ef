fn fraction(numerator: Int, denominator: u64) -> Fraction {
  reduced(Integer.from_int(numerator), Nat.from_u64(denominator))
}

fn surd(numerator: Int, denominator: u64, radicand: u64) -> Value {
  :nonzero(Surd { fraction: fraction(numerator, denominator), radicand: Nat.from_u64(radicand) })
}

test "fractions stay in lowest terms" {
  expect "{fraction(1, 6).add(fraction(-2, 3))}" == "-1/2"
  expect fraction(1, 6).add(fraction(-1, 6)) == Fraction.whole(0)
  expect "{fraction(-3, 4).mul(fraction(8, 3))}" == "-2"
}

test "a value prints, negates and squares" {
  expect "{surd(2, 35, 70).negated()}" == "-2/35*sqrt(70)"
  expect "{surd(1, 6, 1)}" == "1/6"
  expect surd(1, 6, 5) is :nonzero(parts) and "{parts}" == `Surd { fraction: 1/6, radicand: 5 }`
  expect surd(-2, 35, 70).squared() == fraction(8, 35)
  expect not surd(1, 6, 1).is_zero()
}

test "a double overflows from the midpoint above the largest one" {
  (hair, expected) = each((-1, F64.max_value()), (0, F64.infinity()), (1, F64.infinity()))
  numerator = Integer.from_int((1 << 54) - 1).shl(970).mul_int(3).add_int(hair)
  large =
    Value.nonzero(Surd { fraction: reduced(numerator, Nat.from_u64(3)), radicand: Nat.from_u64(1) })
  expect large.to_float() == expected and large.negated().to_float() == -expected
}

// The zeros, in the order in which a product prefers their causes.
const zeros: List<Value> = [
  :forbidden(:negative_spin),
  :forbidden(:projection),
  :forbidden(:projection_sum),
  :forbidden(:triangle),
  :forbidden(:parity),
  :cancelled,
]

test "anything times zero is zero, with the first cause that either factor has" {
  for at, zero in zeros {
    for other in zeros[at..] + [surd(-2, 35, 70)] {
      expect zero.mul(other) == zero and other.mul(zero) == zero
    }
  }
}

test "a zero keeps its cause" {
  zero = each(Value.cancelled, Value.forbidden(:triangle))
  expect zero.negated() == zero and zero.is_zero()
  expect "{zero}" == "0" and zero.squared() == Fraction.whole(0)
}
