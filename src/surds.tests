type Positive = Int where 0 < it < 1 << 16

fn fraction(over: Int, under: u64) -> Value {
  Fraction(big.Integer.from_int(over), Nat.from_u64(under)).to_value()
}

test "a root has no square left under it" {
  expect "{root(1)} {root(2)} {root(4)} {root(720)}" == "1 1*sqrt(2) 2 12*sqrt(5)"
  expect "{root(1 << 31)}" == "32768*sqrt(2)"
  expect "{root(65_521 * 65_521)}" == "65521"
}

test "the product of two roots is the root of the product" (a: Positive, b: Positive) {
  expect product(root(a), root(b)) == root(a * b)
}

test "a product is in lowest terms" {
  expect "{product(product(fraction(-5, 6), root(6)), root(15))}" == "-5/2*sqrt(10)"
  expect product(root(2), :cancelled) == :cancelled and product(:cancelled, root(2)) == :cancelled
}

test "a sum is in lowest terms, and may cancel" {
  (sixth, half) = (product(fraction(1, 6), root(3)), product(fraction(1, 2), root(3)))
  expect "{sum(sixth, half.negated())}" == "-1/3*sqrt(3)"
  expect sum(half, half.negated()) == :cancelled
  expect sum(:cancelled, half) == half and sum(half, :cancelled) == half
}
