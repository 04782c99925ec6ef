// Lemmas that rounding loses nothing.

part of whole

spec fn value_of(float: F64) -> Int {
  opaque

  claim if is_small(result) { float == F64(result) }

  if float.to_int() is some(n) and holds(float, n) { n } else { 1 << 60 }
}

spec fn holds(float: F64, n: Int) -> Bool { is_small(n) and float == F64(n) }

proof fn sums_are_exact(x: F64, a: Int, y: F64, b: Int) {
  require holds(x, a), holds(y, b)

  claim x + y == F64(a + b) and x - y == F64(a - b)

  equal_numbers_have_equal_sums(x, y, F64(a), F64(b))
}

proof fn equal_numbers_have_equal_sums(x: F64, y: F64, z: F64, w: F64) {
  require x == z, y == w, x.abs() < 1e16, y.abs() < 1e16

  claim x + y == z + w and x - y == z - w
}

proof fn floor_is_whole(x: F64) {
  require 0.0 <= x <= 1e12

  claim x.floor() == F64(x.floor().to_int() else 0)
}

proof fn floor_holds(x: F64, n: Int) {
  require 0.0 <= x <= 1e12, is_small(n), x.floor().to_int() == n

  claim holds(x.floor(), n) and value_of(x.floor()) == n

  floor_is_whole(x)
}

proof fn product_is_exact(x: F64, a: Int, y: F64, b: Int, limit: Int) {
  spec product = (x * y + 0.5).floor()

  require holds(x, a), holds(y, b), is_divisor(a), is_divisor(b), is_divisor(limit)

  claim if a * b < limit {
    holds(product, a * b) and value_of(product) == a * b and product < F64(limit)
  } else {
    product >= F64(limit)
  }

  if a * b < 1 << 33 {
    product_is_close(x, a, y, b, a * b)
    nearest_holds(x * y, a * b)
  } else {
    large_product_stays_large(x, a, y, b, a * b)
  }
}

proof fn product_is_close(x: F64, a: Int, y: F64, b: Int, product: Int) {
  require holds(x, a),
    holds(y, b),
    0 <= a <= 1 << 32,
    is_divisor(b),
    product == a * b,
    0 <= product < 1 << 33

  claim (x * y - F64(product)).abs() < 0.01
}

proof fn nearest_holds(estimate: F64, n: Int) {
  require 0 <= n < 1 << 33, (estimate - F64(n)).abs() < 0.01

  claim holds((estimate + 0.5).floor(), n) and value_of((estimate + 0.5).floor()) == n

  floor_holds(estimate + 0.5, n)
}

proof fn large_product_stays_large(x: F64, a: Int, y: F64, b: Int, product: Int) {
  require holds(x, a),
    holds(y, b),
    is_divisor(a),
    is_divisor(b),
    product == a * b,
    product >= 1 << 33

  claim x * y >= 8e9

  prove F64(a) * F64(b) >= 8e9
}

proof fn quotient_is_exact(x: Count, divisor: F64, q: Int) {
  spec estimate = (F64(x) + 0.5) * (1.0 / divisor)

  require holds(divisor, q), is_divisor(q)

  claim holds(estimate.floor(), x / q) and value_of(estimate.floor()) == x / q

  quotient_is_close(x, divisor, q)
  floor_holds(estimate, x / q)
}

proof fn quotient_is_close(x: Count, divisor: F64, q: Int) {
  spec estimate = (F64(x) + 0.5) * (1.0 / divisor)

  require identical(divisor, F64(q)), is_divisor(q)

  claim 0.0 <= estimate <= 1e12 and estimate.floor().to_int() == x / q
}

proof fn remainder_is_exact(x: Count, divisor: F64, q: Int, quotient: F64, n: Int) {
  spec remainder = (F64(x) + 0.5 - quotient * divisor).floor()

  require holds(divisor, q), is_divisor(q), holds(quotient, n), n == x / q

  claim holds(remainder, x % q) and value_of(remainder) == x % q

  difference_is_close(x, quotient * divisor, n * q, x % q)
  floor_holds(F64(x) + 0.5 - quotient * divisor, x % q)
}

proof fn difference_is_close(x: Count, estimate: F64, taken: Count, left: Count) {
  require (estimate - F64(taken)).abs() < 0.01, x == taken + left

  claim 0.0 <= F64(x) + 0.5 - estimate <= 1e12
  claim (F64(x) + 0.5 - estimate).floor().to_int() == left
}
