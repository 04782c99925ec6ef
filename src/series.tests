import big { Integer }

type Steps = Int where 0 <= it <= 12
type Gap = Int where 0 <= it <= 500_000_000

fn times(number: Integer, factors: [Int]) -> Integer {
  var product = copy number
  for factor in factors { product = product.mul_int(factor) }
  product
}

// Returns term k times the constant that makes every term a plain product.
fn cleared_term(series: Series, k: Int) -> Integer {
  (n, r, f) = (series.steps, series.rising, series.falling)
  var term = Integer.from_int(if k % 2 == 0 { 1 } else { -1 })
  for i in 0..k {
    term = times(term, [series.top + i + 1, n - i, f[0] + n - i, f[1] + n - i])
  }

  for i in k..n {
    term = times(term, [i + 1, r[0] + i + 1, r[1] + i + 1, r[2] + i + 1])
  }

  term
}

fn check_sum(shape: Shape) {
  series = Series.of(shape)
  var expected = Integer.from_int(0)
  for k in 0..=shape.steps { expected = expected.add(cleared_term(series, k)) }
  expect series.sum(cleared_term(series, 0).magnitude) == expected
}

test "stepping from term to term gives a series' sum" (steps: Steps, p: [Gap; 3], q: [Gap; 2]) {
  check_sum(Shape { formula: :six_j, steps, lower: [p[0], p[1], p[2]], upper: [q[0], q[1]] })
  check_sum(Shape { formula: :three_j, steps, lower: [0, p[1], p[2]], upper: [q[0], q[1]] })
}

test "a step's factors may overflow a word, above the line or below it" {
  (p, q) = (each(0, 800_000_000), each(0, 800_000_001))
  check_sum(Shape { formula: :six_j, steps: 40, lower: [p, p, p], upper: [q, q] })
  check_sum(Shape { formula: :three_j, steps: 40, lower: [0, p, p], upper: [q, q] })
}

test "a first term that leaves a later one fractional is refused" {
  // The terms are 1, 3/4 and 1/36 times the first.
  series = Series.of(Shape { formula: :three_j, steps: 2, lower: [0, 1, 7], upper: [0, 1] })
  expect series.sum(big.Nat.from_u64(each(1, 4, 6))) fails words.Inexact {}
  expect series.sum(big.Nat.from_u64(36)).to_int() == 36 - 27 + 1
}
