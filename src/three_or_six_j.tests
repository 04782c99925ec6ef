import ./agreement { check_six_j, check_symbol, check_three_j }
import ./model
import ./samples

type Weight = Int where 0 <= it <= 16

test "every 3j symbol up to j = 4 agrees with Racah's formula" {
  for rows in samples.small_three_js(8) { check_three_j(rows) }
}

test "every 6j symbol up to j = 3 agrees with Racah's formula" {
  for rows in samples.small_six_js(6) { check_six_j(rows) }
}

test "a larger 3j symbol agrees with Racah's formula" (a: [Weight; 3], b: [Weight; 3]) {
  check_three_j(samples.three_j_of([a[0], a[1], a[2]], [b[0], b[1], b[2]]))
}

test "a larger 6j symbol agrees with Racah's formula" (a: [Weight; 4], b: [Weight; 3]) {
  check_six_j(samples.six_j_of([a[0], a[1], a[2], a[3]], [b[0], b[1], b[2]]))
}

test "a 3j symbol's double stays nearest through the subnormal range and below it" {
  // This symbol is about 4^-j.
  var subnormals = 0, zeros = 0
  for twice in 1016..1080 by 3 {
    rows = samples.Rows { top: [twice, twice, 2 * twice], bottom: [twice, -twice, 0] }
    symbol = samples.three_j(rows.top, rows.bottom)
    check_symbol(symbol, model.three_j(rows.top, rows.bottom), 10)
    subnormals += Int(0.0 < symbol.to_float().abs() < F64.smallest_normal())
    zeros += Int(symbol.to_float() == 0.0)
    expect symbol.negated().to_float().bits() == (-symbol.to_float()).bits()
  }

  expect subnormals > 10 and zeros > 0
}

test "symmetric 3j symbols have the same value, with the proper sign" (
  a: [Weight; 3],
  b: [Weight; 3],
) {
  samples.Rows { top: j, bottom: m } = samples.three_j_of([a[0], a[1], a[2]], [b[0], b[1], b[2]])
  original = samples.three_j(j, m).exact()
  expected = if j.sum() % 4 == 0 { original } else { original.negated() }
  expect samples.three_j([j[0], j[2], j[1]], [m[0], m[2], m[1]]).exact() == expected
  expect samples.three_j(j, [-m[0], -m[1], -m[2]]).to_float().bits() == expected.to_float().bits()
}
