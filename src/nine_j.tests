import ./agreement { check_nine_j, check_symbol }
import ./model
import ./samples
import ./series { Series }

type Loops = Int where 0 <= it <= 4
type FewLoops = Int where 0 <= it <= 3

// This has each arrangement, and the symbols that the parity rule forbids.
test "every 9j symbol up to j = 2 agrees with its sum of 6j symbols" {
  for rows in samples.small_nine_js(4) { check_nine_j(rows) }
}

test "a larger 9j symbol agrees with its sum of 6j symbols" (short: [Loops; 9], long: [Loops; 6]) {
  check_nine_j(samples.nine_j_of(short.map(n => Int(n)), long.map(n => Int(n))))
}

test "a 9j symbol's double stays nearest through the subnormal range and below it" {
  // This symbol is about 16^-j.
  var subnormals = 0, zeros = 0
  for twice in 500..540 by 3 {
    rows = [[twice, twice, 2 * twice], [twice, twice, 2 * twice], [2 * twice, 2 * twice, 0]]
    symbol = samples.nine_j(rows)
    check_symbol(symbol, model.nine_j(rows), 10)
    subnormals += Int(0.0 < symbol.to_float().abs() < F64.smallest_normal())
    zeros += Int(symbol.to_float() == 0.0)
    expect symbol.negated().to_float().bits() == (-symbol.to_float()).bits()
  }

  expect subnormals > 5 and zeros > 0
}

test "a 9j symbol's 72 arrangements have the same sum, and the chosen one has the fewest terms" (
  short: [FewLoops; 9],
  long: [FewLoops; 6],
) {
  rows = samples.nine_j_of(short.map(n => Int(n)), long.map(n => Int(n)))
  given = Square.of([samples.spins(rows[0]), samples.spins(rows[1]), samples.spins(rows[2])])
    else panic("no spin is negative")
  (expected, fewest) = (evaluate(given), count_terms(given.arranged(to_fewest_terms(given))))
  for row_order in Order.all {
    for columns in Order.all {
      for is_transposed in [false, true] {
        symmetry = Symmetry { rows: row_order, columns, is_transposed }
        total = sum_terms(given.arranged(symmetry))
        expect expected == if given.is_negated_by(symmetry) { total.negated() } else { total }
        expect count_terms(given.arranged(symmetry)) >= fewest >= 1
      }
    }
  }
}

test "every 9j term has a series at the largest spins, though x goes up to twice as far" {
  j = max_twice - 1
  x = each(0, j, j + 2, 2 * j)
  (top, bottom) = each(([j, j, j], [j, j, x]), ([j, j, j], [j, x, j]), ([j, j, j], [x, j, j]))
  series = Series.of(shapes.of_six_j_rows(top, bottom).0, [x + 1, x + 1])
  expect series.largest() == min(2 * j, 3 * j / 2 + x / 2) + 1
}
