import ./samples
import ./series { Series }

type Loops = Int where 0 <= it <= 3

test "all 72 arrangements have the same sum, and none has fewer terms than the chosen one" (
  short: [Loops; 9],
  long: [Loops; 6],
) {
  rows = samples.nine_j_of(short.map(n => Int(n)), long.map(n => Int(n)))
  given = Square.of([samples.spins(rows[0]), samples.spins(rows[1]), samples.spins(rows[2])])
    else panic("no spin is negative")
  (expected, fewest) = (evaluate(given), count_terms(given.arranged(to_fewest_terms(given))))
  for row_order in Order.all {
    for columns in Order.all {
      for is_transposed in [false, true] {
        symmetry = Symmetry { rows: row_order, columns, is_transposed }
        total = sum_terms(given.arranged(symmetry))
        expect expected == if given.is_negated_by(symmetry) { total.negated() } else { total }
        expect count_terms(given.arranged(symmetry)) >= fewest >= 1
      }
    }
  }
}

test "every term has a series at the largest spins, though x goes up to twice as far" {
  j = max_twice - 1
  x = each(0, j, j + 2, 2 * j)
  (top, bottom) = each(([j, j, j], [j, j, x]), ([j, j, j], [j, x, j]), ([j, j, j], [x, j, j]))
  series = Series.of(shapes.of_six_j_rows(top, bottom).0, [x + 1, x + 1])
  expect series.largest() == min(2 * j, 3 * j / 2 + x / 2) + 1
}
