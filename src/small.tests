import ./exact
import ./samples
import ./shape { Formula, Shape }

type Gap = Int where 0 <= it <= 9

fn check(series: Series) {
  expected = exact.evaluate(series).to_value().to_float()
  expect to_float(series) == if series.largest() < 64 { some(expected) } else { none }
}

fn shape_of(formula: Formula, steps: Int, p: [Int; 3], q: [Int; 2]) -> Shape {
  Shape {
    formula,
    steps,
    lower: [if formula == :six_j { p[0] } else { 0 }, p[1], p[2]],
    upper: [q[0], q[1]],
  }
}

test "the short cut gives the long way's double" (
  formula: Formula,
  steps: Gap,
  p: [Gap; 3],
  q: [Gap; 2],
) {
  series = Series.of(shape_of(formula, steps, [p[0], p[1], p[2]], [q[0], q[1]]))
  if to_float(series) is some(float) {
    expect float == exact.evaluate(series).to_value().to_float()
  }
}

test "the short cut doesn't overflow on either side of its size limit" {
  formula = each(Formula.all)
  for steps in 0..=21 {
    for largest in [63, 64] {
      spare = largest - 1 - steps * if formula == :six_j { 4 } else { 3 }
      if spare < 0 { continue }

      // The spare size goes to one gap, or is spread over them.
      check(Series.of(shape_of(formula, steps, [0, 0, spare], [0, 0]), [63, 63]))
      check(Series.of(shape_of(formula, steps, [0, 0, 0], [0, spare]), [63, 63]))
      part = spare / 4
      check(Series.of(shape_of(formula, steps, [0, part, spare - 3 * part], [part, part])))
    }
  }
}

test "a value that's too near a midpoint is left to the long way" {
  for rows in samples.six_js_near_midpoints {
    series = Series.of(samples.shape_of(samples.six_j(rows.top, rows.bottom)))
    expect series.largest() < size
    expect to_float(series) is none
  }
}
