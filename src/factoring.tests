import big { Nat }
import ./shape { Shape }
import ./words

type Gap = Int where 0 <= it <= 40

fn multiplied_factorials(numbers: [Int]) -> Nat {
  var product = Nat.from_u64(1)
  for number in numbers {
    for n in 2..=number { product = product.mul(Nat.from_u64(u64(n))) }
  }

  product
}

test "the factors pulled out of a series, times what's left, are its first term" (
  steps: Gap,
  p: [Gap; 3],
  q: [Gap; 2],
) {
  series =
    Series.of(Shape { formula: :six_j, steps, lower: [p[0], p[1], p[2]], upper: [q[0], q[1]] })
  factored = factor(series)

  // Both sides are squared, and cleared of fractions.
  above = multiplied_factorials([series.top])
    .pow(2)
    .mul(multiplied_factorials(series.root_over.map(n => Int(n))))
  below = multiplied_factorials([p[0], p[1], p[2], steps, steps + q[0], steps + q[1]])
    .pow(2)
    .mul(multiplied_factorials(series.root_under.map(n => Int(n))))
  outside = words.product(factored.first_term.words).mul(words.product(factored.numerator.words))
  expect outside.pow(2).mul(words.product(factored.radicand.words)).mul(below)
    == above.mul(words.product(factored.denominator.words).pow(2))

  // This would fail if a later term weren't whole.
  _ = series.sum(words.product(factored.first_term.words))
}

test "factoring pulls out all that a series' terms share" {
  // The terms are the cubes of the binomial coefficients, which share nothing.
  cubes = Series.of(Shape { formula: :three_j, steps: 4, lower: [0, 0, 0], upper: [0, 0] })
  expect factor(cubes).first_term.words.is_empty()
  expect cubes.sum(Nat.from_u64(1)).to_int() == 1 - 64 + 216 - 64 + 1

  // A lone term is all shared.
  lone = Series.of(Shape { formula: :six_j, steps: 0, lower: [5, 60, 700], upper: [33, 444] })
  expect factor(lone).first_term.words.is_empty()
}
