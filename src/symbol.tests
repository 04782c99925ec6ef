import ./samples

test "each selection rule of a 3j symbol is named" {
  expect samples.three_j([-2, 2, 0], [0, 0, 0]).broken_rule() == :negative_spin
  expect samples.three_j([2, 2, 4], [4, -2, -2]).broken_rule() == :projection
  expect samples.three_j([2, 2, 2], [1, -1, 0]).broken_rule() == :projection
  expect samples.three_j([2, 2, 2], [2, 0, 0]).broken_rule() == :projection_sum
  expect samples.three_j([2, 2, 6], [0, 0, 0]).broken_rule() == :triangle
  expect samples.three_j([2, 4, 4], [0, 0, 0]).broken_rule() == :parity
  expect samples.three_j([3, 3, 4], [1, 1, -2]).broken_rule() == :parity
  expect samples.three_j([2, 2, 2], [2, -2, 0]).broken_rule() is none
}

test "a symbol that breaks several rules names the first" {
  expect samples.three_j([-2, 2, 8], [4, 4, 4]).broken_rule() == :negative_spin
  expect samples.three_j([2, 2, 8], [4, 4, 4]).broken_rule() == :projection
  expect samples.three_j([2, 2, 8], [2, 2, 2]).broken_rule() == :projection_sum
  expect samples.three_j([2, 2, 6], [0, 0, 0]).broken_rule() == :triangle
  expect samples.six_j([2, 2, 8], [2, 2, -2]).broken_rule() == :negative_spin
}

test "a coefficient names the rule that its symbol breaks" {
  (ones, zeros) = (samples.spins([2, 2, 2]), samples.spins([0, 0, 0]))
  expect clebsch_gordan(ones, zeros).exact() == :forbidden(:parity)
  expect clebsch_gordan(samples.spins([2, 2, 6]), zeros).exact() == :forbidden(:triangle)
  expect clebsch_gordan(ones, samples.spins([4, -2, 2])).exact() == :forbidden(:projection)
  expect recoupling(ones, Spin { twice: 6 }, ones[0], ones[0]).exact() == :forbidden(:triangle)
  expect recoupling(ones, Spin { twice: -2 }, ones[0], ones[0]).exact()
    == :forbidden(:negative_spin)
}

test "each selection rule of a 6j symbol is named" {
  expect samples.six_j([2, 2, 2], [2, 2, -2]).broken_rule() == :negative_spin
  expect samples.six_j([1, 1, 1], [1, 1, 1]).broken_rule() == :triangle
  expect samples.six_j([2, 2, 2], [6, 2, 4]).broken_rule() == :triangle
  expect samples.six_j([2, 2, 2], [2, 2, 2]).broken_rule() is none
}

test "a 9j symbol names the first rule that it breaks, wherever that is" {
  (row, column) = (each(0..3), each(0..3))
  for (twice, rule) in [(-2, Rule.negative_spin), (6, Rule.triangle), (1, Rule.triangle)] {
    var rows = [[2; 3]; 3]
    expect samples.nine_j(rows).broken_rule() == :parity
    rows[row][column] = twice
    expect samples.nine_j(rows).broken_rule() == rule
  }
}

test "a 9j symbol needs triangles in its columns as well as its rows" {
  expect samples.nine_j([[2, 2, 0], [2, 2, 0], [2, 2, 4]]).broken_rule() == :triangle
  expect samples.nine_j([[2, 2, 2], [2, 2, 2], [0, 0, 4]]).broken_rule() == :triangle
}

test "the parity rule takes the odd 9j symbols with two equal rows or columns" {
  for rows in samples.small_nine_js(4) {
    has_equal_lines = [(0, 1), (0, 2), (1, 2)].any(((a, b)) => {
      rows[a] == rows[b] or rows.all(row => row[a] == row[b])
    })

    has_odd_total = rows.sum(row => row.sum()) % 4 == 2
    expected: Rule? = if has_odd_total and has_equal_lines { :parity } else { none }
    expect samples.nine_j(rows).broken_rule() == expected
  }
}

// These three generate all 72 symmetries.
test "the arrangements of a 9j symbol compare equal, with the proper sign" {
  for rows in samples.small_nine_js(4) {
    [[a, b, c], [d, e, f], [g, h, i]] = rows
    original = samples.nine_j(rows)
    swapped = if rows.sum(row => row.sum()) % 4 == 0 { original } else { original.negated() }
    expect samples.nine_j([[a, d, g], [b, e, h], [c, f, i]]) == original
    expect samples.nine_j([rows[1], rows[0], rows[2]]) == swapped
    expect samples.nine_j([rows[0], rows[2], rows[1]]) == swapped
  }
}

test "the parity rule takes the odd 3j symbols with two equal lines in their Regge squares" {
  for rows in samples.small_three_js(8) {
    (j, m) = (rows.top, rows.bottom)
    sum = j[0] + j[1] + j[2]
    square = [
      [0, 1, 2].map(i => sum - 2 * j[i]),
      [0, 1, 2].map(i => j[i] - m[i]),
      [0, 1, 2].map(i => j[i] + m[i]),
    ]
    has_equal_lines = [(0, 1), (0, 2), (1, 2)].any(((a, b)) => {
      square[a] == square[b] or square.all(row => row[a] == row[b])
    })

    expected: Rule? = if sum % 4 == 2 and has_equal_lines { :parity } else { none }
    expect samples.three_j(j, m).broken_rule() == expected
  }
}

test "swapping two columns of an odd 3j symbol negates it" {
  original = samples.three_j([2, 4, 4], [2, 0, -2])
  expect samples.three_j([4, 2, 4], [0, 2, -2]) == original.negated()
  expect original != original.negated()
}

test "a zero says whether a rule or cancellation caused it" {
  expect samples.three_j([2, 2, 6], [0, 0, 0]).exact() == :forbidden(:triangle)
  expect samples.three_j([2, 2, 2], [0, 0, 0]).exact() == :forbidden(:parity)
  expect samples.three_j([6, 6, 4], [4, -4, 0]).exact() == :cancelled
  expect samples.six_j([4, 4, 4], [3, 3, 3]).exact() == :cancelled
  expect samples.six_j([10, 10, 6], [6, 6, 6]).exact() == :cancelled
}

test "a zero's double is 0.0, whatever its cause and its symbol's sign" {
  zero = each(
    samples.three_j([2, 2, 2], [0, 0, 0]),
    samples.six_j([4, 4, 4], [3, 3, 3]),
    // This one is too large for the short cut.
    samples.three_j([96, 96, 4], [56, -56, 0]),
  )

  expect zero.exact().is_zero()
  expect zero.to_float().bits() == 0 and zero.negated().to_float().bits() == 0
}

test "the largest spins have a shape" {
  big = 2147483646
  for symbol in [
    samples.three_j([big, big, big], [big, -big, 0]),
    samples.six_j([big; 3], [big; 3]),
  ] {
    expect samples.shape_of(symbol).perimeter() == 3 * big / 2
  }
}
