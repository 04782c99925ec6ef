fn layout_of(formula: Formula, max_perimeter: Size) -> Layout {
  Layout.new(formula, max_perimeter, 1 << 40) else panic("it fits")
}

// Counts the shapes by the words of their definition.
fn count_shapes(formula: Formula, limit: Int) -> Int {
  var pairs = List<(Int, Int)>(), count = 0
  for b in 0..=limit {
    for a in 0..=min(b, limit - b) { pairs.push((a, b)) }
  }

  for (p1, p2) in pairs {
    for (q1, q2) in pairs {
      if formula == :three_j and (p1 + p2, p1) < (q1 + q2, q1) { continue }
      for p0 in 0..=if formula == :six_j { p1 } else { 0 } {
        spare = limit - (p0 + p1 + p2 + q1 + q2)
        if spare >= 0 { count += spare / 3 + 1 }
      }
    }
  }

  count
}

test "every shape has one place, and every place one shape" {
  (formula, limit) = (each(Formula.all), each(0, 1, 2, 3, 7, 24))
  layout = layout_of(formula, limit)
  shapes = layout.fill(shape => shape)
  expect shapes.size == layout.size and layout.size == count_shapes(formula, limit)
  for place, shape in shapes {
    expect layout.place_of(shape) == place
    expect shape.lower.is_sorted() and shape.upper.is_sorted()
  }
}

test "triples are ranked in order, far beyond any table that fits in memory" (sum: u16) {
  var expected = 0
  for below in 0..Int(sum) { expected += (below * below + 6 * below + 12) / 12 }
  expect triple_rank(0, 0, sum) == expected
}

test "a layout that's too large is refused at once" {
  size = layout_of(:six_j, 9).size
  expect Layout.new(:six_j, 9, size) is not none
  expect Layout.new(:six_j, 9, size - 1) is none
  expect Layout.new(each(Formula.all), (1 << 32) - 1, 1_000_000) is none
}
