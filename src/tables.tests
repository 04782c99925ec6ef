import ./samples

fn small_symbols(kind: Kind, limit: Int) -> List<Symbol> {
  match kind {
    :three_j => samples.small_three_js(limit).map(rows => samples.three_j(rows.top, rows.bottom))
    :six_j => samples.small_six_js(limit).map(rows => samples.six_j(rows.top, rows.bottom))
    :nine_j => samples.small_nine_js(limit).map(rows => samples.nine_j(rows))
  }
}

test "a table gives what evaluating gives, for every symbol up to its spin" {
  (kind, limit) = each(
    (Kind.three_j, 0),
    (Kind.three_j, 11),
    (Kind.six_j, 1),
    (Kind.six_j, 7),
    (Kind.nine_j, 0),
    (Kind.nine_j, 3),
    (Kind.nine_j, 4),
  )
  floats = FloatTable(kind, Spin { twice: limit })
  values = ExactTable(kind, Spin { twice: limit })
  expect floats.size() == values.size()
  for symbol in small_symbols(kind, limit) {
    expect floats.get(symbol)?.bits() == symbol.to_float().bits()
    expect values.get(symbol) == symbol.exact()
  }
}

test "symmetric symbols share an entry" {
  // These are the symbols whose triads total at most 3.
  floats = FloatTable(:six_j, Spin { twice: 2 })
  held = small_symbols(:six_j, 3).filter(symbol => floats.get(symbol) is not none)
  var classes = List<Symbol>()
  for symbol in held { classes.push_unique(symbol) }
  expect floats.size() == classes.size
  expect held.size > 5 * classes.size
}

test "a table keeps the two kinds of zero apart" {
  values = ExactTable(:six_j, Spin { twice: 4 })
  expect values.get(samples.six_j([4, 4, 4], [3, 3, 3])) == Value.cancelled
  expect values.get(samples.six_j([4, 4, 400], [3, 3, 3])) == Value.forbidden(:triangle)
}

test "a symbol that a table doesn't hold isn't mistaken for a zero" {
  floats = FloatTable(:three_j, Spin { twice: 2 })
  values = ExactTable(:three_j, Spin { twice: 2 })
  missing = each(
    samples.three_j([2, 2, 4], [0, 0, 0]),
    samples.six_j([1, 1, 2], [1, 1, 0]),
    symbol.clebsch_gordan(samples.spins([1, 1, 2]), samples.spins([1, -1, 0])),
  )

  expect floats.get(missing) is none and values.get(missing) is none
}

// A coefficient is a plain symbol if its normalizing factor is 1, and a forbidden one is zero.
fn check_coefficient(floats: FloatTable, values: ExactTable, coefficient: Symbol, is_plain: Bool) {
  if is_plain or coefficient.broken_rule() is not none {
    expect floats.get(coefficient)?.bits() == coefficient.to_float().bits()
    expect values.get(coefficient) == coefficient.exact()
  } else {
    expect floats.get(coefficient) is none and values.get(coefficient) is none
  }
}

test "a 3j table holds a Clebsch-Gordan coefficient only if its total is 0" {
  (floats, values) =
    (FloatTable(:three_j, Spin { twice: 4 }), ExactTable(:three_j, Spin { twice: 4 }))
  for rows in samples.small_three_js(4) {
    (j, m) = (samples.spins(rows.top), samples.spins(rows.bottom))
    coefficient = symbol.clebsch_gordan(j, [m[0], m[1], m[2].negated()])
    check_coefficient(floats, values, coefficient, j[2].twice == 0)
  }
}

test "a 6j table holds a recoupling coefficient only if j12 and j23 are both 0" {
  (floats, values) = (FloatTable(:six_j, Spin { twice: 4 }), ExactTable(:six_j, Spin { twice: 4 }))
  for rows in samples.small_six_js(4) {
    (top, bottom) = (samples.spins(rows.top), samples.spins(rows.bottom))
    (j12, j23) = (top[2], bottom[2])
    coefficient = symbol.recoupling([top[0], top[1], bottom[0]], j12, j23, bottom[1])
    expect coefficient.broken_rule() is none
    check_coefficient(floats, values, coefficient, j12.twice == 0 and j23.twice == 0)
  }
}

test "a 9j table holds a coefficient of four spins only if c, f, g and h are all 0" {
  (floats, values) =
    (FloatTable(:nine_j, Spin { twice: 3 }), ExactTable(:nine_j, Spin { twice: 3 }))
  for rows in samples.small_nine_js(3) {
    (top, middle, bottom) = (samples.spins(rows[0]), samples.spins(rows[1]), samples.spins(rows[2]))
    is_plain = rows[0][2] + rows[1][2] + rows[2][0] + rows[2][1] == 0
    check_coefficient(floats, values, symbol.four_spin_recoupling(top, middle, bottom), is_plain)
  }
}

test "a table holds no allowed symbol of another kind, and every forbidden one" {
  kind = each(Kind.all)
  (floats, values) = (FloatTable(kind, Spin { twice: 3 }), ExactTable(kind, Spin { twice: 3 }))
  for other in Kind.all {
    for symbol in small_symbols(other, 3) {
      check_coefficient(floats, values, symbol, other == kind)
    }
  }
}

test "a table that's too large is refused" {
  expect FloatTable(each(Kind.all), Spin { twice: 2147483647 }) fails TooLarge {
    max_entries: 100_000_000,
  }

  expect ExactTable(:six_j, Spin { twice: 10 }, max_entries: 50) fails TooLarge { max_entries: 50 }
}
