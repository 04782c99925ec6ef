// Lemmas about a square's arrangements.

part of square

pub proof fn Square.keeps_triangles(self, symmetry: Symmetry) {
  claim @arranged(symmetry).nine().has_triads() == @nine().has_triads()
}

spec fn Square.largest(self) -> Int {
  [[a, b, c], [d, e, f], [g, h, i]] = @rows
  max(max(max(a, b), max(c, d)), max(max(e, f), max(g, max(h, i))))
}

// Says that none of the first so many arrangements with the largest spin first comes after `last`.
spec fn Square.has_tried(self, last: Square, count: Int) -> Bool {
  every symmetry: Symmetry {
    if 12 * Int(symmetry.rows) + 2 * Int(symmetry.columns) + Int(symmetry.is_transposed) < count
        and @rows[symmetry.rows.first][symmetry.columns.first] >= @largest() {
      not last.is_before(@arranged(symmetry))
    }
  }
}

spec fn starting_with(line: Int) -> Order {
  if line == 0 { :abc } else if line == 1 { :bca } else { :cab }
}

proof fn some_corner_is_largest(square: Square) {
  claim any symmetry: Symmetry { square.arranged(symmetry).rows[0][0] == square.largest() }

  prove every row in 0..3 {
    every column in 0..3 {
      square.arranged(Symmetry {
        rows: starting_with(row),
        columns: starting_with(column),
      }).rows[0][0] == square.rows[row][column]
    }
  }
}

spec fn Order.at(self, line: Int) -> Line {
  if line == 0 { @first } else if line == 1 { @second } else { @third }
}

spec fn order_of(first: Int, second: Int) -> Order {
  if first == 0 {
    return if second == 1 { :abc } else { :acb }
  }

  if first == 1 {
    return if second == 2 { :bca } else { :bac }
  }

  if second == 0 { :cab } else { :cba }
}

spec fn Order.then(self, next: Order) -> Order {
  opaque

  claim result.first == @at(next.first)
    and result.second == @at(next.second)
    and result.third == @at(next.third)
  claim result.is_odd == (@is_odd != next.is_odd)

  order_of(@at(next.first), @at(next.second))
}

pub spec fn Symmetry.then(self, next: Symmetry) -> Symmetry {
  Symmetry {
    rows: @rows.then(if @is_transposed { next.columns } else { next.rows }),
    columns: @columns.then(if @is_transposed { next.rows } else { next.columns }),
    is_transposed: @is_transposed != next.is_transposed,
  }
}

spec fn Order.undone(self) -> Order {
  if self == :bca { :cab } else if self == :cab { :bca } else { self }
}

spec fn Symmetry.undone(self) -> Symmetry {
  claim @then(result) == Symmetry {}

  if @is_transposed {
    Symmetry { rows: @columns.undone(), columns: @rows.undone(), is_transposed: true }
  } else {
    Symmetry { rows: @rows.undone(), columns: @columns.undone() }
  }
}

pub proof fn Square.keeps_its_rules(self, symmetry: Symmetry) {
  spec image = @arranged(symmetry)

  claim image.has_odd_total() == @has_odd_total()
  claim image.is_own_opposite() == @is_own_opposite()
  claim image.perimeter() == @perimeter()
}

proof fn Square.moves(self, symmetry: Symmetry, row: Line, column: Line) {
  spec from = if symmetry.is_transposed { (column, row) } else { (row, column) }

  claim @arranged(symmetry).rows[row][column]
    == @rows[symmetry.rows.at(from.0)][symmetry.columns.at(from.1)]
}

proof fn Square.moves_twice(self, first: Symmetry, next: Symmetry, row: Line, column: Line) {
  claim @arranged(first).arranged(next).rows[row][column]
    == @arranged(first.then(next)).rows[row][column]

  (r, c) = if next.is_transposed { (column, row) } else { (row, column) }
  @arranged(first).moves(next, row, column)
  @moves(first, next.rows.at(r), next.columns.at(c))
  @moves(first.then(next), row, column)
}

pub proof fn Square.symmetries_combine(self, first: Symmetry, next: Symmetry) {
  spec image = @arranged(first)

  claim image.arranged(next) == @arranged(first.then(next))
  claim @is_negated_by(first.then(next)) == (@is_negated_by(first) != image.is_negated_by(next))

  @keeps_its_rules(first)
  prove every row in 0..3 {
    every column in 0..3 {
      image.arranged(next).rows[row][column] == @arranged(first.then(next)).rows[row][column]
    }
  } by {
    @moves_twice(first, next, row, column)
  }
}

proof fn Square.only_equal_lines_negate(self, symmetry: Symmetry) {
  claim if @arranged(symmetry) == self and @is_negated_by(symmetry) { @is_own_opposite() }
}

pub proof fn Square.becomes_standard(self) {
  spec symmetry = @to_standard()

  claim @arranged(symmetry).is_standard()
  claim @is_standard() == (@arranged(symmetry) == self)

  prove every next: Symmetry {
    not @arranged(symmetry).is_before(@arranged(symmetry).arranged(next))
  } by {
    @symmetries_combine(symmetry, next)
  }

  prove @arranged(Symmetry {}) == self
}

// Any arrangement of a square leads to the same standard one, with the proper sign.
pub proof fn Square.arrangements_agree(self, symmetry: Symmetry) {
  spec image = @arranged(symmetry)
  spec direct = @to_standard()
  spec onward = image.to_standard()

  claim image.arranged(onward) == @arranged(direct)
  claim @is_own_opposite()
    or image.is_negated_by(onward) == (@is_negated_by(direct) != @is_negated_by(symmetry))

  // Each of the two is an arrangement of the other's square, so neither comes first.
  @symmetries_combine(symmetry, onward)
  @symmetries_combine(symmetry, symmetry.undone())
  prove image.arranged(symmetry.undone()) == self
  image.symmetries_combine(symmetry.undone(), direct)

  // Going there one way and back the other gives the square itself.
  detour = symmetry.then(onward)
  @symmetries_combine(direct, direct.undone())
  @symmetries_combine(detour, direct.undone())
  @only_equal_lines_negate(detour.then(direct.undone()))
}

pub proof fn Square.standard_is_ordered(self) {
  spec n = @nine()

  require @is_standard()

  claim n.c <= n.b <= n.a and n.g <= n.d <= n.b and max(max(n.e, n.f), max(n.h, n.i)) <= n.a

  some_corner_is_largest(self)
  prove not @is_before(@arranged(Symmetry { columns: :acb }))
  prove not @is_before(@arranged(Symmetry { rows: :acb }))
  prove not @is_before(@arranged(Symmetry { is_transposed: true }))
}
