// The nine spins of a 9j symbol, and the 72 ways to arrange them.

part proofs/square

import ./racah { Nine }
import ./rational { Rational }
import ./shape { is_triangle }
import ./spin { Spin, max_twice }

// Twice a spin that isn't negative.
pub type Cell = Int where 0 <= it <= max_twice

pub data Square { rows: [[Cell; 3]; 3] }

// Returns none if a spin is negative.
pub inline fn Square.of(rows: [[Spin; 3]; 3]) -> Square? {
  [[a, b, c], [d, e, f], [g, h, i]] = rows
  Square {
    rows: [
      [try cell(a), try cell(b), try cell(c)],
      [try cell(d), try cell(e), try cell(f)],
      [try cell(g), try cell(h), try cell(i)],
    ],
  }
}

inline fn cell(j: Spin) -> Cell? { Cell.of(j.twice) }

pub spec fn Square.nine(self) -> Nine {
  [[a, b, c], [d, e, f], [g, h, i]] = @rows
  Nine { a, b, c, d, e, f, g, h, i }
}

// The symbol's signed square, going by the sum for another of its arrangements.
pub spec fn Square.summed_by(self, symmetry: Symmetry) -> Rational {
  opaque

  @arranged(symmetry).nine().signed_square().negated_if(@is_negated_by(symmetry))
}

// An order for the three rows, or for the three columns.
pub table Order | first: Line | second: Line | third: Line | is_odd: Bool {
  abc           | 0           | 1            | 2           | false
  bca           | 1           | 2            | 0           | false
  cab           | 2           | 0            | 1           | false
  bac           | 1           | 0            | 2           | true
  acb           | 0           | 2            | 1           | true
  cba           | 2           | 1            | 0           | true
}

pub type Line = Int where 0 <= it < 3

// The rows and the columns are put in these orders, and then the square may be transposed.
pub data Symmetry { rows: Order = :abc, columns: Order = :abc, is_transposed: Bool = false }

pub inline fn Square.arranged(self, symmetry: Symmetry) -> Square {
  (r, c) = (symmetry.rows, symmetry.columns)
  square = Square {
    rows: [
      reordered(@rows[r.first], c),
      reordered(@rows[r.second], c),
      reordered(@rows[r.third], c),
    ],
  }

  if symmetry.is_transposed { square.transposed() } else { square }
}

inline fn reordered(row: [Cell; 3], order: Order) -> [Cell; 3] {
  [row[order.first], row[order.second], row[order.third]]
}

inline fn Square.transposed(self) -> Square {
  [[a, b, c], [d, e, f], [g, h, i]] = @rows
  Square { rows: [[a, d, g], [b, e, h], [c, f, i]] }
}

// Says whether each row and each column is a triangle with a whole perimeter.
pub fn Square.has_triangles(self) -> Bool {
  claim result == @nine().has_triads()

  [[a, b, c], [d, e, f], [g, h, i]] = @rows
  is_triangle(a, b, c)
    and is_triangle(d, e, f)
    and is_triangle(g, h, i)
    and is_triangle(a, d, g)
    and is_triangle(b, e, h)
    and is_triangle(c, f, i)
}

// Says that the symbol breaks no selection rule.
pub spec fn Square.is_allowed(self) -> Bool { @nine().has_triads() and not @is_own_opposite() }

// Returns the largest total of a row's spins or a column's.
pub fn Square.perimeter(self) -> Int {
  [[a, b, c], [d, e, f], [g, h, i]] = @rows
  of_rows = max(a + b + c, max(d + e + f, g + h + i))
  of_columns = max(a + d + g, max(b + e + h, c + f + i))
  max(of_rows, of_columns) / 2
}

// Says whether the symmetry changes the symbol's sign.
pub fn Square.is_negated_by(self, symmetry: Symmetry) -> Bool {
  symmetry.rows.is_odd != symmetry.columns.is_odd and @has_odd_total()
}

// Says whether swapping two equal rows or columns would change the symbol's sign.
pub fn Square.is_own_opposite(self) -> Bool {
  @has_odd_total() and (@has_equal_rows() or @transposed().has_equal_rows())
}

inline fn Square.has_odd_total(self) -> Bool {
  [[a, b, c], [d, e, f], [g, h, i]] = @rows
  (a + b + c + d + e + f + g + h + i) % 4 != 0
}

inline fn Square.has_equal_rows(self) -> Bool {
  @rows[0] == @rows[1] or @rows[0] == @rows[2] or @rows[1] == @rows[2]
}

// Compares the spins in reading order, as a dictionary compares letters.
pub inline fn Square.is_before(self, other: Square) -> Bool {
  [[a, b, c], [d, e, f], [g, h, i]] = @rows
  [[j, k, l], [m, n, o], [p, q, r]] = other.rows
  (a, b, c, d, e, f, g, h, i) < (j, k, l, m, n, o, p, q, r)
}

// The standard arrangement is the last of the 72.
pub spec fn Square.is_standard(self) -> Bool {
  opaque

  every symmetry: Symmetry { not @is_before(@arranged(symmetry)) }
}

// Returns a symmetry that gives the standard arrangement.
pub fn Square.to_standard(self) -> Symmetry {
  claim never panics
  claim every other: Symmetry { not @arranged(result).is_before(@arranged(other)) }

  [[a, b, c], [d, e, f], [g, h, i]] = @rows
  largest = max(max(max(a, b), max(c, d)), max(max(e, f), max(g, max(h, i))))

  var best = Symmetry {}, last = self
  for at_rows, rows in Order.all {
    invariant last == @arranged(best) and @has_tried(last, 12 * at_rows)

    for at_columns, columns in Order.all {
      invariant last == @arranged(best) and @has_tried(last, 12 * at_rows + 2 * at_columns)

      if @rows[rows.first][columns.first] < largest { continue }
      for at, is_transposed in [false, true] {
        invariant last == @arranged(best) and @has_tried(last, 12 * at_rows + 2 * at_columns + at)

        symmetry = Symmetry { rows, columns, is_transposed }
        square = @arranged(symmetry)
        if last.is_before(square) { (best, last) = (symmetry, square) }
      }
    }
  }

  proof some_corner_is_largest(self)
  best
}
