// Ties are common among so few spins.
type Few = Int where 0 <= it <= 2

fn arrangements(square: Square) -> List<Square> {
  var all = List<Square>()
  for rows in Order.all {
    for columns in Order.all {
      for is_transposed in [false, true] {
        all.push(square.arranged(Symmetry { rows, columns, is_transposed }))
      }
    }
  }

  all
}

fn check_standard(square: Square) {
  standard = square.arranged(square.to_standard())
  for other in arrangements(square) {
    expect other.arranged(other.to_standard()) == standard
    expect not standard.is_before(other)
  }
}

test "nine different spins have 72 arrangements" {
  square = Square { rows: [[1, 2, 3], [4, 5, 6], [7, 8, 9]] }
  expect Set.of(arrangements(square)).size == 72
  expect square.arranged(square.to_standard()).rows == [[9, 8, 7], [6, 5, 4], [3, 2, 1]]
}

test "every arrangement of a square leads to the same standard one" (square: Square) {
  check_standard(square)
}

test "every arrangement leads to the same standard one when many spins are equal" (
  rows: [[Few; 3]; 3],
) {
  [[a, b, c], [d, e, f], [g, h, i]] = rows
  check_standard(Square { rows: [[a, b, c], [d, e, f], [g, h, i]] })
}

test "a swap changes a 9j symbol's sign just if the total is odd" {
  odd = Square { rows: [[2, 2, 4], [2, 2, 4], [2, 4, 4]] }
  even = Square { rows: [[2, 2, 4], [2, 2, 4], [4, 4, 4]] }
  swap = each(Symmetry { rows: :bac }, Symmetry { columns: :cba, is_transposed: true })
  expect odd.is_negated_by(swap) and not even.is_negated_by(swap)
  expect not odd.is_negated_by(Symmetry { rows: :bac, columns: :acb })
  expect odd.arranged(swap).is_own_opposite() and not even.arranged(swap).is_own_opposite()
}
