// Numbers one formula's shapes up to some perimeter, with no gaps, so that a table is one list.
//
// Shapes with the same steps and lower gaps make a row, in which they're ordered by the sum of
// their upper gaps. A row then holds just the first so many of all possible upper gaps, so a
// shape's place is the start of its row plus a closed form. The rows with the same steps are found
// in the same way.

part proofs/layout

import ./shape { Count, Formula, Shape }

pub type Layout {
  pub readonly formula: Formula,
  pub readonly max_perimeter: Count,
  // The first row for each number of steps.
  first_rows: List<Size>,
  row_starts: List<Size>,
  pub readonly size: Size,
}

// Says that the shape has a place here.
pub spec fn Layout.has(self, shape: Shape) -> Bool {
  shape.is_sorted() and shape.formula == @formula and shape.perimeter() <= @max_perimeter
}

// Returns none if there would be more than `max_size` shapes, without counting the rest.
pub fn Layout.new(formula: Formula, max_perimeter: Count, max_size: Size) -> Layout? {
  claim if result is some(made) {
    made.formula == formula and made.max_perimeter == max_perimeter and made.size <= max_size
  }

  var layout = Layout { formula, max_perimeter, first_rows: [], row_starts: [], size: 0 }
  var row = Row {}
  loop {
    size = layout.size_of(row)
    if size > max_size - layout.size { return none }
    if row.steps == layout.first_rows.size { layout.first_rows.push(layout.row_starts.size) }
    layout.row_starts.push(layout.size)
    layout.size += size
    row = layout.row_after(row) else return layout
  }
}

// Returns the shape's number, or none if it's too large or for the other formula.
pub inline fn Layout.place_of(self, shape: Shape) -> Size? {
  claim (result is none) == (shape.formula != @formula or shape.perimeter() > @max_perimeter)

  if shape.formula != @formula or shape.perimeter() > @max_perimeter { return none }

  (a, b, c) = (shape.lower[0], shape.lower[1], shape.lower[2])
  row = match @formula {
    :three_j => pair_rank(b, c)
    :six_j => triple_rank(a, b, c)
  }

  @row_starts[@first_rows[shape.steps] + row] + pair_rank(shape.upper[0], shape.upper[1])
}

// Says that a lookup of this shape finds this entry.
pub spec fn Layout.finds<T: Exact>(self, entries: [T], shape: Shape, entry: T) -> Bool {
  if @place_of(shape) returns some(place) {
    place < entries.size and identical(entries[place], entry)
  }
}

// Returns a list with an entry at the place of each shape.
pub fn Layout.fill<T: Owned>(self, entry_for: pure fn(Shape) -> T) -> List<T> {
  claim every shape: Shape {
    if @has(shape) and entry_for(shape) returns entry { @finds(result, shape, entry) }
  }

  var entries = List<T>(), row = Row {}
  entries.reserve(@size)
  loop {
    // Every shape in an earlier row has its entry.
    invariant every other: Shape {
      if @has(other) and is_before(row_of(other), row) and entry_for(other) returns entry {
        @finds(entries, other, entry)
      }
    }

    var low = 0, high = 0
    for rank in 0..@size_of(row) {
      invariant 0 <= low <= high and pairs_before(low, high) == rank
      invariant every other: Shape {
        if @has(other)
            and (is_before(row_of(other), row)
              or row_of(other) == row and is_pair_before(other.upper, low, high))
            and entry_for(other) returns entry {
          @finds(entries, other, entry)
        }
      }

      shape = Shape { formula: @formula, steps: row.steps, lower: row.lower, upper: [low, high] }
      if @place_of(shape) != entries.size {
        panic("shapes are numbered in the order they're listed")
      }

      entries.push(entry_for(shape))
      proof one_more_sum(low + high)
      (low, high) = if low + 2 <= high { (low + 1, high - 1) } else { (0, low + high + 1) }
    }

    prove every other: Shape {
      if @has(other) and row_of(other) == row { is_pair_before(other.upper, low, high) }
    } by {
      row_has_room(self, other, low, high)
    }

    row = @row_after(row) else return entries
  }
}

data Row { steps: Count = 0, lower: [Count; 3] = [0, 0, 0] }

// Returns the next row, in order of steps, then of the lower gaps' sum, and then of the gaps.
fn Layout.row_after(self, row: Row) -> Row? {
  proved require @has_row(row)

  claim if result is some(next) { @has_row(next) and is_before(row, next) }

  // No row is skipped.
  claim every other: Row {
    if @has_row(other) and is_before(row, other) {
      result is some(next) and not is_before(other, next)
    }
  }

  (steps, a, b, c) = (row.steps, row.lower[0], row.lower[1], row.lower[2])
  sum = a + b + c
  if b + 2 <= c { return Row { steps, lower: [a, b + 1, c - 1] } }
  if @formula == :six_j and 3 * (a + 1) <= sum {
    return Row { steps, lower: [a + 1, a + 1, sum - 2 * (a + 1)] }
  }

  if 3 * steps + sum < @max_perimeter { return Row { steps, lower: [0, 0, sum + 1] } }
  if 3 * (steps + 1) <= @max_perimeter { Row { steps: steps + 1 } } else { none }
}

// Returns the number of shapes in the row.
fn Layout.size_of(self, row: Row) -> Int {
  claim result == @room_in(row)

  (a, b, c) = (row.lower[0], row.lower[1], row.lower[2])
  fitting = pairs_below(@max_perimeter - 3 * row.steps - (a + b + c) + 1)

  // A 3j shape's upper gaps never come after its lower gaps.
  if @formula == :three_j { min(fitting, pair_rank(b, c) + 1) } else { fitting }
}

// Returns how many pairs 0 <= a <= b add up to less than `sum`.
inline fn pairs_below(sum: Int) -> Int { ((sum + 1) / 2) * ((sum + 2) / 2) }

// Returns the place of a <= b, in order of their sum and then of a.
inline fn pair_rank(a: Count, b: Count) -> Int { pairs_below(a + b) + a }

// Returns the place of a <= b <= c, in order of their sum, then of a and then of b. The two
// polynomials count the partitions into at most three parts (OEIS A000601 and A001399).
inline fn triple_rank(a: Count, b: Count, c: Count) -> Int {
  (sum, rest) = (a + b + c, b + c - 2 * a)
  up_to_this_sum = (((2 * sum + 21) * sum + 66) * sum + 72) / 72
  from_this_a = ((rest + 6) * rest + 12) / 12
  up_to_this_sum - from_this_a + b - a
}
