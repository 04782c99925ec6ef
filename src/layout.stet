// Numbers the shapes of one kind up to some perimeter, with no gaps, so that a table is one list.
//
// Shapes with the same steps and lower gaps make a row, in which they're ordered by the sum of
// their upper gaps. A row then holds just the first so many of all possible upper gaps, so a
// shape's place is the start of its row plus a closed form. The rows with the same steps are found
// in the same way.

import ./shape { Count, Kind, Shape }

pub type Layout {
  kind: Kind,
  max_perimeter: Size,
  // The first row for each number of steps.
  first_rows: List<Size>,
  row_starts: List<Size>,
  pub readonly size: Size,
}

// Returns none if there would be more than `max_size` shapes, without counting the rest.
pub fn Layout.new(kind: Kind, max_perimeter: Size, max_size: Size) -> Layout? {
  require max_perimeter < 1 << 32

  var layout = Layout { kind, max_perimeter, first_rows: [], row_starts: [], size: 0 }
  each_row(kind, max_perimeter, row => {
    if row.size > max_size - layout.size { fail Full {} }
    if row.steps == layout.first_rows.size { layout.first_rows.push(layout.row_starts.size) }
    layout.row_starts.push(layout.size)
    layout.size += row.size
  }) catch _ {
    return none
  }

  layout
}

data Full {}

// Returns the shape's number, or none if it's too large or of the other kind.
pub inline fn Layout.place_of(self, shape: Shape) -> Size? {
  if shape.kind != @kind or shape.perimeter() > @max_perimeter { return none }

  (a, b, c) = (shape.lower[0], shape.lower[1], shape.lower[2])
  row = match @kind {
    :three_j => pair_rank(b, c)
    :six_j => triple_rank(a, b, c)
  }

  @row_starts[@first_rows[shape.steps] + row] + pair_rank(shape.upper[0], shape.upper[1])
}

// Returns a list with an entry at the place of each shape.
pub fn Layout.fill<T: Owned>(self, entry_for: fn(Shape) -> T) -> List<T> {
  var entries = List<T>()
  entries.reserve(@size)
  each_row(@kind, @max_perimeter, row => {
    var low = 0, high = 0
    for _ in 0..row.size {
      shape = Shape { kind: @kind, steps: row.steps, lower: row.lower, upper: [low, high] }
      if @place_of(shape) != entries.size {
        panic("shapes are numbered in the order they're listed")
      }

      entries.push(entry_for(shape))
      (low, high) = if low + 2 <= high { (low + 1, high - 1) } else { (0, low + high + 1) }
    }
  })

  entries
}

data Row { steps: Count, lower: [Count; 3], size: Int }

fn each_row<E>(kind: Kind, max_perimeter: Size, visit: fn(Row) fails E) fails E {
  for steps in 0..=max_perimeter / 3 {
    spare = max_perimeter - 3 * steps
    for sum in 0..=spare {
      for a in 0..=if kind == :six_j { sum / 3 } else { 0 } {
        for b in a..=(sum - a) / 2 {
          c = sum - a - b
          fitting = pairs_below(spare - sum + 1)

          // A 3j shape's upper gaps never come after its lower gaps.
          size = if kind == :three_j { min(fitting, pair_rank(b, c) + 1) } else { fitting }
          visit(Row { steps, lower: [a, b, c], size })
        }
      }
    }
  }
}

// Returns how many pairs 0 <= a <= b add up to less than `sum`.
inline fn pairs_below(sum: Int) -> Int { ((sum + 1) / 2) * ((sum + 2) / 2) }

// Returns the place of a <= b, in order of their sum and then of a.
inline fn pair_rank(a: Count, b: Count) -> Int { pairs_below(a + b) + a }

// Returns the place of a <= b <= c, in order of their sum, then of a and then of b. The two
// polynomials count the partitions into at most three parts (OEIS A000601 and A001399).
inline fn triple_rank(a: Count, b: Count, c: Count) -> Int {
  (sum, rest) = (a + b + c, b + c - 2 * a)
  up_to_this_sum = (((2 * sum + 21) * sum + 66) * sum + 72) / 72
  from_this_a = ((rest + 6) * rest + 12) / 12
  up_to_this_sum - from_this_a + b - a
}
