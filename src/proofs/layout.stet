// The order in which shapes are listed, and lemmas that the list leaves none out.

part of layout

spec fn row_of(shape: Shape) -> Row { Row { steps: shape.steps, lower: shape.lower } }

spec fn Row.sum(self) -> Int { @lower[0] + @lower[1] + @lower[2] }

spec fn Layout.has_row(self, row: Row) -> Bool {
  row.lower[0] <= row.lower[1] <= row.lower[2]
    and (@formula == :six_j or row.lower[0] == 0)
    and 3 * row.steps + row.sum() <= @max_perimeter
}

spec fn is_before(a: Row, b: Row) -> Bool {
  if a.steps != b.steps { return a.steps < b.steps }
  if a.sum() != b.sum() { return a.sum() < b.sum() }
  if a.lower[0] != b.lower[0] { return a.lower[0] < b.lower[0] }
  a.lower[1] < b.lower[1]
}

spec fn is_pair_before(pair: [Count; 2], low: Int, high: Int) -> Bool {
  pair[0] + pair[1] < low + high or (pair[0] + pair[1] == low + high and pair[0] < low)
}

spec fn sums_below(sum: Int) -> Int {
  opaque

  ((sum + 1) / 2) * ((sum + 2) / 2)
}

spec fn pairs_before(low: Int, high: Int) -> Int { sums_below(low + high) + low }

spec fn Layout.room_in(self, row: Row) -> Int {
  fitting = sums_below(@max_perimeter - 3 * row.steps - row.sum() + 1)
  if @formula == :three_j {
    min(fitting, pairs_before(row.lower[1], row.lower[2]) + 1)
  } else {
    fitting
  }
}

proof fn one_more_sum(sum: Int) {
  require sum >= 0

  claim sums_below(sum + 1) == sums_below(sum) + sum / 2 + 1
}

proof fn smaller_sums_come_first(small: Int, large: Int) {
  require 0 <= small
  decreases large

  claim if small < large { sums_below(small) + small / 2 < sums_below(large) }

  if small < large { smaller_sums_come_first(small, large - 1) }
}

proof fn row_has_room(layout: Layout, shape: Shape, low: Int, high: Int) {
  spec (row, sum) = (row_of(shape), shape.upper[0] + shape.upper[1])

  require layout.has(shape), 0 <= low <= high, pairs_before(low, high) >= layout.room_in(row)

  claim is_pair_before(shape.upper, low, high)

  smaller_sums_come_first(sum, row.lower[1] + row.lower[2])
  smaller_sums_come_first(low + high, sum)
}
