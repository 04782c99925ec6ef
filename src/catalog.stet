// Numbers the allowed 9j symbols up to some perimeter, one for each set of symmetric ones.
//
// A 9j symbol's standard arrangement isn't found by sorting, as a shape is, and there's no closed
// form for its place. So the standard squares are listed in order, and found by bisection.

import arrays
import ./census
import ./shape { Count, is_triangle }
import ./square { Cell, Square }

pub type Catalog { pub readonly max_perimeter: Count, keys: List<Key> }

// A square in nine bytes. Some 10^16 squares come before the first that wouldn't fit.
data Key { rows: [[u8; 3]; 3] }

// Returns none if there would be more than `max_size` squares.
pub fn Catalog.new(max_perimeter: Count, max_size: Size) -> Catalog? {
  if census.is_surely_too_large(max_perimeter, max_size) { return none }

  var catalog = Catalog { max_perimeter, keys: [] }

  // In a standard square, a is the largest spin, b is at least c and d, and d is at least g.
  for a in 0..max_perimeter + 1 {
    for b in 0..a + 1 {
      for c in 0..b + 1 {
        if catalog.fits(a, b, c) { catalog.add_with_top([a, b, c]) }
      }
    }
  }

  if catalog.size() > max_size { none } else { catalog }
}

pub fn Catalog.size(self) -> Size { @keys.size }

// Returns the number of an allowed symbol's standard square, or none if it's too large.
pub fn Catalog.place_of(self, square: Square) -> Size? {
  if square.perimeter() > @max_perimeter { return none }
  @keys.partition_point(key => key.square().is_before(square))
}

// Returns a list with an entry at the place of each square.
pub fn Catalog.fill<T: Owned>(self, entry_for: pure fn(Square) -> T) -> List<T> {
  @keys.map(key => entry_for(key.square()))
}

fn Catalog.add_with_top(edit self, top: [Cell; 3]) {
  [a, b, _] = top
  for d in 0..b + 1 {
    for e in 0..a + 1 {
      for f in 0..a + 1 {
        if @fits(d, e, f) { @add_with_rows(top, [d, e, f]) }
      }
    }
  }
}

fn Catalog.add_with_rows(edit self, top: [Cell; 3], middle: [Cell; 3]) {
  ([a, b, c], [d, e, f]) = (top, middle)
  for g in 0..d + 1 {
    if not @fits(a, d, g) { continue }
    for h in 0..a + 1 {
      if not @fits(b, e, h) { continue }
      for i in 0..a + 1 {
        if @fits(c, f, i) and @fits(g, h, i) {
          @consider(Square { rows: [top, middle, [g, h, i]] })
        }
      }
    }
  }
}

fn Catalog.consider(edit self, square: Square) {
  if square.is_own_opposite() or square.arranged(square.to_standard()) != square { return }
  @keys.push(Key { rows: arrays.map(square.rows, row => arrays.map(row, twice => u8(twice))) })
}

inline fn Catalog.fits(self, a: Cell, b: Cell, c: Cell) -> Bool {
  is_triangle(a, b, c) and a + b + c <= 2 * @max_perimeter
}

inline fn Key.square(self) -> Square {
  Square { rows: arrays.map(@rows, row => arrays.map(row, twice => Cell(twice))) }
}
