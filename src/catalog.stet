// Numbers the allowed 9j symbols up to some perimeter, one for each set of symmetric ones.
//
// A 9j symbol's standard arrangement isn't found by sorting, as a shape is, and there's no closed
// form for its place. So the standard squares are listed in order, and found by bisection.

part proofs/catalog

import ./census
import ./racah { Nine }
import ./shape { Count, is_triangle }
import ./square { Cell, Square }

pub type Catalog { pub readonly max_perimeter: Count, keys: List<Key> }
  claim is_list_before(@keys, @max_perimeter, start_of(@max_perimeter + 1, 0, 0))

// A square in nine bytes. Some 10^16 squares come before the first that wouldn't fit.
data Key { bytes: [u8; 9] }

// Says that the square has a place here.
pub spec fn Catalog.has(self, square: Square) -> Bool { belongs(square, @max_perimeter) }

// Returns none if there would be more than `max_size` squares.
pub fn Catalog.new(max_perimeter: Count, max_size: Size) -> Catalog? {
  claim if result is some(made) {
    made.max_perimeter == max_perimeter and made.size() <= max_size
  }

  if census.is_surely_too_large(max_perimeter, max_size) { return none }

  // In a standard square, a is the largest spin, b is at least c and d, and d is at least g.
  var keys = List<Key>()
  for a in 0..max_perimeter + 1 {
    // Every square that starts with a smaller spin is listed.
    invariant is_list_before(keys, max_perimeter, start_of(a, 0, 0))

    for b in 0..a + 1 {
      // Every square before these spins is listed.
      invariant is_list_before(keys, max_perimeter, start_of(a, b, 0))

      for c in 0..b + 1 {
        invariant is_list_before(keys, max_perimeter, start_of(a, b, c))

        if fits(a, b, c, max_perimeter) { add_with_top(edit keys, max_perimeter, [a, b, c]) }
      }
    }
  }

  if keys.size > max_size { none } else { Catalog { max_perimeter, keys } }
}

pub fn Catalog.size(self) -> Size { @keys.size }

// Returns the number of an allowed symbol's standard square, or none if it's too large.
pub fn Catalog.place_of(self, square: Square) -> Size? {
  claim (result is none) == (square.perimeter() > @max_perimeter)
  claim if @has(square) {
    result is some(place) and place < @keys.size and @keys[place].square() == square
  }

  if square.perimeter() > @max_perimeter { return none }
  @keys.partition_point(key => key.square().is_before(square))
}

// Says that a lookup of this square finds this entry.
pub spec fn Catalog.finds<T: Exact>(self, entries: [T], square: Square, entry: T) -> Bool {
  if @place_of(square) returns some(place) {
    place < entries.size and identical(entries[place], entry)
  }
}

// Returns a list with an entry at the place of each square.
pub fn Catalog.fill<T: Owned>(self, entry_for: pure fn(Square) -> T) -> List<T> {
  claim every square: Square {
    if @has(square) and entry_for(square) returns entry { @finds(result, square, entry) }
  }

  @keys.map(key => entry_for(key.square()))
}

fn add_with_top(edit keys: List<Key>, max_perimeter: Count, top: [Cell; 3]) {
  spec start = start_of(top[0], top[1], top[2])

  proved require is_list_before(keys, max_perimeter, start),
    fits(top[0], top[1], top[2], max_perimeter)

  claim is_list_before(keys, max_perimeter, Nine { ..start, c: start.c + 1 })

  [a, b, _] = top
  for d in 0..b + 1 {
    // Every square before this second row is listed, ...
    invariant is_list_before(keys, max_perimeter, Nine { ..start, d })

    for e in 0..a + 1 {
      // ... as far as its second spin, ...
      invariant is_list_before(keys, max_perimeter, Nine { ..start, d, e })

      for f in 0..a + 1 {
        // ... and its third.
        invariant is_list_before(keys, max_perimeter, Nine { ..start, d, e, f })

        if fits(d, e, f, max_perimeter) { add_with_rows(edit keys, max_perimeter, top, [d, e, f]) }
      }
    }
  }
}

fn add_with_rows(edit keys: List<Key>, max_perimeter: Count, top: [Cell; 3], middle: [Cell; 3]) {
  spec start = Nine { ..start_of(top[0], top[1], top[2]), d: middle[0], e: middle[1], f: middle[2] }

  proved require is_list_before(keys, max_perimeter, start)
  proved require fits(top[0], top[1], top[2], max_perimeter),
    fits(middle[0], middle[1], middle[2], max_perimeter)

  claim is_list_before(keys, max_perimeter, Nine { ..start, f: start.f + 1 })

  ([a, b, c], [d, e, f]) = (top, middle)
  for g in 0..d + 1 {
    invariant is_list_before(keys, max_perimeter, Nine { ..start, g })

    if not fits(a, d, g, max_perimeter) { continue }
    for h in 0..a + 1 {
      invariant is_list_before(keys, max_perimeter, Nine { ..start, g, h })

      if not fits(b, e, h, max_perimeter) { continue }
      for i in 0..a + 1 {
        invariant is_list_before(keys, max_perimeter, Nine { ..start, g, h, i })

        if fits(c, f, i, max_perimeter) and fits(g, h, i, max_perimeter) {
          add_if_standard(
            edit keys,
            Square { rows: [top, middle, [g, h, i]] },
            proof_only(max_perimeter),
          )
        }
      }
    }
  }
}

fn add_if_standard(edit keys: List<Key>, square: Square, max_perimeter: ProofOnly<Count>) {
  spec nine = square.nine()

  proved require is_list_before(keys, max_perimeter, nine), all_fit(nine, max_perimeter)

  claim is_list_before(keys, max_perimeter, Nine { ..nine, i: nine.i + 1 })

  proof square.becomes_standard()
  spec before = keys
  if square.is_own_opposite() or square.arranged(square.to_standard()) != square {
    proof skips_one(keys, max_perimeter, square)
    return
  }

  key = Key.of(square)
  keys.push(key)
  proof adds_one(before, max_perimeter, key)
}

inline fn fits(a: Int, b: Int, c: Int, max_perimeter: Count) -> Bool {
  is_triangle(a, b, c) and a + b + c <= 2 * max_perimeter
}

inline fn Key.of(square: Square) -> Key {
  claim result.square() == square

  [[a, b, c], [d, e, f], [g, h, i]] = square.rows
  Key { bytes: [u8(a), u8(b), u8(c), u8(d), u8(e), u8(f), u8(g), u8(h), u8(i)] }
}

inline fn Key.square(self) -> Square {
  [a, b, c, d, e, f, g, h, i] = @bytes
  Square { rows: [[a, b, c], [d, e, f], [g, h, i]] }
}
