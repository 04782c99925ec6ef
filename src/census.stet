// Finds that a 9j table would be too large, without listing its symbols.

import ./shape { Count }

// Returns true only if a catalog of this perimeter would have more than `max_size` squares. A large
// one for which it returns false is at most a few percent over.
pub fn is_surely_too_large(max_perimeter: Count, max_size: Size) -> Bool {
  // An entry stands for at most 72 squares. The squares with no entry have two equal rows or
  // columns, in one of six ways, so two triads settle them.
  triads = ways_to_share(max_perimeter, 3)
  enough = 72.0 * F64(max_size) + 6.0 * triads * triads

  // A spin 1/2 can be added to the corners of any of the nine rectangles in a square. That keeps
  // its triangles, and adds at most 1 to each perimeter, and no two mixtures give the same square.
  ways_to_share(max_perimeter, 9) > enough or has_more_squares(max_perimeter, enough)
}

// Returns how many lists of this many whole numbers total at most `total`.
fn ways_to_share(total: Count, parts: Int) -> F64 {
  var ways = 1.0
  for n in 1..=parts { ways = ways * F64(total + n) / F64(n) }
  ways
}

// Counts the squares whose rows and columns are triangles within the perimeter, until there are
// more than enough. Once the other six spins are chosen, b, d and i are independent.
fn has_more_squares(max_perimeter: Count, enough: F64) -> Bool {
  var count = 0.0
  for g in reverse 0..=max_perimeter {
    for e in 0..=g {
      for c in 0..=e {
        // A symmetry can put the spins of a diagonal in any order.
        orders = if c == g { 1.0 } else if c == e or e == g { 3.0 } else { 6.0 }
        count += orders * F64(count_with_diagonal(max_perimeter, c, e, g))
        if count > enough { return true }
      }
    }
  }

  false
}

fn count_with_diagonal(max_perimeter: Count, c: Count, e: Count, g: Count) -> Int {
  var count = 0
  for a in 0..=max_perimeter {
    for f in (a + e + g) % 2..=max_perimeter by 2 {
      choices_of_d = count_thirds(max_perimeter, (a, g), (e, f))
      if choices_of_d == 0 { continue }
      for h in (a + c + e) % 2..=max_perimeter by 2 {
        count += choices_of_d * count_thirds(max_perimeter, (a, c), (e, h))
          * count_thirds(max_perimeter, (c, f), (g, h))
      }
    }
  }

  count
}

// Returns how many spins make a triangle with both pairs. The four have to have a whole total.
inline fn count_thirds(max_perimeter: Count, p: (Count, Count), q: (Count, Count)) -> Int {
  lowest = max((p.0 - p.1).abs(), (q.0 - q.1).abs())
  highest = min(min(p.0 + p.1, q.0 + q.1), 2 * max_perimeter - max(p.0 + p.1, q.0 + q.1))
  max((highest - lowest) / 2 + 1, 0)
}
