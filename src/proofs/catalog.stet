// What a catalog lists, and lemmas that the list leaves nothing out.

part of catalog

spec fn belongs(square: Square, max_perimeter: Int) -> Bool {
  square.is_allowed() and square.is_standard() and square.perimeter() <= max_perimeter
}

// The first nine numbers in reading order that start with these three.
spec fn start_of(a: Int, b: Int, c: Int) -> Nine {
  Nine { a, b, c, d: 0, e: 0, f: 0, g: 0, h: 0, i: 0 }
}

spec fn precedes(x: Nine, y: Nine) -> Bool {
  (x.a, x.b, x.c, x.d, x.e, x.f, x.g, x.h, x.i) < (y.a, y.b, y.c, y.d, y.e, y.f, y.g, y.h, y.i)
}

// Says that the keys are those of just the squares that belong and come before `end`, in order.
spec fn is_list_before(keys: [Key], max_perimeter: Int, end: Nine) -> Bool {
  opaque

  (every j in 0..keys.size {
    every i in 0..j { precedes(keys[i].square().nine(), keys[j].square().nine()) }
  })
    and (every key in keys {
      belongs(key.square(), max_perimeter) and precedes(key.square().nine(), end)
    })
    and every square: Square {
      if belongs(square, max_perimeter) and precedes(square.nine(), end) {
        any key in keys { key.square() == square }
      }
    }
}

spec fn is_small_triad(a: Int, b: Int, c: Int, max_perimeter: Int) -> Bool {
  racah.is_triad(a, b, c) and a + b + c <= 2 * max_perimeter
}

spec fn all_fit(n: Nine, max_perimeter: Int) -> Bool {
  is_small_triad(n.a, n.b, n.c, max_perimeter)
    and is_small_triad(n.d, n.e, n.f, max_perimeter)
    and is_small_triad(n.g, n.h, n.i, max_perimeter)
    and is_small_triad(n.a, n.d, n.g, max_perimeter)
    and is_small_triad(n.b, n.e, n.h, max_perimeter)
    and is_small_triad(n.c, n.f, n.i, max_perimeter)
}

// Says that the loops don't pass over these spins.
spec fn is_tried(n: Nine, max_perimeter: Int) -> Bool {
  all_fit(n, max_perimeter)
    and 0 <= n.c <= n.b <= n.a
    and 0 <= n.g <= n.d <= n.b
    and 0 <= n.e <= n.a
    and 0 <= n.f <= n.a
    and 0 <= n.h <= n.a
    and 0 <= n.i <= n.a
}

proof fn all_are_tried(square: Square, max_perimeter: Int) {
  require belongs(square, max_perimeter)

  claim is_tried(square.nine(), max_perimeter)

  square.standard_is_ordered()
}

proof fn skips(keys: [Key], max_perimeter: Int, start: Nine, end: Nine) {
  about is_list_before(keys, max_perimeter, start), is_list_before(keys, max_perimeter, end)

  claim if is_list_before(keys, max_perimeter, start)
      and not precedes(end, start)
      and (every n: Nine {
        not (is_tried(n, max_perimeter) and not precedes(n, start) and precedes(n, end))
      }) {
    is_list_before(keys, max_perimeter, end)
  }

  prove every square: Square {
    if belongs(square, max_perimeter) { is_tried(square.nine(), max_perimeter) }
  } by {
    all_are_tried(square, max_perimeter)
  }
}

proof fn skips_one(keys: [Key], max_perimeter: Int, square: Square) {
  spec nine = square.nine()

  require is_list_before(keys, max_perimeter, nine), not belongs(square, max_perimeter)

  claim is_list_before(keys, max_perimeter, Nine { ..nine, i: nine.i + 1 })
}

proof fn adds_one(keys: [Key], max_perimeter: Int, key: Key) {
  spec nine = key.square().nine()

  require is_list_before(keys, max_perimeter, nine), belongs(key.square(), max_perimeter)

  claim is_list_before(keys + [key], max_perimeter, Nine { ..nine, i: nine.i + 1 })
}
