import ./samples
import ./symbol { Allowed }

fn catalog_of(max_perimeter: Size) -> Catalog {
  Catalog.new(max_perimeter, 1 << 40) else panic("it fits")
}

test "every allowed symbol has one place, and every place one set of symmetric symbols" {
  limit = each(0..=5)
  catalog = catalog_of(limit)
  squares = catalog.fill(square => square)
  var places = Set<Int>()
  for rows in samples.small_nine_js(limit) {
    :allowed(Allowed { standard: :nine_j(nine), .. }) = samples.nine_j(rows).form else continue
    totals = rows.map(row => row.sum()) + [0, 1, 2].map(i => rows.sum(row => row[i]))
    place = catalog.place_of(nine.square)
    expect (place is not none) == totals.all(total => total <= 2 * limit)
    if place is some(found) {
      expect squares[found] == nine.square
      places.add(found)
    }
  }

  expect places.size == catalog.size()
}

test "a catalog is refused just when it's too large" {
  limit = each(0..=12)
  size = catalog_of(limit).size()
  expect Catalog.new(limit, size) is not none and Catalog.new(limit, size - 1) is none
}
