import ./samples

test "the 9j squares up to a perimeter are counted exactly" {
  limit = each(0..=5)
  count = samples.small_nine_js(limit).count(rows => {
    [0, 1, 2].all(i => max(rows[i].sum(), rows.sum(row => row[i])) <= 2 * limit)
  })

  expect has_more_squares(limit, F64(count - 1)) and not has_more_squares(limit, F64(count))
  expect ways_to_share(limit, 9) <= F64(count)
}

// These sizes are from listing every square in a C program.
test "a large catalog is never refused if it fits, and always is if it's well over" {
  (perimeter, size) = each((21, 6_868_924), (28, 73_735_966), (30, 131_438_384))
  expect not is_surely_too_large(perimeter, size)
  expect is_surely_too_large(perimeter, size * 9 / 10)
}

test "a catalog of the largest perimeter is refused, whatever the limit" {
  expect is_surely_too_large((1 << 32) - 1, each(0, 100_000_000, 1 << 56))
}
