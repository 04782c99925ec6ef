test "a quotient by way of an inverse is exact, and so is its remainder" (x: u32, q: u32) {
  divisor = Int(q) + 1
  multiple = Int(x) / divisor * divisor
  for n in [Int(x), multiple, max(multiple - 1, 0)] {
    expect Whole.from_int(divisor).quotient_of(n).to_int() == n / divisor
    expect Whole.from_int(divisor).remainder_of(n).to_int() == n % divisor
  }
}

test "times_up_to stops a product at its limit" {
  limit = Whole.from_int(1 << 32)
  expect Whole.from_int(65_535).times_up_to(Whole.from_int(65_537), limit).to_int() == (1 << 32) - 1
  expect limit.times_up_to(limit, limit).to_int() == 1 << 32
}
