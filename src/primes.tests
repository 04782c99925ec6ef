fn up_to(limit: u32) -> List<u32> {
  end = Int(limit) + 1
  var all = copy small.below(min(end, segment_size))
  for start in segment_size..end by segment_size {
    all.extend(small.sieve(start, min(start + segment_size, end)))
  }

  all
}

fn has_no_divisor(n: Int) -> Bool {
  for divisor in 2..=n.isqrt() {
    if n % divisor == 0 { return false }
  }

  n >= 2
}

test "the primes up to a limit include the limit itself" {
  expect up_to(1).is_empty()
  expect up_to(13) == [2, 3, 5, 7, 11, 13]
  expect up_to(65_536).last() == 65_521
  expect up_to(65_537).last() == 65_537
}

expect up_to(1_000_000).size == 78_498

test "a sieve agrees with trial division, up to 2^32" {
  start = each(1 << 16, 65_521 * 65_521 - 101, (1 << 32) - 200)
  var expected = List<u32>()
  for n in start..start + 200 {
    if has_no_divisor(n) { expected.push(u32(n)) }
  }

  expect small.sieve(start, start + 200) == expected
}
