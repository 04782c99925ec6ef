// Lemmas about digits and products.

part of words

proof fn one_more_digit(digits: [u64], at: Int) {
  require 0 <= at < digits.size

  claim value(digits[..at + 1]) == value(digits[..at]) + place(at) * digits[at]
  claim place(at + 1) == base() * place(at)
}

proof fn lowest_digit(digits: [u64], at: Int) {
  require 0 <= at < digits.size

  claim value(digits[at..]) == digits[at] + base() * value(digits[at + 1..])
}

proof fn pushed(digits: [u64], top: u64) {
  claim value(digits + [top]) == value(digits) + place(digits.size) * top
}

proof fn shorter_is_less(a: [u64], b: [u64]) {
  require a.size < b.size, is_trimmed(b)

  claim value(a) < value(b)
}

proof fn top_difference_decides(a: [u64], b: [u64], at: Int) {
  require 0 <= at < a.size, a.size == b.size, a[at + 1..] == b[at + 1..], a[at] < b[at]

  claim value(a) < value(b)

  big.value_split_at_limb(a, at)
  big.value_split_at_limb(b, at)
}

pub proof fn product_splits(factors: [u64], at: Int) {
  require 0 <= at <= factors.size
  decreases factors.size

  claim product_of(factors) == product_of(factors[..at]) * product_of(factors[at..])

  if at < factors.size {
    rest = factors[..factors.size - 1]
    product_splits(rest, at)
  }
}

pub proof fn dividing_one_factor(factors: [u64], at: Int, quotient: u64, divisor: Int) {
  require 0 <= at < factors.size, factors[at] == quotient * divisor
  decreases factors.size

  claim product_of(factors.with_item_at(at, quotient)) * divisor == product_of(factors)

  (rest, changed) = (factors[..factors.size - 1], factors.with_item_at(at, quotient))
  if at < rest.size { dividing_one_factor(rest, at, quotient, divisor) }
}

// Says that some multiple of `down` is `low` plus whole words above the lowest.
spec fn can_end_multiple(low: Int, down: Int) -> Bool {
  down > 0 and any above: Unbounded {
    above.number >= 0 and (low + base() * above.number) % down == 0
  }
}

spec data Unbounded { number: Int }

proof fn first_digit(digits: [u64], up: u64) {
  require digits.size > 0

  claim value(digits[..1]) == digits[0] and value(digits[..0]) == 0 and place(0) == 1
  claim every down: u64 {
    if down > 0 and value(digits) * up % down == 0 { can_end_multiple(digits[0] * up, down) }
  }

  lowest_digit(digits, 0)
  above = Unbounded { number: value(digits[1..]) * up }
  prove value(digits) * up == digits[0] * up + base() * above.number
  prove every down: u64 {
    if down > 0 and value(digits) * up % down == 0 { can_end_multiple(digits[0] * up, down) }
  } by {
    ends_multiple(digits[0] * up, down, above)
  }
}

proof fn ends_multiple(low: Int, down: Int, above: Unbounded) {
  require down > 0, above.number >= 0, (low + base() * above.number) % down == 0

  claim can_end_multiple(low, down)
}

proof fn odd_part(down: u64) {
  require down > 0

  spec shift = down.trailing_zeros()

  claim shift < 64 and (down >> shift) % 2 == 1 and (down >> shift) * (1 << shift) == down
}

proof fn low_bits(word: u64, shift: Shift) {
  claim (word.trailing_zeros() >= shift) == (word % (1 << shift) == 0) by { cases shift }
  claim (word >> shift) * (1 << shift) + word % (1 << shift) == word
}

proof fn odd_factor_has_no_twos(n: Int, odd: Int, twos: Int) {
  require n >= 0, odd >= 0, odd % 2 == 1, twos >= 0, n * odd % (1 << twos) == 0
  decreases twos

  claim n % (1 << twos) == 0

  if twos > 0 { odd_factor_has_no_twos(n / 2, odd, twos - 1) }
}

proof fn lacks_twos(low: Int, quotient: u64, odd: u64, shift: Shift, high: Int) {
  require odd % 2 == 1,
    low >= 0,
    low == quotient * odd + base() * high,
    quotient % (1 << shift) != 0

  claim not can_end_multiple(low, odd * (1 << shift))

  twos = 1 << shift
  prove base() == twos * (1 << (64 - shift)) by { cases shift }
  prove every above: Unbounded {
    if above.number >= 0 { (low + base() * above.number) % (odd * twos) != 0 }
  } by {
    q = (low + base() * above.number) / (odd * twos)
    prove low + base() * above.number == q * odd * twos
    prove quotient * odd == twos * (q * odd - (1 << (64 - shift)) * (above.number + high))
    odd_factor_has_no_twos(quotient, odd, shift)
  }
}

proof fn one_more_scaled(earlier: Scaler, later: Scaler, given: [u64], returned: [u64], at: Int) {
  require 0 < at < given.size,
    at <= returned.size,
    earlier.has_scaled(given[..at], returned[..at - 1])
  require later.is_valid(), later.up == earlier.up, later.down() == earlier.down()
  require returned[at - 1] * later.down() + base() * later.pending()
    == earlier.pending() + base() * given[at] * later.up
  require given[at] != 0 or later.carry == 0

  claim later.has_scaled(given[..at + 1], returned[..at])

  one_more_digit(given, at)
  one_more_digit(returned, at - 1)
}

// A borrow that's left at the end is less than the odd part, so that can't divide it.
proof fn all_scaled(scaler: Scaler, given: [u64], returned: [u64]) {
  require scaler.has_scaled(given, returned), given[returned.size] == 0

  spec whole = value(returned + [scaler.previous >> scaler.shift])

  claim if scaler.borrow == 0 { whole * scaler.down() == value(given) * scaler.up }
  claim (scaler.borrow == 0) == (value(given) * scaler.up % scaler.down() == 0)

  pushed(returned, scaler.previous >> scaler.shift)
  one_more_digit(given, returned.size)
  prove whole * scaler.down() == value(given) * scaler.up + place(given.size) * scaler.borrow
  if value(given) * scaler.up % scaler.down() == 0 {
    q = value(given) * scaler.up / scaler.down()
    multiple = (whole - q) * (1 << scaler.shift)
    place_is_power_of_two(given.size)
    odd_factor_has_no_twos(multiple, scaler.odd, 64 * given.size)
    times = multiple / place(given.size)
    prove multiple == times * place(given.size)
    prove times * scaler.odd == scaler.borrow
  }
}

proof fn place_is_power_of_two(at: Int) {
  require at >= 0

  claim place(at) == 1 << (64 * at)

  if at > 0 {
    place_is_power_of_two(at - 1)
    shift_of_sum(64 * (at - 1), 64)
  }
}

proof fn inverse_cancels(word: u64, odd: u64, inverse: u64) {
  require odd *% inverse == 1

  claim (word *% inverse) *% odd == word
}

proof fn first_guess(odd: u64) {
  require odd % 2 == 1

  claim (1 -% odd *% ((odd *% 3) ^ 2)) % 32 == 0

  guess = (odd *% 3) ^ 2
  prove (odd % 32) * (guess % 32) % 32 == 1
}

proof fn error_is_squared(odd: u64, inverse: u64, error: u64) {
  require odd *% inverse == 1 -% error

  claim odd *% (inverse *% (1 +% error)) == 1 -% error *% error
}

proof fn squaring_doubles_zeros(error: u64, zeros: Int) {
  require zeros is 5 | 10 | 20 | 40, error % (1 << zeros) == 0

  claim (error *% error) % (1 << min(2 * zeros, 64)) == 0

  rest = error / (1 << zeros)
  prove error == rest * (1 << zeros)
}
