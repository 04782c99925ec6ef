// Lemmas about digits and products.

part of words

proof fn one_more_digit(digits: [u64], at: Int) {
  require 0 <= at < digits.size

  claim value(digits[..at + 1]) == value(digits[..at]) + place(at) * digits[at]
  claim place(at + 1) == base() * place(at)

  big.prefix_value_step(digits, at)
  big.limb_place_value(at)
}

proof fn lowest_digit(digits: [u64], at: Int) {
  require 0 <= at < digits.size

  claim value(digits[at..]) == digits[at] + base() * value(digits[at + 1..])

  big.value_split_at_limb(digits, at)
}

proof fn pushed(digits: [u64], top: u64) {
  claim value(digits + [top]) == value(digits) + place(digits.size) * top

  big.value_after_push(digits, top)
}

proof fn shorter_is_less(a: [u64], b: [u64]) {
  require a.size < b.size, is_trimmed(b)

  claim value(a) < value(b)

  big.value_upper_bound(a)
  big.value_split_at_limb(b, b.size - 1)
  big.place_value_of_sum(2 * a.size, 2 * (b.size - 1 - a.size))
  prove place(a.size) <= place(b.size - 1)
}

proof fn top_difference_decides(a: [u64], b: [u64], at: Int) {
  require 0 <= at < a.size, a.size == b.size, a[at + 1..] == b[at + 1..], a[at] < b[at]

  claim value(a) < value(b)

  big.value_split_at_limb(a, at)
  big.value_split_at_limb(b, at)
  mul_monotonic(value(a[at..]) + 1, value(b[at..]), place(at))
}

pub proof fn product_splits(factors: [u64], at: Int) {
  require 0 <= at <= factors.size
  decreases factors.size

  claim product_of(factors) == product_of(factors[..at]) * product_of(factors[at..])

  if at < factors.size {
    rest = factors[..factors.size - 1]
    product_splits(rest, at)
    prove rest[..at] == factors[..at]
    prove product_of(factors[at..]) == product_of(rest[at..]) * factors[factors.size - 1]
  }
}
