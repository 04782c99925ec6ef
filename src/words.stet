// Arithmetic between a long integer and a single word, in place.
//
// A long integer is a list of its digits in base 2^64, with the lowest first and no zero on top.

part proofs/words

import big

spec fn base() -> Int { 1 << 64 }

// The number that these digits stand for.
pub spec fn value(digits: [u64]) -> Int { big.limbs_value(digits) }

pub spec fn is_trimmed(digits: [u64]) -> Bool { digits.size == 0 or digits[digits.size - 1] != 0 }

// What a digit is worth at this position.
spec fn place(at: Int) -> Int { big.place_value(2 * at) }

// Multiplies the number by a word.
pub fn multiply(edit number: List<u64>, factor: u64) {
  require factor > 0

  claim value(number) == value(old number) * factor

  spec before = number
  var carry: u64 = 0
  for at in 0..number.size {
    invariant number.size == before.size and number[at..] == before[at..]
    invariant value(number[..at]) + place(at) * carry == value(before[..at]) * factor

    spec (done, carried) = (number[..at], carry)
    (number[at], carry) = multiply_word(number[at], factor, carry)
    proof {
      prove number[..at] == done
      one_more_digit(number, at)
      one_more_digit(before, at)
      prove place(at) * (number[at] + base() * carry) == place(at) * (before[at] * factor + carried)
    }
  }

  proof pushed(number, carry)
  if carry != 0 { number.push(carry) }
}

// Returns the low and high words of word * factor + carry.
inline fn multiply_word(word: u64, factor: u64, carry: u64) -> (u64, u64) {
  claim result.0 + base() * result.1 == word * factor + carry

  low = word *% factor +% carry
  (low, word.mul_high(factor) +% u64(low < carry))
}

pub fn remainder(number: [u64], divisor: u64) -> u64 {
  require divisor > 0

  claim result == value(number) % divisor

  var rest: u64 = 0
  spec var quotient: Int = 0
  for at, word in reverse number {
    invariant rest < divisor and quotient >= 0 and value(number[at..]) == quotient * divisor + rest

    proof lowest_digit(number, at)
    spec quotient = quotient * base() + rest.div_wide(word, divisor).0
    rest = rest.div_wide(word, divisor).1
  }

  rest
}

// Multiplies the number by up / down. Panics unless the result is whole.
pub fn scale(edit number: List<u64>, up: u64, down: u64) {
  number.push(0)
  scale_words(edit number, up, down, (_, _) => {})
  trim(edit number)
}

// Scales the term, and adds the result to the total, in one pass. The total may have zeros on top.
pub fn scale_and_add(edit term: List<u64>, up: u64, down: u64, edit total: List<u64>) {
  term.push(0)
  pad(edit total, term.size)

  var carry: u64 = 0
  edit low_total = total[..term.size]
  scale_words(edit term, up, down, (at, word) => {
    partial = low_total[at] +% word
    sum = partial +% carry
    carry = u64(partial < word) +% u64(sum < partial)
    low_total[at] = sum
  })

  if carry != 0 { increment(edit total, term.size) }
  trim(edit term)
}

// Multiplies by up / down, and shows each word of the result to `visit`. The top word has to be 0,
// to make room for the product.
//
// An exact division can run upward from the lowest word, as the multiplication does, by multiplying
// by the inverse of the divisor's odd part. The divisor's twos are shifted out one word behind.
inline fn scale_words(edit words: [u64], up: u64, down: u64, visit: fn(Size, u64)) {
  require words.size > 0, down > 0

  shift = down.trailing_zeros()
  odd = down >> shift
  inverse = inverse_of(odd)

  var carry = words[0].mul_high(up), previous = words[0] *% up *% inverse
  var borrow = previous.mul_high(odd)
  if previous.trailing_zeros() < shift { panic("a division wasn't exact") }

  for at in 1..words.size {
    low = words[at] *% up +% carry
    carry = words[at].mul_high(up) +% u64(low < carry)
    quotient = (low -% borrow) *% inverse
    borrow = quotient.mul_high(odd) +% u64(low < borrow)

    // This shifts twice because one shift can't be by 64.
    word = (previous >> shift) | ((quotient <<% 1) <<% (63 - shift))
    words[at - 1] = word
    visit(at - 1, word)
    previous = quotient
  }

  if borrow != 0 { panic("a division wasn't exact") }
  words[words.size - 1] = previous >> shift
  visit(words.size - 1, previous >> shift)
}

// Returns the inverse modulo 2^64. The first guess has 5 right bits, and each round doubles them.
inline fn inverse_of(odd: u64) -> u64 {
  var inverse = (odd *% 3) ^ 2
  var error = 1 -% odd *% inverse
  for _ in 0..4 {
    inverse *%= 1 +% error
    error *%= error
  }

  inverse
}

// Adds 1 to the word at `start`, and carries.
fn increment(edit number: List<u64>, start: Size) {
  for edit word in number[start..] {
    word +%= 1
    if word != 0 { return }
  }

  number.push(1)
}

// Puts zeros on top, if the number has fewer words than this.
inline fn pad(edit number: List<u64>, size: Size) {
  claim value(number) == value(old number) and number.size == max((old number).size, size)

  spec before = number
  if number.size < size { number.grow_to(size, 0) }
  proof {
    prove number == before + number[before.size..]
    big.value_of_zeros(number[before.size..])
    big.value_of_concat(before, number[before.size..])
  }
}

inline fn trim(edit number: List<u64>) {
  claim value(number) == value(old number) and is_trimmed(number)

  while number.last() == 0 {
    invariant value(number) == value(old number)

    proof one_more_digit(number, number.size - 1)
    _ = number.pop()
  }
}

// Returns a - b. Either may have zeros on top.
pub fn difference(take a: List<u64>, take b: List<u64>) -> big.Integer {
  claim result.value() == value(old a) - value(old b)

  trim(edit a)
  trim(edit b)
  negative = is_less(a, b)
  if negative { swap(edit a, edit b) }

  pad(edit b, a.size)
  spec larger = a
  var borrow: u64 = 0
  for at in 0..a.size {
    invariant a.size == larger.size and a[at..] == larger[at..] and borrow <= 1
    invariant value(a[..at]) - place(at) * borrow == value(larger[..at]) - value(b[..at])

    spec (done, borrowed) = (a[..at], borrow)
    partial = a[at] -% b[at]
    next_borrow = u64(a[at] < b[at]) +% u64(partial < borrow)
    a[at] = partial -% borrow
    borrow = next_borrow
    proof {
      prove a[..at] == done
      one_more_digit(a, at)
      one_more_digit(larger, at)
      one_more_digit(b, at)
      prove a[at] - base() * borrow == larger[at] - b[at] - borrowed
      prove place(at) * (a[at] - base() * borrow) == place(at) * (larger[at] - b[at] - borrowed)
    }
  }

  proof big.value_upper_bound(a)
  prove borrow == 0
  trim(edit a)
  big.Integer { negative, magnitude: big.Nat { limbs: a } }
}

fn is_less(a: [u64], b: [u64]) -> Bool {
  proved require is_trimmed(a), is_trimmed(b)

  claim result == (value(a) < value(b))
  claim if result { a.size <= b.size } else { b.size <= a.size }

  proof {
    if a.size < b.size { shorter_is_less(a, b) }
    if b.size < a.size { shorter_is_less(b, a) }
  }

  if a.size != b.size { return a.size < b.size }
  for at in reverse 0..a.size {
    invariant a[at..] == b[at..]

    proof {
      if a[at] < b[at] { top_difference_decides(a, b, at) }
      if b[at] < a[at] { top_difference_decides(b, a, at) }
    }

    if a[at] != b[at] { return a[at] < b[at] }
  }

  false
}

pub spec fn product_of(factors: [u64]) -> Int {
  claim result >= 0

  if factors.size == 0 {
    1
  } else {
    product_of(factors[..factors.size - 1]) * factors[factors.size - 1]
  }
}

// A product of small numbers, which are packed several to a word.
pub data Factors { words: List<u64> = [] }

pub inline fn Factors.push(edit self, factor: u64) {
  claim product_of(@words) == product_of(old @words) * factor

  if edit @words.last() is some(word) and word.checked_mul(factor) is some(packed) {
    word = packed
  } else {
    @words.push(factor)
  }
}

// Multiplies the factors out. None of them may be 0.
pub fn product(factors: [u64]) -> big.Nat {
  claim terminates
  claim result.value() == product_of(factors)

  // Halves of equal size let a long product use the library's faster multiplication.
  if factors.size > 64 {
    middle = factors.size / 2

    proof product_splits(factors, middle)

    // allow(deep-input): each call halves the list.
    return product(factors[..middle]).mul(product(factors[middle..]))
  }

  var limbs: List<u64> = [1]
  for at, factor in factors {
    invariant value(limbs) == product_of(factors[..at])

    multiply(edit limbs, factor)
  }

  big.Nat { limbs }
}
