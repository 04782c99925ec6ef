// Arithmetic between a long integer and a single word, in place.
//
// A long integer is a list of its digits in base 2^64, with the lowest first and no zero on top.

import big

// Multiplies the number by a word.
pub fn multiply(edit number: List<u64>, factor: u64) {
  require factor > 0

  var carry: u64 = 0
  for edit word in number {
    low = word *% factor +% carry
    carry = word.mul_high(factor) +% u64(low < carry)
    word = low
  }

  if carry != 0 { number.push(carry) }
}

pub fn remainder(number: [u64], divisor: u64) -> u64 {
  require divisor > 0

  var rest: u64 = 0
  for word in reverse number { rest = rest.div_wide(word, divisor).1 }
  rest
}

// Multiplies the number by up / down. Panics unless the result is whole.
pub fn scale(edit number: List<u64>, up: u64, down: u64) {
  number.push(0)
  scale_words(edit number, up, down, (_, _) => {})
  trim(edit number)
}

// Scales the term, and adds the result to the total, in one pass. The total may have zeros on top.
pub fn scale_and_add(edit term: List<u64>, up: u64, down: u64, edit total: List<u64>) {
  term.push(0)
  if total.size < term.size { total.grow_to(term.size, 0) }

  var carry: u64 = 0
  edit low_total = total[..term.size]
  scale_words(edit term, up, down, (at, word) => {
    partial = low_total[at] +% word
    sum = partial +% carry
    carry = u64(partial < word) +% u64(sum < partial)
    low_total[at] = sum
  })

  if carry != 0 { increment(edit total, term.size) }
  trim(edit term)
}

// Multiplies by up / down, and shows each word of the result to `visit`. The top word has to be 0,
// to make room for the product.
//
// An exact division can run upward from the lowest word, as the multiplication does, by multiplying
// by the inverse of the divisor's odd part. The divisor's twos are shifted out one word behind.
inline fn scale_words(edit words: [u64], up: u64, down: u64, visit: fn(Size, u64)) {
  require words.size > 0, down > 0

  shift = down.trailing_zeros()
  odd = down >> shift
  inverse = inverse_of(odd)

  var carry = words[0].mul_high(up), previous = words[0] *% up *% inverse
  var borrow = previous.mul_high(odd)
  if previous.trailing_zeros() < shift { panic("a division wasn't exact") }

  for at in 1..words.size {
    low = words[at] *% up +% carry
    carry = words[at].mul_high(up) +% u64(low < carry)
    quotient = (low -% borrow) *% inverse
    borrow = quotient.mul_high(odd) +% u64(low < borrow)

    // This shifts twice because one shift can't be by 64.
    word = (previous >> shift) | ((quotient <<% 1) <<% (63 - shift))
    words[at - 1] = word
    visit(at - 1, word)
    previous = quotient
  }

  if borrow != 0 { panic("a division wasn't exact") }
  words[words.size - 1] = previous >> shift
  visit(words.size - 1, previous >> shift)
}

// Returns the inverse modulo 2^64. The first guess has 5 right bits, and each round doubles them.
inline fn inverse_of(odd: u64) -> u64 {
  var inverse = (odd *% 3) ^ 2
  var error = 1 -% odd *% inverse
  for _ in 0..4 {
    inverse *%= 1 +% error
    error *%= error
  }

  inverse
}

// Adds 1 to the word at `start`, and carries.
fn increment(edit number: List<u64>, start: Size) {
  for edit word in number[start..] {
    word +%= 1
    if word != 0 { return }
  }

  number.push(1)
}

inline fn trim(edit number: List<u64>) {
  while number.last() == 0 { _ = number.pop() }
}

// Returns a - b. Either may have zeros on top.
pub fn difference(take a: List<u64>, take b: List<u64>) -> big.Integer {
  trim(edit a)
  trim(edit b)
  negative = is_less(a, b)
  if negative { swap(edit a, edit b) }

  b.grow_to(a.size, 0)
  var borrow: u64 = 0
  for at in 0..a.size {
    partial = a[at] -% b[at]
    next_borrow = u64(a[at] < b[at]) +% u64(partial < borrow)
    a[at] = partial -% borrow
    borrow = next_borrow
  }

  trim(edit a)
  big.Integer { negative, magnitude: big.Nat { limbs: a } }
}

fn is_less(a: [u64], b: [u64]) -> Bool {
  if a.size != b.size { return a.size < b.size }
  for at in reverse 0..a.size {
    if a[at] != b[at] { return a[at] < b[at] }
  }

  false
}

// A product of small numbers, which are packed several to a word.
pub data Factors { words: List<u64> = [] }

pub inline fn Factors.push(edit self, factor: u64) {
  if edit @words.last() is some(word) and word.checked_mul(factor) is some(packed) {
    word = packed
  } else {
    @words.push(factor)
  }
}

// Multiplies the factors out. None of them may be 0.
pub fn product(factors: [u64]) -> big.Nat {
  claim terminates

  // Halves of equal size let a long product use the library's faster multiplication.
  if factors.size > 64 {
    middle = factors.size / 2

    // allow(deep-input): each call halves the list.
    return product(factors[..middle]).mul(product(factors[middle..]))
  }

  var limbs: List<u64> = [1]
  for factor in factors { multiply(edit limbs, factor) }
  big.Nat { limbs }
}
