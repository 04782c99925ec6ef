// Arithmetic between a long integer and a single word, in place.
//
// A long integer is a list of its digits in base 2^64, with the lowest first and no zero on top.

part proofs/words

import big

spec fn base() -> Int { 1 << 64 }

// The number that these digits stand for.
pub spec fn value(digits: [u64]) -> Int { big.limbs_value(digits) }

pub spec fn is_trimmed(digits: [u64]) -> Bool { digits.size == 0 or digits[digits.size - 1] != 0 }

// What a digit is worth at this position.
spec fn place(at: Int) -> Int { big.place_value(2 * at) }

// Multiplies the number by a word.
pub fn multiply(edit number: List<u64>, factor: u64) {
  require factor > 0

  claim value(number) == value(old number) * factor

  spec before = number
  var carry: u64 = 0
  for at in 0..number.size {
    invariant value(number[..at]) + place(at) * carry == value(before[..at]) * factor

    (number[at], carry) = multiply_word(number[at], factor, carry)
    proof {
      one_more_digit(number, at)
      one_more_digit(before, at)
    }
  }

  proof pushed(number, carry)
  if carry != 0 { number.push(carry) }
}

// Returns the low and high words of word * factor + carry.
inline fn multiply_word(word: u64, factor: u64, carry: u64) -> (u64, u64) {
  claim result.0 + base() * result.1 == word * factor + carry

  low = word *% factor +% carry
  (low, word.mul_high(factor) +% u64(low < carry))
}

pub fn remainder(number: [u64], divisor: u64) -> u64 {
  require divisor > 0

  claim result == value(number) % divisor

  var rest: u64 = 0
  spec var quotient: Int = 0
  for word in reverse number {
    spec quotient = quotient * base() + rest.div_wide(word, divisor).0
    rest = rest.div_wide(word, divisor).1
  }

  rest
}

// A division left a remainder.
pub data Inexact {}

// Multiplies the number by up / down. If the result isn't whole, it fails and leaves rubbish.
pub fn scale(edit number: List<u64>, up: u64, down: u64) fails Inexact {
  require down > 0

  claim fails == (value(old number) * up % down != 0)
  claim if succeeds {
    value(number) * down == value(old number) * up and is_trimmed(number)
  }

  proof pushed(number, 0)
  number.push(0)
  spec before = number
  proof first_digit(before, up)
  var scaler = Scaler(number[0], up, down)
  for at in 1..number.size {
    // The result is one word behind, and the scaler holds what's missing from it.
    invariant scaler.has_scaled(before[..at], number[..at - 1])

    spec (done, earlier) = (number[..at - 1], scaler)
    number[at - 1] = scaler.next(number[at])
    proof { one_more_scaled(earlier, scaler, before, number, at) }
  }

  spec done = number[..number.size - 1]
  proof all_scaled(scaler, before, done)
  number[number.size - 1] = scaler.finish()
  trim(edit number)
}

// Scales the term, and adds the result to the total, in one pass. The total may have zeros on top.
pub fn scale_and_add(edit term: List<u64>, up: u64, down: u64, edit total: List<u64>)
    fails Inexact {
  require down > 0

  claim fails == (value(old term) * up % down != 0)
  claim if succeeds { value(term) * down == value(old term) * up }
  claim if succeeds { value(total) == value(old total) + value(term) }

  term.push(0)
  pad(edit total, term.size)
  spec (before, start) = (term, total)
  proof first_digit(before, up)
  var scaler = Scaler(term[0], up, down), carry: u64 = 0
  for at in 1..term.size {
    // The term is scaled as in `scale`, and each finished word is in the total.
    invariant scaler.has_scaled(before[..at], term[..at - 1])
    invariant value(total) + place(at - 1) * carry == value(start) + value(term[..at - 1])

    spec (done, earlier) = (term[..at - 1], scaler)
    word = scaler.next(term[at])
    term[at - 1] = word
    carry = add_at(edit total, at - 1, word, carry)
    proof {
      one_more_scaled(earlier, scaler, before, term, at)
      one_more_digit(term, at - 1)
    }
  }

  spec done = term[..term.size - 1]
  proof all_scaled(scaler, before, done)
  top = scaler.finish()
  term[term.size - 1] = top
  proof pushed(done, top)
  if add_at(edit total, term.size - 1, top, carry) != 0 { increment(edit total, term.size) }
  trim(edit term)
}

// Adds a word and a carry to one digit, and returns the carry for the next.
inline fn add_at(edit number: [u64], at: Size, word: u64, carry: u64) -> u64 {
  proved require at < number.size, carry <= 1

  claim result <= 1
  claim value(number) + place(at + 1) * result
    == value(old number) + place(at) * word + place(at) * carry

  spec before = number
  partial = number[at] +% word
  sum = partial +% carry
  next_carry = u64(partial < word) +% u64(sum < partial)
  number[at] = sum
  proof {
    big.value_after_store(before, at, sum)
    one_more_digit(before, at)
    prove sum + base() * next_carry == before[at] + word + carry
  }

  next_carry
}

// Multiplies a long integer by up / down as its words go by, from the lowest.
//
// An exact division can run upward, as the multiplication does, by multiplying by the inverse of
// the divisor's odd part. The divisor's twos are shifted out one word behind.
type Scaler {
  up: u64,
  odd: u64,
  inverse: u64,
  shift: Shift,
  carry: u64,
  borrow: u64,
  // The latest word of the quotient by `odd`.
  previous: u64,
}

type Shift = Int where 0 <= it < 64

spec fn Scaler.down(self) -> Int { @odd * (1 << @shift) }

// The part of the product that no word of the result accounts for yet.
spec fn Scaler.pending(self) -> Int {
  (@previous >> @shift) * @down() + base() * (@carry - @borrow)
}

spec fn Scaler.is_valid(self) -> Bool { @odd % 2 == 1 and @odd *% @inverse == 1 and @borrow < @odd }

// Says that the scaler has been given these words, and has returned those.
spec fn Scaler.has_scaled(self, given: [u64], returned: [u64]) -> Bool {
  @is_valid()
    and given.size == returned.size + 1
    and (given[returned.size] != 0 or @carry == 0)
    and value(returned) * @down() + place(returned.size) * @pending() == value(given) * @up
}

// Starts with the lowest word, which settles whether the divisor's twos divide the product.
inline fn Scaler.new(word: u64, up: u64, down: u64) -> Scaler fails Inexact {
  require down > 0

  claim if fails { not can_end_multiple(word * up, down) }
  claim if succeeds {
    result.is_valid() and result.up == up and result.down() == down
  }

  claim if succeeds {
    result.pending() == word * up and (word != 0 or result.carry == 0)
  }

  shift = down.trailing_zeros()
  odd = down >> shift
  proof odd_part(down)
  inverse = inverse_of(odd)
  (low, carry) = multiply_word(word, up, 0)
  (previous, borrow) = divide_word(low, 0, odd, inverse)
  proof low_bits(previous, shift)
  if previous.trailing_zeros() < shift {
    proof lacks_twos(word * up, previous, odd, shift, carry - borrow)
    fail Inexact {}
  }

  Scaler { up, odd, inverse, shift, carry, borrow, previous }
}

// Takes the next word, and returns the result's word below it.
inline fn Scaler.next(edit self, word: u64) -> u64 {
  proved require @is_valid()

  claim @is_valid() and @up == old @up and @down() == (old self).down()
  claim result * @down() + base() * @pending() == (old self).pending() + base() * word * @up
  claim word != 0 or @carry == 0

  (low, carry) = multiply_word(word, @up, @carry)
  (quotient, borrow) = divide_word(low, @borrow, @odd, @inverse)
  shifted = shift_word(@previous, quotient, @shift)
  (@carry, @borrow, @previous) = (carry, borrow, quotient)
  shifted
}

// Returns the result's top word. The last word given has to be 0, to make room for the product.
inline fn Scaler.finish(self) -> u64 fails Inexact {
  claim fails == (@borrow != 0)
  claim if succeeds { result == @previous >> @shift }

  if @borrow != 0 { fail Inexact {} }
  @previous >> @shift
}

// Returns the word that, times `odd`, ends in word - borrow, and what that borrows from the next.
inline fn divide_word(word: u64, borrow: u64, odd: u64, inverse: u64) -> (u64, u64) {
  proved require odd *% inverse == 1, borrow < odd

  claim result.0 * odd == word - borrow + base() * result.1
  claim result.1 < odd

  quotient = (word -% borrow) *% inverse
  proof inverse_cancels(word -% borrow, odd, inverse)
  prove quotient * odd <= (base() - 1) * odd
  (quotient, quotient.mul_high(odd) +% u64(word < borrow))
}

// Returns the low word of two that are shifted down together.
inline fn shift_word(low: u64, high: u64, shift: Shift) -> u64 {
  claim (result + base() * (high >> shift)) * (1 << shift)
    == (low >> shift) * (1 << shift) + base() * high

  // This shifts twice because one shift can't be by 64.
  (low >> shift) | ((high <<% 1) <<% (63 - shift))
}

// Returns the inverse modulo 2^64. The first guess has 5 right bits, and each round doubles them.
inline fn inverse_of(odd: u64) -> u64 {
  proved require odd % 2 == 1

  claim odd *% result == 1

  var inverse = (odd *% 3) ^ 2
  var error = 1 -% odd *% inverse
  proof first_guess(odd)
  for round in 0..4 {
    // The error's low zeros are the inverse's right bits.
    invariant odd *% inverse == 1 -% error and error % (1 << min(5 << round, 64)) == 0

    proof error_is_squared(odd, inverse, error)
    proof squaring_doubles_zeros(error, 5 << round)
    inverse *%= 1 +% error
    error *%= error
  }

  inverse
}

// Adds 1 to the word at `start`, and carries.
fn increment(edit number: List<u64>, start: Size) {
  require start <= number.size

  claim value(number) == value(old number) + place(start)

  for at in start..number.size {
    if add_at(edit number, at, 1, 0) == 0 { return }
  }

  proof pushed(number, 1)
  number.push(1)
}

// Puts zeros on top, if the number has fewer words than this.
inline fn pad(edit number: List<u64>, size: Size) {
  claim value(number) == value(old number) and number.size == max((old number).size, size)

  spec before = number
  if number.size < size { number.grow_to(size, 0) }
  proof {
    big.value_of_zeros(number[before.size..])
    big.value_of_concat(before, number[before.size..])
  }
}

inline fn trim(edit number: List<u64>) {
  claim value(number) == value(old number) and is_trimmed(number)

  while number.last() == 0 {
    proof one_more_digit(number, number.size - 1)
    _ = number.pop()
  }
}

// Returns a - b. Either may have zeros on top.
pub fn difference(take a: List<u64>, take b: List<u64>) -> big.Integer {
  claim result.value() == value(old a) - value(old b)

  trim(edit a)
  trim(edit b)
  negative = is_less(a, b)
  if negative { swap(edit a, edit b) }

  pad(edit b, a.size)
  spec larger = a
  var borrow: u64 = 0
  for at in 0..a.size {
    invariant value(a[..at]) - place(at) * borrow == value(larger[..at]) - value(b[..at])

    spec (done, borrowed) = (a[..at], borrow)
    partial = a[at] -% b[at]
    next_borrow = u64(a[at] < b[at]) +% u64(partial < borrow)
    a[at] = partial -% borrow
    borrow = next_borrow
    proof {
      prove a[..at] == done
      one_more_digit(a, at)
      one_more_digit(larger, at)
      one_more_digit(b, at)
      prove a[at] - base() * borrow == larger[at] - b[at] - borrowed
    }
  }

  proof big.value_upper_bound(a)
  trim(edit a)
  big.Integer { negative, magnitude: big.Nat { limbs: a } }
}

fn is_less(a: [u64], b: [u64]) -> Bool {
  proved require is_trimmed(a), is_trimmed(b)

  claim result == (value(a) < value(b))
  claim if result { a.size <= b.size } else { b.size <= a.size }

  proof {
    if a.size < b.size { shorter_is_less(a, b) }
    if b.size < a.size { shorter_is_less(b, a) }
  }

  if a.size != b.size { return a.size < b.size }
  for at in reverse 0..a.size {
    proof {
      if a[at] < b[at] { top_difference_decides(a, b, at) }
      if b[at] < a[at] { top_difference_decides(b, a, at) }
    }

    if a[at] != b[at] { return a[at] < b[at] }
  }

  false
}

pub spec fn product_of(factors: [u64]) -> Int {
  claim result >= 0

  if factors.size == 0 {
    1
  } else {
    product_of(factors[..factors.size - 1]) * factors[factors.size - 1]
  }
}

// A product of small numbers, which are packed several to a word.
pub data Factors { words: List<u64> = [] }

pub spec fn Factors.value(self) -> Int { product_of(@words) }

pub inline fn Factors.push(edit self, factor: u64) {
  claim @value() == (old self).value() * factor

  if edit @words.last() is some(word) and word.checked_mul(factor) is some(packed) {
    word = packed
  } else {
    @words.push(factor)
  }
}

// Multiplies the factors out. None of them may be 0.
pub fn product(factors: [u64]) -> big.Nat {
  claim terminates
  claim result.value() == product_of(factors)

  // Halves of equal size let a long product use the library's faster multiplication.
  if factors.size > 64 {
    middle = factors.size / 2

    proof product_splits(factors, middle)

    // allow(deep-input): each call halves the list.
    return product(factors[..middle]).mul(product(factors[middle..]))
  }

  var limbs: List<u64> = [1]
  for factor in factors { multiply(edit limbs, factor) }

  big.Nat { limbs }
}
