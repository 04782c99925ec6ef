// The greatest common divisor of long numbers, in time that grows little faster than their length.
// That of `Nat.gcd` grows as the square.
//
// The steps of Euclid's algorithm that take k bits off two numbers depend on just their top 2k
// bits. So they're found from those, in the same way, and applied to the whole numbers all at once.
// Such steps can be undone, so even ones that were guessed wrongly keep the common divisors.

import big { Integer, Nat }
import ./long { divide, is_one }

// `Nat.gcd` is quicker for numbers up to this long.
const default_short_bits = 200_000

// Steps that take off fewer bits than this are quicker one at a time.
const min_jump_bits = 32

// The number x * a + y * b, where a and b are the two that `halve` started with.
data Remainder { size: Nat, x: Integer, y: Integer }

// Returns a and b without their greatest common divisor, and then that divisor. They can't both
// be 0. Nothing is proved of a gcd, so this checks that it divides.
pub fn cancel(a: Nat, b: Nat) -> (Nat, Nat, Nat) {
  claim result.0.value() * result.2.value() == a.value()
  claim result.1.value() * result.2.value() == b.value()
  claim result.2.value() > 0

  if a.to_u64() is some(x) and b.to_u64() is some(y) {
    common = x.gcd(y)
    if common == 1 { return (copy a, copy b, Nat.from_u64(1)) }
    if x % common != 0 or y % common != 0 { panic("a common factor divides both sides") }
    return (Nat.from_u64(x / common), Nat.from_u64(y / common), Nat.from_u64(common))
  }

  common = of(a, b)
  if is_one(common) { return (copy a, copy b, common) }
  (left, right) = (divide(a, common), divide(b, common))
  if not (left.remainder.is_zero() and right.remainder.is_zero()) {
    panic("a common factor divides both sides")
  }

  (take left.quotient, take right.quotient, common)
}

// Returns what `a.gcd(b)` would.
pub fn of(a: Nat, b: Nat, short_bits: Size = default_short_bits) -> Nat {
  if min(a.bit_length(), b.bit_length()) <= short_bits { return a.gcd(b) }

  var larger = copy a, smaller = copy b
  if larger.compare(smaller) < 0 { swap(edit larger, edit smaller) }
  while smaller.bit_length() > short_bits {
    (first, second) = halve(smaller, divide(larger, smaller).remainder)
    (larger, smaller) = (first.size, second.size)
  }

  larger.gcd(smaller)
}

// Runs Euclid's algorithm on a >= b, until the smaller number is half as long as a.
fn halve(take a: Nat, take b: Nat) -> (Remainder, Remainder) {
  goal = a.bit_length() / 2
  (zero, one) = (Integer.from_int(0), Integer.from_int(1))
  var larger = Remainder { size: a, x: one, y: zero }
  var smaller = Remainder { size: b, x: zero, y: one }
  while smaller.size.bit_length() > goal {
    (larger, smaller) = (smaller, larger.modulo(smaller))

    jump = min(larger.size.bit_length() - goal, goal / 2)
    if jump < min_jump_bits or smaller.size.bit_length() <= goal { continue }
    skipped = larger.size.bit_length() - 2 * jump

    // allow(may-not-terminate): each call halves the numbers' length.
    (first, second) = halve(larger.size.shr(skipped), smaller.size.shr(skipped))
    var high = first.applied_to(larger, smaller), low = second.applied_to(larger, smaller)
    if high.size.compare(low.size) < 0 { swap(edit high, edit low) }

    // A guess that gains nothing is dropped, so the loop always ends.
    if low.size.compare(smaller.size) < 0 { (larger, smaller) = (high, low) }
  }

  (larger, smaller)
}

fn Remainder.modulo(self, divisor: Remainder) -> Remainder {
  division = divide(@size, divisor.size)
  quotient = division.quotient.to_integer()
  Remainder {
    size: division.remainder,
    x: @x.sub(quotient.mul(divisor.x)),
    y: @y.sub(quotient.mul(divisor.y)),
  }
}

// Returns x * a + y * b for another a and b, or minus that if it's negative.
fn Remainder.applied_to(self, a: Remainder, b: Remainder) -> Remainder {
  size = @x.mul(a.size.to_integer()).add(@y.mul(b.size.to_integer()))
  (x, y) = (@x.mul(a.x).add(@y.mul(b.x)), @x.mul(a.y).add(@y.mul(b.y)))
  if size.negative {
    Remainder { size: size.magnitude, x: x.neg(), y: y.neg() }
  } else {
    Remainder { size: size.magnitude, x, y }
  }
}
