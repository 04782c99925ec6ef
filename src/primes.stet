// Lists the primes up to any limit below 2^32, a segment at a time.

part proofs/primes

pub const segment_size = 1 << 16

// These are enough to sieve every number below 2^32.
pub const small: SmallPrimes = sieve_first_segment()

pub type SmallPrimes { list: List<u32> }
  claim @list == between(0, segment_size)

pub spec fn is_prime(n: Int) -> Bool {
  opaque

  n >= 2 and every divisor in 2..n { n % divisor != 0 }
}

// The primes in start..end, in order.
pub spec fn between(start: Int, end: Int) -> [Int] {
  decreases end - start

  if end <= start { return [] }
  if is_prime(end - 1) { between(start, end - 1) + [end - 1] } else { between(start, end - 1) }
}

// Returns the primes below `end`.
pub fn SmallPrimes.below(self, end: Size) -> [u32] {
  require end <= segment_size

  claim result == between(0, end)

  proof {
    joins(0, end, segment_size)
    are_in_order(0, end)
    are_in_order(end, segment_size)
  }

  count = @list.partition_point(prime => prime < end)
  @list[..count]
}

fn sieve_first_segment() -> SmallPrimes {
  var primes = List<u32>(), is_composite = List.filled(segment_size, false)
  for n in 2..segment_size {
    invariant every m in 2..segment_size {
      if is_composite[m] { not is_prime(m) }
    }

    invariant every m in 2..segment_size {
      if not is_prime(m) and least_factor(m) < n { is_composite[m] }
    }

    prove every m in 2..segment_size {
      if least_factor(m) == n { is_prime(n) }
    } by {
      least_factor_is_prime(m)
    }

    if is_composite[n] { continue }
    primes.push(u32(n))
    cross_out(edit is_composite, n * n, n)
    prove every m in 2..segment_size {
      if is_in_progression(m, n * n, n) { not is_prime(m) }
    } by {
      multiples_from_square(m, n)
    }

    prove every m in 2..segment_size {
      if not is_prime(m) and least_factor(m) == n { is_in_progression(m, n * n, n) }
    } by {
      multiples_from_square(m, n)
    }
  }

  SmallPrimes { list: primes }
}

// Returns the primes in start..end. Only odd numbers are marked: place i stands for start + 2i + 1.
pub fn SmallPrimes.sieve(self, start: Int, end: Int) -> List<u32> {
  require segment_size <= start <= end <= 1 << 32, start % 2 == 0

  claim result == between(start, end)

  var is_composite = List.filled((end - start) / 2, false)
  proof odd_small_primes(@list)
  spec var tried: Int = 1
  for i in 1..@list.size {
    invariant every at in 0..is_composite.size {
      is_composite[at] == has_factor_in(start + 2 * at + 1, @list, i)
    }

    prime = Int(@list[i])
    if prime * prime >= end { break }
    cross_out_odd_multiples(edit is_composite, start, prime)
    spec tried += 1
  }

  prove every at in 0..is_composite.size { is_composite[at] != is_prime(start + 2 * at + 1) } by {
    trial_division(start + 2 * at + 1, @list, tried, end)
  }

  unmarked(is_composite, start, end)
}

inline fn cross_out_odd_multiples(edit marks: [Bool], start: Size, prime: Size) {
  proved require start % 2 == 0, prime % 2 == 1

  claim every at in 0..marks.size {
    marks[at] == ((old marks)[at] or (start + 2 * at + 1) % prime == 0)
  }

  times = start.ceil_div(prime) | 1
  first = (times * prime - start) / 2
  cross_out(edit marks, first, prime)
  prove every at in 0..marks.size {
    is_in_progression(at, first, prime) == ((start + 2 * at + 1) % prime == 0)
  } by {
    odd_multiples(start, prime, times, at)
  }
}

// Returns the odd numbers in start..end that aren't marked.
fn unmarked(marks: [Bool], start: Size, end: Size) -> List<u32> {
  // With no guard left in the loop, it's vectorized.
  require start + 2 * marks.size <= 1 << 32

  proved require 4 <= start <= end, start % 2 == 0, marks.size == (end - start) / 2
  proved require every at in 0..marks.size { marks[at] != is_prime(start + 2 * at + 1) }

  claim result == between(start, end)

  var primes = List<u32>()
  for at, is_marked in marks {
    invariant primes == between(start, start + 2 * at)

    // An even number adds nothing to the list.
    proof {
      has_a_factor(start + 2 * at, 2)
      prove between(start, start + 2 * at + 1) == primes
    }

    if not is_marked { primes.push(u32(start + 2 * at + 1)) }
  }

  // Nor does the last number, if it's even.
  proof if end % 2 == 1 { has_a_factor(end - 1, 2) }
  primes
}

// Marks the places first, first + step, and so on.
inline fn cross_out(edit marks: [Bool], first: Size, step: Size) {
  require step > 0

  claim every i in 0..marks.size {
    marks[i] == ((old marks)[i] or is_in_progression(i, first, step))
  }

  var at = first
  while at < marks.size {
    invariant is_in_progression(at, first, step)

    marks[at] = true
    at += step
  }
}
