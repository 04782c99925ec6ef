// Lists the primes up to any limit below 2^32, in a fixed amount of memory.

const segment_size = 1 << 16

// These are enough to sieve every number below 2^32.
const small_primes: List<u32> = sieve_first_segment()

// Shows `visit` every prime up to the limit, in order, a batch at a time.
pub fn each_batch(limit: u32, visit: fn([u32])) {
  visit(small_primes[..small_primes.partition_point(prime => prime <= limit)])
  for start in segment_size..=Int(limit) by segment_size {
    visit(sieve(start, min(start + segment_size, Int(limit) + 1)))
  }
}

fn sieve_first_segment() -> List<u32> {
  var primes = List<u32>(), is_composite = List.filled(segment_size, false)
  for n in 2..segment_size {
    if is_composite[n] { continue }
    primes.push(u32(n))
    var multiple = n * n
    while multiple < segment_size {
      is_composite[multiple] = true
      multiple += n
    }
  }

  primes
}

// Returns the primes in start..end. Only odd numbers are marked: place i stands for start + 2i + 1.
fn sieve(start: Int, end: Int) -> List<u32> {
  require segment_size <= start <= end <= 1 << 32, start % 2 == 0

  var is_composite = List.filled((end - start) / 2, false)
  for small_prime in small_primes[1..] {
    prime = Int(small_prime)
    if prime * prime >= end { break }
    first_odd_multiple = (start.ceil_div(prime) | 1) * prime
    var at = (first_odd_multiple - start) / 2
    while at < is_composite.size {
      is_composite[at] = true
      at += prime
    }
  }

  var primes = List<u32>()
  for at, is_marked in is_composite {
    if not is_marked { primes.push(u32(start + 2 * at + 1)) }
  }

  primes
}
