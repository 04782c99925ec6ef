// Factorials, for claims. The code never works one out.

pub spec fn factorial(n: Int) -> Int {
  claim result > 0

  if n <= 0 { 1 } else { n * factorial(n - 1) }
}

// The product of these numbers' factorials.
pub spec fn factorials(numbers: [Int]) -> Int {
  claim result > 0

  if numbers.size == 0 { 1 } else { factorial(numbers[0]) * factorials(numbers[1..]) }
}
