// The selection rules, in the order in which they're tried.
pub table Rule   | description: Str {
  negative_spin  | "a spin j is negative"
  projection     | "an m isn't one of -j, -j + 1, ..., j"
  projection_sum | "the projections don't add up"
  triangle       | "three coupled spins don't form a triangle with a whole perimeter"
  parity         | "a symmetry turns the symbol into minus itself"
}
