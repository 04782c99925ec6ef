// Lemmas that moving the bounds of a 3j symbol's sum keeps its shape.

part of proved

// The bounds of the sum in Racah's formula for a 3j symbol.
fn lower_bounds(j: [Spin; 3], m: [Spin; 3]) -> [Int; 3] {
  [0, (j[1].twice - j[2].twice - m[0].twice) / 2, (j[0].twice - j[2].twice + m[1].twice) / 2]
}

fn upper_bounds(j: [Spin; 3], m: [Spin; 3]) -> [Int; 3] {
  [
    (j[0].twice + j[1].twice - j[2].twice) / 2,
    (j[0].twice - m[0].twice) / 2,
    (j[1].twice + m[1].twice) / 2,
  ]
}

// Says that two sums have the same shape, and opposite signs just if `shift` is odd.
spec fn have_one_shape(a: [Int; 3], b: [Int; 3], c: [Int; 3], d: [Int; 3], shift: Int) -> Bool {
  match (of_three_j(a, b), of_three_j(c, d)) {
    (some(x), some(y)) => x.0 == y.0 and (x.1 != y.1) == (shift % 2 != 0)
    (none, none) => true
    else => false
  }
}

spec fn are_bounds(a: [Int; 3], b: [Int; 3]) -> Bool {
  every i in 0..3 {
    every k in 0..3 {
      -(1 << 33) < a[i] <= b[k] < 1 << 33 and b[k] - a[i] < 1 << 32
    }
  }
}

proof fn shifting_keeps_the_shape(a: [Int; 3], b: [Int; 3], c: [Int; 3], d: [Int; 3], shift: Int) {
  require are_bounds(a, b), are_bounds(c, d)
  require c[0] == a[2] + shift, c[1] == a[0] + shift, c[2] == a[1] + shift
  require d[0] == b[2] + shift, d[1] == b[0] + shift, d[2] == b[1] + shift

  claim have_one_shape(a, b, c, d, shift)
}

proof fn swapping_keeps_the_shape(a: [Int; 3], b: [Int; 3], c: [Int; 3], d: [Int; 3], shift: Int) {
  require are_bounds(a, b), are_bounds(c, d)
  require c[0] == a[1] + shift, c[1] == a[0] + shift, c[2] == a[2] + shift
  require d[0] == b[0] + shift, d[1] == b[1] + shift, d[2] == b[2] + shift

  claim have_one_shape(a, b, c, d, shift)
}

proof fn reversing_keeps_the_shape(a: [Int; 3], b: [Int; 3], c: [Int; 3], d: [Int; 3], shift: Int) {
  require are_bounds(a, b), are_bounds(c, d)
  require c[0] == shift - b[0], d[0] == shift - a[0]
  require (c[1] == shift - b[1]
      and c[2] == shift - b[2]
      and d[1] == shift - a[1]
      and d[2] == shift - a[2])
    or (c[1] == shift - b[2]
      and c[2] == shift - b[1]
      and d[1] == shift - a[2]
      and d[2] == shift - a[1])

  claim have_one_shape(a, b, c, d, shift)
}

proof fn one_shape_gives_one_symbol(
  j: [Spin; 3],
  m: [Spin; 3],
  k: [Spin; 3],
  n: [Spin; 3],
  shift: Int,
  is_opposite: Bool,
) {
  require can_couple(j, m), can_couple(k, n)
  require have_one_shape(
    lower_bounds(j, m),
    upper_bounds(j, m),
    lower_bounds(k, n),
    upper_bounds(k, n),
    shift,
  )
  require is_opposite == ((shift % 2 != 0) != ((phase(j, m) % 2 != 0) != (phase(k, n) % 2 != 0)))

  claim three_j(k, n) == if is_opposite { three_j(j, m).negated() } else { three_j(j, m) }
}
