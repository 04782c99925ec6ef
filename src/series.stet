// Racah's formula for a shape, and its sum in long integers.

import big
import ./shape { Count, Shape }
import ./words

// With n for `steps`, r for `rising` and f for `falling`, the value is the square root of the
// factorials of `root_over` divided by those of `root_under`, times the sum over k in 0..=n of
//
//                               (top + k)!
//     (-1)^k  -----------------------------------------------------------------------
//             k! (r0 + k)! (r1 + k)! (r2 + k)! (n - k)! (f0 + n - k)! (f1 + n - k)!
//
// That's the formula for a 6j symbol. For a 3j symbol, top and r0 are both 0, so that their
// factorials cancel, and the lists under the root are padded with zeros.
pub data Series {
  steps: Count,
  top: Count,
  rising: [Count; 3],
  falling: [Count; 2],
  root_over: [Count; 14],
  root_under: [Count; 6],
}

// Returns the series for the shape's value, times the square root of each weight. A weight is 2j +
// 1 for one of the symbol's spins, or else 1.
pub fn Series.of(shape: Shape, weights: [Count; 2] = [1, 1]) -> Series {
  (n, p, q) = (shape.steps, shape.lower, shape.upper)
  is_six_j = shape.kind == :six_j

  // Under the root is each upper bound minus each lower bound, over each triad's perimeter plus 1.
  var root_over: [Count; 14] = [0; 14], root_under: [Count; 6] = [0; 6]
  for i, gap in [0, p[0], p[1], p[2]] {
    if is_six_j or i > 0 {
      root_over[3 * i] = n + gap
      root_over[3 * i + 1] = n + gap + q[0]
      root_over[3 * i + 2] = n + gap + q[1]
    }

    if is_six_j or i == 0 { root_under[i] = shape.perimeter() + 1 - gap }
  }

  // A weight w is w! / (w - 1)!.
  for i, weight in weights {
    root_over[12 + i] = weight
    root_under[4 + i] = weight - 1
  }

  top = if is_six_j { shape.perimeter() + 1 } else { 0 }
  Series { steps: n, top, rising: p, falling: q, root_over, root_under }
}

// Returns the largest number whose factorial is in the formula.
pub fn Series.largest(self) -> Count { max(@root_under[0], @top + @steps) }

// Returns the sum, scaled so that its first term is `first_term`. That has to make every term
// whole.
pub fn Series.sum(self, take first_term: big.Nat) -> big.Integer fails words.Inexact {
  var term = take first_term.limbs

  // The even and odd terms are totaled apart, so that the loop only ever adds.
  var even = copy term, odd = List<u64>()
  for k in 0..@steps {
    (up, down) = @ratio(k)
    edit total = if k % 2 == 0 { odd } else { even }
    if up.0.checked_mul(up.1) is some(whole_up) and down.0.checked_mul(down.1) is some(whole_down) {
      words.scale_and_add(edit term, whole_up, whole_down, edit total)
    } else {
      words.multiply(edit term, up.0)
      words.scale(edit term, up.1, down.0)
      words.scale_and_add(edit term, 1, down.1, edit total)
    }
  }

  words.difference(even, odd)
}

// Returns the size of term k + 1 over that of term k, with each side as a product of two words.
inline fn Series.ratio(self, k: Count) -> ((u64, u64), (u64, u64)) {
  (next, left) = (k + 1, @steps - k)

  // Leaving out the two factors that cancel keeps a 3j symbol's ratio to one word for longer.
  (over, under) = if @top == 0 { (1, 1) } else { (@top + next, @rising[0] + next) }
  up = (u64(over) * u64(left), u64(@falling[0] + left) * u64(@falling[1] + left))
  down = (u64(under) * u64(next), u64(@rising[1] + next) * u64(@rising[2] + next))
  (up, down)
}
