// Racah's formula for a shape, and its sum in long integers.

part proofs/series

import big
import ./shape { Count, Shape }
import ./factorial { are_below, factorial, factorials }
import ./racah { factorials_of }
import ./rational { Rational }
import ./words

// With n for `steps`, r for `rising` and f for `falling`, the value is the square root of the
// factorials of `root_over` divided by those of `root_under`, times the sum over k in 0..=n of
//
//                               (top + k)!
//     (-1)^k  -----------------------------------------------------------------------
//             k! (r0 + k)! (r1 + k)! (r2 + k)! (n - k)! (f0 + n - k)! (f1 + n - k)!
//
// That's the formula for a 6j symbol. For a 3j symbol, top and r0 are both 0, so that their
// factorials cancel, and the lists under the root are padded with zeros.
pub data Series {
  steps: Count,
  top: Count,
  rising: [Count; 3],
  falling: [Count; 2],
  root_over: [Count; 14],
  root_under: [Count; 6],
} where (top > 0 or rising[0] == 0) and top + steps < 1 << 32

// The numbers whose factorials are below the line in term k.
pub spec fn Series.below(self, k: Int) -> [Int] {
  left = @steps - k
  [k, @rising[0] + k, @rising[1] + k, @rising[2] + k, left, @falling[0] + left, @falling[1] + left]
}

// The size of term k is `over(k) / under(k)`.
pub spec fn Series.over(self, k: Int) -> Int {
  opaque

  claim result > 0

  factorial(@top + k)
}

pub spec fn Series.under(self, k: Int) -> Int {
  opaque

  claim result > 0

  factorials(@below(k))
}

pub spec fn Series.size(self, k: Int) -> Rational { Rational { over: @over(k), under: @under(k) } }

// The sum of the first `count` terms.
pub spec fn Series.partial_sum(self, count: Int) -> Rational {
  if count <= 0 { return Rational { over: 0 } }
  @partial_sum(count - 1).plus(@size(count - 1).negated_if(count % 2 == 0))
}

pub spec fn Series.under_root(self) -> Rational {
  Rational { over: factorials(@root_over), under: factorials(@root_under) }
}

// The square of the series' value, with that value's sign.
pub spec fn Series.signed_square(self) -> Rational {
  opaque

  @partial_sum(@steps + 1).signed_square().times(@under_root())
}

// Says that term k has this size, if the terms are scaled so that the first is `first`.
pub spec fn Series.has_term(self, first: Int, k: Int, size: Int) -> Bool {
  size * @over(0) * @under(k) == first * @under(0) * @over(k)
}

// That size, rounded down.
pub spec fn Series.term(self, first: Int, k: Int) -> Int {
  opaque

  first * @under(0) * @over(k) / (@over(0) * @under(k))
}

pub spec fn Series.has_whole_terms(self, first: Int) -> Bool {
  every k in 0..@steps + 1 { @has_term(first, k, @term(first, k)) }
}

// The sum of the first `count` scaled terms, with their signs.
pub spec fn Series.total(self, first: Int, count: Int) -> Int {
  if count <= 0 { return 0 }
  last = @term(first, count - 1)
  @total(first, count - 1) + if count % 2 == 1 { last } else { -last }
}

// Returns the series for the shape's value, times the square root of each weight. A weight is 2j +
// 1 for one of the symbol's spins, or else 1.
pub fn Series.of(shape: Shape, weights: [Count; 2] = [1, 1]) -> Series {
  claim if max(weights[0], weights[1]) <= shape.perimeter() + 1 { result.is_bounded() }
  claim result.signed_square().equals(shape.signed_square(weights))

  (n, p, q) = (shape.steps, shape.lower, shape.upper)
  is_six_j = shape.formula == :six_j

  // Under the root is each upper bound minus each lower bound, over each triad's perimeter plus 1.
  var root_over: [Count; 14] = [0; 14], root_under: [Count; 6] = [0; 6]
  for i, gap in [0, p[0], p[1], p[2]] {
    if is_six_j or i > 0 {
      root_over[3 * i] = n + gap
      root_over[3 * i + 1] = n + gap + q[0]
      root_over[3 * i + 2] = n + gap + q[1]
    }

    if is_six_j or i == 0 { root_under[i] = shape.perimeter() + 1 - gap }
  }

  // A weight w is w! / (w - 1)!.
  for i, weight in weights {
    root_over[12 + i] = weight
    root_under[4 + i] = weight - 1
  }

  top = if is_six_j { shape.perimeter() + 1 } else { 0 }
  series = Series { steps: n, top, rising: p, falling: q, root_over, root_under }
  proof follows_the_formula(series, shape, weights)
  series
}

// Returns the largest number whose factorial is in the formula.
pub fn Series.largest(self) -> Count { max(@root_under[0], @top + @steps) }

// Says that `largest` is right.
pub spec fn Series.is_bounded(self) -> Bool {
  end = max(@root_under[0], @top + @steps) + 1
  gaps = [@rising[0], @rising[1], @rising[2], @falling[0], @falling[1]]
  are_below(@root_over, end)
    and are_below(@root_under, end)
    and every gap in gaps { @steps + gap < end }
}

// Returns the sum, scaled so that its first term is `first_term`. That has to make every term
// whole.
pub fn Series.sum(self, take first_term: big.Nat) -> big.Integer fails words.Inexact {
  spec first = (old first_term).value()

  claim succeeds == @has_whole_terms(first)
  claim if succeeds { result.value() == @total(first, @steps + 1) }

  var term = take first_term.limbs
  proof only_size(self, first, 0, first)

  // The even and odd terms are totaled apart, so that the loop only ever adds.
  var even = copy term, odd = List<u64>()
  for k in 0..@steps {
    invariant words.value(term) == @term(first, k)
    invariant every i in 0..k + 1 { @has_term(first, i, @term(first, i)) }
    invariant words.value(even) - words.value(odd) == @total(first, k + 1)

    (up, down) = @step_ratio(k)
    proof next_term(self, first, k, up.0 * up.1, down.0 * down.1)
    edit total = if k % 2 == 0 { odd } else { even }
    step(edit term, up, down, edit total)
  }

  words.difference(even, odd)
}

// Multiplies the term by a ratio of two products, and adds it to the total.
inline fn step(edit term: List<u64>, up: (u64, u64), down: (u64, u64), edit total: List<u64>)
    fails words.Inexact {
  spec product = words.value(old term) * (up.0 * up.1)

  proved require up.0 > 0, down.0 > 0, down.1 > 0

  claim fails == (product % (down.0 * down.1) != 0)
  claim if succeeds { words.value(term) == product / (down.0 * down.1) }
  claim if succeeds {
    words.value(total) == words.value(old total) + words.value(term)
  }

  proof dividing_twice(product, down.0, down.1)
  if up.0.checked_mul(up.1) is some(whole_up) and down.0.checked_mul(down.1) is some(whole_down) {
    words.scale_and_add(edit term, whole_up, whole_down, edit total)
  } else {
    words.multiply(edit term, up.0)
    prove words.value(term) * up.1 == product
    words.scale(edit term, up.1, down.0)
    words.scale_and_add(edit term, 1, down.1, edit total)
  }
}

// Returns the size of term k + 1 over that of term k, with each side as a product of two words.
inline fn Series.step_ratio(self, k: Count) -> ((u64, u64), (u64, u64)) {
  proved require k < @steps

  claim result.0.0 > 0 and result.1.0 > 0 and result.1.1 > 0
  claim @is_ratio(k, result.0.0 * result.0.1, result.1.0 * result.1.1)

  (next, left) = (k + 1, @steps - k)

  // Leaving out the two factors that cancel keeps a 3j symbol's ratio to one word for longer.
  (over, under) = if @top == 0 { (1, 1) } else { (@top + next, @rising[0] + next) }
  up = (u64(over) * u64(left), u64(@falling[0] + left) * u64(@falling[1] + left))
  down = (u64(under) * u64(next), u64(@rising[1] + next) * u64(@rising[2] + next))
  proof ratio_of_terms(self, k, over, under)
  (up, down)
}
