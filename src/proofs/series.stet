// Lemmas about stepping from one term to the next.

part of series

// Says that term k + 1 is up / down times term k.
spec fn Series.is_ratio(self, k: Int, up: Int, down: Int) -> Bool {
  @over(k + 1) * @under(k) * down == @over(k) * @under(k + 1) * up
}

// The factorials below the line that grow with k, and those that shrink with it.
spec fn Series.growing(self, k: Int) -> Int {
  opaque

  factorial(k) * factorial(@rising[0] + k) * factorial(@rising[1] + k) * factorial(@rising[2] + k)
}

spec fn Series.shrinking(self, left: Int) -> Int {
  opaque

  factorial(left) * factorial(@falling[0] + left) * factorial(@falling[1] + left)
}

proof fn under_splits(series: Series, k: Int) {
  claim series.under(k) == series.growing(k) * series.shrinking(series.steps - k)
}

proof fn growing_steps(series: Series, k: Int) {
  spec (r, next) = (series.rising, k + 1)

  require k >= 0

  claim series.growing(next)
    == series.growing(k) * (next * ((r[1] + next) * (r[2] + next)) * (r[0] + next))
}

proof fn shrinking_steps(series: Series, left: Int) {
  spec f = series.falling

  require left > 0

  claim series.shrinking(left)
    == series.shrinking(left - 1) * (left * ((f[0] + left) * (f[1] + left)))
}

// `over / under` is (top + k + 1) / (r0 + k + 1), perhaps in lower terms.
proof fn ratio_of_terms(series: Series, k: Int, over: Int, under: Int) {
  spec (r, f, next, left) = (series.rising, series.falling, k + 1, series.steps - k)
  spec up = (over * left) * ((f[0] + left) * (f[1] + left))
  spec down = (under * next) * ((r[1] + next) * (r[2] + next))

  require 0 <= k < series.steps, over * (r[0] + next) == under * (series.top + next)

  claim series.is_ratio(k, up, down)

  under_splits(series, k)
  growing_steps(series, k)
  shrinking_steps(series, left)
  gained = next * ((r[1] + next) * (r[2] + next))
  lost = left * ((f[0] + left) * (f[1] + left))
  ratio_from_parts(series, k, over, under, gained, lost)
}

proof fn ratio_from_parts(series: Series, k: Int, over: Int, under: Int, gained: Int, lost: Int) {
  spec (top, r0) = (series.top + k + 1, series.rising[0] + k + 1)
  spec (growing, shrinking) = (series.growing(k), series.shrinking(series.steps - k - 1))

  require k >= 0, over * r0 == under * top
  require series.under(k) == growing * (shrinking * lost)
  require series.under(k + 1) == growing * (gained * r0) * shrinking

  claim series.is_ratio(k, over * lost, under * gained)

  prove series.over(k + 1) == series.over(k) * top
}

proof fn cancels(factor: Int, a: Int, b: Int) {
  require factor > 0

  claim (factor * a == factor * b) == (a == b)
}

pub proof fn only_size(series: Series, first: Int, k: Int, size: Int) {
  require series.has_term(first, k, size)

  claim series.term(first, k) == size
}

proof fn next_term(series: Series, first: Int, k: Int, up: Int, down: Int) {
  spec product = series.term(first, k) * up

  require down > 0, series.is_ratio(k, up, down), series.has_term(first, k, series.term(first, k))

  claim series.has_term(first, k + 1, series.term(first, k + 1)) == (product % down == 0)
  claim if product % down == 0 { series.term(first, k + 1) == product / down }

  next_size(series, first, k, up, down, series.term(first, k + 1))
  next_size(series, first, k, up, down, product / down)
}

proof fn next_size(series: Series, first: Int, k: Int, up: Int, down: Int, size: Int) {
  spec term = series.term(first, k)

  require down > 0, series.is_ratio(k, up, down), series.has_term(first, k, term)

  claim series.has_term(first, k + 1, size) == (size * down == term * up)

  (scale, target) = (series.over(0) * series.under(k + 1), first * series.under(0))
  prove target * (series.over(k + 1) * series.under(k) * down)
    == target * (series.over(k) * series.under(k + 1) * up)
  cancels(series.under(k), target * series.over(k + 1) * down, scale * (term * up))
  cancels(scale, size * down, term * up)
}

proof fn dividing_twice(n: Int, a: Int, b: Int) {
  require n >= 0, a > 0, b > 0

  claim (n % (a * b) == 0) == (n % a == 0 and n / a % b == 0)
  claim n / a / b == n / (a * b)
}

// What the scaled terms have to be multiplied by, to give the true ones.
pub spec fn Series.scale(self, first: Int) -> Rational {
  require first > 0

  Rational { over: @over(0), under: first * @under(0) }
}

pub proof fn Series.total_is_the_scaled_sum(self, first: Int, count: Int) {
  spec scale = @scale(first)

  require first > 0, @has_whole_terms(first), 0 <= count <= @steps + 1
  decreases count

  claim Rational { over: @total(first, count) }.times(scale).equals(@partial_sum(count))

  if count > 0 {
    k = count - 1
    @total_is_the_scaled_sum(first, k)
    (before, term) = (
      Rational { over: @total(first, k) },
      Rational { over: @term(first, k) }.negated_if(count % 2 == 0),
    )
    size = @size(k).negated_if(count % 2 == 0)
    scaled_sums_add(before.over, term.over, scale, @partial_sum(k), size)
  }
}

proof fn scaled_sums_add(a: Int, b: Int, scale: Rational, x: Rational, y: Rational) {
  require Rational { over: a }.times(scale).equals(x), Rational { over: b }.times(scale).equals(y)

  claim Rational { over: a + b }.times(scale).equals(x.plus(y))
}

spec fn has_terms_of(series: Series, shape: Shape) -> Bool {
  series.steps == shape.steps
    and series.rising == shape.lower
    and series.falling == shape.upper
    and if shape.formula == :six_j {
      series.top == shape.perimeter() + 1
    } else {
      series.top == 0 and series.rising[0] == 0
    }
}

spec fn has_root_of(series: Series, shape: Shape, weights: [Count; 2]) -> Bool {
  (n, p, q, is_six_j) = (shape.steps, shape.lower, shape.upper, shape.formula == :six_j)
  (over, under, gaps) = (series.root_over, series.root_under, [0, p[0], p[1], p[2]])
  (every i in 0..4 {
    if is_six_j or i > 0 {
      over[3 * i] == n + gaps[i]
        and over[3 * i + 1] == n + gaps[i] + q[0]
        and over[3 * i + 2] == n + gaps[i] + q[1]
    } else {
      over[0] == 0 and over[1] == 0 and over[2] == 0
    }
  })
    and (every i in 0..4 {
      under[i] == if is_six_j or i == 0 { shape.perimeter() + 1 - gaps[i] } else { 0 }
    })
    and every i in 0..2 {
      over[12 + i] == weights[i] and under[4 + i] == weights[i] - 1
    }
}

proof fn follows_the_formula(series: Series, shape: Shape, weights: [Count; 2]) {
  spec bounds = shape.bounds()
  spec weight = Rational { over: weights[0] * weights[1] }

  require has_terms_of(series, shape), has_root_of(series, shape, weights)

  claim series.signed_square().equals(shape.signed_square(weights))

  sum = bounds.sum(bounds.first(), shape.steps + 1)
  prove bounds.last() == bounds.first() + shape.steps
  sums_match(series, shape, shape.steps + 1)
  roots_match(series, shape, weights)
  rational.squares_are_equal(series.partial_sum(shape.steps + 1), sum)
  rational.products_are_equal(
    series.partial_sum(shape.steps + 1).signed_square(),
    series.under_root(),
    sum.signed_square(),
    bounds.under_root().times(weight),
  )
  unfold bounds.signed_square()
}

proof fn sums_match(series: Series, shape: Shape, count: Int) {
  spec bounds = shape.bounds()

  require has_terms_of(series, shape)
  decreases count

  claim series.partial_sum(count).equals(bounds.sum(bounds.first(), count))

  if count > 0 {
    (k, is_negated) = (count - 1, count % 2 == 0)
    sums_match(series, shape, k)
    terms_match(series, shape, k)
    rational.sums_are_equal(
      series.partial_sum(k),
      series.size(k).negated_if(is_negated),
      bounds.sum(bounds.first(), k),
      bounds.size(bounds.first() + k).negated_if(is_negated),
    )
  }
}

proof fn terms_match(series: Series, shape: Shape, k: Int) {
  spec bounds = shape.bounds()
  spec z = bounds.first() + k

  require has_terms_of(series, shape)

  claim series.size(k).equals(bounds.size(z))

  (r, f, left) = (series.rising, series.falling, series.steps - k)
  (growing, shrinking) =
    (factorials_of(r[0] + k, r[1] + k, r[2] + k), factorials_of(left, f[0] + left, f[1] + left))
  prove series.under(k) == growing * shrinking * factorial(k) by { under_splits(series, k) }
}

proof fn three_more_factorials(numbers: [Int], at: Int) {
  require 0 <= at <= numbers.size - 3

  claim factorials(numbers[at..])
    == factorials_of(numbers[at], numbers[at + 1], numbers[at + 2]) * factorials(numbers[at + 3..])
}

proof fn roots_match(series: Series, shape: Shape, weights: [Count; 2]) {
  spec root = shape.bounds().under_root()

  require has_terms_of(series, shape), has_root_of(series, shape, weights)

  claim series.under_root().equals(root.times(Rational { over: weights[0] * weights[1] }))

  (over, under) = (series.root_over, series.root_under)
  spare = factorial(under[4]) * factorial(under[5])
  prove factorials(over[12..]) == weights[0] * weights[1] * spare

  prove factorials(over) == root.over * factorials(over[12..]) by {
    over_matches(series, shape, weights)
  }

  prove factorials(under) == root.under * spare by { under_matches(series, shape, weights) }
}

proof fn over_matches(series: Series, shape: Shape, weights: [Count; 2]) {
  spec (over, bounds) = (series.root_over, shape.bounds())

  require has_root_of(series, shape, weights)

  claim factorials(over) == bounds.under_root().over * factorials(over[12..])

  three_more_factorials(over, 0)
  three_more_factorials(over, 3)
  three_more_factorials(over, 6)
  three_more_factorials(over, 9)
  prove factorials_of(over[0], over[1], over[2])
    == if bounds.fourth is some(fourth) { bounds.upper.gaps_above(fourth) } else { 1 }
  prove factorials_of(over[3], over[4], over[5]) == bounds.upper.gaps_above(bounds.lower.a)
  prove factorials_of(over[6], over[7], over[8]) == bounds.upper.gaps_above(bounds.lower.b)
  prove factorials_of(over[9], over[10], over[11]) == bounds.upper.gaps_above(bounds.lower.c)
}

proof fn under_matches(series: Series, shape: Shape, weights: [Count; 2]) {
  spec (under, bounds) = (series.root_under, shape.bounds())

  require has_root_of(series, shape, weights)

  claim factorials(under) == bounds.under_root().under * (factorial(under[4]) * factorial(under[5]))

  prove bounds.under_root().under
    == factorial(under[0]) * factorials_of(under[1], under[2], under[3])
}
