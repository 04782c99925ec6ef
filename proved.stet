// The laws of the selection rules, the symmetries, the tables and products. The package's users
// can't import this file.

part laws/values, laws/value_lemmas, laws/nine_j, laws/nine_j_lemmas, laws/products

import ./src/doubles { is_same_number }
import ./src/factorial { factorial }
import ./src/nine_j as sums { NineJ }
import ./src/racah { Bounds, Nine, Triple, factorials_of }
import ./src/rational { Rational }
import ./src/rule { Rule }
import ./src/shape as shapes { of_three_j }
import ./src/spin { Spin }
import ./src/square { Order, Square, Symmetry }
import ./src/symbol { Allowed, Symbol, form_of }
import ./src/tables { ExactTable, FloatTable, Kind }
import ./src/value { Value, is_value }
import ./wigner { clebsch_gordan, four_spin_recoupling, nine_j, recoupling, six_j, sqrt, three_j }

spec fn is_triad(a: Spin, b: Spin, c: Spin) -> Bool {
  (a.twice - b.twice).abs() <= c.twice <= a.twice + b.twice
    and (a.twice + b.twice + c.twice) % 2 == 0
}

spec fn is_state(j: Spin, m: Spin) -> Bool {
  m.twice.abs() <= j.twice and (j.twice - m.twice) % 2 == 0
}

spec fn total(row: [Spin; 3]) -> Int { row[0].twice + row[1].twice + row[2].twice }

spec fn can_couple(j: [Spin; 3], m: [Spin; 3]) -> Bool {
  is_triad(j[0], j[1], j[2])
    and total(m) == 0
    and is_state(j[0], m[0])
    and is_state(j[1], m[1])
    and is_state(j[2], m[2])
}

// The rows of the Regge square are J - 2j, j - m and j + m, where J is j1 + j2 + j3.
spec fn has_equal_regge_lines(j: [Spin; 3], m: [Spin; 3]) -> Bool {
  j[0] == j[1] and m[0] == m[1]
    or j[0] == j[2] and m[0] == m[2]
    or j[1] == j[2] and m[1] == m[2]
    or m[0].twice == 0 and m[1].twice == 0 and m[2].twice == 0
    or (every i in 0..3 { total(j) - 2 * j[i].twice == j[i].twice - m[i].twice })
    or (every i in 0..3 { total(j) - 2 * j[i].twice == j[i].twice + m[i].twice })
}

// Says that `image` is `original` times (-1)^(j1 + j2 + j3).
spec fn has_phase(image: Symbol, original: Symbol, j: [Spin; 3]) -> Bool {
  image == if total(j) % 4 == 0 { original } else { original.negated() }
}

pub proof fn three_j_is_forbidden_by_just_the_rules(j: [Spin; 3], m: [Spin; 3]) {
  claim (three_j(j, m).broken_rule() is none | some(:parity)) == can_couple(j, m)
  claim (three_j(j, m).broken_rule() is some(:parity))
    == (can_couple(j, m) and total(j) % 4 == 2 and has_equal_regge_lines(j, m))
}

pub proof fn six_j_is_forbidden_by_just_the_rules(
  a: Spin,
  b: Spin,
  c: Spin,
  d: Spin,
  e: Spin,
  f: Spin,
) {
  claim (six_j([a, b, c], [d, e, f]).broken_rule() is none)
    == (is_triad(a, b, c) and is_triad(a, e, f) and is_triad(d, b, f) and is_triad(d, e, c))
}

spec fn has_negative(row: [Spin; 3]) -> Bool {
  row[0].twice < 0 or row[1].twice < 0 or row[2].twice < 0
}

// The rules in the order that NOTES.md gives. `m_total` is what the projections leave over.
spec fn first_broken_rule(
  j: [Spin; 3],
  m: [Spin; 3],
  m_total: Int,
  is_self_opposite: Bool,
) -> Rule? {
  if has_negative(j) { return Rule.negative_spin }
  if not (every i in 0..3 { is_state(j[i], m[i]) }) { return Rule.projection }
  if m_total != 0 { return Rule.projection_sum }
  if not is_triad(j[0], j[1], j[2]) { return Rule.triangle }
  if total(j) % 4 == 2 and is_self_opposite { Rule.parity } else { none }
}

pub proof fn three_j_names_the_first_rule(j: [Spin; 3], m: [Spin; 3]) {
  claim three_j(j, m).broken_rule()
    == first_broken_rule(j, m, total(m), has_equal_regge_lines(j, m))

  three_j_is_forbidden_by_just_the_rules(j, m)
}

pub proof fn clebsch_gordan_names_the_first_rule(j: [Spin; 3], m: [Spin; 3]) {
  spec m_total = m[0].twice + m[1].twice - m[2].twice
  spec bottom = [m[0], m[1], m[2].negated()]

  claim clebsch_gordan(j, m).broken_rule()
    == first_broken_rule(j, m, m_total, has_equal_regge_lines(j, bottom))

  three_j_names_the_first_rule(j, bottom)
}

pub proof fn six_j_names_the_first_rule(top: [Spin; 3], bottom: [Spin; 3]) {
  spec rule = six_j(top, bottom).broken_rule()

  claim if has_negative(top) or has_negative(bottom) {
    rule is some(:negative_spin)
  } else {
    rule is none | some(:triangle)
  }
}

// The four triads are the two couplings on each side of the overlap.
pub proof fn recoupling_names_the_first_rule(j: [Spin; 3], j12: Spin, j23: Spin, all: Spin) {
  spec rule = recoupling(j, j12, j23, all).broken_rule()

  claim if has_negative(j) or has_negative([j12, j23, all]) {
    rule is some(:negative_spin)
  } else if is_triad(j[0], j[1], j12)
      and is_triad(j12, j[2], all)
      and is_triad(j[1], j[2], j23)
      and is_triad(j[0], j23, all) {
    rule is none
  } else {
    rule is some(:triangle)
  }
}

// The bounds of the sum in Racah's formula for a 3j symbol.
fn lower_bounds(j: [Spin; 3], m: [Spin; 3]) -> [Int; 3] {
  [0, (j[1].twice - j[2].twice - m[0].twice) / 2, (j[0].twice - j[2].twice + m[1].twice) / 2]
}

fn upper_bounds(j: [Spin; 3], m: [Spin; 3]) -> [Int; 3] {
  [
    (j[0].twice + j[1].twice - j[2].twice) / 2,
    (j[0].twice - m[0].twice) / 2,
    (j[1].twice + m[1].twice) / 2,
  ]
}

// Says that two sums have the same shape, and opposite signs just if `shift` is odd.
spec fn is_alike(a: [Int; 3], b: [Int; 3], c: [Int; 3], d: [Int; 3], shift: Int) -> Bool {
  match (of_three_j(a, b), of_three_j(c, d)) {
    (some(x), some(y)) => x.0 == y.0 and (x.1 != y.1) == (shift % 2 != 0)
    (none, none) => true
    else => false
  }
}

spec fn are_bounds(a: [Int; 3], b: [Int; 3]) -> Bool {
  every i in 0..3 {
    every k in 0..3 {
      -(1 << 33) < a[i] <= b[k] < 1 << 33 and b[k] - a[i] < 1 << 32
    }
  }
}

proof fn shifting_keeps_the_shape(a: [Int; 3], b: [Int; 3], c: [Int; 3], d: [Int; 3], shift: Int) {
  require are_bounds(a, b), are_bounds(c, d)
  require c[0] == a[2] + shift, c[1] == a[0] + shift, c[2] == a[1] + shift
  require d[0] == b[2] + shift, d[1] == b[0] + shift, d[2] == b[1] + shift

  claim is_alike(a, b, c, d, shift)
}

proof fn swapping_keeps_the_shape(a: [Int; 3], b: [Int; 3], c: [Int; 3], d: [Int; 3], shift: Int) {
  require are_bounds(a, b), are_bounds(c, d)
  require c[0] == a[1] + shift, c[1] == a[0] + shift, c[2] == a[2] + shift
  require d[0] == b[0] + shift, d[1] == b[1] + shift, d[2] == b[2] + shift

  claim is_alike(a, b, c, d, shift)
}

proof fn reversing_keeps_the_shape(a: [Int; 3], b: [Int; 3], c: [Int; 3], d: [Int; 3], shift: Int) {
  require are_bounds(a, b), are_bounds(c, d)
  require c[0] == shift - b[0], d[0] == shift - a[0]
  require (c[1] == shift - b[1]
      and c[2] == shift - b[2]
      and d[1] == shift - a[1]
      and d[2] == shift - a[2])
    or (c[1] == shift - b[2]
      and c[2] == shift - b[1]
      and d[1] == shift - a[2]
      and d[2] == shift - a[1])

  claim is_alike(a, b, c, d, shift)
}

spec fn phase(j: [Spin; 3], m: [Spin; 3]) -> Int { (j[0].twice - j[1].twice - m[2].twice) / 2 }

proof fn alike_sums_give_alike_symbols(
  j: [Spin; 3],
  m: [Spin; 3],
  k: [Spin; 3],
  n: [Spin; 3],
  shift: Int,
  is_opposite: Bool,
) {
  require can_couple(j, m), can_couple(k, n)
  require is_alike(
    lower_bounds(j, m),
    upper_bounds(j, m),
    lower_bounds(k, n),
    upper_bounds(k, n),
    shift,
  )
  require is_opposite == ((shift % 2 != 0) != ((phase(j, m) % 2 != 0) != (phase(k, n) % 2 != 0)))

  claim three_j(k, n) == if is_opposite { three_j(j, m).negated() } else { three_j(j, m) }
}

// The laws below are about symbols. This carries them over to the values that a caller gets.
pub proof fn symmetric_symbols_agree(image: Symbol, original: Symbol) {
  claim if image.exact() returns a and original.exact() returns b {
    (image != original or a == b) and (image != original.negated() or a == b.negated())
  }

  claim if image.to_float() returns a and original.to_float() returns b {
    (image != original or identical(a, b))
      and (image != original.negated() or is_same_number(a, -b))
  }
}

// These four generate all 72 symmetries of a 3j symbol.
pub proof fn three_j_rotates(j: [Spin; 3], m: [Spin; 3]) {
  claim three_j([j[1], j[2], j[0]], [m[1], m[2], m[0]]) == three_j(j, m)

  if can_couple(j, m) {
    (a, b) = (lower_bounds(j, m), upper_bounds(j, m))
    (k, n) = ([j[1], j[2], j[0]], [m[1], m[2], m[0]])
    shifting_keeps_the_shape(a, b, lower_bounds(k, n), upper_bounds(k, n), -a[2])
  }
}

pub proof fn three_j_swaps_columns(j: [Spin; 3], m: [Spin; 3]) {
  claim has_phase(three_j([j[1], j[0], j[2]], [m[1], m[0], m[2]]), three_j(j, m), j)

  if can_couple(j, m) {
    (a, b) = (lower_bounds(j, m), upper_bounds(j, m))
    (k, n) = ([j[1], j[0], j[2]], [m[1], m[0], m[2]])
    reversing_keeps_the_shape(a, b, lower_bounds(k, n), upper_bounds(k, n), b[0])
    alike_sums_give_alike_symbols(j, m, k, n, b[0], total(j) % 4 != 0)
  }
}

pub proof fn three_j_reverses_projections(j: [Spin; 3], m: [Spin; 3]) {
  claim has_phase(three_j(j, [m[0].negated(), m[1].negated(), m[2].negated()]), three_j(j, m), j)

  if can_couple(j, m) {
    (a, b) = (lower_bounds(j, m), upper_bounds(j, m))
    n = [m[0].negated(), m[1].negated(), m[2].negated()]
    reversing_keeps_the_shape(a, b, lower_bounds(j, n), upper_bounds(j, n), b[0])
    alike_sums_give_alike_symbols(j, m, j, n, b[0], total(j) % 4 != 0)
  }
}

// The Regge square of k and n is the transpose of that of j and m.
pub proof fn three_j_transposes(j: [Spin; 3], m: [Spin; 3], k: [Spin; 3], n: [Spin; 3]) {
  require can_couple(j, m)
  require k[0] == j[0], n[0].twice == j[1].twice - j[2].twice
  require 2 * k[1].twice == j[1].twice + j[2].twice + m[0].twice
  require 2 * k[2].twice == j[1].twice + j[2].twice - m[0].twice
  require 2 * n[1].twice == j[2].twice - j[1].twice + m[1].twice - m[2].twice
  require 2 * n[2].twice == j[2].twice - j[1].twice - m[1].twice + m[2].twice

  claim three_j(k, n) == three_j(j, m)

  // The first two lower bounds change places, and all the bounds are shifted.
  (a, b) = (lower_bounds(j, m), upper_bounds(j, m))
  prove can_couple(k, n)
  swapping_keeps_the_shape(a, b, lower_bounds(k, n), upper_bounds(k, n), -a[1])
  alike_sums_give_alike_symbols(j, m, k, n, -a[1], false)
}

// These four generate all 144 symmetries of a 6j symbol.
pub proof fn six_j_rotates(a: Spin, b: Spin, c: Spin, d: Spin, e: Spin, f: Spin) {
  claim six_j([b, c, a], [e, f, d]) == six_j([a, b, c], [d, e, f])
}

pub proof fn six_j_swaps_columns(a: Spin, b: Spin, c: Spin, d: Spin, e: Spin, f: Spin) {
  claim six_j([b, a, c], [e, d, f]) == six_j([a, b, c], [d, e, f])
}

pub proof fn six_j_flips_two_columns(a: Spin, b: Spin, c: Spin, d: Spin, e: Spin, f: Spin) {
  claim six_j([d, e, c], [a, b, f]) == six_j([a, b, c], [d, e, f])
}

// Each spin outside the first column is replaced by half of the four's total, minus itself.
pub proof fn six_j_has_regge_symmetry(
  top: [Spin; 3],
  bottom: [Spin; 3],
  new_top: [Spin; 3],
  new_bottom: [Spin; 3],
) {
  spec four = top[1].twice + top[2].twice + bottom[1].twice + bottom[2].twice

  require six_j(top, bottom).broken_rule() is none
  require new_top[0] == top[0], new_bottom[0] == bottom[0]
  require 2 * (new_top[1].twice + top[1].twice) == four,
    2 * (new_bottom[1].twice + bottom[1].twice) == four
  require 2 * (new_top[2].twice + top[2].twice) == four,
    2 * (new_bottom[2].twice + bottom[2].twice) == four

  claim six_j(new_top, new_bottom) == six_j(top, bottom)
}

pub proof fn tables_hold_three_js_up_to_their_spin(
  floats: FloatTable,
  values: ExactTable,
  kind: Kind,
  max_spin: Spin,
  j: [Spin; 3],
  m: [Spin; 3],
) {
  spec symbol = three_j(j, m)
  spec is_held =
    symbol.broken_rule() is not none or (kind == :three_j and total(j) <= 3 * max_spin.twice)

  require max_spin.twice >= 0

  claim if floats.is_for(kind, max_spin) { floats.holds(symbol) == is_held }
  claim if values.is_for(kind, max_spin) { values.holds(symbol) == is_held }
}

pub proof fn tables_hold_six_js_up_to_their_spin(
  floats: FloatTable,
  values: ExactTable,
  kind: Kind,
  max_spin: Spin,
  top: [Spin; 3],
  bottom: [Spin; 3],
) {
  spec symbol = six_j(top, bottom)
  spec largest_total = max(
    max(total(top), total([top[0], bottom[1], bottom[2]])),
    max(total([bottom[0], top[1], bottom[2]]), total([bottom[0], bottom[1], top[2]])),
  )
  spec is_held =
    symbol.broken_rule() is not none or (kind == :six_j and largest_total <= 3 * max_spin.twice)

  require max_spin.twice >= 0

  claim if floats.is_for(kind, max_spin) { floats.holds(symbol) == is_held }
  claim if values.is_for(kind, max_spin) { values.holds(symbol) == is_held }

  prove if form_of(symbol) is :allowed(Allowed { standard: :three_or_six_j(six), .. }) {
    2 * six.shape.perimeter() == largest_total
  }
}

// A coefficient is a plain symbol if its normalizing factor is 1.
pub proof fn tables_hold_only_plain_clebsch_gordans(
  floats: FloatTable,
  values: ExactTable,
  j: [Spin; 3],
  m: [Spin; 3],
) {
  spec symbol = clebsch_gordan(j, m)

  claim if floats.holds(symbol) or values.holds(symbol) {
    symbol.broken_rule() is not none or j[2].twice == 0
  }
}

pub proof fn tables_hold_only_plain_recouplings(
  floats: FloatTable,
  values: ExactTable,
  j: [Spin; 3],
  j12: Spin,
  j23: Spin,
  all: Spin,
) {
  spec symbol = recoupling(j, j12, j23, all)

  claim if floats.holds(symbol) or values.holds(symbol) {
    symbol.broken_rule() is not none or (j12.twice == 0 and j23.twice == 0)
  }
}
