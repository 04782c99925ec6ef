// Symbols that a symmetry relates agree exactly, with the proper sign.

part of proved

// The laws below are about symbols. This carries them over to the values that a caller gets.
pub proof fn symmetric_symbols_agree(image: Symbol, original: Symbol) {
  claim if image.exact() returns a and original.exact() returns b {
    (image != original or a == b) and (image != original.negated() or a == b.negated())
  }

  claim if image.to_float() returns a and original.to_float() returns b {
    (image != original or identical(a, b))
      and (image != original.negated() or is_same_number(a, -b))
  }
}

// Says that `image` is `original` times (-1)^(j1 + j2 + j3).
spec fn has_phase(image: Symbol, original: Symbol, j: [Spin; 3]) -> Bool {
  image == if total(j) % 4 == 0 { original } else { original.negated() }
}

// These four generate all 72 symmetries of a 3j symbol.
pub proof fn three_j_rotates(j: [Spin; 3], m: [Spin; 3]) {
  claim three_j([j[1], j[2], j[0]], [m[1], m[2], m[0]]) == three_j(j, m)

  if can_couple(j, m) {
    (a, b) = (lower_bounds(j, m), upper_bounds(j, m))
    (k, n) = ([j[1], j[2], j[0]], [m[1], m[2], m[0]])
    shifting_keeps_the_shape(a, b, lower_bounds(k, n), upper_bounds(k, n), -a[2])
  }
}

pub proof fn three_j_swaps_columns(j: [Spin; 3], m: [Spin; 3]) {
  claim has_phase(three_j([j[1], j[0], j[2]], [m[1], m[0], m[2]]), three_j(j, m), j)

  if can_couple(j, m) {
    (a, b) = (lower_bounds(j, m), upper_bounds(j, m))
    (k, n) = ([j[1], j[0], j[2]], [m[1], m[0], m[2]])
    reversing_keeps_the_shape(a, b, lower_bounds(k, n), upper_bounds(k, n), b[0])
    one_shape_gives_one_symbol(j, m, k, n, b[0], total(j) % 4 != 0)
  }
}

pub proof fn three_j_reverses_projections(j: [Spin; 3], m: [Spin; 3]) {
  claim has_phase(three_j(j, [m[0].negated(), m[1].negated(), m[2].negated()]), three_j(j, m), j)

  if can_couple(j, m) {
    (a, b) = (lower_bounds(j, m), upper_bounds(j, m))
    n = [m[0].negated(), m[1].negated(), m[2].negated()]
    reversing_keeps_the_shape(a, b, lower_bounds(j, n), upper_bounds(j, n), b[0])
    one_shape_gives_one_symbol(j, m, j, n, b[0], total(j) % 4 != 0)
  }
}

// The Regge square of k and n is the transpose of that of j and m.
pub proof fn three_j_transposes(j: [Spin; 3], m: [Spin; 3], k: [Spin; 3], n: [Spin; 3]) {
  require can_couple(j, m)
  require k[0] == j[0], n[0].twice == j[1].twice - j[2].twice
  require 2 * k[1].twice == j[1].twice + j[2].twice + m[0].twice
  require 2 * k[2].twice == j[1].twice + j[2].twice - m[0].twice
  require 2 * n[1].twice == j[2].twice - j[1].twice + m[1].twice - m[2].twice
  require 2 * n[2].twice == j[2].twice - j[1].twice - m[1].twice + m[2].twice

  claim three_j(k, n) == three_j(j, m)

  // The first two lower bounds change places, and all the bounds are shifted.
  (a, b) = (lower_bounds(j, m), upper_bounds(j, m))
  prove can_couple(k, n)
  swapping_keeps_the_shape(a, b, lower_bounds(k, n), upper_bounds(k, n), -a[1])
  one_shape_gives_one_symbol(j, m, k, n, -a[1], false)
}

// These four generate all 144 symmetries of a 6j symbol.
pub proof fn six_j_rotates(a: Spin, b: Spin, c: Spin, d: Spin, e: Spin, f: Spin) {
  claim six_j([b, c, a], [e, f, d]) == six_j([a, b, c], [d, e, f])
}

pub proof fn six_j_swaps_columns(a: Spin, b: Spin, c: Spin, d: Spin, e: Spin, f: Spin) {
  claim six_j([b, a, c], [e, d, f]) == six_j([a, b, c], [d, e, f])
}

pub proof fn six_j_flips_two_columns(a: Spin, b: Spin, c: Spin, d: Spin, e: Spin, f: Spin) {
  claim six_j([d, e, c], [a, b, f]) == six_j([a, b, c], [d, e, f])
}

// Each spin outside the first column is replaced by half of the four's total, minus itself.
pub proof fn six_j_has_regge_symmetry(
  top: [Spin; 3],
  bottom: [Spin; 3],
  new_top: [Spin; 3],
  new_bottom: [Spin; 3],
) {
  spec four = top[1].twice + top[2].twice + bottom[1].twice + bottom[2].twice

  require six_j(top, bottom).broken_rule() is none
  require new_top[0] == top[0], new_bottom[0] == bottom[0]
  require 2 * (new_top[1].twice + top[1].twice) == four,
    2 * (new_bottom[1].twice + bottom[1].twice) == four
  require 2 * (new_top[2].twice + top[2].twice) == four,
    2 * (new_bottom[2].twice + bottom[2].twice) == four

  claim six_j(new_top, new_bottom) == six_j(top, bottom)
}

spec fn in_order<T: Exact>(three: [T; 3], order: Order) -> [T; 3] {
  [a, b, c] = three
  match order {
    :abc => [a, b, c]
    :bca => [b, c, a]
    :cab => [c, a, b]
    :bac => [b, a, c]
    :acb => [a, c, b]
    :cba => [c, b, a]
  }
}

// The 72 arrangements, written apart from the code's.
spec fn rearranged(rows: [[Spin; 3]; 3], symmetry: Symmetry) -> [[Spin; 3]; 3] {
  opaque

  [top, middle, bottom] = in_order(rows, symmetry.rows)
  moved = [
    in_order(top, symmetry.columns),
    in_order(middle, symmetry.columns),
    in_order(bottom, symmetry.columns),
  ]
  if symmetry.is_transposed { columns_of(moved) } else { moved }
}

// Each swap of two rows or two columns multiplies the symbol by -1 to the power of its total.
spec fn changes_sign(rows: [[Spin; 3]; 3], symmetry: Symmetry) -> Bool {
  is_odd_in_all(rows)
    and (symmetry.rows is :bac | :acb | :cba) != (symmetry.columns is :bac | :acb | :cba)
}

pub proof fn nine_j_has_72_symmetries(rows: [[Spin; 3]; 3], symmetry: Symmetry) {
  spec original = nine_j(rows[0], rows[1], rows[2])
  spec moved = rearranged(rows, symmetry)

  claim nine_j(moved[0], moved[1], moved[2])
    == if changes_sign(rows, symmetry) { original.negated() } else { original }

  has_its_form(rows)
  has_its_form(moved)
  rearranging_keeps_the_signs(rows, symmetry)
  if has_no_negative(rows) {
    square = square_of(rows)
    arranges_alike(rows, symmetry)
    square.keeps_triangles(symmetry)
    square.keeps_its_rules(symmetry)
    square.arrangements_agree(symmetry)
  }
}
