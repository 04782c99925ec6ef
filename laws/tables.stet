// Which symbols a table holds. That it gives what evaluating gives is a claim of each `get`, in
// src/tables.stet.

part of proved

pub proof fn tables_hold_three_js_up_to_their_spin(
  floats: FloatTable,
  values: ExactTable,
  kind: Kind,
  max_spin: Spin,
  j: [Spin; 3],
  m: [Spin; 3],
) {
  spec symbol = three_j(j, m)
  spec is_held =
    symbol.broken_rule() is not none or (kind == :three_j and total(j) <= 3 * max_spin.twice)

  require max_spin.twice >= 0

  claim if floats.is_for(kind, max_spin) { floats.holds(symbol) == is_held }
  claim if values.is_for(kind, max_spin) { values.holds(symbol) == is_held }
}

pub proof fn tables_hold_six_js_up_to_their_spin(
  floats: FloatTable,
  values: ExactTable,
  kind: Kind,
  max_spin: Spin,
  top: [Spin; 3],
  bottom: [Spin; 3],
) {
  spec symbol = six_j(top, bottom)
  spec largest_total = max(
    max(total(top), total([top[0], bottom[1], bottom[2]])),
    max(total([bottom[0], top[1], bottom[2]]), total([bottom[0], bottom[1], top[2]])),
  )
  spec is_held =
    symbol.broken_rule() is not none or (kind == :six_j and largest_total <= 3 * max_spin.twice)

  require max_spin.twice >= 0

  claim if floats.is_for(kind, max_spin) { floats.holds(symbol) == is_held }
  claim if values.is_for(kind, max_spin) { values.holds(symbol) == is_held }

  prove if form_of(symbol) is :allowed(Allowed { standard: :three_or_six_j(six), .. }) {
    2 * six.shape.perimeter() == largest_total
  }
}

pub proof fn tables_hold_nine_js_up_to_their_spin(
  floats: FloatTable,
  values: ExactTable,
  kind: Kind,
  max_spin: Spin,
  rows: [[Spin; 3]; 3],
) {
  spec symbol = nine_j(rows[0], rows[1], rows[2])
  spec columns = columns_of(rows)
  spec is_small = every i in 0..3 { max(total(rows[i]), total(columns[i])) <= 3 * max_spin.twice }
  spec is_held = symbol.broken_rule() is not none or (kind == :nine_j and is_small)

  require max_spin.twice >= 0

  claim if floats.is_for(kind, max_spin) { floats.holds(symbol) == is_held }
  claim if values.is_for(kind, max_spin) { values.holds(symbol) == is_held }

  has_its_form(rows)
  if has_no_negative(rows) {
    square = square_of(rows)
    square.keeps_its_rules(square.to_standard())
    prove if square.nine().has_triads() {
      is_small == (square.perimeter() <= 3 * max_spin.twice / 2)
    }
  }
}

// A coefficient is a plain symbol if its normalizing factor is 1.
pub proof fn tables_hold_only_plain_clebsch_gordans(
  floats: FloatTable,
  values: ExactTable,
  j: [Spin; 3],
  m: [Spin; 3],
) {
  spec symbol = clebsch_gordan(j, m)

  claim if floats.holds(symbol) or values.holds(symbol) {
    symbol.broken_rule() is not none or j[2].twice == 0
  }
}

pub proof fn tables_hold_only_plain_recouplings(
  floats: FloatTable,
  values: ExactTable,
  j: [Spin; 3],
  j12: Spin,
  j23: Spin,
  all: Spin,
) {
  spec symbol = recoupling(j, j12, j23, all)

  claim if floats.holds(symbol) or values.holds(symbol) {
    symbol.broken_rule() is not none or (j12.twice == 0 and j23.twice == 0)
  }
}

pub proof fn tables_hold_only_plain_four_spin_recouplings(
  floats: FloatTable,
  values: ExactTable,
  rows: [[Spin; 3]; 3],
) {
  spec symbol = four_spin_recoupling(rows[0], rows[1], rows[2])
  spec nine = nine_of(rows)

  claim if floats.holds(symbol) or values.holds(symbol) {
    symbol.broken_rule() is not none
      or (nine.c == 0 and nine.f == 0 and nine.g == 0 and nine.h == 0)
  }
}
