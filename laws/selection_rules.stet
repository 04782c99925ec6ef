// A symbol or a coefficient is forbidden just when it breaks a selection rule, and it names the
// first that it breaks.

part of proved

// The rows of the Regge square are J - 2j, j - m and j + m, where J is j1 + j2 + j3.
spec fn has_equal_regge_lines(j: [Spin; 3], m: [Spin; 3]) -> Bool {
  j[0] == j[1] and m[0] == m[1]
    or j[0] == j[2] and m[0] == m[2]
    or j[1] == j[2] and m[1] == m[2]
    or m[0].twice == 0 and m[1].twice == 0 and m[2].twice == 0
    or (every i in 0..3 { total(j) - 2 * j[i].twice == j[i].twice - m[i].twice })
    or (every i in 0..3 { total(j) - 2 * j[i].twice == j[i].twice + m[i].twice })
}

pub proof fn three_j_is_forbidden_by_just_the_rules(j: [Spin; 3], m: [Spin; 3]) {
  claim (three_j(j, m).broken_rule() is none | some(:parity)) == can_couple(j, m)
  claim (three_j(j, m).broken_rule() is some(:parity))
    == (can_couple(j, m) and total(j) % 4 == 2 and has_equal_regge_lines(j, m))
}

// The rules in the order that NOTES.md gives. `m_total` is what the projections leave over.
spec fn first_broken_rule(
  j: [Spin; 3],
  m: [Spin; 3],
  m_total: Int,
  is_self_opposite: Bool,
) -> Rule? {
  if has_negative(j) { return Rule.negative_spin }
  if not (every i in 0..3 { is_state(j[i], m[i]) }) { return Rule.projection }
  if m_total != 0 { return Rule.projection_sum }
  if not is_triad(j[0], j[1], j[2]) { return Rule.triangle }
  if total(j) % 4 == 2 and is_self_opposite { Rule.parity } else { none }
}

pub proof fn three_j_names_the_first_rule(j: [Spin; 3], m: [Spin; 3]) {
  claim three_j(j, m).broken_rule()
    == first_broken_rule(j, m, total(m), has_equal_regge_lines(j, m))

  three_j_is_forbidden_by_just_the_rules(j, m)
}

pub proof fn clebsch_gordan_names_the_first_rule(j: [Spin; 3], m: [Spin; 3]) {
  spec m_total = m[0].twice + m[1].twice - m[2].twice
  spec bottom = [m[0], m[1], m[2].negated()]

  claim clebsch_gordan(j, m).broken_rule()
    == first_broken_rule(j, m, m_total, has_equal_regge_lines(j, bottom))

  three_j_names_the_first_rule(j, bottom)
}

pub proof fn six_j_is_forbidden_by_just_the_rules(
  a: Spin,
  b: Spin,
  c: Spin,
  d: Spin,
  e: Spin,
  f: Spin,
) {
  claim (six_j([a, b, c], [d, e, f]).broken_rule() is none)
    == (is_triad(a, b, c) and is_triad(a, e, f) and is_triad(d, b, f) and is_triad(d, e, c))
}

pub proof fn six_j_names_the_first_rule(top: [Spin; 3], bottom: [Spin; 3]) {
  spec rule = six_j(top, bottom).broken_rule()

  claim if has_negative(top) or has_negative(bottom) {
    rule is some(:negative_spin)
  } else {
    rule is none | some(:triangle)
  }
}

// The four triads are the two couplings on each side of the overlap.
pub proof fn recoupling_names_the_first_rule(j: [Spin; 3], j12: Spin, j23: Spin, all: Spin) {
  spec rule = recoupling(j, j12, j23, all).broken_rule()

  claim if has_negative(j) or has_negative([j12, j23, all]) {
    rule is some(:negative_spin)
  } else if is_triad(j[0], j[1], j12)
      and is_triad(j12, j[2], all)
      and is_triad(j[1], j[2], j23)
      and is_triad(j[0], j23, all) {
    rule is none
  } else {
    rule is some(:triangle)
  }
}

spec fn has_equal_lines(lines: [[Spin; 3]; 3]) -> Bool {
  lines[0] == lines[1] or lines[0] == lines[2] or lines[1] == lines[2]
}

spec fn first_rule_of_nine(rows: [[Spin; 3]; 3]) -> Rule? {
  if has_negative(rows[0]) or has_negative(rows[1]) or has_negative(rows[2]) {
    return Rule.negative_spin
  }

  if not nine_of(rows).has_triads() { return Rule.triangle }
  if is_odd_in_all(rows) and (has_equal_lines(rows) or has_equal_lines(columns_of(rows))) {
    Rule.parity
  } else {
    none
  }
}

pub proof fn nine_j_names_the_first_rule(rows: [[Spin; 3]; 3]) {
  claim nine_j(rows[0], rows[1], rows[2]).broken_rule() == first_rule_of_nine(rows)
  claim four_spin_recoupling(rows[0], rows[1], rows[2]).broken_rule() == first_rule_of_nine(rows)
}
