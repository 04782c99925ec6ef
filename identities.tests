// Laws that tie many symbols together, checked through the package's public names.

import ./wigner {
  Fraction, Spin, Symbol, clebsch_gordan, four_spin_recoupling, half, recoupling, whole,
}

type Small = Int where 0 <= it <= 5
type Modest = Int where 0 <= it <= 12
type Medium = Int where 0 <= it <= 60

fn total_of_squares(symbols: [Symbol]) -> Fraction {
  var total = Fraction.whole(0)
  for symbol in symbols { total = total.add(symbol.exact().squared()) }
  total
}

fn over_projections(j: [Spin; 3], m: Spin) -> List<Symbol> {
  j[0].projections().map(m1 => clebsch_gordan(j, [m1, half(m.twice - m1.twice), m]))
}

fn over_totals(j1: Spin, j2: Spin, m1: Spin, m2: Spin) -> List<Symbol> {
  j1.couplings(j2).map(j3 => clebsch_gordan([j1, j2, j3], [m1, m2, half(m1.twice + m2.twice)]))
}

fn over_pairings(j: [Spin; 3], j23: Spin, total: Spin) -> List<Symbol> {
  j[0].couplings(j[1]).map(j12 => recoupling(j, j12, j23, total))
}

// Returns the coefficients for every c and f, and then those for every g and h.
fn over_both_couplings(rows: [[Spin; 3]; 3]) -> [List<Symbol>; 2] {
  [[a, b, _], [d, e, _], [_, _, i]] = rows
  [
    a.couplings(b)
      .flat_map(c => d.couplings(e).map(f => four_spin_recoupling([a, b, c], [d, e, f], rows[2]))),
    a.couplings(d)
      .flat_map(g => b.couplings(e).map(h => four_spin_recoupling(rows[0], rows[1], [g, h, i]))),
  ]
}

// Couples four spins in both ways to the same total.
fn couple_four(twice: [Int], choices: [u8; 5]) -> [[Spin; 3]; 3] {
  (a, b, d, e) = (half(twice[0]), half(twice[1]), half(twice[2]), half(twice[3]))
  (c, f) = (pick(a.couplings(b), choices[0]), pick(d.couplings(e), choices[1]))
  i = pick(c.couplings(f), choices[2])
  g = pick(a.couplings(d).filter(j => j.couplings(i).any(h => b.couplings(e).has(h))), choices[3])
  h = pick(b.couplings(e).filter(j => g.couplings(i).has(j)), choices[4])
  [[a, b, c], [d, e, f], [g, h, i]]
}

fn pick(spins: [Spin], choice: u8) -> Spin { spins[Int(choice) % spins.size] }

test "two spins of 1/2 make a singlet and a triplet" {
  (s, up, down) = (half(1), half(1), half(-1))
  expect "{clebsch_gordan([s, s, whole(0)], [up, down, whole(0)]).exact()}" == "1/2*sqrt(2)"
  expect "{clebsch_gordan([s, s, whole(0)], [down, up, whole(0)]).exact()}" == "-1/2*sqrt(2)"
  expect "{clebsch_gordan([s, s, whole(1)], [down, down, whole(-1)]).exact()}" == "1"
  expect clebsch_gordan([s, s, whole(1)], [up, up, whole(-1)]).exact()
    == :forbidden(:projection_sum)
  expect clebsch_gordan([s, s, whole(-1)], [up, down, whole(0)]).exact()
    == :forbidden(:negative_spin)
}

test "squared Clebsch-Gordan coefficients total exactly 1" (
  a: Medium,
  b: Medium,
  choices: [u8; 2],
) {
  (j1, j2) = (half(a), half(b))
  j3 = pick(j1.couplings(j2), choices[0])
  expect total_of_squares(over_projections([j1, j2, j3], pick(j3.projections(), choices[1])))
    == Fraction.whole(1)

  (m1, m2) = (pick(j1.projections(), choices[0]), pick(j2.projections(), choices[1]))
  expect total_of_squares(over_totals(j1, j2, m1, m2)) == Fraction.whole(1)
}

test "squared recoupling coefficients total exactly 1" (twice: [Medium; 3], choices: [u8; 2]) {
  j = [half(twice[0]), half(twice[1]), half(twice[2])]
  j23 = pick(j[1].couplings(j[2]), choices[0])
  expect total_of_squares(over_pairings(j, j23, pick(j[0].couplings(j23), choices[1])))
    == Fraction.whole(1)
}

test "squared recoupling coefficients total 1 with spins in the millions" {
  j = [half(7), whole(1_500_000), half(3_000_003)]
  expect total_of_squares(over_pairings(j, half(2_800_001), whole(1_400_001))) == Fraction.whole(1)
}

test "the highest state of each total has a positive Condon-Shortley phase" (a: Medium, b: Medium) {
  for j3 in half(a).couplings(half(b)) {
    expect clebsch_gordan([half(a), half(b), j3], [half(a), half(j3.twice - a), j3]).to_float()
      > 0.0
  }
}

test "a recoupling coefficient is the overlap of the two coupled states" (
  twice: [Small; 3],
  choices: [u8; 3],
) {
  (j1, j2, j3) = (half(twice[0]), half(twice[1]), half(twice[2]))
  (j12, j23) = (pick(j1.couplings(j2), choices[0]), pick(j2.couplings(j3), choices[1]))
  total = pick(j12.couplings(j3), choices[2])

  var overlap = 0.0
  for m1 in j1.projections() {
    for m2 in j2.projections() {
      (m12, m23) = (half(m1.twice + m2.twice), half(total.twice - m1.twice))
      m3 = half(total.twice - m12.twice)
      overlap += clebsch_gordan([j1, j2, j12], [m1, m2, m12]).to_float()
        * clebsch_gordan([j12, j3, total], [m12, m3, total]).to_float()
        * clebsch_gordan([j2, j3, j23], [m2, m3, m23]).to_float()
        * clebsch_gordan([j1, j23, total], [m1, m23, total]).to_float()
    }
  }

  expect (recoupling([j1, j2, j3], j12, j23, total).to_float() - overlap).abs() < 1e-14
}

test "a coefficient's double is that of its exact value" (twice: [Medium; 3], choices: [u8; 2]) {
  j = [half(twice[0]), half(twice[1]), half(twice[2])]
  j23 = pick(j[1].couplings(j[2]), choices[0])
  symbols = over_pairings(j, j23, pick(j[0].couplings(j23), choices[1]))
    + over_projections([j[1], j[2], j23], pick(j23.projections(), choices[1]))
  for symbol in symbols {
    expect symbol.to_float().bits() == symbol.exact().to_float().bits()
  }
}

test "a closed form holds where the primes run into another segment of the sieve" {
  // <j j, 1 0 | j j> squared is j / (j + 1), and its largest factorial is of 2j + 2.
  twice = each(65_532..65_537) + each(0, 65_536)
  j = half(twice)
  square = clebsch_gordan([j, whole(1), j], [j, whole(0), j]).exact().squared()
  expect square.mul(Fraction.whole(twice + 2)) == Fraction.whole(twice)
}

test "the squares of the LS to jj coefficients of a p and a d electron total exactly 1" {
  rows = [
    [whole(1), half(1), half(1)],
    [whole(2), half(1), half(3)],
    [whole(2), whole(1), whole(1)],
  ]
  for symbols in over_both_couplings(rows) { expect total_of_squares(symbols) == Fraction.whole(1) }
}

test "squared coefficients of four spins total exactly 1, and their doubles are the nearest" (
  twice: [Modest; 4],
  choices: [u8; 5],
) {
  for symbols in over_both_couplings(couple_four(twice.map(n => Int(n)), choices)) {
    expect total_of_squares(symbols) == Fraction.whole(1)
    for symbol in symbols {
      expect symbol.to_float().bits() == symbol.exact().to_float().bits()
    }
  }
}

test "squared coefficients of four spins total 1 when two of the spins are huge" {
  rows = couple_four([300_001, 1, 2, 200_000], [0, 1, 200, 1, 1])
  for symbols in over_both_couplings(rows) { expect total_of_squares(symbols) == Fraction.whole(1) }
}

test "a coefficient of four spins is the overlap of the two coupled states" (
  twice: [Small; 4],
  choices: [u8; 5],
) {
  rows = couple_four(twice.map(n => Int(n)), choices)
  [[a, b, c], [d, e, f], [g, h, i]] = rows

  var overlap = 0.0
  for ma in a.projections() {
    for mb in b.projections() {
      for md in d.projections() {
        (mc, mg) = (half(ma.twice + mb.twice), half(ma.twice + md.twice))
        (mf, mh) = (half(i.twice - mc.twice), half(i.twice - mg.twice))
        me = half(mf.twice - md.twice)
        overlap += clebsch_gordan([a, b, c], [ma, mb, mc]).to_float()
          * clebsch_gordan([d, e, f], [md, me, mf]).to_float()
          * clebsch_gordan([c, f, i], [mc, mf, i]).to_float()
          * clebsch_gordan([a, d, g], [ma, md, mg]).to_float()
          * clebsch_gordan([b, e, h], [mb, me, mh]).to_float()
          * clebsch_gordan([g, h, i], [mg, mh, i]).to_float()
      }
    }
  }

  expect (four_spin_recoupling(rows[0], rows[1], rows[2]).to_float() - overlap).abs() < 1e-14
}

test "a coefficient of four spins equals the one that goes the other way" (
  twice: [Medium; 4],
  choices: [u8; 5],
) {
  [[a, b, c], [d, e, f], [g, h, i]] = couple_four(twice.map(n => Int(n)), choices)
  expect four_spin_recoupling([a, b, c], [d, e, f], [g, h, i])
    == four_spin_recoupling([a, d, g], [b, e, h], [c, f, i])
}
