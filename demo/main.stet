// A short tour of the package: a coupled state, a change from LS to jj coupling, a product, the two
// kinds of zero, a large symbol and a table.

import wigner { FloatTable, Fraction, Spin, half, whole }

// Writes the state |j m> of an electron with orbital spin l in terms of |ml, ms>.
fn print_state(l: Spin, j: Spin, m: Spin) {
  Console.print("The state |{j} {m}> of an electron with l = {l}:")
  var total = Fraction.whole(0)
  for ms in half(1).projections() {
    ml = half(m.twice - ms.twice)
    coefficient = wigner.clebsch_gordan([l, half(1), j], [ml, ms, m]).exact()
    total = total.add(coefficient.squared())
    Console.print("  {coefficient} |{ml}, {ms}>, with probability {coefficient.squared()}")
  }

  Console.print("  The probabilities total {total}.")
}

// Writes the state |L S J> of two electrons in terms of |j1, j2>.
fn print_in_jj(l1: Spin, l2: Spin, totals: [Spin; 3]) {
  Console.print(
    "The state |{totals[0]} {totals[1]} {totals[2]}> of electrons with l = {l1} and {l2}:"
  )
  s = half(1)
  for j1 in l1.couplings(s) {
    for j2 in l2.couplings(s) {
      coefficient = wigner.four_spin_recoupling([l1, s, j1], [l2, s, j2], totals).exact()
      if not coefficient.is_zero() { Console.print("  {coefficient} |{j1}, {j2}>") }
    }
  }
}

// Writes the angular factor for two p electrons, which doubles would give as 0.19999999999999998.
fn print_angular_factor() {
  j = [whole(1), whole(2), whole(1)]
  factor = wigner.sqrt(9)
    .mul(wigner.three_j(j, [whole(0); 3]).exact())
    .mul(wigner.three_j(j, [whole(-1), whole(0), whole(1)]).exact())
  Console.print("An angular factor for two p electrons is {factor}, or {factor.to_float()}.")
}

fn print_three_j(j: [Spin; 3], m: [Spin; 3]) {
  symbol = wigner.three_j(j, m)
  answer = match symbol.exact() {
    :forbidden(rule) => "0, because {rule.description}"
    :cancelled => "0, because its terms cancel"
    :nonzero(surd) => "{surd.fraction} times the root of {surd.radicand}, or {symbol.to_float()}"
  }

  Console.print("({j[0]} {j[1]} {j[2]}; {m[0]} {m[1]} {m[2]}) is {answer}.")
}

fn main() {
  print_state(whole(1), Spin.parse("3/2"), Spin.parse("1/2"))
  print_in_jj(whole(1), whole(2), [whole(2), whole(1), whole(1)])
  print_angular_factor()

  print_three_j([whole(2), whole(2), whole(2)], [whole(0), whole(0), whole(0)])
  print_three_j([whole(1), whole(1), whole(3)], [whole(0), whole(0), whole(0)])
  print_three_j([whole(3), whole(3), whole(2)], [whole(2), whole(-2), whole(0)])

  // This sum's terms are some 90 digits longer than its total, so doubles couldn't add them up.
  large = wigner.six_j([whole(600); 3], [whole(600); 3])
  Console.print("The 6j symbol with every spin 600 is {large.to_float()}.")

  stored = FloatTable(:six_j, whole(4))
  symbol = wigner.six_j([whole(1); 3], [whole(1); 3])
  value = stored.get(symbol) else symbol.to_float()
  Console.print(
    "A table of {stored.size()} entries says that the one with every spin 1 is {value}."
  )
}
