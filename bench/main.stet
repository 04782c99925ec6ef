// Times random symbols of several sizes, a few very large ones, and then products and roots.

import random
import wigner { FloatTable, Spin, Symbol, half, whole }

data Rows { top: [Spin; 3], bottom: [Spin; 3] }

fn random_three_j(edit rng: random.Rng, max_spin: Int) -> Rows {
  loop {
    j = [rng.below(2 * max_spin + 1), rng.below(2 * max_spin + 1), rng.below(2 * max_spin + 1)]
    (m1, m2) = (2 * rng.below(j[0] + 1) - j[0], 2 * rng.below(j[1] + 1) - j[1])
    rows = Rows {
      top: [half(j[0]), half(j[1]), half(j[2])],
      bottom: [half(m1), half(m2), half(-m1 - m2)],
    }

    if wigner.three_j(rows.top, rows.bottom).broken_rule() is none { return rows }
  }
}

fn random_six_j(edit rng: random.Rng, max_spin: Int) -> Rows {
  loop {
    j = List.filled_by(6, _ => half(rng.below(2 * max_spin + 1)))
    rows = Rows { top: [j[0], j[1], j[2]], bottom: [j[3], j[4], j[5]] }
    if wigner.six_j(rows.top, rows.bottom).broken_rule() is none { return rows }
  }
}

fn nine_j(rows: [[Spin; 3]; 3]) -> Symbol { wigner.nine_j(rows[0], rows[1], rows[2]) }

fn random_nine_j(edit rng: random.Rng, max_spin: Int) -> [[Spin; 3]; 3] {
  loop {
    j = List.filled_by(9, _ => half(rng.below(2 * max_spin + 1)))
    rows = [[j[0], j[1], j[2]], [j[3], j[4], j[5]], [j[6], j[7], j[8]]]
    if nine_j(rows).broken_rule() is none { return rows }
  }
}

// Prints the mean time for a case. The checksum keeps the work from being dropped.
fn time<Case>(name: Str, cases: [Case], work: fn(Case) -> F64) {
  start = Clock.monotonic()
  var checksum = 0.0, rounds = 0
  while Clock.monotonic() - start < 300ms {
    checksum = 0.0
    for rows in cases { checksum += work(rows) }
    rounds += 1
  }

  micros = (Clock.monotonic() - start).float_seconds() * 1e6 / F64(rounds * cases.size)
  Console.print("{name.pad_end(32)}{micros.to_fixed(3).pad_start(14)} us   ({checksum})")
}

fn time_both<Case>(name: Str, cases: [Case], symbol_of: fn(Case) -> Symbol) {
  time("{name}, double", cases, rows => symbol_of(rows).to_float())
  time("{name}, exact", cases, rows => F64(Int(symbol_of(rows).exact().is_zero())))
}

fn time_table(edit rng: random.Rng, max_spin: Int) {
  start = Clock.monotonic()
  stored = FloatTable(:six_j, whole(max_spin))
  Console.print(
    "A 6j table up to {max_spin} has {stored.size()} entries, and took {Clock.monotonic() - start}"
  )

  cases = List.filled_by(10_000, _ => random_six_j(edit rng, max_spin))
  time("6j up to {max_spin}, table", cases, rows => {
    stored.get(wigner.six_j(rows.top, rows.bottom)) else panic("it's within the table's spin")
  })
}

fn time_nine_js(edit rng: random.Rng) {
  for max_spin in [5, 15, 200] {
    cases = List.filled_by(1000, _ => random_nine_j(edit rng, max_spin))
    time_both("9j up to {max_spin}", cases, nine_j)
  }

  for j in [200, 1000] { time_both("9j, all {j}", [[[whole(j); 3]; 3]], nine_j) }

  start = Clock.monotonic()
  stored = FloatTable(:nine_j, whole(4))
  Console.print(
    "A 9j table up to 4 has {stored.size()} entries, and took {Clock.monotonic() - start}"
  )

  cases = List.filled_by(10_000, _ => random_nine_j(edit rng, 4))
  time("9j up to 4, table", cases, rows => {
    stored.get(nine_j(rows)) else panic("it's within the table's spin")
  })
}

fn time_products(edit rng: random.Rng) {
  for max_spin in [15, 200] {
    values = List.filled_by(2000, _ => {
      rows = random_six_j(edit rng, max_spin)
      wigner.six_j(rows.top, rows.bottom).exact()
    })

    time("product of two 6j up to {max_spin}", List.filled_by(1000, at => 2 * at), at => {
      F64(Int(values[at].mul(values[at + 1]).is_zero()))
    })
  }

  for n in [35, 4_294_967_295] {
    time(
      "root of {n}",
      List.filled_by(10, at => n - at),
      near => F64(Int(wigner.sqrt(near).is_zero())),
    )
  }
}

fn main() {
  var rng = random.new(1)
  for max_spin in [5, 15, 50, 200, 1000] {
    three_js = List.filled_by(10_000, _ => random_three_j(edit rng, max_spin))
    six_js = List.filled_by(10_000, _ => random_six_j(edit rng, max_spin))
    time_both("3j up to {max_spin}", three_js, rows => wigner.three_j(rows.top, rows.bottom))
    time_both("6j up to {max_spin}", six_js, rows => wigner.six_j(rows.top, rows.bottom))
  }

  for max_spin in [10, 20] { time_table(edit rng, max_spin) }

  // Equal spins give the longest sums.
  for j in [1000, 10_000, 50_000] {
    top = [whole(j); 3]
    bottom = [whole(1), whole(-1), whole(0)]
    time_both("3j, all {j}", [Rows { top, bottom }], rows => wigner.three_j(rows.top, rows.bottom))
    time_both(
      "6j, all {j}",
      [Rows { top, bottom: top }],
      rows => wigner.six_j(rows.top, rows.bottom),
    )
  }

  time_nine_js(edit rng)
  time_products(edit rng)
}
