// Worked cases for the public calls, by subject. identities.tests has the laws that tie many
// symbols together.

import big { Integer, Nat }
import sim
import tasks
import ./src/samples { fraction }

type Radicand = Int where 1 <= it <= 4_294_967_295

fn row(text: Str) -> [Spin; 3] {
  [a, b, c] = text.words().list() else panic("a row has three spins")
  [Spin.parse(a), Spin.parse(b), Spin.parse(c)]
}

fn rows_of(text: Str) -> [[Spin; 3]; 3] {
  [top, middle, bottom] = text.split(';').list() else panic("a 9j symbol has three rows")
  [row(top), row(middle), row(bottom)]
}

fn nine_j_of(text: Str) -> Symbol {
  [top, middle, bottom] = rows_of(text)
  nine_j(top, middle, bottom)
}

fn three_j_value(j: Str, m: Str) -> Value { three_j(row(j), row(m)).exact() }

// The coefficient for a p electron and a d electron, where `totals` is L, S and J.
fn ls_to_jj(j1: Str, j2: Str, totals: Str) -> Symbol {
  four_spin_recoupling(row("1 1/2 {j1}"), row("2 1/2 {j2}"), row(totals))
}

const nine_j_zeros: List<(Text, Value)> = [
  ("1 1 1; 1 1 1; 1 1 -1", :forbidden(:negative_spin)),
  ("1 1 1; 1 1 1; 1 1 3", :forbidden(:triangle)),
  ("1 1 2; 1 1 2; 1 2 2", :forbidden(:parity)),
  ("1 1 1; 1 1 2; 2 2 2", :forbidden(:parity)),
  ("1/2 1 3/2; 1 3/2 3/2; 3/2 5/2 2", :cancelled),
]

fn expect_every_order_gives(factors: [Value], expected: Value) {
  for (x, y, z) in [(0, 1, 2), (0, 2, 1), (1, 0, 2), (1, 2, 0), (2, 0, 1), (2, 1, 0)] {
    expect factors[x].mul(factors[y]).mul(factors[z]) == expected
    expect factors[x].mul(factors[y].mul(factors[z])) == expected
  }
}

// Spins

expect whole(-2) == half(-4)
expect "{half(3)}" == "3/2"

test "the largest whole spin is 1,073,741,823" { expect "{whole(1_073_741_823)}" == "1073741823" }

test "asking for a whole spin that's out of range panics" {
  n = each(1_073_741_824, -1_073_741_824)
  sim.allow_panics(1)
  expect tasks.isolated(() => whole(n)) fails tasks.StopReport { reason: :panic, .. }
}

test "the largest spin couples with 0 to itself alone, and coupling it with 1/2 panics" {
  largest = half(2_147_483_647)
  expect largest.couplings(whole(0)) == [largest]

  sim.allow_panics(1)
  expect tasks.isolated(() => largest.couplings(half(1))) fails tasks.StopReport {
    reason: :panic,
    ..,
  }
}

test "a spin that can't be read says what's wrong" {
  expect "{SpinError.malformed}".contains("-3/2")
  expect "{SpinError.too_large}".contains("2147483647/2")
}

// 3j and 6j symbols

fn three_j_text(j: Str, m: Str) -> Text { "{three_j(row(j), row(m)).exact()}" }
fn six_j_text(top: Str, bottom: Str) -> Text { "{six_j(row(top), row(bottom)).exact()}" }

// These values are from SymPy 1.14.
test three_j_text {
  "0 0 0", "0 0 0"           => "1"
  "1/2 1/2 1", "1/2 -1/2 0"  => "1/6*sqrt(6)"
  "1/2 1/2 0", "-1/2 1/2 0"  => "-1/2*sqrt(2)"
  "2 2 2", "0 0 0"           => "-1/35*sqrt(70)"
  "2 6 4", "0 0 0"           => "1/143*sqrt(715)"
  "7/2 3 5/2", "-3/2 2 -1/2" => "1/42*sqrt(21)"
  "15 30 40", "2 2 -4"       => "-46874/73753995301407*sqrt(901437720350530)"
}

test six_j_text {
  "0 0 0", "0 0 0"         => "1"
  "1 1 1", "1 1 1"         => "1/6"
  "1/2 1/2 1", "1/2 1/2 0" => "1/2"
  "7/2 3 5/2", "2 3/2 3"   => "1/84*sqrt(3)"
  "8 8 8", "8 8 8"         => "-12219/965770"
  "20 20 20", "20 20 20"   => "-33188637458619/6598917336119836"
}

// 9j symbols

fn nine_j_text(rows: Str) -> Text { "{nine_j_of(rows).exact()}" }

test nine_j_text {
  "0 0 0; 0 0 0; 0 0 0"                   => "1"
  "1 1/2 1/2; 1 1/2 3/2; 1 1 1"           => "1/12"
  "1 1 1; 1 1 1; 1 1 0"                   => "1/18"
  "3 7/2 7/2; 5/2 2 3/2; 9/2 5/2 4"       => "419/646800*sqrt(110)"
  "5/2 2 3/2; 3 7/2 7/2; 9/2 5/2 4"       => "-419/646800*sqrt(110)"
  "8 8 8; 8 8 8; 8 8 8"                   => "57234457/93271169290"
  "17/2 19/2 7; 25/2 8 17/2; 8 21/2 19/2" => "11232115495301/39929553143172000"
  "15 15 30; 15 3 15; 15 18 20"           => "2329/1388132267982376*sqrt(1209517679370)"
}

test "a 9j symbol's double is the nearest, however much its terms cancel" {
  (rows, expected) = each(
    ("1 1/2 1/2; 1 1/2 3/2; 1 1 1", 0.08333333333333333),
    ("3 7/2 7/2; 5/2 2 3/2; 9/2 5/2 4", 0.006794231715882707),
    ("56 87/2 187/2; 67/2 42 81/2; 173/2 167/2 68", -5.300314452482799e-24),
    ("200 200 200; 200 200 200; 200 200 200", 1.2783353005450656e-7),
  )

  expect nine_j_of(rows).to_float() == expected and nine_j_of(rows).exact().to_float() == expected
}

test "transposing keeps a 9j symbol, and swapping two rows of an odd one negates it" {
  original = nine_j_of("3 7/2 7/2; 5/2 2 3/2; 9/2 5/2 4")
  expect nine_j_of("3 5/2 9/2; 7/2 2 5/2; 7/2 3/2 4") == original
  expect nine_j_of("5/2 2 3/2; 3 7/2 7/2; 9/2 5/2 4") == original.negated()
  expect original != original.negated()
}

test "a 9j symbol with a spin of 0 is a 6j symbol over a root" {
  symbol = nine_j_of("3 5/2 3/2; 1 3/2 3/2; 2 2 0")
  expect "{symbol.exact()}" == "2/525*sqrt(70)" and symbol.to_float() == 0.03187276291558383

  six = six_j(row("3 5/2 3/2"), row("3/2 1 2")).exact()
  expect "{six}" == "-4/105*sqrt(14)" and symbol.exact().mul(sqrt(20)) == six.negated()
}

test "a 9j symbol that's zero says why, and its double is 0.0" {
  for (rows, zero) in nine_j_zeros {
    for symbol in [nine_j_of(rows), nine_j_of(rows).negated()] {
      expect symbol.exact() == zero and symbol.to_float().bits() == 0
    }
  }
}

// Recoupling coefficients

// The coefficient for three spins of 1/2 with a total of 1/2.
fn three_halves_text(j12: Int, j23: Int) -> Text {
  "{recoupling([half(1); 3], whole(j12), whole(j23), half(1)).exact()}"
}

test three_halves_text {
  0, 0 => "-1/2"
  0, 1 => "1/2*sqrt(3)"
  1, 0 => "1/2*sqrt(3)"
  1, 1 => "1/2"
}

fn ls_to_jj_text(j1: Str, j2: Str, totals: Str) -> Text { "{ls_to_jj(j1, j2, totals).exact()}" }

test ls_to_jj_text {
  "1/2", "3/2", "1 0 1" => "1/3*sqrt(3)"
  "1/2", "3/2", "1 1 1" => "1/6*sqrt(6)"
  "1/2", "3/2", "2 1 1" => "1/2*sqrt(2)"
  "3/2", "3/2", "2 1 1" => "-1/5*sqrt(10)"
  "3/2", "5/2", "2 1 1" => "-1/10*sqrt(10)"
}

test "a coefficient of four spins can be negated before it's evaluated" {
  negated = ls_to_jj("3/2", "3/2", "2 1 1").negated()
  expect "{negated.exact()}" == "1/5*sqrt(10)" and negated.to_float() == 0.6324555320336759
  expect FloatTable(:nine_j, whole(3)).get(negated) is none
}

test "a coefficient of four spins is zero for the same cause as its 9j symbol" {
  expect ls_to_jj("1/2", "5/2", "2 1 1").exact() == :forbidden(:triangle)
  expect ls_to_jj("-1/2", "3/2", "2 1 1").exact() == :forbidden(:negative_spin)
  for (rows, zero) in nine_j_zeros {
    [top, middle, bottom] = rows_of(rows)
    coefficient = four_spin_recoupling(top, middle, bottom)
    expect coefficient.exact() == zero and coefficient.to_float().bits() == 0
  }
}

// Fractions

test "a fraction is made in lowest terms, from numbers of any length" {
  made = fraction(2, 4)
  expect "{made}" == "1/2" and made == made.mul(Fraction.whole(1))
  expect made == clebsch_gordan(row("1/2 1/2 1"), row("1/2 -1/2 0")).exact().squared()
  expect "{Fraction(Integer.from_int(3).shl(100), Nat.from_u64(9).shl(101))}" == "1/6"
}

test "a denominator of 0 panics" {
  numerator = each(-1, 0, 1)
  sim.allow_panics(1)
  expect tasks.isolated(() => fraction(numerator, 0)) fails tasks.StopReport { reason: :panic, .. }
}

test "the fraction 0 is the square of either kind of zero" {
  zero = fraction(0, 5)
  expect "{zero}" == "0"
  expect zero == Value.cancelled.squared() and zero == Value.forbidden(:triangle).squared()
}

test "turning 0 into a value panics" {
  sim.allow_panics(1)
  expect tasks.isolated(() => fraction(0, 5).to_value()) fails tasks.StopReport {
    reason: :panic,
    ..,
  }
}

test "a fraction near the smallest double rounds to even, keeps its sign and isn't zero" {
  (numerator, expected) = each((2, 5e-324), (1, 0.0), (-1, -0.0), (-3, -1e-323))
  tiny = Fraction(Integer.from_int(numerator), Nat.from_u64(1).shl(1075)).to_value()
  expect tiny.to_float().bits() == expected.bits() and not tiny.is_zero()
}

test "the most negative Int negates and squares without overflow" {
  negated = Fraction.whole(Int.min_value()).to_value().negated()
  expect "{negated}" == "9223372036854775808"
  expect "{negated.squared()}" == "85070591730234615865843651857942052864"
}

// Roots

fn sqrt_text(n: Int) -> Text { "{sqrt(n)}" }

test sqrt_text {
  1             => "1"
  2             => "1*sqrt(2)"
  12            => "2*sqrt(3)"
  4_293_001_441 => "65521"
  4_294_836_225 => "65535"
  4_294_967_295 => "1*sqrt(4294967295)"
}

test "asking for a root that's out of range panics" {
  n = each(Int.min_value(), -1, 0, 4_294_967_296, Int.max_value())
  sim.allow_panics(1)
  expect tasks.isolated(() => sqrt(n)) fails tasks.StopReport { reason: :panic, .. }
}

test "a root's double is the processor's square root" (n: Radicand) {
  expect sqrt(n).to_float() == F64(n).sqrt()
}

test "a root has no square left under it" (n: Radicand) {
  :nonzero(surd) = sqrt(n) else panic("a root isn't zero")
  inside = try surd.radicand.to_u64()
  for factor in 2..=inside.isqrt() { expect inside % (factor * factor) != 0 }
}

test "a root times itself is exactly its number" (n: Radicand) {
  expect "{sqrt(n).mul(sqrt(n))}" == "{n}" and sqrt(n).squared() == Fraction.whole(n)
}

// Products

test "the angular factor for two p electrons is exactly 1/5" {
  factor = sqrt(9).mul(three_j_value("1 2 1", "0 0 0")).mul(three_j_value("1 2 1", "-1 0 1"))
  expect "{factor}" == "1/5" and factor.to_float() == 0.2
}

test "a product compares equal to a coefficient with the same value" {
  product = sqrt(3).mul(three_j_value("1/2 1/2 1", "1/2 -1/2 0"))
  expect "{product}" == "1/2*sqrt(2)" and product.to_float() == 0.7071067811865476
  expect product == clebsch_gordan(row("1/2 1/2 1"), row("1/2 -1/2 0")).exact()
}

test "a product negates, squares and multiplies again" {
  product = sqrt(8).mul(six_j(row("0 1/2 1/2"), row("3/2 1 1")).exact())
  expect "{product}" == "-2/3*sqrt(3)" and "{product.negated()}" == "2/3*sqrt(3)"
  expect product.to_float() == -1.1547005383792515 and not product.is_zero()
  expect "{product.squared()}" == "4/3" and "{product.mul(product)}" == "4/3"
}

test "every order and grouping of a product compares equal, from a table or not" {
  (b, c) = (three_j(row("2 3 3"), row("0 0 0")), three_j(row("2 3 3"), row("-1 -1 2")))
  expected = sqrt(35).mul(b.exact()).mul(c.exact())
  expect "{expected}" == "1/21*sqrt(21)" and expected.to_float() == 0.2182178902359924

  stored = ExactTable(:three_j, whole(3))
  expect_every_order_gives([sqrt(35), b.exact(), c.exact()], expected)
  expect_every_order_gives([sqrt(35), try stored.get(b), try stored.get(c)], expected)
}

test "a fraction is a factor like any other, in every order and grouping" {
  factor = fraction(-6, 4).to_value()
  expect "{factor}" == "-3/2"

  product = factor.mul(sqrt(12)).mul(sqrt(2))
  expect "{product}" == "-3*sqrt(6)" and product.to_float() == -7.3484692283495345
  expect_every_order_gives([factor, sqrt(12), sqrt(2)], product)
}

test "the root of 12 multiplies to one form" {
  product = sqrt(12).mul(sqrt(2)).mul(sqrt(2))
  expect "{product}" == "4*sqrt(3)" and "{sqrt(12).mul(sqrt(3))}" == "6"
  expect_every_order_gives([sqrt(12), sqrt(2), sqrt(2)], product)
}

test "a third of the root of 3 is a symbol's value, and roots of 3 undo its powers" {
  factor = fraction(1, 3).to_value().mul(sqrt(3))
  expect "{factor}" == "1/3*sqrt(3)" and factor == three_j_value("1 1 0", "1 -1 0")

  var product = sqrt(1)
  for _ in 0..1000 { product = product.mul(factor) }
  for _ in 0..1000 { product = product.mul(sqrt(3)) }
  expect "{product}" == "1"
}

test "a 9j symbol multiplies a coefficient of four spins" {
  symbol = nine_j_of("3 7/2 7/2; 5/2 2 3/2; 9/2 5/2 4")
  product = symbol.exact().mul(ls_to_jj("3/2", "3/2", "2 1 1").exact())
  expect "{product}" == "-419/323400*sqrt(11)"
}

test "symbols with every spin 1,000 multiply" {
  j = row("1000 1000 1000")
  product = six_j(j, j).exact().mul(three_j(j, row("0 0 0")).exact())
  expect product.to_float() == -8.495371065473857e-9
}

test "a product that's too large for a double gives an infinity with its sign" {
  var product = sqrt(1)
  for _ in 0..1023 { product = product.mul(sqrt(4)) }
  expect product.to_float() == 8.98846567431158e307

  product = product.mul(sqrt(4))
  expect product.to_float() == F64.infinity() and product.negated().to_float() == -F64.infinity()
}

// Tables

test "a 9j table of spin 2 holds the small 9j symbols, and nothing else" {
  (floats, values) = (FloatTable(:nine_j, whole(2)), ExactTable(:nine_j, whole(2)))
  expect floats.size() == 868 and values.size() == 868

  for (rows, under) in [("1 1/2 1/2; 1 1/2 3/2; 1 1 1", 12), ("1 1 1; 1 1 1; 1 1 0", 18)] {
    symbol = nine_j_of(rows)
    expect floats.get(symbol) == 1.0 / F64(under)
    expect values.get(symbol) is some(value) and "{value}" == "1/{under}"
    expect FloatTable(:six_j, whole(2)).get(symbol) is none
    expect ExactTable(:six_j, whole(2)).get(symbol) is none
  }

  for (rows, zero) in nine_j_zeros {
    for symbol in [nine_j_of(rows), nine_j_of(rows).negated()] {
      expect floats.get(symbol)?.bits() == 0 and values.get(symbol) == zero
    }
  }

  for missing in [
    nine_j_of("3 7/2 7/2; 5/2 2 3/2; 9/2 5/2 4"),
    ls_to_jj("1/2", "3/2", "1 0 1"),
    ls_to_jj("1/2", "3/2", "1 1 1"),
    ls_to_jj("1/2", "3/2", "2 1 1"),
    six_j(row("1 1 1"), row("1 1 1")),
  ] {
    expect floats.get(missing) is none and values.get(missing) is none
  }
}

test "swapping a 9j symbol's rows and negating it each change its sign, from a table or not" {
  (floats, values) = (FloatTable(:nine_j, whole(3)), ExactTable(:nine_j, whole(3)))
  swapped = nine_j_of("1 3/2 3/2; 3 5/2 3/2; 2 2 0")
  for (symbol, text, float) in [
    (swapped, "-2/525*sqrt(70)", -0.03187276291558383),
    (swapped.negated(), "2/525*sqrt(70)", 0.03187276291558383),
  ] {
    expect "{symbol.exact()}" == text and symbol.to_float() == float
    expect values.get(symbol) == symbol.exact() and floats.get(symbol) == float
  }
}

test "a table of spin 0 has one entry, which a limit of 1 allows and a limit of 0 refuses" {
  kind = each(Kind.all)
  expect FloatTable(kind, whole(0), max_entries: 1).size() == 1
  expect ExactTable(kind, whole(0), max_entries: 1).size() == 1
  expect FloatTable(kind, whole(0), max_entries: 0) fails TooLarge { max_entries: 0 }
  expect ExactTable(kind, whole(0), max_entries: 0) fails TooLarge { max_entries: 0 }
}

test "a 9j table is refused just when it has too many entries" {
  expect FloatTable(:nine_j, whole(2), max_entries: 868).size() == 868
  expect ExactTable(:nine_j, whole(2), max_entries: 868).size() == 868
  expect FloatTable(:nine_j, whole(2), max_entries: 867) fails TooLarge { max_entries: 867 }
  expect ExactTable(:nine_j, whole(2), max_entries: 867) fails TooLarge { max_entries: 867 }
  expect FloatTable(:nine_j, whole(1000)) fails TooLarge { max_entries: 100_000_000 }
  expect ExactTable(:nine_j, whole(1000)) fails TooLarge { max_entries: 5_000_000 }
}

test "a table that's refused says what its limit was" {
  expect "{TooLarge { max_entries: 50 }}" == "the table needs more than max_entries, which is 50"
}

test "asking for a table of a negative spin panics" {
  kind = each(Kind.all)
  sim.allow_panics(2)
  expect tasks.isolated(() => FloatTable(kind, half(-1))) fails tasks.StopReport {
    reason: :panic,
    ..,
  }

  expect tasks.isolated(() => ExactTable(kind, half(-1))) fails tasks.StopReport {
    reason: :panic,
    ..,
  }
}
