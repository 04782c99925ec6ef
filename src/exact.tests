import ./agreement { check_six_j, times_2_to_1200 }
import ./samples

type Word = u64 where it > 0

// A double's last 52 bits, and how far a number is from it to the next, in 1024ths.
type Mantissa = u64 where it < 1 << 52
type Way = Int where 0 < it < 1024

test "a subnormal double isn't left to exact arithmetic, which is far slower" {
  symbol = samples.three_j([20_000, 20_000, 40_000], [5346, -5346, 0])
  expect evaluate(Series.of(samples.shape_of(symbol))).estimate_size() == 3.637005e-318
}

test "a symbol that's near a midpoint is rounded by its exact value" {
  for rows in samples.six_js_near_midpoints {
    check_six_j(rows)
    shape = samples.shape_of(samples.six_j(rows.top, rows.bottom))
    expect evaluate(Series.of(shape)).estimate_size() is none
  }
}

// Checks the number that's this far from one double to the next, with a spare factor on each side.
fn check_estimate(below: F64, way: Way, spare: Word) {
  above = below.nextafter(2.0)
  sum = times_2_to_1200(below).mul_int(1024 - way).add(times_2_to_1200(above).mul_int(way))
  number = Unreduced {
    sum,
    numerator: Factors { words: [spare] },
    denominator: Factors { words: List.filled(22, u64(1) << 55) + [spare, spare] },
    radicand: Factors { words: [spare, spare] },
  }

  expected: F64? = if way < 512 { below } else if way > 512 { above } else { none }
  expect number.estimate_size() == expected
}

test "at every size, only an unreduced number that's near a midpoint is left to exact arithmetic" (
  mantissa: Mantissa,
  way: Way,
  spare: Word,
) {
  for exponent in 0..1023 {
    check_estimate(F64.from_bits(u64(exponent) << 52 | mantissa), way, spare)
  }
}

test "next to zero and to the smallest normal double, only a midpoint is left to exact arithmetic" {
  below = F64.from_bits(each(0, 1, (1 << 52) - 2, (1 << 52) - 1, 1 << 52))
  check_estimate(below, each(1, 255, 257, 511, 512, 513, 767, 769, 1023), 3)
}

test "an unreduced number at a midpoint, or a hair from one, is rounded by its exact value" {
  (hair, expected) = each((-1, 1.0), (0, 1.0), (1, 1.0 + F64.epsilon()))
  sum = big.Integer.from_int((1 << 53) + 1).shl(126 - 53).add_int(hair)
  denominator = Factors { words: [1 << 63, 1 << 63] }
  expect Unreduced { sum, numerator: Factors {}, denominator, radicand: Factors {} }.to_float()
    == expected
}
