// Whole and half-whole quantum numbers.

// Twice a spin fits in 32 bits with its sign. Every number whose factorial a symbol needs then fits
// in a u32, so any two of them multiply within a word.
pub const max_twice = (1 << 31) - 1

pub type Twice = Int where -max_twice <= it <= max_twice

// A spin j or its projection m, which is a multiple of 1/2. It prints as "2" or "-3/2".
pub data Spin { twice: Twice }

// The text isn't a spin, or is one that's out of range.
pub type SpinError = malformed | too_large

SpinError is Shown {
  fn text(self) -> Text {
    match self {
      :malformed => "a spin is a whole or half-whole number, such as 2, -3/2 or 1.5"
      :too_large => "a spin can't be beyond {max_twice}/2"
    }
  }
}

pub Spin is Shown {
  fn text(self) -> Text {
    if @twice % 2 == 0 { "{@twice / 2}" } else { "{@twice}/2" }
  }
}

// Reads a spin that's written as "2", "-3/2", "1.5" or "2.0".
pub fn Spin.parse(text: Str) -> Spin fails SpinError {
  if text.strip_suffix("/2") is some(numerator) { return from_digits(numerator, 1, 0) }
  if text.strip_suffix(".5") is some(whole) { return from_digits(whole, 2, 1) }
  from_digits(text.trim_suffix(".0"), 2, 0)
}

// Returns the spin whose size in halves is the number times `scale`, plus `extra`.
fn from_digits(number: Str, scale: u8, extra: u8) -> Spin fails SpinError {
  is_negative = number.starts_with("-")
  digits = if is_negative { number.trim_prefix("-") } else { number.trim_prefix("+") }
  if digits.is_empty() or not digits.bytes.all(byte => byte.is_digit()) { fail :malformed }

  size = digits.to_int() else fail :too_large
  if size > max_twice { fail :too_large }
  halves = size * scale + extra
  twice = Twice.of(if is_negative { -halves } else { halves }) else fail :too_large
  Spin { twice }
}

pub fn Spin.negated(self) -> Spin { Spin { twice: -@twice } }

// Returns -j, -j + 1 and so on up to j.
pub fn Spin.projections(self) -> List<Spin> { ladder(-@twice, @twice) }

// Returns the total spins that this one and another can couple to, from |j1 - j2| up to j1 + j2.
pub fn Spin.couplings(self, other: Spin) -> List<Spin> {
  require @twice + other.twice <= max_twice

  ladder((@twice - other.twice).abs(), @twice + other.twice)
}

fn ladder(lowest: Int, highest: Int) -> List<Spin> {
  var spins = List<Spin>()
  for twice in lowest..=highest by 2 { spins.push(Spin { twice }) }
  spins
}
