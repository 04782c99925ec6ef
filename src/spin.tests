test "spins are read as fractions or decimals" {
  for (text, twice) in [("2", 4), ("+2.0", 4), ("-3/2", -3), ("4/2", 4), ("1.5", 3), ("-0.5", -1)] {
    expect Spin.parse(text) == Spin { twice }
  }
}

test "text that isn't a whole or half-whole number is refused as malformed" {
  text = each("", "-", "1/3", "1.25", "1.5/2", "/2", ".5", " 1", "--1", "-+1", "1/-2", "x")
  expect Spin.parse(text) fails :malformed
}

test "a spin that's out of range is refused as too large" {
  expect Spin.parse("-1073741823.5") == Spin { twice: -2147483647 }
  text = each("1073741824", "-2147483648/2", "9223372036854775807", "99999999999999999999")
  expect Spin.parse(text) fails :too_large
}

test "a spin reads back from what it prints" (spin: Spin) { expect Spin.parse("{spin}") == spin }

test "projections and couplings go up in whole steps" {
  expect "{Spin { twice: 3 }.projections()}" == "[-3/2, -1/2, 1/2, 3/2]"
  expect "{Spin { twice: 2 }.couplings(Spin { twice: 5 })}" == "[3/2, 5/2, 7/2]"
  expect Spin { twice: -1 }.projections().is_empty()
  expect Spin { twice: -1 }.couplings(Spin { twice: 4 }).is_empty()
}
