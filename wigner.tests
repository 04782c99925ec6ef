expect whole(-2) == half(-4)
expect "{half(3)}" == "3/2"

fn row(text: Str) -> [Spin; 3] {
  [a, b, c] = text.words().list() else panic("a row has three spins")
  [Spin.parse(a), Spin.parse(b), Spin.parse(c)]
}

fn three_j_text(j: Str, m: Str) -> Text { "{three_j(row(j), row(m)).exact()}" }
fn six_j_text(top: Str, bottom: Str) -> Text { "{six_j(row(top), row(bottom)).exact()}" }

// These values are from SymPy 1.14.
test three_j_text {
  "0 0 0", "0 0 0"           => "1"
  "1/2 1/2 1", "1/2 -1/2 0"  => "1/6*sqrt(6)"
  "1/2 1/2 0", "-1/2 1/2 0"  => "-1/2*sqrt(2)"
  "2 2 2", "0 0 0"           => "-1/35*sqrt(70)"
  "2 6 4", "0 0 0"           => "1/143*sqrt(715)"
  "7/2 3 5/2", "-3/2 2 -1/2" => "1/42*sqrt(21)"
  "15 30 40", "2 2 -4"       => "-46874/73753995301407*sqrt(901437720350530)"
}

test six_j_text {
  "0 0 0", "0 0 0"         => "1"
  "1 1 1", "1 1 1"         => "1/6"
  "1/2 1/2 1", "1/2 1/2 0" => "1/2"
  "7/2 3 5/2", "2 3/2 3"   => "1/84*sqrt(3)"
  "8 8 8", "8 8 8"         => "-12219/965770"
  "20 20 20", "20 20 20"   => "-33188637458619/6598917336119836"
}

test "a refusal says what's wrong" {
  expect "{SpinError.malformed}".contains("-3/2")
  expect "{SpinError.too_large}".contains("2147483647/2")
  expect "{TooLarge { max_entries: 50 }}" == "the table needs more than max_entries, which is 50"
}
