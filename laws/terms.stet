// The terms that several kinds of law use. Every number that's read from a Spin is twice that spin.

part of proved

spec fn twice(row: [Spin; 3]) -> [Int; 3] { [row[0].twice, row[1].twice, row[2].twice] }

spec fn total(row: [Spin; 3]) -> Int { row[0].twice + row[1].twice + row[2].twice }

spec fn has_negative(row: [Spin; 3]) -> Bool {
  row[0].twice < 0 or row[1].twice < 0 or row[2].twice < 0
}

spec fn is_triad(a: Spin, b: Spin, c: Spin) -> Bool {
  (a.twice - b.twice).abs() <= c.twice <= a.twice + b.twice
    and (a.twice + b.twice + c.twice) % 2 == 0
}

spec fn is_state(j: Spin, m: Spin) -> Bool {
  m.twice.abs() <= j.twice and (j.twice - m.twice) % 2 == 0
}

spec fn can_couple(j: [Spin; 3], m: [Spin; 3]) -> Bool {
  is_triad(j[0], j[1], j[2])
    and total(m) == 0
    and is_state(j[0], m[0])
    and is_state(j[1], m[1])
    and is_state(j[2], m[2])
}

spec fn has_four_triads(top: [Spin; 3], bottom: [Spin; 3]) -> Bool {
  (a, b, c, d, e, f) = (top[0], top[1], top[2], bottom[0], bottom[1], bottom[2])
  is_triad(a, b, c) and is_triad(a, e, f) and is_triad(d, b, f) and is_triad(d, e, c)
}

// A 3j symbol's formula is multiplied by -1 to this power.
spec fn phase(j: [Spin; 3], m: [Spin; 3]) -> Int { (j[0].twice - j[1].twice - m[2].twice) / 2 }

spec fn nine_of(rows: [[Spin; 3]; 3]) -> Nine {
  ([a, b, c], [d, e, f], [g, h, i]) = (twice(rows[0]), twice(rows[1]), twice(rows[2]))
  Nine { a, b, c, d, e, f, g, h, i }
}

spec fn columns_of(rows: [[Spin; 3]; 3]) -> [[Spin; 3]; 3] {
  [[a, b, c], [d, e, f], [g, h, i]] = rows
  [[a, d, g], [b, e, h], [c, f, i]]
}

spec fn is_odd_in_all(rows: [[Spin; 3]; 3]) -> Bool {
  (total(rows[0]) + total(rows[1]) + total(rows[2])) % 4 != 0
}
