// A lemma that equal factors give equal products.

part of proved

proof fn products_chain(found: Rational, a: Rational, b: Rational, c: Rational, d: Rational) {
  require found.equals(a.times(b)), a.equals(c), b.equals(d)

  claim found.equals(c.times(d))
}
