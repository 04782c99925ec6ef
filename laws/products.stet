// Products don't depend on order or grouping, and keep a zero's cause. A root is positive, and
// times itself is its number. That a product is the right number is a claim of `Value.mul`.

part of proved

// Says that two values are the same number, and if it's zero, that they name the same cause.
spec fn are_same_value(a: Value, b: Value) -> Bool {
  a.signed_square().equals(b.signed_square()) and if a.is_zero() or b.is_zero() { a == b }
}

pub proof fn order_does_not_matter(a: Value, b: Value) {
  claim if a.mul(b) returns ab and b.mul(a) returns ba { are_same_value(ab, ba) }
}

pub proof fn grouping_does_not_matter(a: Value, b: Value, c: Value) {
  claim if a.mul(b) returns ab
      and b.mul(c) returns bc
      and ab.mul(c) returns left
      and a.mul(bc) returns right {
    are_same_value(left, right)
  }

  if a.mul(b) returns ab
      and b.mul(c) returns bc
      and ab.mul(c) returns left
      and a.mul(bc) returns right {
    (x, y, z) = (a.signed_square(), b.signed_square(), c.signed_square())
    products_chain(left.signed_square(), ab.signed_square(), z, x.times(y), z)
    products_chain(right.signed_square(), x, bc.signed_square(), x, y.times(z))
    prove x.times(y).times(z) == x.times(y.times(z))
    rational.equality_chains(left.signed_square(), x.times(y).times(z), right.signed_square())
  }
}

// A zero's cause is never made up, and a broken rule is never reported as cancellation.
pub proof fn zero_products_keep_a_cause(a: Value, b: Value) {
  claim if a.mul(b) returns found {
    (if found.is_zero() { found == a or found == b })
      and (found is :forbidden(_)) == (a is :forbidden(_) or b is :forbidden(_))
  }
}

pub proof fn roots_are_positive(n: Int) {
  require 1 <= n <= 4_294_967_295

  claim if sqrt(n) returns root { root is :nonzero(surd) and surd.fraction.rational().over > 0 }
}

pub proof fn root_times_itself_is_the_number(n: Int) {
  spec number = Rational { over: n }

  require 1 <= n <= 4_294_967_295

  claim if sqrt(n) returns root and root.mul(root) returns found {
    is_value(found, number.signed_square())
  }

  if sqrt(n) returns root and root.mul(root) returns found {
    products_chain(
      found.signed_square(),
      root.signed_square(),
      root.signed_square(),
      number,
      number,
    )
  }
}
