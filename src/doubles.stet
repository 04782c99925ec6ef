// How claims compare doubles.

// Says that two doubles are the same, except that one may be 0.0 and the other -0.0.
pub spec fn is_same_number(a: F64, b: F64) -> Bool { a == b or a.is_nan() and b.is_nan() }
