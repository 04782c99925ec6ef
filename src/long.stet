// What the package needs of long numbers, beyond the `big` package's own methods.

import big { Integer, Nat, NatDivision }

pub fn divide(number: Nat, divisor: Nat) -> NatDivision {
  number.div_rem(divisor) else panic("a divisor isn't zero")
}

pub fn multiply(number: Integer, factor: Nat) -> Integer {
  Integer.from_sign_and_magnitude(number.negative, number.magnitude.mul(factor))
}

pub fn is_one(number: Nat) -> Bool { number.to_u64() == 1 }
