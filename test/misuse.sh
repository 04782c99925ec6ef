#!/bin/sh
# A program that imports the package can read a value's parts, but can't build or change one.

mkdir -p tmp
folder=$(mktemp -d tmp/misuse_XXXXXX) || exit 1
trap 'rm -r "$folder"' EXIT
status=0

# Checks a program that has these lines, and leaves what stet says in $folder/said.
compiles() {
  cat > "$folder/main.stet" <<END
import big { Integer, Nat }
import wigner { Fraction, Surd, Value }

fn main() {
  var value = wigner.sqrt(3)
  :nonzero(given) = copy value else return
  var surd = given, fraction = Fraction.whole(1)
  $1
  Console.print("{value} {surd.fraction} {surd.radicand} {fraction}")
}
END
  stet check "$folder/main.stet" > "$folder/said" 2>&1
}

wrong() {
  echo "wrong: $1"
  grep error "$folder/said"
  status=1
}

allowed() {
  if compiles "$2"; then echo "right: it can $1"; else wrong "it can't $1"; fi
}

# The first error has to be about who may write a field, so that a slip in this file doesn't pass.
refused() {
  if compiles "$2"; then
    wrong "it can $1"
  elif grep -m 1 'error:' "$folder/said" | grep -qE 'error: (private-field|not-public):'; then
    echo "right: it can't $1"
  else
    wrong "it can't $1, but for another reason"
  fi
}

allowed "read the parts" \
  'Console.print("{fraction.numerator.magnitude} {fraction.denominator} {surd.radicand.limbs}")'
allowed "take a value apart" \
  'Surd { fraction: Fraction { numerator, denominator }, radicand } = surd
  Console.print("{numerator} {denominator} {radicand}")'
allowed "compare values, print a Surd and use a value as a key" \
  'Console.print("{surd == given} {fraction == surd.fraction} {surd} {Set.of([value]).size}")'

refused "build 1*sqrt(12)" 'value = :nonzero(Surd { fraction, radicand: Nat.from_u64(12) })'
refused "build 0*sqrt(2)" \
  'value = :nonzero(Surd { fraction: Fraction.whole(0), radicand: Nat.from_u64(2) })'
refused "build -1*sqrt(0)" \
  'value = :nonzero(Surd { fraction: Fraction.whole(-1), radicand: Nat.zero() })'
refused "build 2/4" \
  'fraction = Fraction { numerator: Integer.from_int(2), denominator: Nat.from_u64(4) }'
refused "copy a value with another radicand" 'surd = Surd { ..surd, radicand: Nat.from_u64(12) }'
refused "copy a fraction with another denominator" \
  'fraction = Fraction { ..Fraction.whole(2), denominator: Nat.from_u64(4) }'
refused "set a radicand" 'surd.radicand = Nat.from_u64(12)'
refused "set a value's fraction" 'surd.fraction = Fraction.whole(0)'
refused "set a numerator" 'fraction.numerator = Integer.from_int(2)'
refused "set a denominator" 'fraction.denominator = Nat.from_u64(4)'
refused "edit the digits inside a value" \
  'if edit value is :nonzero(inner) { inner.radicand.limbs.clear() }'
refused "edit a part through a pattern" \
  'if edit value is :nonzero(Surd { radicand, .. }) { radicand = Nat.zero() }'
refused "call what the package builds a value with" \
  'surd = Surd.from_parts(fraction, Nat.from_u64(12))'
refused "call what it builds a fraction with" \
  'fraction = Fraction.from_parts(Integer.from_int(2), Nat.from_u64(4))'

exit $status
