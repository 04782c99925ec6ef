# wigner

This Stet package works out the coefficients that combine angular momenta in quantum chemistry and physics. Those are Wigner's 3j, 6j and 9j symbols, and the Clebsch-Gordan and recoupling coefficients, for whole and half-whole spins.

Their formulas are alternating sums whose terms nearly cancel, so doubles lose all their digits at large spins. This package adds the terms in long integers. It gives you the exact value, which is a fraction times a square root, or the double that's nearest to that.

## Evaluating a symbol
Add the package to your project with `stet add PATH/TO/wigner local/wigner`. Make a symbol from its rows of spins, where `whole(n)` is n and `half(n)` is n/2, and then ask for its exact value or its double. Each comment beside a `print` shows what it prints.

```stet
import local/wigner { FloatTable, half, whole }

fn main() {
  // The 3j symbol (1/2 1/2 1; 1/2 -1/2 0).
  symbol = wigner.three_j([half(1), half(1), whole(1)], [half(1), half(-1), whole(0)])
  Console.print("{symbol.exact()}")  // 1/6*sqrt(6)
  Console.print("{symbol.to_float()}")  // 0.408248290463863

  // A zero says what caused it.
  match wigner.six_j([whole(2); 3], [half(3); 3]).exact() {
    :forbidden(rule) => Console.print("zero, because {rule.description}")
    :cancelled => Console.print("zero by cancellation")  // zero by cancellation
    :nonzero(surd) => Console.print("{surd.fraction} times the root of {surd.radicand}")
  }

  // A table works out every symbol up to some spin in advance.
  stored = FloatTable(:three_j, whole(10))
  Console.print("{stored.get(symbol) else symbol.to_float()}")  // 0.408248290463863
}
```

To change from LS to jj coupling, give `four_spin_recoupling` the rows l1 s1 j1, l2 s2 j2 and L S J. This writes the state with L = 2, S = 1 and J = 1, of a p electron and a d electron, in terms of j1 and j2:

```stet
import local/wigner { half, whole }

fn main() {
  (l1, l2, s) = (whole(1), whole(2), half(1))
  totals = [whole(2), whole(1), whole(1)]
  for j1 in l1.couplings(s) {
    for j2 in l2.couplings(s) {
      coefficient = wigner.four_spin_recoupling([l1, s, j1], [l2, s, j2], totals)
      Console.print("({j1}, {j2}): {coefficient.exact()}")
    }
  }
}
```
```text
(1/2, 3/2): 1/2*sqrt(2)
(1/2, 5/2): 0
(3/2, 3/2): -1/5*sqrt(10)
(3/2, 5/2): -1/10*sqrt(10)
```

Exact values multiply, so a matrix element needn't be finished in doubles. This angular factor for two p electrons is the root of (2l + 1)(2l' + 1) times two 3j symbols:

```stet
import local/wigner { whole }

fn main() {
  j = [whole(1), whole(2), whole(1)]
  factor = wigner.sqrt(9)
    .mul(wigner.three_j(j, [whole(0); 3]).exact())
    .mul(wigner.three_j(j, [whole(-1), whole(0), whole(1)]).exact())
  Console.print("{factor}")  // 1/5
  Console.print("{factor.to_float()}")  // 0.2
}
```

To bring in a factor such as 1/3, make a fraction and turn it into a value:

```stet
import big { Integer, Nat }
import local/wigner { Fraction }

fn main() {
  third = Fraction(Integer.from_int(2), Nat.from_u64(6))
  Console.print("{third}")  // 1/3
  Console.print("{third.to_value().mul(wigner.sqrt(12))}")  // 2/3*sqrt(3)
}
```

Each nonzero value and each fraction has one form, so `==` compares them as numbers. You can read a `Surd`'s `fraction` and `radicand`, and a `Fraction`'s `numerator` and `denominator`, but can't change them or build either from them with braces. To take one apart with a pattern, give it a name first. A value or a fraction has no saved format, such as `Bytes`, since reading one back would build it from parts.

demo/main.stet is a longer example.

## The calls
| Call | What it gives |
|-|-|
| `whole(n)`, `half(n)`, `Spin.parse("3/2")` | The spin or projection n, n/2, or one read from text |
| `j.projections()`, `j1.couplings(j2)` | -j to j, and \|j1 - j2\| to j1 + j2 |
| `three_j(j, m)`, `six_j(top, bottom)` | A Symbol, from its two rows of three spins |
| `nine_j(top, middle, bottom)` | A Symbol, from its three rows of three spins |
| `clebsch_gordan(j, m)` | The Symbol ⟨j1 m1, j2 m2 \| j3 m3⟩ |
| `recoupling(j, j12, j23, total)` | The Symbol ⟨(j1 j2) j12, j3; total \| j1, (j2 j3) j23; total⟩, which is a normalized 6j symbol |
| `four_spin_recoupling([a, b, c], [d, e, f], [g, h, i])` | The Symbol ⟨(a b) c, (d e) f; i \| (a d) g, (b e) h; i⟩, which is a normalized 9j symbol |
| `symbol.exact()` | A Value: `:forbidden(rule)`, `:cancelled` or `:nonzero(surd)` |
| `symbol.to_float()`, `value.to_float()` | The nearest double. For a product that's too large, an infinity with its sign |
| `symbol.broken_rule()` | The selection rule that makes it zero, if any, without summing |
| `sqrt(n)` | The Value of the root of n, which has to be from 1 to 4,294,967,295. Any other n panics |
| `value.mul(other)` | The product, as a Value. If it's zero, it has the cause of a zero factor |
| `value.squared()` | A Fraction, which has `add` and `mul` |
| `Fraction(numerator, denominator)`, `Fraction.whole(n)` | A Fraction in lowest terms, from a `big.Integer` and a `big.Nat` of any length, or from an Int. A denominator of 0 panics |
| `fraction.to_value()` | Its Value. The fraction 0 panics, since that zero would have no cause |
| `FloatTable(kind, max_spin)`, `ExactTable(kind, max_spin)` | Every `:three_j`, `:six_j` or `:nine_j` symbol up to that spin. Those related by a symmetry share an entry. The three kinds have 72, 144 and 72 symmetries |
| `stored.get(symbol)` | Its double or its Value, or none if the table doesn't hold it |

Nothing needs setting up, and no state is shared between calls. Twice a spin has to be less than 2^31.

A double of 0.0 doesn't say why it's zero, and with spins in the hundreds it may be a value that's too small for any other double. `exact()` tells these apart.

## Speed
All of these times are for one core of an AMD EPYC. This table is from bench/main.stet. A 3j symbol takes from half as long as a 6j symbol to about as long.

| Spins | 6j double | 6j exact | 9j, double or exact |
|-|-|-|-|
| From a table | 0.025 µs | | 0.3 µs for a double |
| Random, up to 15 | 0.06 µs | 0.6 µs | 20 µs |
| Random, up to 200 | 3 µs | 4 µs | 2 ms |
| All 1,000 | 0.2 ms | 0.25 ms | 0.8 s |
| All 50,000 | 0.5 s | 0.6 s | |

The time for the longest sums grows as the square of the spins for 3j and 6j symbols, and as the cube for 9j symbols. Even a short sum takes a few seconds at the largest spin. With spins in the millions, an exact value can have millions of digits, and take tens of times as long as a 3j or 6j symbol's double. One such double in several thousand needs the exact value too.

**A 9j symbol can take minutes once its spins reach about 5,000.** With one spin as small as 10, that starts when the others are about 100,000, and with a spin of 0 at a few hundred thousand. Its double is rounded from its exact value, and each term needs three exact 6j symbols, so even a short sum can be slow. Flat rows get no short cut.

| Symbol | j | Time |
|-|-|-|
| Every spin j | 5,000 | 80 s |
| {j j 2j; j j 2j; j j 2j}, whose rows are flat | 10,000 | 32 s |
| {j j j; j j j; j j 10} | 100,000 | 100 s |
| {j j j; j j j; j j 0}, which has one term | 500,000 | 120 s |
| {3j 3j 6j; 5j 5j 6j; 4j 4j 10} | 1 million | 17 s |
| {3j 3j 6j; 5j 5j 6j; 4j 4j 100} | 1 million | 170 s |
| {3j 3j 6j; 5j 5j 6j; 4j 4j 0}, which has one term | 10 million | 6 s |

A table grows as the fifth power of its spin for 3j symbols, the sixth for 6j and the ninth for 9j. Filling one with doubles takes about half a second for 6j symbols up to spin 20, or for 9j symbols up to spin 4. The default limits allow a 9j table up to spin 19/2 for doubles, and 13/2 for exact values.

The product of two 6j symbols with spins up to 15 takes 0.15 µs. If either factor is short, the time is in proportion to the other's length. Two long factors are far slower, at 16 s for two symbols with spins of about 10 to 25 million.

## How it works
1. The selection rules are applied, and the bounds of Racah's sum are sorted into a *shape* that all symmetric symbols share (src/symbol.stet, src/shape.stet). Steps 2 to 4 evaluate a 3j or 6j symbol's shape (src/three_or_six_j.stet).
2. Prime factors common to every term are counted and pulled out (src/factoring.stet, src/primes.stet, src/whole.stet).
3. What's left is summed. One pass over a term's words multiplies it, divides it exactly and adds it to a total (src/series.stet, src/words.stet). The double of a small symbol skips the primes, and sums binomial coefficients in two words (src/small.stet).
4. A double is estimated to at least 66 bits, and is settled exactly if that leaves its rounding in doubt (src/exact.stet).
5. Squares, sums and products of fractions cancel common factors before they multiply, by a gcd that halves long numbers. It also finds what comes out from under the roots of two values that are multiplied (src/fraction.stet, src/value.stet, src/gcd.stet).
6. A 9j symbol is kept as the standard one of its 72 arrangements (src/square.stet), and summed in one that has the fewest terms (src/nine_j.stet). Its terms are products of exact 6j symbols, and all have the same square root, so only fractions are added (`Value.add` in src/value.stet).
7. A 9j table lists the standard arrangements in order (src/catalog.stet), once a quick count has found that there may be room (src/census.stet).

## What's proved
These hold for all spins, whenever a call returns. No proof says that a double is close to its exact value, or has the same sign. That's only tested.

The laws are in laws/, and proved.stet says which file has each subject. Their lemmas are in laws/proofs/, and the claims that they rest on are in src/. They assume the claims of Stet's `big` package.
- **An exact value is right, with its sign.** `exact()` of a 3j or 6j symbol equals Racah's formula, and of a Clebsch-Gordan or recoupling coefficient equals that times its phase and normalizing factor. It's a zero exactly when the formula gives 0, so the symbols that the parity rule forbids really are zero. The formulas are written out in laws/values.stet and src/racah.stet. That they're the textbook's is for a reader to check, and for the tests against SymPy.
- **A 9j symbol's exact value is the textbook's sum (DLMF 34.6.2),** if it breaks no rule. The coefficient of four spins is that times its normalizing factor. Either is zero by cancellation exactly when the sum is 0. But the sum may be for another of the symbol's 72 arrangements, with the sign adjusted. That they all give the same answer is a theorem, which is only tested here.
- **Racah's sum loses nothing.** The sieve lists exactly the primes. The factors that are pulled out leave every term whole, so no division in a sum leaves a remainder. The long-integer multiplication, division, addition and subtraction are exact, and a division that would leave a remainder always fails.
- **A zero names its cause.** A symbol or a coefficient is called forbidden exactly when it breaks a selection rule, and names the first that it breaks, in the order that NOTES.md gives. `exact()` passes that verdict on, so a zero by a rule is never reported as cancellation, or the reverse.
- **Symmetric symbols agree exactly.** If one of Regge's symmetries relates two allowed 3j or 6j symbols, `exact()` gives them equal values, or opposite ones as the symmetry requires. So does `to_float()`. There's a law for each of four symmetries of either kind, which combine to give the rest. The same holds for all 72 arrangements of a 9j symbol, and those that keep its sign compare equal.
- **Arithmetic on fractions is exact.** Making a fraction, its `to_value()`, `add` and `mul`, and `squared()` give the right number.
- **A value says that it's zero just when it's 0,** however you came by it. It's then `:forbidden` or `:cancelled`, so it has a cause.
- **A product is exactly the product of its factors,** with its sign, in any order or grouping. That `==` finds two such nonzero products equal is only tested.
- **A product is zero just when a factor is,** and keeps a zero factor's cause. A selection rule comes before cancellation, and the cause is the same in any order or grouping.
- **A root is positive,** and times itself is exactly its number.
- **A table gives what evaluating gives.** It answers every forbidden symbol, and each symbol of its kind in which no three coupled spins total more than 3 × `max_spin`. In a 9j symbol, those are the rows and the columns. That includes all those with no spin above `max_spin`, and some larger ones. It returns none for any other symbol, and for an allowed coefficient whose normalizing factor isn't 1. A 9j table has just one entry for each set of symmetric allowed symbols, and no others.

The proofs about doubles, for opposite symbols and for tables, don't tell 0.0 from -0.0.

## What's only tested
The tests check each of these, but no proof covers them.
- **A double is the one nearest to the exact value,** with its sign even if it's zero, and a product that's too large gives an infinity. Doubles and exact values are compared with a plain version of Racah's formulas for every 3j symbol up to spin 4, every 6j symbol up to spin 3, every 9j symbol up to spin 2, random larger ones and some that are very near a midpoint between doubles. So are random products of symbols, roots and fractions. Exact values are also compared with SymPy's. The scripts in test/ and slow/ check a few with spins from 200 up to the largest allowed.
- **A 9j symbol's 72 arrangements have the same sum,** with the proper sign, so one that the parity rule forbids really is zero. The plain version sums each symbol as it's given.
- **A value or a fraction is in its one form,** which is in lowest terms, with no square under the root. `==` relies on that. The tests include roots, products and the fractions that you make. The compiler stops a caller from building or changing one in any other way, and test/misuse.sh checks that it does.
- A product of two zeros names the earlier of their rules.
- `sqrt`, `Fraction` and `to_value()` panic on what they don't take.
- **Squared coefficients in a complete set total exactly one.** The coefficients and the arithmetic are proved, but this identity isn't.
- A 3j or 6j table has no entries beyond one for each set of symmetric symbols, and any table is refused just when it's too large.
- A call ends without a panic. The scripts also check how its time grows with the spins, or with a factor's length.
- Spins are made, read and listed correctly, and spins and values print correctly.

## What's checked at run time
These would panic if they failed, and the proofs above rely on them.
- Each entry of a new 3j or 6j table is put where a lookup will find it. That every symbol gets an entry is proved.
- A common factor that's cancelled from a fraction divides both of its sides, and one that's taken out of two square roots divides both.
- The terms of a 9j symbol have the same number under their roots.

## Where the tests are
- wigner.tests has worked cases for the public calls, and identities.tests has the laws that tie many symbols together.
- Each src/NAME.tests checks src/NAME.stet. Three are only helpers: src/model.tests is the plain version of the formulas, src/agreement.tests compares answers with it, and src/samples.tests makes inputs.
- test/ has scripts, which run the optimized package on large inputs and time it, or try to misuse it. `stet test` runs them only with `--scripts`.
- slow/ has a script that takes too long for that. Build it with `stet build slow/largest_nine_j.stet`, and run it by hand.
