# wigner

Exact Wigner 3j, 6j and 9j symbols, and Clebsch-Gordan and recoupling coefficients, for whole and half-whole spins, as a Stet package. Each value is a fraction times a square root, or else the double nearest to that. The alternating sums are done in long integers, so nothing is lost when they cancel.

Add it to a project with `stet add PATH/TO/wigner local/wigner`, and then:

```stet
import local/wigner { FloatTable, half, whole }

fn main() {
  // The 3j symbol (1/2 1/2 1; 1/2 -1/2 0).
  symbol = wigner.three_j([half(1), half(1), whole(1)], [half(1), half(-1), whole(0)])
  Console.print("{symbol.exact()}")  // 1/6*sqrt(6)
  Console.print("{symbol.to_float()}")  // 0.408248290463863

  match wigner.six_j([whole(2); 3], [half(3); 3]).exact() {
    :forbidden(rule) => Console.print("zero, because {rule.description}")
    :cancelled => Console.print("zero by cancellation")  // It's this one.
    :nonzero(surd) => Console.print("{surd.fraction} times the root of {surd.radicand}")
  }

  stored = FloatTable(:three_j, whole(10))
  Console.print("{stored.get(symbol) else symbol.to_float()}")  // 0.408248290463863
}
```

To change from LS to jj coupling, give `four_spin_recoupling` the rows l1 s1 j1, l2 s2 j2 and L S J. This writes the state with L = 2, S = 1 and J = 1, of a p electron and a d electron, in terms of j1 and j2:

```stet
import local/wigner { half, whole }

fn main() {
  (l1, l2, s) = (whole(1), whole(2), half(1))
  totals = [whole(2), whole(1), whole(1)]
  for j1 in l1.couplings(s) {
    for j2 in l2.couplings(s) {
      coefficient = wigner.four_spin_recoupling([l1, s, j1], [l2, s, j2], totals)
      Console.print("({j1}, {j2}): {coefficient.exact()}")
    }
  }
}
```
```text
(1/2, 3/2): 1/2*sqrt(2)
(1/2, 5/2): 0
(3/2, 3/2): -1/5*sqrt(10)
(3/2, 5/2): -1/10*sqrt(10)
```

Exact values multiply, so a matrix element needn't be finished in doubles. This angular factor for two p electrons is the root of (2l + 1)(2l' + 1) times two 3j symbols:

```stet
import local/wigner { whole }

fn main() {
  j = [whole(1), whole(2), whole(1)]
  factor = wigner.sqrt(9)
    .mul(wigner.three_j(j, [whole(0); 3]).exact())
    .mul(wigner.three_j(j, [whole(-1), whole(0), whole(1)]).exact())
  Console.print("{factor}")  // 1/5
  Console.print("{factor.to_float()}")  // 0.2
}
```

To bring in a factor such as 1/3, make a fraction and turn it into a value:

```stet
import big { Integer, Nat }
import local/wigner { Fraction }

fn main() {
  third = Fraction(Integer.from_int(2), Nat.from_u64(6))
  Console.print("{third}")  // 1/3
  Console.print("{third.to_value().mul(wigner.sqrt(12))}")  // 2/3*sqrt(3)
}
```

Each nonzero value and each fraction has one form, so `==` compares them as numbers. You can read a `Surd`'s `fraction` and `radicand`, and a `Fraction`'s `numerator` and `denominator`, but can't change them or build either from them with braces. To take one apart with a pattern, give it a name first. A value or a fraction has no saved format, such as `Bytes`, since reading one back would build it from parts.

demo/main.stet is a longer example.

| Call | What it gives |
|-|-|
| `whole(n)`, `half(n)`, `Spin.parse("3/2")` | The spin or projection n, n/2, or one read from text |
| `j.projections()`, `j1.couplings(j2)` | -j to j, and \|j1 - j2\| to j1 + j2 |
| `three_j(j, m)`, `six_j(top, bottom)` | A Symbol, from its two rows of three spins |
| `nine_j(top, middle, bottom)` | A Symbol, from its three rows of three spins |
| `clebsch_gordan(j, m)` | The Symbol ⟨j1 m1, j2 m2 \| j3 m3⟩ |
| `recoupling(j, j12, j23, total)` | The Symbol ⟨(j1 j2) j12, j3; total \| j1, (j2 j3) j23; total⟩, which is a normalized 6j symbol |
| `four_spin_recoupling([a, b, c], [d, e, f], [g, h, i])` | The Symbol ⟨(a b) c, (d e) f; i \| (a d) g, (b e) h; i⟩, which is a normalized 9j symbol |
| `symbol.exact()` | A Value: `:forbidden(rule)`, `:cancelled` or `:nonzero(surd)` |
| `symbol.to_float()`, `value.to_float()` | The nearest double. For a product that's too large, an infinity with its sign |
| `symbol.broken_rule()` | The selection rule that makes it zero, if any, without summing |
| `sqrt(n)` | The Value of the root of n, which has to be from 1 to 4,294,967,295. Any other n panics |
| `value.mul(other)` | The product, as a Value. If it's zero, it has the cause of a zero factor |
| `value.squared()` | A Fraction, which has `add` and `mul` |
| `Fraction(numerator, denominator)`, `Fraction.whole(n)` | A Fraction in lowest terms, from a `big.Integer` and a `big.Nat` of any length, or from an Int. A denominator of 0 panics |
| `fraction.to_value()` | Its Value. The fraction 0 panics, since that zero would have no cause |
| `FloatTable(kind, max_spin)`, `ExactTable(kind, max_spin)` | Every `:three_j`, `:six_j` or `:nine_j` symbol up to that spin. Those related by a symmetry share an entry. The three kinds have 72, 144 and 72 symmetries |
| `stored.get(symbol)` | Its double or its Value, or none if the table doesn't hold it |

Nothing needs setting up, and no state is shared between calls. Twice a spin has to be less than 2^31.

A double of 0.0 doesn't say why it's zero, and with spins in the hundreds it may be a value that's too small for any other double. `exact()` tells these apart.

## Speed
bench/main.stet gave these times on one core of a 2 GHz Xeon. They're for 6j symbols, and 3j symbols take as long or down to half as long.

| Spins | Double | Exact |
|-|-|-|
| Random, up to 20, from a table | 0.04 µs | |
| Random, up to 15 | 0.1 µs | 1 µs |
| Random, up to 200 | 5 µs | 6 µs |
| All 1,000 | 0.3 ms | 0.4 ms |
| All 50,000 | 0.7 s | 0.8 s |

The longest sums take time that grows as the square of the spins. Even a short one takes time in proportion to them, which is 10 s or more at the largest spin.

With spins in the millions, an exact value can have millions of digits. It can then take tens of times as long as its double, which is about 40 s for 10,000 terms at spin 100 million, and `squared()` can take several times as long again. One double in several thousand is so near a midpoint that it needs the exact value too.

A table grows as the fifth power of its spin for 3j symbols, and the sixth for 6j. A 6j table up to spin 20 has 3.3 million entries, and takes under a second to fill with doubles.

These are the times for 9j symbols, on one core of an AMD EPYC that does the table above in half to two thirds of the time. A 9j symbol's double is rounded from its exact value, so it's no quicker.

| Spins | Double | Exact |
|-|-|-|
| Random, up to 4, from a table | 0.25 µs | |
| Random, up to 5 | 4 µs | 4 µs |
| Random, up to 15 | 17 µs | 17 µs |
| Random, up to 200 | 1.7 ms | 1.7 ms |
| All 200 | 14 ms | 14 ms |
| All 1,000 | 0.8 s | 0.8 s |

The longest 9j sums take time that grows as the cube of the spins. Each term needs three exact 6j symbols, and there are at most 2j + 1 terms, where j is the smallest spin.

**A 9j symbol can take minutes once its spins reach about 5,000.** With one spin as small as 10, that starts when the others are about 100,000, and with a spin of 0 at a few hundred thousand. A short sum needn't be quick, since its exact 6j symbols can have millions of digits even where their doubles take under a second. Flat rows get no short cut. So a smaller spin doesn't always mean a shorter wait: the three terms of {j j 1; j j 1; 1 1 2} are an easy case, and take 25 s at the largest spin, or 44 s on the Xeon.

These are the times for a double. The reported ones are what a user saw on their own machine, with an earlier version whose products were slower.

| Symbol | j | Xeon | Reported |
|-|-|-|-|
| Every spin j | 5,000 | 95 s | |
| {j j 2j; j j 2j; j j 2j}, whose rows are flat | 10,000 | 45 s | 60 s |
| {j j j; j j j; j j 10} | 100,000 | 110 s | |
| {j j j; j j j; j j 0}, which has one term | 500,000 | 135 s | |
| {3j 3j 6j; 5j 5j 6j; 4j 4j 10} | 1 million | 30 s | 46 s |
| {3j 3j 6j; 5j 5j 6j; 4j 4j 100} | 1 million | 5 minutes | |
| {3j 3j 6j; 5j 5j 6j; 4j 4j 0}, which has one term | 10 million | 12 s | 33 s |

A 9j table grows as the ninth power of its spin. It has 86,750 entries at spin 4, which take 0.3 s to fill, and 10 million at spin 15/2, which take 70 s. Each entry takes nine bytes more than in other tables. The default limits allow spin 19/2 for doubles and 13/2 for exact values, and refuse any larger one in under a second.

On the Xeon, the product of two random 6j symbols takes 0.2 µs with spins up to 15, and 3 µs up to 200. A root takes 0.03 µs for a small number, and 0.1 ms for the largest.

If either factor is short, a product's time is in proportion to the other's length, and so is that of a sum or a product of fractions. The exact value of (50000000 50000000 99990000; 0 0 0) takes 27 s to find, and 0.07 s to multiply by the root of 3. A product's digits grow with each factor, so multiplying 4,000 6j symbols of spin 20 one by one takes 0.08 s, and 40,000 take 8 s. Two long factors are far slower, at about 20 s for two symbols with spins of 10 to 20 million.

## How it works
1. The selection rules are applied, and the bounds of Racah's sum are sorted into a *shape* that all symmetric symbols share (src/symbol.stet, src/shape.stet).
2. Prime factors common to every term are counted and pulled out (src/factoring.stet, src/primes.stet, src/whole.stet).
3. What's left is summed. One pass over a term's words multiplies it, divides it exactly and adds it to a total (src/series.stet, src/words.stet). The double of a small symbol skips the primes, and sums binomial coefficients in two words (src/small.stet).
4. A double is estimated to at least 66 bits, and is settled exactly if that leaves its rounding in doubt (src/exact.stet).
5. Squares, sums and products of fractions cancel common factors before they multiply, by a gcd that halves long numbers. It also finds what comes out from under the roots of two values that are multiplied (src/value.stet, src/gcd.stet).
6. A 9j symbol is kept as the standard one of its 72 arrangements (src/square.stet), and summed in one that has the fewest terms (src/nine_j.stet). Its terms are products of exact 6j symbols, and all have the same square root, so only fractions are added (src/surds.stet).
7. A 9j table lists the standard arrangements in order (src/catalog.stet), once a quick count has found that there may be room (src/census.stet).

## What's proved
These hold for all spins, whenever a call returns. No proof says that a double is close to its exact value, or has the same sign. That's only tested.

The laws are in laws/, where proved.stet lists them by subject, and the claims that they rest on are in src/. They assume the claims of Stet's `big` package.
- **An exact value is right, with its sign.** `exact()` of a 3j or 6j symbol equals Racah's formula, and of a Clebsch-Gordan or recoupling coefficient equals that times its phase and normalizing factor. It's a zero exactly when the formula gives 0, so the symbols that the parity rule forbids really are zero. The formulas are written out in laws/values.stet and src/racah.stet. That they're the textbook's is for a reader to check, and for the tests against SymPy.
- **A 9j symbol's exact value is the textbook's sum (DLMF 34.6.2),** if it breaks no rule. The coefficient of four spins is that times its normalizing factor. Either is zero by cancellation exactly when the sum is 0. But the sum may be for another of the symbol's 72 arrangements, with the sign adjusted. That they all give the same answer is a theorem, which is only tested here.
- **Racah's sum loses nothing.** The sieve lists exactly the primes. The factors that are pulled out leave every term whole, so no division in a sum leaves a remainder. The long-integer multiplication, division, addition and subtraction are exact, and a division that would leave a remainder always fails.
- **A zero names its cause.** A symbol or a coefficient is called forbidden exactly when it breaks a selection rule, and names the first that it breaks, in the order that NOTES.md gives. `exact()` passes that verdict on, so a zero by a rule is never reported as cancellation, or the reverse.
- **Symmetric symbols agree exactly.** If one of Regge's symmetries relates two allowed 3j or 6j symbols, `exact()` gives them equal values, or opposite ones as the symmetry requires. So does `to_float()`. There's a law for each of four symmetries of either kind, which combine to give the rest. The same holds for all 72 arrangements of a 9j symbol, and those that keep its sign compare equal.
- **Arithmetic on fractions is exact.** Making a fraction, its `to_value()`, `add` and `mul`, and `squared()` give the right number.
- **A value says that it's zero just when it's 0,** however you came by it. It's then `:forbidden` or `:cancelled`, so it has a cause.
- **A product is exactly the product of its factors,** with its sign, in any order or grouping. That `==` finds two such nonzero products equal is only tested.
- **A product is zero just when a factor is,** and keeps a zero factor's cause. A selection rule comes before cancellation, and the cause is the same in any order or grouping.
- **A root is positive,** and times itself is exactly its number.
- **A table gives what evaluating gives.** It answers every forbidden symbol, and each symbol of its kind in which no three coupled spins total more than 3 × `max_spin`. In a 9j symbol, those are the rows and the columns. That includes all those with no spin above `max_spin`, and some larger ones. It returns none for any other symbol, and for an allowed coefficient whose normalizing factor isn't 1. A 9j table has just one entry for each set of symmetric allowed symbols, and no others.

The proofs about doubles, for opposite symbols and for tables, don't tell 0.0 from -0.0.

## What's only tested
- **That a double is the one nearest to the exact value,** with its sign even if it's zero, and that a product that's too large gives an infinity. Doubles and exact values are compared with a plain version of Racah's formulas for every 3j symbol up to spin 4, every 6j symbol up to spin 3, every 9j symbol up to spin 2, random larger ones and some that are very near a midpoint between doubles. So are random products of symbols, roots and fractions. Exact values are also compared with SymPy's. The scripts in test/ and slow/ check a few with spins from 200 up to the largest allowed.
- **That a 9j symbol's 72 arrangements have the same sum,** with the proper sign, and so that one which the parity rule forbids really is zero. The plain version sums each symbol as it's given.
- **That a value or a fraction is in its one form:** in lowest terms, with no square under the root. `==` relies on that. It includes roots, products and the fractions that you make. The compiler stops a caller from building or changing one in any other way, and test/misuse.sh checks that it does.
- That a product of two zeros names the earlier of their rules, and that `sqrt`, `Fraction` and `to_value()` panic on what they don't take.
- **That squared coefficients in a complete set total exactly one.** The coefficients and the arithmetic are proved, but this identity isn't.
- That a 3j or 6j table has no entries beyond one for each set of symmetric symbols, and that any table is refused just when it's too large.
- That a call ends without a panic, and how its time grows with the spins or with a factor's length.
- Making, reading and listing spins, and printing spins and values.

## What's checked at run time
These would panic if they failed, and the proofs above rely on them.
- Each entry of a new 3j or 6j table is put where a lookup will find it. That every symbol gets an entry is proved.
- A common factor that's cancelled from a fraction divides both of its sides, and one that's taken out of two square roots divides both.
- The terms of a 9j symbol have the same number under their roots.
