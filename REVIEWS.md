# Reviews

## 2027-01-09, of commit 47379a8
**I found no bug.** I called the built package from another project, and compared it with Racah's formulas written afresh in Python's fractions.

### What I tried
- 161,000 symbols and coefficients of all six kinds, with spins from 0 to over 1,000, or to about 100 for 9j. Many had a flat triangle or a tiny spin, or broke a rule. Each had the right value, printed form, square, double and cause of zero. Tables held just those that they should, with the same answers.
- 23,000 products of roots, symbols and zeros, each in two orders. Of their doubles, 1,031 were subnormal or too small, and 634 were infinite.
- The doubles of 4,000 symbols around the smallest normal double, and of 6,000 fractions that include exact midpoints between doubles and their near neighbors.
- Reducing 30 fractions with known common factors and up to a million digits, among them Fibonacci numbers and powers of 2.
- 457 complete sets of the three kinds of coefficient, whose squares each total exactly one.
- Seven symbols and coefficients at the top of the range of spins, for panics and time. They took 5 to 22 s.
- Tables of spin 0, at or near the default limits, just beyond them and far beyond. Each refusal took under half a second. The largest 9j table of doubles, of spin 19/2, took 17 minutes and 1.2 GB.
- Odd text for `Spin.parse`, `couplings` of negative and extreme spins, and README.md's three examples.

### For the owner to decide
I don't count these as bugs. The first takes a value that breaks its type's stated form, which isn't among the ticket's factors, and README.md already warned of the others. The likeliest to hurt come first.

1. **A value that a caller builds can compare wrongly, with no warning.** `Surd` and `Fraction` have public fields, and building one is the direct way to turn a fraction into a Value. Let h be `:nonzero(Surd { fraction: Fraction.whole(1), radicand: Nat.from_u64(12) })`. Then `h.mul(sqrt(2)).mul(sqrt(2))` is `4*sqrt(3)`, but `sqrt(2).mul(sqrt(2)).mul(h)` is `2*sqrt(12)`, and they aren't `==`. `h.mul(sqrt(3))` prints as `3*sqrt(4)`, and not 6. One that's built from the fraction 0, times `sqrt(2)`, prints as `0*sqrt(2)`, and isn't one of the two zeros. Their doubles and squares are right. Should callers be able to build these?
2. **A long product takes minutes if it's multiplied one factor at a time.** 8,192 copies of the 6j symbol with every spin 20 took 233 s that way, and 0.23 s when multiplied in pairs, for the same answer. 400 copies with every spin 1,000 took 39 s. The ticket expects two or three factors. Do longer products matter?
3. **Multiplying a very long value by a small root can cost more than finding the value.** `exact()` of (50000000 50000000 99990000; 0 0 0) took 29 s, and multiplying that by `sqrt(3)` took 43 s more. The symbol's double takes 0.8 s.
4. **A symbol that isn't zero can have the double 0.0.** (540 540 1080; 540 -540 0) does. That's the nearest double, but a caller who tests for `== 0.0` would take it for a true zero.
5. **Long sums take minutes, and a call gives no warning.** The double of the 6j symbol with every spin 500,000 took 2 minutes, and the range allows spins 2,000 times as large. The 9j symbol {13000 8000 5000; 7000 10000 11000; 6000 6000 6000} took 46 s.

The open question in NOTES.md also stands. A product of two different zeros names only one of their causes, as NOTES.md says.

## 2027-01-09, a second review, of commit 5a0929a
**I found no bug.** I called the package from another project, and looked where the review above didn't.

### What I tried
- Signs and normalizing factors from their definitions, without Racah's formulas. I built coupled states with lowering operators, and took the coefficients of three and four spins as overlaps of those. All 28,071 doubles agreed, with the spins being coupled up to 4, 5/2 and 3/2. So did 7,897 exact values of all six kinds with SymPy's.
- The doubles of 152 million 3j symbols, Clebsch-Gordan and recoupling coefficients, with spins up to about 35, on both sides of where the short cut for small symbols stops. Each had the same bits as its exact value's double, also when negated. 59,000 were zero by cancellation.
- JavaScript, Wasm and unoptimized builds. For 12,000 symbols and coefficients, some subnormal and one at the largest spin, each printed the same values and bits as the optimized build. JavaScript took about 15 times as long. A program that imports the package also passes `stet release`, with no grant to the package.
- Four cores reading the same tables, for 600,000 symbols, while negating and multiplying what they got. All agreed with evaluating.
- The largest exact tables that the default limit allows: 3j at spin 34, 6j at 43/2 and 9j at 13/2. They took 0.5 to 0.8 GB, and at most 20 s. Refusals with other limits, from 0 to 2^56 - 1 entries, took under a second.
- Symbols as small as 2^-(2^31), which give zero with no panic, and coefficients whose normalizing factor is the largest allowed.
- The times of about 60 9j symbols with flat triangles or small spins among large ones, some beside a 6j symbol that they reduce to.

### For the owner to decide
These add to item 5 above. I don't count them as bugs, since README.md says that a 9j symbol's double is rounded from its exact value, and how its sum grows. But a user wouldn't guess these times from it.

1. **A short 9j sum can take minutes when its spins are in the millions.** With j = 10 million, the double of {3j 3j 6j; 5j 5j 6j; 4j 4j 0} took 33 s. It has one term, and is the 6j symbol {3j 3j 6j; 5j 5j 4j} over the root of (12j + 1)(8j + 1), whose double took 0.3 s. Both were right. With j = 1 million, putting 10 in place of the 0 took 47 s, and 100 took 7 minutes, on a busy machine. README.md's only time for a short 9j sum is 25 s for three terms at the largest spin, which is an easy case. Do 9j doubles at such spins matter?
2. **A 9j symbol whose rows are all flat is summed in full, though it has a closed form.** With j = 10,000, {j j 2j; j j 2j; j j 2j} took 53 s. A single ratio of factorials gives the same double, 9.795733900920143e-11, in 4 s of Python. With j = 1,000 it takes 0.2 s.

The five items above and the open question in NOTES.md still stand.
