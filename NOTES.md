# Notes

## Open questions about the spec
None.

## Rules that must always hold
1. An exact value is the symbol's true value, however large the spins and however much the terms cancel. For the 9j symbol {a b c; d e f; g h i}, that's the sum over x of (-1)^(2x) (2x + 1) {a d g; h i x} {b e h; d x f} {c f i; x a b}, where x may be beyond the largest spin.
2. A double is the one nearest to the true value. A value that's too large for a double gives an infinity with its sign, and one that's too small gives a zero with its sign. A true zero gives 0.0, never -0.0.
3. Symbols related by a symmetry agree exactly, with the proper sign, from a table or not. A 9j symbol has 72 arrangements: transposing keeps it, and swapping two rows or two columns multiplies it by -1 to the power of its spins' total.
4. A value that's 0 says that it's zero, and has a cause, so I can tell a zero caused by a selection rule from one caused by cancellation. Zeros with different causes compare unequal.
5. The squared coefficients in a complete normalized set total exactly one. For four spins, that's over all c and f, and also over all g and h.
6. A table gives me what I'd get without it, and stores symmetric symbols once.
7. A product is exactly the product of its factors, whatever their order or grouping. Anything times zero is zero.
8. The root of a number is positive, and times itself is exactly that number.
9. Any two nonzero values, or two fractions, compare equal just when they're the same number, however I came by them. A fraction is in lowest terms, and no square divides the whole number under a value's root. I can read their parts, but can't build one from parts or change a part.

## Other rules
- Signs follow Condon and Shortley, as in DLMF chapter 34.
- Spins that can't couple aren't an error. The symbol is zero, and names the first rule that it breaks, in this order: `negative_spin`, `projection`, `projection_sum`, `triangle`, `parity`. A perimeter that isn't whole counts as `triangle`. In a 9j symbol, each row and each column has to be a triangle.
- `parity` is the selection rule for a symbol that a symmetry turns into minus itself. That's a 3j symbol with an odd j1 + j2 + j3 and two equal rows or columns in its Regge square, or a 9j symbol with an odd total and two equal rows or columns.
- A 9j symbol that's zero and breaks no rule is zero by cancellation, even if every 6j symbol in its sum is zero. A coefficient is zero for the same cause as its symbol.
- If the factors of a product name several selection rules, it names the first of them, in the order above.
- Two allowed symbols compare equal when a symmetry that keeps the sign relates them.
- `Spin.parse` takes an optional sign, then digits, and then nothing, `/2`, `.5` or `.0`. It fails on anything else, or on a spin that's out of range. `whole` and `half` panic on one that's out of range, and so does `couplings` if the largest total would be.
- Asking for a table with a negative `max_spin` panics. One that would have more than `max_entries` entries is refused before any is worked out. The default is 100 million doubles or 5 million exact values, which is about a gigabyte.
- Tables are in memory, and the package touches no files.
