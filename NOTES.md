# Notes

## Open questions about the spec
- **Is a symbol that a symmetry turns into minus itself zero by a selection rule, or by cancellation?** The textbook case is a 3j symbol with every m zero and an odd j1 + j2 + j3, which is usually listed as a selection rule. So it's one here, `parity`. Symmetric symbols have to agree, so the rule covers every 3j symbol with an odd sum and two equal rows or columns in its Regge square.
- **Does "stores tables" mean on disk?** It's taken to mean in memory. The package touches no files.
- **Are 9j symbols wanted?** The spec names only 3j and 6j, so there are none.

## Rules that must always hold
1. An exact value is the symbol's true value, however large the spins and however much the terms cancel.
2. A double is the one nearest to the true value.
3. Symbols related by a symmetry agree exactly, with the proper sign.
4. I can tell a zero caused by a selection rule from one caused by cancellation.
5. The squared coefficients in a complete normalized set total exactly one.
6. A table gives me what I'd get without it, and stores symmetric symbols once.

## Other rules
- Signs follow Condon and Shortley, as in DLMF chapter 34.
- Spins that can't couple aren't an error. The symbol is zero, and names the first rule that it breaks, in this order: `negative_spin`, `projection`, `projection_sum`, `triangle`, `parity`. A perimeter that isn't whole counts as `triangle`.
- An exact value's fraction is in lowest terms, and no square divides the whole number under its root. So `==` compares the values that the package returns as numbers, except that zeros with different causes differ.
- Both kinds of zero give the double 0.0, never -0.0. A value that's too small for a double gives a zero with its sign.
- `Spin.parse` takes an optional sign, then digits, and then nothing, `/2`, `.5` or `.0`. It fails on anything else, or on a spin that's out of range. `whole` and `half` panic on one that's out of range, and so does `couplings` if the largest total would be.
- A table holds every symbol of its kind in which no three coupled spins total more than 3 × `max_spin`, which mustn't be negative. It answers any forbidden symbol with zero. It holds no Clebsch-Gordan or recoupling coefficients, apart from those that are plain symbols because their normalizing factor is 1.
- A table that would have more than `max_entries` entries is refused before any is worked out. The default is 100 million doubles or 5 million exact values, which is about a gigabyte.
