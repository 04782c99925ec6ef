# Notes

## Open questions about the spec
- **Is a symbol that a symmetry turns into minus itself zero by a selection rule, or by cancellation?** The textbook case is a 3j symbol with every m zero and an odd j1 + j2 + j3, which is usually listed as a selection rule. So it's one here, `parity`. Symmetric symbols have to agree, so the rule covers every 3j symbol with an odd sum and two equal rows or columns in its Regge square.
- **Does "stores tables" mean on disk?** It's taken to mean in memory. The package touches no files.
- **Are 9j symbols wanted?** The spec names only 3j and 6j, so there are none.

## Rules that must always hold
1. An exact value is the symbol's true value, however large the spins and however much the terms cancel.
2. A double is the one nearest to the true value.
3. Symbols related by a symmetry agree exactly, with the proper sign.
4. I can tell a zero caused by a selection rule from one caused by cancellation.
5. The squared coefficients in a complete normalized set total exactly one.
6. A table gives me what I'd get without it, and stores symmetric symbols once.

## Other rules
- Signs follow Condon and Shortley, as in DLMF chapter 34.
