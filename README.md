# wigner

Exact Wigner 3j and 6j symbols, as a Stet package.
