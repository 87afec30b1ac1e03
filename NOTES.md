# Notes

## Open questions about the spec
- **May a bound be an expression?** The spec doesn't say. It may, since `(row * width + column) // width` is only `row` if `column` is known to be below `width`.
- **May a known divisor be an expression?** No, it's a positive number. For a size that's a multiple of an unknown tile, declare the number of tiles and multiply.
- **What about an index whose range may be empty,** such as one below a size that may be 0? It's accepted, and an assignment that leaves it no value isn't an allowed one.
- **Does "gives back the index" mean the very same form?** It always has the same value, and nearly always the same form. An index that's itself a tangle of divisions, such as `(2*x + (2*x) // 3) % 8`, can come back in another one.

## Rules that must always hold
1. A simplified expression gives the same integer as the one I wrote, for every allowed assignment, including negative ones, however large the numbers get.
2. When a comparison says always or never, no allowed assignment says otherwise.
3. No allowed assignment takes an expression outside the bounds that I was given.
4. A division whose divisor might be zero is refused.
5. Splitting an index into row and column and joining it again gives back the index.
6. The code that I generate from an expression computes that expression.

## Other rules
- An unknown is given its value by name. Declaring one twice in the same way gives the same unknown. Two different declarations of one name don't cancel each other, and its value has to fit both.
- `evaluate` needs values for the unknowns that are left in the expression, and for those in their bounds. It ignores other names, so it doesn't check an unknown that has cancelled.
- A division is refused even if it would cancel, as in `0 // n` or `n // n` where `n` may be 0.
- A divisor is judged on its own unknowns. That an index below `n` exists doesn't make `n` nonzero, so declare such a size from 1.
- A name is printed as it's given. It gets parentheses unless it has only letters, digits, `_`, `.` and square brackets.
