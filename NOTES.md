# Notes

## Open questions about the spec
- **Do rules 7 and 8 cover an index that isn't declared from 0, or that has a known divisor?** They're taken to be about an index that starts at 0. One from 3 to 5 has `i - 3` as its remainder by 3, so its offset can work out `3*i`. One with a known divisor keeps both rules, except that it rarely comes back in another form, as a multiple of 4 can in the shape W × 2 × 2 × 2 × 3.
- **Do rules 7 and 8 have to hold for these shapes too?** They're known not to. The value is right in each.
  - An array of one cell, split as `i - (i // 1)*1`, comes back as `0`. That's `i - i`, so it can't be the index as well.
  - A shape that has the same unknown twice, declared from 1 to 1, can come back in another form when it's split from its first axis, as H × one × 3 × one does.
  - A shape that has the same sum of a quotient twice, such as `(W - 1) // T + 1`, can fail to give back an offset that's used as its index, or its own offset once that's split again. In trials of such shapes that was 1 in 1,100 for the first, and 1 in 4,000 for the second.
- **Does rule 7 cover an index that's joined from loops, such as `256*block + thread`?** It's taken not to. When one is reordered as another shape and put back, about 1 in 2,000 comes back in another form.
- **Should rows that are given a padded pitch keep their axes?** They don't, unless the pitch is a multiple of the width. `(i // 32)*33 + i % 32` becomes `(33*i) // 32`, whose product is about 32 times the array's size, and its remainder by 33 is only found equal to `i % 32` by `compare`.

## Rules that must always hold
1. A simplified expression gives the same integer as the one I wrote, for every allowed assignment, including negative ones, however large the numbers get.
2. When a comparison says always or never, no allowed assignment says otherwise.
3. No allowed assignment takes an expression outside the bounds that I was given.
4. A division whose divisor might be zero is refused.
5. Splitting an index into row and column and joining it again gives back the index.
6. The code that I generate from an expression computes that expression.
7. Reordering an array's axes and undoing it gives me back the index that I began with.
8. The offset of a reordered array is known to be inside it, and computing it needs no number larger than the array's size.

In rules 5 and 7, "gives back" means the same form for a declared unknown and for the offset of a reordered array. For other tangles of divisions, it means the same value.

## Other rules
- A bound may be an expression. A known divisor is a positive number, so for a size that's a multiple of an unknown tile, declare the number of tiles and multiply.
- An index whose range may be empty, such as one below a size that may be 0, is accepted. An assignment that leaves it no value isn't an allowed one.
- An unknown is given its value by name. Declaring one twice in the same way gives the same unknown. Two different declarations of one name don't cancel each other, and its value has to fit both.
- `evaluate` needs values for the unknowns that are left in the expression, and for those in their bounds. It ignores other names, so it doesn't check an unknown that has cancelled.
- A division is refused even if it would cancel, as in `0 // n` or `n // n` where `n` may be 0.
- A divisor is judged on its own unknowns. That an index below `n` exists doesn't make `n` nonzero, so declare such a size from 1.
- A name is printed as it's given. It gets parentheses unless it has only letters, digits, `_`, `.` and square brackets.
- An offset is divided whole if the divisor doesn't line up with its axes, so multiples don't come out of its axes: `(3*(i % 4) + i // 4) // 2` stays as it is. Multiples that are added beside them do come out. The same goes for an index with a known divisor, when it's divided by a factor of its size.
- A division inside a dividend only comes out if all of it does, so that it isn't written twice: `(5*(x // 3) + y) // 4` stays as it is.
- An index that can only be 0 is its own quotient and remainder by any factor of its size, and adding a multiple of it leaves it as it is, unless that cancels it. That's how it's given back.
