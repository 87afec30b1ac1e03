# Notes

## Open questions about the spec
- **Does rule 8 outrank rule 13 for a formula that only looks like loops?** It's taken to, since the two can't be told apart. If `x` and `y` are from 0, `2*x*y + x` prints as `x*(2*y + 1)`, whatever they stand for.
- **Is this an accepted limit of rule 8?** If one unknown with a known divisor is in the sizes of several loops, as in 8 × D × (D // 8) × (D // 2), reordering them as another shape can give a step outside the array. That was about 1 in 25,000 such draws. The value is right.

## Rules that must always hold
1. A simplified expression gives the same integer as the one I wrote, for every allowed assignment, including negative ones, however large the numbers get.
2. When a comparison says always or never, no allowed assignment says otherwise.
3. No allowed assignment takes an expression outside the bounds that I was given.
4. A division whose divisor might be zero is refused.
5. Splitting an index into row and column, or planes too, and joining it again gives back the index.
6. The code that I generate from an expression computes that expression.
7. Reordering an array's axes and undoing it gives me back the index that I began with.
8. The offset of a reordered array is known to be inside it, and computing it needs no number larger than the array's size.
9. Putting an array inside a larger one and taking it out again gives me back the index that I began with.
10. The offset into a padded array is known to be inside it, and computing it needs no number larger than the padded array's size.
11. An offset that I keep inside an array by tiles, clamps or slices is known to be inside it.
12. Once I've fixed an unknown, nothing in the result needs its value.
13. Expressions that I don't fix keep their forms, their answers and their speed.
14. In whatever order I fix the unknowns that are left in an expression, I never get a value for numbers that their declarations rule out.

Rules 1 to 6 cover min, max, clamp and the results of fixing. Rules 7 to 10 are about an index that starts at 0, and hold for a size that's a min or max of positive unknowns and numbers, or a tile's length. Rule 11 is about a shape of up to four axes, whose sizes are positive numbers or unknowns.

In rules 5, 7 and 9, "gives back" means the same form for a declared unknown and for the offset of a reordered array. The same value will do for an index with a known divisor, one that's joined from loops, an array of one cell, a shape with an unknown that's declared from 1 to 1 or a tile's length that can only be 1, and any other tangle of divisions. Rule 8 still holds for the first four.

These rare tangles are accepted limits. The value is right in each.
- Rule 7: if an offset is used as the index of another shape, undoing a reordering can give it back in another form, which isn't known to equal it. That was about 1 in 35,000 draws whose sizes are numbers or products, and 1 in 2,000 where some are sums.
- Rule 8: loops whose sizes are sums of divisions, such as `(L - 1) // 2` or `W % 8 + 1`, can get a step outside the array when they're reordered as another shape. That was about 1 in 3,000 such draws.
- Rule 9: with numeric sizes, about 1 in 3,000 offsets that are used as the index comes back in another form.
- Rule 10: with several sums of divisions that share an unknown, and some of them rounded up, `compare` can fail to find that a padded offset is inside its array. That was about 1 in 10,000 such draws.
- Rules 9 and 10: if an offset is used as the index, and a size is a min with a known divisor, about 1 in 3,000 padded ones comes back in another form or isn't known to be inside.
- Rule 11: about 1 in 100,000 drawn offsets isn't known to be inside, or 1 in 30,000 if sizes are bounded by other unknowns. Two axes can be enough, such as a clamped division and a slice.
- If a clamp is dropped for a reason that takes a long search, the offset can split into another form. That was about 1 in 100,000 draws of clamped formulas.
- If an operand of a min or max is dropped, and the one that beat it has loose bounds, the result's can be wider than the dropped operand's.
- A fixed result can have another form than if it had been built with the number. That was about 1 in 1,000 drawn formulas, and 1 in 700 padded offsets whose sizes are products or counts of tiles. If an index is left that can only be 0, the form can depend on the order of fixing too. A tile that's just as long as its array can then have the length `8` or `8 - 8*t`, and indexes below those two aren't the same unknown.
- Rule 10: fixing `N` but not `T` can leave a size such as `-(-100 // T)`. About 1 in 2,000 padded offsets whose sizes are products or counts of tiles then isn't known to be inside. Nor is the same offset if it's built by hand.

README.md's "What to expect" has the accepted limits on speed and overflow.

## Other rules
- A bound may be an expression. A known divisor is a positive number, so for a size that's a multiple of an unknown tile, declare the number of tiles and multiply.
- An index whose range may be empty, such as one below a size that may be 0, is accepted. An assignment that leaves it no value isn't an allowed one.
- An unknown is given its value by name. Declaring one twice in the same way gives the same unknown. Two different declarations of one name don't cancel each other, and its value has to fit both.
- `evaluate` needs values for the unknowns that are left in the expression, and for those in their bounds and its conditions. It ignores other names, so it doesn't check an unknown that has cancelled.
- A division is refused even if it would cancel, as in `0 // n` or `n // n` where `n` may be 0.
- A divisor is judged on its own unknowns. That an index below `n` exists doesn't make `n` nonzero, so declare such a size from 1.
- A name is printed as it's given. It gets parentheses unless it has only letters, digits, `_`, `.` and square brackets.
- An offset is divided whole if the divisor doesn't line up with its axes, so multiples don't come out of its axes: `(3*(i % 4) + i // 4) // 2` stays as it is. Multiples that are added beside them do come out. The same goes for an index with a known divisor, when it's divided by a factor of its size.
- If an index is joined from loops and a stride is a sum or has a division, a loop comes out of a dividend whole or not at all: `(row*(w + 2) + col) // 2` stays as it is. So does `(row*w + col) % (w + 2)`, which would otherwise subtract `2*row`.
- An offset isn't printed in its shortest form if a step of that would leave the array. Its start then comes first, as in `L - 2 + i`, and a loop's stride is kept whole, as in `row*(2*p + 1) + col`. Any unknown that's declared from 0 may be taken for such a loop.
- A division inside a dividend only comes out if all of it does, so that it isn't written twice: `(5*(x // 3) + y) // 4` stays as it is.
- An index that can only be 0 is its own quotient and remainder by any factor of its size, and adding a multiple of it leaves it as it is, unless that cancels it. That's how it's given back.
- A tile's end less its start is turned into the other form of its length, so `min(32*t + 32, N) - 32*t` prints as `min(N - 32*t, 32)`. That's done for any min less a term that has an index and is part of its deeper operand.
- `min(2*x, 2*y)` and `2*min(x, y)` are each printed as they were written, so they're different forms. A min that's multiplied by a number isn't merged with a min around it, and the same goes for a max.
- An offset needn't split into the forms of its positions if one unknown is on two axes, with opposite signs and a numeric stride. The 64 × 64 antidiagonal `(63 - i)*64 + i` is `4032 - 63*i`, and its quotient by 64 only has the value of `63 - i`. The same goes for a slice's start whose known divisor is a multiple of its axis's numeric size, and so can only be 0.
- Fixing goes by name, as evaluating does. It replaces every declaration of the name, so the unknown that I first declared still works after its size has been fixed.
- Fixing is refused if the number is found not to fit a declaration of the name, even if the expression doesn't use it. It's also refused if it leaves another unknown in the expression no value, as declaring that one would be.
- Rule 4 outranks fixing in any order. If `K` is from 1 to `H`, fixing `K` to 3 in `x // (H - K + 1)` is refused, and fixing `H` first works.
- A fix is refused for a divisor that might be zero, or an unknown that has no value left, even if that's only in a condition.
- If two fixed numbers have the same bound, only the stricter condition is kept, so a refusal names that one.
