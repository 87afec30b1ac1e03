# Notes

## Rules that must always hold
1. A simplified expression gives the same integer as the one I wrote, for every allowed assignment, including negative ones, however large the numbers get.
2. When a comparison says always or never, no allowed assignment says otherwise.
3. No allowed assignment takes an expression outside the bounds that I was given.
4. A division whose divisor might be zero is refused, even if that stops me from fixing unknowns in the order that I'd like.
5. Splitting an index into row and column, or planes too, and joining it again gives back the index.
6. The code that I generate from an expression computes that expression.
7. Reordering an array's axes or putting it inside a larger one, and then undoing that, gives me back the index that I began with.
8. The offset of a reordered or padded array is known to be inside the array that it points into, and computing it needs no number larger than that array's size. This comes before keeping a formula's text short.
9. An offset that I keep inside an array by tiles, clamps or slices is known to be inside it.
10. Once I've fixed an unknown, nothing in the result needs its value.
11. In whatever order I fix the unknowns that are left in an expression, I never get a value for numbers that their declarations rule out.

Rules 1 to 6 cover min, max, clamp and the results of fixing. Rules 7 and 8 are about an index that starts at 0, and rules 7 to 9 are about the shapes that README.md describes.

In rules 5 and 7, "gives back" means the same form for a declared unknown and for the offset of a reordered array. The same value will do for an index with a known divisor, one that's joined from loops, an array of one cell, a shape with an unknown that's declared from 1 to 1 or a tile's length that can only be 1, and any other tangle of divisions. Rule 8 still holds for the first four.

### Accepted limits
These tangles are rare, and the value is right in each.

| Rule | When | What can happen | Share of such draws |
|-|-|-|-|
| 7 | An offset is used as the index of another shape, which is reordered. | It comes back in another form, which isn't known to equal it. | 1 in 35,000 if the sizes are numbers or products, and 1 in 2,000 if some are sums |
| 7 | An offset is used as the index of a padded array whose sizes are numbers. | It comes back in another form. | 1 in 3,000 |
| 7, 8 | An offset is used as the index of a padded array, and a size is a min with a known divisor. | It comes back in another form, or isn't known to be inside. | 1 in 3,000 |
| 8 | Loops whose sizes are sums of divisions, such as `(L - 1) // 2` or `W % 8 + 1`, are reordered as another shape. | A step is outside the array. | 1 in 3,000 |
| 8 | Loops whose sizes share an unknown with a known divisor, as in 8 × D × (D // 8) × (D // 2), are reordered as another shape. | A step is outside the array. | 1 in 25,000 |
| 8 | A padded array's sizes are several sums of divisions that share an unknown, and some are rounded up. | The offset isn't known to be inside. | 1 in 10,000 |
| 8 | A padded array's sizes are products or counts of tiles, and one is like `-(-100 // T)`, whether it was fixed to that or built by hand. | The offset isn't known to be inside. | 1 in 2,000 |
| 9 | Some positions meet, and two can be enough, such as a clamped division and a slice. | The offset isn't known to be inside. | 1 in 100,000, or 1 in 30,000 if sizes are bounded by other unknowns |

## Other rules

### Unknowns and divisors
- A known divisor is a positive number, so for a size that's a multiple of an unknown tile, declare the number of tiles and multiply.
- An index whose range may be empty, such as one below a size that may be 0, is accepted. An assignment that leaves it no value isn't an allowed one.
- Declaring an unknown twice in the same way gives the same unknown. Two different declarations of one name don't cancel each other. Its value has to fit both, and `fix` replaces both.
- `evaluate` needs values for the unknowns that are left in the expression, and for those in their bounds. It ignores names that it doesn't need.
- A division is refused even if it would cancel, as in `0 // n` or `n // n` where `n` may be 0.
- A divisor is judged on its own unknowns. That an index below `n` exists doesn't make `n` nonzero, so declare such a size from 1.

### Forms and text
- A name is printed as it's given. It gets parentheses unless it has only letters, digits, `_`, `.` and square brackets.
- An offset is divided whole if the divisor doesn't line up with its axes, so multiples don't come out of its axes: `(3*(i % 4) + i // 4) // 2` stays as it is. Multiples that are added beside them do come out. The same goes for an index with a known divisor, when it's divided by a factor of its size.
- If an index is joined from loops and a stride is a sum or has a division, a loop comes out of a dividend whole or not at all: `(row*(w + 2) + col) // 2` stays as it is. So does `(row*w + col) % (w + 2)`, which would otherwise subtract `2*row`.
- An offset isn't printed in its shortest form if a step of that would leave the array. Its start then comes first, as in `L - 2 + i`, and a loop's stride is kept whole, as in `row*(2*p + 1) + col`.
- A formula that looks like loops prints as loops do, since any unknown that's declared from 0 may be a loop's counter. If `x` and `y` are from 0, `2*x*y + x` prints as `x*(2*y + 1)`, whatever they stand for.
- A division inside a dividend only comes out if all of it does, so that it isn't written twice: `(5*(x // 3) + y) // 4` stays as it is.
- An index that can only be 0 is its own quotient and remainder by any factor of its size, and adding a multiple of it leaves it as it is, unless that cancels it. That's how it's given back.
- An offset needn't split into the forms of its positions if one unknown is on two axes, with opposite signs and a numeric stride. The 64 × 64 antidiagonal `(63 - i)*64 + i` is `4032 - 63*i`, and its quotient by 64 only has the value of `63 - i`. The same goes for a slice's start whose known divisor is a multiple of its axis's numeric size, and so can only be 0.

### Mins and maxes
- A tile's end less its start is turned into the other form of its length, so `min(32*t + 32, N) - 32*t` prints as `min(N - 32*t, 32)`. That's done for any min less a term that has an index and is part of its deeper operand.
- `min(2*x, 2*y)` and `2*min(x, y)` are each printed as they were written, so they're different forms. A min that's multiplied by a number isn't merged with a min around it, and the same goes for a max.
- If a clamp is dropped for a reason that takes a long search, the offset can split into another form. That was about 1 in 100,000 draws of clamped formulas.
- If an operand of a min or max is dropped, and the one that beat it has loose bounds, the result's can be wider than the dropped operand's.

### Fixing
- A number has to fit the unknown that's passed to `fix`, even if the expression doesn't use it.
- A fix is refused for a divisor that might be zero, or an unknown that has no value left, even if that's only in a condition.
- If two fixed numbers have the same bound, only the stricter condition is kept, so a refusal names that one.
- In a tangle of divisions, a fixed result can have another form than if it had been built with the number. That was about 1 in 1,000 drawn formulas, and 1 in 700 padded offsets whose sizes are products or counts of tiles. So can an unknown whose bounds have such a tangle, and so can the results of fixing in two orders.
- The same goes if an index is left that can only be 0. A tile that's just as long as its array can then have the length `8` or `8 - 8*t`, and indexes below those two aren't the same unknown.
