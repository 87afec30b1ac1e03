# Reviews

## 2027-01-07, of 7615db7
Two bugs were found. Both are rare, and both need a reordered array's offset to be used as the index of another shape. No value, bound or `:always` was wrong for an allowed assignment, and nothing panicked.

### What was tried
An uncommitted caller drew a few million cases:
- Reordered and padded arrays, and tiles, clamps and slices, with sizes up to 2^63 - 1. Reorderings were also reshaped and reordered again.
- The promises about min and max, and walks down the nodes of deep formulas.
- `fix` in several orders, against plain arithmetic and against expressions built by hand.

It also timed everyday jobs, such as Morton codes, bit reversal, convolution shapes, aligned layouts and nested tiles, and tried odd names and the ends of Int.

Below, N, C, H and W are from 1 to 4096.

### Bug 1: a step of a reordered offset is far above the array's size
**Input.** `m` is `(H + 2)*H*W`, and `i` is an index below `N*m`. Transpose N × m, take that as (H + 2) × N × (H*W), and move the last axis to the front:
```
j = (i % m)*N + i // m
a, b, c = j // (H*W) // N, j // (H*W) % N, j % (H*W)
k = (c*(H + 2) + a)*N + b
```
**Right answer.** No step of `k` is above `N*m`, as none that was written is. That's rule 8, and README.md says of an offset that's used as another shape's index that "no step leaves the array". NOTES.md only excuses indexes that are joined from loops.

**What it did.** The text and the nodes of `k` have the step `(i % ((H + 2)*H*W))*(H + 2)*N`.
- If N, H and W are 2 and `i` is 15, that's 120, in an array of 32.
- If N is 3, H and W are 512 and `i` is 100,000,000, it's 154,200,000,000, in an array of 404,226,048. So the generated code overflows 32 bits, though the code as written doesn't.

It also happens with `W + 2` or `(W + T - 1) // T` in the place of `H + 2`. It was about 1 in 30,000 draws whose sizes were sums, products and counts of tiles.

### Bug 2: undoing a reordering doesn't give the offset back
**Input.** `i` is an index below `H*W*C*N`. Transpose (H*W*C) × N, take that as H × (W*C) × N, move the first axis to the end, and undo that move:
```
j = (i % N)*(H*W*C) + i // N
x, y, z = j // (W*C*N) % H, j // N % (W*C), j % N
k = y*(N*H) + z*H + x
y2, z2, x2 = k // (N*H) % (W*C), k // H % N, k % H
back = x2*(W*C*N) + y2*N + z2
```
**Right answer.** `back == j`. That's rule 7, which NOTES.md says means the same form "for the offset of a reordered array", and README.md says "It's still given back". No accepted limit is about rule 7.

**What it did.** `back == j` is false, and `back.compare(:equal, j)` is `:unknown`. `back` is
```
(((i % N)*C*H*W + i // N) // N)*N + ((((i % N)*H + i // (C*N*W)) % N)*C*W + (i // N) % (C*W)) % N
```
That was about 1 in 35,000 draws whose sizes were products of unknowns. These fail too. Each splits as `index // stride % size`, and joins by repeated multiplying and adding, and an order lists the old axes in their new places.

| First shape | Its order | Taken as | The order that's undone |
|-|-|-|-|
| N × (H + 2) × (H*W) | 1, 2, 0 | (H + 2) × N × (H*W) | 1, 2, 0 |
| q × q × (H*W), with `q` as `(W + T - 1) // T` and T from 1 to 64 | 1, 2, 0 | the same | 1, 2, 0 |
| 1 × 9 × 2 × 144 | 1, 3, 0, 2 | 12 × 6 × 4 × 9 | 3, 0, 1, 2 |

### Known gaps, for the owner to decide
Each was tried, and could hurt a user. `t` is an index below `(N + 31) // 32`, `n` is `min(32, N - 32*t)`, and `l` is an index below `n`.
1. **Unrolling a tile's loop can read past the array, with no warning.** `min(32*t + l, N - 1)` loses its min, since `l` is below `n`. Fixing N to 100 and then `l` to 10 gives `32*t + 10`, and evaluating that or fixing `t` to 3 gives 106. The formula as written gives 99. Fixing `t` before `l` is refused. This is NOTES.md's first open question, but it happens even when every size is fixed first.
2. **A loop over tiles can't be unrolled while N is unknown, if it divides by the tile's length.** Fixing `t` to 1 in `x // n` fails with `MightBeZero`. This is the second open question.
3. **A number isn't checked against a fixed size once its unknown has cancelled.** Fixing N to 128 in `n` gives 32. Fixing the first `t` to 7 in that is accepted, though there are only 4 tiles. `evaluate` doesn't check a cancelled unknown either.
4. **A chain of transposes takes exponential time if the sides share a factor.** Fixing H and W to 1080 and 1920 took 0.5 s for 12 transposes, 2 s for 14, 8 s for 16, and over 20 s for 18. With sides that are unknown multiples of 8, a chain of 42 wasn't built in 15 s, with nothing fixed.
5. **Rule 8's known fault is still there.** With `p` from 0, join loops over H × (2*p + 1), take that as (2*p + 1) × H, and transpose it. The step `2*row` is 198 in an array of 100, when `p` is 0, H is 100 and `row` is 99.
6. **A name that's one of Python's keywords is printed as it is,** as in `in + 1` or `lambda + 1`, which Python refuses. README.md only warned of `min` and `max`.
