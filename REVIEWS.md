# Reviews

## 2027-01-07, of 7615db7
Two bugs were found. Both are rare, and both need a reordered array's offset to be used as the index of another shape. No value, bound or `:always` was wrong for an allowed assignment, and nothing panicked.

### What was tried
An uncommitted caller drew a few million cases:
- Reordered and padded arrays, and tiles, clamps and slices, with sizes up to 2^63 - 1. Reorderings were also reshaped and reordered again.
- The promises about min and max, and walks down the nodes of deep formulas.
- `fix` in several orders, against plain arithmetic and against expressions built by hand.

It also timed everyday jobs, such as Morton codes, bit reversal, convolution shapes, aligned layouts and nested tiles, and tried odd names and the ends of Int.

Below, N, C, H and W are from 1 to 4096.

### Bug 1: a step of a reordered offset is far above the array's size
**Input.** `m` is `(H + 2)*H*W`, and `i` is an index below `N*m`. Transpose N × m, take that as (H + 2) × N × (H*W), and move the last axis to the front:
```
j = (i % m)*N + i // m
a, b, c = j // (H*W) // N, j // (H*W) % N, j % (H*W)
k = (c*(H + 2) + a)*N + b
```
**Right answer.** No step of `k` is above `N*m`, as none that was written is. That's rule 8, and README.md says of an offset that's used as another shape's index that "no step leaves the array". NOTES.md only excuses indexes that are joined from loops.

**What it did.** The text and the nodes of `k` have the step `(i % ((H + 2)*H*W))*(H + 2)*N`.
- If N, H and W are 2 and `i` is 15, that's 120, in an array of 32.
- If N is 3, H and W are 512 and `i` is 100,000,000, it's 154,200,000,000, in an array of 404,226,048. So the generated code overflows 32 bits, though the code as written doesn't.

It also happens with `W + 2` or `(W + T - 1) // T` in the place of `H + 2`. It was about 1 in 30,000 draws whose sizes were sums, products and counts of tiles.

### Bug 2: undoing a reordering doesn't give the offset back
**Input.** `i` is an index below `H*W*C*N`. Transpose (H*W*C) × N, take that as H × (W*C) × N, move the first axis to the end, and undo that move:
```
j = (i % N)*(H*W*C) + i // N
x, y, z = j // (W*C*N) % H, j // N % (W*C), j % N
k = y*(N*H) + z*H + x
y2, z2, x2 = k // (N*H) % (W*C), k // H % N, k % H
back = x2*(W*C*N) + y2*N + z2
```
**Right answer.** `back == j`. That's rule 7, which NOTES.md says means the same form "for the offset of a reordered array", and README.md says "It's still given back". No accepted limit is about rule 7.

**What it did.** `back == j` is false, and `back.compare(:equal, j)` is `:unknown`. `back` is
```
(((i % N)*C*H*W + i // N) // N)*N + ((((i % N)*H + i // (C*N*W)) % N)*C*W + (i // N) % (C*W)) % N
```
That was about 1 in 35,000 draws whose sizes were products of unknowns. These fail too. Each splits as `index // stride % size`, and joins by repeated multiplying and adding, and an order lists the old axes in their new places.

| First shape | Its order | Taken as | The order that's undone |
|-|-|-|-|
| N × (H + 2) × (H*W) | 1, 2, 0 | (H + 2) × N × (H*W) | 1, 2, 0 |
| q × q × (H*W), with `q` as `(W + T - 1) // T` and T from 1 to 64 | 1, 2, 0 | the same | 1, 2, 0 |
| 1 × 9 × 2 × 144 | 1, 3, 0, 2 | 12 × 6 × 4 × 9 | 3, 0, 1, 2 |

### Known gaps, for the owner to decide
Each was tried, and could hurt a user. `t` is an index below `(N + 31) // 32`, `n` is `min(32, N - 32*t)`, and `l` is an index below `n`.
1. **Unrolling a tile's loop can read past the array, with no warning.** `min(32*t + l, N - 1)` loses its min, since `l` is below `n`. Fixing N to 100 and then `l` to 10 gives `32*t + 10`, and evaluating that or fixing `t` to 3 gives 106. The formula as written gives 99. Fixing `t` before `l` is refused. This is NOTES.md's first open question, but it happens even when every size is fixed first.
2. **A loop over tiles can't be unrolled while N is unknown, if it divides by the tile's length.** Fixing `t` to 1 in `x // n` fails with `MightBeZero`. This is the second open question.
3. **A number isn't checked against a fixed size once its unknown has cancelled.** Fixing N to 128 in `n` gives 32. Fixing the first `t` to 7 in that is accepted, though there are only 4 tiles. `evaluate` doesn't check a cancelled unknown either.
4. **A chain of transposes takes exponential time if the sides share a factor.** Fixing H and W to 1080 and 1920 took 0.5 s for 12 transposes, 2 s for 14, 8 s for 16, and over 20 s for 18. With sides that are unknown multiples of 8, a chain of 42 wasn't built in 15 s, with nothing fixed.
5. **Rule 8's known fault is still there.** With `p` from 0, join loops over H × (2*p + 1), take that as (2*p + 1) × H, and transpose it. The step `2*row` is 198 in an array of 100, when `p` is 0, H is 100 and `row` is 99.
6. **A name that's one of Python's keywords is printed as it is,** as in `in + 1` or `lambda + 1`, which Python refuses. README.md only warned of `min` and `max`.

## 2027-01-07, of d899389
Three bugs were found. Two take minutes on ordinary formulas, and the third is a rare break of rule 5. No value, bound or `:always` was wrong for an allowed assignment, and the package never panicked.

### What was tried
An uncommitted caller, which got the package by `stet add`, looked where the review above didn't:
- About a million tiles, clamps and slices, including ones whose sizes are bounded by other unknowns, and steps that are longer than their axis. About 500,000 more had their unknowns fixed.
- About 200,000 reordered, padded or fixed layouts whose sizes are rounded, depend on each other or come from a convolution, and im2col layouts of up to 8 axes.
- The time to build, bound and print about 75 everyday chains and sums, such as hashes, mipmaps, ring buffers, sorting networks, blends and dot products.
- The C that the demo's `to_c` writes, compiled by gcc.

### Bug 1: printing a sum of 1,000 products takes two minutes
**Input.** The dot product `a0*b0 + a1*b1 + …`, where each `a` is an unknown from 0 to 255 and each `b` is one from -128 to 127. Print it with `"{sum}"`.

**Right answer.** The text, in well under a second. README.md says that "Printing takes as long as the text is", and that the tests go to 1,000 terms. A sum of 1,000 unknowns times numbers, whose text is about as long, prints in 0.2 s.

**What it did.** Twice the terms take eight times as long. Building the sum took under 0.1 s each time.

| Terms | Characters | Time to print |
|-|-|-|
| 250 | 2,777 | 1.6 s |
| 500 | 5,777 | 13 s |
| 1,000 | 11,777 | 118 s |

A sum of buffer sizes, `4*h0*w0 + 4*h1*w1 + …`, is slow in the same way. So is the demo's walk down the nodes, which took 2 s for 250 terms.

### Bug 2: the bounds of a short chain of tilings take minutes
**Input.** `x` is from 1 to 4096. Each stage cuts it into tiles and gives every tile a border, with a new `T` from 1 to 64 and a new `h` from 0 to 3:
```
x = ((x + T - 1) // T)*(T + 2*h)
```
Then call `x.bounds()`.

**Right answer.** Bounds within seconds. Each stage uses its input once, and the chain is built in a millisecond. README.md warns of tangles that are slow to build or print, but not of slow bounds, and it tells a code generator to call `bounds()` on every node.

**What it did.** It took 0.4 s for 8 stages, 2 s for 10, 12 s for 12 and 70 s for 14. With 16 it was stopped after 400 s.

### Bug 3: splitting a declared index and joining it doesn't give it back
**Input.** C and H are from 1 to 4096, `i` is an index below `H*C`, and `m` is `C*(C + 1) // 2`. Split `i` into planes, rows and columns, where a plane is m × H, and join them:
```
plane, rest = i // (m*H), i % (m*H)
row, col = rest // H, rest % H
back = plane*(m*H) + row*H + col
```
**Right answer.** `back == i`. That's rule 5, which NOTES.md says means the same form "for a declared unknown". README.md says so too, and no accepted limit is about rule 5.

**What it did.** `back == i` is false, and `back.compare(:equal, i)` is `:unknown`. The value is right, since `plane` is always 0. `back` is
```
(i // (((C*C + C) // 2)*H))*((C*C + C) // 2)*H + i
```
It also happens with no division in a size. Take N from 1 to 4096, C from N to `2*N`, H a multiple of 8 from N to `N + 7`, W a multiple of 8 from C to 8192, and `i` below `C*H`. With planes of W × C, joined as `(plane*W + row)*C + col`, `back` is `(i // (W*C))*W*C + i`. Such cases were about 1 in 45,000 draws.

### Known gaps, for the owner to decide
Each was tried, and could hurt a user.
1. **Code that was written not to overflow is simplified into code that does.** README.md says to check each node's `bounds()`, but the demo doesn't, and a caller who finds a node too large can't ask for the form as written. These are the demo's C, with integers that wrap:

   | As written | Simplified | Values | Right | The C gives |
   |-|-|-|-|-|
   | `lo + (hi - lo) // 2` | `(hi + lo) // 2` | 1,500,000,000 and 2,000,000,000, in 32 bits | 1,750,000,000 | -397,483,648 |
   | `((a % 1000003)*(b % 1000003)) % 1000003` | `(a*b) % 1000003` | both 4,000,000,000, in 64 bits | 999,571 | -351,119 |

   `(n - 1) // 32 + 1` becomes `(n + 31) // 32` in the same way.
2. **The demo writes wrong C for a name that's a piece of code.** With an unknown `n` named `end - start`, the text of `2*n - 1` is right, but `to_c` gives `((2 * end - start) - 1)`. If `end` is 10 and `start` is 4, that's 15 and not 11. The demo's own names are plain, but it's what a user would copy, and README.md doesn't say that a node's name needs parentheses.
3. **A short chain of blends takes over a minute to build.** Each layer is `x = (x*(255 - a) + c*a) // 255`, with a new `a` and `c`, and every unknown from 0 to 255. It took 0.06 s for 12 layers, 11 s for 18 and over 70 s for 28 or 32, though the text of 32 is only 1,206 characters. README.md says that long tangles are slow to build, but names nothing like this.
4. **Two results that were fixed separately can take too long to compare.** Take the ticket's chain of transposes, and fix H to 143 and W to 7, once in each order. The fixing takes milliseconds, but comparing the results by `==` and `compare` took 2 s for 24 transposes, and was stopped after 30 s for 28 and for 42.
5. **Rule 11's accepted limit is met by two axes.** It was about 1 in 100,000 of these draws, or 1 in 30,000 where sizes were bounded by other unknowns. In a 5 × 4 array, the row is `clamp(5*l // N, 0, 4)`, for an index `l` below N, which is a multiple of 16 from 16 to 512. The column is the slice `a + 100*k`, with `a` from 0 to 4 and `b` from 1 to 100. Each is known to be inside its axis, but whether the offset is below 20 is `:unknown`. That only costs a bounds check.
