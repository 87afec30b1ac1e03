# symsize

This package does integer arithmetic on sizes and indexes that aren't known until later. It's for code generators and array libraries. You declare unknowns with their bounds, and build expressions from them. The package simplifies each expression as you build it, and tells you its bounds and how it compares with others. So you can write shorter code, and leave out the bounds checks that can't fail.

## Getting started
Add the package with `stet add PATH/TO/symsize local/symsize`. This program splits an image's flat index into a row and a column, and works out where that pixel goes when the image is transposed. Each comment shows what its line prints.

```stet
import local/symsize { index, unknown }

fn main() {
  height = unknown("height", 1, 4096)
  width = unknown("width", 8, 4096, multiple_of: 8)
  size = height.mul(width)
  i = index("i", size)

  (row, column) = (i.floor_div(width), i.floor_mod(width))
  Console.print("{row.mul(width).add(column)}")      // i
  Console.print("{column.floor_mod_int(4)}")         // i % 4
  Console.print("{row.bounds().high}")               // 4095
  Console.print("{column.compare(:less, height)}")   // unknown

  offset = column.mul(height).add(row)
  Console.print("{offset}")                          // (i % width)*height + i // width
  Console.print("{offset.compare(:less, size)}")     // always

  sized = offset.fix(width, 64).fix(height, 3)
  Console.print("{sized}")                           // 3*(i % 64) + i // 64
  value = sized.evaluate(Map.of_pairs([("i", 70)]))
  Console.print("{value}")                           // 19

  _ = i.floor_div(row) catch e {
    Console.print("{e}")                             // the divisor i // width might be zero
    return
  }
}
```

An expression prints in Python's notation. To write another language, walk its `node()`s, as demo/main.stet does to write C.

## Before you generate code
- **Your code can overflow, though the package's arithmetic never does.** Simplifying can even undo your care, and you can't get back the form that you wrote. `lo + (hi - lo) // 2` becomes `(hi + lo) // 2`, `(n - 1) // 32 + 1` becomes `(n + 31) // 32`, and `((a % m)*(b % m)) % m` becomes `(a*b) % m`. So check each node's `bounds()`, which the demo doesn't do.
- **C's `/` and `%` round toward 0, and the package rounds down.** Use them only where `compare` says that neither operand is negative, as the demo does.
- **A fixed number needs a guard of your own.** If `col` is an index below `W` and you fix it to 5, your code needs `if (5 < W)`. Text, nodes, bounds and `compare` take no account of that condition.
- **The values have to fit every unknown that you wrote, even one that has cancelled.** `col // W` is just 0, whatever values you give them, and neither `evaluate` nor `fix` always catches that.
- **Names are written as you gave them.** A node `:unknown(name)` may hold `end - start`, so write that node's text, which has the parentheses that it needs. If you'll run text in Python, avoid its keywords, and the names `min` and `max`. Their values and nodes are right, but `min(min, 3)` raises a TypeError.

## Calls

| Call | What it does |
|-|-|
| `constant(n)` | Makes a number. |
| `unknown(name, low, high)` | Declares an unknown between two numbers, including both. |
| `unknown_between(name, low, high)` | Declares one between two expressions. |
| `index(name, size)` | Declares one that's at least 0 and is below an expression. |
| `add`, `sub`, `mul`, `neg` | These do exact arithmetic. |
| `floor_div`, `floor_mod` | These divide as Python's `//` and `%` do. They fail with `MightBeZero` unless the divisor is proved never to be 0. |
| `min`, `max` | These take the smaller or the larger of two expressions. They print as `min(a, b)` and `max(a, b)`, with a number last. |
| `x.clamp(low, high)` | Gives `min(max(x, low), high)`, so `high` wins if the ends cross. |
| `add_int`, `sub_int`, `mul_int`, `floor_div_int`, `floor_mod_int`, `min_int`, `max_int`, `clamp_int` | These take Ints on the right. |
| `expr.fix(unknown, n)` | Returns a new expression with an Int in that unknown's place, simplified again. |
| `a.compare(relation, b)` | Says `:always`, `:never` or `:unknown`, for `:less`, `:at_most`, `:equal`, `:not_equal`, `:at_least` or `:greater`. |
| `a == b` | Says whether two have the same form and the same conditions from `fix`. Equal expressions don't always have one form, so `compare` looks further. |
| `bounds()` | Returns the `low` and the `high` end, as `big.Integer`s. |
| `evaluate(values)` | Returns the value, given a Map from names to Ints. It fails if a value is missing, doesn't fit its declaration or breaks a condition. |
| `node()` | Returns the last operation and its operands, such as `:binary(:min, a, b)`. The demo writes a min or a max as a call, which your C has to define. |

Each of the three declarations takes a known divisor as `multiple_of:`, and fails with `EmptyRange` if it finds that no number fits.

## What's proved
An assignment gives each unknown an Int, and is *allowed* if every value fits its declaration. What's said here of values holds for every allowed assignment, including negative ones.
- A formula keeps the value that plain arithmetic gives it, however it's simplified and however its unknowns are declared.
- A division that's accepted never has a divisor of 0.
- When a comparison says `:always` or `:never`, that's true.
- An expression stays within its `bounds()`.
- A declaration allows just the values that it describes, and is only refused if there are none.
- `evaluate` returns the expression's value, and fails in just the cases that are listed above.
- A fixed expression has the value that the original has with that number, and doesn't need the fixed unknown's value. `fix` only fails with `DoesNotFit` or `EmptyRange` if no allowed assignment has that number.
- If values put a fixed number outside the bounds of an unknown that was still in the expression, `evaluate` refuses them. It does so after any later fixes too, and for whatever is built on the result. That's proved where the unknowns in those bounds fit their own declarations.
- A `node()` computes the expression that it came from.
- An expression's text computes it in Python, with numbers of any size, if every name is plain. A plain name has only letters, digits, `_`, `.` and square brackets, and doesn't start with a digit. The proof takes each name for a variable.
- Every call ends, though nothing is proved about how soon. No call panics, unless it runs out of stack or memory, or an expression has more than 2^56 parts. That covers the panics, guards and loops that `stet add` lists, since it doesn't run the prover.

## What's only tested
**It's only tested that the package is any good at simplifying.** One that refused every division, failed every `fix` with `MightBeZero` and always said `:unknown` would keep all that's proved. So tests/shares.tests draws formulas from fixed seeds, and fails if their text gets longer or the package does worse than this:

| Of the drawn formulas | Share |
|-|-|
| Bounds that are tight | 93% |
| True comparisons that are found | 94% |
| Safe divisions that are accepted | 93% |
| Added multiples of a divisor that are known to change just the quotient | all but 12 in 16,000 |
| Splits and joins that come back in the same form | all but 6 in 60,000, five of them among the 20,000 sums whose parts all come from one index |

These are only tested too:
- Whatever the next three sections promise, beyond what's proved above, is tested on examples and draws. That includes the forms that you get, that `compare` finds an `:always`, and that `fix` itself refuses a number which doesn't fit or which breaks a condition. The drawn shapes have up to 6 axes, or 5 if their sizes are expressions, or 4 if they're padded. Where `compare` can't place a step of a tangle below the array's size, the tests try values.
- A chain of scalings and divisions writes its input once.
- A failure of `evaluate` names the right unknown.
- The text computes the expression when a name is a piece of code, and Python's rules are as core/python.stet states them for the proof. test/read_by_python.py has the real Python read the text of over 3,000 formulas.
- A walk down an expression's nodes ends. Each call of `node()` does, but its operands aren't proved to be simpler. Printing doesn't rely on that.

## Arrays
**An index that's split and joined again comes back in the same form** if it's a declared unknown, and nearly always if it has a known divisor or is the offset of a reordered array. Any other tangle of divisions, such as `(2*x + (2*x) // 3) % 8`, comes back with the same value, but perhaps in another form. NOTES.md says which indexes need only keep their values, and lists the rare exceptions to this section.

### Reordering and padding
Take a shape of any number of axes, and an `index` below the product of their sizes. Each size is at least 1, and is a number, an unknown or an expression such as `(H + 7) // 8`, `-(-H // 8)`, `max(H, W)` or a tile's length.
1. Split the index from its first axis or from its last, by remainders or by subtracting `quotient*stride` with `sub`. Or take each part as `index // stride % size`.
2. If you like, pad some axes. Add to a size a number or an unknown that's never negative, or round it up to a multiple of a number. If you added a number, you can add a start of at most that number to the axis's part.
3. Put the axes in any order, and join them by their new sizes. You can multiply and add repeatedly, or sum each part times its stride.

The offset keeps its axes, as in `3*(i % 4) + i // 4` or `4097*(i // 4096) + i % 4096`:
- Splitting it by the new shape gives the parts that went in, and joining those gives the offset. Taking off the starts and joining them by the first shape gives the index. All of these come back in the same form.
- `compare` says that it's always at least 0 and below the new array's size. With numeric sizes and no padding, its bounds are the index's.
- No step of its text or of its nodes that uses the index is below 0 or above that size. A size's own steps, such as `H + 7` or `-H`, can be.

You can also reorder an index that has a known divisor, or take a reordered offset as the index of another shape of the same size and reorder that. No step leaves the array then either. But where the shape doesn't line up with its axes or its divisor, the parts are tangles of divisions.

### Tiles, edges and slices
Take a shape of up to four axes, whose sizes are positive numbers or unknowns. Along each axis, of size `N`, take one of these positions:
- **A whole axis** is an index below `N`.
- **A tile** is `T*t + l`. `T` is a positive number or unknown, and `t` is an index below `(N + T - 1) // T`, `(N - 1) // T + 1` or `-(-N // T)`. `l` is an index below the tile's length, which is `min(T, N - T*t)` or `min(T*t + T, N) - T*t`, and is known to be from 1 to `T`. Splitting the position by `T` gives `t` and `l`. The length may itself be tiled once, to give `l`.
- **An edge** is any expression, clamped between 0 and `N - 1`, with the min and the max in either order.
- **A slice** is `a + s*k`, for an index `k` below `max((min(b, N) - a + s - 1) // s, 0)`. `a` and `b` are numbers or unknowns that are never negative, and `s` is a positive number.

Join the positions by the shape. `compare` says that the offset is always at least 0 and below the array's size, and splitting it gives the positions back. They keep their form, unless some index can only be 0.

## Mins and maxes
- If `compare` says that one operand always wins, the result is just that operand. Nested mins, or nested maxes, lose any operand that another makes needless. Swapping operands doesn't change the form.
- A min's bounds are within the smaller of its operands' lows and the smaller of their highs. It's known to be at most each operand, and at least anything that both are known to be at least. A max mirrors that.
- A number that's known to divide both operands is known to divide the result.

## Fixing an unknown to a number
Build an offset once, and call `fix` when you learn a size or unroll a loop. The fixed unknown is gone from the result's text and nodes. The result nearly always has the form that it would have if you'd used the number from the start. In the tests, just one of 6,000 drawn offsets doesn't, apart from those with an index that can only be 0. NOTES.md says when that happens.

**An unknown whose bounds use the fixed one stays,** with the number in its bounds. If `col` is an index below `W`, then `col.fix(W, 64)` is `index("col", constant(64))`. Build on a result with that new unknown, since the old one doesn't cancel it. `fix` goes by name, so it takes either.

**Sizes can be fixed in any order, but it's best to fix a size before its index.** Fixing `col` to 5 in `x // (W - col)` is refused, since `W - 5` might be zero. So is fixing a tile's index before the array's size, if you divide by the tile's length.

**A number that might not fit leaves a condition,** such as that `W` is above 5 once `col` is 5. One that's known always to fit, as 0 does, leaves none. Whatever you build or declare from the result keeps the condition, but a node's operands don't.
- `evaluate` asks for the unknowns in a condition, even if the text doesn't have them. If `W` is 3, it fails with `:not_allowed("col")`.
- A later `fix` is refused if it's found to break a condition. That's always found once all of the condition's unknowns are fixed.
- An unknown that had already cancelled leaves no condition, and is only checked against the declaration that you pass. If `t` is an index below `(N + 31) // 32`, fixing `N` to 128 in `min(32, N - 32*t)` gives 32. Fixing that `t` to 7 is then accepted, though there are only 4 tiles.

| `fix` fails with | If |
|-|-|
| `NotAnUnknown` | What you passed as the unknown is some other expression, such as `W + 1`. |
| `DoesNotFit` | The number is found to be outside the unknown's bounds, or isn't a multiple of its known divisor. If it breaks a condition, the failure has the earlier unknown and its number. |
| `EmptyRange` | Another unknown in the expression is found to have no value left, as an index into an empty slice has. |
| `MightBeZero` | A divisor is no longer proved never to be 0. |

## Limits
- **Some true things aren't found.** Each search for a proof gives up after about 200 steps. A comparison then tries up to 64 more, on the axes of an offset and the operands of a min or max, before it says `:unknown`. A bound can also be wider than it could be, and a safe division can be refused.
- **An expression has to fit on the stack.** Calls recurse once for each term of a sum and each level of nesting. The tests go to 1,000 of each. Python itself refuses text whose parentheses are more than 200 deep.
- **Products of sums are kept multiplied out,** and are factored again for printing. So a product of k different sums takes about 2^k terms, and a division that's multiplied by a sum may be printed more than once.
- **Text can be far longer than the formula.** Its length, and the time to print it, double with each transpose in a chain that cuts across the axes of the one before. Evaluating such a chain stays quick.
- **Long sums and tangles are slow,** as this table shows. test/scale.stet times the package on some large expressions.

| Job | Time |
|-|-|
| Split and join an index with a symbolic width | About 7 µs |
| Print a sum of 1,000 terms, or walk its nodes | 0.2 s for unknowns times numbers, 0.4 s for a dot product, and up to 10 s for products of sums. Twice the terms take four times as long. |
| Build or print a sum of divisions | A second or two for 250 to 300, and half a minute to build 1,000. Twice the terms take eight times as long. |
| Build 40 transposes of a 7 × 143 matrix | 1 ms |
| Build 16 transposes whose sides share a factor, as 4 × 6, 1080 × 1920 and unknown multiples of 8 do, or fix a chain's sizes to such numbers | A second or two. Each transpose can double that. |
| Compare two chains of 24 transposes that were built or fixed separately | 2 s. Each transpose doubles that. |
| Build six reshapes across four axes of unknown size | A second or two. Each one after those can take several seconds. |
| Build a chain of 1,000 clamps | Under 0.1 s |
| Build the min of 200 unknowns | 4 s |
| Build a chain of blends, each `(x*(255 - a) + c*a) // 255` | 11 s for 18 layers, and over a minute for 28 |
| Find the `bounds()` of a chain of tilings with borders, each `((x + T - 1) // T)*(T + 2*h)` | 0.4 s for 8 stages, and over a minute for 14 |
