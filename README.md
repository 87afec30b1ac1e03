# symsize

Integer expressions over bounded unknowns, for code generators and array libraries whose sizes aren't known until later. Sums, products, floor divisions, remainders, mins and maxes simplify as you build them, using the unknowns' ranges and known divisors.

Add the package with `stet add PATH/TO/symsize local/symsize`, and then:

```stet
import local/symsize { index, unknown }

fn main() {
  height = unknown("height", 1, 4096)
  width = unknown("width", 8, 4096, multiple_of: 8)
  i = index("i", height.mul(width))

  (row, column) = (i.floor_div(width), i.floor_mod(width))
  Console.print("{row.mul(width).add(column)}")         // i
  Console.print("{column.floor_mod_int(4)}")            // i % 4
  Console.print("{row.compare(:less, height)}")         // always
  Console.print("{column.compare(:less, height)}")      // unknown
  Console.print("{row.bounds().high}")                  // 4095

  _ = i.floor_div(row) catch e {
    Console.print("{e}")                                // the divisor i // width might be zero
    return
  }
}
```

demo/main.stet is a small code generator that writes C, and leaves out the bounds checks that can't fail.

## Calls

| Call | What it does |
|-|-|
| `constant(n)` | A number. |
| `unknown(name, low, high)` | An unknown between two numbers, including both. |
| `unknown_between(name, low, high)` | The same, between two expressions. |
| `index(name, size)` | An unknown that's at least 0 and is below an expression. |
| `add`, `sub`, `mul`, `neg` | Exact arithmetic. It never overflows here, though generated code can. |
| `floor_div`, `floor_mod` | Division that rounds down, as Python's `//` and `%` do. They fail with `MightBeZero` unless the divisor is proved never to be 0. |
| `min`, `max` | The smaller or the larger of two expressions. |
| `x.clamp(low, high)` | `min(max(x, low), high)`, so `high` wins if the ends cross. |
| `add_int`, `sub_int`, `mul_int`, `floor_div_int`, `floor_mod_int`, `min_int`, `max_int`, `clamp_int` | The same, with Ints on the right. |
| `expr.fix(unknown, n)` | The expression with an Int in that unknown's place, simplified again. |
| `a.compare(relation, b)` | `:always`, `:never` or `:unknown`, for `:less`, `:at_most`, `:equal`, `:not_equal`, `:at_least` or `:greater`. |
| `bounds()` | The `low` and the `high` end, as `big.Integer`s. |
| `evaluate(values)` | The value, given a Map from names to Ints. It fails if a value is missing, doesn't fit its declaration or breaks a condition that `fix` left. |
| `"{expr}"` | Compact text, in Python's notation. |
| `node()` | The last operation and its operands, for writing code in another notation. |

Each of the three declarations takes a known divisor as `multiple_of:`, and fails with `EmptyRange` if it finds that no number fits. An assignment gives each unknown an Int, and is *allowed* if every unknown's value fits its declaration.

## Fixing an unknown to a number
Build an offset once, and call `fix` when you learn a size or unroll a loop. The expression that you call it on stays as it was.

```stet
import local/symsize { constant, index, unknown }

fn main() {
  (height, width) = (unknown("H", 1, 4096), unknown("W", 1, 4096))
  (row, col) = (index("row", height), index("col", width))
  offset = row.mul(width).add(col).fix(width, 64)

  Console.print("{offset}")                             // 64*row + col
  Console.print("{offset.bounds().high}")               // 262143
  Console.print("{offset.floor_div_int(64)}")           // row
  Console.print("{offset.fix(col, 5)}")                 // 64*row + 5

  new_col = col.fix(width, 64)
  Console.print("{new_col == index("col", constant(64))}")  // true
}
```

- The fixed unknown is gone from the result's text and nodes, and `evaluate` doesn't ask for it.
- An unknown whose bounds use it stays, with the number in its bounds. To build on a result, use that new unknown, as `new_col` is above, since the old one doesn't cancel it. `fix` goes by name, so it takes either.
- Sizes can be fixed in any order. But if an unknown's bounds use another, as `col`'s use `W`, it's best to fix that other first. Fixing `col` to 5 in `x // (W - col)` is refused, since `W - 5` might be zero. So is fixing a tile's index before the array's size, if you divide by the tile's length.
- The result nearly always has the form that it would have if you'd used the number from the start. It can differ in a tangle of divisions, or if an index is left that can only be 0. So can an unknown whose bounds have one of those, and so can the results of fixing in two orders.

| It fails with | If |
|-|-|
| `NotAnUnknown` | What you passed as the unknown is some other expression, such as `W + 1`. |
| `DoesNotFit` | The number is found to be outside the unknown's bounds, or isn't a multiple of its known divisor. Or it's found to break a condition, and then the failure has the earlier unknown and its number. |
| `EmptyRange` | Another unknown in the expression is found to have no value left, as an index into an empty slice has. |
| `MightBeZero` | A divisor is no longer proved never to be 0. |

### Conditions
Fixing `col` to 5 only makes sense if `W` is above 5. The result keeps that condition, and so does whatever you build or declare from it. A number that's known always to fit, as 0 does, leaves none.
- `evaluate` asks for the unknowns in a condition, even if the text doesn't have them. If `W` is 3, it fails with `:not_allowed("col")`.
- A later `fix` is refused if it's found to break a condition. That's always found once all of the condition's unknowns are fixed.
- **Generated code needs its own guard,** such as `if (5 < W)`. Text, nodes, bounds and `compare` take no account of conditions, and a node's operands have none. `==` compares them too.
- **An unknown that had cancelled before you fixed it leaves no condition,** and is only checked against the declaration that you pass. If `t` is an index below `(N + 31) // 32`, fixing `N` to 128 in `min(32, N - 32*t)` gives 32. Fixing that `t` to 7 is then accepted, though there are only 4 tiles.

## Reordering an array's axes
Take a shape of any number of axes, whose sizes are numbers, unknowns or expressions such as `(H + 7) // 8`, `-(-H // 8)`, `max(H, W)` or a tile's length, each at least 1, and an `index` below their product. Split it from its first axis or from its last, by remainders or by subtracting `quotient*stride` with `sub`, or as `index // stride % size`. Put the axes in any order and join them, by repeated multiplying and adding or as a sum of each part times its stride. That offset keeps its axes, as in `3*(i % 4) + i // 4`:
- Splitting it by the new shape gives the parts that went in. Joining those gives the offset, and joining them in the first order gives the index. All of these come back in the same form.
- `compare` says that it's always at least 0 and below the array's size. With numeric sizes, its bounds are the index's.
- No step of its text or of its nodes that uses the index is below 0 or above the array's size. A size's own steps, such as `H + 7` or `-H`, can be.

You can use such an offset as the index of another shape of the same size, or start from an index that has a known divisor. No step leaves the array then either, and it's nearly always given back in the same form. But where the shape doesn't line up with its axes or its divisor, the parts are tangles of divisions, for which "What to expect" gives the limit. NOTES.md lists the rare shapes that are known to break these promises.

## Putting an array inside a larger one
Take such a shape and index, and split the index. Give each axis a padded size: the size itself, the size plus a number or an unknown that's never negative, or the size rounded up to a multiple of a number. Add a start to each part, which is 0 or is at most the number that was added to its axis. Put the axes in any order, their own included, and join them by the padded sizes. That offset keeps its axes too, as in `4097*(i // 4096) + i % 4096`:
- Splitting it by the padded shape gives each part plus its start. Joining those gives the offset, and taking off the starts and joining by the first shape gives the index. All of these come back in the same form.
- `compare` says that it's always at least 0 and below the padded array's size.
- No step of its text or of its nodes that uses the index is below 0 or above that size.

NOTES.md says which indexes need only come back with the same value, and lists the rare exceptions.

## Min, max and clamp
They print as `min(a, b)` and `max(a, b)`, with a number last, and their nodes are `:binary(:min, a, b)` and `:binary(:max, a, b)`. The demo writes those as calls, which your C has to define.
- If `compare` says that one operand always wins, the result is just that operand. Nested mins, or nested maxes, lose any operand that another makes needless. Swapping operands doesn't change the form.
- A min's bounds are within the smaller of its operands' lows and the smaller of their highs. It's known to be at most each operand, and at least anything that both are known to be at least. A max mirrors that.
- A number that's known to divide both operands is known to divide the result.

**An unknown may be named `min` or `max`.** It's printed as it's given, as in `min(min, 3)`, and its value and its nodes are right. But in Python a variable of that name hides the function, so text that calls it raises a TypeError there. Choose another name if you'll run such text.

## Staying inside an array
Take a shape of up to four axes, whose sizes are positive numbers or unknowns. Along each axis, of size `N`, take one of these positions:
- **Whole:** an index below `N`.
- **Tile:** `T*t + l`. `T` is a positive number or unknown, and `t` is an index below `(N + T - 1) // T`, `(N - 1) // T + 1` or `-(-N // T)`. `l` is an index below the tile's length, which is `min(T, N - T*t)` or `min(T*t + T, N) - T*t`, and is known to be from 1 to `T`. Splitting the position by `T` gives `t` and `l`. The length may itself be tiled once, to give `l`.
- **Edge:** any expression, clamped between 0 and `N - 1`, with the min and the max in either order.
- **Slice:** `a + s*k`, for an index `k` below `max((min(b, N) - a + s - 1) // s, 0)`. `a` and `b` are numbers or unknowns that are never negative, and `s` is a positive number.

Join the positions by the shape. `compare` says that the offset is always at least 0 and below the array's size, and splitting it gives the positions back. They keep their form, unless some index can only be 0. NOTES.md lists the exceptions.

## What to expect
- **An index is given back in the same form if it's a declared unknown,** and nearly always if it's the offset of a reordered array. Any other tangle of divisions, such as `(2*x + (2*x) // 3) % 8`, comes back with the same value, but perhaps in another form.
- **C's `/` and `%` round toward 0.** Use them only where `compare` says that neither operand is negative, as the demo does.
- **Simplifying can undo your care about overflow.** `lo + (hi - lo) // 2` becomes `(hi + lo) // 2`, which can overflow where the first doesn't. So can `(n + 31) // 32`, from `(n - 1) // 32 + 1`, and `(a*b) % m`, from `((a % m)*(b % m)) % m`. You can't get back the form that you wrote. If your target's integers can overflow, check each node's `bounds()`, which the demo doesn't do.
- **A node's name may need parentheses.** `:unknown(name)` holds the name as you gave it, such as `end - start`. That node's own text, `"{expr}"`, has them where they're needed, so the demo writes that.
- **An expression has to fit on the stack.** Calls recurse once for each term of a sum and each level of nesting. The tests go to 1,000 of each. Python itself refuses text whose parentheses are more than 200 deep.
- **Some true things aren't found.** Each search for a proof gives up after about 200 steps. A comparison then tries up to 64 more, on the axes of an offset and the operands of a min or max. After that it says `:unknown`. A bound can also be wider than it could be, and a safe division can be refused.
- **Equal expressions don't always have one form.** `==` compares forms, and `compare(:equal, …)` looks further.
- **Products of sums are kept multiplied out,** and are factored again for printing. So a product of k different sums takes about 2^k terms, and a division that's multiplied by a sum may be printed more than once.
- **Printing a sum, or walking its nodes, takes four times as long for twice the terms.** For 1,000 terms, that's 0.2 s if they're unknowns times numbers, 0.4 s for a dot product, and up to 10 s for products of sums. A sum of quotients takes eight times as long, as building it does, and 250 take a second or two.
- **Text can be far longer than the formula.** Its length, and the time to print it, double with each transpose in a chain that cuts across the axes of the one before. So does the time to compare two copies of such a chain that were built or fixed separately, which is 2 s for 24 transposes. Evaluating one stays quick.
- **Long tangles are slow to build.** Forty transposes of a 7 × 143 matrix take a millisecond. But if the sides share a factor, as 4 × 6, 1080 × 1920 and unknown multiples of 8 do, each transpose can double the time, and 16 take a second or two. Fixing a chain's sizes to such numbers is as slow. Six reshapes across four axes of unknown size can take a second or two, and each one after those can take several seconds. A sum of 300 divisions takes a second, and one of 1,000 takes half a minute. A chain of 1,000 clamps takes under a tenth of a second, but the min of 200 unknowns takes four seconds. A chain of blends, each `(x*(255 - a) + c*a) // 255`, takes 11 s for 18 layers and over a minute for 28.
- **Bounds can be slow too.** For a chain of tilings with borders, each `((x + T - 1) // T)*(T + 2*h)`, `bounds()` takes 0.4 s at 8 stages and over a minute at 14.

Splitting and joining an index with a symbolic width takes about 7 µs. test/scale.stet times that, and some much larger expressions.

## What's proved
What's said of values holds for every allowed assignment, including negative ones.
- Each operation's result has the value that plain arithmetic gives. So a whole formula keeps its value, however it's simplified and however its unknowns are declared (proved.stet).
- A division that's accepted never has a divisor of 0.
- When a comparison says `:always` or `:never`, that's true.
- An expression stays within its `bounds()`.
- A declaration allows just the values that it describes, and is only refused if there are none.
- `evaluate` returns the expression's value. It fails just when a value that it needs is missing, doesn't fit its declaration or breaks a condition. Which unknown it names is only tested.
- A fixed expression has the value that the original has with that number, and doesn't need the fixed unknown's value. `fix` only fails with `DoesNotFit` or `EmptyRange` if no allowed assignment has that number.
- If values put a fixed number outside the bounds of an unknown that was still in the expression, `evaluate` refuses them. It does so after any later fixes too, and for whatever is built on the result. That's proved where the unknowns in those bounds fit their own declarations.
- A `node()` computes the expression that it came from.
- An expression's text computes it in Python, with numbers of any size, if every name is plain. A plain name has only letters, digits, `_`, `.` and square brackets, and doesn't start with a digit. The proof takes each name for a variable, so avoid `min`, `max` and Python's keywords, such as `in` and `lambda`.
- Every call ends. Nothing is proved about how soon.
- No call panics, unless it runs out of stack or memory, or an expression has more than 2^56 parts.

**The values have to fit every unknown that you wrote, even one that has cancelled.** Neither `evaluate` nor `fix` always catches those. If `col` is an index below `W`, then `col // W` is just 0, whatever values you give them.

`stet add` counts panics, guards and loops without running the prover, so it still lists some. The last two items in the list cover them.

## What's only tested
- That the package is any good at simplifying. A package that refused every division, failed every `fix` with `MightBeZero` and always said `:unknown` would keep the claims above. tests/shares.tests draws fixed formulas, and fails if the package does worse on them than this:

  | Of the drawn formulas | Share |
  |-|-|
  | Bounds that are tight | 93% |
  | True comparisons that are found | 94% |
  | Safe divisions that are accepted | 93% |
  | Added multiples of a divisor that are known to change just the quotient | all but 12 in 16,000 |
  | Splits and joins that come back in the same form | all but 6 in 60,000 |

  Five of those 6 are among the 20,000 sums whose parts all come from one index. The same file holds the length of the text, and tests/text.tests checks that a chain of scalings and divisions writes its input once.
- That a joined index comes back as the index itself, and all that's said above about reordering axes and padding them, apart from the values. The tests draw shapes of up to 6 axes, or up to 5 if the sizes are expressions, and pad up to 4. Where `compare` can't place a step of a tangle below the array's size, they try values. tests/steps.tests works out the steps of reordered loops, and of offsets that are reordered again.
- The forms, bounds and answers that are promised for mins, maxes and clamps, and all that's said about staying inside an array. An `:always` there is proved to be true, but getting one is only tested, on drawn formulas and positions.
- The forms that `fix` gives, that an unknown which stays is the one you'd have declared, and that a number which doesn't fit, or an expression which isn't an unknown, is refused. tests/by_hand.tests compares 6,000 drawn offsets with ones that had their numbers from the start. Apart from those with an index that can only be 0, one has another form.
- That `fix` itself refuses a broken condition, that a number which always fits leaves none, and that an unknown which stays is still checked. tests/conditions.tests fixes drawn numbers in drawn orders, whether or not they fit.
- That the text computes the expression if a name is a piece of code, such as `end - start`, and that Python's rules are as the proof states them, in core/python.stet. test/read_by_python.py has the real Python read the text of over 3,000 formulas.
- That a walk down an expression's nodes ends. Each call of `node()` does, but its operands aren't proved to be simpler. Printing doesn't rely on that.
