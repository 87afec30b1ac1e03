// A fixed number has to fit bounds that may not be known until later.
import random
import symsize {
  BadValue, DoesNotFit, EmptyRange, Expr, MightBeZero, Values, constant, index, unknown_between,
}
import ./support/expressions { value_of }
import ./support/formulas { build, parse, plain_value, random_formula, with_extremes }
import ./support/scope { Scope, tiles_of_32 }

fn tiled() -> Scope {
  var scope = tiles_of_32()
  scope.index("row", "H")
  scope.index("col", "W")
  scope
}

test "an unrolled tile can't read past the array's end" {
  scope = tiled()
  (t, l) = (scope.expr("t"), scope.expr("l"))
  sized = scope.fix("min(32*t + l, N - 1)", "N", 100)
  at = sized.fix(l, 10)
  expect "{at}" == "32*t + 10" and at.compare(:less, constant(100)) == :unknown
  expect value_of(at, [("t", 2)]) == 74
  for expr in [at, at.add_int(1)] {
    expect value_of(expr, [("t", 3)]) fails BadValue.not_allowed("l")
    expect expr.fix(t, 3) fails DoesNotFit { name: "l", number: 10 }
  }

  last = sized.fix(l, 3).fix(t, 3)
  expect last == constant(99) and value_of(last, []) == 99
}

test "a size has to have room for the tile that was fixed" {
  scope = tiled()
  (n, size) = (scope.fix("n", "t", 4), scope.expr("N"))
  for number in [100, 128] {
    expect n.fix(size, number) fails DoesNotFit { name: "t", number: 4 }
    expect value_of(n, [("N", number)]) fails BadValue.not_allowed("t")
  }

  expect n.fix(size, 129) == constant(1)
}

test "a width has to have room for the column that was fixed, even if it isn't in the text" {
  scope = tiled()
  width = scope.expr("W")
  offset = scope.fix("row*W + col", "col", 5)
  expect offset.fix(width, 5) fails DoesNotFit { name: "col", number: 5 }
  expect offset.fix(width, 6) == scope.expr("6*row + 5")

  five = scope.fix("col % W", "col", 5)
  expect "{five}" == "5"
  expect five.fix(width, 3) fails DoesNotFit { name: "col", number: 5 }
  expect value_of(five, []) fails BadValue.missing("W")
}

test "a number that always fits leaves no condition" {
  first = tiled().fix("col % W", "col", 0)
  expect first == constant(0) and value_of(first, []) == 0
}

test "a sum keeps the stricter of two conditions on one bound, and a refusal names that" {
  var scope = tiled()
  scope.index("k", "W")
  (a, b, width) = (scope.fix("col", "col", 5), scope.fix("k", "k", 9), scope.expr("W"))
  sum = a.add(b)
  expect "{sum}" == "14" and sum == b.add(a)
  expect sum != constant(14) and sum.compare(:equal, constant(14)) == :always
  expect sum.fix(width, each(3, 9)) fails DoesNotFit { name: "k", number: 9 }
  expect sum.fix(width, 10) == constant(14)
}

test "a node's operands have no conditions" {
  scope = tiled()
  offset = scope.fix("row*W + col", "col", 5)
  values: List<(Text, Int)> = [("H", 4), ("W", 3), ("row", 2)]
  expect value_of(offset, values) fails BadValue.not_allowed("col")

  :binary(:add, left, right) = offset.node() else panic("{offset} isn't a sum")
  expect left == scope.expr("row*W") and right == constant(5)
  expect value_of(left, values) == 6
}

test "a divisor that's only in a condition can't be left to be zero" {
  var scope = Scope()
  scope.between("K", "1", "H")
  scope.index("j", "N // (H - K + 1) + 1")
  (two, k, n) = (scope.fix("j", "j", 2), scope.expr("K"), scope.expr("N"))
  expect (two.fix(k, 3) catch MightBeZero(e) { e.divisor }) == scope.expr("H - 2")

  sized = two.fix(scope.expr("H"), 10).fix(k, 3)
  expect sized.fix(n, 15) fails DoesNotFit { name: "j", number: 2 }
  expect sized.fix(n, 16) == constant(2)
}

test "a tile that had cancelled is only checked against the declaration that's passed" {
  scope = tiled()
  (t, length) = (scope.expr("t"), scope.fix("n", "N", 128))
  expect length == constant(32) and length.fix(t, 7) == constant(32)
  expect length.fix(t, 128) fails DoesNotFit { name: "t", number: 128 }
  expect scope.fix("n", "t", 7).fix(scope.expr("N"), 128) fails DoesNotFit { name: "t", number: 7 }
}

// An unknown whose bounds are formulas, and the numbers that are tried for it.
data Declared { name: Text, low: Text, high: Text, step: Int = 1, numbers: List<Int> }

// A tile of a tile, and a column.
const tiles: List<Declared> = [
  Declared { name: "w", low: "1", high: "12", numbers: [1, 4, 5, 6, 9, 11, 12] },
  Declared { name: "n", low: "0", high: "(w + 3) // 4 - 1", numbers: [0, 1, 2] },
  Declared { name: "m", low: "0", high: "(min(4, w - 4*n) - 1) // 2", numbers: [0, 1] },
  Declared { name: "x", low: "0", high: "min(2, min(4, w - 4*n) - 2*m) - 1", numbers: [0, 1] },
  Declared { name: "c", low: "0", high: "w - 1", numbers: [0, 1, 4, 5] },
]

// Both ends of these depend on other unknowns.
const windows: List<Declared> = [
  Declared { name: "w", low: "2", high: "6", step: 2, numbers: [2, 4, 6] },
  Declared { name: "n", low: "-w", high: "w*w", step: 3, numbers: [-6, -3, 0, 3, 6] },
  Declared { name: "m", low: "-w", high: "-1", numbers: [-5, -3, -2, -1] },
  Declared { name: "x", low: "n // w", high: "n + 1", numbers: [-2, 0, 1, 1, 4] },
  Declared { name: "c", low: "m + 2", high: "max(x, w - 3)", numbers: [-1, 0, 1, 2] },
]

fn Declared.fits(self, values: Values) -> Bool {
  low = plain_value(parse(@low), values) else never
  high = plain_value(parse(@high), values) else never
  low <= values[@name] <= high
}

fn declare(all: [Declared]) -> Map<Text, Expr> {
  var unknowns = Map<Text, Expr>()
  for Declared { name, low, high, step, .. } in all {
    unknowns[name] =
      unknown_between(name, build(parse(low), unknowns), build(parse(high), unknowns), step)
  }

  unknowns
}

fn has_value(expr: Expr, values: Values) -> Bool {
  _ = expr.evaluate(values) catch :not_allowed(_) { return false }
  true
}

// Each call that makes an expression, with this one as each operand. `k` can always be 0.
fn all_built_on(expr: Expr) -> List<Expr> {
  (zero, positive) = (constant(0), expr.max_int(1))
  var all: List<Expr> = [
    expr.neg(),
    expr.sub(expr),
    expr.mul(zero),
    index("k", positive),
    unknown_between("k", positive.neg(), zero),
  ]

  operands = Map<Text, Expr>.of_pairs([("e", positive)])
  for operator in with_extremes {
    all.push(build(:apply(operator, :name("e"), :number(1)), operands))
    all.push(build(:apply(operator, :number(0), :name("e")), operands))
  }

  all
}

// Fixes the unknowns in this order, and evaluates each result without the numbers that it's had.
fn check_fixes(start: Expr, order: [Declared], unknowns: Map<Text, Expr>, values: Values) {
  is_allowed = order.all(declared => declared.fits(values))
  var expr = start, rest = copy values
  rest["k"] = 0
  for at, Declared { name, .. } in order {
    expr = expr.fix(unknowns[name], values[name]) catch e {
      expect not is_allowed and e is DoesNotFit(_) | EmptyRange(_)
      return
    }

    _ = rest.swap_remove(name)
    expect has_value(expr, rest) == is_allowed

    // Building on the result may cancel an unknown that's still to be fixed.
    if order[at + 1..].all(declared => declared.fits(values)) {
      for built in all_built_on(expr) { expect has_value(built, rest) == is_allowed }
    }
  }

  expect is_allowed
}

test "in any order of fixing, there's a value just if every number fits its declaration" {
  set_time_limit(120s)
  var order = copy each(tiles, windows)
  unknowns = declare(order)

  // This is added to each formula, so that no unknown cancels.
  everything = build(parse("1009*w + 1013*n + 1019*m + 1021*x + 1031*c"), unknowns)
  var rng = random.new(51), allowed = 0, ruled_out = 0
  for round in 0..1500 {
    formula = build(random_formula(edit rng, round % 3, with_extremes), unknowns) catch _ {
      continue
    }

    values = Map.of(order, one => (one.name, one.numbers[rng.below(one.numbers.size)]))
    rng.shuffle(edit order)
    check_fixes(formula.add(everything), order, unknowns, values)
    if order.all(declared => declared.fits(values)) { allowed += 1 } else { ruled_out += 1 }
  }

  expect allowed > 200 and ruled_out > 200
}

test "a sum of unrolled steps needs room for each of them" {
  unknowns = declare(windows)
  (x, declared) = (unknowns["x"], windows[3])
  numbers = [each(-1..=3), each(-1..=3), 1]
  var sum = constant(0)
  for number in numbers { sum = sum.add(x.fix(x, number)) }
  for (w, n) in [(4, -3), (4, 0), (4, 3), (2, 3), (4, 9)] {
    fits = numbers.all(number => declared.fits(Map.of_pairs([("w", w), ("n", n), ("x", number)])))
    expect has_value(sum, Map.of_pairs([("w", w), ("n", n)])) == fits
  }
}
