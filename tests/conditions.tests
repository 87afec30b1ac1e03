// A fixed number has to fit bounds that may not be known until later.
import symsize { BadValue, DoesNotFit, constant }
import ./helpers { value_of }
import ./scope { Scope }

fn tiled() -> Scope {
  var scope = Scope()
  scope.index("row", "H")
  scope.index("col", "W")
  scope.index("t", "(N + 31) // 32")
  scope.define("n", "min(32, N - 32*t)")
  scope.index("l", "n")
  scope
}

test "an unrolled tile can't read past the array's end" {
  scope = tiled()
  (t, l) = (scope.expr("t"), scope.expr("l"))
  sized = scope.fix("min(32*t + l, N - 1)", "N", 100)
  at = sized.fix(l, 10)
  expect "{at}" == "32*t + 10" and at.compare(:less, constant(100)) == :unknown
  expect value_of(at, [("t", 2)]) == 74
  for expr in [at, at.add_int(1)] {
    expect value_of(expr, [("t", 3)]) fails BadValue.not_allowed("l")
    expect expr.fix(t, 3) fails DoesNotFit { name: "l", number: 10 }
  }

  last = sized.fix(l, 3).fix(t, 3)
  expect last == constant(99) and value_of(last, []) == 99
}

test "a size has to have room for the tile that was fixed" {
  scope = tiled()
  (n, size) = (scope.fix("n", "t", 4), scope.expr("N"))
  for number in [100, 128] {
    expect n.fix(size, number) fails DoesNotFit { name: "t", number: 4 }
    expect value_of(n, [("N", number)]) fails BadValue.not_allowed("t")
  }

  expect n.fix(size, 129) == constant(1)
}

test "a width has to have room for the column that was fixed, even if it isn't in the text" {
  scope = tiled()
  width = scope.expr("W")
  offset = scope.fix("row*W + col", "col", 5)
  expect offset.fix(width, 5) fails DoesNotFit { name: "col", number: 5 }
  expect offset.fix(width, 6) == scope.expr("6*row + 5")

  five = scope.fix("col % W", "col", 5)
  expect "{five}" == "5"
  expect five.fix(width, 3) fails DoesNotFit { name: "col", number: 5 }
  expect value_of(five, []) fails BadValue.missing("W")
}

test "a number that always fits leaves no condition" {
  first = tiled().fix("col % W", "col", 0)
  expect first == constant(0) and value_of(first, []) == 0
}
