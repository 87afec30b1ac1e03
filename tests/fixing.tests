// Fixes an unknown to a number.
import symsize {
  BadValue, DoesNotFit, EmptyRange, MightBeZero, NotAnUnknown, constant, index, unknown,
  unknown_between,
}
import ./support/expressions { bounds_of, value_of }
import ./support/scope { Scope, tiles_of_32 }

fn image() -> Scope {
  var scope = Scope()
  scope.index("row", "H")
  scope.index("col", "W")
  scope.index("i", "H*W")
  scope.unknown("x", -10, 10)
  scope.unknown("D", 8, 4096, 8)
  scope
}

test "an index stays when its size is fixed, as if it had been declared that way" {
  scope = image()
  (row, col) = (scope.expr("row"), index("col", constant(64)))
  expect scope.fix("col", "W", 64) == col

  j = scope.fix("row*W + col", "W", 64)
  expect j == row.mul_int(64).add(col) and "{j}" == "64*row + col"
  expect bounds_of(j) == "0 to 262143"
  expect j.floor_div_int(64) == row and j.floor_mod_int(64) == col
  expect value_of(j, [("H", 3), ("row", 2), ("col", 5)]) == 133
  expect value_of(j, [("H", 3), ("row", 2), ("col", 64)]) fails BadValue.not_allowed("col")
  expect scope.fix("row*W", "W", 64).add(scope.fix("col", "W", 64)) == j
}

test "a transpose keeps its axes when its sizes are fixed, in either order" {
  scope = image()
  var k = scope.expr("(i % W)*H + i // W")
  for (name, number) in each([("H", 3), ("W", 4)], [("W", 4), ("H", 3)]) {
    k = k.fix(scope.expr(name), number)
  }

  i = index("i", constant(12))
  expect k == i.floor_mod_int(4).mul_int(3).add(i.floor_div_int(4))
  expect "{k}" == "3*(i % 4) + i // 4" and bounds_of(k) == "0 to 11"
  expect value_of(k, [("i", 6)]) == 7
  expect k.floor_mod_int(3).mul_int(4).add(k.floor_div_int(3)) == i
}

test "a tile's length is decided when the array's size or the tile is fixed" {
  scope = tiles_of_32()
  expect scope.fix("n", "N", 128) == constant(32)

  (n, t) = (scope.fix("n", "N", 100), index("t", constant(4)))
  expect n == constant(100).sub(t.mul_int(32)).min_int(32)
  expect "{n}" == "min(100 - 32*t, 32)" and bounds_of(n) == "4 to 32"
  expect n.fix(t, 3) == constant(4)
}

test "a clamp loses what each step of an unrolled loop doesn't need" {
  var scope = image()
  scope.unknown("dx", -1, 1)
  scope.define("c", "clamp(col + dx, 0, W - 1)")
  for (dx, text) in [(-1, "max(col - 1, 0)"), (0, "col"), (1, "min(col + 1, W - 1)")] {
    c = scope.fix("c", "dx", dx)
    expect c == scope.expr(text) and "{c}" == text
  }

  expect scope.is_same("c", "clamp(col + dx, 0, W - 1)")
}

test "negative numbers and known divisors are fixed too" {
  scope = image()
  quotient = scope.fix("(x - D) // 16", "D", 24)
  expect quotient == scope.expr("(x - 24) // 16")
  expect quotient.fix(scope.expr("x"), -9) == constant(-3)
  expect scope.fix("x % D", "x", -3) == scope.expr("D - 3")
  expect scope.fix("min(min(D, 8*W), 32)", "W", 3) == scope.expr("min(D, 24)")
  expect scope.fix("x + 1", "W", 64) == scope.expr("x + 1")
}

test "only an unknown can be fixed" {
  scope = image()
  given = scope.expr(each("W + 1", "2*W", "7", "-W", "D // 8", "W*W", "W // 2", "min(W, 9)"))
  expect scope.expr("W + D").fix(given, 8) fails NotAnUnknown { .. }
  expect "{NotAnUnknown { given }}" == "only an unknown can be fixed, and {given} isn't one"
}

test "a number has to fit its unknown, even if that has cancelled" {
  scope = image()
  (name, number) = each(("W", 0), ("W", 4097), ("D", 20), ("col", -1), ("col", 4096))
  text = each("W + D + col", "min(W, 4096) - W")
  expect scope.fix(text, name, number) fails DoesNotFit { .. }
  expect "{DoesNotFit { name: "D", number: 20 }}" == "20 doesn't fit the declaration of D"
}

test "every declaration of the name is fixed, and the number has to fit them all" {
  scope = image()
  (first, narrow) = (scope.expr("col"), scope.fix("col", "W", 64))
  expect narrow.fix(first, 5) == constant(5) and "{first.add(narrow).fix(narrow, 5)}" == "10"
  expect narrow.fix(first, 64) fails DoesNotFit { name: "col", number: 64 }
  expect first.fix(narrow, 64) fails DoesNotFit { name: "col", number: 64 }

  // Its bounds may even use another declaration of its own name.
  x = unknown_between("x", constant(0), scope.expr("6 - x"))
  expect x.fix(x, 3) == constant(3)
  expect x.fix(x, 4) fails DoesNotFit { .. }
}

test "a number that leaves an index no value is refused" {
  var scope = Scope()
  scope.define("n", "max(N - 4, 0)")
  scope.index("k", "n")
  expect scope.fix("n", "N", 3) == constant(0)
  expect scope.fix("4 + k", "N", 3) fails EmptyRange { name: "k" }
}

test "an index can be fixed before its size, unless a divisor might then be zero" {
  scope = image()
  expect scope.fix("row*W + col", "col", 5).node() == scope.expr("row*W + 5").node()
  expect scope.fix("x // (W - col)", "col", 0) == scope.expr("x // W")
  expect scope.fix("x // (W - col)", "col", 5) fails MightBeZero { .. }
  expect scope.fix("x // (W - col)", "W", 64).fix(scope.expr("col"), 5) == scope.expr("x // 59")
}

test "the largest numbers don't overflow" {
  x = unknown("x", Int.min_value(), Int.max_value())
  n = each(Int.min_value(), Int.max_value())
  expect x.mul(x).neg().fix(x, n) == constant(n).mul_int(n).neg()
}

test "a long chain of transposes is fixed in seconds, in either order" {
  set_time_limit(10s)
  var scope = image()
  scope.define("p", "i")
  for _ in 0..42 { scope.define("p", "(p % W)*H + p // W") }
  var p = scope.expr("p")
  for (name, number) in each([("H", 3), ("W", 4)], [("W", 4), ("H", 3)]) {
    p = p.fix(scope.expr(name), number)
  }

  expect value_of(p, [("i", 5)]) == 1
  expect p.fix(index("i", constant(12)), 1) == constant(9)
}

test "an array that's fixed to one cell has its index as its offset" {
  var scope = image()
  scope.index("i", "W*W")
  i = scope.fix("i", "W", 1)
  expect scope.fix("(i % W)*W + i // W", "W", 1) == i

  // A sum that doesn't use the unknown is left as it is, though its terms could be dropped too.
  product = i.mul(scope.expr("x + 1"))
  expect product.fix(scope.expr("H"), 2) == product
}
