// Examples that keep an offset inside an array, by tiles, clamps and slices.
import symsize { Answer, BadValue, MightBeZero }
import ./support/expressions { bounds_of, value_of }
import ./support/scope { Scope, tiles_of_32 }

test "a tile's length is from 1 to the tile's size" {
  scope = tiles_of_32()
  n = scope.expr("n")
  expect "{n}" == "min(N - 32*t, 32)" and bounds_of(n) == "1 to 32"
  expect scope.answer("n", :equal, "min(32*t + 32, N) - 32*t") == Answer.always
  expect scope.answer("n", :equal, "32") == Answer.unknown
  expect value_of(n, [("N", 100), ("t", 3)]) == 4
  expect value_of(scope.expr("l"), [("N", 100), ("t", 3), ("l", 4)]) fails BadValue.not_allowed("l")
}

test "a place in a tile is inside the array, and splits into the tile and the place" {
  scope = tiles_of_32()
  expect scope.is_inside("32*t + l", "N")
  expect scope.is_same("(32*t + l) // 32", "t") and scope.is_same("(32*t + l) % 32", "l")
}

test "a tile's length keeps the array's known divisor" {
  expect tiles_of_32(multiple_of: 8).is_same("n % 8", "0")
  expect tiles_of_32(multiple_of: 32).is_same("n", "32")
}

test "one index over a tile of rows and columns stays inside the array" {
  var scope = Scope()
  scope.unknown("T", 1, 64)
  scope.index("s", "-(-H // T)")
  scope.index("t", "(W + 31) // 32")
  scope.define("h", each("min(T, H - T*s)", "min(T*s + T, H) - T*s"))
  scope.define("w", each("min(32, W - 32*t)", "min(32*t + 32, W) - 32*t"))
  scope.index("i", "h*w")
  expect scope.is_same("(i // w)*w + i % w", "i")

  scope.define("j", "(T*s + i // w)*W + 32*t + i % w")
  expect scope.is_inside("j", "H*W")
  expect value_of(scope.expr("j"), [("H", 6), ("W", 40), ("T", 4), ("s", 1), ("t", 1), ("i", 15)])
    == 239
}

test "a neighbor that's clamped to the edges stays inside the image" {
  var scope = Scope()
  scope.index("row", "H")
  scope.index("col", "W")
  scope.unknown("dy", -1, 1)
  scope.unknown("dx", -1, 1)
  scope.define("r", "clamp(row + dy, 0, H - 1)")
  scope.define("c", "clamp(col + dx, 0, W - 1)")
  scope.define("j", "r*W + c")
  expect scope.is_inside("j", "H*W")
  expect scope.is_same("j // W", "r") and scope.is_same("j % W", "c")
  expect value_of(scope.expr("j"), [
    ("H", 3),
    ("W", 4),
    ("row", 0),
    ("dy", -1),
    ("col", 3),
    ("dx", 1),
  ]) == 3
  expect scope.is_same("clamp(row, 0, H - 1)", "row")
  expect scope.is_same("clamp(row + 1, 0, H - 1)", "min(row + 1, H - 1)")
  expect scope.is_same("clamp(r, 0, H - 1)", "r")
  expect scope.answer("r*W + col + dx", :less, "H*W") == Answer.unknown
}

test "a slice that may be empty stays below its stop and inside the array" {
  var scope = Scope()
  scope.unknown("a", 0, 5000)
  scope.unknown("b", 0, 5000)
  scope.define("n", "max((min(b, N) - a + 1) // 2, 0)")
  scope.index("k", "n")
  expect scope.is_inside("a + 2*k", "N") and scope.is_inside("a + 2*k", "b")
  expect scope.is_inside("k", "n")
  expect value_of(scope.expr("n"), [("N", 10), ("b", 100), ("a", 3)]) == 4
  expect value_of(scope.expr("n"), [("N", 10), ("b", 100), ("a", 12)]) == 0
  expect scope.expr(each("N // n", "k // n")) fails MightBeZero { .. }
  expect value_of(scope.expr("N // max(n, 1)"), [("N", 10), ("b", 100), ("a", 12)]) == 10
}

test "a tile's length has one form, however it's written" {
  expect tiles_of_32(multiple_of: each(1, 8)).is_same("min(32*t + 32, N) - 32*t", "n")
}

test "an array whose sizes are a max and a min is reordered, and given back" {
  var scope = Scope()
  scope.define("m", "max(H, W)")
  scope.define("n", "min(N, 8)")
  scope.index("i", "m*n*3")
  scope.define("j", "((i % 3)*m + i // 3 // n)*n + i // 3 % n")
  expect value_of(scope.expr("j"), [("H", 2), ("W", 5), ("N", 100), ("i", 100)]) == 73
  expect scope.is_inside("j", "3*m*n")
  expect scope.is_same("((j // n % m)*n + j % n)*3 + j // n // m", "i")
}

test "a long chain of clamps stays inside, and so does a long sum of them" {
  set_time_limit(10s)
  clamped = each("clamp(x, 0, W - 1)", "max(min(x, W - 1), 0)")
  var scope = Scope(), values: List<(Text, Int)> = [("W", 10), ("col", 0)]
  scope.index("col", "W")
  scope.define("p", "col")
  scope.define("sum", "0")
  for k in 1..=50 {
    scope.unknown("d{k}", -1, 1)
    values.push(("d{k}", 1))
    scope.define("p", clamped.replace("(x", "(p + d{k}"))
    if k <= 20 {
      scope.define("sum", "sum + " + clamped.replace("(x", "(col + d{k}"))
    }
  }

  expect scope.is_inside("p", "W") and "{scope.expr("p")}".count("col") == 1
  expect value_of(scope.expr("p"), values) == 9
  expect scope.answer("sum", :at_most, "20*W - 20") == Answer.always
}
