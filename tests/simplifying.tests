import ./support/expressions { bounds_of, expr, simplified, value_of }
import ./support/scope { Scope }

test "numbers are divided as Python divides them" {
  expect simplified("-7 // 2") == "-4"
  expect simplified("-7 % 2") == "1"
  expect simplified("7 // -2") == "-4"
  expect simplified("7 % -2") == "-1"
}

test "a dividend's range can settle the quotient" {
  expect simplified("lane // 4") == "0"
  expect simplified("lane % 4") == "lane"
  expect simplified("(lane - 4) // 4") == "-1"
  expect simplified("(lane - 4) % 4") == "lane"
  expect simplified("(w - 1 - col) // w") == "0"
  expect simplified("x % 8 // 8") == "0"
  expect simplified("i // w % h") == "i // w"
}

test "a range that's one too wide settles nothing" {
  expect simplified("lane % 3") == "lane % 3"
  expect simplified("(col + 1) % w") == "(col + 1) % w"
  expect simplified("x % 2000") == "x % 2000"
}

test "multiples of the divisor come out" {
  expect simplified("(4*x + y) // 4") == "x + y // 4"
  expect simplified("(9*x + 8*y + 17) % 8") == "(x + 1) % 8"
  expect simplified("x*w // w") == "x"
  expect simplified("y*(2*x + 1) // (2*x + 1)") == "y"
}

test "a known divisor divides exactly" {
  expect simplified("n % 4") == "0"
  expect simplified("n // 8 * 8") == "n"
  expect simplified("n // 4") == "n // 4"
  expect simplified("(n + 7) // 8") == "n // 8"
}

test "a joined index splits into its row and its column" {
  expect simplified("(row*w + col) // w") == "row"
  expect simplified("(row*w + col) % w") == "col"
  expect simplified("(x*(w + 2) + col + 1) // (w + 2)") == "x"
  expect simplified("(x*w + w - 1 - col) % w") == "w - col - 1"
}

test "both ways to round up have one form" {
  expect expr("(x - 1) // 4 + 1") == expr("(x + 3) // 4")
  expect expr("(x - 1) // w + 1") == expr("(x + w - 1) // w")
}

test "a common factor cancels, along with terms that stay below it" {
  expect simplified("6*x // 4") == "(3*x) // 2"
  expect simplified("(4*x + lane) // 8") == "x // 2"
  expect simplified("(4*x + lane) % 8") == "4*(x % 2) + lane"
  expect simplified("(6*x + 4*y + lane % 2) // 12") == "(3*x + 2*y) // 6"
  expect simplified("(x*w + col) // (h*w)") == "x // h"
  expect simplified("(x*(w + 2) + col) // (h*(w + 2))") == "x // h"
  expect simplified("x*h*d // (h*w)") == "(d*x) // w"
}

test "a factor doesn't cancel if the other terms can reach it" {
  expect simplified("(4*x + y) // 8") == "(4*x + y) // 8"
  expect simplified("(x*w + col + 1) // (h*w)") == "(w*x + col + 1) // (h*w)"
}

test "a quotient of a quotient is one division" {
  expect simplified("x // 4 // 2") == "x // 8"
  expect simplified("(x // 4 + y) // 2") == "(4*y + x) // 8"
  expect simplified("x // w // h") == "x // (h*w)"
  expect simplified("i // w // h") == "0"
}

test "a remainder inside a remainder goes if the outer divisor divides the inner one" {
  expect simplified("x % 8 % 4") == "x % 4"
  expect simplified("(x % 8 + y % 12) % 4") == "(x + y) % 4"
  expect simplified("(x % w) * (y % w) % w") == "(x*y) % w"
  expect simplified("x % (h*w) % w") == "x % w"
  expect simplified("x % 6 % 4") == "(x % 6) % 4"
}

test "a digit has one form, whichever end is cut off first" {
  expect simplified("x % 32 // 4") == "(x // 4) % 8"
  expect expr("x % (h*w) // w") == expr("x // w % h")
}

test "a division stays in a dividend unless all of it comes out, but its multiples still cancel" {
  expect simplified("(8*(x // 3) + y) // 4") == "2*(x // 3) + y // 4"
  expect simplified("(5*(x // 3) + y) // 4") == "(5*(x // 3) + y) // 4"
  expect simplified("(5*(x // 3) + y) % 4") == "(x // 3 + y) % 4"
  expect simplified("(7*(x // 5) + y) // 4 - (3*(x // 5) + y) // 4") == "x // 5"
}

test "a loop whose stride is a sum comes out of a dividend whole or not at all" {
  expect simplified("(row*(w + 2) + col) // 2") == "(row*(w + 2) + col) // 2"
  expect expr("(row*(2*w + 2) + col) // 2") == expr("row*(w + 1) + col // 2")
}

test "a width that's a sum isn't taken out of a loop whose stride is only part of it" {
  var scope = Scope()
  scope.index("row", "H")
  scope.index("col", "W")
  column = scope.expr("(row*W + col) % (W + 2)")
  expect "{column}" == "(row*W + col) % (W + 2)"
  expect value_of(column, [("H", 4), ("W", 3), ("row", 3), ("col", 1)]) == 0
}

test "an antidiagonal's two axes are merged, and its row keeps its value" {
  var scope = Scope()
  scope.index("i", "64")
  offset = scope.expr("(63 - i)*64 + i")
  expect "{offset}" == "4032 - 63*i" and bounds_of(offset) == "63 to 4032"
  expect value_of(offset.floor_div_int(64), [("i", 10)]) == 53
}
