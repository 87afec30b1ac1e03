import ./helpers { simplified }

test "a row and a column join to give back the index" {
  expect simplified("i // w * w + i % w") == "i"
  expect simplified("x % 7 + 7 * (x // 7)") == "x"
  expect simplified("x // -3 * -3 + x % -3") == "x"
  expect simplified("x // (w + 2) * (w + 2) + x % (w + 2)") == "x"
  expect simplified("x // (2*y + 1) * (2*y + 1) + x % (2*y + 1)") == "x"
}

test "they join when both are scaled, and among other terms" {
  expect simplified("x // w * w * d + y + x % w * d") == "d*x + y"
  expect simplified("x // 4 * 4 + x % 4 * 3") == "2*(x % 4) + x"
}

test "three digits join in any order" {
  (top, middle, low) = ("x // (h*w) * h * w", "x // w % h * w", "x % w")
  expect simplified("{top} + {middle} + {low}") == "x"
  expect simplified("{low} + {middle} + {top}") == "x"
  expect simplified("{top} + {low} + {middle}") == "x"
}

test "neighboring digits join without the rest" {
  expect simplified("x // w % h * w + x % w") == "x % (h*w)"
  expect simplified("x // 8 % 2 * 2 + x // 4 % 2") == "(x // 4) % 4"
}

test "taking one part from the whole leaves the other" {
  expect simplified("x - x // w * w") == "x % w"
  expect simplified("x - x % 8") == "8*(x // 8)"
}

test "parts of different divisions stay apart" {
  expect simplified("x // 4 * 4 + y % 4") == "4*(x // 4) + y % 4"
  expect simplified("x // 4 * 4 + x % 3") == "4*(x // 4) + x % 3"
}
