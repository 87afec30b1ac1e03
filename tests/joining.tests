import random
import ./support/expressions { expr, simplified, wide_unknowns }
import ./support/formulas { build, declare_unknowns, random_formula, random_scale }

test "a row and a column join to give back the index" {
  expect simplified("i // w * w + i % w") == "i"
  expect simplified("x % 7 + 7 * (x // 7)") == "x"
  expect simplified("x // -3 * -3 + x % -3") == "x"
  expect simplified("x // (w + 2) * (w + 2) + x % (w + 2)") == "x"
  expect simplified("x // (2*y + 1) * (2*y + 1) + x % (2*y + 1)") == "x"
}

test "they join when both are scaled, and among other terms" {
  expect simplified("x // w * w * d + y + x % w * d") == "d*x + y"
  expect simplified("x // 4 * 4 + x % 4 * 3") == "2*(x % 4) + x"
}

test "three digits join in any order" {
  (top, middle, low) = ("x // (h*w) * h * w", "x // w % h * w", "x % w")
  expect simplified("{top} + {middle} + {low}") == "x"
  expect simplified("{low} + {middle} + {top}") == "x"
  expect simplified("{top} + {low} + {middle}") == "x"
}

test "three digits of a shifted index join" {
  i = "(x - w)"
  expect expr("{i} % w + {i} // w % 4 * w + {i} // (4*w) * 4 * w") == expr(i)
}

test "any expression is given back when it's split and joined" {
  set_time_limit(120s)
  unknowns = each(declare_unknowns(), wide_unknowns())
  var rng = random.new(3)
  for round in 0..4000 {
    whole = build(random_formula(edit rng, 1 + round % 4), unknowns) catch _ { continue }
    width = build(random_scale(edit rng), unknowns)
    (row, column) = (whole.floor_div(width), whole.floor_mod(width))
    expect (width, row.mul(width).add(column)) == (width, whole)
  }
}

test "an index that has two forms of one length is given back in its own" {
  (i, width) = each(
    ("(x // (4*w) * w - 4*w*x - x // 2 * 4 * w)", "-2"),
    ("(2*n*w + 12*n + w // 4 * 12 + 12*x - w*x - 7*w)", "3"),
    ("((8*x + x % w * 8) % (3*w))", "3"),
  )

  expect expr("{i} // {width} * {width} + {i} % {width}") == expr(i)
}

test "an index that comes back in another form is still found to be equal" {
  i = "((2*x + 2*x // 3) % 8)"
  expect expr("{i} // 4 * 4 + {i} % 4").compare(:equal, expr(i)) == :always
}

test "neighboring digits join without the rest" {
  expect simplified("x // w % h * w + x % w") == "x % (h*w)"
  expect simplified("x // 8 % 2 * 2 + x // 4 % 2") == "(x // 4) % 4"
}

test "taking one part from the whole leaves the other" {
  expect simplified("x - x // w * w") == "x % w"
  expect simplified("x - x % 8") == "8*(x // 8)"
  expect simplified("x // w - x // w // h * h") == "(x // w) % h"
  expect simplified("x % 32 - x % 32 // 4 * 4") == "x % 4"
}

test "parts of different divisions stay apart" {
  expect simplified("x // 4 * 4 + y % 4") == "4*(x // 4) + y % 4"
  expect simplified("x // 4 * 4 + x % 3") == "4*(x // 4) + x % 3"
}

test "parts whose strides can't be an array's join as any others do" {
  (whole, width) = each(("(2*i + i % 2)", 4), ("(8*i + i % 2)", 16), ("(12*i + i % 2)", 8))
  expect expr("{whole} // {width} * {width} + {whole} % {width}") == expr(whole)
}

test "rows that are given a wider pitch keep their axes" {
  expect simplified("i // 8 * 16 + i % 8") == "16*(i // 8) + i % 8"
}

test "an index still cancels against part of a padded row" {
  expect simplified("i // w * (w + 1) - i") == "i // w - i % w"
}

test "a negative number's remainder is given back when it's split and joined" {
  whole = "(-(-7 % w) - 8)"
  width = each("2", "3", "w", "(w + 1)", "(2*w)")
  expect expr("{whole} // {width} * {width} + {whole} % {width}") == expr(whole)
}
