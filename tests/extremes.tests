// Mins, maxes and clamps.
import symsize { Answer, Expr, MightBeZero, Node, constant, index, unknown }
import ./formulas { build, parse }
import ./helpers { bounds_of, value_of }

fn expr(text: Str) -> Expr {
  unknowns = Map<Text, Expr>.of_pairs([
    ("x", unknown("x", -10, 10)),
    ("y", unknown("y", -5, 20)),
    ("z", unknown("z", -9, 9)),
  ])

  build(parse(text), unknowns)
}

test "a min and a max have the value and the bounds of the operand that wins" {
  (least, most) = (expr("min(x, y)"), expr("max(x, y)"))
  expect bounds_of(least) == "-10 to 10" and bounds_of(most) == "-5 to 20"
  expect value_of(least, [("x", -7), ("y", -2)]) == -7
  expect value_of(most, [("x", -7), ("y", -2)]) == -2
}

test "swapping the operands doesn't change the form" {
  expect expr("min(y, x)") == expr("min(x, y)")
  expect expr("max(3, x)") == expr("x").max_int(3)

  // These two are always equal.
  (four, number) = (unknown("four", 4, 4), constant(4))
  expect four.min(number) == number and number.min(four) == number
}

test "an operand that always wins is the result" {
  expect expr("x").min_int(10) == expr("x") and expr("min(x + 1, x)") == expr("x")
  expect expr("max(x, 10)") == constant(10) and expr("max(x + 1, x)") == expr("x + 1")
}

test "a min or a max is a divisor only if it can't be 0" {
  expect value_of(expr("y // max(x, 1)"), [("x", -3), ("y", 7)]) == 7
  expect value_of(expr("y // min(x, -1)"), [("x", -3), ("y", 7)]) == -3
  expect expr(each("y // max(x, 0)", "y // min(x, 1)")) fails MightBeZero { .. }
}

test "the high end of a clamp wins if the ends cross" {
  expect expr("x").clamp_int(5, 2) == constant(2)
  expect value_of(expr("x").clamp(expr("y"), constant(3)), [("x", 0), ("y", 7)]) == 3
}

test "a min and a max are printed as calls" {
  text = each(
    "min(x, y)",
    "max(x - 1, -3)",
    "min(max(x + y, 0), z - 1)",
    "3*min(x, y) - max(x, z)",
    "-min(x, y)",
    "y // max(x, 1)",
  )
  expect "{expr(text)}" == text
}

test "a min and a max have nodes with two operands" {
  expect expr("min(x, y)").node() == Node.binary(:min, expr("x"), expr("y"))
  expect expr("max(x + y, 0)").node() == Node.binary(:max, expr("x + y"), constant(0))
}

test "an unknown may be named min or max" {
  (low, high) = (unknown("min", 0, 9), unknown("max", 0, 9))
  expect "{low.add(high)}" == "max + min" and "{low.min(high)}" == "min(max, min)"
  expect low.min_int(3).node() == Node.binary(:min, low, constant(3))
  expect value_of(low.min(high), [("min", 7), ("max", 2)]) == 2
}
