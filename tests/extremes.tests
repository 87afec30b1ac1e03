// Mins, maxes and clamps.
import random
import symsize { Answer, Expr, MightBeZero, Node, constant, unknown }
import ./support/expressions { bounds_of, value_of, wide_unknowns }
import ./support/formulas { build, declare_unknowns, parse, random_formula, with_extremes }
import ./support/inside { is_at_most }

fn expr(text: Str) -> Expr {
  unknowns = Map<Text, Expr>.of_pairs([
    ("x", unknown("x", -10, 10)),
    ("y", unknown("y", -5, 20)),
    ("z", unknown("z", -9, 9)),
  ])

  build(parse(text), unknowns)
}

test "a min and a max have the value and the bounds of the operand that wins" {
  (least, most) = (expr("min(x, y)"), expr("max(x, y)"))
  expect bounds_of(least) == "-10 to 10" and bounds_of(most) == "-5 to 20"
  expect value_of(least, [("x", -7), ("y", -2)]) == -7
  expect value_of(most, [("x", -7), ("y", -2)]) == -2
}

test "swapping the operands doesn't change the form" {
  expect expr("min(y, x)") == expr("min(x, y)")
  expect expr("max(3, x)") == expr("x").max_int(3)

  // These two are always equal.
  (four, number) = (unknown("four", 4, 4), constant(4))
  expect four.min(number) == number and number.min(four) == number
}

test "an operand that always wins is the result" {
  expect expr("x").min_int(10) == expr("x") and expr("min(x + 1, x)") == expr("x")
  expect expr("max(x, 10)") == constant(10) and expr("max(x + 1, x)") == expr("x + 1")
}

test "a min or a max is a divisor only if it can't be 0" {
  expect value_of(expr("y // max(x, 1)"), [("x", -3), ("y", 7)]) == 7
  expect value_of(expr("y // min(x, -1)"), [("x", -3), ("y", 7)]) == -3
  expect expr(each("y // max(x, 0)", "y // min(x, 1)")) fails MightBeZero { .. }
}

test "the high end of a clamp wins if the ends cross" {
  expect expr("x").clamp_int(5, 2) == constant(2)
  expect value_of(expr("x").clamp(expr("y"), constant(3)), [("x", 0), ("y", 7)]) == 3
}

test "a min and a max are printed as calls" {
  text = each(
    "min(x, y)",
    "max(x - 1, -3)",
    "min(max(x + y, 0), z - 1)",
    "3*min(x, y) - max(x, z)",
    "-min(x, y)",
    "y // max(x, 1)",
  )
  expect "{expr(text)}" == text
}

test "a min and a max have nodes with two operands" {
  expect expr("min(x, y)").node() == Node.binary(:min, expr("x"), expr("y"))
  expect expr("max(x + y, 0)").node() == Node.binary(:max, expr("x + y"), constant(0))
}

test "an unknown may be named min or max" {
  (low, high) = (unknown("min", 0, 9), unknown("max", 0, 9))
  expect "{low.add(high)}" == "max + min" and "{low.min(high)}" == "min(max, min)"
  expect low.min_int(3).node() == Node.binary(:min, low, constant(3))
  expect value_of(low.min(high), [("min", 7), ("max", 2)]) == 2
}

test "a min is never above an operand, and may or may not be below it" {
  expect expr("min(x, y)").compare(:greater, expr("x")) == Answer.never
  expect expr("min(x, y)").compare(:less, expr("x")) == Answer.unknown
}

test "mins and maxes that are always equal are known to be" {
  (a, b) = each(
    ("min(x, y) + max(x, y)", "x + y"),
    ("-min(x, y)", "max(-x, -y)"),
    ("min(x + z, y + z)", "min(x, y) + z"),
  )
  expect expr(a).compare(:equal, expr(b)) == Answer.always
}

fn ends(value: Expr) -> (Int, Int) {
  bounds = value.bounds()
  (bounds.low.to_int() else never, bounds.high.to_int() else never)
}

// What's wrong with the min and the max of `a` and `b`, if anything.
fn fault_of(a: Expr, b: Expr, others: [Expr]) -> Text? {
  (least, most) = (a.min(b), a.max(b))
  if least != b.min(a) or most != b.max(a) { return "swapping changes the form" }
  if is_at_most(a, b) or is_at_most(b, a) {
    is_settled = [least, most].all(each => each == a or each == b)
    return if is_settled { none } else { "the winner isn't the result" }
  }

  if not [a, b].all(each => is_at_most(least, each) and is_at_most(each, most)) {
    return "an operand isn't known to be between them"
  }

  ((a_low, a_high), (b_low, b_high)) = (ends(a), ends(b))
  if ends(least).0 < min(a_low, b_low) or ends(least).1 > min(a_high, b_high) { return "wide min" }
  if ends(most).0 < max(a_low, b_low) or ends(most).1 > max(a_high, b_high) { return "wide max" }
  for c in others {
    if is_at_most(c, a) and is_at_most(c, b) and not is_at_most(c, least) { return "below {c}" }
    if is_at_most(a, c) and is_at_most(b, c) and not is_at_most(most, c) { return "above {c}" }
  }

  none
}

test "whatever is known of both operands is known of their min and their max" {
  set_time_limit(120s)
  unknowns = each(declare_unknowns(), wide_unknowns())
  var rng = random.new(30)
  for round in 0..1500 {
    formulas = List.filled_by(5, _ => random_formula(edit rng, 1 + round % 3, with_extremes))
    drawn = formulas.filter_map(formula => build(formula, unknowns) catch _ { none })
    [a, b, ..] = drawn else continue
    others = drawn + [a.min(b).sub_int(1), a.max(b).add_int(1), a.add(b), a.add(b).floor_div_int(2)]
    expect fault_of(a, b, others).map(what => "{a} and {b}: {what}") == none
  }
}

test "an operand that another makes needless is dropped" {
  (text, shorter) = each(
    ("min(min(x, y), x)", "min(x, y)"),
    ("min(min(x, y), x - 1)", "min(x - 1, y)"),
    ("max(max(x, 3), max(y, 5))", "max(max(x, y), 5)"),
    ("min(min(x, y + 1), min(y, z))", "min(min(x, y), z)"),
    ("clamp(clamp(x, -5, 5), -5, 3)", "clamp(x, -5, 3)"),
  )
  expect expr(text) == expr(shorter)
}

test "nested mins have one form, however they're ordered and grouped" {
  var parts = ["x", "y", "z", "3", "x + y", "max(z - x, y // 2)", "-z"].map(text => expr(text))
  var rng = random.new(31), forms = List<Expr>()
  for _ in 0..50 {
    rng.shuffle(edit parts)
    at = 1 + rng.below(parts.size - 1)
    forms.push_unique(least_of(parts[..at]).min(least_of(parts[at..])))
  }

  expect forms.size == 1
}

fn least_of(parts: [Expr]) -> Expr {
  var least = parts[0]
  for part in parts[1..] { least = least.min(part) }
  least
}

test "a number that divides both operands divides the result" {
  (a, b) = each(("8*x", "12*y + 4"), ("4*x", "0"), ("x % 12 - x % 4", "4*z"), ("y - y % 4", "8"))
  for both in [expr(a).min(expr(b)), expr(a).max(expr(b))] {
    expect both.floor_mod_int(4) == constant(0)
    expect both.floor_div_int(4).mul_int(4) == both
    expect both.floor_mod_int(8) != constant(0)
  }
}

test "a divisor of any size is kept" {
  huge = constant(1 << 62).mul_int(12)
  least = expr("x").mul(huge).min(expr("y").mul(huge))
  expect least.floor_mod(huge) == constant(0) and least.floor_div(huge) == expr("min(x, y)")
}

test "a shared divisor is printed where it was written" {
  text = each("min(2*x, 2*y)", "2*min(x, y)", "3*max(4*x, 8)", "min(3*min(x, y), z)")
  expect "{expr(text)}" == text
}

test "a min that's divided exactly is still a min" {
  expect "{expr("min(8*x, 32) // 4")}" == "min(2*x, 8)"
  expect expr("min(min(8*x, 32) // 8, 3)") == expr("min(x, 3)")
}

test "a chain of scalings, divisions and clamps writes its input once" {
  var chain = unknown("start", 0, 1000)
  for step in 0..12 {
    chain = chain.mul_int(3).add(unknown("a{step}", -9, 9)).floor_div_int(2).clamp_int(0, 1000)
  }

  expect "{chain}".count("start") == 1
}
