// Compares the package with plain arithmetic, on random formulas and on every allowed assignment of
// a few small unknowns.
import big
import random
import symsize { Expr, Relation, Values, constant, index, unknown, unknown_between }
import ./support/formulas {
  Formula, all_assignments, arithmetic, build, declare_unknowns, parse, plain_value, random_formula,
  with_extremes,
}

test "values, bounds and comparisons agree with plain arithmetic" {
  set_time_limit(120s)
  operators = each(arithmetic, with_extremes)
  (unknowns, assignments) = (declare_unknowns(), all_assignments())
  var rng = random.new(1), accepted = 0
  for _ in 0..1000 {
    (left, right) = (random_formula(edit rng, 4, operators), random_formula(edit rng, 2, operators))
    (a, b) = (build(left, unknowns), build(right, unknowns)) catch _ { continue }
    accepted += 1
    bounds = a.bounds()
    (low, high) = (bounds.low.to_int() else never, bounds.high.to_int() else never)
    answers = Relation.all.map(relation => (relation, a.compare(relation, b)))
    for values in assignments {
      x = plain_value(left, values) else panic("{left} divides by 0")
      y = plain_value(right, values) else panic("{right} divides by 0")
      expect a.evaluate(values).to_int() == x
      expect low <= x <= high
      for (relation, answer) in answers {
        expect answer != if formulas.plain_answer(relation, x, y) { :never } else { :always }
      }
    }
  }

  expect accepted > 500
}

test "an expression's text, read as Python would, computes the expression" {
  set_time_limit(120s)
  operators = each(arithmetic, with_extremes)
  (unknowns, assignments) = (declare_unknowns(), all_assignments())
  var rng = random.new(2)
  for _ in 0..1000 {
    formula = random_formula(edit rng, 4, operators)
    expr = build(formula, unknowns) catch _ { continue }
    printed = parse("{expr}")
    for values in assignments {
      expect plain_value(printed, values) == plain_value(formula, values)
    }
  }
}

test "unknowns whose bounds and divisors depend on each other agree with plain arithmetic" {
  set_time_limit(120s)
  operators = each(arithmetic, with_extremes)
  w = unknown("w", 1, 7, multiple_of: 2)
  n = unknown_between("n", w.neg(), w.mul(w), multiple_of: 3)
  unknowns = Map<Text, Expr>.of_pairs([
    ("x", unknown_between("x", n.floor_div(w), n.add_int(1))),
    ("m", unknown_between("m", w.neg(), constant(-1))),
    ("c", index("c", w, multiple_of: 2)),
    ("n", n),
    ("w", w),
  ])

  var rng = random.new(4)
  for _ in 0..3000 {
    formula = random_formula(edit rng, 3, operators)
    expr = build(formula, unknowns) catch _ { continue }
    (printed, bounds) = (parse("{expr}"), expr.bounds())
    for _ in 0..30 {
      values = dependent_assignment(edit rng) else continue
      value = plain_value(formula, values) else panic("{formula} divides by 0")
      expect expr.evaluate(values).to_int() == value and plain_value(printed, values) == value
      expect (bounds.low.to_int() else never) <= value <= (bounds.high.to_int() else never)
      fixed = expr.fix(w, values["w"])
      check_fixed(fixed, formula, [values], ["w"])
      check_fixed(fixed.fix(n, values["n"]), formula, [values], ["w", "n"])
    }
  }
}

fn dependent_assignment(edit rng: random.Rng) -> Values? {
  w = 2 + 2 * rng.below(3)
  n = rng.below(w * w + w + 1) - w
  x = rng.below(44) - 6
  if n % 3 != 0 or x < n.floor_div(w) or x > n + 1 { return none }
  Map.of_pairs([
    ("w", w),
    ("n", n),
    ("x", x),
    ("m", -1 - rng.below(w)),
    ("c", 2 * rng.below(w / 2)),
  ])
}

test "a fixed expression agrees with plain arithmetic, and doesn't need the fixed value" {
  set_time_limit(120s)
  operators = each(arithmetic, with_extremes)
  (unknowns, assignments) = (declare_unknowns(), all_assignments())
  var rng = random.new(5), names: List<Text> = ["x", "n", "m", "c", "w"], fixes = 0
  for _ in 0..1000 {
    formula = random_formula(edit rng, 4, operators)
    var expr = build(formula, unknowns) catch _ { continue }
    var matching = copy assignments, gone = List<Text>()
    chosen = assignments[rng.below(assignments.size)]
    rng.shuffle(edit names)
    for name in names {
      expr = expr.fix(unknowns[name], chosen[name])
      gone.push(name)
      matching.retain(values => values[name] == chosen[name])
      check_fixed(expr, formula, matching, gone)
      fixes += 1
    }

    expect expr == constant(plain_value(formula, chosen) else never)
  }

  expect fixes > 2500
}

fn check_fixed(expr: Expr, formula: Formula, assignments: [Values], gone: [Text]) {
  (printed, bounds) = (parse("{expr}"), expr.bounds())
  for values in assignments {
    var rest = copy values
    rest.retain((name, _) => not gone.has(name))
    value = plain_value(formula, values) else panic("{formula} divides by 0")
    expect expr.evaluate(rest).to_int() == value and plain_value(printed, rest) == value
    expect (bounds.low.to_int() else never) <= value <= (bounds.high.to_int() else never)
  }
}

test "numbers of any size divide exactly" (value: Int, scale: Int, shift: Int, a: Int, b: Int) {
  if a == 0 or b == 0 { return }
  x = unknown("x", Int.min_value(), Int.max_value())
  dividend = x.mul(x).mul_int(scale).add(x).add_int(shift)
  divisor = constant(a).mul_int(b)
  exact = big.Integer.from_int(value).pow(2).mul_int(scale).add_int(value).add_int(shift)
  plain = exact.div_rem_floor(big.Integer.from_int(a).mul_int(b)) else never
  values: Values = Map.of_pairs([("x", value)])
  expect dividend.floor_div(divisor).evaluate(values) == plain.quotient
  expect dividend.floor_mod(divisor).evaluate(values) == plain.remainder
  expect not "{dividend.floor_div(divisor)}".is_empty()
}
