// Compares the package with plain arithmetic, on random formulas and on every allowed assignment of
// a few small unknowns.
import random
import symsize { Relation }
import ./formulas { all_assignments, build, declare_unknowns, parse, plain_value, random_formula }

fn plain_answer(relation: Relation, a: Int, b: Int) -> Bool {
  match relation {
    :less => a < b
    :at_most => a <= b
    :equal => a == b
    :not_equal => a != b
    :at_least => a >= b
    :greater => a > b
  }
}

test "values, bounds and comparisons agree with plain arithmetic" {
  set_time_limit(120s)
  (unknowns, assignments) = (declare_unknowns(), all_assignments())
  var rng = random.new(1), accepted = 0
  for _ in 0..1000 {
    (left, right) = (random_formula(edit rng, 4), random_formula(edit rng, 2))
    (a, b) = (build(left, unknowns), build(right, unknowns)) catch _ { continue }
    accepted += 1
    bounds = a.bounds()
    (low, high) = (bounds.low.to_int() else never, bounds.high.to_int() else never)
    answers = Relation.all.map(relation => (relation, a.compare(relation, b)))
    for values in assignments {
      x = plain_value(left, values) else panic("{left} divides by 0")
      y = plain_value(right, values) else panic("{right} divides by 0")
      expect a.evaluate(values).to_int() == x
      expect low <= x <= high
      for (relation, answer) in answers {
        expect answer != if plain_answer(relation, x, y) { :never } else { :always }
      }
    }
  }

  expect accepted > 500
}

test "an expression's text, read as Python would, computes the expression" {
  set_time_limit(120s)
  (unknowns, assignments) = (declare_unknowns(), all_assignments())
  var rng = random.new(2)
  for _ in 0..1000 {
    formula = random_formula(edit rng, 4)
    expr = build(formula, unknowns) catch _ { continue }
    printed = parse("{expr}")
    for values in assignments {
      expect plain_value(printed, values) == plain_value(formula, values)
    }
  }
}
