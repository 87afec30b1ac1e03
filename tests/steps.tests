// Works out each step of a reordered offset, as generated code would, to see that none leaves the
// array. Each index has a name that starts with `i`.
import symsize { Expr, Values }
import ./arrays { steps_of }
import ./formulas { parse }
import ./layouts { steps_using_index }
import ./scope { Scope }
import ./shapes { uses_index }

// The first of these assignments for which a step of the text or of the nodes leaves the array.
fn leaving(offset: Expr, size: Expr, assignments: [Values]) -> Text? {
  (text, nodes) = (parse("{offset}"), steps_of(offset).filter(uses_index))
  for values in assignments {
    steps = steps_using_index(text, values) + nodes.map(node => value_at(node, values))
    cells = value_at(size, values)
    if steps.first_where(n => n < 0 or n > cells) is some(step) {
      return "{offset} has the step {step} in an array of {cells}, for {values}"
    }
  }

  none
}

fn value_at(expr: Expr, values: Values) -> Int { expr.evaluate(values).to_int() else never }

test "no step leaves a matrix that's transposed, taken as three axes and reordered" {
  var scope = Scope()
  scope.define("m", "(H + 2)*H*W")
  scope.index("i", "N*m")
  scope.define("j", "(i % m)*N + i // m")
  scope.define("k", "(j % (H*W)*(H + 2) + j // (H*W) // N)*N + j // (H*W) % N")
  expect scope.is_inside("k", "N*m")

  (n, side, i, answer) = each((2, 2, 15, 23), (3, 512, 100_000_000, 165_402_232))
  values: Values = Map.of_pairs([("N", n), ("H", side), ("W", side), ("i", i)])
  expect value_at(scope.expr("k"), values) == answer
  expect leaving(scope.expr("k"), scope.expr("N*m"), [values]) == none
}

test "no step leaves the array when a loop of size 2*p + 1 is transposed" {
  var scope = Scope()
  scope.unknown("p", 0, 10)
  scope.index("irow", "H")
  scope.index("icol", "2*p + 1")
  scope.define("i", "irow*(2*p + 1) + icol")
  offset = scope.expr("(i % H)*(2*p + 1) + i // H")
  values: Values = Map.of_pairs([("H", 100), ("p", 0), ("irow", 99), ("icol", 0)])
  expect value_at(offset, values) == 99
  expect leaving(offset, scope.expr("H*(2*p + 1)"), [values]) == none
}
