// A long sum has to be quick to write out.
import symsize { Expr, Values, constant, unknown }
import ./support/arrays { steps_of }
import ./support/formulas { build, parse, plain_value }

// Each term has its own `a` and `b`. `next` is the next term's `a`, and they all share `s`.
fn sum_of(term: Str, count: Int) -> Expr {
  var sum = constant(0)
  for k in 0..count {
    unknowns = Map<Text, Expr>.of_pairs([
      ("a", unknown("a{k}", 0, 255)),
      ("b", unknown("b{k}", -128, 127)),
      ("next", unknown("a{k + 1}", 0, 255)),
      ("s", unknown("s", 1, 64)),
    ])

    sum = sum.add(build(parse(term), unknowns))
  }

  sum
}

fn extreme_values(count: Int) -> Values {
  var values: Values = Map.of_pairs([("s", 64)])
  for k in 0..=count {
    values["a{k}"] = 255
    values["b{k}"] = -128
  }

  values
}

test "a dot product of 1,000 terms is built, printed and walked in seconds" {
  set_time_limit(10s)
  sum = sum_of("a*b", 1000)
  text = "{sum}"
  expect text.size == 11_777 and plain_value(parse(text), extreme_values(1000)) == -32_640_000
  expect steps_of(sum).size == 3999
}

test "a long sum of any kind of product is printed in seconds" {
  set_time_limit(30s)
  term = each(
    "4*a*b",
    "-a*b",
    "a*a",
    "s*a*b",
    "a*max(b, 0)",
    "a*next",
    "a*(b + 1)",
    "(a - 128)*(b - 3)",
    "(a - s)*b",
    "(a - b)*(a - b)",
  )

  one = plain_value(parse(term), Map.of_pairs([("a", 255), ("b", -128), ("next", 255), ("s", 64)]))
  expect plain_value(parse("{sum_of(term, 400)}"), extreme_values(400)) == one.map(n => 400 * n)
}
