// Formulas over a few small unknowns, and plain arithmetic on them that uses none of the package.
import random
import scan
import symsize { Expr, MightBeZero, Relation, Values, constant, index, unknown }
import ./draws { one_of }

pub type Operator = add | sub | mul | floor_div | floor_mod | min | max
pub type Formula = number(Int) | name(Text) | apply(Operator, Formula, Formula)

pub fn declare_unknowns() -> Map<Text, Expr> {
  w = unknown("w", 1, 3)
  Map.of_pairs([
    ("x", unknown("x", -5, 6)),
    ("n", unknown("n", -5, 9, multiple_of: 4)),
    ("m", unknown("m", -2, -1)),
    ("c", index("c", w)),
    ("w", w),
  ])
}

pub fn all_assignments() -> List<Values> {
  assignments_of(List.filled_by(12, at => at - 5), [-4, 0, 4, 8], [-2, -1])
}

// Every combination of these values, with each `c` below each `w` up to 3.
pub fn assignments_of(xs: [Int], ns: [Int], ms: [Int]) -> List<Values> {
  var all = List<Values>()
  for x in xs {
    for n in ns {
      for m in ms {
        for (c, w) in [(0, 1), (0, 2), (1, 2), (0, 3), (1, 3), (2, 3)] {
          all.push(Map.of_pairs([("x", x), ("n", n), ("m", m), ("c", c), ("w", w)]))
        }
      }
    }
  }

  all
}

// The operations that a formula is drawn from, unless it's given others.
pub const arithmetic: List<Operator> = [:add, :sub, :mul, :floor_div, :floor_mod]
pub const with_extremes: List<Operator> = arithmetic + [:min, :max]

pub fn random_formula(
  edit rng: random.Rng,
  depth: Int,
  operators: [Operator] = arithmetic,
) -> Formula {
  if depth == 0 or rng.below(8) == 0 {
    return if rng.below(4) == 0 {
      :number(rng.below(17) - 8)
    } else {
      :name(one_of(edit rng, ["x", "x", "n", "m", "c", "w"]))
    }
  }

  operator = operators[rng.below(operators.size)]
  left = random_formula(edit rng, depth - 1, operators)

  // Most formulas might be zero, so most divisors are chosen from those that can't be.
  is_scaling = operator is :mul | :floor_div | :floor_mod and rng.below(4) > 0
  :apply(
    operator,
    left,
    if is_scaling {
      random_scale(edit rng)
    } else {
      random_formula(edit rng, depth - 1, operators)
    },
  )
}

pub fn random_scale(edit rng: random.Rng) -> Formula {
  match rng.below(8) {
    0 => :apply(:mul, :name("w"), :number(2 + rng.below(3)))
    1 => :apply(:add, :name("w"), :number(1))
    2 | 3 => :name(one_of(edit rng, ["w", "w", "w", "m"]))
    else => :number([2, 2, 3, 4, 4, 6, 8, 12, -2, -4][rng.below(10)])
  }
}

// Returns none if the formula divides by 0.
pub fn plain_value(formula: Formula, values: Values) -> Int? {
  match formula {
    :number(n) => n
    :name(name) => values[name]
    :apply(operator, left, right) => {
      (a, b) = (try plain_value(left, values), try plain_value(right, values))
      match operator {
        :add => a + b
        :sub => a - b
        :mul => a * b
        :floor_div => if b == 0 { none } else { a.floor_div(b) }
        :floor_mod => if b == 0 { none } else { a.floor_mod(b) }
        :min => if a < b { a } else { b }
        :max => if a < b { b } else { a }
      }
    }
  }
}

pub fn plain_answer(relation: Relation, a: Int, b: Int) -> Bool {
  match relation {
    :less => a < b
    :at_most => a <= b
    :equal => a == b
    :not_equal => a != b
    :at_least => a >= b
    :greater => a > b
  }
}

pub fn build(formula: Formula, unknowns: Map<Text, Expr>) -> Expr fails MightBeZero {
  match formula {
    :number(n) => constant(n)
    :name(name) => unknowns[name]
    :apply(operator, left, right) => {
      (a, b) = (build(left, unknowns), build(right, unknowns))
      match operator {
        :add => a.add(b)
        :sub => a.sub(b)
        :mul => a.mul(b)
        :floor_div => a.floor_div(b)
        :floor_mod => a.floor_mod(b)
        :min => a.min(b)
        :max => a.max(b)
      }
    }
  }
}

// Reads a formula with Python's precedence.
pub fn parse(text: Str) -> Formula {
  var input = scan.new(text)
  formula = parse_sum(edit input)
  input.expect_end()
  formula
}

fn parse_sum(edit input: scan.Scanner) -> Formula {
  var sum = parse_product(edit input)
  while eat_operator(edit input, [("+", :add), ("-", :sub)]) is some(operator) {
    sum = :apply(operator, sum, parse_product(edit input))
  }

  sum
}

fn parse_product(edit input: scan.Scanner) -> Formula {
  var product = parse_factor(edit input)
  while eat_operator(edit input, [("*", :mul), ("//", :floor_div), ("%", :floor_mod)])
      is some(operator) {
    product = :apply(operator, product, parse_factor(edit input))
  }

  product
}

const word_bytes = ascii_set_where(c => c is 'a'..='z' | 'A'..='Z' | '0'..='9')

fn parse_factor(edit input: scan.Scanner) -> Formula {
  if input.eat_token("-") { return :apply(:sub, :number(0), parse_factor(edit input)) }
  if input.eat_token("(") {
    inner = parse_sum(edit input)
    if not input.eat_token(")") { fail input.error("expected )") }
    return inner
  }

  word = input.eat_word(word_bytes)
  if word.is_empty() { fail input.error("expected a name or a number") }
  if input.eat_token("(") { return parse_call(word, edit input) }
  if word.to_int() is some(n) { :number(n) } else { :name(word) }
}

fn parse_call(name: Str, edit input: scan.Scanner) -> Formula {
  var operands: List<Formula> = [parse_sum(edit input)]
  while input.eat_token(",") { operands.push(parse_sum(edit input)) }
  if not input.eat_token(")") { fail input.error("expected )") }
  match (name, operands[..]) {
    ("min", [a, b]) => :apply(:min, a, b)
    ("max", [a, b]) => :apply(:max, a, b)
    ("clamp", [x, low, high]) => :apply(:min, :apply(:max, x, low), high)
    else => fail input.error("expected min, max or clamp")
  }
}

fn eat_operator(edit input: scan.Scanner, choices: [(Str, Operator)]) -> Operator? {
  for (symbol, operator) in choices {
    if input.eat_token(symbol) { return operator }
  }

  none
}
