// Prints random expressions' text beside the formulas that they were built from, with a tab
// between. test/read_by_python.py checks that each pair agrees.
import random
import symsize { Expr, constant, index, unknown, unknown_between }

// An expression, and the formula that it was built from, with every operand in parentheses.
data Drawn { expr: Expr, source: Text }

fn main() {
  width = unknown("width", 1, 300)
  divisors = [
    width,
    unknown("block.x", -20, -1),
    unknown("shape[0]", 1, 1 << 40),
    unknown("8 if wide else 4", 4, 8, multiple_of: 4),
  ]
  others = [
    index("row_2", width),
    unknown("höhe", 0, 4096, multiple_of: 8),
    unknown("huge", Int.min_value(), Int.max_value()),
    unknown("end - start", 0, 9),
    unknown_between("-k", width.neg(), width.mul(width), multiple_of: 3),
  ]

  var rng = random.new(1)
  for round in 0..6000 {
    drawn = draw(edit rng, divisors, divisors[..] + others, 1 + round % 4) catch _ { continue }
    Console.print("{drawn.expr}\t{drawn.source}")
  }
}

fn leaf(edit rng: random.Rng, unknowns: [Expr]) -> Drawn {
  numbers = [1, 2, 3, 4, 8, 12, -1, -2, -6, 1 << 62, Int.min_value(), Int.max_value()]
  if rng.below(3) == 0 {
    n = numbers[rng.below(numbers.size)]
    return Drawn { expr: constant(n), source: "({n})" }
  }

  expr = unknowns[rng.below(unknowns.size)]
  :unknown(name) = expr.node() else panic("a declared unknown is its own node")
  Drawn { expr, source: "({name})" }
}

// allow(deep-input): it recurses `depth` deep.
fn draw(edit rng: random.Rng, divisors: [Expr], unknowns: [Expr], depth: Size) -> Drawn {
  decreases depth

  if depth == 0 { return leaf(edit rng, unknowns) }
  left = draw(edit rng, divisors, unknowns, depth - 1)
  choice = rng.below(8)

  // Most formulas might be zero, so most divisors are chosen from those that can't be.
  right = if choice is 3..=5 and rng.below(4) > 0 {
    leaf(edit rng, divisors)
  } else {
    draw(edit rng, divisors, unknowns, rng.below(depth))
  }

  (expr, source): (Expr, Text) = match choice {
    0 => (left.expr.neg(), "-{left.source}")
    1 => (left.expr.add(right.expr), "{left.source} + {right.source}")
    2 => (left.expr.sub(right.expr), "{left.source} - {right.source}")
    3 => (left.expr.mul(right.expr), "{left.source} * {right.source}")
    4 => (left.expr.floor_div(right.expr), "{left.source} // {right.source}")
    5 => (left.expr.floor_mod(right.expr), "{left.source} % {right.source}")
    6 => (left.expr.min(right.expr), "min({left.source}, {right.source})")
    else => (left.expr.max(right.expr), "max({left.source}, {right.source})")
  }

  Drawn { expr, source: "({source})" }
}
