// Holds how good the package is at what it can't always do. A package that simplified nothing and
// always said `:unknown` would keep every claim, so only these tests would notice it get worse.
//
// The formulas are fixed by their seeds, and plain arithmetic says what's true of them. Each limit
// is just what the package misses today, so lower it when a change does better.
import random
import symsize { Answer, Expr, Relation, Values, constant, index, unknown }
import ./support/expressions { wide_unknowns }
import ./support/formulas {
  Formula, build, declare_unknowns, plain_value, random_formula, random_scale,
}

// What the formulas' names stand for. The package has its own rules for indexes, which are never
// negative, and for offsets. So `x` is one of those in two of the worlds.
type World = signed | indexes | offsets

fn World.unknowns(self) -> Map<Text, Expr> {
  if self is :signed { return declare_unknowns() }
  (i, w) = (index("i", constant(12)), unknown("w", 1, 3))
  Map.of_pairs([
    ("x", if self is :indexes { i } else { i.floor_mod_int(4).mul_int(3).add(i.floor_div_int(4)) }),
    ("n", index("n", constant(12), multiple_of: 4)),
    ("m", unknown("m", 1, 2)),
    ("c", index("c", w)),
    ("w", w),
  ])
}

fn World.assignments(self) -> List<Values> {
  if self is :signed { return formulas.all_assignments() }
  formulas.assignments_of(List.filled_by(12, x => x), [0, 4, 8], [1, 2])
}

type Tally { tries: Int = 0, misses: Int = 0 }

fn Tally.count(edit self, is_hit: Bool) {
  @tries += 1
  if not is_hit { @misses += 1 }
}

// Returns none if the formula ever divides by 0.
fn plain_values(formula: Formula, assignments: [Values]) -> List<Int>? {
  var all = List<Int>()
  for values in assignments { all.push(try plain_value(formula, values)) }
  all
}

fn accepted(formula: Formula, unknowns: Map<Text, Expr>) -> Expr? {
  build(formula, unknowns) catch _ { none }
}

fn has_bounds(expr: Expr?, low: Int?, high: Int?) -> Bool {
  bounds = (expr else return false).bounds()
  bounds.low.to_int() == low and bounds.high.to_int() == high
}

test "most bounds are tight" {
  set_time_limit(120s)
  (world, tries, misses) =
    each((World.signed, 1703, 124), (:indexes, 1707, 118), (:offsets, 1707, 117))
  (unknowns, assignments) = (world.unknowns(), world.assignments())
  var rng = random.new(10), tally = Tally {}
  for round in 0..2000 {
    formula = random_formula(edit rng, 1 + round % 4)
    seen = plain_values(formula, assignments) else continue
    tally.count(has_bounds(accepted(formula, unknowns), seen.min(), seen.max()))
  }

  expect tally.tries == tries and tally.misses <= misses
}

test "most true comparisons are found" {
  set_time_limit(120s)
  (world, tries, misses) =
    each((World.signed, 3456, 290), (:indexes, 4330, 244), (:offsets, 4330, 238))
  (unknowns, assignments) = (world.unknowns(), world.assignments())
  var rng = random.new(11), tally = Tally {}
  for round in 0..2000 {
    (left, right) = (random_formula(edit rng, 1 + round % 3), random_formula(edit rng, 2))
    gaps = plain_values(:apply(:sub, left, right), assignments) else continue
    (a, b) = (accepted(left, unknowns), accepted(right, unknowns))
    for relation in Relation.all {
      holding = gaps.count(gap => formulas.plain_answer(relation, gap, 0))
      if 0 < holding < gaps.size { continue }
      truth: Answer = if holding == 0 { :never } else { :always }
      tally.count(a is some(x) and b is some(y) and x.compare(relation, y) == truth)
    }
  }

  expect tally.tries == tries and tally.misses <= misses
}

test "most safe divisions are accepted, and no unsafe one is" {
  set_time_limit(120s)
  (world, tries, misses) = each((World.signed, 557, 45), (:indexes, 613, 37), (:offsets, 613, 37))
  (unknowns, assignments) = (world.unknowns(), world.assignments())
  var rng = random.new(12), tally = Tally {}
  for round in 0..2000 {
    division: Formula = :apply(:floor_div, :name("x"), random_formula(edit rng, 1 + round % 4))
    is_accepted = accepted(division, unknowns) is not none
    if plain_values(division, assignments) is none {
      expect not is_accepted
    } else {
      tally.count(is_accepted)
    }
  }

  expect tally.tries == tries and tally.misses <= misses
}

test "adding a multiple of the divisor is nearly always known to change just the quotient" {
  set_time_limit(120s)
  (world, misses) = each((World.signed, 2), (:indexes, 1), (:offsets, 9))
  unknowns = world.unknowns()
  var rng = random.new(13), tally = Tally {}
  for round in 0..3000 {
    (formula, scale) = (random_formula(edit rng, round % 4), random_scale(edit rng))
    (width, times) = (build(scale, unknowns), build(random_formula(edit rng, 0), unknowns))
    less = accepted(formula, unknowns) else continue
    more = less.add(times.mul(width))
    tally.count(more.floor_div(width).compare(:equal, less.floor_div(width).add(times)) == :always)
    tally.count(more.floor_mod(width).compare(:equal, less.floor_mod(width)) == :always)
  }

  expect tally.tries > 5000 and tally.misses <= misses
}

// Draws the kind of sum that addresses are made of. Its leaves are few, so its parts often meet.
fn random_address(edit rng: random.Rng, leaves: [Expr], widths: [Expr], depth: Int) -> Expr {
  if depth == 0 {
    return if rng.below(6) == 0 { constant(rng.below(12)) } else { leaves[rng.below(leaves.size)] }
  }

  (left, right) = (
    random_address(edit rng, leaves, widths, depth - 1),
    random_address(edit rng, leaves, widths, depth - 1),
  )
  width = widths[rng.below(widths.size)]
  match rng.below(8) {
    0 | 1 | 2 => left.add(right)
    3 => left.sub(right)
    4 => left.mul(width)
    5 => left.floor_div(width)
    6 => left.floor_mod(width)
    else => left.mul(width).add(right)
  }
}

test "nearly every join comes back in the same form" {
  set_time_limit(120s)
  (i, wide) = (index("i", constant(1000)), wide_unknowns())
  (leaves, misses): (List<Expr>, Int) = each(
    ([i], 5),
    ([i, index("j", constant(50)), wide["c"]], 0),
    ([wide["x"], index("n", constant(960), multiple_of: 4), wide["c"]], 1),
  )

  widths = [2, 3, 4, 5, 6, 7, 8, 12, 16].map(n => constant(n)) + [wide["w"], wide["w"]]
  var rng = random.new(14), tally = Tally {}
  for round in 0..20_000 {
    whole = random_address(edit rng, leaves, widths, 1 + round % 3)
    width = widths[rng.below(widths.size)]
    tally.count(whole.floor_div(width).mul(width).add(whole.floor_mod(width)) == whole)
  }

  expect tally.misses <= misses
}

test "text stays as short as it is" {
  set_time_limit(120s)
  (world, length) = each((World.signed, 16_913), (:indexes, 16_015), (:offsets, 29_001))
  unknowns = world.unknowns()
  var rng = random.new(15), total = 0
  for round in 0..2000 {
    expr = accepted(random_formula(edit rng, 1 + round % 4), unknowns) else continue
    total += "{expr}".size
  }

  expect total <= length
}
