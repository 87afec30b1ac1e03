// Works out each step of a reordered offset, as generated code would, to see that none leaves the
// array.
import random
import symsize { Expr, Values, index }
import ./support/arrays {
  Splitting, Way, join, joined_loops, orders_of_three, product, reordered, split,
}
import ./support/draws { random_order, random_shape }
import ./support/expressions { value_of }
import ./support/inside { index_steps_of, step_outside, text_step_outside }
import ./support/scope { Scope }

fn expect_text_and_nodes_inside(offset: Expr, size: Expr, assignments: List<Values>) {
  expect text_step_outside(offset, size, assignments) == none
  expect step_outside(index_steps_of(offset), size, :values(assignments)) == none
}

test "no step leaves a matrix that's transposed, taken as three axes and reordered" {
  var scope = Scope()
  scope.define("m", "(H + 2)*H*W")
  scope.index("i", "N*m")
  scope.define("j", "(i % m)*N + i // m")
  scope.define("k", "(j % (H*W)*(H + 2) + j // (H*W) // N)*N + j // (H*W) % N")
  expect scope.is_inside("k", "N*m")

  (n, side, i, answer) = each((2, 2, 15, 23), (3, 512, 100_000_000, 165_402_232))
  values: List<(Text, Int)> = [("N", n), ("H", side), ("W", side), ("i", i)]
  expect value_of(scope.expr("k"), values) == answer
  expect_text_and_nodes_inside(scope.expr("k"), scope.expr("N*m"), [Map.of_pairs(values)])
}

test "no step leaves the array when a loop of size 2*p + 1 is transposed" {
  var scope = Scope()
  scope.unknown("p", 0, 10)
  scope.index("irow", "H")
  scope.index("icol", "2*p + 1")
  scope.define("i", "irow*(2*p + 1) + icol")
  offset = scope.expr("(i % H)*(2*p + 1) + i // H")
  values: List<(Text, Int)> = [("H", 100), ("p", 0), ("irow", 99), ("icol", 0)]
  expect value_of(offset, values) == 99
  expect_text_and_nodes_inside(offset, scope.expr("H*(2*p + 1)"), [Map.of_pairs(values)])
}

fn sizes_of(texts: Str) -> List<Expr> {
  var scope = Scope()
  scope.unknown("D", 8, 4096, 8)
  scope.unknown("p", 0, 10)
  scope.unknown("q", 0, 300)
  scope.exprs(texts)
}

const with_zeros = "2*p + 1; 3*q + 1; p + 1; q + 2; H + 2*p; p*q + 1; W*p + 1; H; 3; 8"
const overlapping = "H; H + 2; W + 2; 2*W + 1; 2*W - 1; H*W; (H + 7) // 8; N; 3"
const with_divisors = "D; D // 4; 2*H; N; 3"

// A step is likeliest to leave the array if some sizes are at their least, and the loops are at
// their ends.
fn random_values(edit rng: random.Rng, loops: [Expr]) -> Values {
  var values: Values = Map()
  for name in ["N", "H", "W"] { values[name] = [1, 1, 2, 7, 64][rng.below(5)] }
  for name in ["p", "q"] { values[name] = [0, 0, 1, 9][rng.below(4)] }
  values["D"] = 8 * (1 + rng.below(4))
  for axis, size in loops {
    count = size.evaluate(values).to_int() else never
    values["i{axis}"] = [count - 1, rng.below(count)][rng.below(2)]
  }

  values
}

// Takes `at` as a shape of the same sizes, and reorders its axes.
fn reshuffled(edit rng: random.Rng, at: Expr, sizes: [Expr]) -> Expr {
  shape = reordered(sizes, random_order(edit rng, sizes.size))
  (parts, order) =
    (split(at, shape, Splitting.all[rng.below(5)]), random_order(edit rng, shape.size))
  join(reordered(parts, order), reordered(shape, order), Way.all[rng.below(2)])
}

fn check_steps(edit rng: random.Rng, offset: Expr, loops: [Expr]) {
  assignments = List.filled_by(12, _ => random_values(edit rng, loops))
  expect_text_and_nodes_inside(offset, product(loops), assignments)
}

test "no step leaves the array when loops of any sizes are reordered" {
  set_time_limit(300s)
  sizes = sizes_of(each(with_zeros, overlapping, with_divisors))
  var rng = random.new(61)
  for round in 0..500 {
    loops = random_shape(edit rng, sizes, 2 + round % 3)
    offset = reshuffled(edit rng, joined_loops(loops), loops)
    check_steps(edit rng, offset, loops)
  }
}

test "no step leaves the array when an offset is reordered again, in any way" {
  set_time_limit(300s)
  first = sizes_of(
    each("3; W + 2; H*W", "(H + 7) // 8; H*W; H + 2", "W; q + 2; 2*q + 1", "N; D; 2*W - 1")
  )
  parts = split(index("i0", product(first)), first)
  var rng = random.new(62)
  for turn in orders_of_three {
    at = join(reordered(parts, turn), reordered(first, turn))
    for shape in orders_of_three.map(order => reordered(first, order)) {
      again = split(at, shape, Splitting.all[rng.below(5)])
      for order in orders_of_three {
        offset = join(reordered(again, order), reordered(shape, order), Way.all[rng.below(2)])
        check_steps(edit rng, offset, [product(first)])
      }
    }
  }
}

fn turned(at: Expr, shape: [Expr], order: [Int]) -> Expr {
  join(
    reordered(split(at, shape, each(Splitting.from_first, :strided)), order),
    reordered(shape, order),
  )
}

test "no step leaves an array that's reordered three times" {
  first = sizes_of("4; 6; 3")
  once = turned(index("i0", product(first)), first, [2, 1, 0])
  twice = turned(once, reordered(first, orders_of_three[each(0..6)]), orders_of_three[each(0..6)])
  assignments = List.filled_by(72, i => Map<Text, Int>.of_pairs([("i0", i)]))
  expect_text_and_nodes_inside(
    turned(twice, sizes_of("3; 4; 6"), [2, 0, 1]),
    product(first),
    assignments,
  )
}

test "no step is negative when a width that's a sum shares an unknown with a loop's stride" {
  (sizes, shape, order): (Str, Str, List<Int>) = each(
    ("W + 2; 3; H*W; W", "H*W; W; 3; W + 2", [3, 2, 0, 1]),
    ("W + 2; H*W; H; (H + 7) // 8", "H*W; (H + 7) // 8; W + 2; H", [3, 1, 0, 2]),
  )

  loops = sizes_of(sizes)
  parts = split(joined_loops(loops), sizes_of(shape))
  offset = join(reordered(parts, order), reordered(sizes_of(shape), order), :strided)
  var rng = random.new(63)
  check_steps(edit rng, offset, loops)
}
