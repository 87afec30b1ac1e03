// Compares fixing an array's sizes with declaring everything again, and building its offset by
// hand.
import random
import symsize { EmptyRange, Expr, constant, index }
import ./support/arrays { Splitting, Way, join, product, reordered, split, steps_of }
import ./support/draws { one_of, random_order }
import ./support/scope { Scope, listed }

// An unknown, and the numbers that it may be fixed to.
data Choice { name: Text, low: Int, high: Int, step: Int = 1, numbers: List<Int> }

const choices: List<Choice> = [
  Choice { name: "H", low: 1, high: 4096, numbers: [1, 2, 3, 4, 7, 8, 12, 64, 100, 1080] },
  Choice { name: "W", low: 1, high: 4096, numbers: [1, 2, 3, 4, 6, 8, 33, 64, 100, 4096] },
  Choice { name: "N", low: 1, high: 4096, numbers: [1, 2, 5, 16, 31, 100, 128] },
  Choice { name: "L", low: 3, high: 999, numbers: [3, 4, 5, 10, 224] },
  Choice { name: "D", low: 8, high: 4096, step: 8, numbers: [8, 24, 32, 64, 200] },
  Choice { name: "T", low: 1, high: 64, numbers: [1, 2, 3, 8, 32] },
  Choice { name: "P", low: 0, high: 16, numbers: [0, 1, 2, 16] },
  Choice { name: "a", low: 0, high: 5000, numbers: [0, 1, 2, 5] },
  Choice { name: "b", low: 0, high: 5000, numbers: [6, 50, 5000] },
  Choice { name: "d", low: -2, high: 2, numbers: [-2, -1, 0, 1, 2] },
]

const plain_sizes = "H; W; N; D; L; 3; 8"
const tiled_sizes = "(H + 7) // 8; (W + T - 1) // T; -(-N // T); D // 4; H*W; 2*H; T; N; 3"
const sums = "H + 2; 2*W + 1; L - 2; (L - 3) // 2 + 1; W % 8 + 1; H + W; N; 3"
const extremes = "max(H, W); min(H, W); min(W, 8); min(D, 32); min(min(H, W), 16); clamp(N, 4, 64)"

// `S` is the axis's own size.
const paddings = "S; S + 2; S + 8; S + P; (S + 7) // 8*8; -(-S // 4)*4; S + -S % 32"

// About two thirds of the unknowns, in any order.
fn random_fixes(edit rng: random.Rng) -> List<(Text, Int)> {
  var fixes = List<(Text, Int)>()
  for Choice { name, numbers, .. } in choices {
    if rng.below(3) > 0 { fixes.push((name, one_of(edit rng, numbers))) }
  }

  rng.shuffle(edit fixes)
  fixes
}

// These names stand for their numbers from the start.
fn scope_with(fixes: [(Text, Int)]) -> Scope {
  var scope = Scope()
  for choice in choices {
    scope.unknown(choice.name, choice.low, choice.high, choice.step)
  }

  for (name, number) in fixes { scope.define(name, "{number}") }
  scope
}

fn fixed(expr: Expr, fixes: [(Text, Int)]) -> Expr {
  scope = scope_with([])
  var so_far = expr
  for (name, number) in fixes { so_far = so_far.fix(scope.expr(name), number) }
  so_far
}

type Kind = reordered | padded | loops | positions

data Array { offset: Expr, parts: List<Expr>, shape: List<Expr> }

// One seed makes the same choices in any scope.
fn random_array(seed: u64, kind: Kind, sizes: Str, fixes: [(Text, Int)]) -> Array {
  var rng = random.new(seed), scope = scope_with(fixes)
  texts = List.filled_by(1 + rng.below(4), _ => one_of(edit rng, listed(sizes)))
  var shape = texts.map(text => scope.expr(text))
  var parts = split(index("i", product(shape)), shape, Splitting.all[rng.below(5)])
  for axis, size in texts {
    scope.define("S", size)
    match kind {
      :reordered => {}
      :padded => {
        padding = one_of(edit rng, listed(paddings))
        shape[axis] = scope.expr(padding)
        if padding == "S + 2" or padding == "S + 8" { parts[axis] = parts[axis].add_int(1) }
      }
      :loops => parts[axis] = index("i{axis}", shape[axis])
      :positions => parts[axis] = random_position(edit rng, edit scope, axis)
    }
  }

  order = random_order(edit rng, shape.size)
  (parts, shape) = (reordered(parts, order), reordered(shape, order))
  Array { offset: join(parts, shape, Way.all[rng.below(2)]), parts, shape }
}

// A tile, an edge or a slice along an axis of size `S`.
fn random_position(edit rng: random.Rng, edit scope: Scope, axis: Int) -> Expr {
  (t, l) = ("t{axis}", "l{axis}")
  match rng.below(3) {
    0 => {
      scope.define("U", one_of(edit rng, listed("T; T; 4; 32")))
      scope.index(t, one_of(edit rng, listed("(S + U - 1) // U; (S - 1) // U + 1; -(-S // U)")))
      scope.index(l, one_of(edit rng, listed("min(U, S - U*{t}); min(U*{t} + U, S) - U*{t}")))
      scope.expr("U*{t} + {l}")
    }
    1 => {
      scope.index(l, "S")
      scope.define("x", one_of(edit rng, listed("{l} + d; 2*{l} + d; {l} - 1")))
      scope.expr(one_of(edit rng, listed("clamp(x, 0, S - 1); max(min(x, S - 1), 0)")))
    }
    else => {
      scope.define("s", one_of(edit rng, listed("1; 2; 3")))
      scope.index(l, "max((min(b, S) - a + s - 1) // s, 0)")
      scope.expr("a + s*{l}")
    }
  }
}

// An index that can only be 0 needn't keep its form.
fn has_always_zero_index(expr: Expr) -> Bool {
  steps_of(expr).any(step => step.node() is :unknown(_) and step.bounds().high.is_zero())
}

// What has to hold of a fixed offset that doesn't have the form of the one built by hand.
fn fault_of(open: Array, fixes: [(Text, Int)], by_hand: Expr) -> Text? {
  (j, shape) = (fixed(open.offset, fixes), open.shape.map(size => fixed(size, fixes)))
  if j.compare(:at_least, constant(0)) != :always { return "{j} may be negative" }
  if j.compare(:less, product(shape)) != :always { return "{j} isn't known to be inside" }
  if has_always_zero_index(j) or has_always_zero_index(by_hand) { return none }
  if j != fixed(open.offset, fixes.reversed()) { return "{j} depends on the order of fixing" }
  if split(j, shape) != open.parts.map(part => fixed(part, fixes)) {
    "{j} has lost its axes"
  } else {
    none
  }
}

test "a fixed offset nearly always has the form that it would have by hand" {
  set_time_limit(300s)
  (kind, sizes, most_misses): (Kind, Str, Int) = each(
    (:reordered, plain_sizes, 0),
    (:reordered, tiled_sizes, 0),
    (:reordered, sums, 0),
    (:reordered, extremes, 0),
    (:padded, plain_sizes, 0),
    // `H*W + -(H*W) % 32` is kept as a quotient, but with 100 for `H` it's kept as a remainder.
    (:padded, tiled_sizes, 1),
    (:padded, sums, 0),
    (:padded, extremes, 0),
    (:loops, tiled_sizes, 0),
    (:loops, sums, 0),
    (:loops, extremes, 0),
    (:positions, plain_sizes, 0),
  )

  var rng = random.new(41), misses = 0
  for seed in 0..500 {
    (open, fixes) = (random_array(u64(seed), kind, sizes, []), random_fixes(edit rng))
    by_hand = random_array(u64(seed), kind, sizes, fixes).offset catch EmptyRange { .. } {
      expect fixed(open.offset, fixes) fails EmptyRange { .. }
      continue
    }

    j = fixed(open.offset, fixes)
    if j == by_hand { continue }
    expect fault_of(open, fixes, by_hand).map(what => "{open}, {fixes}: {what}") == none
    if not has_always_zero_index(j) and not has_always_zero_index(by_hand) { misses += 1 }
  }

  expect misses <= most_misses
}
