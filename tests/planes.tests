// Splits a declared index by widths that needn't fit its size, and joins it again.
import random
import symsize { EmptyRange, Expr, constant, index }
import ./support/arrays { Splitting, Way, join, product, split }
import ./support/draws { random_shape }
import ./support/scope { Scope }

test "an index is given back from planes that are each a triangle" {
  var scope = Scope()
  scope.unknown("C", 1, 4096)
  scope.index("i", "H*C")
  scope.define("m", "C*(C + 1) // 2")
  scope.define("rest", "i % (m*H)")
  expect scope.is_same("i // (m*H)*(m*H) + (rest // H)*H + rest % H", "i")
}

test "an index is given back from planes whose sizes are bounded by each other" {
  var scope = Scope()
  scope.between("C", "N", "2*N")
  scope.between("H", "N", "N + 7", 8)
  scope.between("W", "C", "8192", 8)
  scope.index("i", "C*H")
  scope.define("rest", "i % (W*C)")
  expect scope.is_same("(i // (W*C)*W + rest // C)*C + rest % C", "i")
}

// Each of C, H and W may have a known divisor, and may be bounded by an earlier unknown.
fn random_scope(edit rng: random.Rng) -> Scope {
  var scope = Scope()
  names = ["N", "C", "H", "W"]
  ends = [("1", "4096"), ("1", "8"), ("1", "S"), ("S", "2*S"), ("S", "S + 7"), ("S", "8192")]
  for at in 1..names.size {
    scope.define("S", names[rng.below(at)])
    (low, high) = ends[rng.below(ends.size)]
    scope.between(names[at], low, high, [1, 8][rng.below(2)])
  }

  scope
}

const sizes =
  "N; C; H; W; C; H; W; C*(C + 1) // 2; H*W; H + 2; H + W; 2*C; min(H, W); (H + 7) // 8; 3; 8"

// Adds the columns first, so that the planes are the last to join.
fn join_from_last(parts: [Expr], shape: [Expr]) -> Expr {
  var sum = constant(0)
  for axis, part in reverse parts { sum = sum.add(part.mul(product(shape[axis + 1..]))) }
  sum
}

test "any declared index is given back from planes of any shape" {
  set_time_limit(120s)
  var rng = random.new(71)
  for _ in 0..400 {
    scope = random_scope(edit rng) catch EmptyRange { .. } { continue }
    choices = scope.exprs(sizes)
    for round in 0..30 {
      size = product(random_shape(edit rng, choices, 1 + round % 3))
      (i, plane) = (index("i", size), random_shape(edit rng, choices, 2 + round / 24))
      within = split(i.floor_mod(product(plane)), plane, Splitting.all[rng.below(5)])
      (parts, shape) = ([i.floor_div(product(plane))] + within, [constant(1)] + plane)
      drawn = "{size} by {plane}"
      for back in Way.all.map(way => join(parts, shape, way)) + [join_from_last(parts, shape)] {
        expect (drawn, back) == (drawn, i)
      }
    }
  }
}
