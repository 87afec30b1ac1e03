// Splits and joins an array's flat index, as a user of the package would.
import symsize { Expr, constant }

pub fn product(sizes: [Expr]) -> Expr {
  var total = constant(1)
  for size in sizes { total = total.mul(size) }
  total
}

pub fn reordered<T: Copy>(axes: [T], order: [Int]) -> List<T> { order.map(axis => axes[axis]) }

// By repeated remainder and division, from the last axis.
pub fn split(at: Expr, shape: [Expr]) -> List<Expr> {
  var parts = List<Expr>(), rest = at
  for size in reverse shape {
    parts.push(rest.floor_mod(size))
    rest = rest.floor_div(size)
  }

  parts.reversed()
}

// By repeated multiplying and adding.
pub fn join(parts: [Expr], shape: [Expr]) -> Expr {
  var offset = constant(0)
  for axis, part in parts { offset = offset.mul(shape[axis]).add(part) }
  offset
}

// Everything that code generated from the expression works out, including the whole.
pub fn steps_of(expr: Expr) -> List<Expr> {
  match expr.node() {
    :constant(_) | :unknown(_) => [expr]
    :neg(operand) => steps_of(operand) + [expr]
    :binary(_, left, right) => steps_of(left) + steps_of(right) + [expr]
  }
}
