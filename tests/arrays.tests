// Splits and joins an array's flat index, as a user of the package would.
import symsize { Expr, constant }

pub fn product(sizes: [Expr]) -> Expr {
  var total = constant(1)
  for size in sizes { total = total.mul(size) }
  total
}

pub fn reordered<T: Copy>(axes: [T], order: [Int]) -> List<T> { order.map(axis => axes[axis]) }

// Either an axis at a time, by repeated division or multiplying, or by each axis's stride.
pub type Way = repeated | strided

pub fn split(at: Expr, shape: [Expr], way: Way = :repeated) -> List<Expr> {
  var parts = List<Expr>(), rest = at
  for axis, size in reverse shape {
    if way is :strided { rest = at.floor_div(product(shape[axis + 1..])) }
    parts.push(rest.floor_mod(size))
    if way is :repeated { rest = rest.floor_div(size) }
  }

  parts.reversed()
}

pub fn join(parts: [Expr], shape: [Expr], way: Way = :repeated) -> Expr {
  var offset = constant(0)
  for axis, part in parts {
    offset = match way {
      :repeated => offset.mul(shape[axis]).add(part)
      :strided => offset.add(part.mul(product(shape[axis + 1..])))
    }
  }

  offset
}

// Everything that code generated from the expression works out, including the whole.
pub fn steps_of(expr: Expr) -> List<Expr> {
  match expr.node() {
    :constant(_) | :unknown(_) => [expr]
    :neg(operand) => steps_of(operand) + [expr]
    :binary(_, left, right) => steps_of(left) + steps_of(right) + [expr]
  }
}
