// Splits and joins an array's flat index, as a user of the package would.
import symsize { Expr, constant, index }

pub fn numbers(sizes: [Int]) -> List<Expr> { sizes.map(size => constant(size)) }

pub fn product(sizes: [Expr]) -> Expr {
  var total = constant(1)
  for size in sizes { total = total.mul(size) }
  total
}

pub fn rounded_up(size: Expr, step: Int) -> Expr {
  size.add_int(step - 1).floor_div_int(step).mul_int(step)
}

pub fn reordered<T: Copy>(axes: [T], order: [Int]) -> List<T> { order.map(axis => axes[axis]) }

pub const orders_of_three: List<List<Int>> = [
  [0, 1, 2],
  [0, 2, 1],
  [1, 0, 2],
  [1, 2, 0],
  [2, 0, 1],
  [2, 1, 0],
]

// An array is split from its last axis or from its first, and what's left each time is found as a
// remainder or by subtracting. Or each axis is worked out alone, by its stride.
pub type Splitting = repeated | repeated_subtracting | from_first | from_first_subtracting | strided

// An array is joined an axis at a time, or as a sum of each part times its stride.
pub type Way = repeated | strided

pub fn split(at: Expr, shape: [Expr], way: Splitting = :repeated) -> List<Expr> {
  match way {
    :repeated | :repeated_subtracting => split_from_last(at, shape, way is :repeated_subtracting)
    :from_first | :from_first_subtracting => split_from_first(at, shape, way is not :from_first)
    :strided => List.filled_by(
      shape.size,
      axis => at.floor_div(product(shape[axis + 1..])).floor_mod(shape[axis]),
    )
  }
}

fn split_from_last(at: Expr, shape: [Expr], subtracts: Bool) -> List<Expr> {
  var parts = List<Expr>(), rest = at
  for size in reverse shape {
    quotient = rest.floor_div(size)
    parts.push(if subtracts { rest.sub(quotient.mul(size)) } else { rest.floor_mod(size) })
    rest = quotient
  }

  parts.reversed()
}

fn split_from_first(at: Expr, shape: [Expr], subtracts: Bool) -> List<Expr> {
  var parts = List<Expr>(), rest = at
  for axis in 0..shape.size {
    stride = product(shape[axis + 1..])
    quotient = rest.floor_div(stride)
    parts.push(quotient)
    rest = if subtracts { rest.sub(quotient.mul(stride)) } else { rest.floor_mod(stride) }
  }

  parts
}

pub fn join(parts: [Expr], shape: [Expr], way: Way = :repeated) -> Expr {
  var offset = constant(0)
  for axis, part in parts {
    offset = match way {
      :repeated => offset.mul(shape[axis]).add(part)
      :strided => offset.add(part.mul(product(shape[axis + 1..])))
    }
  }

  offset
}

// The offset of nested loops of these sizes, whose counters are `i0`, `i1` and so on.
pub fn joined_loops(sizes: [Expr]) -> Expr {
  join(List.filled_by(sizes.size, axis => index("i{axis}", sizes[axis])), sizes)
}

// Everything that code generated from the expression works out, including the whole.
pub fn steps_of(expr: Expr) -> List<Expr> {
  match expr.node() {
    :constant(_) | :unknown(_) => [expr]
    :neg(operand) => steps_of(operand) + [expr]
    :binary(_, left, right) => steps_of(left) + steps_of(right) + [expr]
  }
}
