// A tiny code generator that uses the package. It writes the C for reading an image four pixels at
// a time, and leaves out each bounds check that can never fail.
import symsize { Expr, Operator, constant, index, unknown }

fn main() {
  height = unknown("height", 1, 4096)
  width = unknown("width", 8, 4096, multiple_of: 8)
  size = height.mul(width)

  // Each thread reads four neighboring pixels.
  thread = index("thread", size.floor_div_int(4))
  pixel = thread.mul_int(4).add(index("lane", constant(4)))
  (row, column) = (pixel.floor_div(width), pixel.floor_mod(width))

  print_read("same", row.mul(width).add(column), size)
  print_read("transposed", column.mul(height).add(row), size)
  print_read("below", row.add_int(1).mul(width).add(column), size)
  print_read("to_the_left", row.mul(width).add(column.sub_int(1).floor_mod(width)), size)

  _ = size.floor_div(row) catch e {
    Console.print("// refused: {e}")
    return
  }
}

fn print_read(name: Str, offset: Expr, size: Expr) {
  bounds = offset.bounds()
  Console.print("// {offset} is from {bounds.low} to {bounds.high}")
  load = "image[{to_c(offset)}]"
  is_safe = is_nonnegative(offset) and offset.compare(:less, size) == :always
  Console.print("{name} = {if is_safe { load } else { "inside({to_c(offset)}) ? {load} : 0" }};")
}

fn is_nonnegative(expr: Expr) -> Bool { expr.compare(:at_least, constant(0)) == :always }

// allow(may-not-terminate): a node's operands are smaller than the expression.
fn to_c(expr: Expr) -> Text {
  match expr.node() {
    :constant(n) => "{n}"

    // A name may be code, such as `end - start`. Its text has the parentheses that it needs.
    :unknown(_) => "{expr}"
    :neg(operand) => "-({to_c(operand)})"
    :binary(operator, left, right) => {
      // C's / and % round toward 0, so they only do where neither operand is negative.
      is_division = operator is :floor_div | :floor_mod
      needs_call = is_division and not (is_nonnegative(left) and is_nonnegative(right))
      if not needs_call and symbol(operator) is some(sign) {
        return "({to_c(left)} {sign} {to_c(right)})"
      }

      "{operator.name}({to_c(left)}, {to_c(right)})"
    }
  }
}

table symbol(operator: Operator) -> Str? {
  :add         => "+"
  :sub         => "-"
  :mul         => "*"
  :floor_div   => "/"
  :floor_mod   => "%"
  :min or :max => none
}
