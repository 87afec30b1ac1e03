// The package's promise from end to end, for formulas of any size. This file is only here for its
// proof, and the package's users can't import known.
import ./symsize { EmptyRange, Expr, MightBeZero, Operator, Positive, Values }

// An expression as its author wrote it, before any simplifying.
pub type Formula =
  | number(Int)
  | unknown(Declaration)
  | index(Text, Formula)
  | neg(Formula)
  | apply(Operator, Formula, Formula)

pub data Declaration { name: Text, low: Int, high: Int, multiple_of: Positive }

// Whatever is accepted never divides by 0, not even in a part that cancels, and its simplified form
// has the value that plain arithmetic gives.
pub fn simplify(formula: Formula) -> Expr fails EmptyRange | MightBeZero {
  claim every values: Values {
    if succeeds and is_allowed(formula, values) {
      not divides_by_zero(formula, values) and result.gives(values, plain_value(formula, values))
    }
  }

  match formula {
    :number(n) => symsize.constant(n)
    :unknown(known) => symsize.unknown(known.name, known.low, known.high, known.multiple_of)
    :index(name, size) => symsize.index(name, simplify(size))
    :neg(operand) => simplify(operand).neg()
    :apply(:add, left, right) => simplify(left).add(simplify(right))
    :apply(:sub, left, right) => simplify(left).sub(simplify(right))
    :apply(:mul, left, right) => simplify(left).mul(simplify(right))
    :apply(:floor_div, left, right) => simplify(left).floor_div(simplify(right))
    :apply(:floor_mod, left, right) => simplify(left).floor_mod(simplify(right))
  }
}

spec fn is_allowed(formula: Formula, values: Values) -> Bool {
  match formula {
    :number(_) => true
    :unknown(known) => values.get(known.name) is some(n)
      and known.low <= n <= known.high
      and n.floor_mod(known.multiple_of) == 0
    :index(name, size) => is_allowed(size, values)
      and values.get(name) is some(n)
      and 0 <= n < plain_value(size, values)
    :neg(operand) => is_allowed(operand, values)
    :apply(_, left, right) => is_allowed(left, values) and is_allowed(right, values)
  }
}

spec fn divides_by_zero(formula: Formula, values: Values) -> Bool {
  match formula {
    :number(_) | :unknown(_) => false
    :index(_, inner) | :neg(inner) => divides_by_zero(inner, values)
    :apply(operator, left, right) => divides_by_zero(left, values)
      or divides_by_zero(right, values)
      or (operator is :floor_div | :floor_mod and plain_value(right, values) == 0)
  }
}

spec fn plain_value(formula: Formula, values: Values) -> Int {
  match formula {
    :number(n) => n
    :unknown(Declaration { name, .. }) | :index(name, _) => values.get(name) else 0
    :neg(operand) => -plain_value(operand, values)
    :apply(operator, left, right) => {
      (a, b) = (plain_value(left, values), plain_value(right, values))
      match operator {
        :add => a + b
        :sub => a - b
        :mul => a * b
        :floor_div => if b == 0 { 0 } else { a.floor_div(b) }
        :floor_mod => if b == 0 { 0 } else { a.floor_mod(b) }
      }
    }
  }
}
