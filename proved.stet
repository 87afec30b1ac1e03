// The package's promise from end to end, for formulas of any size. This file is only here for its
// proof, and the package's users can't import it.
import ./core/counts
import ./core/python
import ./core/reading_back { has_plain_names }
import ./symsize {
  DoesNotFit, EmptyRange, Expr, MightBeZero, NotAnUnknown, Operator, Positive, Relation, Values,
}

// An expression as its author wrote it, before any simplifying.
pub type Formula =
  | number(Int)
  | unknown(Declaration)
  | index(Index)
  | between(Between)
  | neg(Formula)
  | apply(Operator, Formula, Formula)

pub data Declaration { name: Text, low: Int, high: Int, multiple_of: Positive }
pub data Index { name: Text, size: Formula, multiple_of: Positive }
pub data Between { name: Text, low: Formula, high: Formula, multiple_of: Positive }

// Whatever is accepted never divides by 0, not even in a part that cancels, and its simplified form
// has the value that plain arithmetic gives.
pub fn simplify(formula: Formula) -> Expr fails EmptyRange | MightBeZero {
  claim every values: Values {
    if succeeds and is_allowed(formula, values) {
      not divides_by_zero(formula, values) and result.gives(values, plain_value(formula, values))
    }
  }

  // A declaration is only refused if no assignment fits the formula.
  claim if fails EmptyRange { .. } {
    every values: Values { not is_allowed(formula, values) }
  }

  match formula {
    :number(n) => symsize.constant(n)
    :unknown(known) => symsize.unknown(known.name, known.low, known.high, known.multiple_of)
    :index(at) => symsize.index(at.name, simplify(at.size), at.multiple_of)
    :between(known) => symsize.unknown_between(
      known.name,
      simplify(known.low),
      simplify(known.high),
      known.multiple_of,
    )
    :neg(operand) => simplify(operand).neg()
    :apply(:add, left, right) => simplify(left).add(simplify(right))
    :apply(:sub, left, right) => simplify(left).sub(simplify(right))
    :apply(:mul, left, right) => simplify(left).mul(simplify(right))
    :apply(:floor_div, left, right) => simplify(left).floor_div(simplify(right))
    :apply(:floor_mod, left, right) => simplify(left).floor_mod(simplify(right))
    :apply(:min, left, right) => simplify(left).min(simplify(right))
    :apply(:max, left, right) => simplify(left).max(simplify(right))
  }
}

// And its text, as Python reads it, has that value too.
pub fn print(formula: Formula) -> Text fails EmptyRange | MightBeZero {
  claim every values: Values {
    if succeeds and is_allowed(formula, values) and has_plain_names(values) {
      python.value_of(result, values) == plain_value(formula, values)
    }
  }

  "{simplify(formula)}"
}

// Whatever is built on an expression keeps its conditions, so values that break one get no answer.
pub fn build_on(a: Expr, b: Expr, call: Building) -> Expr fails EmptyRange | MightBeZero {
  claim every values: Values {
    uses_b = call is :apply(_) | :between(..)
    if succeeds and (a.is_broken_by(values) or (uses_b and b.is_broken_by(values))) {
      result.is_broken_by(values)
    }
  }

  match call {
    :index(name, step) => symsize.index(name, a, step)
    :between(name, step) => symsize.unknown_between(name, a, b, step)
    :neg => a.neg()
    :apply(:add) => a.add(b)
    :apply(:sub) => a.sub(b)
    :apply(:mul) => a.mul(b)
    :apply(:floor_div) => a.floor_div(b)
    :apply(:floor_mod) => a.floor_mod(b)
    :apply(:min) => a.min(b)
    :apply(:max) => a.max(b)
  }
}

// The other calls that return an expression, apart from `fix`, are short for these.
pub type Building = index(Text, Positive) | between(Text, Positive) | neg | apply(Operator)

// No call panics, whatever it's given, unless it runs out of stack or of room. That covers the
// libraries that the package calls, which the `must` lines in symsize.stet don't. A call that can
// fail has its own case, so that it hides no other.
pub fn make_call(call: Call, a: Expr, b: Expr, known: Declaration, values: Values) {
  claim never panics except ["deep recursion", "deep values", counts.out_of_room]
  claim terminates

  Declaration { name, low, high, multiple_of } = known
  match call {
    :declare => _ = (symsize.constant(low), symsize.unknown(name, low, high, multiple_of))
    :index => _ = symsize.index(name, a, multiple_of)
    :between => _ = symsize.unknown_between(name, a, b, multiple_of)
    :combine => _ = (a.add(b), a.sub(b), a.mul(b), a.neg(), a == b)
    :combine_int => _ = (a.add_int(low), a.sub_int(low), a.mul_int(low))
    :pick => _ = (a.min(b), a.max(b), a.clamp(a, b))
    :pick_int => _ = (a.min_int(low), a.max_int(low), a.clamp_int(low, high))
    :floor_div => _ = a.floor_div(b)
    :floor_mod => _ = a.floor_mod(b)
    :floor_div_int => _ = a.floor_div_int(low)
    :floor_mod_int => _ = a.floor_mod_int(low)
    :fix => _ = a.fix(b, low)
    :compare(relation) => _ = a.compare(relation, b)
    :inspect => _ = (a.bounds(), a.node())
    :evaluate => _ = a.evaluate(values)
    :print => _ = ("{a}", "{MightBeZero { divisor: a }}", "{EmptyRange { name }}")
    :print_refusal => _ = ("{NotAnUnknown { given: a }}", "{DoesNotFit { name, number: low }}")
  }
}

pub type Call =
  | declare
  | index
  | between
  | combine
  | combine_int
  | pick
  | pick_int
  | floor_div
  | floor_mod
  | floor_div_int
  | floor_mod_int
  | fix
  | compare(Relation)
  | inspect
  | evaluate
  | print
  | print_refusal

spec fn is_allowed(formula: Formula, values: Values) -> Bool {
  match formula {
    :number(_) => true
    :unknown(known) => values.get(known.name) is some(n)
      and known.low <= n <= known.high
      and n.floor_mod(known.multiple_of) == 0
    :index(at) => is_allowed(at.size, values)
      and values.get(at.name) is some(n)
      and 0 <= n < plain_value(at.size, values)
      and n.floor_mod(at.multiple_of) == 0
    :between(known) => is_allowed(known.low, values)
      and is_allowed(known.high, values)
      and values.get(known.name) is some(n)
      and plain_value(known.low, values) <= n <= plain_value(known.high, values)
      and n.floor_mod(known.multiple_of) == 0
    :neg(operand) => is_allowed(operand, values)
    :apply(_, left, right) => is_allowed(left, values) and is_allowed(right, values)
  }
}

spec fn divides_by_zero(formula: Formula, values: Values) -> Bool {
  match formula {
    :number(_) | :unknown(_) => false
    :index(at) => divides_by_zero(at.size, values)
    :between(known) => divides_by_zero(known.low, values) or divides_by_zero(known.high, values)
    :neg(operand) => divides_by_zero(operand, values)
    :apply(operator, left, right) => divides_by_zero(left, values)
      or divides_by_zero(right, values)
      or (operator is :floor_div | :floor_mod and plain_value(right, values) == 0)
  }
}

spec fn plain_value(formula: Formula, values: Values) -> Int {
  match formula {
    :number(n) => n
    :unknown(Declaration { name, .. })
      | :index(Index { name, .. })
      | :between(Between { name, .. }) => values.get(name) else 0
    :neg(operand) => -plain_value(operand, values)
    :apply(operator, left, right) => {
      (a, b) = (plain_value(left, values), plain_value(right, values))
      match operator {
        :add => a + b
        :sub => a - b
        :mul => a * b
        :floor_div => if b == 0 { 0 } else { a.floor_div(b) }
        :floor_mod => if b == 0 { 0 } else { a.floor_mod(b) }
        :min => if a < b { a } else { b }
        :max => if a < b { b } else { a }
      }
    }
  }
}
