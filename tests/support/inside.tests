// Checks that an offset is inside its array, and that no step of it leaves the array. A step may be
// from 0 to the array's size. A test chooses which steps to look at, and what evidence it accepts.
import symsize { Expr, Values, constant }
import ./arrays { steps_of }
import ./formulas { Formula, parse, plain_value }

// Whether the offset itself is known to be from 0 to the last place in the array.
pub fn is_inside(at: Expr, size: Expr) -> Bool {
  at.compare(:at_least, constant(0)) == :always and at.compare(:less, size) == :always
}

// The indexes that these tests' offsets are made from have names that start with `i`. Nothing in
// their sizes does.
fn is_index(name: Str) -> Bool { name.starts_with("i") }

// The steps that use an index. A size that's an expression has steps of its own, such as `H + 7` or
// `-H`, which may be outside the array. Where no size has such a step, check all of `steps_of`.
pub fn index_steps_of(offset: Expr) -> List<Expr> { steps_of(offset).filter(uses_index) }

fn uses_index(expr: Expr) -> Bool {
  match expr.node() {
    :constant(_) => false
    :unknown(name) => is_index(name)
    :neg(operand) => uses_index(operand)
    :binary(_, left, right) => uses_index(left) or uses_index(right)
  }
}

pub type Evidence =
  // `compare` says so.
  | compare
  // The step's `bounds()` say so, as a caller who checks for overflow needs. The size is a number.
  | bounds
  // The step's value is inside for each of these assignments.
  | values(List<Values>)
  // `compare` says so, but the step is a tangle that it may fail to place below the size. These
  // assignments are tried then, apart from those that the index's known divisor rules out.
  | compare_or_values(List<Values>)

// Describes the first of the steps that isn't shown to be inside an array of this size.
pub fn step_outside(steps: [Expr], size: Expr, evidence: Evidence = :compare) -> Text? {
  for step in steps {
    if not is_shown_inside(step, size, evidence) { return "{step} may be outside 0 to {size}" }
  }

  none
}

fn is_shown_inside(step: Expr, size: Expr, evidence: Evidence) -> Bool {
  match evidence {
    :compare => is_never_negative(step) and is_at_most(step, size)
    :bounds => {
      bounds = step.bounds()
      [bounds.low, bounds.high].all(end => fits(end.to_int(), size, Map()))
    }
    :values(all) => all.all(values => fits(step.evaluate(values).to_int(), size, values))
    :compare_or_values(all) => is_never_negative(step)
      and (is_at_most(step, size) or all.all(values => {
        value = step.evaluate(values) catch :not_allowed("i") { return true }
        fits(value.to_int(), size, values)
      }))
  }
}

fn is_never_negative(step: Expr) -> Bool { step.compare(:at_least, constant(0)) == :always }

pub fn is_at_most(a: Expr, b: Expr) -> Bool { a.compare(:at_most, b) == :always }

fn fits(step: Int?, size: Expr, values: Values) -> Bool {
  step is some(n) and 0 <= n <= (size.evaluate(values).to_int() else never)
}

// The same for the steps of the offset's text that use an index. Text has steps of its own, since a
// node `a + (b - c)` is written as `a + b - c`. They aren't expressions, so they only have values.
pub fn text_step_outside(offset: Expr, size: Expr, assignments: [Values]) -> Text? {
  text = parse("{offset}")
  for values in assignments {
    cells = size.evaluate(values).to_int() else never
    if text_steps(text, values).first_where(n => n < 0 or n > cells) is some(step) {
      return "the text {offset} has the step {step} in an array of {cells}, for {values}"
    }
  }

  none
}

fn text_steps(text: Formula, values: Values) -> List<Int> {
  match text {
    :name(name) if is_index(name) => [values[name]]
    :name(_) | :number(_) => []
    :apply(_, left, right) => {
      inner = text_steps(left, values) + text_steps(right, values)
      if inner.is_empty() { [] } else { inner + [plain_value(text, values) else never] }
    }
  }
}
