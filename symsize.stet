// Integer expressions over bounded unknowns, with floor division and remainders that simplify using
// known ranges and divisibility.
//
// All arithmetic is exact, so nothing overflows, however large a product gets.

pub module

must terminate
must only panic explicitly

import big
import ./core/atom { Declaration }
import ./core/bounds { bounds }
import ./core/conditions { Condition, all_hold, none_is_broken, strictest }
import ./core/evaluation
import ./core/extremes { extreme }
import ./core/finishing { Divided, finish_sum, unfinished_sum }
import ./core/fixing { Fix }
import ./core/floors
import ./core/joining { difference_as_remainder, rejoin }
import ./core/ordering { is_nonnegative_by_long_search, is_nonzero_by_long_search }
import ./core/outline { outline }
import ./core/poly { Poly, nested, zero }
import ./core/printing
import ./core/python
import ./core/reading_back { has_plain_names, reads_back }
import ./core/syntax { Syntax }
import ./core/unknowns

// An integer expression, which is already simplified. It never changes, and is cheap to copy.
// `==` says whether two were simplified to the same form, and have the same conditions from `fix`.
pub type Expr { poly: Poly, conditions: List<Condition> }

pub Expr is Equal

// An expression prints in Python's notation, as in `4*(i // width) + j % 4`.
pub Expr is Shown {
  fn text(self) -> Text {
    claim every values: Values {
      if @allows(values) and has_plain_names(values) {
        python.value_of(result, values) == @at(values)
      }
    }

    tree = Syntax.of(@poly)
    prove every values: Values {
      if @allows(values) and has_plain_names(values) {
        python.value_of(printing.spelled(tree, :sum), values) == @at(values)
      }
    } by {
      reads_back(tree, values)
    }

    printing.written(tree)
  }
}

// An assignment of numbers to the unknowns' names.
pub type Values = Map<Text, Int>

pub type Positive = Int where it >= 1

// Why `evaluate` refused an assignment: `:missing(name)` or `:not_allowed(name)`.
pub type BadValue = evaluation.BadValue

// The ends of an expression's range. Both are included.
pub data Bounds { low: big.Integer, high: big.Integer }

pub type Relation = less | at_most | equal | not_equal | at_least | greater

// `:unknown` means that neither of the others was proved.
pub type Answer = always | never | unknown

// `:add`, `:sub`, `:mul`, `:floor_div`, `:floor_mod`, `:min` or `:max`.
pub type Operator = outline.Operator

// An expression's last operation. The operands are expressions, so each has its own bounds.
pub type Node = constant(big.Integer) | unknown(Text) | neg(Expr) | binary(Operator, Expr, Expr)

// No number fits the declaration of this unknown.
pub data EmptyRange { name: Text }

pub EmptyRange is Shown {
  fn text(self) -> Text { "no number fits the declaration of {@name}" }
}

// A division was refused, since its divisor wasn't proved to be nonzero.
pub data MightBeZero { divisor: Expr }

pub MightBeZero is Shown {
  fn text(self) -> Text { "the divisor {@divisor} might be zero" }
}

// What was passed to `fix` as the unknown is some other expression.
pub data NotAnUnknown { given: Expr }

pub NotAnUnknown is Shown {
  fn text(self) -> Text { "only an unknown can be fixed, and {@given} isn't one" }
}

// A number is outside its unknown's bounds, or lacks its known divisor. It was passed to this call
// of `fix`, or to an earlier one whose condition this one breaks.
pub data DoesNotFit { name: Text, number: Int }

pub DoesNotFit is Shown {
  fn text(self) -> Text { "{@number} doesn't fit the declaration of {@name}" }
}

// Whether every unknown that the expression depends on has a value that fits its declaration,
// and every number that an unknown was fixed to does too.
pub spec fn Expr.allows(self, values: Values) -> Bool {
  @poly.allows(values) and all_hold(@conditions, values)
}

// Whether these values put a number that an unknown was fixed to outside that unknown's bounds.
pub spec fn Expr.is_broken_by(self, values: Values) -> Bool {
  not none_is_broken(@conditions, values)
}

// Whether these values put the number outside the bounds of an unknown of that name, which is left
// in the expression, in another unknown's bounds or in a condition.
pub spec fn Expr.rules_out(self, name: Text, number: Int, values: Values) -> Bool {
  fix = Fix { name, number }
  fix.is_outside(@poly, values)
    or any condition in @conditions { fix.is_outside(condition.bound, values) }
}

// The expression's value.
pub spec fn Expr.at(self, values: Values) -> Int { @poly.at(values) }

// Whether the expression allows these values, and is `n` for them.
pub spec fn Expr.gives(self, values: Values, n: Int) -> Bool {
  @allows(values) and @at(values) == n
}

// Whether the expression allows these values just if `fits`, and then has that name's value.
pub spec fn Expr.stands_for(self, name: Str, fits: Bool, values: Values) -> Bool {
  @allows(values) == fits and if fits { values.get(name) == @at(values) }
}

// The unknown's name, if the expression is just one unknown.
pub spec fn Expr.name(self) -> Text? { (try unknowns.declaration_of(@poly)).name }

// Whether the two assignments agree on every name but this unknown's.
pub spec fn Expr.is_all_that_differs(self, a: Values, b: Values) -> Bool {
  every other: Text { @name() == other or b.get(other) == a.get(other) }
}

// Whether the operation gives `n`, from operands that allow these values.
pub spec fn Node.gives(self, values: Values, n: Int) -> Bool {
  match self {
    :constant(number) => number.value() == n
    :unknown(name) => values.get(name) == n
    :neg(operand) => operand.gives(values, -n)
    :binary(operator, left, right) => left.allows(values)
      and right.allows(values)
      and operator.gives(left.at(values), right.at(values), n)
  }
}

pub spec fn Relation.holds(self, a: Int, b: Int) -> Bool {
  match self {
    :less => a < b
    :at_most => a <= b
    :equal => a == b
    :not_equal => a != b
    :at_least => a >= b
    :greater => a > b
  }
}

fn unconditional(take poly: Poly) -> Expr { Expr { poly, conditions: [] } }

// What's built from two expressions keeps the conditions of both, even if one of them cancels.
fn built_from(a: Expr, b: Expr, take poly: Poly) -> Expr {
  if a.conditions.is_empty() and b.conditions.is_empty() { return unconditional(poly) }
  Expr { poly, conditions: strictest(copy a.conditions + b.conditions) }
}

pub fn constant(n: Int) -> Expr {
  claim every values: Values { result.gives(values, n) }

  unconditional(Poly.of_int(n))
}

// Declares an unknown from `low` to `high`, including both.
pub fn unknown(name: Str, low: Int, high: Int, multiple_of: Positive = 1) -> Expr fails EmptyRange {
  claim every values: Values {
    fits = values.get(name) is some(n) and low <= n <= high and n.floor_mod(multiple_of) == 0
    if succeeds { result.stands_for(name, fits, values) } else { not fits }
  }

  unknown_between(name, constant(low), constant(high), multiple_of)
}

// Declares an unknown that's at least 0 and is below `size`.
pub fn index(name: Str, size: Expr, multiple_of: Positive = 1) -> Expr fails EmptyRange {
  claim every values: Values {
    fits =
      values.get(name) is some(n) and 0 <= n < size.at(values) and n.floor_mod(multiple_of) == 0
    if size.allows(values) {
      if succeeds { result.stands_for(name, fits, values) } else { not fits }
    }
  }

  unknown_between(name, constant(0), size.sub_int(1), multiple_of)
}

// Declares an unknown whose bounds are expressions. Both are included. An assignment that leaves it
// no value isn't an allowed one, and the call fails if that's found to be true of them all.
pub fn unknown_between(name: Str, low: Expr, high: Expr, multiple_of: Positive = 1) -> Expr
    fails EmptyRange {
  claim every values: Values {
    fits = values.get(name) is some(n)
      and low.allows(values)
      and high.allows(values)
      and low.at(values) <= n <= high.at(values)
      and n.floor_mod(multiple_of) == 0
    if succeeds { result.stands_for(name, fits, values) } else { not fits }
  }

  declared = Declaration { name, step: multiple_of, low: low.poly, high: high.poly }
  steps = unknowns.declare(declared) else fail EmptyRange { name }
  built_from(low, high, nested(steps, Poly.of_int(multiple_of), zero))
}

pub fn Expr.add(self, other: Expr) -> Expr {
  claim every values: Values {
    if @allows(values) and other.allows(values) {
      result.gives(values, @at(values) + other.at(values))
    }
  }

  built_from(self, other, finish_sum(unfinished_sum(@poly, other.poly)))
}

pub fn Expr.sub(self, other: Expr) -> Expr {
  claim every values: Values {
    if @allows(values) and other.allows(values) {
      result.gives(values, @at(values) - other.at(values))
    }
  }

  if difference_as_remainder(@poly, other.poly) is some(poly) {
    return built_from(self, other, poly)
  }

  @add(other.neg())
}

pub fn Expr.mul(self, other: Expr) -> Expr {
  claim every values: Values {
    if @allows(values) and other.allows(values) {
      result.gives(values, @at(values) * other.at(values))
    }
  }

  built_from(self, other, rejoin(@poly.mul(other.poly)))
}

pub fn Expr.neg(self) -> Expr {
  claim every values: Values {
    if @allows(values) { result.gives(values, -@at(values)) }
  }

  Expr { ..self, poly: @poly.neg() }
}

// Divides, and rounds toward negative infinity, as Python's `//` does.
pub fn Expr.floor_div(self, divisor: Expr) -> Expr fails MightBeZero {
  claim every values: Values {
    if succeeds and @allows(values) and divisor.allows(values) {
      divisor.at(values) != 0 and result.gives(values, @at(values).floor_div(divisor.at(values)))
    }
  }

  divided = Divided.of(@poly, divisor.poly) else fail MightBeZero { divisor }
  built_from(self, divisor, divided.quotient())
}

// The remainder of `floor_div`, which is 0 or has the divisor's sign, as with Python's `%`.
pub fn Expr.floor_mod(self, divisor: Expr) -> Expr fails MightBeZero {
  claim every values: Values {
    if succeeds and @allows(values) and divisor.allows(values) {
      divisor.at(values) != 0 and result.gives(values, @at(values).floor_mod(divisor.at(values)))
    }
  }

  divided = Divided.of(@poly, divisor.poly) else fail MightBeZero { divisor }
  built_from(self, divisor, divided.remainder())
}

// The smaller of the two.
pub fn Expr.min(self, other: Expr) -> Expr {
  claim every values: Values {
    if @allows(values) and other.allows(values) {
      result.gives(values, min(@at(values), other.at(values)))
    }
  }

  built_from(self, other, extreme(:min, @poly, other.poly))
}

// The larger of the two.
pub fn Expr.max(self, other: Expr) -> Expr {
  claim every values: Values {
    if @allows(values) and other.allows(values) {
      result.gives(values, max(@at(values), other.at(values)))
    }
  }

  built_from(self, other, extreme(:max, @poly, other.poly))
}

// Keeps the expression from `low` to `high`, including both. If those cross, `high` wins.
pub fn Expr.clamp(self, low: Expr, high: Expr) -> Expr {
  claim every values: Values {
    if @allows(values) and low.allows(values) and high.allows(values) {
      result.gives(values, min(max(@at(values), low.at(values)), high.at(values)))
    }
  }

  @max(low).min(high)
}

// These are short for the same calls with `constant(n)`.
pub fn Expr.add_int(self, n: Int) -> Expr {
  claim every values: Values {
    if @allows(values) { result.gives(values, @at(values) + n) }
  }

  @add(constant(n))
}

pub fn Expr.sub_int(self, n: Int) -> Expr {
  claim every values: Values {
    if @allows(values) { result.gives(values, @at(values) - n) }
  }

  @sub(constant(n))
}

pub fn Expr.mul_int(self, n: Int) -> Expr {
  claim every values: Values {
    if @allows(values) { result.gives(values, @at(values) * n) }
  }

  @mul(constant(n))
}

pub fn Expr.floor_div_int(self, n: Int) -> Expr fails MightBeZero {
  claim every values: Values {
    if succeeds and @allows(values) { n != 0 and result.gives(values, @at(values).floor_div(n)) }
  }

  @floor_div(constant(n))
}

pub fn Expr.floor_mod_int(self, n: Int) -> Expr fails MightBeZero {
  claim every values: Values {
    if succeeds and @allows(values) { n != 0 and result.gives(values, @at(values).floor_mod(n)) }
  }

  @floor_mod(constant(n))
}

pub fn Expr.min_int(self, n: Int) -> Expr {
  claim every values: Values {
    if @allows(values) { result.gives(values, min(@at(values), n)) }
  }

  @min(constant(n))
}

pub fn Expr.max_int(self, n: Int) -> Expr {
  claim every values: Values {
    if @allows(values) { result.gives(values, max(@at(values), n)) }
  }

  @max(constant(n))
}

pub fn Expr.clamp_int(self, low: Int, high: Int) -> Expr {
  claim every values: Values {
    if @allows(values) { result.gives(values, min(max(@at(values), low), high)) }
  }

  @clamp(constant(low), constant(high))
}

// Puts a number in an unknown's place, and simplifies again. An unknown whose bounds use that one
// stays, with the number in its bounds. So `col.fix(width, 64)` is an index below 64.
//
// Unless the number is known always to fit the unknown's bounds, the result keeps the condition
// that it does. Later calls of `fix` and `evaluate` check that, but its text and its nodes don't.
pub fn Expr.fix(self, target: Expr, number: Int) -> Expr
    fails NotAnUnknown | DoesNotFit | EmptyRange | MightBeZero {
  // The result has the value that the expression has with that number, whatever `after` says of the
  // unknown, and even if it says nothing.
  claim every before: Values {
    every after: Values {
      if succeeds
          and @allows(before)
          and target.gives(before, number)
          and target.is_all_that_differs(before, after) {
        result.gives(after, @at(before))
      }
    }
  }

  // Values that leave no room for this number, or for an earlier one, break the result.
  claim every before: Values {
    every after: Values {
      if succeeds
          and target.name() is some(name)
          and before.get(name) == number
          and target.is_all_that_differs(before, after)
          and (@rules_out(name, number, before) or @is_broken_by(before)) {
        result.is_broken_by(after)
      }
    }
  }

  // A number is only refused if no allowed assignment has it.
  claim if fails DoesNotFit { .. } or fails EmptyRange { .. } {
    every values: Values { not (@allows(values) and target.gives(values, number)) }
  }

  claim (fails NotAnUnknown { .. }) == (target.name() is none)

  declared = unknowns.declaration_of(target.poly) else fail NotAnUnknown { given: target }
  fix = Fix { name: declared.name, number }

  // The number has to fit even if the unknown has cancelled, since simplifying relied on its
  // bounds.
  _ = target.with_fix(fix)
  @with_fix(fix)
}

fn Expr.with_fix(self, fix: Fix) -> Expr fails DoesNotFit | EmptyRange | MightBeZero {
  claim if succeeds { fix.turns(@poly, result.poly) }
  claim every before: Values {
    every after: Values {
      if succeeds and fix.relates(before, after) {
        (if @allows(before) { result.allows(after) })
          and if @rules_out(fix.name, fix.number, before) or @is_broken_by(before) {
            result.is_broken_by(after)
          }
      }
    }
  }

  claim if fails DoesNotFit { .. } or fails EmptyRange { .. } {
    every values: Values { not (@allows(values) and values.get(fix.name) == fix.number) }
  }

  (poly, conditions) = fix.apply(@poly, @conditions) catch refusal {
    match refusal {
      :does_not_fit(name, number) => fail DoesNotFit { name, number }
      :empties(name) => fail EmptyRange { name }
      :might_be_zero(divisor) => fail MightBeZero { divisor: unconditional(divisor) }
    }
  }

  Expr { poly, conditions }
}

// Returns bounds that hold for every allowed assignment. They may be wider than the true ones.
pub fn Expr.bounds(self) -> Bounds {
  claim every values: Values {
    if @allows(values) { result.low.value() <= @at(values) <= result.high.value() }
  }

  range = bounds(@poly)
  Bounds { low: range.low.to_big(), high: range.high.to_big() }
}

// Says whether a relation holds for all allowed assignments or for none, as in
// `index.compare(:less, size) == :always`.
pub fn Expr.compare(self, relation: Relation, other: Expr) -> Answer {
  claim every values: Values {
    if @allows(values) and other.allows(values) {
      match result {
        :always => relation.holds(@at(values), other.at(values))
        :never => not relation.holds(@at(values), other.at(values))
        :unknown => true
      }
    }
  }

  difference = @add(other.neg()).poly
  if is_proved(difference, relation) { return :always }
  if is_proved(difference, opposite(relation)) { :never } else { :unknown }
}

fn is_proved(difference: Poly, relation: Relation) -> Bool {
  claim if result {
    every values: Values {
      if difference.allows(values) { relation.holds(difference.at(values), 0) }
    }
  }

  match relation {
    :less => is_nonnegative_by_long_search(difference.neg().add_int(-1))
    :at_most => is_nonnegative_by_long_search(difference.neg())
    :equal =>
      is_nonnegative_by_long_search(difference) and is_nonnegative_by_long_search(difference.neg())
    :not_equal => is_nonzero_by_long_search(difference)
    :at_least => is_nonnegative_by_long_search(difference)
    :greater => is_nonnegative_by_long_search(difference.add_int(-1))
  }
}

table opposite(relation: Relation) -> Relation {
  :less      => :at_least
  :at_most   => :greater
  :equal     => :not_equal
  :not_equal => :equal
  :at_least  => :less
  :greater   => :at_most
}

// Takes the expression apart, for a code generator to walk. Its text is written from these nodes.
pub fn Expr.node(self) -> Node {
  claim every values: Values {
    if @allows(values) { result.gives(values, @at(values)) }
  }

  match outline(@poly) {
    :constant(n) => :constant(n.to_big())
    :unknown(name) => :unknown(name)
    :neg(operand) => :neg(unconditional(operand))
    :binary(operator, left, right) => :binary(operator, unconditional(left), unconditional(right))
  }
}

// Returns the expression's value. It needs a value for each unknown that's left in the expression,
// and for those in their bounds, and fails if one doesn't fit its declaration. If `fix` left a
// condition, it needs the unknowns in that too, and names the fixed unknown if it's broken.
pub fn Expr.evaluate(self, values: Values) -> big.Integer fails BadValue {
  claim succeeds == @allows(values)
  claim if @is_broken_by(values) { fails }
  claim if succeeds { result.value() == @at(values) }

  evaluation.evaluate(@poly, @conditions, values).to_big()
}
