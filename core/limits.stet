// The inequalities that an atom is known to satisfy, which are all that the prover knows of it.
import ./atom {
  Atom, Declaration, Division, Extreme, Unknown, Values, depth_of, explain_division, other_pick,
}
import ./floors
import ./interval { interval }
import ./number
import ./operands { all_operands }
import ./poly { Poly, one }
import ./terms

pub type Side = lower | upper

// A polynomial that's never negative. It's `scale * atom - bound` for a lower limit, and
// `bound - scale * atom` for an upper one.
pub data Limit { scale: Poly, slack: Poly }

pub spec fn Limit.holds(self, values: Values) -> Bool {
  @scale.allows(values)
    and @scale.at(values) > 0
    and @slack.allows(values)
    and @slack.at(values) >= 0
}

// The limits on one side of an atom, with the likeliest to be of use first.
pub fn limits(atom: Atom, side: Side) -> List<Limit> {
  claim every limit in result {
    every values: Values {
      if atom.allows(values) { limit.holds(values) }
    }
  }

  numeric = numeric_limit(atom, side)
  match atom {
    :unknown(unknown) => if declared_limit(unknown, side) is some(limit) {
      [limit, numeric]
    } else {
      [numeric]
    }
    :quotient(division) if division.has_positive_divisor => [
      quotient_limit(division, side),
      numeric,
    ]
    :quotient(_) => [numeric]
    :extreme(extreme) => if side == side_of_operands(extreme) {
      operand_limits(extreme, numeric)
    } else {
      clamp_limits(extreme, extreme.left, extreme.right)
        + clamp_limits(extreme, extreme.right, extreme.left)
        + [numeric]
    }
    :remainder(division) => {
      identity = remainder_identity(division, side)
      if side is :upper and division.has_positive_divisor and division.divisor is :nested(_) {
        [below_divisor(division), numeric, identity]
      } else {
        [numeric, identity]
      }
    }
  }
}

fn numeric_limit(atom: Atom, side: Side) -> Limit {
  claim every values: Values {
    if atom.allows(values) { result.holds(values) }
  }

  range = atom.summary().range
  bound = if side is :lower { range.low } else { range.high }
  Limit { scale: one, slack: slack(Poly.of_atom(atom), side, :constant(bound)) }
}

// Returns none for a bound that's a number, since the atom's range says as much.
fn declared_limit(unknown: Frozen<Unknown>, side: Side) -> Limit? {
  claim if result is some(limit) {
    every values: Values {
      if Atom.unknown(unknown).allows(values) { limit.holds(values) }
    }
  }

  declared = unknown.declared
  bound = if side is :lower { declared.low } else { declared.high }
  if bound is :constant(_) { none } else { bound_limit(unknown, side, bound) }
}

fn bound_limit(unknown: Frozen<Unknown>, side: Side, bound: Poly) -> Limit {
  claim every values: Values {
    (n, end) = (unknown.declared.step * Atom.unknown(unknown).at(values), bound.at(values))
    if Atom.unknown(unknown).allows(values) and bound.allows(values) {
      if (if side is :lower { end <= n } else { n <= end }) { result.holds(values) }
    }
  }

  value = Poly.of_atom(:unknown(unknown)).mul(Poly.of_int(unknown.declared.step))
  loose = slack(value, side, bound)

  tight = tightened(loose)
  scale = terms.content(terms.cofactor(tight, :unknown(unknown))).max(number.one)
  Limit { scale: :constant(scale), slack: tight }
}

// An index below `max(n, 0)` is below `n`, since it has no value when the 0 wins. A goal that has
// that max is better off with the declared limit, which may cancel it.
pub fn nonempty_limit(unknown: Frozen<Unknown>, goal: Poly) -> Limit? {
  claim if result is some(limit) {
    every values: Values {
      if Atom.unknown(unknown).allows(values) { limit.holds(values) }
    }
  }

  Declaration { low, high, .. } = unknown.declared
  :nested(nest) = high else return none
  :extreme(extreme) = nest.atom else return none
  if terms.cofactor(goal, nest.atom) != poly.zero { return none }
  a = terms.replaced(high, nest.atom, extreme.left)
  b = terms.replaced(high, nest.atom, extreme.right)
  if interval(a.sub(low)).high.sign() < 0 { return bound_limit(unknown, :upper, b) }
  if interval(b.sub(low)).high.sign() < 0 { bound_limit(unknown, :upper, a) } else { none }
}

fn quotient_limit(division: Frozen<Division>, side: Side) -> Limit {
  claim every values: Values {
    if division.has_positive_divisor and Atom.quotient(division).allows(values) {
      result.holds(values)
    }
  }

  of_quotient(Poly.of_atom(:quotient(division)), division.dividend, division.divisor, side)
}

// Says that `a - b * quotient` is from 0 to `b - 1`.
pub fn of_quotient(quotient: Poly, a: Poly, b: Poly, side: Side) -> Limit {
  claim every values: Values {
    if a.allows(values)
        and b.allows(values)
        and b.at(values) > 0
        and quotient.gives(values, a.at(values).floor_div(b.at(values))) {
      result.holds(values)
    }
  }

  left = a.sub(b.mul(quotient))
  Limit { scale: b, slack: if side is :lower { b.add_int(-1).sub(left) } else { left } }
}

// How many rows an index has, if it's declared to be below `rows * divisor`.
pub fn rows_of(division: Frozen<Division>) -> Poly? {
  claim every values: Values {
    if Atom.quotient(division).allows(values) and result is some(rows) {
      rows.allows(values) and Atom.quotient(division).at(values) < rows.at(values)
    }
  }

  index = try terms.lone_unknown(division.dividend)
  if index.declared.step != 1 { return none }
  if index.declared.high is :constant(_) or not division.has_positive_divisor { return none }
  try terms.exact_quotient(index.declared.high.add(one), division.divisor)
}

fn below_divisor(division: Frozen<Division>) -> Limit {
  claim every values: Values {
    if division.has_positive_divisor and Atom.remainder(division).allows(values) {
      result.holds(values)
    }
  }

  remainder = Poly.of_atom(:remainder(division))
  Limit { scale: one, slack: slack(remainder, :upper, division.divisor.add_int(-1)) }
}

// A remainder equals what its quotient leaves over, which limits it on both sides.
fn remainder_identity(division: Frozen<Division>, side: Side) -> Limit {
  claim every values: Values {
    if Atom.remainder(division).allows(values) { result.holds(values) }
  }

  Limit {
    scale: one,
    slack: slack(Poly.of_atom(:remainder(division)), side, dividend_less_multiple(division)),
  }
}

fn dividend_less_multiple(division: Frozen<Division>) -> Poly {
  claim every values: Values {
    if Atom.quotient(division).allows(values) {
      result.gives(values, Atom.remainder(division).at(values))
    }
  }

  division.dividend.sub(division.divisor.mul(Poly.of_atom(:quotient(division))))
}

// A min is at most each of its operands, and a max is at least each.
pub fn side_of_operands(extreme: Extreme) -> Side {
  if extreme.pick is :min { :upper } else { :lower }
}

fn operand_limits(extreme: Frozen<Extreme>, numeric: Limit) -> List<Limit> {
  claim every limit in result {
    every values: Values {
      if Atom.extreme(extreme).allows(values) and numeric.holds(values) { limit.holds(values) }
    }
  }

  whole = Poly.of_atom(:extreme(extreme))
  var found = List<Limit>()
  for operand in all_operands(whole, extreme.pick, depth_of(whole)) {
    found.push(Limit { scale: one, slack: slack(whole, side_of_operands(extreme), operand) })
  }

  found.push_unique(numeric)
  found
}

// `max(min(x, w - 1), 0)` is at most `w - 1`, since 0 is too. That could be found by trying each
// operand in turn, but the work would double with each clamp in a sum.
fn clamp_limits(extreme: Frozen<Extreme>, inner: Poly, other: Poly) -> List<Limit> {
  proved require (inner, other) == (extreme.left, extreme.right)
    or (other, inner) == (extreme.left, extreme.right)
  claim every limit in result {
    every values: Values {
      if Atom.extreme(extreme).allows(values) { limit.holds(values) }
    }
  }

  side: Side = if extreme.pick is :min { :lower } else { :upper }
  var found = List<Limit>()
  for end in all_operands(inner, other_pick(extreme.pick), depth_of(inner)) {
    if end is :constant(_) or interval(slack(other, side, end)).low.sign() < 0 { continue }
    found.push(Limit { scale: one, slack: slack(Poly.of_atom(:extreme(extreme)), side, end) })
  }

  found
}

// How far the value is inside a bound on that side.
pub fn slack(value: Poly, side: Side, bound: Poly) -> Poly {
  match side {
    :lower => value.sub(bound)
    :upper => bound.sub(value)
  }
}

// Rounds an inequality to whole numbers, so that 8*x - 1 >= 0 becomes x - 1 >= 0.
pub fn tightened(poly: Poly) -> Poly {
  claim every values: Values {
    if poly.allows(values) {
      result.allows(values) and (result.at(values) >= 0) == (poly.at(values) >= 0)
    }
  }

  found = terms.progression(poly) else return poly

  found.steps
}
