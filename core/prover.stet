// Proves facts about a polynomial for every allowed assignment. False means "not proved".
//
// To show that `atom * times + plus` isn't negative, it puts the atom at whichever of its limits
// makes the whole least, and goes on with what's left. A limit may be another expression, so
// `size - index - 1` becomes 0 once the index is at its highest.
import ./atom { Atom, Division, Extreme, Values }
import ./factoring { products }
import ./floors
import ./interval { interval }
import ./limits { Limit, Side, limits, nonempty_limit, rows_of, side_of_operands, tightened }
import ./poly { Nest, Poly, one, zero }
import ./rounding { roundings }
import ./samples { has_negative_sample }
import ./terms { Split }

// The search may branch at every atom, so it gives up after this many steps, plus a few for each
// atom in the goal.
const base_effort = 200
const effort_per_atom = 4

pub spec fn is_never_negative(poly: Poly) -> Bool {
  every values: Values {
    if poly.allows(values) { poly.at(values) >= 0 }
  }
}

// Makes one search, which is quick enough to use while an expression is built. ordering.stet has a
// longer one.
pub fn is_nonnegative(goal: Poly) -> Bool {
  claim if result { is_never_negative(goal) }

  var effort = base_effort + effort_per_atom * terms.size(goal)
  search(goal, edit effort)
}

// allow(deep-input): each call that recurses first spends some of the effort.
fn search(goal: Poly, edit effort: Int) -> Bool {
  decreases (max(effort, 0), 0)
  claim effort <= old effort
  claim if result { is_never_negative(goal) }

  range = interval(goal)
  if range.low.sign() >= 0 { return true }
  if range.high.sign() < 0 or effort <= 0 { return false }
  if has_negative_sample(goal) { return false }
  effort -= 1
  tight = tightened(goal)
  :nested(nest) = tight else return false
  if holds_unrounded(tight, nest.atom, edit effort) { return true }
  if is_curved(nest) and holds_along_curve(tight, nest.atom, edit effort) { return true }
  (rising, falling) = (nest.times, nest.times.neg())
  if search(rising, edit effort) {
    // At the atom's limit, a product would only be its other factor, to prove all over again.
    if nest.plus == zero and nest.atom.summary().range.low.sign() >= 0 { return true }
    return holds_at_a_limit(tight, nest.atom, :lower, rising, edit effort)
  }

  if search(falling, edit effort) {
    return holds_at_a_limit(tight, nest.atom, :upper, falling, edit effort)
  }

  // The slope could have either sign, so the goal has to hold at both ends.
  if nest.atom is :extreme(extreme) and holds_for_each_operand(tight, extreme, edit effort) {
    return true
  }

  holds_at_a_limit(tight, nest.atom, :lower, rising, edit effort)
    and holds_at_a_limit(tight, nest.atom, :upper, falling, edit effort)
}

// To show that `4*((h + 31) // 32)` rows hold an array, this puts `(h + 7) // 8` in their place.
fn holds_unrounded(goal: Poly, atom: Atom, edit effort: Int) -> Bool {
  decreases (max(effort, 0), 2)
  claim effort <= old effort
  claim if result {
    every values: Values {
      if goal.allows(values) and atom.allows(values) { goal.at(values) >= 0 }
    }
  }

  for rounding in roundings(goal, atom) {
    for side in Side.all {
      if holds_from(goal, rounding.atom, rounding.limit(side), edit effort) { return true }
    }
  }

  false
}

// Whether the goal has a higher power of its first atom.
fn is_curved(goal: Nest) -> Bool { goal.times is :nested(inner) and inner.atom == goal.atom }

// What multiplies a power's atom isn't its slope: `n*(n - 4) + 3` rises from `n = 3` on, though
// `n - 4` doesn't start out positive. So this measures from a limit, as in `(n - 3)*(n - 1)`.
fn holds_along_curve(goal: Poly, atom: Atom, edit effort: Int) -> Bool {
  decreases (max(effort, 0), 2)
  claim effort <= old effort
  claim if result {
    every values: Values {
      if goal.allows(values) and atom.allows(values) { goal.at(values) >= 0 }
    }
  }

  for side in Side.all {
    for limit in limits(atom, side) {
      if holds_from(goal, atom, limit, edit effort) { return true }
    }
  }

  false
}

// Shows that the goal holds with the atom at this limit, and grows as the atom moves away from it.
fn holds_from(goal: Poly, atom: Atom, limit: Limit, edit effort: Int) -> Bool {
  decreases (max(effort, 0), 1)
  claim effort <= old effort
  claim if result {
    every values: Values {
      if goal.allows(values) and limit.holds(values) { goal.at(values) >= 0 }
    }
  }

  // Each power of the atom needs the limit's scale, or it wouldn't all divide out.
  var scaled = goal, lower = goal
  for _ in 0..terms.size(goal) {
    invariant every values: Values {
      if goal.allows(values) and limit.holds(values) {
        scaled.allows(values) and (scaled.at(values) >= 0) == (goal.at(values) >= 0)
      }
    }

    lower = terms.cofactor(lower, atom)
    if lower == zero or limit.scale is :nested(_) { break }
    scaled = scaled.mul(limit.scale)
  }

  leader = terms.cofactor(limit.slack, atom).mul(Poly.of_atom(atom))
  Split { quotient, rest } = terms.long_division_led_by(leader, scaled, limit.slack)
  if quotient == zero or quotient == goal { return false }
  search(rest, edit effort) and search(quotient, edit effort)
}

// `slope` is how fast the goal grows as the atom moves away from that side.
fn holds_at_a_limit(goal: Poly, atom: Atom, side: Side, slope: Poly, edit effort: Int) -> Bool {
  decreases (max(effort, 0), 2)
  claim effort <= old effort
  claim if result {
    every values: Values {
      if goal.allows(values)
          and atom.allows(values)
          and slope.allows(values)
          and slope.at(values) >= 0 {
        goal.at(values) >= 0
      }
    }
  }

  if atom is :quotient(division) {
    if side is :upper and holds_in_last_row(goal, division, slope, edit effort) { return true }
    if slope != one and holds_in_strides(goal, slope, edit effort) { return true }
  }

  var choices = limits(atom, side)
  if side is :upper and atom is :unknown(index) and nonempty_limit(index, goal) is some(limit) {
    choices.insert(0, limit)
  }

  if atom is :extreme(_) {
    choices.sort_by(limit => unlikeliness(goal, atom, slope, limit))
  }

  for limit in choices {
    if search(at_limit(goal, slope, limit), edit effort) { return true }
  }

  if atom is not :extreme(_) { return false }
  terms.atoms(goal).first_where(each => needs_both_operands(goal, each)) is some(:extreme(extreme))
    and holds_for_each_operand(goal, extreme, edit effort)
}

// A wrong operand can use up the effort. The right one is likely to share an atom with the goal, as
// a slice's size does, and to cancel some of its terms, as a tile's `n - 32*t` does.
fn unlikeliness(goal: Poly, atom: Atom, slope: Poly, limit: Limit) -> (Bool, Int) {
  taken = slope.mul(limit.slack)
  (
    terms.atoms(limit.slack).all(each => each == atom or terms.cofactor(goal, each) == zero),
    terms.terms(goal.sub(taken)).size - terms.terms(taken).size,
  )
}

// Whether the goal seems to grow with a min, or to shrink with a max. Neither operand is then a
// limit. Which one to use for another atom may depend on it, as in `x + y - min(x, y) - max(x, y)`.
pub fn needs_both_operands(goal: Poly, atom: Atom) -> Bool {
  atom is :extreme(extreme)
    and (terms.likely_sign(terms.cofactor(goal, atom)) > 0) == (side_of_operands(extreme) is :upper)
}

// A min or a max is one of its operands, so it's enough that the goal holds with each in its place.
fn holds_for_each_operand(goal: Poly, extreme: Frozen<Extreme>, edit effort: Int) -> Bool {
  decreases (max(effort, 0), 1)
  claim effort <= old effort
  claim if result {
    every values: Values {
      if goal.allows(values) and Atom.extreme(extreme).allows(values) { goal.at(values) >= 0 }
    }
  }

  search(terms.replaced(goal, :extreme(extreme), extreme.left), edit effort)
    and search(terms.replaced(goal, :extreme(extreme), extreme.right), edit effort)
}

// An index's row is below the number of rows. The quotient's own limit says so too, but only after
// the goal has been multiplied by the width, which hides how a padded array's sizes compare.
fn holds_in_last_row(
  goal: Poly,
  division: Frozen<Division>,
  slope: Poly,
  edit effort: Int,
) -> Bool {
  decreases (max(effort, 0), 1)
  claim effort <= old effort
  claim if result {
    every values: Values {
      if goal.allows(values)
          and Atom.quotient(division).allows(values)
          and slope.allows(values)
          and slope.at(values) >= 0 {
        goal.at(values) >= 0
      }
    }
  }

  rows = rows_of(division) else return false

  // Rows that keep their width are left to that limit, unless the goal counts them.
  keeps_width = terms.is_multiple(slope, terms.primitive(division.divisor))
  if keeps_width and rows is :nested(nest) and not counts(goal, nest.atom) { return false }
  slack = rows.add_int(-1).sub(Poly.of_atom(:quotient(division)))
  search(at_limit(goal, slope, Limit { scale: one, slack }), edit effort)
}

// Whether the goal has this size, perhaps rounded up.
fn counts(goal: Poly, size: Atom) -> Bool {
  terms.atoms(goal).any(
    atom => atom == size
      or (atom is :quotient(division) and terms.cofactor(division.dividend, size) != zero)
  )
}

// A quotient's limits have a little slack, which a stride would multiply. So to show that
// `(i // 8)*w + column < h*w`, this shows that `i // 8 < h` and that `column < w`.
fn holds_in_strides(goal: Poly, stride: Poly, edit effort: Int) -> Bool {
  decreases (max(effort, 0), 1)
  claim effort <= old effort
  claim if result {
    every values: Values {
      if goal.allows(values) and stride.allows(values) and stride.at(values) >= 0 {
        goal.at(values) >= 0
      }
    }
  }

  Split { quotient, rest } = terms.long_division(goal, stride)
  if quotient == zero or quotient == goal { return false }
  if search(rest, edit effort) { return search(quotient, edit effort) }
  search(rest.add(stride), edit effort) and search(quotient.add_int(-1), edit effort)
}

// Removes an atom from the goal, and returns a goal that implies it.
fn at_limit(goal: Poly, slope: Poly, limit: Limit) -> Poly {
  claim every values: Values {
    if goal.allows(values) and slope.allows(values) and limit.holds(values) {
      result.allows(values)
        and if slope.at(values) >= 0 and result.at(values) >= 0 { goal.at(values) >= 0 }
    }
  }

  if terms.exact_quotient(slope, limit.scale) is some(times) {
    return goal.sub(times.mul(limit.slack))
  }

  // The goal is a whole number, so it's enough that `scale * goal` is above `-scale`.
  limit.scale.mul(goal.add(one)).sub(slope.mul(limit.slack)).add_int(-1)
}

pub fn is_positive(goal: Poly) -> Bool {
  claim if result { goal.is_always_positive() }

  is_nonnegative(goal.add_int(-1))
}

pub fn is_zero(goal: Poly) -> Bool {
  claim if result {
    every values: Values {
      if goal.allows(values) { goal.at(values) == 0 }
    }
  }

  is_nonnegative(goal) and is_nonnegative(goal.neg())
}

pub spec fn is_never_zero(poly: Poly) -> Bool {
  every values: Values {
    if poly.allows(values) { poly.at(values) != 0 }
  }
}

pub fn is_nonzero(goal: Poly) -> Bool {
  claim if result { is_never_zero(goal) }

  has_nonzero_factors(goal, terms.size(goal))
}

// The goal can't have more factors than it has atoms, so `most_factors` never cuts this short.
// allow(deep-input): it only recurses on factors, which have a lower degree.
fn has_nonzero_factors(goal: Poly, most_factors: Int) -> Bool {
  decreases most_factors
  claim if result { is_never_zero(goal) }

  // However an odd number's unknowns vary, it steps over 0.
  if terms.progression(goal) is some(found) and found.offset.sign() > 0 { return true }

  if is_positive(goal) or is_positive(goal.neg()) { return true }

  // A product is only 0 if one of its factors is.
  if most_factors < 2 { return false }
  product = products(goal)
      .first_where(each => each.factor is :nested(_) and each.expanded() == goal)
    else return false
  has_nonzero_factors(product.factor, most_factors - 1)
    and has_nonzero_factors(product.times, most_factors - 1)
}
