// Puts a number in an unknown's place. Whatever used the unknown is built again, from the inside
// out, by the rules that built it the first time. Everything else is kept as it is.
import ./atom { Atom, Declaration, Division, Extreme, Unknown, Values }
import ./conditions { Condition, all_hold, none_is_broken, strictest }
import ./division { Parts, atoms_of }
import ./extremes { extreme }
import ./finishing { Divided, finish_sum, unfinished_sum }
import ./limits { slack }
import ./ordering
import ./poly { Poly }
import ./terms
import ./unknowns

// Why a number can't go in an unknown's place. `:does_not_fit` holds its name and number, or
// those of an earlier fix. `:empties` holds the name of another unknown.
pub type Refusal = does_not_fit(Text, Int) | empties(Text) | might_be_zero(Poly)

// An unknown is given its value by name, so this covers every declaration of the name.
pub data Fix { name: Text, number: Int }

// Whether `before` gives the name its number, and `after` is the same for every other name. It may
// give this one any value, or none.
pub spec fn Fix.relates(self, before: Values, after: Values) -> Bool {
  before.get(@name) == @number
    and every other: Text { other == @name or after.get(other) == before.get(other) }
}

// Whether `new` has the value that `poly` has with the number, and doesn't need the name's value.
pub spec fn Fix.turns(self, poly: Poly, new: Poly) -> Bool {
  every before: Values {
    every after: Values {
      if @relates(before, after) and poly.allows(before) { new.gives(after, poly.at(before)) }
    }
  }
}

spec fn Fix.turns_atom(self, atom: Atom, new: Poly) -> Bool {
  every before: Values {
    every after: Values {
      if @relates(before, after) and atom.allows(before) { new.gives(after, atom.at(before)) }
    }
  }
}

// Whether no assignment that gives the name its number is an allowed one.
pub spec fn Fix.excludes(self, poly: Poly) -> Bool {
  every values: Values {
    if values.get(@name) == @number { not poly.allows(values) }
  }
}

spec fn Fix.excludes_atom(self, atom: Atom) -> Bool {
  every values: Values {
    if values.get(@name) == @number { not atom.allows(values) }
  }
}

// Whether the number is outside the bounds of a declaration of the name, anywhere in the
// polynomial.
pub spec fn Fix.is_outside(self, poly: Poly, values: Values) -> Bool {
  poly is :nested(nest)
    and (@is_outside_atom(nest.atom, values)
      or @is_outside(nest.times, values)
      or @is_outside(nest.plus, values))
}

spec fn Fix.is_outside_atom(self, atom: Atom, values: Values) -> Bool {
  match atom {
    :unknown(unknown) => {
      Declaration { name, low, high, .. } = unknown.declared
      is_below = low.allows(values) and @number < low.at(values)
      is_above = high.allows(values) and @number > high.at(values)
      (name == @name and (is_below or is_above))
        or @is_outside(low, values)
        or @is_outside(high, values)
    }
    :quotient(division) | :remainder(division) =>
      @is_outside(division.dividend, values) or @is_outside(division.divisor, values)
    :extreme(chosen) => @is_outside(chosen.left, values) or @is_outside(chosen.right, values)
  }
}

// Whether no condition is broken, or uses a declaration of the name that the number is outside.
pub spec fn Fix.suits(self, conditions: [Condition], values: Values) -> Bool {
  every condition in conditions {
    not condition.is_broken(values) and not @is_outside(condition.bound, values)
  }
}

// What each atom has become, by fingerprint, and the conditions that are left. A division's two
// parts share its dividend, so without `atoms` each level of nesting could double the work.
type Done { atoms: Map<u64, (Atom, Poly)>, conditions: List<Condition> }

spec fn Fix.is_right(self, done: Done) -> Bool {
  every _, entry in done.atoms {
    @turns_atom(entry.0, entry.1) and @adds_atom(entry.0, done, done)
  }
}

// Whether the conditions that were added ask of the number just what its declarations in the
// polynomial did, and none of the earlier ones was lost.
spec fn Fix.adds(self, poly: Poly, earlier: Done, done: Done) -> Bool {
  every before: Values {
    every after: Values {
      if @relates(before, after) {
        done.extends(earlier, after, poly.allows(before), @is_outside(poly, before))
      }
    }
  }
}

spec fn Fix.adds_atom(self, atom: Atom, earlier: Done, done: Done) -> Bool {
  every before: Values {
    every after: Values {
      if @relates(before, after) {
        done.extends(earlier, after, atom.allows(before), @is_outside_atom(atom, before))
      }
    }
  }
}

// Whether it has the earlier conditions, and new ones that hold or are broken as these say.
spec fn Done.extends(self, earlier: Done, values: Values, hold: Bool, are_broken: Bool) -> Bool {
  (if hold and all_hold(earlier.conditions, values) { all_hold(@conditions, values) })
    and if none_is_broken(@conditions, values) {
      none_is_broken(earlier.conditions, values) and not are_broken
    }
}

// Fixes the unknown in a polynomial and in its conditions. Returns what those become, with any
// conditions that this number needs.
pub fn Fix.apply(self, poly: Poly, conditions: [Condition]) -> (Poly, List<Condition>)
    fails Refusal {
  claim if succeeds { @turns(poly, result.0) }
  claim every before: Values {
    every after: Values {
      if succeeds
          and @relates(before, after)
          and poly.allows(before)
          and all_hold(conditions, before) {
        all_hold(result.1, after)
      }
    }
  }

  claim every before: Values {
    every after: Values {
      if succeeds and @relates(before, after) and none_is_broken(result.1, after) {
        not @is_outside(poly, before) and @suits(conditions, before)
      }
    }
  }

  claim if fails :does_not_fit(..) | :empties(_) {
    every values: Values {
      not (values.get(@name) == @number and poly.allows(values) and all_hold(conditions, values))
    }
  }

  var done = Done { atoms: Map(), conditions: [] }
  new = @in_poly(poly, edit done)
  for at, condition in conditions {
    invariant every before: Values {
      every after: Values {
        if @relates(before, after) and poly.allows(before) and all_hold(conditions, before) {
          all_hold(done.conditions, after)
        }
      }
    }

    invariant every before: Values {
      every after: Values {
        if @relates(before, after) and none_is_broken(done.conditions, after) {
          not @is_outside(poly, before) and @suits(conditions[..at], before)
        }
      }
    }

    bound = @in_poly(condition.bound, edit done)
    done.keep(Condition { ..condition, bound })
  }

  (new, strictest(done.conditions))
}

fn Fix.in_poly(self, poly: Poly, edit done: Done) -> Poly fails Refusal {
  proved require @is_right(done)
  claim if succeeds { @turns(poly, result) and @is_right(done) }
  claim if succeeds { @adds(poly, old done, done) }
  claim if fails :does_not_fit(..) | :empties(_) { @excludes(poly) }

  sum = @in_terms(poly, edit done)
  if sum == poly { poly } else { finish_sum(sum) }
}

// Nothing is finished until the whole sum is there, since a part of it may not look like an offset.
fn Fix.in_terms(self, poly: Poly, edit done: Done) -> Poly fails Refusal {
  proved require @is_right(done)
  claim if succeeds { @turns(poly, result) and @is_right(done) }
  claim if succeeds { @adds(poly, old done, done) }
  claim if fails :does_not_fit(..) | :empties(_) { @excludes(poly) }

  :nested(nest) = poly else return poly
  (factor, times) = (@in_atom(nest.atom, edit done), @in_terms(nest.times, edit done))
  plus = @in_terms(nest.plus, edit done)
  if factor == Poly.of_atom(nest.atom) and times == nest.times and plus == nest.plus { return poly }
  unfinished_sum(factor.mul(times), plus)
}

fn Fix.in_atom(self, atom: Atom, edit done: Done) -> Poly fails Refusal {
  proved require @is_right(done)
  claim if succeeds { @turns_atom(atom, result) and @is_right(done) }
  claim if succeeds { @adds_atom(atom, old done, done) }
  claim if fails :does_not_fit(..) | :empties(_) { @excludes_atom(atom) }

  if done.atoms.get(atom.summary().fingerprint) is some((same, poly)) and same == atom {
    return poly
  }

  poly = match atom {
    :unknown(unknown) => @in_unknown(unknown, edit done)
    :quotient(division) => @in_division(division, edit done).quotient
    :remainder(division) => @in_division(division, edit done).remainder
    :extreme(chosen) => @in_extreme(chosen, edit done)
  }

  remember(edit done, atom, poly)
  poly
}

fn remember(edit done: Done, atom: Atom, poly: Poly) {
  done.atoms[atom.summary().fingerprint] = (atom, poly)
}

fn Fix.in_unknown(self, unknown: Frozen<Unknown>, edit done: Done) -> Poly fails Refusal {
  proved require @is_right(done)
  claim if succeeds { @turns_atom(:unknown(unknown), result) and @is_right(done) }
  claim if succeeds { @adds_atom(:unknown(unknown), old done, done) }
  claim if fails :does_not_fit(..) | :empties(_) { @excludes_atom(:unknown(unknown)) }

  Declaration { name, step, low, high } = unknown.declared
  declared = Declaration {
    name,
    step,
    low: @in_poly(low, edit done),
    high: @in_poly(high, edit done),
  }

  if name == @name {
    if @number.floor_mod(step) != 0 { fail :does_not_fit(name, @number) }
    done.keep(Condition { name, number: @number, side: :lower, bound: declared.low })
    done.keep(Condition { name, number: @number, side: :upper, bound: declared.high })
    return Poly.of_int(@number.floor_div(step))
  }

  if declared == unknown.declared { return Poly.of_atom(:unknown(unknown)) }
  Poly.of_atom(unknowns.declare(declared) else fail :empties(name))
}

// Fails if the condition is found never to hold, and drops it if it's found always to.
fn Done.keep(edit self, condition: Condition) fails Refusal {
  claim identical(@atoms, old @atoms)
  claim every values: Values {
    if succeeds {
      @extends(old self, values, condition.holds(values), condition.is_broken(values))
    } else {
      not condition.holds(values)
    }
  }

  Condition { name, number, side, bound } = condition
  room = slack(Poly.of_int(number), side, bound)
  if ordering.is_nonnegative(room.neg().add_int(-1)) { fail :does_not_fit(name, number) }
  if not ordering.is_nonnegative(room) { @conditions.push(condition) }
}

fn Fix.in_division(self, division: Frozen<Division>, edit done: Done) -> Parts fails Refusal {
  proved require @is_right(done)
  claim if succeeds {
    @turns_atom(:quotient(division), result.quotient)
      and @turns_atom(:remainder(division), result.remainder)
      and @is_right(done)
  }

  claim if succeeds { @adds_atom(:quotient(division), old done, done) }
  claim if fails :does_not_fit(..) | :empties(_) { @excludes_atom(:quotient(division)) }

  (a, b) = (@in_poly(division.dividend, edit done), @in_poly(division.divisor, edit done))
  parts = if a == division.dividend and b == division.divisor {
    atoms_of(division)
  } else {
    // A divisor may only have been nonzero because of the fixed unknown's bounds, as `w - col` is.
    divided = Divided.of(a, b) else fail :might_be_zero(b)
    Parts { quotient: divided.quotient(), remainder: divided.remainder() }
  }

  remember(edit done, :quotient(division), parts.quotient)
  remember(edit done, :remainder(division), parts.remainder)
  parts
}

fn Fix.in_extreme(self, chosen: Frozen<Extreme>, edit done: Done) -> Poly fails Refusal {
  proved require @is_right(done)
  claim if succeeds { @turns_atom(:extreme(chosen), result) and @is_right(done) }
  claim if succeeds { @adds_atom(:extreme(chosen), old done, done) }
  claim if fails :does_not_fit(..) | :empties(_) { @excludes_atom(:extreme(chosen)) }

  (a, b) = (@in_poly(chosen.left, edit done), @in_poly(chosen.right, edit done))
  if a == chosen.left and b == chosen.right { return Poly.of_atom(:extreme(chosen)) }

  // The operands are counted in steps, and the new atom has to be given that step too.
  step = Poly.of_int(chosen.step)
  terms.exact_quotient(extreme(chosen.pick, a.mul(step), b.mul(step)), step)
    else extreme(chosen.pick, a, b)
}
