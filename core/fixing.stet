// Puts a number in an unknown's place. Whatever used the unknown is built again, from the inside
// out, by the rules that built it the first time. Everything else is kept as it is.
part fixing_spec

import ./atom { Atom, Declaration, Division, Extreme, Unknown, Values }
import ./conditions { Condition, all_hold, none_is_broken, strictest }
import ./division { Parts, atoms_of }
import ./extremes { extreme }
import ./finishing { Divided, finish_sum, unfinished_sum }
import ./limits { slack }
import ./ordering { is_nonnegative_by_long_search }
import ./poly { Poly }
import ./terms
import ./unknowns

// Why a number can't go in an unknown's place. `:does_not_fit` holds its name and number, or
// those of an earlier fix. `:empties` holds the name of another unknown.
pub type Refusal = does_not_fit(Text, Int) | empties(Text) | might_be_zero(Poly)

// An unknown is given its value by name, so this covers every declaration of the name.
pub data Fix { name: Text, number: Int }

// What each atom has become, by fingerprint. A division's two parts share its dividend, so without
// this each level of nesting could double the work.
type Cache = Map<u64, (Atom, Poly)>

// Fixes the unknown in a polynomial and in its conditions. Returns what those become, with any
// conditions that this number needs.
pub fn Fix.apply(self, poly: Poly, conditions: [Condition]) -> (Poly, List<Condition>)
    fails Refusal {
  claim if succeeds { @turns(poly, result.0) }
  claim every before: Values {
    every after: Values {
      if succeeds
          and @relates(before, after)
          and poly.allows(before)
          and all_hold(conditions, before) {
        all_hold(result.1, after)
      }
    }
  }

  claim every before: Values {
    every after: Values {
      if succeeds and @relates(before, after) and none_is_broken(result.1, after) {
        not @is_outside(poly, before) and @suits(conditions, before)
      }
    }
  }

  claim if fails :does_not_fit(..) | :empties(_) {
    every values: Values {
      not (values.get(@name) == @number and poly.allows(values) and all_hold(conditions, values))
    }
  }

  var cache: Cache = Map(), kept = List<Condition>()
  new = @in_poly(poly, edit cache, edit kept)
  for at, condition in conditions {
    invariant every before: Values {
      every after: Values {
        if @relates(before, after) and poly.allows(before) and all_hold(conditions, before) {
          all_hold(kept, after)
        }
      }
    }

    invariant every before: Values {
      every after: Values {
        if @relates(before, after) and none_is_broken(kept, after) {
          not @is_outside(poly, before) and @suits(conditions[..at], before)
        }
      }
    }

    bound = @in_poly(condition.bound, edit cache, edit kept)
    keep(edit kept, Condition { ..condition, bound })
  }

  (new, strictest(kept))
}

// Each `in_` method returns what its part becomes, and adds to `kept` the conditions that are left
// by any declaration of the name in that part.
fn Fix.in_poly(self, poly: Poly, edit cache: Cache, edit kept: List<Condition>) -> Poly
    fails Refusal {
  proved require @is_right(cache, kept)
  claim if succeeds { @turns(poly, result) and @is_right(cache, kept) }
  claim if succeeds { @adds_conditions_of(poly, old kept, kept) }
  claim if fails :does_not_fit(..) | :empties(_) { @excludes(poly) }

  sum = @in_terms(poly, edit cache, edit kept)
  if sum == poly { poly } else { finish_sum(sum) }
}

// Nothing is finished until the whole sum is there, since a part of it may not look like an offset.
fn Fix.in_terms(self, poly: Poly, edit cache: Cache, edit kept: List<Condition>) -> Poly
    fails Refusal {
  proved require @is_right(cache, kept)
  claim if succeeds { @turns(poly, result) and @is_right(cache, kept) }
  claim if succeeds { @adds_conditions_of(poly, old kept, kept) }
  claim if fails :does_not_fit(..) | :empties(_) { @excludes(poly) }

  :nested(nest) = poly else return poly
  factor = @in_atom(nest.atom, edit cache, edit kept)
  times = @in_terms(nest.times, edit cache, edit kept)
  plus = @in_terms(nest.plus, edit cache, edit kept)
  if factor == Poly.of_atom(nest.atom) and times == nest.times and plus == nest.plus { return poly }
  unfinished_sum(factor.mul(times), plus)
}

fn Fix.in_atom(self, atom: Atom, edit cache: Cache, edit kept: List<Condition>) -> Poly
    fails Refusal {
  proved require @is_right(cache, kept)
  claim if succeeds { @turns_atom(atom, result) and @is_right(cache, kept) }
  claim if succeeds { @adds_conditions_of_atom(atom, old kept, kept) }
  claim if fails :does_not_fit(..) | :empties(_) { @excludes_atom(atom) }

  if cache.get(atom.summary().fingerprint) is some((same, poly)) and same == atom { return poly }

  poly = match atom {
    :unknown(unknown) => @in_unknown(unknown, edit cache, edit kept)
    :quotient(division) => @in_division(division, edit cache, edit kept).quotient
    :remainder(division) => @in_division(division, edit cache, edit kept).remainder
    :extreme(chosen) => @in_extreme(chosen, edit cache, edit kept)
  }

  remember(edit cache, atom, poly)
  poly
}

fn remember(edit cache: Cache, atom: Atom, poly: Poly) {
  cache[atom.summary().fingerprint] = (atom, poly)
}

fn Fix.in_unknown(
  self,
  unknown: Frozen<Unknown>,
  edit cache: Cache,
  edit kept: List<Condition>,
) -> Poly fails Refusal {
  proved require @is_right(cache, kept)
  claim if succeeds {
    @turns_atom(:unknown(unknown), result) and @is_right(cache, kept)
  }

  claim if succeeds { @adds_conditions_of_atom(:unknown(unknown), old kept, kept) }
  claim if fails :does_not_fit(..) | :empties(_) { @excludes_atom(:unknown(unknown)) }

  Declaration { name, step, low, high } = unknown.declared
  declared = Declaration {
    name,
    step,
    low: @in_poly(low, edit cache, edit kept),
    high: @in_poly(high, edit cache, edit kept),
  }

  if name == @name {
    if @number.floor_mod(step) != 0 { fail :does_not_fit(name, @number) }
    keep(edit kept, Condition { name, number: @number, side: :lower, bound: declared.low })
    keep(edit kept, Condition { name, number: @number, side: :upper, bound: declared.high })
    return Poly.of_int(@number.floor_div(step))
  }

  if declared == unknown.declared { return Poly.of_atom(:unknown(unknown)) }
  Poly.of_atom(unknowns.declare(declared) else fail :empties(name))
}

// Fails if the condition is found never to hold, and drops it if it's found always to.
fn keep(edit kept: List<Condition>, condition: Condition) fails Refusal {
  claim every values: Values {
    if succeeds {
      (if condition.holds(values) and all_hold(old kept, values) { all_hold(kept, values) })
        and if none_is_broken(kept, values) {
          none_is_broken(old kept, values) and not condition.is_broken(values)
        }
    } else {
      not condition.holds(values)
    }
  }

  Condition { name, number, side, bound } = condition
  room = slack(Poly.of_int(number), side, bound)
  if is_nonnegative_by_long_search(room.neg().add_int(-1)) { fail :does_not_fit(name, number) }
  if not is_nonnegative_by_long_search(room) { kept.push(condition) }
}

fn Fix.in_division(
  self,
  division: Frozen<Division>,
  edit cache: Cache,
  edit kept: List<Condition>,
) -> Parts fails Refusal {
  proved require @is_right(cache, kept)
  claim if succeeds {
    @turns_atom(:quotient(division), result.quotient)
      and @turns_atom(:remainder(division), result.remainder)
      and @is_right(cache, kept)
  }

  claim if succeeds {
    @adds_conditions_of_atom(:quotient(division), old kept, kept)
  }

  claim if fails :does_not_fit(..) | :empties(_) { @excludes_atom(:quotient(division)) }

  a = @in_poly(division.dividend, edit cache, edit kept)
  b = @in_poly(division.divisor, edit cache, edit kept)
  parts = if a == division.dividend and b == division.divisor {
    atoms_of(division)
  } else {
    // A divisor may only have been nonzero because of the fixed unknown's bounds, as `w - col` is.
    divided = Divided.of(a, b) else fail :might_be_zero(b)
    Parts { quotient: divided.quotient(), remainder: divided.remainder() }
  }

  remember(edit cache, :quotient(division), parts.quotient)
  remember(edit cache, :remainder(division), parts.remainder)
  parts
}

fn Fix.in_extreme(
  self,
  chosen: Frozen<Extreme>,
  edit cache: Cache,
  edit kept: List<Condition>,
) -> Poly fails Refusal {
  proved require @is_right(cache, kept)
  claim if succeeds {
    @turns_atom(:extreme(chosen), result) and @is_right(cache, kept)
  }

  claim if succeeds { @adds_conditions_of_atom(:extreme(chosen), old kept, kept) }
  claim if fails :does_not_fit(..) | :empties(_) { @excludes_atom(:extreme(chosen)) }

  a = @in_poly(chosen.left, edit cache, edit kept)
  b = @in_poly(chosen.right, edit cache, edit kept)
  if a == chosen.left and b == chosen.right { return Poly.of_atom(:extreme(chosen)) }

  // The operands are counted in steps, and the new atom has to be given that step too.
  step = Poly.of_int(chosen.step)
  terms.exact_quotient(extreme(chosen.pick, a.mul(step), b.mul(step)), step)
    else extreme(chosen.pick, a, b)
}
