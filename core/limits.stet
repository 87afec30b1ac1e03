// The inequalities that an atom is known to satisfy, which are all that the prover knows of it.
import ./atom { Atom, Values }
import ./floors
import ./number
import ./poly { Poly, one }
import ./terms

pub type Side = lower | upper

// A polynomial that's never negative. It's `scale * atom - bound` for a lower limit, and
// `bound - scale * atom` for an upper one.
pub data Limit { scale: Poly, slack: Poly }

pub spec fn Limit.holds(self, values: Values) -> Bool {
  @scale.allows(values)
    and @scale.at(values) > 0
    and @slack.allows(values)
    and @slack.at(values) >= 0
}

// The limits on one side of an atom, with the likeliest to be of use first.
pub fn limits(atom: Atom, side: Side) -> List<Limit> {
  claim every limit in result {
    every values: Values {
      if atom.allows(values) { limit.holds(values) }
    }
  }

  var found = List<Limit>()
  match atom {
    :unknown(unknown) => if declared_limit(unknown, side) is some(limit) { found.push(limit) }
  }

  found.push(numeric_limit(atom, side))
  found
}

fn numeric_limit(atom: Atom, side: Side) -> Limit {
  claim every values: Values {
    if atom.allows(values) { result.holds(values) }
  } by {
    atom.is_in_range(values)
  }

  range = atom.summary().range
  bound = if side is :lower { range.low } else { range.high }
  Limit { scale: one, slack: slack(Poly.of_atom(atom), side, :constant(bound)) }
}

// Returns none for a bound that's a number, since the atom's range says as much.
fn declared_limit(unknown: Frozen<atom.Unknown>, side: Side) -> Limit? {
  claim if result is some(limit) {
    every values: Values {
      if Atom.unknown(unknown).allows(values) { limit.holds(values) }
    }
  }

  declared = unknown.declared
  bound = if side is :lower { declared.low } else { declared.high }
  if bound is :constant(_) { return none }
  value = Poly.of_atom(:unknown(unknown)).mul(Poly.of_int(declared.step))
  loose = slack(value, side, bound)
  prove every values: Values {
    if Atom.unknown(unknown).allows(values) { loose.allows(values) and loose.at(values) >= 0 }
  } by {
    unfold Atom.unknown(unknown).allows(values)
    unfold Atom.unknown(unknown).at(values)
    floors.splits(values.get(declared.name) else 0, declared.step)
  }

  tight = tightened(loose)
  scale = terms.content(terms.cofactor(tight, :unknown(unknown))).max(number.one)
  Limit { scale: :constant(scale), slack: tight }
}

fn slack(value: Poly, side: Side, bound: Poly) -> Poly {
  match side {
    :lower => value.sub(bound)
    :upper => bound.sub(value)
  }
}

// Rounds an inequality to whole numbers, so that 8*x - 1 >= 0 becomes x - 1 >= 0.
pub fn tightened(poly: Poly) -> Poly {
  claim every values: Values {
    if poly.allows(values) {
      result.allows(values) and (result.at(values) >= 0) == (poly.at(values) >= 0)
    }
  }

  found = terms.progression(poly) else return poly
  prove every values: Values {
    if poly.allows(values) { (found.steps.at(values) >= 0) == (poly.at(values) >= 0) }
  } by {
    floors.sign_of_progression(found.stride.exact(), found.steps.at(values), found.offset.exact())
  }

  found.steps
}
