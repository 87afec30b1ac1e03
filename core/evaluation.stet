// Works out an expression's value, once its unknowns have theirs.
import ./atom { Atom, Declaration, Values }
import ./conditions { Condition, all_hold }
import ./number { Number }
import ./poly { Poly }

// Each case holds the name of the unknown.
pub type BadValue = missing(Text) | not_allowed(Text)

pub BadValue is Shown {
  fn text(self) -> Text {
    match self {
      :missing(name) => "{name} has no value"
      :not_allowed(name) => "the value of {name} doesn't fit its declaration"
    }
  }
}

// The atoms that have been worked out, by fingerprint. A division's two parts share its dividend,
// so without this each level of nesting could double the work.
type Known = Map<u64, (Atom, Number)>

spec fn is_right(known: Known, values: Values) -> Bool {
  every _, entry in known {
    entry.0.allows(values) and entry.0.at(values) == entry.1.exact()
  }
}

pub fn evaluate(poly: Poly, conditions: [Condition], values: Values) -> Number fails BadValue {
  claim succeeds == (poly.allows(values) and all_hold(conditions, values))
  claim if succeeds { result.exact() == poly.at(values) }

  var known: Known = Map()
  value = evaluate_poly(poly, values, edit known)
  for Condition { name, number, side, bound } in conditions {
    (fixed, end) = (Number.small(number), evaluate_poly(bound, values, edit known))
    is_outside = if side is :lower { fixed.is_below(end) } else { end.is_below(fixed) }
    if is_outside { fail :not_allowed(name) }
  }

  value
}

fn evaluate_poly(poly: Poly, values: Values, edit known: Known) -> Number fails BadValue {
  proved require is_right(known, values)
  claim succeeds == poly.allows(values)
  claim if succeeds {
    result.exact() == poly.at(values) and is_right(known, values)
  }

  match poly {
    :constant(n) => n
    :nested(nest) => {
      atom = look_up(nest.atom, values, edit known)
      times = evaluate_poly(nest.times, values, edit known)
      atom.mul(times).add(evaluate_poly(nest.plus, values, edit known))
    }
  }
}

fn look_up(atom: Atom, values: Values, edit known: Known) -> Number fails BadValue {
  proved require is_right(known, values)
  claim succeeds == atom.allows(values)
  claim if succeeds {
    result.exact() == atom.at(values) and is_right(known, values)
  }

  key = atom.summary().fingerprint
  if known.get(key) is some((same, value)) and same == atom { return value }
  value = evaluate_atom(atom, values, edit known)
  known[key] = (atom, value)
  value
}

fn evaluate_atom(atom: Atom, values: Values, edit known: Known) -> Number fails BadValue {
  proved require is_right(known, values)
  claim succeeds == atom.allows(values)
  claim if succeeds {
    result.exact() == atom.at(values) and is_right(known, values)
  }

  match atom {
    :unknown(unknown) => {
      Declaration { name, step, low, high } = unknown.declared
      value = values.get(name) else fail :missing(name)
      least = evaluate_poly(low, values, edit known)
      most = evaluate_poly(high, values, edit known)
      is_outside = Number.small(value).is_below(least) or most.is_below(:small(value))
      if is_outside or value.floor_mod(step) != 0 { fail :not_allowed(name) }
      :small(value.floor_div(step))
    }
    :quotient(division) | :remainder(division) => {
      a = evaluate_poly(division.dividend, values, edit known)
      b = evaluate_poly(division.divisor, values, edit known)
      if atom is :quotient(_) { a.floor_div(b) } else { a.floor_mod(b) }
    }
    :extreme(extreme) => {
      a = evaluate_poly(extreme.left, values, edit known)
      extreme.pick.number(a, evaluate_poly(extreme.right, values, edit known))
    }
  }
}
