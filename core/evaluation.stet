// Works out an expression's value, once its unknowns have theirs.
import ./atom { Atom, Declaration, Values }
import ./number { Number }
import ./poly { Poly }

// Each case holds the name of the unknown.
pub type BadValue = missing(Text) | not_allowed(Text)

pub BadValue is Shown {
  fn text(self) -> Text {
    match self {
      :missing(name) => "{name} has no value"
      :not_allowed(name) => "the value of {name} doesn't fit its declaration"
    }
  }
}

pub fn evaluate(poly: Poly, values: Values) -> Number fails BadValue {
  claim succeeds == poly.allows(values)
  claim if succeeds { result.exact() == poly.at(values) }

  match poly {
    :constant(n) => n
    :nested(nest) => {
      product = evaluate_atom(nest.atom, values).mul(evaluate(nest.times, values))
      product.add(evaluate(nest.plus, values))
    }
  }
}

fn evaluate_atom(atom: Atom, values: Values) -> Number fails BadValue {
  claim succeeds == atom.allows(values)
  claim if succeeds { result.exact() == atom.at(values) }

  match atom {
    :unknown(unknown) => {
      Declaration { name, step, low, high } = unknown.declared
      value = values.get(name) else fail :missing(name)
      is_inside = not Number.small(value).is_below(evaluate(low, values))
        and not evaluate(high, values).is_below(:small(value))
      if not is_inside or value.floor_mod(step) != 0 { fail :not_allowed(name) }
      :small(value.floor_div(step))
    }
    :quotient(division) =>
      evaluate(division.dividend, values).floor_div(evaluate(division.divisor, values))
    :remainder(division) =>
      evaluate(division.dividend, values).floor_mod(evaluate(division.divisor, values))
  }
}
