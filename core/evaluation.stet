// Works out an expression's value, once its unknowns have theirs.
import ./atom { Atom, Values }
import ./number { Number }
import ./poly { Poly }

// Each case holds the name of the unknown.
pub type BadValue = missing(Text) | not_allowed(Text)

pub BadValue is Shown {
  fn text(self) -> Text {
    match self {
      :missing(name) => "{name} has no value"
      :not_allowed(name) => "the value of {name} doesn't fit its declaration"
    }
  }
}

pub fn evaluate(poly: Poly, values: Values) -> Number fails BadValue {
  claim succeeds == poly.allows(values)
  claim if succeeds { result.exact() == poly.at(values) }

  match poly {
    :constant(n) => n
    :nested(nest) => {
      product = evaluate_atom(nest.atom, values).mul(evaluate(nest.times, values))
      product.add(evaluate(nest.plus, values))
    }
  }
}

fn evaluate_atom(atom: Atom, values: Values) -> Number fails BadValue {
  claim succeeds == atom.allows(values)
  claim if succeeds { result.exact() == atom.at(values) }

  match atom {
    :unknown(unknown) => {
      value = values.get(unknown.name) else fail :missing(unknown.name)
      steps = Number.small(value.floor_div(unknown.step))
      range = unknown.summary.range
      if value.floor_mod(unknown.step) != 0
          or steps.is_below(range.low)
          or range.high.is_below(steps) {
        fail :not_allowed(unknown.name)
      }

      steps
    }
  }
}
