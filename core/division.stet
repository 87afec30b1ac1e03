// Floor division and remainders.
import ./atom { Atom, Division, Values }
import ./bounds { bounds }
import ./floors
import ./number
import ./poly { Poly }
import ./prover
import ./range { Range }

pub data Parts { quotient: Poly, remainder: Poly }

pub spec fn Parts.gives(self, values: Values, a: Int, b: Int) -> Bool {
  b != 0 and @quotient.gives(values, a.floor_div(b)) and @remainder.gives(values, a.floor_mod(b))
}

// Whether these are the quotient and the remainder of `a` by `b`, for every allowed assignment.
pub spec fn Parts.divides(self, a: Poly, b: Poly) -> Bool {
  every values: Values {
    if a.allows(values) and b.allows(values) { @gives(values, a.at(values), b.at(values)) }
  }
}

// Returns none unless the divisor is proved never to be 0.
pub fn divide(a: Poly, b: Poly) -> Parts? {
  claim if result is some(parts) { parts.divides(a, b) }

  if prover.is_positive(b) { return divide_by_positive(a, b) }
  (minus_a, minus_b) = (a.neg(), b.neg())
  if prover.is_positive(minus_b) {
    parts = divide_by_positive(minus_a, minus_b)
    negated = Parts { quotient: parts.quotient, remainder: parts.remainder.neg() }
    prove every values: Values {
      if a.allows(values) and b.allows(values) { negated.gives(values, a.at(values), b.at(values)) }
    } by {
      floors.both_negated(a.at(values), b.at(values))
    }

    return negated
  }

  if prover.is_nonzero(b) { new_atoms(Division.new(a, b, bounds(a), bounds(b))) } else { none }
}

fn divide_by_positive(a: Poly, b: Poly) -> Parts {
  proved require b.is_always_positive()
  claim result.divides(a, b)

  range = bounds(b)
  positive = Range { ..range, low: range.low.max(number.one) }
  new_atoms(Division.new(a, b, bounds(a), positive))
}

fn new_atoms(take division: Division) -> Parts {
  claim result.divides(old division.dividend, old division.divisor)

  atoms_of(Frozen.of(division))
}

fn atoms_of(division: Frozen<Division>) -> Parts {
  claim every values: Values {
    if division.dividend.allows(values) and division.divisor.allows(values) {
      result.gives(values, division.dividend.at(values), division.divisor.at(values))
    }
  } by {
    atom.explain_division(division, values)
  }

  Parts {
    quotient: Poly.of_atom(:quotient(division)),
    remainder: Poly.of_atom(:remainder(division)),
  }
}
