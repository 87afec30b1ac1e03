// Floor division and remainders. Each rule gives both, so the two always fit together, and only
// what no rule can simplify becomes a new atom.
import ./atom { Atom, Division, Values }
import ./bounds { bounds }
import ./floors
import ./number
import ./poly { Poly, zero }
import ./prover
import ./range { Range }
import ./samples { samples_of }
import ./terms { Split }

pub data Parts { quotient: Poly, remainder: Poly }

pub spec fn Parts.gives(self, values: Values, a: Int, b: Int) -> Bool {
  b != 0 and @quotient.gives(values, a.floor_div(b)) and @remainder.gives(values, a.floor_mod(b))
}

// Whether these are the quotient and the remainder of `a` by `b`, for every allowed assignment.
pub spec fn Parts.divides(self, a: Poly, b: Poly) -> Bool {
  every values: Values {
    if a.allows(values) and b.allows(values) { @gives(values, a.at(values), b.at(values)) }
  }
}

// Returns none unless the divisor is proved never to be 0.
pub fn divide(a: Poly, b: Poly) -> Parts? {
  claim if result is some(parts) { parts.divides(a, b) }

  if prover.is_positive(b) { return divide_by_positive(a, b) }
  (minus_a, minus_b) = (a.neg(), b.neg())
  if prover.is_positive(minus_b) {
    parts = divide_by_positive(minus_a, minus_b)
    negated = Parts { quotient: parts.quotient, remainder: parts.remainder.neg() }
    prove every values: Values {
      if a.allows(values) and b.allows(values) { negated.gives(values, a.at(values), b.at(values)) }
    } by {
      floors.both_negated(a.at(values), b.at(values))
    }

    return negated
  }

  if not prover.is_nonzero(b) { return none }

  // The divisor may have either sign, so ranges are of no use, but its multiples still come out.
  split = take_out_multiples(a, b)
  if split.rest == zero {
    return put_back(split, Parts { quotient: zero, remainder: zero })
  }

  put_back(split, new_atoms(Division.new(split.rest, b, bounds(split.rest), bounds(b))))
}

fn divide_by_positive(a: Poly, b: Poly) -> Parts {
  proved require b.is_always_positive()
  claim result.divides(a, b)

  if by_range(a, b) is some(parts) { return parts }
  split = take_out_multiples(a, b)
  put_back(split, by_range(split.rest, b) else divide_rest(split.rest, b))
}

// Divides what's left once the divisor's multiples are out.
fn divide_rest(a: Poly, b: Poly) -> Parts {
  proved require b.is_always_positive()
  claim result.divides(a, b)

  range = bounds(b)
  positive = Range { ..range, low: range.low.max(number.one) }
  new_atoms(Division.new(a, b, bounds(a), positive))
}

// If a dividend stays between two neighboring multiples of the divisor, the quotient is a number.
fn by_range(a: Poly, b: Poly) -> Parts? {
  claim if result is some(parts) { parts.divides(a, b) }

  seen = samples.combine(samples_of(a), samples_of(b), (top, bottom) => top.floor_div(bottom))
  guesses = seen.filter_map(quotient => quotient)
  guess = guesses.first() else number.zero
  if guesses.any(other => other != guess) { return none }
  parts = Parts { quotient: :constant(guess), remainder: a.sub(b.mul(:constant(guess))) }
  if not prover.is_nonnegative(parts.remainder) { return none }
  if not prover.is_positive(b.sub(parts.remainder)) { return none }
  prove every values: Values {
    if a.allows(values) and b.allows(values) { parts.gives(values, a.at(values), b.at(values)) }
  } by {
    floors.is_unique(a.at(values), b.at(values), guess.exact(), parts.remainder.at(values))
  }

  parts
}

// `(4*x + y) // 4` is `x + y // 4`.
fn take_out_multiples(a: Poly, b: Poly) -> Split {
  claim result.splits(a, b)

  split = terms.long_division(a, b)
  :constant(size) = b else return split
  if size.sign() <= 0 or terms.constant_term(split.rest).sign() >= 0 { return split }

  // With its constant term from 0 up, `(x - 1) // 4 + 1` has the same form as `(x + 3) // 4`.
  Split { quotient: split.quotient.add_int(-1), rest: split.rest.add(b) }
}

// Turns the parts of what was left over into those of the whole dividend.
fn put_back(split: Split, of_rest: Parts) -> Parts {
  claim every b: Poly {
    every values: Values {
      (rest, times) = (split.rest.at(values), split.quotient.at(values))
      if split.quotient.allows(values) and of_rest.gives(values, rest, b.at(values)) {
        result.gives(values, rest + b.at(values) * times, b.at(values))
      }
    }
  } by {
    floors.multiple_comes_out(split.rest.at(values), b.at(values), split.quotient.at(values))
  }

  Parts { quotient: split.quotient.add(of_rest.quotient), remainder: of_rest.remainder }
}

fn new_atoms(take division: Division) -> Parts {
  claim result.divides(old division.dividend, old division.divisor)

  atoms_of(Frozen.of(division))
}

fn atoms_of(division: Frozen<Division>) -> Parts {
  claim every values: Values {
    if division.dividend.allows(values) and division.divisor.allows(values) {
      result.gives(values, division.dividend.at(values), division.divisor.at(values))
    }
  } by {
    atom.explain_division(division, values)
  }

  Parts {
    quotient: Poly.of_atom(:quotient(division)),
    remainder: Poly.of_atom(:remainder(division)),
  }
}
