// Merges a division with a division, a min or a max that's inside its dividend. This is the last
// thing that's tried, once no rule in division.stet applies.
import ./atom { Atom, Division, Values, explain_division }
import ./cutting { cuts_across }
import ./division { Depth, Parts, RuleDepth, atoms_of, divide, max_rule_depth, take_out_multiples }
import ./floors
import ./number
import ./operands { operands }
import ./poly { Poly, one, zero }
import ./prover
import ./samples { samples_of }
import ./terms
import ./weight { weight }

// A division's parts are its two atoms, unless one merges with a division inside the dividend.
pub fn parts_of(division: Frozen<Division>, depth: Depth = 0) -> Parts {
  decreases (max_rule_depth - depth, 1)
  claim result.divides(division.dividend, division.divisor)

  atoms = atoms_of(division)
  if depth >= max_rule_depth or not division.has_positive_divisor { return atoms }
  (a, b) = (division.dividend, division.divisor)
  if cuts_across(b, a) { return atoms }
  if divides_operands(a, b, depth) { return Parts { ..atoms, remainder: zero } }

  // One part is always left as its atom, or else joining couldn't tell that the two belong
  // together.
  if merged_remainder(a, b, depth) is some(remainder) {
    return Parts { quotient: digit(a, b, depth) else atoms.quotient, remainder }
  }

  Parts { ..atoms, quotient: merged_quotient(a, b, depth) else atoms.quotient }
}

// Whether `a` is a min or a max of two multiples of `b`. Its step only has the divisors that show
// in their coefficients, which 4 doesn't in `x % 12 - x % 4`.
fn divides_operands(a: Poly, b: Poly, depth: RuleDepth) -> Bool {
  decreases (max_rule_depth - depth, 0)
  claim every values: Values {
    if result and a.allows(values) and b.allows(values) {
      floors.remainder(a.at(values), b.at(values)) == 0
    }
  }

  (left, right) = (operands(a, :min) else operands(a, :max)) else return false
  seen = samples.remainders(samples_of(a), samples_of(b))
  if seen.any(sample => sample is some(n) and n.sign() != 0) { return false }
  divide(left, b, depth + 1) is some(first)
    and prover.is_zero(first.remainder)
    and divide(right, b, depth + 1) is some(second)
    and prover.is_zero(second.remainder)
}

spec fn is_quotient(quotient: Poly, a: Poly, b: Poly) -> Bool {
  every values: Values {
    if a.allows(values) and b.allows(values) and b.at(values) > 0 {
      quotient.gives(values, a.at(values).floor_div(b.at(values)))
    }
  }
}

// `(x // 4 + y) // 2` is `(x + 4*y) // 8`.
fn merged_quotient(a: Poly, b: Poly, depth: RuleDepth) -> Poly? {
  decreases (max_rule_depth - depth, 0)
  claim if result is some(quotient) { is_quotient(quotient, a, b) }

  atom = try terms.atoms(a).first_where(
    each => each is :quotient(inner)
      and inner.has_positive_divisor
      and terms.cofactor(a, each) == one
  )

  :quotient(inner) = atom else never
  others = a.sub(Poly.of_atom(atom))
  dividend = inner.dividend.add(inner.divisor.mul(others))
  merged = try divide(dividend, inner.divisor.mul(b), depth + 1)
  prove every values: Values {
    if a.allows(values) and b.allows(values) and b.at(values) > 0 {
      merged.quotient.gives(values, a.at(values).floor_div(b.at(values)))
    }
  } by {
    floors.multiple_comes_out(
      inner.dividend.at(values),
      inner.divisor.at(values),
      others.at(values),
    )
    floors.in_two_stages(dividend.at(values), inner.divisor.at(values), b.at(values))
  }

  merged.quotient
}

// `(x % 8) // 4` is `(x // 4) % 2`, so that a digit has one form however it was reached.
fn digit(a: Poly, b: Poly, depth: RuleDepth) -> Poly? {
  decreases (max_rule_depth - depth, 0)
  claim if result is some(quotient) { is_quotient(quotient, a, b) }

  some((:remainder(inner), times)) = terms.lone_atom(a) else return none
  if times != number.one or not inner.has_positive_divisor { return none }
  base = try terms.exact_quotient(inner.divisor, b)
  upper = try divide(inner.dividend, b, depth + 1)
  parts = try divide(upper.quotient, base, depth + 1)
  prove every values: Values {
    if a.allows(values) and b.allows(values) and b.at(values) > 0 {
      parts.remainder.gives(values, a.at(values).floor_div(b.at(values)))
    }
  } by {
    explain_division(inner, values)
    floors.digit_either_way(inner.dividend.at(values), b.at(values), base.at(values))
  }

  parts.remainder
}

// Whether `new` allows these values, and leaves the same remainder by `b` as `a` does.
spec fn is_congruent(new: Poly, a: Poly, b: Poly, values: Values) -> Bool {
  new.allows(values)
    and floors.remainder(new.at(values), b.at(values))
      == floors.remainder(a.at(values), b.at(values))
}

// `(x % 8 + y) % 4` is `(x + y) % 4`, and `(5*(x // 3)) % 4` is `(x // 3) % 4`.
fn merged_remainder(a: Poly, b: Poly, depth: RuleDepth) -> Poly? {
  decreases (max_rule_depth - depth, 0)
  claim if result is some(remainder) {
    every values: Values {
      if a.allows(values) and b.allows(values) {
        remainder.gives(values, floors.remainder(a.at(values), b.at(values)))
      }
    }
  }

  split = take_out_multiples(a, b)
  prove every values: Values {
    if a.allows(values) and b.allows(values) { is_congruent(split.rest, a, b, values) }
  } by {
    floors.multiple_comes_out(split.rest.at(values), b.at(values), split.quotient.at(values))
  }

  var unwrapped = split.rest
  for atom in terms.atoms(a) {
    invariant every values: Values {
      if a.allows(values) and b.allows(values) { is_congruent(unwrapped, a, b, values) }
    }

    if atom is :remainder(inner) and unwrap(unwrapped, inner, b) is some(next) { unwrapped = next }
  }

  if unwrapped == a { return none }
  (try divide(unwrapped, b, depth + 1)).remainder
}

// Puts a remainder's dividend in its place, as many times as only changes `a` by a multiple of `b`.
fn unwrap(a: Poly, inner: Frozen<Division>, b: Poly) -> Poly? {
  claim if result is some(new) {
    every values: Values {
      if a.allows(values) and b.allows(values) and Atom.remainder(inner).allows(values) {
        is_congruent(new, a, b, values)
      }
    }
  }

  uses = terms.cofactor(a, :remainder(inner))
  multiple = terms.long_division(uses.mul(inner.divisor), b).quotient
  if multiple == zero { return none }
  times = try terms.exact_quotient(multiple.mul(b), inner.divisor)
  new = a.add(times.mul(inner.dividend.sub(Poly.of_atom(:remainder(inner)))))

  // Multiplying out a product of sums would make more of a mess than the remainder does.
  if weight(a).is_below(weight(new)) { return none }
  prove every values: Values {
    if a.allows(values) and b.allows(values) and Atom.remainder(inner).allows(values) {
      new.gives(
        values,
        a.at(values) + b.at(values) * (multiple.at(values) * Atom.quotient(inner).at(values)),
      )
    }
  } by {
    explain_division(inner, values)
  }

  prove every values: Values {
    if a.allows(values) and b.allows(values) and Atom.remainder(inner).allows(values) {
      is_congruent(new, a, b, values)
    }
  } by {
    floors.multiple_comes_out(
      a.at(values),
      b.at(values),
      multiple.at(values) * Atom.quotient(inner).at(values),
    )
  }

  new
}
