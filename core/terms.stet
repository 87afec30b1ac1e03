// Ways to pick a polynomial apart. Callers treat the answers as guesses, and work out by exact
// arithmetic what's left over. So all that's claimed of most is that they bring in no new unknown.
import ./atom { Atom, Unknown, Values }
import ./counts { one_more_than }
import ./number { Number }
import ./poly { Poly, nested, zero }
import ./samples { sampled_range }

// Long division takes about a round for each degree. If it's cut short, more is left over.
const max_division_rounds = 64

// Whether `part` allows every assignment that `whole` does.
pub spec fn is_made_from(part: Poly, whole: Poly) -> Bool {
  every values: Values {
    if whole.allows(values) { part.allows(values) }
  }
}

// Whether the atom allows every assignment that the polynomial does.
pub spec fn is_in(atom: Atom, poly: Poly) -> Bool {
  every values: Values {
    if poly.allows(values) { atom.allows(values) }
  }
}

// How many times atoms appear in the polynomial, not counting those inside other atoms.
pub fn size(poly: Poly) -> Size {
  if poly is :nested(nest) { one_more_than(size(nest.times) + size(nest.plus)) } else { 0 }
}

// Whether the polynomial is a number times some atoms.
pub spec fn is_term(poly: Poly) -> Bool {
  if poly is :nested(nest) { nest.plus == zero and is_term(nest.times) } else { true }
}

pub spec fn has_atom(poly: Poly, atom: Atom) -> Bool {
  poly is :nested(nest)
    and (nest.atom == atom or has_atom(nest.times, atom) or has_atom(nest.plus, atom))
}

pub spec fn exact_coefficient(poly: Poly) -> Int {
  match poly {
    :constant(n) => n.exact()
    :nested(nest) => exact_coefficient(nest.times)
  }
}

pub fn constant_term(poly: Poly) -> Number {
  match poly {
    :constant(n) => n
    :nested(nest) => constant_term(nest.plus)
  }
}

// The atom and its coefficient, if the polynomial is just one atom times a number.
pub fn lone_atom(poly: Poly) -> (Atom, Number)? {
  :nested(nest) = poly else return none
  :constant(times) = nest.times else return none
  if nest.plus == zero { (nest.atom, times) } else { none }
}

// The unknown, if the polynomial is just that as it was declared, which is its atom times its step.
pub fn lone_unknown(poly: Poly) -> Frozen<Unknown>? {
  some((:unknown(unknown), times)) = lone_atom(poly) else return none
  if times == :small(unknown.declared.step) { unknown } else { none }
}

// The coefficient of the term that has the highest atoms.
pub fn leading_coefficient(poly: Poly) -> Number {
  claim result.exact() == exact_coefficient(poly)

  match poly {
    :constant(n) => n
    :nested(nest) => leading_coefficient(nest.times)
  }
}

// The sign that the polynomial seems to have. If its samples disagree, its leading term decides.
// That term alone would make `height - kernel + 1` negative.
pub fn likely_sign(poly: Poly) -> Int {
  if poly is :nested(_) and sampled_range(poly) is some(seen) {
    (low, high) = (seen.low.sign(), seen.high.sign())
    if low + high != 0 { return (low + high).sign() }
  }

  leading_coefficient(poly).sign()
}

pub fn is_likely_negative(poly: Poly) -> Bool { likely_sign(poly) < 0 }

// The coefficient of the term that has the same atoms as the leading term of `pattern`.
pub fn coefficient_like(poly: Poly, pattern: Poly) -> Number {
  match pattern {
    :constant(_) => constant_term(poly)
    :nested(nest) => coefficient_like(cofactor(poly, nest.atom), nest.times)
  }
}

// The polynomial's terms, each of which is a number times some atoms.
pub fn terms(poly: Poly) -> List<Poly> {
  claim every term in result { is_made_from(term, poly) }
  claim result.is_empty() == (poly == zero)
  claim if result.size == 1 { is_term(poly) }

  match poly {
    :constant(_) => if poly == zero { [] } else { [poly] }
    :nested(nest) => {
      var found = terms(nest.plus)
      for term in terms(nest.times) { found.push(nested(nest.atom, term, zero)) }

      found
    }
  }
}

// Each of the polynomial's atoms once, from the highest down, without those inside other atoms.
pub fn atoms(poly: Poly) -> List<Atom> {
  claim every atom in result { is_in(atom, poly) and has_atom(poly, atom) }
  claim result.is_empty() == (poly is :constant(_))

  var found = all_atoms(poly)
  found.sort_with((a, b) => a.outranks(b))
  found.dedup()
  found
}

fn all_atoms(poly: Poly) -> List<Atom> {
  claim every atom in result { is_in(atom, poly) and has_atom(poly, atom) }
  claim result.is_empty() == (poly is :constant(_))

  :nested(nest) = poly else return []
  all_atoms(nest.plus) + all_atoms(nest.times) + [nest.atom]
}

// Whether any atom would be written twice if the polynomial were multiplied out.
pub fn repeats_an_atom(poly: Poly) -> Bool {
  var seen = Set<u64>()
  has_product(poly) and has_repeat(poly, edit seen)
}

// Whether any term has more than one atom.
pub fn has_product(poly: Poly) -> Bool {
  poly is :nested(nest) and (nest.times is :nested(_) or has_product(nest.plus))
}

fn has_repeat(poly: Poly, edit seen: Set<u64>) -> Bool {
  :nested(nest) = poly else return false
  if nest.times is :nested(inner) and inner.plus != zero { return true }
  if not seen.add(nest.atom.summary().fingerprint) { return true }
  has_repeat(nest.times, edit seen) or has_repeat(nest.plus, edit seen)
}

// A polynomial's terms, filed under the fingerprint of each of their atoms. It saves walking a long
// sum once for every atom.
pub type ByAtom { pub readonly poly: Poly, sums: Map<u64, Poly> }
  claim every _, sum in @sums { is_made_from(sum, @poly) }

pub fn ByAtom.of(poly: Poly) -> ByAtom {
  claim result.poly == poly

  var sums = Map<u64, Poly>()
  for term in terms(poly) {
    for atom in atoms(term) {
      key = atom.summary().fingerprint
      sums[key] = term.add(sums.get(key) else zero)
    }
  }

  ByAtom { poly, sums }
}

pub fn ByAtom.terms_with(self, atom: Atom) -> Poly {
  @sums.get(atom.summary().fingerprint) else zero
}

// The greatest common divisor of the coefficients.
pub fn content(poly: Poly) -> Number {
  match poly {
    :constant(n) => n.abs()
    :nested(nest) => content(nest.times).gcd(content(nest.plus))
  }
}

// The polynomial without its coefficients' common divisor, and made positive if it can be.
pub fn primitive(poly: Poly) -> Poly {
  claim is_made_from(result, poly)

  scale = content(poly).mul(:small(likely_sign(poly)))
  if scale.sign() == 0 { zero } else { over_number(poly, scale) }
}

// The terms that have this atom, each divided by it.
pub fn cofactor(poly: Poly, atom: Atom) -> Poly {
  claim is_made_from(result, poly)

  :nested(nest) = poly else return zero
  if atom.outranks(nest.atom) { return zero }
  if nest.atom == atom { return nest.times }
  nested(nest.atom, cofactor(nest.times, atom), cofactor(nest.plus, atom))
}

// The polynomial with something else in the atom's place.
pub fn replaced(poly: Poly, atom: Atom, other: Poly) -> Poly {
  claim every values: Values {
    if poly.allows(values) and other.allows(values) {
      result.allows(values)
        and if other.at(values) == atom.at(values) { result.at(values) == poly.at(values) }
    }
  }

  :nested(nest) = poly else return poly
  if atom.outranks(nest.atom) { return poly }
  factor = if nest.atom == atom { other } else { Poly.of_atom(nest.atom) }
  factor.mul(replaced(nest.times, atom, other)).add(replaced(nest.plus, atom, other))
}

// Divides a term by a factor of its coefficient, and by one of its atoms if that's given.
pub fn term_over(term: Poly, scale: Number, atom: Atom?) -> Poly {
  proved require is_term(term) and (atom is not some(wanted) or has_atom(term, wanted))
  proved require scale.exact() > 0 and exact_coefficient(term).floor_mod(scale.exact()) == 0
  claim every values: Values {
    factor = if atom is some(wanted) { wanted.at(values) } else { 1 }
    if term.allows(values) {
      result.allows(values) and term.at(values) == result.at(values) * scale.exact() * factor
    }
  }

  match term {
    :constant(n) => :constant(n.floor_div(scale))
    :nested(nest) if atom == nest.atom => term_over(nest.times, scale, none)
    :nested(nest) => nested(nest.atom, term_over(nest.times, scale, atom), zero)
  }
}

// A quotient and what's left over.
pub data Split { quotient: Poly, rest: Poly }

pub spec fn Split.splits(self, dividend: Poly, divisor: Poly) -> Bool {
  every values: Values {
    if dividend.allows(values) and divisor.allows(values) {
      @quotient.allows(values)
        and @rest.gives(values, dividend.at(values) - divisor.at(values) * @quotient.at(values))
    }
  }
}

// Long division, which takes out as many whole multiples of the divisor as it can. Coefficients
// are rounded toward 0, so that no term changes its sign.
pub fn long_division(dividend: Poly, divisor: Poly) -> Split {
  claim result.splits(dividend, divisor)

  long_division_led_by(divisor, dividend, divisor)
}

// The same, but each round cancels terms against the leading term of `leader`.
pub fn long_division_led_by(leader: Poly, dividend: Poly, divisor: Poly) -> Split {
  claim result.splits(dividend, divisor)

  var quotient = zero, rest = dividend
  for _ in 0..max_division_rounds {
    // The split is exact after every round, so it's safe to stop at any of them.
    invariant Split { quotient, rest }.splits(dividend, divisor)

    part = over_leading_term(rest, leader)
    if part == zero { break }
    quotient = quotient.add(part)
    rest = rest.sub(divisor.mul(part))
  }

  Split { quotient, rest }
}

// The quotient, if long division leaves nothing over.
pub fn exact_quotient(dividend: Poly, divisor: Poly) -> Poly? {
  claim if result is some(quotient) {
    every values: Values {
      if dividend.allows(values) and divisor.allows(values) {
        quotient.allows(values) and dividend.at(values) == divisor.at(values) * quotient.at(values)
      }
    }
  }

  split = long_division(dividend, divisor)
  if split.rest == zero { split.quotient } else { none }
}

pub fn is_multiple(a: Poly, b: Poly) -> Bool { exact_quotient(a, b) is not none }

fn over_leading_term(poly: Poly, divisor: Poly) -> Poly {
  claim is_made_from(result, poly)

  match divisor {
    :constant(n) => if n.sign() == 0 { zero } else { over_number(poly, n) }
    :nested(nest) => over_leading_term(cofactor(poly, nest.atom), nest.times)
  }
}

fn over_number(poly: Poly, divisor: Number) -> Poly {
  proved require divisor.exact() != 0
  claim is_made_from(result, poly)

  match poly {
    :constant(n) => :constant(n.truncated_div(divisor))
    :nested(nest) =>
      nested(nest.atom, over_number(nest.times, divisor), over_number(nest.plus, divisor))
  }
}

// Stands for `stride * steps + offset`.
pub data Progression { stride: Number, steps: Poly, offset: Number }

// Finds the largest stride that a polynomial's values keep to, as in 8 * (x + 2*y - 1) + 5 for
// 8*x + 16*y - 3. Returns none if that's 1, or if the polynomial is a constant.
pub fn progression(poly: Poly) -> Progression? {
  claim if result is some(found) {
    0 <= found.offset.exact() < found.stride.exact() and every values: Values {
      if poly.allows(values) {
        found.steps.allows(values)
          and poly.at(values)
            == found.stride.exact() * found.steps.at(values) + found.offset.exact()
      }
    }
  }

  constant = constant_term(poly)
  stride = content(poly.sub(:constant(constant)))
  if stride.is_below(:small(2)) { return none }
  offset = constant.floor_mod(stride)
  steps = try exact_quotient(poly.sub(:constant(offset)), :constant(stride))
  Progression { stride, steps, offset }
}
