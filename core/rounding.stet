// Recognizes a size that's been rounded to a multiple of a number, when that size is a division.
// Simplifying merges the two, so `((h + 7) // 8 + 3) // 4` is `(h + 31) // 32`. Neither atom's own
// limits then say that four of the second are at least `(h + 7) // 8`.
import ./atom { Atom, Division, Values, explain_division }
import ./floors
import ./limits { Limit, Side }
import ./poly { Poly, one }
import ./terms

// Says that an atom is `dividend // divisor`, though that isn't how it's defined.
pub data Rounding { atom: Atom, dividend: Poly, divisor: Poly }

pub spec fn Rounding.holds(self, values: Values) -> Bool {
  @dividend.allows(values)
    and @divisor.allows(values)
    and @divisor.at(values) > 0
    and @atom.allows(values)
    and @atom.at(values) == @dividend.at(values).floor_div(@divisor.at(values))
}

pub fn Rounding.limit(self, side: Side) -> Limit {
  claim every values: Values {
    if @holds(values) { result.holds(values) }
  }

  limits.of_quotient(Poly.of_atom(@atom), @dividend, @divisor, side)
}

// The ways in which the atom is a rounding of another in the polynomial, or another is one of it.
pub fn roundings(poly: Poly, atom: Atom) -> List<Rounding> {
  claim every each in result {
    every values: Values {
      if poly.allows(values) and atom.allows(values) { each.holds(values) }
    }
  }

  if atom is :unknown(_) { return [] }
  var found = List<Rounding>()
  for other in terms.atoms(poly).flat_map(divisions_behind) {
    prove terms.is_in(other, poly)
    if (rounding(other, atom) else rounding(atom, other)) is some(each) { found.push(each) }
  }

  found
}

// An index brings in the divisions in its size, once it's put at its limit.
fn divisions_behind(atom: Atom) -> List<Atom> {
  claim every other in result { terms.is_in(other, Poly.of_atom(atom)) }

  if atom is :unknown(unknown) { terms.atoms(unknown.declared.high) } else { [atom] }
}

fn rounding(fine: Atom, coarse: Atom) -> Rounding? {
  claim every values: Values {
    if fine.allows(values) and coarse.allows(values) and result is some(found) {
      found.holds(values)
    }
  }

  match (fine, coarse) {
    (:quotient(a), :quotient(b)) => of_quotient(a, b)
    (:remainder(a), :remainder(b)) => of_remainder(a, b)
    else => none
  }
}

// `(x + 24) // 32` is `(x // 8 + 3) // 4`.
fn of_quotient(fine: Frozen<Division>, coarse: Frozen<Division>) -> Rounding? {
  claim every values: Values {
    if Atom.quotient(fine).allows(values)
        and Atom.quotient(coarse).allows(values)
        and result is some(found) {
      found.holds(values)
    }
  }

  if not fine.has_positive_divisor or not coarse.has_positive_divisor { return none }
  divisor = try terms.exact_quotient(coarse.divisor, fine.divisor)
  if divisor == one or divisor is :nested(_) { return none }
  added = try terms.exact_quotient(coarse.dividend.sub(fine.dividend), fine.divisor)
  dividend = Poly.of_atom(:quotient(fine)).add(added)
  found = Rounding { atom: :quotient(coarse), dividend, divisor }
  prove every values: Values {
    if Atom.quotient(fine).allows(values) and Atom.quotient(coarse).allows(values) {
      found.holds(values)
    }
  } by {
    floors.multiple_comes_out(fine.dividend.at(values), fine.divisor.at(values), added.at(values))
    floors.in_two_stages(
      coarse.dividend.at(values),
      fine.divisor.at(values),
      found.divisor.at(values),
    )
  }

  found
}

// `(x // 4) % 2` is `(x % 8) // 4`.
fn of_remainder(fine: Frozen<Division>, coarse: Frozen<Division>) -> Rounding? {
  claim every values: Values {
    if Atom.remainder(fine).allows(values)
        and Atom.remainder(coarse).allows(values)
        and result is some(found) {
      found.holds(values)
    }
  }

  :nested(nest) = coarse.dividend else return none
  :quotient(inner) = nest.atom else return none
  divisor = inner.divisor
  if not fine.has_positive_divisor or not inner.has_positive_divisor { return none }
  if nest.times != one or divisor is :nested(_) { return none }
  if fine.divisor != divisor.mul(coarse.divisor) { return none }
  if fine.dividend != inner.dividend.add(divisor.mul(nest.plus)) { return none }
  found = Rounding { atom: :remainder(coarse), dividend: Poly.of_atom(:remainder(fine)), divisor }
  prove every values: Values {
    if Atom.remainder(fine).allows(values) and Atom.remainder(coarse).allows(values) {
      found.holds(values)
    }
  } by {
    explain_division(fine, values)
    explain_division(coarse, values)
    explain_division(inner, values)
    floors.multiple_comes_out(inner.dividend.at(values), divisor.at(values), nest.plus.at(values))
    floors.digit_either_way(fine.dividend.at(values), divisor.at(values), coarse.divisor.at(values))
  }

  found
}
