// Puts the parts of a division back together when they meet in a sum, as in `w*(i // w) + i % w`.
//
// Each rule trades part of the sum for something equal, and the trade is kept if the sum gets
// lighter. So a rule may guess freely where it applies.
import ./atom { Atom, Division, Values, explain_division }
import ./division { divide, parts_of }
import ./floors
import ./poly { Poly, zero }
import ./terms
import ./weight { weight }

// Whether `new` can stand in for `poly`.
pub spec fn is_same(new: Poly, poly: Poly) -> Bool {
  every values: Values {
    if poly.allows(values) { new.gives(values, poly.at(values)) }
  }
}

// A division whose quotient or remainder is in a sum, with what multiplies it there.
data Use { division: Frozen<Division>, times: Poly }

spec fn Use.is_in(self, sum: Poly) -> Bool {
  every values: Values {
    if sum.allows(values) {
      @division.dividend.allows(values)
        and @division.divisor.allows(values)
        and @times.allows(values)
    }
  }
}

// allow(may-not-terminate): it only recurses on the dividend of one of the polynomial's atoms.
pub fn rejoin(poly: Poly) -> Poly {
  claim is_same(result, poly)

  var best = poly
  while lighter(best) is some(next) {
    invariant is_same(best, poly)

    best = next
  }

  best
}

fn lighter(sum: Poly) -> Poly? {
  claim if result is some(new) { is_same(new, sum) }

  var quotients = List<Use>(), remainders = List<Use>()
  for atom in terms.atoms(sum) {
    invariant every use in quotients { use.is_in(sum) }
    invariant every use in remainders { use.is_in(sum) }

    match atom {
      :unknown(_) => {}
      :quotient(division) => quotients.push(use_of(sum, atom, division))
      :remainder(division) => remainders.push(use_of(sum, atom, division))
    }
  }

  for remainder in remainders {
    if without_remainder(sum, remainder) is some(new) { return new }
  }

  for quotient in quotients {
    if without_quotient(sum, quotient) is some(new) { return new }
  }

  for low in remainders {
    wanted = low.times.mul(low.division.divisor)
    for high in remainders {
      if high.times == wanted and join_digits(sum, low, high) is some(new) { return new }
    }
  }

  for upper in quotients {
    for lower in quotients {
      if split_again(sum, lower, upper) is some(new) { return new }
    }
  }

  for whole in remainders {
    for upper in remainders {
      if drop_digit(sum, whole, upper) is some(new) { return new }
    }
  }

  none
}

fn use_of(sum: Poly, atom: Atom, division: Frozen<Division>) -> Use {
  claim if terms.is_in(atom, sum)
      and (atom == :quotient(division) or atom == :remainder(division)) {
    result.is_in(sum)
  } by {
    prove every values: Values {
      if atom.allows(values) {
        division.dividend.allows(values) and division.divisor.allows(values)
      }
    } by {
      explain_division(division, values)
    }
  }

  Use { division, times: terms.cofactor(sum, atom) }
}

// Puts `times * to` in place of `times * from`, if that makes the sum lighter.
fn trade(sum: Poly, times: Poly, from: Poly, to: Poly) -> Poly? {
  claim if result is some(new) {
    every values: Values {
      if sum.allows(values)
          and times.allows(values)
          and from.allows(values)
          and to.gives(values, from.at(values)) {
        new.gives(values, sum.at(values))
      }
    }
  }

  new = sum.add(times.mul(to.sub(from)))
  if weight(new).is_below(weight(sum)) { new } else { none }
}

// `a % b` is `a - b*(a // b)`.
fn without_remainder(sum: Poly, remainder: Use) -> Poly? {
  claim if remainder.is_in(sum) and result is some(new) { is_same(new, sum) }

  Use { division, times } = remainder
  from = Poly.of_atom(:remainder(division))
  to = division.dividend.sub(division.divisor.mul(parts_of(division).quotient))
  prove every values: Values {
    if remainder.is_in(sum) and sum.allows(values) {
      from.allows(values) and to.gives(values, from.at(values))
    }
  } by {
    explain_division(division, values)
  }

  trade(sum, times, from, to)
}

// `b*(a // b)` is `a - a % b`.
fn without_quotient(sum: Poly, quotient: Use) -> Poly? {
  claim if quotient.is_in(sum) and result is some(new) { is_same(new, sum) }

  division = quotient.division
  times = terms.long_division(quotient.times, division.divisor).quotient
  if times == zero { return none }
  from = division.divisor.mul(Poly.of_atom(:quotient(division)))
  to = division.dividend.sub(parts_of(division).remainder)
  prove every values: Values {
    if quotient.is_in(sum) and sum.allows(values) {
      from.allows(values) and to.gives(values, from.at(values))
    }
  } by {
    explain_division(division, values)
  }

  trade(sum, times, from, to)
}

// `b*((a // b) % c) + a % b` is `a % (b*c)`.
fn join_digits(sum: Poly, low: Use, high: Use) -> Poly? {
  claim if low.is_in(sum) and high.is_in(sum) and result is some(new) { is_same(new, sum) }

  if not low.division.has_positive_divisor or not high.division.has_positive_divisor { return none }
  (place, base) = (low.division.divisor, high.division.divisor)
  low_digit = Poly.of_atom(:remainder(low.division))
  apart = place.mul(high.division.dividend).add(low_digit)
  whole = rejoin(apart)
  if whole == apart { return none }
  from = place.mul(Poly.of_atom(:remainder(high.division))).add(low_digit)
  to = (try divide(whole, place.mul(base))).remainder
  prove every values: Values {
    if low.is_in(sum) and high.is_in(sum) and sum.allows(values) {
      from.allows(values) and to.gives(values, from.at(values))
    }
  } by {
    explain_division(low.division, values)
    explain_division(high.division, values)
    floors.two_digits(
      high.division.dividend.at(values),
      low_digit.at(values),
      place.at(values),
      base.at(values),
    )
  }

  trade(sum, low.times, from, to)
}

// `a // b - c*(a // (b*c))` is `(a // b) % c`.
fn split_again(sum: Poly, lower: Use, upper: Use) -> Poly? {
  claim if lower.is_in(sum) and upper.is_in(sum) and result is some(new) { is_same(new, sum) }

  if not have_opposite_signs(lower, upper) { return none }
  base = try terms.exact_quotient(upper.division.divisor, lower.division.divisor)
  times = try terms.exact_quotient(upper.times.neg(), base)
  whole = (try divide(upper.division.dividend, lower.division.divisor)).quotient
  keep_remainder(sum, times, whole, base)
}

// `a % (b*c) - b*((a // b) % c)` is `a % b`.
fn drop_digit(sum: Poly, whole: Use, upper: Use) -> Poly? {
  claim if whole.is_in(sum) and upper.is_in(sum) and result is some(new) { is_same(new, sum) }

  if not have_opposite_signs(whole, upper) { return none }
  place = try terms.exact_quotient(whole.division.divisor, upper.division.divisor)
  times = try terms.exact_quotient(upper.times.neg(), place)
  both = Poly.of_atom(:remainder(whole.division))
  prove every values: Values {
    if whole.is_in(sum) and sum.allows(values) { both.allows(values) }
  } by {
    explain_division(whole.division, values)
  }

  keep_remainder(sum, times, both, place)
}

fn have_opposite_signs(a: Use, b: Use) -> Bool {
  terms.leading_coefficient(a.times).sign() != terms.leading_coefficient(b.times).sign()
}

// Trades `a - b*(a // b)` for `a % b`.
fn keep_remainder(sum: Poly, times: Poly, a: Poly, b: Poly) -> Poly? {
  claim if result is some(new) {
    every values: Values {
      if sum.allows(values) and times.allows(values) and a.allows(values) and b.allows(values) {
        new.gives(values, sum.at(values))
      }
    }
  }

  parts = try divide(a, b)
  trade(sum, times, a.sub(b.mul(parts.quotient)), parts.remainder)
}
