// Looks at a division again, in ways that are only worth their time when a sum is being joined.
import ./atom { Division, Values }
import ./division {
  Parts, by_range, divide, divide_by_positive, factors_to_cancel, take_out_multiples,
}
import ./poly { Poly, zero }
import ./prover
import ./terms

// A product of k factors has 2^k divisors, so only this many are searched for smaller ones.
const max_factorings = 64

// Takes out the multiples that were left in a dividend, because it's an offset or they'd be copies.
// Returns those multiples, and the parts of what's left.
pub fn reduced(division: Division) -> (Poly, Parts)? {
  claim if result is some((multiples, of_rest)) {
    every values: Values {
      if division.dividend.allows(values) and division.divisor.allows(values) {
        (a, b) = (division.dividend.at(values), division.divisor.at(values))
        multiples.allows(values)
          and of_rest.quotient.gives(values, a.floor_div(b) - multiples.at(values))
          and of_rest.remainder.gives(values, a.floor_mod(b))
      }
    }
  }

  (a, b) = (division.dividend, division.divisor)
  split = take_out_multiples(a, b)
  if split.quotient == zero { return none }
  (split.quotient, try divide(split.rest, b))
}

// Whether `a // b` is found to be 0 by counting rows, for some width that's a factor of `b`. The
// prover can show that `i // w` is below `h`, and still miss that `i` is below `h*w`.
pub fn fits_in_rows(a: Poly, b: Poly) -> Bool {
  claim every values: Values {
    if result and a.allows(values) and b.allows(values) and b.at(values) > 0 {
      a.at(values).floor_div(b.at(values)) == 0
    }
  }

  for width in factors_of(b) {
    if not prover.is_positive(width) { continue }
    most = terms.exact_quotient(b, width) else continue
    row = divide_by_positive(a, width, 0).quotient
    for height in factors_of(most) {
      if terms.is_multiple(most, height) and by_range(row, height)?.quotient == zero { return true }
    }
  }

  false
}

// The polynomial, and what's left of it once some of its factors are taken out.
fn factors_of(product: Poly) -> List<Poly> {
  claim every factor in result { terms.is_made_from(factor, product) }

  var found: List<Poly> = [product]
  for at in 0..max_factorings {
    whole = found.get(at) else break
    steps = terms.atoms(whole).map(atom => Poly.of_int(atom.step()))
    for factor in factors_to_cancel(zero, whole) + steps {
      if terms.exact_quotient(whole, factor) is some(rest) { found.push_unique(rest) }
    }
  }

  found
}
