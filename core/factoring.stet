// Finds factors that some of a polynomial's terms share, to undo multiplying out.
import ./atom { Atom, Values }
import ./number { Number }
import ./poly { Poly, zero }
import ./terms { is_made_from }
import ./weight { weight }

// Stands for `times * factor + rest`.
pub data Grouping { times: Poly, factor: Poly, rest: Poly }

pub spec fn Grouping.is_of(self, poly: Poly) -> Bool {
  every values: Values {
    if poly.allows(values) {
      @times.allows(values)
        and @factor.allows(values)
        and @rest.gives(values, poly.at(values) - @factor.at(values) * @times.at(values))
    }
  }
}

pub fn Grouping.weight(self) -> Number { weight(@times).add(weight(@factor)).add(weight(@rest)) }

// Some ways to take a factor out of the polynomial, or out of part of it.
pub fn groupings(poly: Poly) -> List<Grouping> {
  claim every grouping in result { grouping.is_of(poly) }

  var found = List<Grouping>()
  for factor in likely_factors(poly) {
    split = terms.long_division(poly, factor)
    if split.quotient is :nested(_) {
      found.push(Grouping { times: split.quotient, factor, rest: split.rest })
    }
  }

  found
}

// Some sums that are factors of the polynomial, as `q + 1` is of `3*q + 3` and of `q*q + 2*q + 1`.
pub fn sums_dividing(poly: Poly) -> List<Poly> {
  claim every factor in result { is_made_from(factor, poly) }

  if terms.terms(poly).size < 2 { return [] }
  (likely_factors(poly) + [terms.primitive(poly)]).filter(
    factor => factor != poly and terms.terms(factor).size > 1 and terms.is_multiple(poly, factor)
  )
}

// The coefficients' common divisor, and each atom that's in a product, and what multiplies it. In
// `h*w + 2*h + 2*w + 4`, `h` is multiplied by `w + 2`.
fn likely_factors(poly: Poly) -> List<Poly> {
  claim every factor in result { is_made_from(factor, poly) }

  var factors = List<Poly>()
  content = terms.content(poly)

  // A step is part of a coefficient, and taking it out would turn `n` into `8*(n // 8)`.
  has_steps = terms.atoms(poly).any(atom => atom.step() > 1)
  if number.one.is_below(content) and not has_steps { factors.push(:constant(content)) }
  for term in terms.terms(poly) {
    if terms.size(term) < 2 { continue }
    for atom in terms.atoms(term) {
      whole = Poly.of_atom(atom).mul(Poly.of_int(atom.step()))
      if factors.has(whole) { continue }
      factors.push(whole)
      stride = terms.primitive(terms.cofactor(poly, atom))
      if terms.terms(stride).size > 1 { factors.push_unique(stride) }
      if base_of_power(poly, atom) is some(base) { factors.push_unique(base) }
    }
  }

  factors
}

// The sum whose power would have the atom's two highest terms, as `x - 2` has in `x*x - 4*x + 4`.
fn base_of_power(poly: Poly, atom: Atom) -> Poly? {
  claim if terms.is_in(atom, poly) and result is some(base) { is_made_from(base, poly) }

  // The nth power of `x + c`, divided by `x` all but once, is `x + n*c`.
  var linear = poly, power = 1
  for count in 1..terms.size(poly) {
    lower = terms.cofactor(linear, atom)
    if terms.cofactor(lower, atom) == zero { break }
    (linear, power) = (lower, count + 1)
  }

  if power == 1 { return none }
  scale = terms.cofactor(linear, atom)
  scaled = linear.add(scale.mul(Poly.of_atom(atom)).mul(Poly.of_int(power - 1)))
  base = terms.primitive(terms.long_division(scaled, terms.primitive(scale)).quotient)
  if terms.terms(base).size > 1 { base } else { none }
}
