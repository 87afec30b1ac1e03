// Finds factors that some of a polynomial's terms share, to undo multiplying out.
import ./atom { Atom, Values, fingerprint_of }
import ./number { Number }
import ./poly { Poly, nested, zero }
import ./terms { ByAtom, is_made_from }
import ./weight { weight }

// Stands for `times * factor + rest`.
pub data Grouping { times: Poly, factor: Poly, rest: Poly }

pub spec fn Grouping.is_of(self, poly: Poly) -> Bool {
  every values: Values {
    if poly.allows(values) {
      @times.allows(values)
        and @factor.allows(values)
        and @rest.gives(values, poly.at(values) - @factor.at(values) * @times.at(values))
    }
  }
}

// Some of a polynomial's terms as `times * factor`, and how much lighter it is if it's written that
// way. What's left over isn't worked out, since that takes as long as the polynomial is.
pub data Product { times: Poly, factor: Poly, saving: Number }

pub fn Product.expanded(self) -> Poly { @factor.mul(@times) }

// Some ways to take a factor out of the polynomial, or out of part of it.
pub fn products(poly: Poly) -> List<Product> {
  claim every product in result {
    is_made_from(product.times, poly) and is_made_from(product.factor, poly)
  }

  if has_nothing_shared(poly) { return [] }
  sum = IndexedSum.of(poly)
  var found = List<Product>()
  for factor in sum.factors_to_take_out() {
    dividend = if factor is :nested(nest) { sum.by_atom.terms_with(nest.atom) } else { poly }
    times = terms.long_division(dividend, factor).quotient
    if times is :nested(_) {
      found.push(Product { times, factor, saving: sum.saving(times, factor) })
    }
  }

  found
}

// Whether it's a sum whose terms have no atom or number in common, as a dot product is.
fn has_nothing_shared(poly: Poly) -> Bool {
  poly is :nested(nest)
    and nest.plus != zero
    and terms.content(poly) == number.one
    and not terms.repeats_an_atom(poly)
}

// Some sums that are factors of the polynomial, as `q + 1` is of `3*q + 3` and of `q*q + 2*q + 1`.
pub fn sums_dividing(poly: Poly) -> List<Poly> {
  claim every factor in result { is_made_from(factor, poly) }

  if terms.terms(poly).size < 2 { return [] }
  (IndexedSum.of(poly).factors_to_take_out() + [terms.primitive(poly)]).filter(
    factor => factor != poly and terms.terms(factor).size > 1 and terms.is_multiple(poly, factor)
  )
}

// A polynomial whose terms can be found by their atoms' fingerprints. A long sum has about as many
// likely factors as terms, so trying one has to look at just the terms that it touches.
type IndexedSum {
  poly: Poly,
  by_atom: ByAtom,
  // What multiplies each atom, in the terms where it's the highest.
  led_by: Map<u64, Poly>,
  constant: Poly,
}
  claim @by_atom.poly == @poly

fn IndexedSum.of(poly: Poly) -> IndexedSum {
  claim result.poly == poly

  var led_by = Map<u64, Poly>(), rest = poly
  while rest is :nested(nest) {
    led_by[nest.atom.summary().fingerprint] = nest.times
    rest = nest.plus
  }

  IndexedSum { poly, by_atom: ByAtom.of(poly), led_by, constant: rest }
}

// The terms that could change if `other` were subtracted.
fn IndexedSum.terms_near(self, other: Poly) -> Poly {
  :nested(nest) = other else return @constant
  nested(nest.atom, @led_by.get(nest.atom.summary().fingerprint) else zero, @terms_near(nest.plus))
}

fn IndexedSum.saving(self, times: Poly, factor: Poly) -> Number {
  product = factor.mul(times)
  near = @terms_near(product)
  weight(near).sub(weight(times).add(weight(factor)).add(weight(near.sub(product))))
}

// The coefficients' common divisor, and each atom that's in a product, and what multiplies it. In
// `h*w + 2*h + 2*w + 4`, `h` is multiplied by `w + 2`.
fn IndexedSum.factors_to_take_out(self) -> List<Poly> {
  claim every factor in result { is_made_from(factor, @poly) }

  var factors = List<Poly>(), seen = Set<u64>()
  content = terms.content(@poly)

  // A step is part of a coefficient, and taking it out would turn `n` into `8*(n // 8)`.
  if number.one.is_below(content) and terms.atoms(@poly).all(atom => atom.step() == 1) {
    factors.push(:constant(content))
  }

  for term in terms.terms(@poly) {
    if terms.size(term) < 2 { continue }
    for atom in terms.atoms(term) {
      sharing = @by_atom.terms_with(atom)

      // Nothing is gained by taking an atom out of just one term of a sum.
      if sharing == term and term != @poly { continue }
      whole = Poly.of_atom(atom).mul(Poly.of_int(atom.step()))
      if not seen.add(fingerprint_of(whole)) { continue }
      factors.push(whole)
      stride = terms.primitive(terms.cofactor(sharing, atom))
      if terms.terms(stride).size > 1 and seen.add(fingerprint_of(stride)) { factors.push(stride) }
      if base_of_power(sharing, atom) is some(base) and seen.add(fingerprint_of(base)) {
        factors.push(base)
      }
    }
  }

  factors
}

// The sum whose power would have the atom's two highest terms, as `x - 2` has in `x*x - 4*x + 4`.
fn base_of_power(poly: Poly, atom: Atom) -> Poly? {
  claim every values: Values {
    if poly.allows(values) and atom.allows(values) and result is some(base) { base.allows(values) }
  }

  // The nth power of `x + c`, divided by `x` all but once, is `x + n*c`.
  var linear = poly, power = 1
  for count in 1..terms.size(poly) {
    lower = terms.cofactor(linear, atom)
    if terms.cofactor(lower, atom) == zero { break }
    (linear, power) = (lower, count + 1)
  }

  if power == 1 { return none }
  scale = terms.cofactor(linear, atom)
  scaled = linear.add(scale.mul(Poly.of_atom(atom)).mul(Poly.of_int(power - 1)))
  base = terms.primitive(terms.long_division(scaled, terms.primitive(scale)).quotient)
  if terms.terms(base).size > 1 { base } else { none }
}
