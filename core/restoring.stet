// Simplifying takes multiples out of a dividend and cancels factors, which lets more cancel later
// but can read badly. This puts them back for printing, where that's shorter.
import ./atom { Atom, Division, Values, explain_division }
import ./cutting { cuts_across }
import ./factoring { Grouping }
import ./floors
import ./number { Number }
import ./offsets { is_in_strides }
import ./poly { Poly, zero }
import ./terms
import ./weight { weight }

// A division as it will be written, which needn't be how its atom holds it.
pub data Fraction { dividend: Poly, divisor: Poly }

fn Fraction.weight(self) -> Number { weight(@dividend).add(weight(@divisor)) }

pub spec fn Fraction.allows(self, values: Values) -> Bool {
  @dividend.allows(values) and @divisor.allows(values) and @divisor.at(values) != 0
}

pub spec fn Fraction.has_quotient(self, values: Values, n: Int) -> Bool {
  @allows(values) and @dividend.at(values).floor_div(@divisor.at(values)) == n
}

pub spec fn Fraction.has_remainder(self, values: Values, n: Int) -> Bool {
  @allows(values) and @dividend.at(values).floor_mod(@divisor.at(values)) == n
}

// Groups a quotient with the terms that are shorter inside its dividend, as the 1 is in
// `(x + 3) // 4 - 1`. Returns that grouping, and the one division that its factor equals.
pub fn absorb(poly: Poly, division: Frozen<Division>) -> (Grouping, Fraction)? {
  claim if terms.is_in(:quotient(division), poly) and result is some((grouping, fraction)) {
    grouping.is_of(poly) and every values: Values {
      if poly.allows(values) { fraction.has_quotient(values, grouping.factor.at(values)) }
    }
  }

  (a, b) = (division.dividend, division.divisor)
  if cuts_across(b, a) { return none }
  quotient = Poly.of_atom(:quotient(division))
  times = terms.cofactor(poly, :quotient(division))

  // In a power such as `(q - 1)*(q - 1)`, the terms beside the quotient don't belong to one factor.
  if terms.cofactor(times, :quotient(division)) != zero { return none }
  strides = column_strides(poly, b)
  var absorbed = zero
  for term in terms.terms(terms.long_division(poly, times).quotient) {
    invariant terms.is_made_from(absorbed, poly)

    // Another axis would be multiplied by the divisor in there, and could outgrow its array.
    if division.is_of_index() and is_axis(term) { continue }

    // So would a loop that's been put above the remainder's axis.
    is_above = strides.any(stride => terms.is_multiple(times.mul(term), stride))
    if is_above and terms.atoms(term).any(offsets.has_index) { continue }
    is_shorter = weight(a.add(b.mul(term))).is_below(weight(a).add(weight(term)))
    if is_shorter and weight(poly.sub(times.mul(term))).is_below(weight(poly)) {
      absorbed = absorbed.add(term)
    }
  }

  if absorbed == zero { return none }
  factor = quotient.add(absorbed)
  rest = poly.sub(times.mul(factor))
  fraction = Fraction { dividend: a.add(b.mul(absorbed)), divisor: b }

  // Each piece has to be simpler than what it's part of, or taking them apart might never end.
  if not fraction.weight().is_below(weight(factor)) { return none }
  if rest != zero and not weight(times.mul(factor)).is_below(weight(poly)) { return none }
  prove every values: Values {
    if poly.allows(values) and Atom.quotient(division).allows(values) {
      fraction.has_quotient(values, factor.at(values))
    }
  } by {
    floors.multiple_comes_out(a.at(values), b.at(values), absorbed.at(values))
  }

  (Grouping { times, factor, rest }, fraction)
}

// Whether the term is an index's axis times its stride.
fn is_axis(term: Poly) -> Bool {
  term is :nested(_) and offsets.strides_if_split(term) is not none
}

// The strides of the polynomial's remainders by this width, apart from those that are numbers.
fn column_strides(poly: Poly, width: Poly) -> List<Poly> {
  terms.atoms(poly)
    .filter(atom => atom is :remainder(column) and column.is_of_index() and column.divisor == width)
    .map(atom => terms.cofactor(poly, atom))
    .filter(stride => stride is :nested(_))
}

// The least number that the dividend has to be multiplied by for the atom to be a whole unknown.
fn missing_step(dividend: Poly, atom: Atom) -> Int {
  claim result > 0

  step = atom.step()
  step / terms.content(terms.cofactor(dividend, atom)).factor_shared_with(step)
}

// If `n` is a multiple of 8, this turns `(n // 8) // 2` into `n // 16`. An offset isn't scaled for
// the sake of a size in its strides, since it would outgrow its array.
pub fn shortest_quotient(plain: Fraction) -> Fraction {
  claim every values: Values {
    if plain.allows(values) {
      result.has_quotient(values, plain.dividend.at(values).floor_div(plain.divisor.at(values)))
    }
  }

  for atom in terms.atoms(plain.dividend) {
    scale = missing_step(plain.dividend, atom)
    if scale == 1 or is_in_strides(atom, plain.dividend) { continue }
    scaled = plain.scaled(:small(scale))
    if scaled.weight().is_below(plain.weight()) { return scaled }
  }

  plain
}

// If `n` is a multiple of 8, this turns `2*((n // 8) % 3)` into `n % 6`. Returns how much of the
// coefficient it took, and the fraction whose remainder is that many times the plain one.
pub fn shortest_remainder(plain: Fraction, coefficient: Number) -> (Number, Fraction) {
  claim result.0.exact() > 0 and coefficient.exact().floor_mod(result.0.exact()) == 0
  claim every values: Values {
    if plain.allows(values) {
      result.1.has_remainder(
        values,
        result.0.exact() * plain.dividend.at(values).floor_mod(plain.divisor.at(values)),
      )
    }
  }

  for atom in terms.atoms(plain.dividend) {
    if atom.step() == 1 or is_in_strides(atom, plain.dividend) { continue }
    scale = Number.small(coefficient.factor_shared_with(missing_step(plain.dividend, atom)))
    scaled = plain.scaled(scale)
    whole = with_whole_unknown(scaled, atom)

    // `8*(n % 5)` is longer than `(3*n) % 40`, but doesn't multiply `n`.
    times = terms.leading_coefficient(terms.cofactor(scaled.dividend, atom))
    if whole is none
        and Number.small(atom.step()).is_below(times)
        and with_whole_unknown(plain, atom) is some(unscaled)
        and unscaled.weight().is_below(plain.weight()) {
      return (number.one, unscaled)
    }

    best = whole else scaled
    is_coefficient_gone = scale == coefficient.abs() and scale != number.one
    if best.weight().is_below(plain.weight())
        or (is_coefficient_gone and best.weight() == plain.weight()) {
      return (scale, best)
    }
  }

  (number.one, plain)
}

// Adds the multiple of the divisor that makes the atom's term a whole unknown, if there is one.
fn with_whole_unknown(plain: Fraction, atom: Atom) -> Fraction? {
  claim every values: Values {
    if plain.allows(values) and atom.allows(values) and result is some(whole) {
      whole.has_remainder(values, plain.dividend.at(values).floor_mod(plain.divisor.at(values)))
    }
  }

  Fraction { dividend, divisor } = plain
  if cuts_across(divisor, dividend) { return none }
  missing = Poly.of_int(atom.step()).sub(terms.cofactor(dividend, atom))
  times = (try terms.exact_quotient(missing, divisor)).mul(Poly.of_atom(atom))
  whole = Fraction { dividend: dividend.add(divisor.mul(times)), divisor }

  whole
}

fn Fraction.scaled(self, scale: Number) -> Fraction {
  claim every values: Values {
    if @allows(values) and scale.exact() > 0 {
      (a, b) = (@dividend.at(values), @divisor.at(values))
      result.has_quotient(values, a.floor_div(b))
        and result.has_remainder(values, scale.exact() * a.floor_mod(b))
    }
  } by {
    floors.both_scaled(@dividend.at(values), @divisor.at(values), scale.exact())
  }

  Fraction { dividend: @dividend.mul(:constant(scale)), divisor: @divisor.mul(:constant(scale)) }
}
