// Turns a polynomial back into the operations that a person would write, one at a time.
import ./atom { Atom, Extreme, Pick, Unknown, Values, depth_of, explain_division }
import ./factoring { Grouping, Product, products }
import ./floors
import ./number { Number }
import ./offsets { Axes }
import ./poly { Poly, one, zero }
import ./restoring { Fraction }
import ./safe_steps { has_plain_start, is_safe_offset }
import ./samples { is_likely_nonnegative }
import ./terms
import ./weight { weight }

pub type Operator = add | sub | mul | floor_div | floor_mod | min | max

pub table operator_for(pick: Pick) -> Operator {
  :min => :min
  :max => :max
}

// Whether `a` and `b` give `n` by this operation, without dividing by 0.
pub spec fn Operator.gives(self, a: Int, b: Int, n: Int) -> Bool {
  match self {
    :add => n == a + b
    :sub => n == a - b
    :mul => n == a * b
    :floor_div => b != 0 and n == a.floor_div(b)
    :floor_mod => b != 0 and n == a.floor_mod(b)
    :min => n == min(a, b)
    :max => n == max(a, b)
  }
}

// A polynomial's last operation.
pub type Outline = constant(Number) | unknown(Text) | neg(Poly) | binary(Operator, Poly, Poly)

pub spec fn Outline.gives(self, values: Values, n: Int) -> Bool {
  match self {
    :constant(number) => number.exact() == n
    :unknown(name) => values.get(name) == n
    :neg(operand) => operand.gives(values, -n)
    :binary(operator, left, right) => left.allows(values)
      and right.allows(values)
      and operator.gives(left.at(values), right.at(values), n)
  }
}

pub spec fn Outline.computes(self, poly: Poly) -> Bool {
  every values: Values {
    if poly.allows(values) { @gives(values, poly.at(values)) }
  }
}

pub fn outline(poly: Poly) -> Outline {
  claim result.computes(poly)

  shortest = shortest_outline(poly)
  axes = safe_steps.axes_needing_care(poly) else return shortest
  if stays_inside(shortest, axes) { return shortest }

  // The start comes first, and then one axis is added at a time, as in `w - 2 + i`.
  axis = safe_steps.last_axis(poly, axes) else return shortest
  (part, stride) = (Poly.of_atom(axis), terms.cofactor(poly, axis))
  last = part.mul(stride)
  if last != poly { return :binary(:add, poly.sub(last), last) }

  // An axis with a known divisor takes that out of its stride, so that it's a whole unknown.
  step = Poly.of_int(axis.step())
  shorter = terms.exact_quotient(stride, step) else return ordered_product(stride, part)
  if shorter == one { shortest } else { ordered_product(shorter, part.mul(step)) }
}

// Whether the operands of an offset's last step are smaller offsets.
fn stays_inside(step: Outline, axes: Axes) -> Bool {
  match step {
    // A sum on the right gets no parentheses, so the text adds its terms to the left one by one.
    :binary(:add, left, right) =>
      is_safe_offset(left, axes) and is_safe_offset(right, axes) and has_plain_start(right, axes)
    :binary(:sub, left, right) => is_safe_offset(left, axes)
      and is_safe_offset(right.neg(), axes)
      and not axes.are_used_in(right)
    :binary(:mul, left, right) => is_safe_offset(left, axes) and is_safe_offset(right, axes)
    :neg(_) => false
    else => true
  }
}

fn shortest_outline(poly: Poly) -> Outline {
  claim result.computes(poly)

  if poly is :constant(n) { return :constant(n) }
  parts = terms.terms(poly)
  if parts.size == 1 { return outline_product(poly) }
  for atom in terms.atoms(poly) {
    if atom is :quotient(division)
        and restoring.absorb(poly, division) is some((grouping, fraction)) {
      return if grouping.factor == poly {
        outline_quotient(fraction)
      } else {
        outline_grouping(poly, grouping)
      }
    }
  }

  if best_grouping(poly) is some(grouping) { return outline_grouping(poly, unsigned(grouping)) }
  outline_sum(poly, last_term(parts))
}

// The lightest way to take out a factor, if any makes the polynomial shorter. One that leaves
// nothing over comes first.
fn best_grouping(poly: Poly) -> Grouping? {
  claim if result is some(grouping) { grouping.is_of(poly) }

  whole = weight(poly)
  shorter = products(poly).filter(product => product.saving.sign() > 0)
  exact = shorter.filter(product => product.expanded() == poly)

  // Both operands have to be simpler than the whole, or taking them apart might never end.
  best = try (lightest(exact) else lightest(shorter.filter(product => {
    part = product.expanded()
    weight(part).is_below(whole) or (weight(part) == whole and is_product(part))
  })))

  Grouping { times: best.times, factor: best.factor, rest: poly.sub(best.expanded()) }
}

// Of two that weigh the same, the one that keeps the factors in order is better.
fn lightest(choices: [Product]) -> Product? {
  claim if result is some(product) { choices.has(product) }

  try choices.max_by(product => (product.saving.sort_key(), last_place(product)))
}

// Turns `-w*(x - y)` into `w*(y - x)`.
fn unsigned(grouping: Grouping) -> Grouping {
  claim every poly: Poly {
    if grouping.is_of(poly) { result.is_of(poly) }
  }

  Grouping { times, factor, rest } = grouping
  if not is_written_with_minus(times) or not terms.terms(factor).any(is_written_with_minus) {
    return grouping
  }

  Grouping { times: times.neg(), factor: factor.neg(), rest }
}

fn last_place(product: Product) -> (Bool, Int, Text) {
  (a, b) = (place_in_product(product.times), place_in_product(product.factor))
  if a < b { b } else { a }
}

fn is_product(poly: Poly) -> Bool {
  products(poly).any(product => product.saving.sign() > 0 and product.expanded() == poly)
}

fn outline_grouping(poly: Poly, grouping: Grouping) -> Outline {
  claim if grouping.is_of(poly) { result.computes(poly) }

  Grouping { times, factor, rest } = grouping
  product = poly.sub(rest)
  has_minus = is_written_with_minus(times) and not (times is :nested(_) and hides_its_sign(product))
  if rest == zero {
    if has_minus { return :neg(poly.neg()) }
    (a, b) = positive_factors(times, factor)
    return ordered_product(a, b)
  }

  if has_minus and not is_written_with_minus(rest) { return :binary(:sub, rest, product.neg()) }
  if not is_written_with_minus(rest) { return :binary(:add, product, rest) }

  // `a*b - c - 1` is shorter than `a*b - (c + 1)`.
  constant = Poly.constant(terms.constant_term(rest))
  if constant != zero and terms.terms(rest).size == 2 { return outline_sum(poly, constant) }
  :binary(:sub, product, rest.neg())
}

// Guesses whether it's never negative, though it has a quotient that's never positive. A size
// that's rounded up as `-(-h // 8)` has one, and the minus sign has to stay with it. Otherwise an
// offset would be written `column - row*((-h) // 8)`, with a step below 0.
fn hides_its_sign(poly: Poly) -> Bool {
  terms.atoms(poly).any(atom => atom is :quotient(_) and is_likely_negated_in(poly, atom))
    and is_likely_nonnegative(poly)
}

// Guesses whether the quotient is never positive, as `(-h) // 8` isn't. Nor is `(h - 129) // 8`,
// but that's kept as another quotient less a number, and only shows in what multiplies it.
fn is_likely_negated_in(poly: Poly, quotient: Atom) -> Bool {
  quotient.summary().range.high.sign() <= 0
    or (terms.terms(poly).size > 1 and is_likely_nonnegative(terms.cofactor(poly, quotient).neg()))
}

// Negates both factors of such a product, if they're the negative ones.
fn positive_factors(a: Poly, b: Poly) -> (Poly, Poly) {
  claim every values: Values {
    if a.allows(values) and b.allows(values) {
      result.0.allows(values)
        and result.1.allows(values)
        and result.0.at(values) * result.1.at(values) == a.at(values) * b.at(values)
    }
  }

  are_negative = [a, b].all(factor => factor is :nested(_) and is_likely_nonnegative(factor.neg()))
  if are_negative and hides_its_sign(a.mul(b)) { (a.neg(), b.neg()) } else { (a, b) }
}

fn ordered_product(a: Poly, b: Poly) -> Outline {
  if place_in_product(b) < place_in_product(a) { :binary(:mul, b, a) } else { :binary(:mul, a, b) }
}

// A number goes first, and then the deepest factor, as in `4*row*width`.
fn place_in_product(poly: Poly) -> (Bool, Int, Text) {
  (poly is :nested(_), -depth_of(poly), first_name(poly))
}

fn outline_sum(poly: Poly, last: Poly) -> Outline {
  claim if terms.is_made_from(last, poly) { result.computes(poly) }

  rest = poly.sub(last)
  if is_written_with_minus(last) {
    :binary(:sub, rest, last.neg())
  } else {
    :binary(:add, rest, last)
  }
}

// Terms go from the largest stride to the smallest, as in `4*row + column - 1`. A sum doesn't start
// with a minus sign if it has a positive term, so it's `7 - i`.
fn last_term(parts: [Poly]) -> Poly {
  proved require not parts.is_empty()
  claim parts.has(result)

  has_positive_start = parts.any(part => part is :nested(_) and not is_written_with_minus(part))
  last = parts.max_by(
    part => (
      has_positive_start and part is :constant(_),
      is_written_with_minus(part),
      part is :constant(_),
      -terms.size(part),
      -terms.leading_coefficient(part).abs().sort_key(),
      first_name(part),
      depth_of(part),
    )
  )

  last else never
}

// Whether every term has a minus sign, which doesn't belong to one of its factors.
fn is_written_with_minus(poly: Poly) -> Bool {
  terms.terms(poly).all(term => {
    has_factors = terms.size(term) > 1
    terms.leading_coefficient(term).sign() < 0 and not (has_factors and hides_its_sign(term))
  })
}

// A name from inside the polynomial, to sort by.
fn first_name(poly: Poly) -> Text {
  atoms = terms.atoms(poly)
  depth = depth_of(poly)
  atoms.filter(atom => atom.summary().depth == depth).map(name_in).min() else ""
}

fn name_in(atom: Atom) -> Text {
  match atom {
    :unknown(unknown) => unknown.declared.name
    :quotient(division) | :remainder(division) => if division.dividend is :nested(nest) {
      name_in(nest.atom)
    } else {
      ""
    }
    :extreme(extreme) => if extreme.right is :nested(nest) { name_in(nest.atom) } else { "" }
  }
}

fn outline_product(term: Poly) -> Outline {
  proved require term is :nested(_) and terms.is_term(term)
  claim result.computes(term)

  atoms = terms.atoms(term)
  atom = atoms.max_by(each => place_in_product(Poly.of_atom(each))) else never

  (scale, alone) = outline_atom(atom, terms.leading_coefficient(term))
  last = Poly.of_atom(atom).mul(:constant(scale))
  rest = terms.term_over(term, scale, atom)
  if rest == one { return alone }
  if rest == Poly.of_int(-1) { return :neg(last) }
  (a, b) = positive_factors(rest, last)
  :binary(:mul, a, b)
}

// An atom may read better with part of its coefficient, as an unknown that's counted in steps does.
// Returns that part, and the outline of the two together.
fn outline_atom(atom: Atom, coefficient: Number) -> (Number, Outline) {
  claim result.0.exact() > 0 and coefficient.exact().floor_mod(result.0.exact()) == 0
  claim every values: Values {
    if atom.allows(values) { result.1.gives(values, result.0.exact() * atom.at(values)) }
  }

  match atom {
    :unknown(unknown) => {
      scale = coefficient.factor_shared_with(atom.step())
      (:small(scale), outline_unknown(unknown, scale))
    }
    :quotient(division) => (
      number.one,
      outline_quotient(Fraction { dividend: division.dividend, divisor: division.divisor }),
    )
    :remainder(division) => {
      plain = Fraction { dividend: division.dividend, divisor: division.divisor }
      (scale, shortest) = restoring.shortest_remainder(plain, coefficient)
      (scale, :binary(:floor_mod, shortest.dividend, shortest.divisor))
    }
    :extreme(extreme) => {
      scale = coefficient.factor_shared_with(atom.step())
      (:small(scale), outline_extreme(extreme, scale))
    }
  }
}

// The deeper operand goes first, and a number last, as in `min(max(x, 0), w - 1)`.
fn outline_extreme(extreme: Frozen<Extreme>, scale: Int) -> Outline {
  proved require scale > 0
  claim every values: Values {
    if Atom.extreme(extreme).allows(values) {
      result.gives(values, scale * Atom.extreme(extreme).at(values))
    }
  }

  (operator, times) = (operator_for(extreme.pick), Poly.of_int(scale))
  (a, b) = (extreme.left.mul(times), extreme.right.mul(times))
  is_swapped = (-depth_of(b), first_name(b)) < (-depth_of(a), first_name(a))
  if is_swapped { :binary(operator, b, a) } else { :binary(operator, a, b) }
}

fn outline_quotient(plain: Fraction) -> Outline {
  shortest = restoring.shortest_quotient(plain)
  :binary(:floor_div, shortest.dividend, shortest.divisor)
}

fn outline_unknown(unknown: Frozen<Unknown>, scale: Int) -> Outline {
  proved require scale > 0 and unknown.declared.step.floor_mod(scale) == 0
  claim every values: Values {
    if Atom.unknown(unknown).allows(values) {
      result.gives(values, scale * Atom.unknown(unknown).at(values))
    }
  }

  step = unknown.declared.step
  if scale == step { return :unknown(unknown.declared.name) }
  divisor = step / scale
  spec steps = Atom.unknown(unknown)
  prove every values: Values {
    (steps.at(values) * step).floor_div(divisor) == scale * steps.at(values)
  }

  :binary(:floor_div, Poly.of_atom(:unknown(unknown)).mul(Poly.of_int(step)), Poly.of_int(divisor))
}
