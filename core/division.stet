// Floor division and remainders. Each rule gives both, so the two always fit together, and only
// what no rule can simplify becomes a new atom. The rules for nested divisions are in merging.stet.
import ./atom { Division, Values }
import ./bounds { bounds, quick_bounds }
import ./cutting { cuts_across, offset_within }
import ./factoring { sums_dividing }
import ./floors
import ./merging { parts_of }
import ./number { Number }
import ./offsets { always_zero_size, is_in_strides }
import ./poly { Poly, zero }
import ./prover
import ./range { Range }
import ./samples { samples_of }
import ./terms { Split }

// Some rules hand on a smaller division. One that's this many rules deep is left as it is.
pub const max_rule_depth = 32

pub type Depth = Int where 0 <= it <= max_rule_depth

// A depth at which rules are still tried.
pub type RuleDepth = Int where 0 <= it < max_rule_depth

pub data Parts { quotient: Poly, remainder: Poly }

pub spec fn Parts.gives(self, values: Values, a: Int, b: Int) -> Bool {
  b != 0 and @quotient.gives(values, a.floor_div(b)) and @remainder.gives(values, a.floor_mod(b))
}

// Whether these are the quotient and the remainder of `a` by `b`, for every allowed assignment.
pub spec fn Parts.divides(self, a: Poly, b: Poly) -> Bool {
  every values: Values {
    if a.allows(values) and b.allows(values) { @gives(values, a.at(values), b.at(values)) }
  }
}

// Returns none unless the divisor is proved never to be 0.
// allow(deep-input): no rule is tried at `max_rule_depth`.
pub fn divide(a: Poly, b: Poly, depth: Depth = 0) -> Parts? {
  decreases (max_rule_depth - depth, 4)
  claim if result is some(parts) { parts.divides(a, b) }

  if prover.is_positive(b) { return divide_by_positive(a, b, depth) }
  (minus_a, minus_b) = (a.neg(), b.neg())
  if prover.is_positive(minus_b) {
    parts = divide_by_positive(minus_a, minus_b, depth)
    negated = Parts { quotient: parts.quotient, remainder: parts.remainder.neg() }

    return negated
  }

  if not prover.is_nonzero(b) { return none }

  // The divisor may have either sign, so ranges are of no use, but its multiples still come out.
  split = take_out_multiples(a, b)
  if split.rest == zero {
    return put_back(split, Parts { quotient: zero, remainder: zero })
  }

  put_back(
    split,
    atoms_of(Frozen.of(Division.new(split.rest, b, quick_bounds(split.rest), bounds(b)))),
  )
}

pub fn divide_by_positive(a: Poly, b: Poly, depth: Depth) -> Parts {
  decreases (max_rule_depth - depth, 3)
  proved require b.is_always_positive()
  claim result.divides(a, b)

  if always_zero_size(a) is some(size) and terms.is_multiple(size, b) {
    return Parts { quotient: a, remainder: a }
  }

  offset = offset_within(a, b)
  if cuts_across(b, offset) and terms.exact_quotient(a.sub(offset), b) is some(quotient) {
    whole = by_range(offset, b) else by_padded_rows(offset, b) else divide_rest(offset, b, depth)
    return put_back(Split { quotient, rest: offset }, whole)
  }

  // The multiples come out first, or an axis that's always 0 would be left in the remainder.
  split = take_out_multiples(a, b)
  if by_range(split.rest, b) is some(parts) { return put_back(split, parts) }
  if by_range(a, b) is some(parts) { return parts }
  once = without_copies(split, a, b)
  put_back(once, divide_rest(once.rest, b, depth))
}

// Divides what's left once the divisor's multiples are out.
fn divide_rest(a: Poly, b: Poly, depth: Depth) -> Parts {
  decreases (max_rule_depth - depth, 2)
  proved require b.is_always_positive()
  claim result.divides(a, b)

  if depth < max_rule_depth {
    for factor in factors_to_cancel(a, b) {
      if by_common_factor(a, b, factor, depth) is some(parts) { return parts }
    }
  }

  range = bounds(b)
  positive = Range { ..range, low: range.low.max(number.one) }
  parts_of(Frozen.of(Division.new(a, b, quick_bounds(a), positive)), depth)
}

// If a dividend stays between two neighboring multiples of the divisor, the quotient is a number.
pub fn by_range(a: Poly, b: Poly) -> Parts? {
  claim if result is some(parts) { parts.divides(a, b) }

  seen = samples.quotients(samples_of(a), samples_of(b))
  guesses = seen.filter_map(quotient => quotient)

  // A slice may be empty in every sample. What's left of a flipped axis above it is negative.
  guess = guesses.first() else :small(if prover.is_positive(a.neg()) { -1 } else { 0 })
  if guesses.any(other => other != guess) { return none }
  parts = Parts { quotient: :constant(guess), remainder: a.sub(b.mul(:constant(guess))) }
  if not prover.is_nonnegative(parts.remainder) { return none }
  if not prover.is_positive(b.sub(parts.remainder)) { return none }

  parts
}

// A pitch needn't line up with the axes that fit inside it, as 10 doesn't in `10*x + 3*y + z`.
fn by_padded_rows(a: Poly, b: Poly) -> Parts? {
  claim if result is some(parts) { parts.divides(a, b) }

  // An index with a known divisor has no axes to take apart.
  if terms.terms(a).size == 1 { return none }
  split = take_out_multiples(a, b)
  if split.quotient == zero { return none }
  put_back(split, try by_range(split.rest, b))
}

// `(4*x + y) // 4` is `x + y // 4`.
pub fn take_out_multiples(a: Poly, b: Poly) -> Split {
  claim result.splits(a, b)

  split = terms.long_division(a, b)
  if terms.leading_coefficient(b).sign() <= 0 or terms.coefficient_like(split.rest, b).sign() >= 0 {
    return split
  }

  // The term that's like the divisor is kept from 0 up, so that `(x - 1) // 4 + 1` has the same
  // form as `(x + 3) // 4`.
  Split { quotient: split.quotient.add_int(-1), rest: split.rest.add(b) }
}

// Leaves a division's multiples in the dividend unless they all come out. `(3*q) // 2` would have
// `q` twice as `q + q // 2`, so a chain of such steps would double in length each time.
fn without_copies(split: Split, a: Poly, b: Poly) -> Split {
  proved require split.splits(a, b)
  claim result.splits(a, b)

  // The same goes for a min or a max, unless it's a size that loops were joined by.
  staying = terms.atoms(split.rest)
    .filter(atom => atom.is_division() or (atom is :extreme(_) and not is_in_strides(atom, a)))
    .filter(atom => terms.cofactor(b, atom) == zero)
  var copies = zero
  for term in terms.terms(split.quotient) {
    invariant terms.is_made_from(copies, split.quotient)

    if terms.atoms(term).any(atom => staying.has(atom)) { copies = copies.add(term) }
  }

  Split { quotient: split.quotient.sub(copies), rest: split.rest.add(b.mul(copies)) }
}

// Turns the parts of what was left over into those of the whole dividend.
fn put_back(split: Split, of_rest: Parts) -> Parts {
  claim every b: Poly {
    every values: Values {
      (rest, times) = (split.rest.at(values), split.quotient.at(values))
      if split.quotient.allows(values) and of_rest.gives(values, rest, b.at(values)) {
        result.gives(values, rest + b.at(values) * times, b.at(values))
      }
    }
  }

  Parts { quotient: split.quotient.add(of_rest.quotient), remainder: of_rest.remainder }
}

// Cancels a factor of the divisor that the dividend has too, apart from terms that add up to less
// than it. `(4*x + lane) // 8` is `x // 2`, and the remainder is `4*(x % 2) + lane`.
fn by_common_factor(a: Poly, b: Poly, factor: Poly, depth: RuleDepth) -> Parts? {
  decreases (max_rule_depth - depth, 0)
  proved require b.is_always_positive()
  proved require every values: Values {
    if a.allows(values) and b.allows(values) { factor.allows(values) }
  }

  claim if result is some(parts) { parts.divides(a, b) }

  smaller = try terms.exact_quotient(b, factor)
  if not prover.is_positive(factor) { return none }
  first = if cuts_across(b, a) {
    // A factor that lines up with the offset's axes leaves a smaller offset to cut across.
    try (if cuts_across(factor, a) {
      by_padded_rows(a, factor)
    } else {
      divide(a, factor, depth + 1)
    })
  } else {
    split = take_out_multiples(a, factor)
    put_back(split, try by_range(split.rest, factor))
  }

  second = try divide(first.quotient, smaller, depth + 1)
  parts = Parts {
    quotient: second.quotient,
    remainder: factor.mul(second.remainder).add(first.remainder),
  }

  prove every values: Values {
    if a.allows(values) and b.allows(values) { parts.gives(values, a.at(values), b.at(values)) }
  } by {
    floors.in_two_stages(a.at(values), factor.at(values), smaller.at(values))
  }

  parts
}

// The strides of a dividend's atoms, and a divisor's own factors and shared numbers, largest first.
pub fn factors_to_cancel(a: Poly, b: Poly) -> List<Poly> {
  claim every factor in result {
    terms.is_made_from(factor, a) or terms.is_made_from(factor, b)
  }

  var factors = List<Poly>()
  if b is :nested(_) {
    for atom in terms.atoms(a) {
      // The axes below a stride such as `4*h` may only fit under the whole of it.
      stride = terms.cofactor(a, atom)
      for factor in [stride, terms.primitive(stride)] {
        if factor is :nested(_) and factor != b { factors.push_unique(factor) }
      }
    }
  }

  for atom in terms.atoms(b) {
    is_always_negative = atom.summary().range.high.sign() < 0
    factor = if is_always_negative { Poly.of_atom(atom).neg() } else { Poly.of_atom(atom) }
    if factor != b { factors.push_unique(factor) }
  }

  for factor in sums_dividing(b) { factors.push_unique(factor) }

  factors + shared_numbers(a, b).map(n => Poly.constant(n))
}

// The numbers above 1 that divide the divisor and one term of the dividend, or its largest terms.
fn shared_numbers(a: Poly, b: Poly) -> List<Number> {
  var sizes = terms.terms(a).filter(term => term is :nested(_)).map(terms.content)
  sizes.sort_with((x, y) => y.is_below(x))
  whole = terms.content(b)
  var shared: List<Number> = [whole], running = whole
  for size in sizes {
    running = running.gcd(size)
    shared.push_unique(whole.gcd(size))
    shared.push_unique(running)
  }

  shared.retain(n => n != number.one and b != :constant(n))
  shared.sort_with((x, y) => y.is_below(x))
  shared
}

pub fn atoms_of(division: Frozen<Division>) -> Parts {
  claim every values: Values {
    if division.dividend.allows(values) and division.divisor.allows(values) {
      result.gives(values, division.dividend.at(values), division.divisor.at(values))
    }
  }

  Parts {
    quotient: Poly.of_atom(:quotient(division)),
    remainder: Poly.of_atom(:remainder(division)),
  }
}
