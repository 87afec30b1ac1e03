// The min and the max of two polynomials. Only what no comparison can settle becomes a new atom.
//
// Nested mins, or nested maxes, are kept as a chain whose operands are in order, as in
// `min(min(a, b), c)`. So they have one form however they were grouped.
import ./atom { Extreme, Pick, Step, Values, comes_before, depth_of }
import ./bounds { bounds }
import ./counts { one_more_than }
import ./joining { is_same, rejoin }
import ./number
import ./offsets { index_in }
import ./operands { always_wins, operands }
import ./ordering { is_nonnegative_by_long_search }
import ./poly { Poly, nested, zero }
import ./terms

// Whether this is the min or the max of `a` and `b`, for every allowed assignment.
pub spec fn is_extreme(poly: Poly, pick: Pick, a: Poly, b: Poly) -> Bool {
  every values: Values {
    if a.allows(values) and b.allows(values) {
      poly.gives(values, pick.of(a.at(values), b.at(values)))
    }
  }
}

pub fn extreme(pick: Pick, a: Poly, b: Poly) -> Poly {
  claim is_extreme(result, pick, a, b)

  // The order is settled first, since each of two operands that are always equal would win.
  (first, second) = if comes_before(b, a) { (b, a) } else { (a, b) }
  if wins(pick, first, second) { return first }
  if wins(pick, second, first) { return second }
  if links(a, pick) is none and links(b, pick) is none { return atom_of(pick, first, second) }

  levels = one_more_than(depth_of(a) + depth_of(b))
  rest_of_second = unbeaten(pick, second, first, levels) else return first
  rest_of_first = unbeaten(pick, first, rest_of_second, levels) else return rest_of_second
  merged(pick, rest_of_first, rest_of_second, levels)
}

// Turns a tile's end less its start, `min(32*t + 32, n) - 32*t`, into `min(32, n - 32*t)`. As a sum
// it would be multiplied out in every stride, and its index would be taken for an axis.
pub fn with_start_inside(sum: Poly) -> Poly {
  claim is_same(result, sum)

  :nested(nest) = sum else return sum
  if nest.atom is not :extreme(_) or nest.plus is :constant(_) { return sum }
  (size, end) = links(nested(nest.atom, nest.times, zero), :min) else return sum
  start = nest.plus.neg()
  if end == start or not terms.terms(end).has(start) { return sum }
  if not terms.atoms(start).any(atom => index_in(atom) is not none) { return sum }
  extreme(:min, size.sub(start), end.sub(start))
}

fn wins(pick: Pick, a: Poly, b: Poly) -> Bool {
  claim if result { always_wins(pick, a, b) }

  gap = rejoin(a.sub(b))
  is_nonnegative_by_long_search(if pick is :min { gap.neg() } else { gap })
}

// The chain without the operands that `rival` makes needless, or none if that's all of them. An
// atom is deeper than its operands, so `levels` never cuts a chain short.
// allow(deep-input): it goes as deep as the atoms nest, like every other walk of an expression.
fn unbeaten(pick: Pick, chain: Poly, rival: Poly, levels: Size) -> Poly? {
  decreases levels
  claim every values: Values {
    if chain.allows(values) and rival.allows(values) {
      (all, other) = (chain.at(values), rival.at(values))
      match result {
        some(rest) => rest.allows(values) and pick.of(rest.at(values), other) == pick.of(all, other)
        none => pick.of(all, other) == other
      }
    }
  }

  if levels == 0 { return chain }
  (left, right) = links(chain, pick) else return if wins(pick, rival, chain) { none } else { chain }
  match (unbeaten(pick, left, rival, levels - 1), unbeaten(pick, right, rival, levels - 1)) {
    (some(a), some(b)) => if a == left and b == right { chain } else { atom_of(pick, a, b) }
    (a, b) => a else b
  }
}

// Puts the operands of two chains in one order.
// allow(deep-input): it recurses once for each operand.
fn merged(pick: Pick, a: Poly, b: Poly, levels: Size) -> Poly {
  decreases levels
  claim is_extreme(result, pick, a, b)

  (earlier, later) = if comes_before(last_of(pick, b), last_of(pick, a)) { (b, a) } else { (a, b) }
  if levels > 0 and links(later, pick) is some((rest, last)) {
    return atom_of(pick, merged(pick, earlier, rest, levels - 1), last)
  }

  atom_of(pick, earlier, later)
}

// The operands of what's written as a min or a max. `3*min(x, y)` isn't, and stays in one piece.
fn links(chain: Poly, pick: Pick) -> (Poly, Poly)? {
  claim every values: Values {
    if chain.allows(values) and result is some((a, b)) {
      a.allows(values)
        and b.allows(values)
        and chain.at(values) == pick.of(a.at(values), b.at(values))
    }
  }

  :nested(nest) = chain else return none
  found = try operands(chain, pick)
  if terms.is_multiple(Poly.of_int(nest.atom.step()), nest.times) { found } else { none }
}

fn last_of(pick: Pick, chain: Poly) -> Poly {
  if links(chain, pick) is some((_, last)) { last } else { chain }
}

fn atom_of(pick: Pick, a: Poly, b: Poly) -> Poly {
  claim is_extreme(result, pick, a, b)

  shared = terms.content(a).gcd(terms.content(b))
  scale = Poly.constant(shared)
  if number.one.is_below(shared)
      and terms.exact_quotient(a, scale) is some(left)
      and terms.exact_quotient(b, scale) is some(right) {
    // A divisor that's too large for a step is written in front.
    step = if shared is :small(n) { n } else { 1 }
    return in_steps(pick, step, left, right).mul(scale)
  }

  in_steps(pick, 1, a, b)
}

fn in_steps(pick: Pick, step: Step, a: Poly, b: Poly) -> Poly {
  claim is_extreme(result, pick, a, b)

  Poly.of_atom(:extreme(Frozen.of(Extreme.new(pick, step, a, b, bounds(a), bounds(b)))))
}
