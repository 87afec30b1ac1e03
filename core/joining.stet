// Puts the parts of a division back together when they meet in a sum, as in `w*(i // w) + i % w`.
//
// Each rule offers something that's always 0, such as `i - w*(i // w) - i % w`, and the offer that
// makes the sum lightest is added to it. So a rule may guess freely where it applies, and no value
// changes. But an index's axes have to stay apart in any order but their own: see `may_trade`.
import ./atom { Atom, Division, Unknown, Values, explain_division }
import ./division { divide }
import ./floors
import ./merging { parts_of }
import ./number
import ./offsets
import ./poly { Poly, one, zero }
import ./redividing { fits_in_rows, reduced }
import ./samples { has_negative_sample }
import ./terms { Split }
import ./weight { exact_weight, weight }

// Joining two digits starts by joining what's inside them. Digits this far inside are left apart.
const max_digit_depth = 32

// Whether `new` can stand in for `poly`.
pub spec fn is_same(new: Poly, poly: Poly) -> Bool {
  every values: Values {
    if poly.allows(values) { new.gives(values, poly.at(values)) }
  }
}

// allow(deep-input): it only recurses `levels` deep.
pub fn rejoin(poly: Poly, levels: Size = max_digit_depth) -> Poly {
  decreases (levels, 3)
  claim is_same(result, poly)

  var best = poly
  while Sum.of(best).lightened(levels) is some(next) {
    decreases exact_weight(best)

    best = next
  }

  best
}

// `a - b*(a // b)` is `a % b`. An offer only sees that if the quotient is still an atom of `a`,
// which it isn't once `a` is an offset or a quotient. So this divides `a` again, by the least
// stride of what's taken.
pub fn difference_as_remainder(a: Poly, taken: Poly) -> Poly? {
  claim if result is some(rest) {
    every values: Values {
      if a.allows(values) and taken.allows(values) {
        rest.gives(values, a.at(values) - taken.at(values))
      }
    }
  }

  width = try least_stride(taken)
  parts = try divide(a, width)
  if rejoin(parts.quotient).mul(width) == taken { rejoin(parts.remainder) } else { none }
}

// The stride of one of the polynomial's divisions, if the whole polynomial is a multiple of it.
fn least_stride(poly: Poly) -> Poly? {
  claim if result is some(stride) { terms.is_made_from(stride, poly) }

  for atom in terms.atoms(poly) {
    if not atom.is_division() { continue }
    stride = terms.cofactor(poly, atom)
    if terms.is_multiple(poly, stride) { return stride }
  }

  none
}

// A division whose quotient or remainder is in a sum, with what multiplies it there.
data Use { division: Frozen<Division>, times: Poly }

spec fn Use.allows(self, values: Values) -> Bool {
  @division.dividend.allows(values) and @division.divisor.allows(values) and @times.allows(values)
}

spec fn Use.is_in(self, poly: Poly) -> Bool {
  every values: Values {
    if poly.allows(values) { @allows(values) }
  }
}

// Two uses can only cancel if their signs differ.
fn Use.has_sign_of(self, other: Use) -> Bool {
  terms.likely_sign(@times) == terms.likely_sign(other.times)
}

type Sum { poly: Poly, quotients: List<Use>, remainders: List<Use> }
  claim every use in @quotients { use.is_in(@poly) }
  claim every use in @remainders { use.is_in(@poly) }

spec fn Sum.accepts(self, offers: [Poly]) -> Bool {
  every offer in offers {
    every values: Values {
      if @poly.allows(values) { offer.gives(values, 0) }
    }
  }
}

fn Sum.of(poly: Poly) -> Sum {
  claim result.poly == poly

  var quotients = List<Use>(), remainders = List<Use>()
  for atom in terms.atoms(poly) {
    :quotient(division) | :remainder(division) = atom else continue
    use = Use { division, times: terms.cofactor(poly, atom) }
    prove every values: Values {
      if poly.allows(values) { use.allows(values) }
    }

    if atom is :quotient(_) { quotients.push(use) } else { remainders.push(use) }
  }

  Sum { poly, quotients, remainders }
}

// Takes the best offer, or returns none if none makes the sum lighter.
fn Sum.lightened(self, levels: Size) -> Poly? {
  decreases (levels, 2)
  claim if result is some(new) { exact_weight(new) < exact_weight(@poly) }
  claim if result is some(new) { is_same(new, @poly) }

  @with_best_of(@quotient_offers() + @remainder_offers() + @digit_offers(levels))
    else @with_best_of(@reducing_offers())
    else @with_best_of(@quotients.filter_map(use => @without_empty_quotient(use)))
}

fn Sum.with_best_of(self, offers: [Poly]) -> Poly? {
  claim if result is some(new) { exact_weight(new) < exact_weight(@poly) }
  claim if @accepts(offers) and result is some(new) { is_same(new, @poly) }

  if offers.is_empty() { return none }
  var best: Poly? = none, least = weight(@poly)
  for offer in offers {
    invariant least.exact() <= exact_weight(@poly)

    new = @poly.add(offer)
    new_weight = weight(new)
    if new_weight.is_below(least) { (best, least) = (new, new_weight) }
  }

  best
}

fn Sum.quotient_offers(self) -> List<Poly> {
  claim @accepts(result)

  var offers = List<Poly>()
  for upper in @quotients {
    invariant @accepts(offers)

    if @without_quotient(upper) is some(offer) { offers.push(offer) }
    for lower in @quotients {
      if @split_again(lower, upper) is some(offer) { offers.push(offer) }
    }
  }

  offers
}

// Offers to rewrite each remainder, and each two whose quotients might then cancel, as they do in
// `x % 32 - 4*((x // 4) % 8)`.
fn Sum.remainder_offers(self) -> List<Poly> {
  claim @accepts(result)

  var singles = List<Poly>(), pairs = List<Poly>(), seen = List<Poly>(), leaders = List<Atom?>()
  for use in @remainders {
    // These are spelled out because the prover takes a long search to find them.
    invariant @accepts(singles) and @accepts(pairs) and @accepts(seen)

    (offer, quotient) = without_remainder(use)
    leader: Atom? = if quotient is :nested(nest) { nest.atom } else { none }
    for at, earlier in seen {
      if leaders[at] != leader { continue }
      if not use.division.is_of_index() or not use.has_sign_of(@remainders[at]) {
        pairs.push(offer.add(earlier))
      }
    }

    seen.push(offer)
    leaders.push(leader)
    if @may_trade(use, :remainder(use.division), use.times, use.division.divisor.mul(quotient)) {
      singles.push(offer)
    }
  }

  singles + pairs
}

fn Sum.digit_offers(self, levels: Size) -> List<Poly> {
  decreases (levels, 1)
  claim @accepts(result)

  if levels == 0 { return [] }
  var offers = List<Poly>()
  for low in @remainders {
    wanted = low.times.mul(low.division.divisor)
    for high in @remainders {
      if high.times == wanted and join_digits(low, high, levels - 1) is some(offer) {
        offers.push(offer)
      }
    }
  }

  offers
}

// A dividend that keeps some multiples of its divisor has other atoms than one without them. Offers
// to give them the same ones, but only if those then cancel.
fn Sum.reducing_offers(self) -> List<Poly> {
  claim @accepts(result)

  uses = @quotients + @remainders
  if uses.all(use => use.has_sign_of(uses[0])) { return [] }
  var offer = zero, brought_in = List<Poly>()
  for use in @quotients {
    (multiples, of_rest) = reduced(use.division) else continue
    to = multiples.add(of_rest.quotient)
    offer = offer.add(trade(use.times, Poly.of_atom(:quotient(use.division)), to))
    brought_in.push(of_rest.quotient)
  }

  for use in @remainders {
    (_, of_rest) = reduced(use.division) else continue
    offer = offer.add(trade(use.times, Poly.of_atom(:remainder(use.division)), of_rest.remainder))
    brought_in.push(of_rest.remainder)
  }

  new = @poly.add(offer)
  is_left = brought_in.any(part => part is :nested(nest) and terms.cofactor(new, nest.atom) != zero)
  if offer == zero or is_left { [] } else { [offer] }
}

// Whether to trade one part of a division for its dividend and its other part. An index's axis is
// only traded if one of those would cancel. `3*(i % 4) + i // 4` is lighter as `3*i - 11*(i // 4)`,
// but that can't be split into its axes again, and its terms outgrow the array. The same goes
// for a size that's rounded up, which has to have one form in every stride.
fn Sum.may_trade(self, use: Use, part: Atom, times: Poly, other_part: Poly) -> Bool {
  dividend = use.division.dividend
  is_size =
    use.division.is_of_negated_size() and terms.atoms(other_part).any(atom => atom.is_division())
  not (use.division.is_of_index() or is_size)
    or @has(times.mul(other_part), use)
    or @has(times.mul(dividend).neg(), use)
    or @rules_out_axes(use, part, other_part)
}

// An offset's strides are multiples of each other, or one clears the whole of the other's axis. So
// `4*(i // 2) + 3*(i % 2)` has no axes to keep.
fn Sum.rules_out_axes(self, use: Use, part: Atom, other_part: Poly) -> Bool {
  // Two axes of an index with a known divisor can be the same, and then their strides add up.
  if use.division.dividend is :nested(index) and index.atom.step() > 1 { return false }
  if use.times == one or use.times is :nested(_) { return false }
  :nested(nest) = other_part else return false
  stride = terms.cofactor(@poly, nest.atom)
  stride is :constant(_)
    and not offsets.lines_up(stride, use.times)
    and not clears(stride, part, use.times)
    and not clears(use.times, nest.atom, stride)
}

// Whether a numeric pitch has room for every place on this axis, with that stride.
fn clears(pitch: Poly, axis: Atom, stride: Poly) -> Bool {
  (:constant(room), :constant(step)) = (pitch, stride) else return false
  step.sign() > 0 and not room.is_below(step.mul(axis.summary().range.high.add(number.one)))
}

// Whether the piece's highest atom, and each of its axes, is multiplied by just as much in the sum.
// So an offset isn't mistaken for one of its axes. A division in a stride isn't an axis.
fn Sum.has(self, piece: Poly, use: Use) -> Bool {
  // An atom in a padded stride can outrank the axis that it multiplies.
  if piece is :nested(top) and top.times is :nested(_) {
    index = offsets.index_in(:quotient(use.division))
    if index is not none and offsets.index_in(top.atom) != index {
      parts = terms.atoms(piece).filter(atom => offsets.index_in(atom) == index)
      if not parts.is_empty() {
        return parts.all(part => terms.cofactor(@poly, part) == terms.cofactor(piece, part))
      }
    }
  }

  var rest = piece
  while rest is :nested(nest) {
    is_compared = rest == piece or nest.atom.is_division()
    if is_compared and terms.cofactor(@poly, nest.atom) != nest.times { return false }
    rest = nest.plus
  }

  true
}

// The offer to put `times * to` in place of `times * from`.
fn trade(times: Poly, from: Poly, to: Poly) -> Poly {
  claim every values: Values {
    if times.allows(values) and from.allows(values) and to.gives(values, from.at(values)) {
      result.gives(values, 0)
    }
  }

  times.mul(to.sub(from))
}

// `a % b` is `a - b*(a // b)`. Returns that offer, and the quotient that it brings in.
fn without_remainder(use: Use) -> (Poly, Poly) {
  claim every values: Values {
    if use.allows(values) { result.0.gives(values, 0) }
  }

  Use { division, times } = use
  quotient = parts_of(division).quotient
  to = division.dividend.sub(division.divisor.mul(quotient))
  (trade(times, Poly.of_atom(:remainder(division)), to), quotient)
}

// `b*(a // b)` is `a - a % b`.
fn Sum.without_quotient(self, use: Use) -> Poly? {
  claim every values: Values {
    if use.allows(values) and result is some(offer) { offer.gives(values, 0) }
  }

  division = use.division
  Split { quotient: times, rest: padding } = terms.long_division(use.times, division.divisor)
  if times == zero { return none }

  // Part of a padded row is only traded if the index would cancel. `33*(i // 32) + i % 32` is
  // lighter as `i + i // 32`, but that has lost its axes.
  is_padded = division.is_of_index() and padding != zero
  if is_padded and not @has(times.mul(division.dividend).neg(), use) { return none }
  from = division.divisor.mul(Poly.of_atom(:quotient(division)))
  remainder = parts_of(division).remainder
  if not @may_trade(use, :quotient(division), times, remainder) { return none }
  trade(times, from, division.dividend.sub(remainder))
}

// `b*(a // b) + a` is what's left of a join if the rows were found to hold all of `a`, though
// `a // b` wasn't found to be 0. That's slow to look for, so it's only done here.
fn Sum.without_empty_quotient(self, use: Use) -> Poly? {
  claim every values: Values {
    if use.allows(values) and result is some(offer) { offer.gives(values, 0) }
  }

  division = use.division
  if not division.is_of_index() { return none }
  if division.quotient.samples.any(sample => sample is some(n) and n.sign() != 0) { return none }
  times = try terms.exact_quotient(use.times, division.divisor)
  if not @has(times.mul(division.dividend), use) { return none }
  if not fits_in_rows(division.dividend, division.divisor) { return none }
  trade(use.times, Poly.of_atom(:quotient(division)), zero)
}

// `a // b - c*(a // (b*c))` is `(a // b) % c`.
fn Sum.split_again(self, lower: Use, upper: Use) -> Poly? {
  claim every values: Values {
    if lower.allows(values) and upper.allows(values) and result is some(offer) {
      offer.gives(values, 0)
    }
  }

  if lower.has_sign_of(upper) { return none }
  base = try terms.exact_quotient(upper.division.divisor, lower.division.divisor)
  if base == one { return none }
  times = try terms.exact_quotient(upper.times.neg(), base)
  whole = (try divide(upper.division.dividend, lower.division.divisor)).quotient

  // The lower quotient may only share its divisor by chance, as a count of tiles does.
  if upper.division.is_of_index() and not @has(times.mul(whole), upper) { return none }
  parts = try divide(whole, base)
  trade(times, whole.sub(base.mul(parts.quotient)), parts.remainder)
}

// `b*((a // b) % c) + a % b` is `a % (b*c)`.
fn join_digits(low: Use, high: Use, levels: Size) -> Poly? {
  decreases (levels, 4)
  claim every values: Values {
    if low.allows(values) and high.allows(values) and result is some(offer) {
      offer.gives(values, 0)
    }
  }

  if not low.division.has_positive_divisor or not high.division.has_positive_divisor { return none }

  // A high digit that's always 0 couldn't be split off again.
  if high.division.remainder.range.high.sign() == 0 { return none }

  // A digit isn't part of the digits above it. It would only join them by chance, in a tangle.
  if terms.cofactor(high.division.dividend, :remainder(low.division)) != zero { return none }
  (place, base) = (low.division.divisor, high.division.divisor)
  low_digit = Poly.of_atom(:remainder(low.division))
  apart = place.mul(high.division.dividend).add(low_digit)
  if leaves_array(apart, low.division.dividend, high.division.dividend) { return none }
  whole = rejoin(apart, levels)
  if whole == apart { return none }
  from = place.mul(Poly.of_atom(:remainder(high.division))).add(low_digit)
  to = (try divide(whole, place.mul(base))).remainder
  prove every values: Values {
    if low.allows(values) and high.allows(values) {
      from.allows(values) and to.gives(values, from.at(values))
    }
  } by {
    floors.two_digits(
      high.division.dividend.at(values),
      low_digit.at(values),
      place.at(values),
      base.at(values),
    )
  }

  trade(low.times, from, to)
}

// Whether `upper` is an offset, and `joined` would be the first of the three to leave its array.
// The digits weren't split from that, so they're axes that have only come together by chance.
fn leaves_array(joined: Poly, lower: Poly, upper: Poly) -> Bool {
  index = index_of_offset(upper) else return false
  is_seen_past(joined, index) and not [lower, upper].any(each => is_seen_past(each, index))
}

// The index that the polynomial is an offset of, if it has several axes.
fn index_of_offset(poly: Poly) -> Frozen<Unknown>? {
  :nested(nest) = poly else return none
  if (try offsets.strides_if_split(poly)).size > 1 { offsets.index_in(nest.atom) } else { none }
}

// Whether the polynomial is past the end of the index's array in any sample.
fn is_seen_past(poly: Poly, index: Frozen<Unknown>) -> Bool {
  has_negative_sample(index.declared.high.sub(poly))
}
