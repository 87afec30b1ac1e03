// Recognizes the indexes and offsets of arrays, which have to keep their forms.
import ./atom { Atom, Declaration, Unknown, Values }
import ./interval { interval }
import ./number
import ./poly { Poly, nested, one, zero }
import ./range { Range }
import ./samples { sampled_range }
import ./terms { is_multiple }

// Whether `a` is an offset, and its rows of this width would cut across its axes, as rows of 2 do
// in `3*(i % 4) + i // 4`. Such an offset is divided whole, like a plain index. Any rule that took
// it apart would mix up its axes, and bring in numbers larger than the array.
pub fn cuts_across(width: Poly, a: Poly) -> Bool {
  if step_of(a, width) is some(step) { return not lines_up(step, width) }
  if strides_of(a) is some(strides) and not has_start(a, width) { return is_cut(strides, width) }
  compound_loops(a, width) is some(loops) and is_cut(loops.map(each => each.stride), width)
}

fn is_cut(strides: [Poly], width: Poly) -> Bool {
  strides.any(is_one) and not strides.all(stride => lines_up(stride, width))
}

// An unknown may be declared from 1 to 1.
fn is_one(stride: Poly) -> Bool { interval(stride) == Range.only(number.one) }

// Whether one of the polynomial's divisions is part of the width, and so isn't an axis. An offset
// has such a term if it starts some rows down, and its rows are rounded up.
fn has_start(poly: Poly, width: Poly) -> Bool {
  poly is :nested(nest)
    and (terms.cofactor(width, nest.atom) != zero or has_start(nest.plus, width))
}

// The polynomial without whatever has been added to its axes, such as the `2*k + 2` in
// `3*(i % 4) + i // 4 + 2*k + 2`. An unknown is only an axis if its known divisor is uneven in rows
// of this width.
pub fn axes_in(poly: Poly, width: Poly) -> Poly {
  claim terms.is_made_from(result, poly)

  loops = compound_loops(poly, width) else return divisions_in(poly, width)
  var kept = zero
  for each in loops {
    if not is_multiple(each.stride, width) { kept = kept.add(each.term) }
  }

  kept
}

fn divisions_in(poly: Poly, width: Poly) -> Poly {
  claim terms.is_made_from(result, poly)

  :nested(nest) = poly else return zero
  below = divisions_in(nest.plus, width)
  is_kept = match nest.atom {
    :unknown(_) => nest.atom.step() > 1 and not is_multiple(nest.times, width)
    :quotient(division) | :remainder(division) => division.is_of_index()
    :extreme(_) => false
  }

  if is_kept { nested(nest.atom, nest.times, below) } else { below }
}

pub fn lines_up(stride: Poly, width: Poly) -> Bool {
  is_multiple(stride, width) or is_multiple(width, stride)
}

// Whether a numeric pitch has room for every place on this axis, with that stride.
pub fn clears(pitch: Poly, axis: Atom, stride: Poly) -> Bool {
  (:constant(room), :constant(step)) = (pitch, stride) else return false
  step.sign() > 0 and not room.is_below(step.mul(axis.summary().range.high.add(number.one)))
}

// An index with a known divisor is an offset too, with that as its stride. Returns the stride of
// such an index, or of an exact quotient of one, if its array can have rows of this width.
fn step_of(poly: Poly, width: Poly) -> Poly? {
  :nested(nest) = poly else return none
  :unknown(unknown) = nest.atom else return none
  Declaration { step, low, high, .. } = unknown.declared
  if step == 1 or low != zero or nest.plus != zero { return none }
  scale = try terms.exact_quotient(Poly.of_int(step), nest.times)
  if is_negated(scale) { return none }
  if is_multiple(high.add(one), width.mul(scale)) { nest.times } else { none }
}

// What each axis is multiplied by, or none if the polynomial isn't a sum of indexes' axes.
fn strides_of(poly: Poly) -> List<Poly>? {
  claim if result is some(strides) {
    every stride in strides { terms.is_made_from(stride, poly) }
  }

  var strides = List<Poly>(), rest = poly
  while rest is :nested(nest) {
    :quotient(division) | :remainder(division) = nest.atom else return none
    if not division.is_of_index() or is_negated(nest.times) { return none }
    strides.push(nest.times)
    rest = nest.plus
  }

  if rest == zero { strides } else { none }
}

// One loop's part of an index, and what its counter is multiplied by in that.
data Loop { term: Poly, stride: Poly }

// The loops that an index is joined from, if a stride is a sum or has a division. Taking a width
// out of part of such a stride can leave a negative one, as `w + 2` does from `2*w + 1`. The loops
// are returned too if this width would do that to a plain stride, such as `w`.
fn compound_loops(poly: Poly, width: Poly) -> List<Loop>? {
  claim if result is some(loops) {
    every each in loops { terms.is_made_from(each.term, poly) }
  }

  if terms.size(poly) < 3 or not terms.has_product(poly) { return none }
  indexes = terms.atoms(poly).filter(has_index)
  if indexes.all(atom => atom.is_division()) { return none }

  // A size such as `n + 1` has an unknown from 0 too.
  counters = indexes.filter(atom => not indexes.any(other => is_in_size(atom, other)))
  if counters.all(atom => atom.is_division()) { return none }
  var loops = List<Loop>(), rest = poly
  for atom in counters {
    stride = terms.cofactor(poly, atom)
    if is_negated(stride) { return none }
    term = stride.mul(Poly.of_atom(atom))
    loops.push(Loop { term, stride })
    rest = rest.sub(term)
  }

  if rest != zero { return none }
  if loops.any(each => is_compound(each.stride) or overdraws(width, each.stride)) {
    loops
  } else {
    none
  }
}

// Whether the atom is in the size of this counter, or of the loops that it's split from.
fn is_in_size(atom: Atom, counter: Atom) -> Bool {
  loops: List<Atom> = match counter {
    :quotient(division) | :remainder(division) => terms.atoms(division.dividend)
    else => [counter]
  }

  loops.any(
    each => each is :unknown(unknown) and terms.cofactor(unknown.declared.high, atom) != zero
  )
}

// Whether taking the width's multiples out of the stride would bring in a negative term.
fn overdraws(width: Poly, stride: Poly) -> Bool {
  if terms.terms(width).size < 2 { return false }
  split = terms.long_division(stride, width)
  (terms.terms(split.quotient) + terms.terms(split.rest)).any(is_negated)
}

fn is_compound(stride: Poly) -> Bool {
  terms.terms(stride).size > 1 or terms.atoms(stride).any(atom => atom.is_division())
}

// Whether the atom is a size in the strides of an offset, whose last axis has a stride of 1.
pub fn is_in_strides(size: Atom, poly: Poly) -> Bool {
  not has_index(size)
    and terms.atoms(terms.cofactor(poly, size)).any(has_index)
    and terms.atoms(poly).any(atom => has_index(atom) and terms.cofactor(poly, atom) == one)
}

pub fn has_index(atom: Atom) -> Bool { index_in(atom) is not none }

// The index that the atom is, or is an axis of. An index is an unknown that's declared from 0.
pub fn index_in(atom: Atom) -> Frozen<Unknown>? {
  match atom {
    :unknown(unknown) => if unknown.declared.low == zero { unknown } else { none }
    :quotient(division) | :remainder(division) => {
      :nested(nest) = division.dividend else return none
      if division.is_of_index() { index_in(nest.atom) } else { none }
    }
    :extreme(_) => none
  }
}

// Whether the term is an index's axis times its stride.
pub fn is_axis(term: Poly) -> Bool { term is :nested(_) and strides_of(term) is not none }

// The strides of the polynomial's remainders by this width, apart from those that are numbers.
pub fn column_strides(poly: Poly, width: Poly) -> List<Poly> {
  terms.atoms(poly)
    .filter(atom => atom is :remainder(column) and column.is_of_index() and column.divisor == width)
    .map(atom => terms.cofactor(poly, atom))
    .filter(stride => stride is :nested(_))
}

// Whether the polynomial is past the end of the index's array in any sample.
pub fn is_seen_past(poly: Poly, index: Frozen<Unknown>) -> Bool {
  sampled_range(index.declared.high.sub(poly)) is some(room) and room.low.sign() < 0
}

// The index that the polynomial is an offset of, if it has several axes.
pub fn index_of_offset(poly: Poly) -> Frozen<Unknown>? {
  :nested(nest) = poly else return none
  if (try strides_of(poly)).size > 1 { index_in(nest.atom) } else { none }
}

// The stride of one of the polynomial's divisions, if the whole polynomial is a multiple of it.
pub fn least_stride(poly: Poly) -> Poly? {
  claim if result is some(stride) { terms.is_made_from(stride, poly) }

  for atom in terms.atoms(poly) {
    if not atom.is_division() { continue }
    stride = terms.cofactor(poly, atom)
    if is_multiple(poly, stride) { return stride }
  }

  none
}

// The size of the array, if the polynomial is an index that can only be 0. Nothing tells its axes
// apart, so it's only given back if each of them is the index itself, and so is their sum.
pub fn sole_index_size(poly: Poly) -> Poly? {
  claim every values: Values {
    if result is not none and poly.allows(values) { poly.at(values) == 0 }
  }

  :nested(nest) = poly else return none
  :unknown(unknown) = nest.atom else return none
  if unknown.summary.range != Range.only(number.zero) { return none }
  if nest.plus != zero or nest.times != Poly.of_int(unknown.declared.step) { return none }
  unknown.declared.high.add(one)
}

// Whether `index` can only be 0, and `other` is a multiple of it that wouldn't cancel it.
pub fn absorbs(index: Poly, other: Poly) -> Bool {
  claim every values: Values {
    if result and index.allows(values) and other.allows(values) { other.at(values) == 0 }
  }

  sole_index_size(index) is not none and is_multiple(other, index) and other != index.neg()
}

fn is_negated(poly: Poly) -> Bool { terms.likely_sign(poly) < 0 }
