// Recognizes the indexes and offsets of arrays, which have to keep their forms.
import ./atom { Atom, Unknown, Values }
import ./number
import ./poly { Poly, one, zero }
import ./range { Range }
import ./terms { is_multiple }

pub fn lines_up(stride: Poly, width: Poly) -> Bool {
  is_multiple(stride, width) or is_multiple(width, stride)
}

// What each axis is multiplied by, or none if the polynomial isn't a sum of indexes' axes.
pub fn strides_of(poly: Poly) -> List<Poly>? {
  claim if result is some(strides) {
    every stride in strides { terms.is_made_from(stride, poly) }
  }

  var strides = List<Poly>(), rest = poly
  while rest is :nested(nest) {
    :quotient(division) | :remainder(division) = nest.atom else return none
    if not division.is_of_index() or is_negated(nest.times) { return none }
    strides.push(nest.times)
    rest = nest.plus
  }

  if rest == zero { strides } else { none }
}

// One loop's part of an offset is its counter times its stride.
pub data Loop { counter: Atom, stride: Poly }

pub fn Loop.term(self) -> Poly { @stride.mul(Poly.of_atom(@counter)) }

pub spec fn Loop.is_in(self, poly: Poly) -> Bool {
  terms.is_in(@counter, poly) and terms.is_made_from(@stride, poly)
}

// The loops that seem to make up the whole polynomial. Returns none if every stride is a number, or
// if every axis is split from an index.
pub fn likely_loops(poly: Poly) -> List<Loop>? {
  claim if result is some(loops) {
    every each in loops { each.is_in(poly) }
  }

  if terms.size(poly) < 3 or not terms.has_product(poly) { return none }
  indexes = terms.atoms(poly).filter(has_index)
  if indexes.all(atom => atom.is_division()) { return none }

  // A size such as `n + 1` has an unknown from 0 too.
  counters = indexes.filter(atom => not indexes.any(other => is_in_size(atom, other)))
  if counters.all(atom => atom.is_division()) { return none }
  var loops = List<Loop>(), rest = poly
  for counter in counters {
    found = Loop { counter, stride: terms.cofactor(poly, counter) }
    if is_negated(found.stride) { return none }
    rest = rest.sub(found.term())
    loops.push(found)
  }

  if rest == zero { loops } else { none }
}

// Whether the atom is in the size of this counter, or of the loops that it's split from.
fn is_in_size(atom: Atom, counter: Atom) -> Bool {
  loops: List<Atom> = match counter {
    :quotient(division) | :remainder(division) => terms.atoms(division.dividend)
    else => [counter]
  }

  loops.any(
    each => each is :unknown(unknown) and terms.cofactor(unknown.declared.high, atom) != zero
  )
}

// Whether the atom is a size in the strides of an offset, whose last axis has a stride of 1.
pub fn is_in_strides(size: Atom, poly: Poly) -> Bool {
  not has_index(size)
    and terms.atoms(terms.cofactor(poly, size)).any(has_index)
    and terms.atoms(poly).any(atom => has_index(atom) and terms.cofactor(poly, atom) == one)
}

pub fn has_index(atom: Atom) -> Bool { index_in(atom) is not none }

// The index that the atom is, or is an axis of. An index is an unknown that's declared from 0.
pub fn index_in(atom: Atom) -> Frozen<Unknown>? {
  match atom {
    :unknown(unknown) => if unknown.declared.low == zero { unknown } else { none }
    :quotient(division) | :remainder(division) => {
      :nested(nest) = division.dividend else return none
      if division.is_of_index() { index_in(nest.atom) } else { none }
    }
    :extreme(_) => none
  }
}

// The size of the array, if the polynomial is an index that can only be 0. Nothing tells its axes
// apart, so it's only given back if each of them is the index itself, and so is their sum.
pub fn sole_index_size(poly: Poly) -> Poly? {
  claim every values: Values {
    if result is not none and poly.allows(values) { poly.at(values) == 0 }
  }

  :nested(nest) = poly else return none
  :unknown(unknown) = nest.atom else return none
  if unknown.summary.range != Range.only(number.zero) { return none }
  if nest.plus != zero or nest.times != Poly.of_int(unknown.declared.step) { return none }
  unknown.declared.high.add(one)
}

// Whether `index` can only be 0, and `other` is a multiple of it that wouldn't cancel it.
pub fn absorbs(index: Poly, other: Poly) -> Bool {
  claim every values: Values {
    if result and index.allows(values) and other.allows(values) { other.at(values) == 0 }
  }

  sole_index_size(index) is not none and is_multiple(other, index) and other != index.neg()
}

pub fn is_negated(poly: Poly) -> Bool { terms.likely_sign(poly) < 0 }
