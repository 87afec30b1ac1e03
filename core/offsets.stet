// What an array's offset is. Dividing, joining and printing all have to keep an offset's form, and
// they use these words for its parts.
// - An *index* is an unknown that's declared from 0.
// - An *axis* is an index, or a quotient or a remainder that's split from one.
// - An *offset* is a sum of axes, each times its *stride*, plus a *start* that has no axis. In
//   `(i // w)*(w + 2) + i % w + 1`, the strides are `w + 2` and 1, and the start is 1.
// - A *size* is an atom in a stride or in the start, as `w` is there. It may be declared from 0
//   too, so it can look just like an axis.
// - An offset is joined from *loops* if it has indexes that weren't split, as `row*w + col` does.
//   Each of its axes is then a loop's *counter*.
//
// A caller never says which of these an expression is, so they're all recognized by their forms. A
// mistake changes how an expression is written, and never its value.
import ./atom { Atom, Unknown, Values }
import ./number
import ./poly { Poly, one, zero }
import ./prover
import ./range { Range }
import ./terms { ByAtom, is_likely_negative, is_multiple }

// The index that the atom is, or is an axis of.
pub fn index_in(atom: Atom) -> Frozen<Unknown>? {
  match atom {
    :unknown(unknown) => if unknown.declared.low == zero { unknown } else { none }
    :quotient(division) | :remainder(division) => {
      :nested(nest) = division.dividend else return none
      if division.is_of_index() { index_in(nest.atom) } else { none }
    }
    :extreme(_) => none
  }
}

pub fn has_index(atom: Atom) -> Bool { index_in(atom) is not none }

pub fn is_always_zero(unknown: Unknown) -> Bool { unknown.summary.range == Range.only(number.zero) }

// The size of the array, if the polynomial is an index that can only be 0. Nothing tells its axes
// apart, so it's only given back if each of them is the index itself, and so is their sum.
pub fn always_zero_size(poly: Poly) -> Poly? {
  claim every values: Values {
    if result is not none and poly.allows(values) { poly.at(values) == 0 }
  }

  unknown = try terms.lone_unknown(poly)
  if is_always_zero(unknown) { unknown.declared.high.add(one) } else { none }
}

// Whether `index` can only be 0, and `other` is a multiple of it that wouldn't cancel it.
pub fn absorbs(index: Poly, other: Poly) -> Bool {
  claim every values: Values {
    if result and index.allows(values) and other.allows(values) { other.at(values) == 0 }
  }

  always_zero_size(index) is not none and is_multiple(other, index) and other != index.neg()
}

// The strides of an offset whose axes are all split from indexes, and which has no start.
pub fn strides_if_split(poly: Poly) -> List<Poly>? {
  claim if result is some(strides) {
    every stride in strides { terms.is_made_from(stride, poly) }
  }

  var strides = List<Poly>(), rest = poly
  while rest is :nested(nest) {
    :quotient(division) | :remainder(division) = nest.atom else return none
    if not division.is_of_index() or is_likely_negative(nest.times) { return none }
    strides.push(nest.times)
    rest = nest.plus
  }

  if rest == zero { strides } else { none }
}

// Whether rows of this width either hold a whole number of strides, or fit evenly into one.
pub fn lines_up(stride: Poly, width: Poly) -> Bool {
  is_multiple(stride, width) or is_multiple(width, stride)
}

// Whether the atom is a size in the strides of an offset, whose last axis has a stride of 1.
pub fn is_in_strides(size: Atom, poly: Poly) -> Bool {
  not has_index(size)
    and terms.atoms(terms.cofactor(poly, size)).any(has_index)
    and terms.atoms(poly).any(atom => has_index(atom) and terms.cofactor(poly, atom) == one)
}

// Which atoms are an offset's axes. The others are sizes. The methods take the offset, or any part
// of it.
pub type Axes { fingerprints: Set<u64> }

pub fn Axes.of(atoms: [Atom]) -> Axes {
  Axes { fingerprints: Set.of(atoms.map(atom => atom.summary().fingerprint)) }
}

pub fn Axes.used_in(self, poly: Poly) -> List<Atom> {
  claim every axis in result { terms.is_in(axis, poly) }

  terms.atoms(poly).filter(atom => @fingerprints.has(atom.summary().fingerprint))
}

pub fn Axes.are_used_in(self, poly: Poly) -> Bool { not @used_in(poly).is_empty() }

pub fn Axes.start_of(self, poly: Poly) -> Poly {
  var start = zero
  for term in terms.terms(poly) {
    if not @are_used_in(term) { start = start.add(term) }
  }

  start
}

pub fn stride_of(axis: Atom, offset: ByAtom) -> Poly {
  terms.cofactor(offset.terms_with(axis), axis)
}

// One loop's part of an offset is its counter times its stride.
pub data Loop { counter: Atom, stride: Poly }

pub fn Loop.term(self) -> Poly { @stride.mul(Poly.of_atom(@counter)) }

pub spec fn Loop.is_in(self, poly: Poly) -> Bool {
  terms.is_in(@counter, poly) and terms.is_made_from(@stride, poly)
}

// There are two ways to find loops, since dividing and printing know different things. Each has to
// see that `p` is a size in `row*(2*p + 1) + col`, though it's declared from 0.
// - Dividing has the whole offset, so `likely_loops` finds `p` in the declaration of `col`. Leaving
//   a loop whole is always safe, so it only guesses each stride's sign, and keeps a stride such as
//   `h - 2` that can't be proved positive.
// - Printing takes an offset apart, and is left with `row*(2*p + 1)`, where no declaration has `p`.
//   So `proved_loops` goes by the strides: what multiplies `row` is proved to be positive, and what
//   multiplies `p` can be 0.

// The loops that seem to make up the whole polynomial. Returns none if it has fewer than three
// atoms, if every stride is a number, or if every axis is split from an index.
pub fn likely_loops(poly: Poly) -> List<Loop>? {
  claim if result is some(loops) {
    every each in loops { each.is_in(poly) }
  }

  if not terms.has_product(poly) or terms.size(poly) < 3 { return none }
  indexes = terms.atoms(poly).filter(has_index)
  if indexes.all(atom => atom.is_division()) { return none }

  // A size such as `n + 1` has an unknown from 0 too.
  counters = indexes.filter(atom => not indexes.any(other => is_in_size(atom, other)))
  if counters.all(atom => atom.is_division()) { return none }
  var loops = List<Loop>(), rest = poly
  for counter in counters {
    found = Loop { counter, stride: terms.cofactor(poly, counter) }
    if is_likely_negative(found.stride) { return none }
    rest = rest.sub(found.term())
    loops.push(found)
  }

  if rest == zero { loops } else { none }
}

// Whether the atom is in the size of this counter, or of the loops that it's split from.
fn is_in_size(atom: Atom, counter: Atom) -> Bool {
  loops: List<Atom> = match counter {
    :quotient(division) | :remainder(division) => terms.atoms(division.dividend)
    else => [counter]
  }

  loops.any(
    each => each is :unknown(unknown) and terms.cofactor(unknown.declared.high, atom) != zero
  )
}

// The loops whose strides are proved to be positive. The polynomial may have other terms too.
pub fn proved_loops(poly: Poly) -> List<Loop> {
  by_atom = ByAtom.of(poly)
  var loops = List<Loop>(), sizes = Set<u64>()
  for counter in terms.atoms(poly) {
    if not has_index(counter) or sizes.has(counter.summary().fingerprint) { continue }
    stride = stride_of(counter, by_atom)
    if not prover.is_positive(stride) { continue }
    for size in terms.atoms(stride) { sizes.add(size.summary().fingerprint) }
    loops.push(Loop { counter, stride })
  }

  loops
}
