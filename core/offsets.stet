// Recognizes the offset of an array that may lie inside a larger one, for writing it out. That's a
// sum of an index's axes times their strides, plus a start. None of those is ever negative, so a
// step that adds up some of them is never above the whole.
import ./atom { Atom, Unknown }
import ./axes { index_in }
import ./interval { interval }
import ./poly { Poly, one, zero }
import ./prover
import ./terms
import ./weight { weight }

// The index that the polynomial is an offset of. Returns none if the strides and the start can only
// be numbers, since those are safe however they're written.
pub fn index_of(poly: Poly) -> Frozen<Unknown>? {
  atoms = terms.atoms(poly)
  if atoms.size < 2 { return none }

  // An index is deeper than any unknown in its size.
  index = try atoms.filter_map(index_in).max_by(each => (each.summary.depth, is_sole(each)))
  size = index.declared.high.add(one)
  if not has_negative_term(size) and not is_sole(index) {
    if size is :constant(_) { return none }
    if not atoms.any(atom => atom is not :unknown(_) and index_in(atom) == index) { return none }

    // Such a size gives no start with a minus sign, so `i // w + h - 1` is an ordinary sum.
    if not has_plain_start(poly, index) { return none }
  }

  if is_offset(poly, index) { index } else { none }
}

// A stride that may be 0 is only safe if it's one atom. Otherwise a product could overshoot the
// array before it's multiplied by that 0.
pub fn is_offset(poly: Poly, index: Frozen<Unknown>) -> Bool {
  prover.is_nonnegative(start_of(poly, index)) and axes_of(poly, index).all(axis => {
    stride = terms.cofactor(poly, axis)
    is_bare = stride is :nested(nest) and stride == Poly.of_atom(nest.atom)
    not uses_index(stride, index)
      and prover.is_nonnegative(if is_bare { stride } else { stride.add_int(-1) })
  })
}

pub fn uses_index(poly: Poly, index: Frozen<Unknown>) -> Bool {
  not axes_of(poly, index).is_empty()
}

// Whether no term of the start is ever negative, as the `-2` of `w - 2` is.
pub fn has_plain_start(poly: Poly, index: Frozen<Unknown>) -> Bool {
  not has_negative_term(start_of(poly, index))
}

// The axis whose stride is shortest to write.
pub fn last_axis(poly: Poly, index: Frozen<Unknown>) -> Atom? {
  claim if result is some(axis) { terms.is_in(axis, poly) }

  try axes_of(poly, index).min_by(axis => weight(terms.cofactor(poly, axis)).sort_key())
}

fn axes_of(poly: Poly, index: Frozen<Unknown>) -> List<Atom> {
  claim every axis in result { terms.is_in(axis, poly) }

  terms.atoms(poly).filter(atom => index_in(atom) == index)
}

fn start_of(poly: Poly, index: Frozen<Unknown>) -> Poly {
  var start = zero
  for term in terms.terms(poly) {
    if not uses_index(term, index) { start = start.add(term) }
  }

  start
}

// Whether the index can only be 0.
fn is_sole(index: Frozen<Unknown>) -> Bool { index.summary.range.high.sign() == 0 }

fn has_negative_term(poly: Poly) -> Bool {
  terms.terms(poly).any(term => interval(term).low.sign() < 0)
}
