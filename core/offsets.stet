// Recognizes the offset of an array that may lie inside a larger one, for writing it out. That's a
// sum of axes times their strides, plus a start. None of those is ever negative, so a step that
// adds up some of them is never above the whole.
import ./atom { Atom, Unknown }
import ./axes { has_index, index_in }
import ./interval { interval }
import ./poly { Poly, one, zero }
import ./prover
import ./terms { ByAtom }
import ./unknowns { declaration_of }
import ./weight { weight }

// Which atoms are an offset's axes. The others are sizes.
pub type Axes { fingerprints: Set<u64> }

fn Axes.has(self, atom: Atom) -> Bool { @fingerprints.has(atom.summary().fingerprint) }

// Returns none if the polynomial isn't an offset, or is one that's safe however it's written.
pub fn axes_of(poly: Poly) -> Axes? {
  if axes_of_loops(poly) is some(found) and is_offset(poly, found) { return found }
  found = try axes_of_index(poly)
  if is_offset(poly, found) { found } else { none }
}

// The counters of loops, and the axes that are split from those, if a stride has to be kept whole.
// A size such as `2*p + 1` has an unknown from 0 too, but what multiplies that one can be 0.
fn axes_of_loops(poly: Poly) -> Axes? {
  if not terms.repeats_an_atom(poly) { return none }
  by_atom = ByAtom.of(poly)
  var fingerprints = Set<u64>(), sizes = Set<u64>(), needs_care = false
  for atom in terms.atoms(poly) {
    if not has_index(atom) or sizes.has(atom.summary().fingerprint) { continue }
    stride = stride_of(atom, by_atom)
    if not prover.is_positive(stride) { continue }
    fingerprints.add(atom.summary().fingerprint)
    for size in terms.atoms(stride) { sizes.add(size.summary().fingerprint) }
    written = terms.exact_quotient(stride, Poly.of_int(atom.step())) else stride
    if not can_be_multiplied_out(written) { needs_care = true }
  }

  found = Axes { fingerprints }
  if needs_care and start_of(poly, found) == zero { found } else { none }
}

// `2*row*p + row` has a step above the whole when `p` is 0, and `2*row*w - row` always does.
fn can_be_multiplied_out(stride: Poly) -> Bool {
  parts = terms.terms(stride)
  parts.size == 1
    or (not has_negative_term(stride)
      and parts.all(part => is_safe_stride(part) or declaration_of(part) is not none))
}

// The axes of one index. Returns none if the strides and the start can only be numbers.
fn axes_of_index(poly: Poly) -> Axes? {
  atoms = terms.atoms(poly)
  if atoms.size < 2 { return none }

  // An index is deeper than any unknown in its size.
  index = try atoms.filter_map(index_in).max_by(each => (each.summary.depth, is_sole(each)))
  parts = atoms.filter(atom => index_in(atom) == index)
  found = Axes { fingerprints: Set.of(parts.map(atom => atom.summary().fingerprint)) }
  size = index.declared.high.add(one)
  if not has_negative_term(size) and not is_sole(index) {
    if size is :constant(_) or parts.all(atom => atom is :unknown(_)) { return none }

    // Such a size gives no start with a minus sign, so `i // w + h - 1` is an ordinary sum.
    if not has_plain_start(poly, found) { return none }
  }

  found
}

pub fn is_offset(poly: Poly, axes: Axes) -> Bool {
  by_atom = ByAtom.of(poly)
  prover.is_nonnegative(start_of(poly, axes)) and axes_in(poly, axes).all(axis => {
    stride = stride_of(axis, by_atom)
    not has_axis(stride, axes) and is_safe_stride(stride)
  })
}

// A stride that may be 0 is only safe if it's one atom. Otherwise a product could overshoot the
// array before it's multiplied by that 0.
fn is_safe_stride(stride: Poly) -> Bool {
  is_bare = stride is :nested(nest) and stride == Poly.of_atom(nest.atom)
  prover.is_nonnegative(if is_bare { stride } else { stride.add_int(-1) })
}

pub fn has_axis(poly: Poly, axes: Axes) -> Bool { not axes_in(poly, axes).is_empty() }

// Whether no term of the start is ever negative, as the `-2` of `w - 2` is.
pub fn has_plain_start(poly: Poly, axes: Axes) -> Bool {
  not has_negative_term(start_of(poly, axes))
}

// The axis whose stride is shortest to write.
pub fn last_axis(poly: Poly, axes: Axes) -> Atom? {
  claim if result is some(axis) { terms.is_in(axis, poly) }

  by_atom = ByAtom.of(poly)
  try axes_in(poly, axes).min_by(axis => weight(stride_of(axis, by_atom)).sort_key())
}

fn axes_in(poly: Poly, axes: Axes) -> List<Atom> {
  claim every axis in result { terms.is_in(axis, poly) }

  terms.atoms(poly).filter(atom => axes.has(atom))
}

fn stride_of(axis: Atom, offset: ByAtom) -> Poly { terms.cofactor(offset.terms_with(axis), axis) }

fn start_of(poly: Poly, axes: Axes) -> Poly {
  var start = zero
  for term in terms.terms(poly) {
    if not has_axis(term, axes) { start = start.add(term) }
  }

  start
}

// Whether the index can only be 0.
fn is_sole(index: Frozen<Unknown>) -> Bool { index.summary.range.high.sign() == 0 }

fn has_negative_term(poly: Poly) -> Bool {
  terms.terms(poly).any(term => interval(term).low.sign() < 0)
}
