// Tells which ways of writing an offset keep each step inside its array. If no axis, stride or
// start is ever negative, a step that adds up some of them is never above the whole.
import ./atom { Atom }
import ./interval { interval }
import ./offsets { Axes, Loop, index_in, is_always_zero, proved_loops, stride_of }
import ./poly { Poly, one, zero }
import ./prover
import ./terms { ByAtom }
import ./unknowns { declaration_of }
import ./weight { weight }

// Returns none if the polynomial isn't an offset, or is one that's safe however it's written.
pub fn axes_needing_care(poly: Poly) -> Axes? {
  if counters_needing_care(poly) is some(axes) and is_safe_offset(poly, axes) { return axes }
  axes = try index_axes_needing_care(poly)
  if is_safe_offset(poly, axes) { axes } else { none }
}

// The counters of an offset that's joined from loops, if a stride has to be written whole.
fn counters_needing_care(poly: Poly) -> Axes? {
  if not terms.repeats_an_atom(poly) { return none }
  loops = proved_loops(poly)
  if loops.all(can_be_multiplied_out) { return none }
  axes = Axes.of(loops.map(each => each.counter))
  if axes.start_of(poly) == zero { axes } else { none }
}

// `2*row*p + row` has a step above the whole when `p` is 0, and `2*row*w - row` always does.
fn can_be_multiplied_out(each: Loop) -> Bool {
  written = terms.exact_quotient(each.stride, Poly.of_int(each.counter.step())) else each.stride
  parts = terms.terms(written)
  parts.size == 1
    or (not may_have_negative_term(written)
      and parts.all(part => is_safe_stride(part) or declaration_of(part) is not none))
}

// The axes of one index. Returns none if the strides and the start can only be numbers.
fn index_axes_needing_care(poly: Poly) -> Axes? {
  atoms = terms.atoms(poly)
  if atoms.size < 2 { return none }

  // An index is deeper than any unknown in its size.
  index = try atoms.filter_map(index_in).max_by(each => (each.summary.depth, is_always_zero(each)))
  parts = atoms.filter(atom => index_in(atom) == index)
  axes = Axes.of(parts)
  size = index.declared.high.add(one)
  if not may_have_negative_term(size) and not is_always_zero(index) {
    if size is :constant(_) or parts.all(atom => atom is :unknown(_)) { return none }

    // Such a size gives no start with a minus sign, so `i // w + h - 1` is an ordinary sum.
    if not has_plain_start(poly, axes) { return none }
  }

  axes
}

// Whether the polynomial is an offset of these axes, whose start and strides are never negative.
pub fn is_safe_offset(poly: Poly, axes: Axes) -> Bool {
  by_atom = ByAtom.of(poly)
  prover.is_nonnegative(axes.start_of(poly)) and axes.used_in(poly).all(axis => {
    stride = stride_of(axis, by_atom)
    not axes.are_used_in(stride) and is_safe_stride(stride)
  })
}

// A stride that may be 0 is only safe if it's one atom. Otherwise a product could overshoot the
// array before it's multiplied by that 0.
fn is_safe_stride(stride: Poly) -> Bool {
  is_bare = terms.lone_atom(stride) is some((_, :small(1)))
  prover.is_nonnegative(if is_bare { stride } else { stride.add_int(-1) })
}

// Whether no term of the start is ever negative, as the `-2` of `w - 2` is.
pub fn has_plain_start(poly: Poly, axes: Axes) -> Bool {
  not may_have_negative_term(axes.start_of(poly))
}

// The axis whose stride is shortest to write.
pub fn last_axis(poly: Poly, axes: Axes) -> Atom? {
  claim if result is some(axis) { terms.is_in(axis, poly) }

  by_atom = ByAtom.of(poly)
  try axes.used_in(poly).min_by(axis => weight(stride_of(axis, by_atom)).sort_key())
}

// Whether any term's range goes below 0, whatever sign it's written with.
fn may_have_negative_term(poly: Poly) -> Bool {
  terms.terms(poly).any(term => interval(term).low.sign() < 0)
}
