// Tells when a division would cut across an offset's axes, so that it has to leave the offset
// whole.
import ./atom { Declaration }
import ./interval { interval }
import ./number
import ./offsets { Loop, likely_loops, lines_up, strides_if_split }
import ./poly { Poly, nested, one, zero }
import ./range { Range }
import ./terms { is_likely_negative, is_multiple }

// Whether `a` is an offset, and its rows of this width would cut across its axes, as rows of 2 do
// in `3*(i % 4) + i // 4`. Such an offset is divided whole, like a plain index. Any rule that took
// it apart would mix up its axes, and bring in numbers larger than the array.
pub fn cuts_across(width: Poly, a: Poly) -> Bool {
  if step_of(a, width) is some(step) { return not lines_up(step, width) }
  if strides_if_split(a) is some(strides) and not has_start(a, width) {
    return is_cut(strides, width)
  }

  loops_to_keep_whole(a, width) is some(loops) and is_cut(loops.map(each => each.stride), width)
}

fn is_cut(strides: [Poly], width: Poly) -> Bool {
  strides.any(is_one) and not strides.all(stride => lines_up(stride, width))
}

// An unknown may be declared from 1 to 1.
fn is_one(stride: Poly) -> Bool { interval(stride) == Range.only(number.one) }

// Whether one of the polynomial's divisions is part of the width, and so isn't an axis. An offset
// has such a term if it starts some rows down, and its rows are rounded up.
fn has_start(poly: Poly, width: Poly) -> Bool {
  poly is :nested(nest)
    and (terms.cofactor(width, nest.atom) != zero or has_start(nest.plus, width))
}

// An index with a known divisor is an offset too, with that as its stride. Returns the stride of
// such an index, or of an exact quotient of one, if its array can have rows of this width.
fn step_of(poly: Poly, width: Poly) -> Poly? {
  some((:unknown(unknown), times)) = terms.lone_atom(poly) else return none
  Declaration { step, low, high, .. } = unknown.declared
  if step == 1 or low != zero { return none }
  stride = Poly.constant(times)
  scale = try terms.exact_quotient(Poly.of_int(step), stride)
  if is_likely_negative(scale) { return none }
  if is_multiple(high.add(one), width.mul(scale)) { stride } else { none }
}

// The polynomial without whatever has been added to its axes, such as the `2*k + 2` in
// `3*(i % 4) + i // 4 + 2*k + 2`. An unknown is only an axis if its known divisor is uneven in rows
// of this width.
pub fn offset_within(poly: Poly, width: Poly) -> Poly {
  claim terms.is_made_from(result, poly)

  loops = loops_to_keep_whole(poly, width) else return divisions_in(poly, width)
  var kept = zero
  for each in loops {
    if not is_multiple(each.stride, width) { kept = kept.add(each.term()) }
  }

  kept
}

fn divisions_in(poly: Poly, width: Poly) -> Poly {
  claim terms.is_made_from(result, poly)

  :nested(nest) = poly else return zero
  below = divisions_in(nest.plus, width)
  is_kept = match nest.atom {
    :unknown(_) => nest.atom.step() > 1 and not is_multiple(nest.times, width)
    :quotient(division) | :remainder(division) => division.is_of_index()
    :extreme(_) => false
  }

  if is_kept { nested(nest.atom, nest.times, below) } else { below }
}

// The loops of an offset, if each has to come out of a dividend whole. Taking a width out of part
// of a stride that's a sum or has a division can leave a negative one, as `w + 2` does from
// `2*w + 1`. Some widths would do that to a plain stride too, such as `w`.
fn loops_to_keep_whole(poly: Poly, width: Poly) -> List<Loop>? {
  claim if result is some(loops) {
    every each in loops { each.is_in(poly) }
  }

  loops = try likely_loops(poly)
  if loops.any(each => is_compound(each.stride) or overdraws(width, each.stride)) {
    loops
  } else {
    none
  }
}

fn is_compound(stride: Poly) -> Bool {
  terms.terms(stride).size > 1 or terms.atoms(stride).any(atom => atom.is_division())
}

// Whether taking the width's multiples out of the stride would bring in a negative term.
fn overdraws(width: Poly, stride: Poly) -> Bool {
  if terms.terms(width).size < 2 { return false }
  split = terms.long_division(stride, width)
  (terms.terms(split.quotient) + terms.terms(split.rest)).any(is_likely_negative)
}
