// Recognizes the indexes and offsets of arrays, which have to keep their forms.
import ./atom { Values, explain_unknown }
import ./poly { Poly, one, zero }
import ./terms

// Whether `a` is an offset, and its rows of this width would cut across its axes, as rows of 2 do
// in `3*(i % 4) + i // 4`. Such an offset is divided whole, like a declared index. Any rule that
// took it apart would mix up its axes, and bring in numbers larger than the array.
pub fn cuts_across(width: Poly, a: Poly) -> Bool {
  strides = strides_of(a) else return false
  strides.has(one)
    and strides.any(stride => not is_multiple(stride, width) and not is_multiple(width, stride))
}

// What each axis is multiplied by, or none if the polynomial isn't a sum of indexes' axes.
fn strides_of(poly: Poly) -> List<Poly>? {
  var strides = List<Poly>(), rest = poly
  while rest is :nested(nest) {
    :quotient(division) | :remainder(division) = nest.atom else return none
    if not division.is_of_index() or terms.leading_coefficient(nest.times).sign() < 0 {
      return none
    }

    strides.push(nest.times)
    rest = nest.plus
  }

  if rest == zero { strides } else { none }
}

fn is_multiple(a: Poly, b: Poly) -> Bool { terms.exact_quotient(a, b) is not none }

// Whether it's an index below the number 1. Its array's axes are all split alike, so it can only be
// given back if each of them is the index itself, and so is their sum.
pub fn is_sole_index(poly: Poly) -> Bool {
  claim every values: Values {
    if result and poly.allows(values) { poly.at(values) == 0 }
  }

  :nested(nest) = poly else return false
  :unknown(unknown) = nest.atom else return false
  unknown.declared.low == zero and unknown.declared.high == zero and poly == Poly.of_atom(nest.atom)
}
