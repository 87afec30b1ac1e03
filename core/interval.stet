// A quick range for a polynomial, which treats each appearance of an atom as independent.
import ./atom { Values }
import ./poly { Poly }
import ./range { Range, product_is_between_corners }

pub spec fn is_within(poly: Poly, range: Range) -> Bool {
  every values: Values {
    if poly.allows(values) { range.has(poly.at(values)) }
  }
}

pub fn interval(poly: Poly) -> Range {
  claim is_within(poly, result)

  match poly {
    :constant(n) => Range.only(n)
    :nested(nest) => {
      (atom, times) = (nest.atom.summary().range, interval(nest.times))
      product = atom.mul(times)
      prove every values: Values {
        if poly.allows(values) { product.has(nest.atom.at(values) * nest.times.at(values)) }
      } by {
        nest.atom.is_in_range(values)
        product_is_between_corners(atom, times, nest.atom.at(values), nest.times.at(values))
      }

      product.add(interval(nest.plus))
    }
  }
}
