// A quick range for a polynomial, which treats each appearance of an atom as independent.
import ./atom { Atom, Values }
import ./number
import ./poly { Poly, zero }
import ./range { Range, product_is_between_corners }

pub spec fn is_within(poly: Poly, range: Range) -> Bool {
  every values: Values {
    if poly.allows(values) { range.has(poly.at(values)) }
  }
}

pub fn interval(poly: Poly) -> Range {
  claim is_within(poly, result)

  match poly {
    :constant(n) => Range.only(n)
    :nested(nest) => product_interval(nest.atom, nest.times).add(interval(nest.plus))
  }
}

fn product_interval(atom: Atom, times: Poly) -> Range {
  claim every values: Values {
    if atom.allows(values) and times.allows(values) {
      result.has(atom.at(values) * times.at(values))
    }
  }

  range = atom.summary().range
  if times is :nested(nest) and nest.atom == atom and nest.plus == zero {
    // A square is never negative, though the product of two numbers from its range may be.
    corners = range.mul(range)
    (squares, rest) = (Range { ..corners, low: corners.low.max(number.zero) }, interval(nest.times))
    product = squares.mul(rest)
    prove every values: Values {
      if atom.allows(values) and times.allows(values) {
        product.has(atom.at(values) * times.at(values))
      }
    } by {
      product_is_between_corners(range, range, atom.at(values), atom.at(values))
      product_is_between_corners(
        squares,
        rest,
        atom.at(values) * atom.at(values),
        nest.times.at(values),
      )
    }

    return product
  }

  rest = interval(times)
  product = range.mul(rest)
  prove every values: Values {
    if atom.allows(values) and times.allows(values) {
      product.has(atom.at(values) * times.at(values))
    }
  } by {
    product_is_between_corners(range, rest, atom.at(values), times.at(values))
  }

  product
}
