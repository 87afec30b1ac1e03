// The min and the max of two polynomials. Only what no comparison can settle becomes a new atom.
import ./atom { Extreme, Pick, Values, comes_before }
import ./bounds { bounds }
import ./operands { always_wins }
import ./ordering { is_below }
import ./poly { Poly }

// Whether this is the min or the max of `a` and `b`, for every allowed assignment.
pub spec fn is_extreme(poly: Poly, pick: Pick, a: Poly, b: Poly) -> Bool {
  every values: Values {
    if a.allows(values) and b.allows(values) {
      poly.gives(values, pick.of(a.at(values), b.at(values)))
    }
  }
}

pub fn extreme(pick: Pick, a: Poly, b: Poly) -> Poly {
  claim is_extreme(result, pick, a, b)

  // The order is settled first, since each of two operands that are always equal would win.
  (first, second) = if comes_before(b, a) { (b, a) } else { (a, b) }
  if wins(pick, first, second) { return first }
  if wins(pick, second, first) { return second }
  atom_of(pick, first, second)
}

fn wins(pick: Pick, a: Poly, b: Poly) -> Bool {
  claim if result { always_wins(pick, a, b) }

  if pick is :min { is_below(a, b, 0) } else { is_below(b, a, 0) }
}

fn atom_of(pick: Pick, a: Poly, b: Poly) -> Poly {
  claim is_extreme(result, pick, a, b)

  Poly.of_atom(:extreme(Frozen.of(Extreme.new(pick, a, b, bounds(a), bounds(b)))))
}
