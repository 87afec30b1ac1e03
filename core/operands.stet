// Takes apart a polynomial that's just one min or max.
import ./atom { Pick, Values }
import ./poly { Poly }
import ./terms

// The two operands, if the polynomial is that kind of atom times a positive number.
pub fn operands(poly: Poly, pick: Pick) -> (Poly, Poly)? {
  claim every values: Values {
    if poly.allows(values) and result is some((a, b)) {
      a.allows(values)
        and b.allows(values)
        and poly.at(values) == pick.of(a.at(values), b.at(values))
    }
  }

  some((:extreme(extreme), times)) = terms.lone_atom(poly) else return none
  if extreme.pick != pick or times.sign() <= 0 { return none }
  (extreme.left.mul(:constant(times)), extreme.right.mul(:constant(times)))
}

// Whether `a` is never above `b`, for a min, or never below it, for a max.
pub spec fn always_wins(pick: Pick, a: Poly, b: Poly) -> Bool {
  every values: Values {
    if a.allows(values) and b.allows(values) { pick.of(a.at(values), b.at(values)) == a.at(values) }
  }
}

// The operands of nested mins, or of nested maxes. Anything else is its own only operand. An atom
// is deeper than its operands, so `levels` never cuts this short if it starts at the depth.
// allow(deep-input): it goes as deep as the atoms nest, like every other walk of an expression.
pub fn all_operands(poly: Poly, pick: Pick, levels: Size) -> List<Poly> {
  decreases levels
  claim every operand in result {
    terms.is_made_from(operand, poly) and always_wins(pick, poly, operand)
  }

  if levels == 0 { return [poly] }
  (a, b) = operands(poly, pick) else return [poly]
  all_operands(a, pick, levels - 1) + all_operands(b, pick, levels - 1)
}
