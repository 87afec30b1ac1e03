// Compares a min or a max by its operands. Each gets a search of its own, and is joined with the
// other side as it would be alone, so whatever is known of the operands is known of the whole.
import ./atom { Values }
import ./joining { rejoin }
import ./operands { operands }
import ./poly { Poly }
import ./prover
import ./samples { sampled_range }

// Each level can double the work. Operands that are further inside are left to the prover.
const max_levels = 4

pub spec fn stays_below(a: Poly, b: Poly, gap: Int) -> Bool {
  every values: Values {
    if a.allows(values) and b.allows(values) { a.at(values) + gap <= b.at(values) }
  }
}

// Whether `a` is proved to be at least `gap` below `b`.
pub fn is_below(a: Poly, b: Poly, gap: u8, levels: Size = max_levels) -> Bool {
  decreases (levels, 1)
  claim if result { stays_below(a, b, gap) }

  difference = a.sub(b)
  if sampled_range(difference.add_int(gap)) is some(seen) and seen.high.sign() > 0 { return false }
  prover.is_nonnegative(rejoin(difference).add_int(gap).neg()) or by_operands(a, b, gap, levels)
}

// allow(deep-input): it only recurses `levels` deep.
pub fn by_operands(a: Poly, b: Poly, gap: u8, levels: Size = max_levels) -> Bool {
  decreases (levels, 0)
  claim if result { stays_below(a, b, gap) }

  if levels == 0 { return false }
  next = levels - 1
  if operands(a, :max) is some((x, y)) {
    return is_below(x, b, gap, next) and is_below(y, b, gap, next)
  }

  if operands(b, :min) is some((x, y)) {
    return is_below(a, x, gap, next) and is_below(a, y, gap, next)
  }

  (operands(a, :min) is some((x, y)) and (is_below(x, b, gap, next) or is_below(y, b, gap, next)))
    or (operands(b, :max) is some((u, v))
      and (is_below(a, u, gap, next) or is_below(a, v, gap, next)))
}
