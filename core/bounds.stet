// The tightest bounds that the prover can confirm.
import ./atom { Values }
import ./interval { interval, is_within }
import ./number { Number, one, zero }
import ./operands { operands }
import ./poly { Poly }
import ./prover
import ./range { Range }
import ./samples { sampled_range }

pub fn bounds(poly: Poly) -> Range {
  claim is_within(poly, result)

  outer = interval(poly)

  // A min's range came from its operands' bounds, and a search would only find those again.
  if operands(poly, :min) is not none or operands(poly, :max) is not none { return outer }
  inner = sampled_range(poly) else Range { low: outer.high, high: outer.low }
  Range {
    low: lowest(poly, outer.low, inner.low),
    high: lowest(poly.neg(), outer.high.neg(), inner.high.neg()).neg(),
  }
}

// Bounds that take only a few searches. `bounds` may take one for each bit of the range, which is
// too many for every division that's tried while an expression is built.
pub fn quick_bounds(poly: Poly) -> Range {
  claim is_within(poly, result)

  outer = interval(poly)
  inner = sampled_range(poly) else return outer
  Range {
    low: quick_lowest(poly, outer.low, inner.low),
    high: quick_lowest(poly.neg(), outer.high.neg(), inner.high.neg()).neg(),
  }
}

// Tries just `hoped`, and then 0, which tells an index from other dividends.
fn quick_lowest(poly: Poly, known: Number, hoped: Number) -> Number {
  claim every values: Values {
    if poly.allows(values) and poly.at(values) >= known.exact() {
      poly.at(values) >= result.exact()
    }
  }

  if not known.is_below(hoped) { return known }
  if is_at_least(poly, hoped) { return hoped }
  if known.sign() < 0 and hoped.sign() > 0 and is_at_least(poly, zero) { zero } else { known }
}

spec fn is_never_below(poly: Poly, n: Number) -> Bool {
  every values: Values {
    if poly.allows(values) { poly.at(values) >= n.exact() }
  }
}

// Searches for the best lower bound, which is no worse than `known` and no better than `hoped`.
fn lowest(poly: Poly, known: Number, hoped: Number) -> Number {
  claim every values: Values {
    if poly.allows(values) and poly.at(values) >= known.exact() {
      poly.at(values) >= result.exact()
    }
  }

  // It's usually at one end or the other.
  if not known.is_below(hoped) or not is_at_least(poly, known.add(one)) { return known }
  if is_at_least(poly, hoped) { return hoped }

  var proved = known.add(one), unproved = hoped
  while proved.add(one).is_below(unproved) {
    // The prover may miss true bounds, so this may not find the best. But it only keeps proved
    // ones.
    invariant is_never_below(poly, proved)
    decreases unproved.exact() - proved.exact()

    middle = proved.add(unproved).floor_div(:small(2))
    if is_at_least(poly, middle) { proved = middle } else { unproved = middle }
  }

  proved
}

fn is_at_least(poly: Poly, n: Number) -> Bool {
  claim if result { is_never_below(poly, n) }

  prover.is_nonnegative(poly.sub(:constant(n)))
}
