// What's left of a declaration once its unknown is fixed: the number still has to fit its bounds,
// which may not be known until later.
import ./atom { Values, fingerprint_of }
import ./limits { Side }
import ./poly { Poly }

// Says that the number which `name` was fixed to isn't beyond its bound on this side.
pub data Condition { name: Text, number: Int, side: Side, bound: Poly }

pub spec fn Condition.holds(self, values: Values) -> Bool {
  @bound.allows(values) and not @is_broken(values)
}

// A condition whose bound has no value neither holds nor is broken.
pub spec fn Condition.is_broken(self, values: Values) -> Bool {
  @bound.allows(values)
    and if @side is :lower { @number < @bound.at(values) } else { @number > @bound.at(values) }
}

pub spec fn all_hold(conditions: [Condition], values: Values) -> Bool {
  every condition in conditions { condition.holds(values) }
}

pub spec fn none_is_broken(conditions: [Condition], values: Values) -> Bool {
  every condition in conditions { not condition.is_broken(values) }
}

// Keeps just the strictest condition on each bound, so that the steps of an unrolled loop add up to
// one. They're put in one order, so that `a + b` is still `b + a`.
pub fn strictest(conditions: [Condition]) -> List<Condition> {
  claim every values: Values {
    all_hold(result, values) == all_hold(conditions, values)
      and none_is_broken(result, values) == none_is_broken(conditions, values)
  }

  sorted = conditions.sorted_by(place_in_order)
  var kept = List<Condition>()
  for at, condition in sorted {
    invariant every values: Values {
      all_hold(kept, values) == all_hold(sorted[..at], values)
        and none_is_broken(kept, values) == none_is_broken(sorted[..at], values)
    }

    if not (kept.last() is some(last) and last.implies(condition)) { kept.push(condition) }
  }

  kept
}

fn place_in_order(condition: Condition) -> (u64, Int, i128, Text) {
  (fingerprint_of(condition.bound), Int(condition.side), -condition.strictness(), condition.name)
}

fn Condition.implies(self, other: Condition) -> Bool {
  @side == other.side and @bound == other.bound and @strictness() >= other.strictness()
}

fn Condition.strictness(self) -> i128 {
  if @side is :lower { -i128(@number) } else { i128(@number) }
}
