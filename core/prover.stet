// Proves facts about a polynomial for every allowed assignment. False means "not proved".
import ./atom { Values }
import ./interval { interval }
import ./poly { Poly }

pub fn is_nonnegative(goal: Poly) -> Bool {
  claim if result {
    every values: Values {
      if goal.allows(values) { goal.at(values) >= 0 }
    }
  }

  interval(goal).low.sign() >= 0
}

pub fn is_positive(goal: Poly) -> Bool {
  claim if result {
    every values: Values {
      if goal.allows(values) { goal.at(values) > 0 }
    }
  }

  is_nonnegative(goal.add_int(-1))
}

pub fn is_zero(goal: Poly) -> Bool {
  claim if result {
    every values: Values {
      if goal.allows(values) { goal.at(values) == 0 }
    }
  }

  is_nonnegative(goal) and is_nonnegative(goal.neg())
}

pub fn is_nonzero(goal: Poly) -> Bool {
  claim if result {
    every values: Values {
      if goal.allows(values) { goal.at(values) != 0 }
    }
  }

  is_positive(goal) or is_positive(goal.neg())
}
