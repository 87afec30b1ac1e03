// Proves facts about a polynomial for every allowed assignment. False means "not proved".
import ./atom { Values }
import ./interval { interval }
import ./floors
import ./poly { Poly }
import ./terms

pub fn is_nonnegative(goal: Poly) -> Bool {
  claim if result {
    every values: Values {
      if goal.allows(values) { goal.at(values) >= 0 }
    }
  }

  interval(goal).low.sign() >= 0
}

pub fn is_positive(goal: Poly) -> Bool {
  claim if result {
    every values: Values {
      if goal.allows(values) { goal.at(values) > 0 }
    }
  }

  is_nonnegative(goal.add_int(-1))
}

pub fn is_zero(goal: Poly) -> Bool {
  claim if result {
    every values: Values {
      if goal.allows(values) { goal.at(values) == 0 }
    }
  }

  is_nonnegative(goal) and is_nonnegative(goal.neg())
}

pub fn is_nonzero(goal: Poly) -> Bool {
  claim if result {
    every values: Values {
      if goal.allows(values) { goal.at(values) != 0 }
    }
  }

  // However an odd number's unknowns vary, it steps over 0.
  if terms.progression(goal) is some(found) and found.offset.sign() > 0 {
    prove every values: Values {
      if goal.allows(values) { goal.at(values) != 0 }
    } by {
      floors.sign_of_progression(found.stride.exact(), found.steps.at(values), found.offset.exact())
    }

    return true
  }

  is_positive(goal) or is_positive(goal.neg())
}
