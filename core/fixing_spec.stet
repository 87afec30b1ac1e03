// The terms that the claims in fixing.stet are stated in. None of this runs.
part of fixing

// Whether `before` gives the name its number, and `after` is the same for every other name. It may
// give this one any value, or none.
pub spec fn Fix.relates(self, before: Values, after: Values) -> Bool {
  before.get(@name) == @number
    and every other: Text { other == @name or after.get(other) == before.get(other) }
}

// Whether `new` has the value that `poly` has with the number, and doesn't need the name's value.
pub spec fn Fix.turns(self, poly: Poly, new: Poly) -> Bool {
  every before: Values {
    every after: Values {
      if @relates(before, after) and poly.allows(before) { new.gives(after, poly.at(before)) }
    }
  }
}

spec fn Fix.turns_atom(self, atom: Atom, new: Poly) -> Bool {
  every before: Values {
    every after: Values {
      if @relates(before, after) and atom.allows(before) { new.gives(after, atom.at(before)) }
    }
  }
}

// Whether no assignment that gives the name its number is an allowed one.
pub spec fn Fix.excludes(self, poly: Poly) -> Bool {
  every values: Values {
    if values.get(@name) == @number { not poly.allows(values) }
  }
}

spec fn Fix.excludes_atom(self, atom: Atom) -> Bool {
  every values: Values {
    if values.get(@name) == @number { not atom.allows(values) }
  }
}

// Whether the number is outside the bounds of a declaration of the name, anywhere in the
// polynomial.
pub spec fn Fix.is_outside(self, poly: Poly, values: Values) -> Bool {
  poly is :nested(nest)
    and (@is_outside_atom(nest.atom, values)
      or @is_outside(nest.times, values)
      or @is_outside(nest.plus, values))
}

spec fn Fix.is_outside_atom(self, atom: Atom, values: Values) -> Bool {
  match atom {
    :unknown(unknown) => {
      Declaration { name, low, high, .. } = unknown.declared
      is_below = low.allows(values) and @number < low.at(values)
      is_above = high.allows(values) and @number > high.at(values)
      (name == @name and (is_below or is_above))
        or @is_outside(low, values)
        or @is_outside(high, values)
    }
    :quotient(division) | :remainder(division) =>
      @is_outside(division.dividend, values) or @is_outside(division.divisor, values)
    :extreme(chosen) => @is_outside(chosen.left, values) or @is_outside(chosen.right, values)
  }
}

// Whether no condition is broken, or uses a declaration of the name that the number is outside.
pub spec fn Fix.suits(self, conditions: [Condition], values: Values) -> Bool {
  every condition in conditions {
    not condition.is_broken(values) and not @is_outside(condition.bound, values)
  }
}

// Whether each cached atom is right, and its conditions have already been kept.
spec fn Fix.is_right(self, cache: Cache, kept: [Condition]) -> Bool {
  every _, entry in cache {
    @turns_atom(entry.0, entry.1) and @adds_conditions_of_atom(entry.0, kept, kept)
  }
}

// Whether `later` has the `earlier` conditions, and also asks of the number just what its
// declarations in the polynomial did.
spec fn Fix.adds_conditions_of(self, poly: Poly, earlier: [Condition], later: [Condition]) -> Bool {
  every before: Values {
    every after: Values {
      if @relates(before, after) {
        (if poly.allows(before) and all_hold(earlier, after) { all_hold(later, after) })
          and if none_is_broken(later, after) {
            none_is_broken(earlier, after) and not @is_outside(poly, before)
          }
      }
    }
  }
}

spec fn Fix.adds_conditions_of_atom(
  self,
  atom: Atom,
  earlier: [Condition],
  later: [Condition],
) -> Bool {
  @adds_conditions_of(Poly.of_atom(atom), earlier, later)
}
