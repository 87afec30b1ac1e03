// A measure of how long a polynomial is, for choosing between forms that are equal.
import ./number { Number, one, zero }
import ./poly { Poly }

// A term weighs a little, so that `8*(x // 8)` is lighter than `x - x % 8`. A remainder weighs less
// still, and only settles ties, so that equal sums tend to end up in one form.
const word_weight: Number = :small(8)
const term_weight: Number = :small(4)
const remainder_weight: Number = :small(1)

// Counts the names and numbers that it takes to write the terms out. An atom that's shared counts
// each time that it's used, so a weight can outgrow an Int.
pub fn weight(poly: Poly) -> Number {
  claim result.exact() == exact_weight(poly)

  weight_after(poly, zero, one)
}

// Joining ends because each of its steps makes this smaller.
pub spec fn exact_weight(poly: Poly) -> Int {
  opaque

  claim result >= 0

  exact_weight_after(poly, 0, 1)
}

spec fn exact_weight_after(poly: Poly, atoms: Int, steps: Int) -> Int {
  claim if atoms >= 0 { result >= 0 }

  match poly {
    :constant(n) => if n == zero {
      0
    } else if atoms != 0 and n.exact().abs() == steps {
      atoms + term_weight.exact()
    } else {
      atoms + term_weight.exact() + word_weight.exact()
    }
    :nested(nest) => {
      own = match nest.atom {
        :unknown(_) => word_weight.exact()
        :quotient(division) => division.weight.exact()
        :remainder(division) => division.weight.exact() + remainder_weight.exact()
        :extreme(extreme) => extreme.weight.exact()
      }

      exact_weight_after(nest.times, atoms + own, steps * nest.atom.step())
        + exact_weight_after(nest.plus, atoms, steps)
    }
  }
}

// `atoms` is the weight of the atoms that multiply the polynomial, and `steps` is the product of
// their steps.
fn weight_after(poly: Poly, atoms: Number, steps: Number) -> Number {
  claim result.exact() == exact_weight_after(poly, atoms.exact(), steps.exact())

  match poly {
    :constant(n) if n == zero => zero

    // A coefficient isn't written if it's just what the atoms need to be whole unknowns.
    :constant(n) if atoms.sign() != 0 and n.abs().equals(steps) => atoms.add(term_weight)
    :constant(_) => atoms.add(term_weight).add(word_weight)
    :nested(nest) => {
      own = match nest.atom {
        :unknown(_) => word_weight
        :quotient(division) => division.weight
        :remainder(division) => division.weight.add(remainder_weight)
        :extreme(extreme) => extreme.weight
      }

      times = weight_after(nest.times, atoms.add(own), steps.mul(:small(nest.atom.step())))
      times.add(weight_after(nest.plus, atoms, steps))
    }
  }
}
