// A measure of how long a polynomial is, for choosing between forms that are equal.
import ./number { Number, one, zero }
import ./poly { Poly }

// Counts 2 for each name or number that it takes to write the terms out, and 1 more for each term,
// so that `8*(x // 8)` is lighter than `x - x % 8`. An atom that's shared counts each time that
// it's used, so a weight can outgrow an Int.
pub fn weight(poly: Poly) -> Number { weight_after(poly, zero, one) }

// `atoms` is the weight of the atoms that multiply the polynomial, and `steps` is the product of
// their steps.
fn weight_after(poly: Poly, atoms: Number, steps: Number) -> Number {
  match poly {
    :constant(n) if n == zero => zero

    // A coefficient isn't written if it's just what the atoms need to be whole unknowns.
    :constant(n) => atoms.add(:small(if atoms != zero and n.abs() == steps { 1 } else { 3 }))
    :nested(nest) => {
      times = match nest.atom {
        :unknown(unknown) =>
          weight_after(nest.times, atoms.add(:small(2)), steps.mul(:small(unknown.declared.step)))
        :quotient(division) | :remainder(division) =>
          weight_after(nest.times, atoms.add(division.weight), steps)
      }

      times.add(weight_after(nest.plus, atoms, steps))
    }
  }
}
