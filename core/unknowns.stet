// Turns a declaration into the polynomial that stands for its unknown, and back.
import ./atom { Atom, Declaration, Values }
import ./bounds { bounds }
import ./poly { Poly }
import ./prover
import ./terms

// The unknown, counted in its steps. Returns none if it finds that no number fits.
pub fn declare(declared: Declaration) -> Atom? {
  claim every values: Values {
    match result {
      some(atom) => atom.allows(values) == declared.allows(values)
        and (if atom.allows(values) {
          values.get(declared.name) == declared.step * atom.at(values)
        })
      none => not declared.allows(values)
    }
  }

  if prover.is_positive(declared.low.sub(declared.high)) { return none }
  Atom.declare(declared, bounds(declared.low).low, bounds(declared.high).high)
}

// Returns none unless the polynomial is just one whole unknown.
pub fn declaration_of(poly: Poly) -> Declaration? {
  claim every values: Values {
    if result is some(declared) {
      poly.allows(values) == declared.allows(values)
        and if poly.allows(values) { values.get(declared.name) == poly.at(values) }
    }
  }

  (try terms.lone_unknown(poly)).declared
}
