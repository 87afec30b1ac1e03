// The last steps of a sum or a division, which give it its form. Building an expression and fixing
// an unknown both go through these, so a rule that's added here reaches both.
import ./atom { Values }
import ./division { Parts }
import ./extremes { with_start_inside }
import ./joining { is_same, rejoin }
import ./offsets { absorbs }
import ./poly { Poly }

// Adds to a sum that will be finished once all of its terms are there.
pub fn unfinished_sum(a: Poly, b: Poly) -> Poly {
  claim every values: Values {
    if a.allows(values) and b.allows(values) { result.gives(values, a.at(values) + b.at(values)) }
  }

  // Each axis of an array of one cell is the index itself, and so is their sum.
  if absorbs(a, b) { a } else if absorbs(b, a) { b } else { a.add(b) }
}

pub fn finish_sum(sum: Poly) -> Poly {
  claim is_same(result, sum)

  with_start_inside(rejoin(sum))
}

// A division that has been worked out. Each part is finished when it's asked for, since most
// callers want just one.
pub type Divided { parts: Parts }

// Returns none unless the divisor is proved never to be 0.
pub fn Divided.of(a: Poly, b: Poly) -> Divided? {
  claim if result is some(divided) { divided.parts.divides(a, b) }

  Divided { parts: try division.divide(a, b) }
}

pub fn Divided.quotient(self) -> Poly { rejoin(@parts.quotient) }

pub fn Divided.remainder(self) -> Poly { rejoin(@parts.remainder) }
