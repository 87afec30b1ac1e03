// Compares a piece at a time, if one search over a whole difference fails. That search can run out
// of effort, or lose a rounding that one piece needs. Here each operand of a min or max, and each
// axis of an offset, is searched as it would be alone, so what's known of the pieces carries over.
import ./atom { Atom, Values }
import ./joining { rejoin }
import ./number { Number }
import ./poly { Poly }
import ./prover { is_never_negative, needs_both_operands }
import ./samples { has_negative_sample, sampled_range }
import ./terms { Split }

// The pieces are guesses, and this many are searched in all.
const max_pieces = 64

// Tries the prover's one search, and then the pieces.
pub fn is_nonnegative_by_long_search(goal: Poly) -> Bool {
  claim if result { is_never_negative(goal) }

  var pieces = max_pieces
  not has_negative_sample(goal) and (prover.is_nonnegative(goal) or by_pieces(goal, edit pieces))
}

pub fn is_nonzero_by_long_search(goal: Poly) -> Bool {
  claim if result { prover.is_never_zero(goal) }

  if prover.is_nonzero(goal) { return true }
  if sampled_range(goal) is some(seen) and seen.low.sign() <= 0 <= seen.high.sign() { return false }
  var pieces = max_pieces
  by_pieces(goal.add_int(-1), edit pieces) or by_pieces(goal.neg().add_int(-1), edit pieces)
}

// allow(deep-input): each call that recurses first spends one of the pieces.
fn piece_holds(goal: Poly, edit pieces: Int) -> Bool {
  decreases (max(pieces, 0), 0)
  claim pieces <= old pieces
  claim if result { is_never_negative(goal) }

  if pieces <= 0 or has_negative_sample(goal) { return false }
  pieces -= 1
  joined = rejoin(goal)
  prover.is_nonnegative(joined) or by_pieces(joined, edit pieces)
}

fn by_pieces(goal: Poly, edit pieces: Int) -> Bool {
  decreases (max(pieces, 0), 2)
  claim pieces <= old pieces
  claim if result { is_never_negative(goal) }

  for stride in likely_strides(goal) {
    if by_last_axis(goal, stride, edit pieces) { return true }
  }

  by_operands(goal, edit pieces)
}

// `rows*stride + column` isn't negative if none of the three is.
fn by_last_axis(goal: Poly, stride: Poly, edit pieces: Int) -> Bool {
  decreases (max(pieces, 0), 1)
  claim pieces <= old pieces
  claim if result and terms.is_made_from(stride, goal) { is_never_negative(goal) }

  if pieces <= 0 { return false }
  Split { quotient, rest } = terms.long_division(goal, stride)
  if quotient is :constant(_) or not prover.is_nonnegative(stride) { return false }

  // The prover has already taken out a number that divides every term.
  if stride is :constant(_) and rest is :constant(_) { return false }

  // The column may have to borrow a row, as `-1 - col` does.
  for (rows, column) in [(quotient, rest), (quotient.add_int(-1), rest.add(stride))] {
    if not has_negative_sample(rows) and piece_holds(column, edit pieces) {
      return piece_holds(rows, edit pieces)
    }
  }

  false
}

fn by_operands(goal: Poly, edit pieces: Int) -> Bool {
  decreases (max(pieces, 0), 1)
  claim pieces <= old pieces
  claim if result { is_never_negative(goal) }

  found = terms.atoms(goal).filter(atom => atom is :extreme(_))
  if found.first_where(atom => needs_both_operands(goal, atom)) is some(:extreme(extreme)) {
    return piece_holds(terms.replaced(goal, :extreme(extreme), extreme.left), edit pieces)
      and piece_holds(terms.replaced(goal, :extreme(extreme), extreme.right), edit pieces)
  }

  for atom in found {
    :extreme(extreme) = atom else never
    :constant(slope) = terms.cofactor(goal, atom) else continue
    if (slope.sign() < 0) != (extreme.pick is :min) { continue }

    // The goal can only be less with an operand in the atom's place, so either one will do.
    for operand in [extreme.left, extreme.right] {
      lost = Poly.of_atom(atom).sub(operand).mul(:constant(slope))
      if piece_holds(goal.sub(lost), edit pieces) { return true }
    }
  }

  false
}

// The positive unknowns that multiply other atoms, and the numbers that divide the largest terms.
fn likely_strides(goal: Poly) -> List<Poly> {
  claim every stride in result { terms.is_made_from(stride, goal) }

  var strides = List<Poly>()
  for atom in terms.atoms(goal) {
    if atom is not :unknown(_) or atom.summary().range.low.sign() <= 0 { continue }
    rows = terms.cofactor(goal, atom)
    if rows is :nested(_) {
      strides.push(Poly.of_atom(atom).mul(:constant(terms.content(rows))))
    }
  }

  // The last axis's size is in the most terms.
  strides.sort_by(stride => -terms.terms(goal).count(term => terms.is_multiple(term, stride)))

  var sizes = terms.terms(goal).filter(term => term is :nested(_)).map(terms.content)
  sizes.sort_with((x, y) => y.is_below(x))
  var shared = number.zero, numbers = List<Number>()
  for size in sizes {
    shared = shared.gcd(size)
    if number.one.is_below(shared) { numbers.push_unique(shared) }
  }

  strides + numbers.reversed().map(n => Poly.constant(n))
}
