// Draws choices, shapes and offsets from a seed.
import random
import symsize { Expr, index }
import ./arrays { join, product, reordered, split }

pub fn one_of<T: Copy>(edit rng: random.Rng, choices: [T]) -> T { choices[rng.below(choices.size)] }

pub fn random_order(edit rng: random.Rng, rank: Int) -> List<Int> {
  var order = List.filled_by(rank, axis => axis)
  rng.shuffle(edit order)
  order
}

// A size may be drawn twice, as a square's is.
pub fn random_shape(edit rng: random.Rng, sizes: [Expr], rank: Int) -> List<Expr> {
  List.filled_by(rank, _ => one_of(edit rng, sizes))
}

pub fn random_offset(edit rng: random.Rng, shape: [Expr]) -> Expr {
  order = random_order(edit rng, shape.size)
  join(reordered(split(index("i", product(shape)), shape), order), reordered(shape, order))
}
