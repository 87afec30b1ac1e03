// What has to hold of any reordering of any shape, however it's split and joined.
import random
import symsize { Answer, Expr, constant, index, unknown }
import ./support/arrays {
  Splitting, Way, join, joined_loops, orders_of_three, product, reordered, split, steps_of,
}
import ./support/draws { random_offset, random_order, random_shape }
import ./support/inside { index_steps_of, step_outside }
import ./support/sizes {
  extreme_sizes, has_tangles, negated_sizes, numeric_sizes, padded_sizes, some_assignments,
  tangled_sizes, tile_lengths, tiled_sizes, unknown_sizes,
}

// What's wrong with the offset of `i` once the shape's axes are in this order, if anything. It's
// split again in each of the `ways`.
fn fault_of(
  i: Expr,
  shape: [Expr],
  order: [Int],
  splitting: Splitting,
  joining: Way,
  ways: [Splitting],
) -> Text? {
  (size, new_shape) = (product(shape), reordered(shape, order))
  parts = reordered(split(i, shape, splitting), order)
  j = join(parts, new_shape, joining)
  undoing = List.filled_by(order.size, axis => order.find(axis) else never)

  // A shape may cut across an offset's axes, or an index's known divisor. The parts are then
  // tangles that only keep their values.
  plain = index("i", size)
  is_plain = i == plain
  for at, splitting_again in ways {
    (again, way) = (split(j, new_shape, splitting_again), Way.all[at % 2])
    if is_plain and again != parts { return "{j} splits into {again}, and not {parts}" }
    if is_plain and join(again, new_shape, way) != j { return "{j} is joined in another form" }
    back = join(reordered(again, undoing), shape, way)
    if back != i { return "{i} comes back as {back}" }
  }

  if j.compare(:less, size) != :always { return "{j} isn't known to be inside" }
  fills_array = size.node() is :constant(_) and i.bounds() == plain.bounds()
  if fills_array and j.bounds() != i.bounds() { return "{j} has other bounds" }

  has_compound_size = shape.any(axis => axis.node() is :binary(..) | :neg(_))
  steps = if has_compound_size { index_steps_of(j) } else { steps_of(j) }
  if is_plain and not has_tangles(shape) { return step_outside(steps, size) }
  step_outside(steps, size, :compare_or_values(some_assignments(size)))
}

fn check_random_order(
  edit rng: random.Rng,
  i: Expr,
  shape: [Expr],
  ways: [Splitting] = Splitting.all,
) {
  order = random_order(edit rng, shape.size)
  (splitting, joining) = (ways[rng.below(ways.size)], Way.all[rng.below(2)])
  fault = fault_of(i, shape, order, splitting, joining, ways)
  expect fault.map(what => "{shape} in the order {order}, {splitting}, {joining}: {what}") == none
}

test "a size is kept however it's rounded" {
  set_time_limit(120s)
  var rng = random.new(11)
  for round in 0..150 {
    shape = random_shape(edit rng, negated_sizes(), 2 + round % 3)
    check_random_order(edit rng, index("i", product(shape)), shape)
  }
}

test "mins, maxes and tiles' lengths are kept as other sizes are" {
  set_time_limit(300s)
  sizes = each(extreme_sizes(), tile_lengths())
  var rng = random.new(22)
  for round in 0..120 {
    shape = random_shape(edit rng, sizes, 2 + round % 3)
    check_random_order(edit rng, index("i", product(shape)), shape)
    if shape.size < 4 {
      check_random_order(edit rng, random_offset(edit rng, shape), shape)
    }
  }
}

test "a size that's a sum is kept when it's on several axes" {
  set_time_limit(120s)
  var rng = random.new(13)
  for side in tangled_sizes() + padded_sizes() {
    if side.node() is not :binary(..) { continue }
    expect "{side.mul(side).mul(side)}".size <= 3 * "({side})*".size
    shape = [unknown("B", 1, 128), side, side, side]
    for order in [[0, 3, 2, 1], random_order(edit rng, 4), random_order(edit rng, 4)] {
      i = index("i", product(shape))
      expect fault_of(i, shape, order, :repeated, :repeated, [:strided]) == none
    }
  }
}

test "sizes that are expressions are kept as any others are" {
  set_time_limit(300s)
  (sizes, rounds) = each((tiled_sizes(), 400), (padded_sizes(), 200), (tangled_sizes(), 120))
  var rng = random.new(10)
  for round in 0..rounds {
    shape = random_shape(edit rng, sizes, 2 + round % 4)
    check_random_order(edit rng, index("i", product(shape)), shape)
  }
}

test "any order of any shape keeps its axes, and stays inside the array" {
  set_time_limit(120s)
  sizes = each(numeric_sizes(), unknown_sizes(), numeric_sizes() + unknown_sizes())
  var rng = random.new(5)
  for round in 0..600 {
    shape = random_shape(edit rng, sizes, 1 + round % 6)
    check_random_order(edit rng, index("i", product(shape)), shape)
  }
}

test "an offset is given back when it's reordered as any other shape of its size" {
  set_time_limit(300s)
  sizes = each(numeric_sizes(), unknown_sizes(), numeric_sizes() + unknown_sizes())
  var rng = random.new(6)
  for round in 0..150 {
    shape = random_shape(edit rng, sizes, 2 + round % 3)
    j = random_offset(edit rng, shape)
    check_random_order(edit rng, j, reordered(shape, random_order(edit rng, shape.size)))
  }
}

test "an offset is given back in any order of a shape that has one count of tiles twice" {
  set_time_limit(300s)
  (w, tile) = (unknown("W", 1, 128), unknown("T", 1, 32))
  count = each(
    w.sub_int(1).floor_div(tile).add_int(1),
    w.neg().floor_div(tile).neg(),
    w.floor_div_int(2).add_int(1),
    w.add_int(7).floor_div_int(8),
  )

  turns: List<List<Int>> = [[1, 2, 0], [2, 0, 1]]
  for shape in [[count, count, constant(3)], [count, tile, count]] {
    parts = split(index("i", product(shape)), shape)
    for first in turns {
      j = join(reordered(parts, first), reordered(shape, first))
      for second in turns {
        expect fault_of(j, shape, second, :strided, :repeated, [:from_first, :strided]) == none
      }
    }
  }
}

test "an offset is given back when it's split by any width and joined" {
  set_time_limit(120s)
  sizes = each(numeric_sizes(), unknown_sizes(), numeric_sizes() + unknown_sizes())
  var rng = random.new(7)
  for round in 0..500 {
    j = random_offset(edit rng, random_shape(edit rng, sizes, 2 + round % 3))
    width = product(random_shape(edit rng, sizes + [constant(7), constant(9)], 1 + round % 2))
    expect "{j.floor_div(width).mul(width).add(j.floor_mod(width))}" == "{j}"
  }
}

test "axes that have only one place are kept too" {
  set_time_limit(120s)
  sizes = [
    constant(1),
    unknown("one", 1, 1),
    unknown("single", 1, 1),
    constant(3),
    unknown("four", 4, 4),
    unknown("H", 1, 128),
  ]

  var rng = random.new(8)
  for round in 0..1000 {
    shape = random_shape(edit rng, sizes, 1 + round % 5)
    i = index("i", product(shape))
    check_random_order(edit rng, i, shape, [:repeated, :strided])

    // The other ways write an axis that's always 0 differently, so each is undone in its own way.
    // An array of one cell has its own test.
    if i.bounds().high.is_zero() { continue }
    check_random_order(edit rng, i, shape, [Splitting.all[round / 5 % Splitting.all.size]])
  }
}

test "an offset stays inside an array that has a size declared from 1 to 1" {
  set_time_limit(120s)
  sizes = [unknown("one", 1, 1), constant(3), unknown("H", 1, 128)]
  shapes = orders_of_three.map(order => reordered(sizes, order))
  for first in shapes {
    parts = split(index("i", product(first)), first)
    for order in orders_of_three {
      j = join(reordered(parts, order), reordered(first, order))
      for second in shapes {
        expect fault_of(j, second, [1, 2, 0], :repeated, :repeated, []) == none
      }
    }
  }
}

test "an index with a known divisor is given back too" {
  set_time_limit(120s)
  sizes = each(numeric_sizes(), numeric_sizes() + unknown_sizes())
  var rng = random.new(9)
  for round in 0..400 {
    shape = random_shape(edit rng, sizes, 2 + round % 3)
    i = index("i", product(shape), multiple_of: [2, 3, 4, 8][rng.below(4)])
    check_random_order(edit rng, i, shape)
  }
}

test "an index that's joined from loops has the same axes by subtracting, and stays inside" {
  set_time_limit(120s)
  sizes = each(numeric_sizes(), numeric_sizes() + unknown_sizes())
  var rng = random.new(12)
  for round in 0..400 {
    loops = random_shape(edit rng, sizes, 2 + round % 3)
    i = joined_loops(loops)
    shape = reordered(loops, random_order(edit rng, loops.size))
    (subtracting, plain): (Splitting, Splitting) = if round % 2 == 0 {
      (:repeated_subtracting, :repeated)
    } else {
      (:from_first_subtracting, :from_first)
    }

    parts = split(i, shape, subtracting)
    expect "{parts}" == "{split(i, shape, plain)}"

    order = random_order(edit rng, shape.size)
    j = join(reordered(parts, order), reordered(shape, order))
    expect ("{j}", j.compare(:less, product(shape))) == ("{j}", Answer.always)
    expect step_outside(steps_of(j), product(shape)) == none
  }
}

test "no step leaves the array for an index that's joined from loops of any sizes" {
  set_time_limit(300s)
  sizes = each(
    numeric_sizes() + unknown_sizes(),
    tiled_sizes(),
    padded_sizes(),
    extreme_sizes() + tile_lengths(),
  )
  var rng = random.new(21)
  for round in 0..250 {
    loops = random_shape(edit rng, sizes, 2 + round % 3)
    i = joined_loops(loops)
    shape = reordered(loops, random_order(edit rng, loops.size))
    (parts, order) = (split(i, shape, Splitting.all[round % 5]), random_order(edit rng, shape.size))
    j = join(reordered(parts, order), reordered(shape, order), Way.all[rng.below(2)])
    expect ("{j}", j.compare(:less, product(shape))) == ("{j}", Answer.always)
    expect step_outside(index_steps_of(j), product(shape)) == none
  }
}

test "no step outgrows any small array whose index has a known divisor" {
  set_time_limit(120s)
  for rows in 2..=8 {
    for columns in 2..=7 {
      shape = [constant(12), constant(rows), constant(columns)]
      for step in [2, 3, 4, 8] {
        i = index("i", product(shape), multiple_of: step)
        expect fault_of(i, shape, [0, 2, 1], :from_first, :strided, []) == none
      }
    }
  }
}

// The larger the sizes, the longer a search for the best bounds of each tangle would take.
test "any short chain of reshapes is built in seconds, however large the sizes can be" {
  set_time_limit(60s)
  var factors =
    ["B", "H", "W"].map(name => unknown(name, 1, 1 << 60)) + [2, 3, 4].map(n => constant(n))
  var rng = random.new(14)
  for _ in 0..6 {
    var at = index("i", product(factors))
    for _ in 0..4 {
      rng.shuffle(edit factors)
      shape = [product(factors[..2]), factors[2], product(factors[3..5]), factors[5]]
      order = random_order(edit rng, shape.size)
      at = join(reordered(split(at, shape), order), reordered(shape, order))
    }

    expect at.bounds().low.is_zero()
  }
}
