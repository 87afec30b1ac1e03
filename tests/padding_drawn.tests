// What has to hold of any array inside a larger one, however it's split and joined.
import random
import symsize { Expr, constant, index, unknown }
import ./support/arrays { Splitting, Way, join, product, reordered, rounded_up, split }
import ./support/draws { random_offset, random_order, random_shape }
import ./support/inside { Evidence, index_steps_of, step_outside, text_step_outside }
import ./support/sizes {
  extreme_sizes, has_tangles, negated_sizes, numeric_sizes, padded_sizes, some_assignments,
  tangled_sizes, tile_lengths, tiled_sizes, unknown_sizes,
}

// Where an array lies in a larger one. Only `order` says how the axes are rearranged.
data Layout { shape: List<Expr>, padded: List<Expr>, starts: List<Int>, order: List<Int> }

type Padding = unpadded | number | unknown | rounded | rounded_by_negating | rounded_by_remainder

// Only a number gives room for a start, so that's drawn more often.
const paddings: List<Padding> = Padding.all + [:unpadded, :number, :number]

fn random_layout(edit rng: random.Rng, shape: [Expr]) -> Layout {
  var padded = List<Expr>(), starts = List<Int>()
  for size in shape {
    more = [1, 1, 2, 3, 4, 8, 16, 128][rng.below(8)]
    step = [2, 3, 4, 8, 32][rng.below(5)]
    (wider, start) = match paddings[rng.below(paddings.size)] {
      :unpadded => (size, 0)
      :number => (size.add_int(more), rng.below(more + 1))
      :unknown => (size.add([unknown("P", 0, 16), unknown("H", 1, 128)][rng.below(2)]), 0)
      :rounded => (rounded_up(size, step), 0)
      :rounded_by_negating => (size.neg().floor_div_int(step).neg().mul_int(step), 0)
      :rounded_by_remainder => (size.add(size.neg().floor_mod_int(step)), 0)
    }

    padded.push(wider)
    starts.push(start)
  }

  own_order = List.filled_by(shape.size, axis => axis)
  order = if rng.below(3) == 0 { own_order } else { random_order(edit rng, shape.size) }
  Layout { shape, padded, starts, order }
}

// Each part of `i` plus its start, in the new order.
fn Layout.places(self, i: Expr, splitting: Splitting) -> List<Expr> {
  parts = split(i, @shape, splitting)
  @order.map(axis => parts[axis].add_int(@starts[axis]))
}

fn Layout.new_shape(self) -> List<Expr> { reordered(@padded, @order) }

// What goes wrong when the offset `j` is taken apart, if anything.
fn Layout.fault_of_undoing(self, j: Expr, i: Expr, places: [Expr]) -> Text? {
  // The parts of an offset may be tangles, which only keep their values.
  is_plain = i.node() is :unknown(_)
  for at, splitting in Splitting.all {
    (again, way) = (split(j, @new_shape(), splitting), Way.all[at % 2])
    if is_plain and again != places { return "{j} splits into {again}, and not {places}" }
    if is_plain and join(again, @new_shape(), way) != j { return "{j} is joined in another form" }
    parts = List.filled_by(
      @shape.size,
      axis => again[@order.find(axis) else never].sub_int(@starts[axis]),
    )

    back = join(parts, @shape, way)
    if back != i { return "{i} comes back as {back}" }
  }

  none
}

// How the offset `j`, or a step of it, may leave the padded array, if it may.
fn Layout.fault_of_range(self, j: Expr) -> Text? {
  size = product(@padded)
  if j.compare(:at_least, constant(0)) != :always { return "{j} may be negative" }
  if j.compare(:less, size) != :always { return "{j} isn't known to be inside" }
  assignments = some_assignments(product(@shape))
  evidence: Evidence = if has_tangles(@shape) { :compare_or_values(assignments) } else { :compare }
  step_outside(index_steps_of(j), size, evidence) else text_step_outside(j, size, assignments)
}

fn check_layout(edit rng: random.Rng, i: Expr, shape: [Expr]) {
  layout = random_layout(edit rng, shape)
  (splitting, joining) = (Splitting.all[rng.below(5)], Way.all[rng.below(2)])
  places = layout.places(i, splitting)
  j = join(places, layout.new_shape(), joining)
  fault = layout.fault_of_undoing(j, i, places) else layout.fault_of_range(j)
  expect fault.map(what => "{layout}, {splitting}, {joining}: {what}") == none
}

test "an array keeps its axes inside any larger one, and its offset stays inside that" {
  set_time_limit(120s)
  sizes = each(numeric_sizes(), unknown_sizes(), numeric_sizes() + unknown_sizes())
  var rng = random.new(17)
  for round in 0..300 {
    shape = random_shape(edit rng, sizes, 1 + round % 4)
    check_layout(edit rng, index("i", product(shape)), shape)
  }
}

test "sizes that are expressions are padded as any others are" {
  set_time_limit(300s)
  (sizes, rounds) = each(
    (tiled_sizes(), 250),
    (padded_sizes(), 200),
    (tangled_sizes(), 100),
    (negated_sizes(), 150),
    (extreme_sizes(), 150),
    (tile_lengths(), 100),
  )
  var rng = random.new(18)
  for round in 0..rounds {
    shape = random_shape(edit rng, sizes, 2 + round % 3)
    check_layout(edit rng, index("i", product(shape)), shape)
  }
}

test "an offset is given back from any larger array" {
  set_time_limit(300s)
  (sizes, rounds) = each((numeric_sizes(), 600), (unknown_sizes(), 100))
  var rng = random.new(20)
  for round in 0..rounds {
    shape = random_shape(edit rng, sizes, 2 + round % 2)
    at = random_offset(edit rng, shape)
    check_layout(edit rng, at, reordered(shape, random_order(edit rng, shape.size)))
  }
}

// Such an array's axes can't be told apart, so only its offset's range is checked.
test "an array of one cell stays inside any larger one" {
  set_time_limit(120s)
  var rng = random.new(19)
  for round in 0..400 {
    layout = random_layout(edit rng, List.filled(1 + round % 3, constant(1)))
    places = layout.places(index("i", constant(1)), Splitting.all[rng.below(5)])
    expect layout.fault_of_range(join(places, layout.new_shape(), Way.all[rng.below(2)])) == none
  }
}
