// What has to hold of any offset that's kept inside its array by tiles, clamps and slices.
import random
import symsize { Expr, constant, index, unknown }
import ./support/arrays { Splitting, Way, join, numbers, product, split }
import ./support/draws { one_of }
import ./support/expressions { wide_unknowns }
import ./support/formulas { build, declare_unknowns, random_formula, with_extremes }
import ./support/inside { is_inside }

// A place along an axis, and the indexes that were declared for it.
data Position { at: Expr, indexes: List<Expr>, fault: Text? = none }

// Sizes, tiles and ends are few, so that axes often share them.
fn sizes() -> List<Expr> {
  numbers([1, 3, 7, 33, 64, 100, 1080])
    + ["N", "H", "W", "N", "H", "W"].map(name => unknown(name, 1, 4096))
    + [unknown("D", 8, 4096, multiple_of: 8), unknown("C", 3, 5), unknown("G", 1, 1 << 40)]
}

fn tile_sizes() -> List<Expr> {
  numbers([1, 2, 3, 4, 8, 32, 32])
    + [unknown("T", 1, 64), unknown("U", 1, 8), unknown("V", 4, 64, multiple_of: 4)]
    + [unknown("W", 1, 4096)]
}

fn ends() -> List<Expr> {
  numbers([0, 1, 2, 5, 50])
    + ["a", "b", "e"].map(name => unknown(name, 0, 5000))
    + [unknown("f", 0, 3), unknown("g", 2, 64, multiple_of: 2), unknown("H", 1, 4096)]
}

// Declares the index of a tile, and returns that and the tile's length.
pub fn random_tile(edit rng: random.Rng, name: Str, size: Expr, tile: Expr) -> (Expr, Expr) {
  counts = [
    size.add(tile).sub_int(1).floor_div(tile),
    size.sub_int(1).floor_div(tile).add_int(1),
    size.neg().floor_div(tile).neg(),
  ]

  t = index(name, one_of(edit rng, counts))
  start = tile.mul(t)
  (t, one_of(edit rng, [tile.min(size.sub(start)), start.add(tile).min(size).sub(start)]))
}

fn tiled(edit rng: random.Rng, name: Str, size: Expr, levels: Size) -> Position {
  decreases levels

  if levels == 0 {
    at = index("l{name}", size)
    return Position { at, indexes: [at] }
  }

  tile = one_of(edit rng, tile_sizes())
  (t, length) = random_tile(edit rng, "t{levels}{name}", size, tile)
  inner = tiled(edit rng, name, length, levels - 1)
  (at, indexes) = (tile.mul(t).add(inner.at), inner.indexes + [t])
  fault: Text? = if not is_inside(length.sub_int(1), tile) {
    "the length {length} isn't known to be from 1 to {tile}"
  } else if keeps_form(indexes) and (at.floor_div(tile), at.floor_mod(tile)) != (t, inner.at) {
    "{at} doesn't split by {tile}"
  } else {
    inner.fault
  }

  Position { at, indexes, fault }
}

fn clamped(edit rng: random.Rng, name: Str, size: Expr) -> Position {
  (i, d, last) = (index("l{name}", size), unknown("d{name}", -2, 2), size.sub_int(1))
  formula = random_formula(edit rng, 1 + rng.below(3), with_extremes)
  var unknowns = if rng.below(2) == 0 { wide_unknowns() } else { declare_unknowns() }
  if rng.below(2) == 0 { (unknowns["c"], unknowns["w"]) = (i, size) }
  tangle = build(formula, unknowns) catch _ { d }
  near = [i.add(d), i.add_int(1), i.sub_int(1), i.mul_int(2).add(d), last.sub(i), i.mul_int(2), d]
  wanted = one_of(edit rng, near[..] + [tangle, tangle, tangle, tangle.add(i), size.sub(i), size])
  at = one_of(edit rng, [wanted.clamp(constant(0), last), wanted.min(last).max_int(0)])
  Position { at, indexes: [] }
}

fn slice_index(name: Str, size: Expr, start: Expr, stop: Expr, step: Int) -> Expr {
  index(name, stop.min(size).sub(start).add_int(step - 1).floor_div_int(step).max_int(0))
}

fn sliced(edit rng: random.Rng, name: Str, size: Expr) -> Position {
  (start, stop, step) = (one_of(edit rng, ends()), one_of(edit rng, ends()), 1 + rng.below(4))
  k = slice_index("l{name}", size, start, stop, step) catch _ {
    return tiled(edit rng, name, size, 0)
  }

  Position { at: start.add(k.mul_int(step)), indexes: [k] }
}

type Kind = whole | tile | tile_of_tile | edge | slice

fn random_position(edit rng: random.Rng, kind: Kind, name: Str, size: Expr) -> Position {
  match kind {
    :whole => tiled(edit rng, name, size, 0)
    :tile => tiled(edit rng, name, size, 1)
    :tile_of_tile => tiled(edit rng, name, size, 2)
    :edge => clamped(edit rng, name, size)
    :slice => sliced(edit rng, name, size)
  }
}

fn keeps_form(indexes: [Expr]) -> Bool { not indexes.any(at => at.bounds().high.is_zero()) }

fn fault_of(edit rng: random.Rng, kinds: [Kind], rank: Int) -> Text? {
  shape = List.filled_by(rank, _ => one_of(edit rng, sizes()))
  positions = List.filled_by(
    rank,
    axis => random_position(edit rng, kinds[rng.below(kinds.size)], "{axis}", shape[axis]),
  )

  if positions.filter_map(position => position.fault).first() is some(fault) { return fault }
  parts = positions.map(position => position.at)
  j = join(parts, shape, Way.all[rng.below(2)])
  if not is_inside(j, product(shape)) { return "{parts} isn't known to be inside {shape}" }
  if not keeps_form(positions.flat_map(position => position.indexes)) { return none }
  for splitting in Splitting.all {
    again = split(j, shape, splitting)
    if again != parts {
      return "{parts} in {shape}, {splitting}, splits into {again}"
    }
  }

  none
}

test "an offset of any positions is inside its array, and splits into them" {
  set_time_limit(120s)
  kinds: List<Kind> = each([:tile], [:tile_of_tile], [:edge], [:slice], copy Kind.all[..])
  var rng = random.new(32)
  for round in 0..300 { expect fault_of(edit rng, kinds, 1 + round % 4) == none }
}

// Longer runs of drawing found the rest.
test "an offset is inside its array when a clamp is needless for a reason of its own" {
  w = unknown("W", 1, 4096)
  (row, column) = (constant(63).sub(index("r", constant(64))), index("c", w))
  even = column.sub(column.neg().floor_mod_int(2)).clamp(constant(0), w.sub_int(1))
  expect is_inside(row.mul(w).add(even), w.mul_int(64))
}

fn slice_of(name: Str, size: Expr, start: Expr, stop: Expr, step: Int) -> Expr {
  start.add(slice_index(name, size, start, stop, step).mul_int(step))
}

test "an offset of four slices is inside its array" {
  [a, b, e, f, _, h] = ends()[5..] else never
  (g, w) = (unknown("G", 1, 1 << 40), unknown("W", 1, 4096))
  (shape, starts, steps) = ([g, g, w, unknown("C", 3, 5)], [h, a, e, f], [3, 2, 3, 4])
  stops = [each(a, b), each(b, e, h), each(a, b, h), each(a, b, e)]
  parts = List.filled_by(4, at => slice_of("l{at}", shape[at], starts[at], stops[at], steps[at]))
  expect is_inside(join(parts, shape), product(shape))
}

test "an array's last row comes back from above a slice that's nearly always empty" {
  (rows, d) = (unknown("C", 3, 5), unknown("D", 8, 4096, multiple_of: 8))
  column = slice_of("l", d, unknown("H", 1, 4096), ends()[each(2..9)], 4)
  shape = [constant(33), rows, d]
  parts = [index("r", shape[0]), rows.sub_int(1), column]
  expect split(join(parts, shape), shape, :from_first) == parts
}
