// Times the package on everyday work, and on expressions that are far wider or deeper than that.
// Each job checks its own answer.
import symsize { DoesNotFit, Expr, constant, index, unknown }

fn main() {
  timed("10,000 splits and joins", () => split_and_join(10_000))
  timed("a padded array of rank 8, flattened and taken apart", () => padded_array(8))
  timed("a sum of 1,000 indexes", () => long_sum(1000))
  timed("a sum of 200 remainders", () => many_remainders(200))
  timed("1,000 nested remainders", () => nested_remainders(1000))
  timed("24 axes, reversed twice", () => reversed_twice(24))
  timed("12 axes, put inside a border and taken out again", () => bordered(12))
  timed("40 transposes in a row", () => transposes(40))
  timed("40 transposes by subtracting", () => transposes_by_subtracting(40))
  timed("40 transposes, with a multiple added and divided", () => multiple_cancels(40))
  timed("20 transposes, built twice and compared", () => transposed(20) == transposed(20))
  timed("a chain of 1,000 clamps", () => clamp_chain(1000))
  timed("a sum of 200 clamps", () => clamp_sum(200))
  timed("the min of 200 unknowns", () => least_of(200))
  timed("10,000 offsets, with their width fixed", () => fixed_widths(10_000))
  timed("42 transposes, with their sizes fixed", () => fixed_transposes(42))
  timed("a sum of 1,000 indexes, with their size fixed", () => fixed_sum(1000))
  timed("a chain of 1,000 clamps, with their width fixed", () => fixed_clamps(1000))
  timed("128 tiles of 32, unrolled before their size is fixed", () => unrolled_tiles(128, 32))
}

fn timed<E>(name: Str, job: fn() -> Bool fails E) fails E {
  start = Clock.monotonic()
  if not job() { panic("a wrong answer for {name}") }
  Console.print("{name}: {(Clock.monotonic() - start).ms()} ms")
}

fn split_and_join(count: Int) -> Bool {
  (height, width) = (unknown("height", 1, 4096), unknown("width", 1, 4096))
  i = index("i", height.mul(width))
  for _ in 0..count {
    if i.floor_div(width).mul(width).add(i.floor_mod(width)) != i { return false }
  }

  true
}

fn padded_array(rank: Int) -> Bool {
  var axes = List<(Expr, Expr)>(), offset = constant(0), total = constant(1)
  for axis in 0..rank {
    size = unknown("n{axis}", 1, 1 << 20).add_int(2)
    at = index("i{axis}", size)
    axes.push((at, size))
    offset = offset.mul(size).add(at)
    total = total.mul(size)
  }

  if offset.compare(:less, total) != :always or "{offset}".size > 20 * rank { return false }
  for (at, size) in reverse axes {
    if offset.floor_mod(size) != at { return false }
    offset = offset.floor_div(size)
  }

  offset == constant(0)
}

// Returns a shape in which every other size is unknown, and its number of cells.
fn mixed_shape(rank: Int) -> (List<Expr>, Expr) {
  var shape = List<Expr>(), total = constant(1)
  for axis in 0..rank {
    shape.push(if axis % 2 == 0 { unknown("n{axis}", 1, 1 << 20) } else { constant(axis + 1) })
    total = total.mul(shape[axis])
  }

  (shape, total)
}

fn reversed_twice(rank: Int) -> Bool {
  (shape, total) = mixed_shape(rank)
  i = index("i", total)
  offset = with_axes_reversed(i, shape)
  offset.compare(:less, total) == :always and with_axes_reversed(offset, shape.reversed()) == i
}

fn with_axes_reversed(at: Expr, shape: [Expr]) -> Expr {
  var rest = at, offset = constant(0)
  for size in reverse shape {
    offset = offset.mul(size).add(rest.floor_mod(size))
    rest = rest.floor_div(size)
  }

  offset
}

fn bordered(rank: Int) -> Bool {
  (shape, total) = mixed_shape(rank)
  i = index("i", total)
  padded = shape.map(size => size.add_int(2))
  (offset, room) = moved(i, shape, padded, 1)
  offset.compare(:less, room) == :always
    and "{offset}".count("i") == rank
    and moved(offset, padded, shape, -1).0 == i
}

// Splits by one shape and joins by the other, with each part shifted. Returns the new size too.
fn moved(at: Expr, from: [Expr], to: [Expr], shift: Int) -> (Expr, Expr) {
  var rest = at, offset = constant(0), stride = constant(1)
  for axis, size in reverse from {
    offset = offset.add(rest.floor_mod(size).add_int(shift).mul(stride))
    rest = rest.floor_div(size)
    stride = stride.mul(to[axis])
  }

  (offset, stride)
}

fn sum_of_indexes(size: Expr, count: Int) -> Expr {
  var sum = constant(0)
  for k in 0..count { sum = sum.add(index("i{k}", size)) }
  sum
}

fn long_sum(count: Int) -> Bool {
  n = unknown("n", 1, 100)
  sum = sum_of_indexes(n, count)
  sum.floor_div(n.mul_int(count)) == constant(0) and "{sum}".count("+") == count - 1
}

fn many_remainders(count: Int) -> Bool {
  x = unknown("x", 0, 1 << 40)
  var sum = constant(0)
  for k in 0..count { sum = sum.add(x.floor_mod_int(k + 2)) }
  "{sum}".count("%") == count and sum.bounds().low.is_zero()
}

fn nested_remainders(depth: Int) -> Bool {
  var state = unknown("seed", 0, 1 << 30), plain = 7
  for k in 0..depth {
    state = state.mul_int(1103).add_int(k).floor_mod_int(65_521 + k)
    plain = (plain * 1103 + k) % (65_521 + k)
  }

  state.evaluate(Map.of_pairs([("seed", 7)])).to_int() == plain and "{state}".count("%") == depth
}

// Each transpose cuts across the axes of the one before, so none of them cancel.
const row_size = 7
const cells = row_size * 143

// Each transpose uses its input twice, so the written length doubles each time.
fn transposed(count: Int) -> Expr {
  var at = index("i", constant(cells))
  for _ in 0..count {
    at = at.floor_mod_int(row_size).mul_int(cells / row_size).add(at.floor_div_int(row_size))
  }

  at
}

fn transposes(count: Int) -> Bool {
  var plain = 5
  for _ in 0..count {
    plain = plain % row_size * (cells / row_size) + plain / row_size
  }

  at = transposed(count)
  at.compare(:less, constant(cells)) == :always
    and at.evaluate(Map.of_pairs([("i", 5)])).to_int() == plain
}

fn transposes_by_subtracting(count: Int) -> Bool {
  var at = index("i", constant(cells))
  for _ in 0..count {
    row = at.floor_div_int(row_size)
    at = at.sub(row.mul_int(row_size)).mul_int(cells / row_size).add(row)
  }

  values = Map<Text, Int>.of_pairs([("i", 5)])
  at.evaluate(values) == transposed(count).evaluate(values)
}

fn multiple_cancels(count: Int) -> Bool {
  at = transposed(count)
  at.add_int(2).floor_div_int(2).sub(at.floor_div_int(2)) == constant(1)
    and at.floor_div_int(2).compare(:less, at.floor_div_int(3)) != :always
}

// A column that's moved by an unknown and clamped to the width, this many times.
fn clamped_column(width: Expr, depth: Int) -> Expr {
  var at = index("column", width)
  for k in 0..depth {
    at = at.add(unknown("d{k}", -1, 1)).clamp(constant(0), width.sub_int(1))
  }

  at
}

fn clamp_chain(depth: Int) -> Bool {
  width = unknown("w", 1, 4096)
  at = clamped_column(width, depth)
  var values = Map<Text, Int>.of_pairs([("w", 10), ("column", 0)])
  for k in 0..depth { values["d{k}"] = 1 }
  at.compare(:less, width) == :always
    and "{at}".count("column") == 1
    and at.evaluate(values).to_int() == 9
}

fn clamp_sum(count: Int) -> Bool {
  last = unknown("w", 1, 4096).sub_int(1)
  var sum = constant(0)
  for k in 0..count {
    sum = sum.add(unknown("x{k}", -9, 9999).min(last).max_int(0))
  }

  sum.compare(:at_most, last.mul_int(count)) == :always
}

fn least_of(count: Int) -> Bool {
  all = List.filled_by(count, k => unknown("n{k}", 1, 4096))
  var least = all[0]
  for each in all { least = least.min(each) }
  all.all(each => least.compare(:at_most, each) == :always) and "{least}".count("min") == count - 1
}

fn fixed_widths(count: Int) -> Bool {
  (height, width) = (unknown("height", 1, 4096), unknown("width", 1, 4096))
  row = index("row", height)
  offset = row.mul(width).add(index("column", width))
  for k in 0..count {
    n = 2 + k % 4000
    if offset.fix(width, n).floor_div_int(n) != row { return false }
  }

  true
}

fn fixed_transposes(count: Int) -> Bool {
  (height, width) = (unknown("height", 1, 4096), unknown("width", 1, 4096))
  var at = index("i", height.mul(width))
  for _ in 0..count {
    at = at.floor_mod(width).mul(height).add(at.floor_div(width))
  }

  values = Map<Text, Int>.of_pairs([("i", 5)])
  at.fix(width, row_size).fix(height, cells / row_size).evaluate(values)
    == transposed(count).evaluate(values)
}

fn fixed_sum(count: Int) -> Bool {
  n = unknown("n", 1, 100)
  sum_of_indexes(n, count).fix(n, 8).bounds().high.to_int() == 7 * count
}

fn fixed_clamps(depth: Int) -> Bool {
  width = unknown("w", 1, 4096)
  clamped_column(width, depth).fix(width, 64).bounds().high.to_int() == 63
}

fn unrolled_tiles(count: Int, length: Int) -> Bool {
  most = count * length
  size = unknown("n", 1, most)
  tile = index("tile", size.add_int(length - 1).floor_div_int(length))
  start = tile.mul_int(length)
  lane = index("lane", size.sub(start).min_int(length))
  var sum = constant(0)
  for k in 0..most {
    sum = sum.add(start.add(lane).fix(lane, k % length).fix(tile, k / length))
  }

  _ = sum.fix(size, most - 1) catch DoesNotFit { .. } {
    return sum.fix(size, most) == constant(most * (most - 1) / 2)
  }

  false
}
