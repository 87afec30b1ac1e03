// Examples that split a flat index into its axes, put them in another order, and join them.
import symsize { Answer, Expr, constant, index, unknown }
import ./support/arrays {
  Splitting, Way, join, joined_loops, numbers, product, reordered, split, steps_of,
}
import ./support/expressions { bounds_of, value_of }
import ./support/inside { index_steps_of, step_outside }

// The offset of `at` once two of the shape's axes have changed places, and the new shape.
fn swapped(at: Expr, shape: [Expr], a: Int, b: Int) -> (Expr, List<Expr>) {
  var order = List.filled_by(shape.size, axis => axis)
  order.swap(a, b)
  new_shape = reordered(shape, order)
  (join(reordered(split(at, shape), order), new_shape), new_shape)
}

test "a transposed index splits into the row and the column that went in" {
  i = index("i", constant(12))
  j = i.floor_mod_int(4).mul_int(3).add(i.floor_div_int(4))
  expect "{j.floor_div_int(3)}" == "i % 4"
  expect "{j.floor_mod_int(3)}" == "i // 4"
  expect j.floor_mod_int(3).mul_int(4).add(j.floor_div_int(3)) == i
}

test "an image's first two axes are swapped, and swapped back" {
  shape = numbers([1080, 1920, 3])
  i = index("i", product(shape))
  (j, new_shape) = swapped(i, shape, 0, 1)
  expect value_of(j, [("i", 5765)]) == 3245
  expect bounds_of(j) == "0 to 6220799"
  expect join(split(j, new_shape), new_shape) == j
  expect swapped(j, new_shape, 0, 1).0 == i
}

test "the middle two of four axes are swapped, and swapped back" {
  shape = numbers([8, 2048, 32, 128])
  i = index("i", product(shape))
  (j, new_shape) = swapped(i, shape, 1, 2)
  expect value_of(j, [("i", 128)]) == 262_144 and value_of(j, [("i", 4096)]) == 128
  expect bounds_of(j) == "0 to 67108863"
  expect swapped(j, new_shape, 1, 2).0 == i
}

test "axes of unknown sizes are swapped, and swapped back" {
  (b, h, w) = (unknown("B", 1, 128), unknown("H", 1, 128), unknown("W", 1, 128))
  i = index("i", product([b, h, w]))
  (j, new_shape) = swapped(i, [b, h, w], 1, 2)
  expect "{j.floor_mod(h)}" == "(i // W) % H"
  expect swapped(j, new_shape, 1, 2).0 == i
}

test "numeric axes are swapped behind unknown ones, and swapped back" {
  (b, h) = (unknown("B", 1, 128), unknown("H", 1, 128))
  shape = [b, h, constant(12), constant(64)]
  i = index("i", product(shape))
  (j, new_shape) = swapped(i, shape, 2, 3)
  expect j.compare(:at_least, constant(0)) == Answer.always
  expect j.compare(:less, b.mul(h).mul_int(768)) == Answer.always
  expect swapped(j, new_shape, 2, 3).0 == i
}

test "no step of a large transpose outgrows the matrix" {
  shape = numbers([4096, 4096])
  (j, _) = swapped(index("i", product(shape)), shape, 0, 1)
  expect step_outside(steps_of(j), product(shape), :bounds) == none
}

test "an index that doesn't fit the shape isn't taken to" {
  i = index("i", constant(13))
  j = i.floor_mod_int(4).mul_int(3).add(i.floor_div_int(4))
  expect value_of(j.floor_div_int(3), [("i", 12)]) == 1
    and value_of(j.floor_mod_int(3), [("i", 12)]) == 0
  expect j.floor_div_int(3).compare(:equal, i.floor_mod_int(4)) == Answer.unknown
}

test "an offset comes back from a split that cuts across its axes" {
  shape = numbers([2, 3, 4])
  (j, _) = swapped(index("i", product(shape)), shape, 1, 2)
  expect "{j.floor_div_int(9).mul_int(9).add(j.floor_mod_int(9))}" == "{j}"
}

test "no step outgrows a matrix that's transposed, reshaped and transposed again" {
  shape = numbers([4096, 4095])
  (j, _) = swapped(index("i", product(shape)), shape, 0, 1)
  (k, _) = swapped(j, shape, 0, 1)
  expect step_outside(steps_of(k), product(shape), :bounds) == none
}

test "an offset that's cut across is printed whole, even if a size has a known divisor" {
  (h, d) = (unknown("H", 1, 128), unknown("D", 8, 4096, multiple_of: 8))
  shape = [d.mul_int(2), h, unknown("W", 1, 128)]
  (j, _) = swapped(index("i", product(shape)), shape, 0, 1)
  expect "{j.floor_mod_int(2)}" == "({j}) % 2"
}

test "an axis whose size can only be 1 is split out again" {
  shape = [constant(3), unknown("one", 1, 1)]
  i = index("i", product(shape))
  (j, new_shape) = swapped(i, shape, 0, 1)
  expect "{split(j, new_shape)}" == "{split(i, shape).reversed()}"
}

test "the index of an array with one cell comes back" {
  shape = numbers([1, 1])
  i = index("i", product(shape))
  expect "{join(split(i, shape, :strided), shape)}" == "i"
  expect i.sub(i) == constant(0) and i.floor_div_int(4) == constant(0)
}

test "an index with a known divisor comes back" {
  shape = numbers([2, 2, 3])
  i = index("i", product(shape), multiple_of: 4)
  j = join(reordered(split(i, shape, :strided), [1, 0, 2]), shape, :strided)
  (splitting, way) = (each(Splitting.all), each(Way.all))
  expect "{join(reordered(split(j, shape, splitting), [1, 0, 2]), shape, way)}" == "i"
}

test "no step outgrows the array when an index with a known divisor is transposed" {
  shape = numbers([2, 6])
  (j, _) = swapped(index("i", product(shape), multiple_of: 4), shape, 0, 1)
  expect step_outside(steps_of(j), product(shape), :bounds) == none
}

test "multiples of a width come out from beside an offset that it cuts across" {
  (i, k) = (index("i", constant(12)), unknown("k", -9, 9))
  j = each(swapped(i, numbers([3, 4]), 0, 1).0, index("n", constant(30), multiple_of: 3))
  times = each(constant(1), constant(-5), k, k.floor_div_int(3))
  more = j.add(times.mul_int(2))
  expect more.floor_div_int(2).sub(j.floor_div_int(2)) == times
  expect more.floor_mod_int(2) == j.floor_mod_int(2)
}

test "an offset's parts still cancel after multiples of its own axes are added" {
  i = index("i", constant(12))
  (j, _) = swapped(i, numbers([3, 4]), 0, 1)
  times = each(j, i, i.floor_mod_int(4), i.floor_div_int(4), i.floor_div_int(5))
  more = j.add(times.mul_int(2))
  expect more.floor_div_int(2).compare(:equal, j.floor_div_int(2).add(times)) == Answer.always
  expect more.floor_mod_int(2).compare(:equal, j.floor_mod_int(2)) == Answer.always
}

test "an offset's own axis isn't joined to the offset as a digit" {
  shape = numbers([3, 4096, 12, 5])
  j = join(
    reordered(split(index("i", product(shape)), shape), [1, 3, 0, 2]),
    numbers([4096, 5, 3, 12]),
  )

  (axis, digit) = (j.floor_div_int(180), j.floor_mod_int(5))
  expect digit.mul_int(4096).add(axis).floor_div_int(4096) == digit
}

fn tiles(name: Str) -> Expr { unknown(name, 1, 128).add_int(7).floor_div_int(8) }

test "the offset of a tiled image is known to be inside it" {
  shape = [tiles("H"), constant(8), tiles("W"), constant(8)]
  i = index("i", product(shape))
  (splitting, way) = (each(Splitting.all), each(Way.all))
  order = [0, 1, 3, 2]
  j = join(reordered(split(i, shape, splitting), order), reordered(shape, order), way)
  expect j.compare(:less, product(shape)) == Answer.always
  expect j.compare(:at_least, constant(0)) == Answer.always
}

test "an index of tiles that's split by subtracting comes back" {
  shape = [unknown("B", 1, 128), tiles("H"), tiles("W"), constant(64)]
  (i, new_shape) = (index("i", product(shape)), reordered(shape, [0, 2, 3, 1]))
  way = each(Way.all)
  j = join(reordered(split(i, shape, :from_first_subtracting), [0, 2, 3, 1]), new_shape, way)
  parts = split(j, new_shape, :from_first_subtracting)
  expect "{join(reordered(parts, [0, 3, 1, 2]), shape, way)}" == "i"
}

test "subtracting an offset's quotient leaves its remainder" {
  shape = numbers([8, 6])
  (j, _) = swapped(index("i", product(shape)), shape, 0, 1)
  width = each(2..=12)
  expect j.sub(j.floor_div_int(width).mul_int(width)) == j.floor_mod_int(width)
}

test "an index that can only be 0 comes back from subtracting, unless it's taken from itself" {
  (shape, cell) = (numbers([2, 2]), numbers([1, 1]))
  (i, only) = (index("i", product(shape), multiple_of: 4), index("i", product(cell)))
  expect join(split(i, shape, :from_first_subtracting), shape) == i
  expect join(split(only, cell, :from_first_subtracting), cell) == only
  expect join(split(only, cell, :repeated_subtracting), cell) == constant(0)
}

test "no step is negative when two axes of an index with a known divisor are the same" {
  shape = numbers([6, 3, 2])
  parts = split(index("i", product(shape), multiple_of: 3), shape, :from_first)
  j = join(reordered(parts, [2, 0, 1]), numbers([2, 6, 3]), :strided)
  expect "{j}" == "19*(i % 2) + 3*(i // 6)"
}

test "an axis isn't written inside another's division, where it would outgrow the array" {
  (h, quarter) = (unknown("H", 1, 128), unknown("D", 8, 4096, multiple_of: 8).floor_div_int(4))
  shape = [h.mul_int(2), quarter, quarter, constant(8)]
  j = join(
    reordered(split(index("i", product(shape)), shape), [3, 0, 1, 2]),
    reordered(shape, [3, 0, 1, 2]),
  )
  expect step_outside(steps_of(j), product(shape)) == none
}

test "no step of the index is negative when a count of tiles is rounded up by negating twice" {
  shape = [unknown("H", 1, 128).neg().floor_div_int(8).neg(), constant(3)]
  (j, _) = swapped(index("i", product(shape)), shape, 0, 1)
  expect step_outside(index_steps_of(j), product(shape)) == none
}

test "an index that's joined from loops is split by subtracting as it is by remainders" {
  loops = numbers([6, 32, 16])
  flat = joined_loops(loops)
  shape = numbers([32, 16, 6])
  expect "{split(flat, shape, :repeated_subtracting)}" == "{split(flat, shape)}"
}

test "a loop comes out of a dividend when a stride has a min" {
  n = unknown("W", 1, 128).min_int(8)
  (outer, middle, inner) = (index("i0", constant(3)), index("i1", constant(8)), index("i2", n))
  i = join([outer, middle, inner], [constant(3), constant(8), n])
  expect i.floor_div_int(8).floor_mod(n) == middle.mul(n).add(inner).floor_div_int(8)
}

test "no step of the index is negative in a batch of cubes whose side is a convolution's output" {
  side = unknown("L", 3, 999).sub_int(3).floor_div_int(2).add_int(1)
  shape = [unknown("B", 1, 128), side, side, side]
  (j, _) = swapped(index("i", product(shape)), shape, 1, 3)
  expect step_outside(index_steps_of(j), product(shape)) == none
}

test "six reshapes of an array of unknown size are built in seconds" {
  set_time_limit(60s)
  (b, h, w) = (unknown("B", 1, 1 << 20), unknown("H", 1, 1 << 20), unknown("W", 1, 1 << 20))
  (two, three, four, eight) = (constant(2), constant(3), constant(4), constant(8))
  steps: List<(List<Expr>, List<Int>)> = [
    ([two, h.mul_int(12), b, w], [1, 0, 3, 2]),
    ([product([b, h, w]), two, four, three], [2, 1, 3, 0]),
    ([eight, h, b, w.mul(three)], [3, 1, 2, 0]),
    ([four, product([b, h, w]), three, two], [2, 3, 0, 1]),
    ([eight, three, b.mul(h), w], [1, 2, 3, 0]),
    ([b.mul(w), h.mul(four), three, two], [0, 3, 2, 1]),
  ]

  var at = index("i", product(steps[0].0))
  for (shape, order) in steps {
    at = join(reordered(split(at, shape, :repeated_subtracting), order), reordered(shape, order))
  }

  expect at.compare(:at_least, constant(0)) == Answer.always
}

test "an offset of a square of tiles comes back when it's reordered again" {
  q = unknown("W", 1, 4096).sub_int(1).floor_div(unknown("T", 1, 64)).add_int(1)
  (shape, turned) = ([q, q, constant(3)], [q, constant(3), q])
  j = join(reordered(split(index("i", product(shape)), shape, :strided), [1, 2, 0]), turned)
  k = join(reordered(split(j, shape, :strided), [1, 2, 0]), turned)
  back = join(reordered(split(k, turned, :strided), [2, 0, 1]), shape)
  expect back == j and "{back}".size == 77
}

test "no step leaves the array when loops whose sizes are expressions are transposed" {
  (w, quarter) = (unknown("W", 1, 128), unknown("D", 8, 4096, multiple_of: 8).floor_div_int(4))
  loops: List<Expr> = each(
    [w.add_int(2), w.mul_int(2).add_int(1)],
    [unknown("H", 1, 128).mul_int(2), unknown("B", 1, 128), quarter],
  )

  flat = joined_loops(loops)
  (j, _) = swapped(flat, loops.reversed(), 0, loops.size - 1)
  expect step_outside(index_steps_of(j), product(loops)) == none
}

test "no step outgrows the array when an index's known divisor is one of its strides" {
  shape = numbers([12, 8, 5])
  parts = split(index("i", product(shape), multiple_of: 8), shape, :from_first)
  j = join(reordered(parts, [0, 2, 1]), numbers([12, 5, 8]), :strided)
  expect step_outside(index_steps_of(j), product(shape)) == none
}

test "no step is negative when loops whose sizes have an unknown from 0 are transposed" {
  n = unknown("n", 0, 16)
  loops = [n.add_int(2), n.mul_int(2).add_int(1)]
  flat = joined_loops(loops)
  (j, _) = swapped(flat, loops.reversed(), 0, 1)
  expect step_outside(steps_of(j), product(loops)) == none
}
