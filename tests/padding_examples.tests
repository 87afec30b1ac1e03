// Examples that put an array inside a larger one, and take it out again.
import symsize { Answer, Expr, constant, index, unknown }
import ./support/arrays { Splitting, Way, join, product, rounded_up, split, steps_of }
import ./support/expressions { bounds_of, value_of }
import ./support/inside { index_steps_of, step_outside }

// The offset of `i` when rows of this width are `pitch` apart.
fn pitched(i: Expr, width: Int, pitch: Int) -> Expr {
  i.floor_div_int(width).mul_int(pitch).add(i.floor_mod_int(width))
}

test "no step outgrows a matrix whose pitch is one more than its width" {
  i = index("i", constant(4096 * 4096))
  j = pitched(i, 4096, 4097)
  expect "{j}" == "4097*(i // 4096) + i % 4096"
  expect value_of(j, [("i", 4096)]) == 4097
  expect bounds_of(j) == "0 to 16781310"
  expect step_outside(steps_of(j), constant(16_781_312), :bounds) == none
  expect j.floor_mod_int(4097) == i.floor_mod_int(4096)
}

test "an image in longer rows is taken out again" {
  i = index("i", constant(1080 * 1920))
  j = pitched(i, 1920, 2048)
  expect value_of(j, [("i", 1921)]) == 2049
  expect j.floor_div_int(2048) == i.floor_div_int(1920)
  expect j.floor_mod_int(2048) == i.floor_mod_int(1920)
  expect j.floor_div_int(2048).mul_int(1920).add(j.floor_mod_int(2048)) == i
}

test "RGB that's stored as RGBA keeps its pixels and its channels" {
  i = index("i", constant(1080 * 1920 * 3))
  parts = split(i, [constant(1080), constant(1920), constant(3)])
  j = join(parts, [constant(1080), constant(1920), constant(4)])
  expect value_of(j, [("i", 5)]) == 6
  expect j.floor_div_int(4) == i.floor_div_int(3) and j.floor_mod_int(4) == i.floor_mod_int(3)
  expect step_outside(steps_of(j), constant(8_294_400), :bounds) == none
}

test "an image of unknown size is taken out of its border" {
  (h, w) = (unknown("H", 1, 4096), unknown("W", 1, 4096))
  (i, pitch) = (index("i", h.mul(w)), w.add_int(2))
  (row, column) = (i.floor_div(w).add_int(1), i.floor_mod(w).add_int(1))
  j = row.mul(pitch).add(i.floor_mod(w)).add_int(1)
  expect value_of(j, [("H", 2), ("W", 3), ("i", 3)]) == 11
  expect j.floor_div(pitch) == row and j.floor_mod(pitch) == column
  expect j.floor_div(pitch).sub_int(1).mul(w).add(j.floor_mod(pitch)).sub_int(1) == i
}

test "an image that starts part of the way along its rows is known to be inside them" {
  h = unknown("H", 1, 4096)
  j = pitched(index("i", h.mul_int(1920)), 1920, 1924).add_int(2)
  expect j.compare(:at_least, constant(0)) == Answer.always
  expect j.compare(:less, h.mul_int(1924)) == Answer.always
}

test "rows that are too short aren't taken to keep their axes" {
  i = index("i", constant(32 * 32))
  j = pitched(i, 32, 31)
  expect value_of(j.floor_div_int(31), [("i", 31)]) == 1
    and value_of(j.floor_mod_int(31), [("i", 31)]) == 0
  expect j.floor_div_int(31).compare(:equal, i.floor_div_int(32)) == Answer.unknown
}

test "a start that doesn't fit isn't taken to" {
  j = pitched(index("i", constant(32 * 32)), 32, 33).add_int(2)
  expect value_of(j.floor_div_int(33), [("i", 31)]) == 1
    and value_of(j.floor_mod_int(33), [("i", 31)]) == 0
  expect value_of(j, [("i", 1023)]) == 1056
  expect j.compare(:less, constant(1056)) == Answer.unknown
}

test "rows that are rounded up keep their axes below a border" {
  (h, w) = (unknown("H", 1, 4096), unknown("W", 1, 4096))
  (i, pitch) = (index("i", h.mul(w)), rounded_up(w, 8))
  j = i.floor_div(w).add_int(2).mul(pitch).add(i.floor_mod(w))
  expect "{j.floor_div(pitch)}, {j.floor_mod(pitch)}" == "i // W + 2, i % W"
}

test "an array is known to be inside one whose count of tiles is rounded up" {
  tiles = unknown("H", 1, 4096).add_int(7).floor_div_int(8)
  width = unknown("W", 1, 4096).add_int(7).floor_div_int(8)
  i = index("i", tiles.mul(width))
  expect i.compare(:less, rounded_up(tiles, 4).mul(rounded_up(width, 4))) == Answer.always
}

test "no step outgrows the array when rows of a cropped width start below a border" {
  (h, width) = (unknown("H", 1, 4096), unknown("L", 3, 999).sub_int(2))
  j = index("i", h.mul(width)).add(width)
  expect "{j}" == "L - 2 + i"
  expect step_outside(index_steps_of(j), h.add_int(1).mul(width)) == none
}

test "no step of the text is negative when rows are rounded up by negating twice" {
  (b, h, w) = (unknown("B", 1, 128), unknown("H", 1, 128), unknown("W", 1, 128))
  pitch = w.neg().floor_div_int(8).neg().mul_int(8)
  parts = split(index("i", product([b, h, w])), [b, h, w])
  j = join([parts[1], parts[0], parts[2]], [h, b, pitch])
  expect not "{j}".contains("*-8*")
}

test "a pitch that's rounded up by a remainder is the same in the offset as it is alone" {
  d = unknown("D", 8, 4096, multiple_of: 8)
  (shape, pitch) = ([constant(5), constant(2), d], d.add(d.neg().floor_mod_int(3)))
  (parts, padded) = (split(index("i", product(shape)), shape), [constant(5), constant(3), pitch])
  expect "{split(join(parts, padded, :strided), padded)}" == "{parts}"
}

test "a transposed offset is put in longer rows, and taken out again" {
  i = index("i", constant(18))
  at = i.floor_mod_int(6).mul_int(3).add(i.floor_div_int(6))
  j = pitched(at, 6, 10)
  expect j.floor_div_int(10).mul_int(6).add(j.floor_mod_int(10)) == at
}

test "rows that are rounded up twice join again, however they were split" {
  width = rounded_up(unknown("H", 1, 128), 8)
  (b, pitch) = (unknown("B", 1, 128), width.add(width.neg().floor_mod_int(3)))
  (shape, padded) = ([b, constant(8), width], [b, constant(8), pitch])
  j = join(split(index("i", product(shape)), shape), padded)
  expect "{join(split(j, padded, each(Splitting.all)), padded, each(Way.all))}" == "{j}"
}

test "an offset is known to be inside an array whose first axis is rounded up" {
  (h, three) = (unknown("H", 1, 128).mul_int(2), constant(3))
  [a, b, c] = split(index("i", h.mul_int(24)), [constant(8), three, h]) else never
  at = join([a, c, b], [constant(8), h, three])
  padded = [rounded_up(h, 3), constant(131), constant(8)]
  j = join(split(at, [h, three, constant(8)]), padded)
  expect j.compare(:less, product(padded)) == Answer.always
}

test "no step outgrows the array when a count of tiles less one may be 0" {
  q = unknown("W", 1, 128).sub_int(1).floor_div(unknown("T", 1, 32)).add_int(1)
  rows = unknown("H", 1, 128).mul_int(2)
  [a, b, c] = split(index("i", product([q, q, rows])), [q, q, rows], :strided) else never
  padded = [rows.add(unknown("B", 1, 128)), q.add_int(8), q]
  j = join([c, a.add_int(3), b], padded)
  expect step_outside(index_steps_of(j), product(padded)) == none
}

test "rows join again when their padding is an unknown that's below another" {
  (rows, three) = (constant(64), constant(3))
  (shape, padded) = ([rows, rows, three], [rows, rows, three.add(index("J", unknown("W", 1, 128)))])
  j = join(split(index("i", product(shape)), shape), padded)
  expect "{join(split(j, padded, each(Splitting.all)), padded, each(Way.all))}" == "{j}"
}
