import symsize { Answer, Expr, MightBeZero, constant, index, unknown, unknown_between }
import ./support/expressions { bounds_of, expr }

test "a divisor that might be zero is refused" {
  (x, n) = (unknown("x", 1, 99), unknown("n", 0, 9))
  divisor =
    each(constant(0), n, n.neg(), n.sub_int(4), x.sub(n), x.floor_mod_int(3), x.floor_div_int(2))
  expect x.floor_div(divisor) fails MightBeZero { .. }
  expect x.floor_mod(divisor) fails MightBeZero { .. }
  expect constant(0).floor_div(divisor) fails MightBeZero { .. }
  expect divisor.floor_div(divisor) fails MightBeZero { .. }
}

test "a divisor that's never zero is accepted, whatever its sign" {
  (x, n) = (unknown("x", -99, 99), unknown("n", 0, 9))
  divisor =
    each(constant(-3), n.add_int(1), n.sub_int(10), n.sub(index("i", n)), x.mul_int(2).add_int(1))
  expect x.floor_div(divisor) succeeds
  expect x.floor_mod(divisor) succeeds
}

test "quotients round down, and remainders have the divisor's sign" {
  x = unknown("x", -7, 7)
  expect bounds_of(x.floor_div_int(2)) == "-4 to 3"
  expect bounds_of(x.floor_mod_int(3)) == "0 to 2"
  expect bounds_of(x.floor_mod_int(-3)) == "-2 to 0"
}

test "the row and the column of an index are proved to be inside the image" {
  (height, width) = (unknown("height", 1, 500), unknown("width", 1, 4096))
  i = index("i", height.mul(width))
  expect i.floor_div(width).compare(:less, height) == Answer.always
  expect i.floor_mod(width).compare(:less, width) == Answer.always
  expect i.floor_mod(width).compare(:at_most, i) == Answer.always
  expect bounds_of(i.floor_div(width)) == "0 to 499"
}

test "enough tiles cover a size, and the last one starts inside it" {
  (n, tile) = (unknown("n", 1, 1 << 40), unknown("tile", 1, 1024))
  tiles = n.add(tile).sub_int(1).floor_div(tile)
  expect tiles.mul(tile).compare(:at_least, n) == Answer.always
  expect index("t", tiles).mul(tile).compare(:less, n) == Answer.always
  expect tiles.mul(tile).compare(:equal, n) == Answer.unknown
}

test "a square plus 1, or a product of factors that are never zero, is accepted" {
  expect expr(each("y // (x*x + 1)", "y % (w*(2*x + 1))")) succeeds
  expect expr(each("y // (x*x)", "y // (x*y + 1)", "y % (lane*(2*x + 1))")) fails MightBeZero { .. }
}

test "a quotient that's used as a row stays inside, whatever the stride" {
  (height, width) = (unknown("height", 1, 500), unknown("width", 1, 4096))
  row = index("i", height.mul_int(8)).floor_div_int(8)
  stride = each(width, width.add_int(2), constant(4))
  offset = row.mul(stride).add(index("column", stride))
  expect offset.compare(:less, height.mul(stride)) == Answer.always
  expect offset.add_int(1).compare(:less, height.mul(stride)) == Answer.unknown
}

test "an index stays inside an array whose axes are put in any order" {
  pad = each(0, 2)
  (d, h, w) = (expr("d + {pad}"), expr("h + {pad}"), expr("w + {pad}"))
  total = d.mul(h).mul(w)
  i = index("i", total)
  var axes: List<(Expr, Expr)> = [
    (i.floor_div(h.mul(w)), d),
    (i.floor_div(w).floor_mod(h), h),
    (i.floor_mod(w), w),
  ]

  var offset = constant(0)
  for left in reverse 1..=3 {
    (at, size) = axes.remove(each(0..left))
    offset = offset.mul(size).add(at)
  }

  expect offset.compare(:at_least, constant(0)) == Answer.always
  expect offset.compare(:less, total) == Answer.always
}

test "the square of a size that's a difference is accepted" {
  (h, n) = (unknown("h", 1, 128), unknown("n", 3, 999))
  side = each(n.sub_int(2), h.sub(unknown_between("k", constant(1), h)).add_int(1))
  area = side.mul(side)
  expect index("i", area).floor_div(area) == constant(0)
  expect area.compare(:at_least, side) == Answer.always
  expect constant(1).floor_div(area.sub_int(1)) fails MightBeZero { .. }
}
