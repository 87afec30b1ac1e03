import symsize { Answer, Relation, constant, index, unknown, unknown_between }
import ./support/expressions { bounds_of }

test "bounds follow signs, and a known divisor narrows them" {
  (a, b) = (unknown("a", -3, 5), unknown("b", -7, 2))
  expect bounds_of(a.mul(b)) == "-35 to 21"
  expect bounds_of(a.sub(b).add_int(1)) == "-4 to 13"
  expect bounds_of(unknown("n", -10, 10, multiple_of: 4)) == "-8 to 8"
}

test "bounds are exact beyond 64 bits" {
  n = unknown("n", 1, 1 << 62)
  expect bounds_of(n.mul(n).mul(n))
    == "1 to 98079714615416886934934209737619787751599303819750539264"
}

test "each relation is answered at and around the ends of a range" {
  n = unknown("n", 0, 9)
  (limit, answers) = each(
    (-1, "never never never always always always"),
    (0, "never unknown unknown unknown always unknown"),
    (5, "unknown unknown unknown unknown unknown unknown"),
    (9, "unknown always unknown unknown unknown never"),
    (10, "always always never always never never"),
  )

  expect Relation.all.map(relation => "{n.compare(relation, constant(limit))}").join(" ") == answers
}

test "an expression equals itself" {
  n = unknown("n", 0, 9)
  expect n.compare(:equal, n) == Answer.always
  expect n.compare(:less, n) == Answer.never
}

test "a multiple of 8 never equals a number that's 4 past one" {
  (a, b) = (unknown("a", -99, 99, multiple_of: 8), unknown("b", -99, 99, multiple_of: 16))
  expect a.compare(:equal, b.add_int(4)) == Answer.never
  expect a.compare(:equal, b.add_int(8)) == Answer.unknown
}

test "an offset into a padded image is proved to be inside it" {
  height = unknown("height", 1, 4096).add_int(2)
  width = unknown("width", 1, 4096).add_int(2)
  offset = index("row", height).mul(width).add(index("column", width))
  expect offset.compare(:less, height.mul(width)) == Answer.always
  expect offset.add_int(1).compare(:less, height.mul(width)) == Answer.unknown
  expect offset.compare(:less, constant(0)) == Answer.never
}

test "a product is proved positive even when its terms aren't" {
  area = unknown("h", 3, 999).sub_int(2).mul(unknown("w", 3, 999).sub_int(2))
  expect area.compare(:greater, constant(0)) == Answer.always
  expect area.compare(:greater, constant(1)) == Answer.unknown
}

test "a vector's last lane is inside a size that's a multiple of its width" {
  n = unknown("n", 0, 4096, multiple_of: 8)
  start = index("start", n, multiple_of: 4)
  expect start.add_int(3).compare(:less, n) == Answer.always
  expect start.add_int(4).compare(:less, n) == Answer.unknown
}

test "bounds chain through other unknowns" {
  n = unknown("n", -50, 50)
  i = unknown_between("i", n.neg(), n)
  j = unknown_between("j", i.add_int(1), n)
  expect j.compare(:greater, n.neg()) == Answer.always
  expect i.compare(:at_least, j) == Answer.never
}

test "bounds take account of how the unknowns are related" {
  n = unknown("n", 1, 1000)
  expect bounds_of(n.sub(index("i", n))) == "1 to 1000"
  expect bounds_of(n.sub_int(2).mul(unknown("m", 3, 12).sub_int(2))) == "-10 to 9980"
  expect bounds_of(unknown_between("j", n, n.add_int(7)).sub(n)) == "0 to 7"
}
