import symsize { BadValue, EmptyRange, constant, index, unknown, unknown_between }

test "sums and products that are equal by algebra have one form" {
  (a, b) = (unknown("a", -9, 9), unknown("b", 0, 99))
  expect a.add(b).mul(a.sub(b)) == a.mul(a).sub(b.mul(b))
  expect a.add(b).add_int(3).sub(a).sub(b) == constant(3)
  expect a.mul_int(0) == constant(0)
}

test "a value is exact beyond 64 bits" {
  n = unknown("n", Int.min_value(), Int.max_value())
  value = n.mul(n).neg().sub_int(1).evaluate(Map.of_pairs([("n", Int.min_value())]))
  expect "{value}" == "-85070591730234615865843651857942052865"
}

test "only values that fit the declaration are evaluated" {
  n = unknown("n", -10, 10, multiple_of: 4)
  value = each(-13..=13)
  values = Map<Text, Int>.of_pairs([("n", value)])
  if value is -8 | -4 | 0 | 4 | 8 {
    expect n.evaluate(values).to_int() == value
  } else {
    expect n.evaluate(values) fails BadValue.not_allowed("n")
  }

  expect n.evaluate(Map()) fails BadValue.missing("n")
}

test "a declaration that no number fits is refused" {
  expect unknown("n", 1, 0) fails EmptyRange { name: "n" }
  expect unknown("n", 1, 7, multiple_of: 8) fails EmptyRange { name: "n" }
}

test "bounds that always cross are refused, and ones that only may are accepted" {
  n = unknown("n", 0, 9)
  expect unknown_between("i", n.add_int(1), n) fails EmptyRange { name: "i" }
  i = index("i", n)
  expect i.evaluate(Map.of_pairs([("n", 3), ("i", 2)])).to_int() == 2
  expect i.evaluate(Map.of_pairs([("n", 0), ("i", 0)])) fails BadValue.not_allowed("i")
  expect i.evaluate(Map.of_pairs([("i", 2)])) fails BadValue.missing("n")
}

test "one name is one unknown only if it's declared in the same way" {
  n = unknown("n", 0, 9)
  expect n.sub(unknown("n", 0, 9)) == constant(0)
  both = n.add(unknown("n", 5, 20))
  expect both.evaluate(Map.of_pairs([("n", 7)])).to_int() == 14
  expect both.evaluate(Map.of_pairs([("n", each(4, 10))])) fails BadValue.not_allowed("n")
}
