const least: Number = :small(Int.min_value())

fn product(a: Int, b: Int) -> Number { Number.small(a).mul(:small(b)) }

test "arithmetic carries on past the ends of an Int" {
  expect "{least.neg().to_big()}" == "9223372036854775808"
  expect "{least.sub(one).to_big()}" == "-9223372036854775809"
  expect least.floor_div(:small(-1)) == least.neg()
  expect least.gcd(least) == least.neg()
}

test "a number that fits in an Int is small, however it was reached" (a: Int, b: Int, c: Int) {
  expect product(a, b).add(:small(c)).sub(product(b, a)) == :small(c)
}

test "division rounds down, and a remainder has the divisor's sign" {
  (a, b, quotient, remainder) = each((7, 2, 3, 1), (-7, 2, -4, 1), (7, -2, -4, -1), (-7, -2, 3, -1))
  expect Number.small(a).floor_div(:small(b)) == :small(quotient)
  expect Number.small(a).floor_mod(:small(b)) == :small(remainder)
  expect Number.small(a).truncated_div(:small(b)) == :small(a / b)
}

test "a common factor of large numbers is found" (factor: Int) {
  expect product(factor, 1 << 40).gcd(product(factor, -6)) == product(factor, 2).abs()
}
