import ./atom { Declaration }

fn letter(name: Str) -> Poly {
  declared = Declaration { name, step: 1, low: zero, high: Poly.of_int(9) }
  Poly.of_atom(Atom.declare(declared, :small(0), :small(9)) else panic("0 to 9 isn't empty"))
}

fn line(x: Int, y: Int, constant: Int) -> Poly {
  letter("x").mul(Poly.of_int(x)).add(letter("y").mul(Poly.of_int(y))).add_int(constant)
}

test "long division finds a factor of any product" (a: [i8; 3], b: [i8; 3], c: [i8; 3]) {
  divisor = line(a[0], a[1], a[2])
  quotient = line(b[0], b[1], b[2]).mul(line(c[0], c[1], c[2]))
  if divisor != zero {
    expect exact_quotient(divisor.mul(quotient), divisor) == quotient
  }
}

test "long division by a number keeps each term's sign" {
  split = long_division(line(9, -7, 3), Poly.of_int(4))
  expect split == Split { quotient: line(2, -1, 0), rest: line(1, -3, 3) }
}

test "a progression has the largest stride, and an offset below it" {
  expect progression(line(8, 16, -3))
    == Progression { stride: :small(8), steps: line(1, 2, -1), offset: :small(5) }
  expect progression(line(2, 3, 0)) is none
  expect progression(line(0, 0, 4)) is none
}
