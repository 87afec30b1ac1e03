import ./atom { Declaration }
import ./division { divide }
import ./printing

test "a tree that's too deep is refused, and can still be written plainly" {
  declared = Declaration { name: "n", step: 2, low: poly.zero, high: Poly.of_int(8) }
  half = Poly.of_atom(Atom.declare(declared, :small(0), :small(8)) else never)
  digit = (divide(half, Poly.of_int(3)) else never).remainder
  expect outlined(digit, 2) is not none and outlined(digit, 1) is none
  expect printing.written(plain(digit)) == "(((n // 2)*1 + 0) % 3)*1 + 0"
}
