// Splits a declared index by widths that needn't fit its size, and joins it again.
import ./scope { Scope }

test "an index is given back from planes that are each a triangle" {
  var scope = Scope()
  scope.unknown("C", 1, 4096)
  scope.index("i", "H*C")
  scope.define("m", "C*(C + 1) // 2")
  scope.define("rest", "i % (m*H)")
  expect scope.is_same("i // (m*H)*(m*H) + (rest // H)*H + rest % H", "i")
}

test "an index is given back from planes whose sizes are bounded by each other" {
  var scope = Scope()
  scope.between("C", "N", "2*N")
  scope.between("H", "N", "N + 7", 8)
  scope.between("W", "C", "8192", 8)
  scope.index("i", "C*H")
  scope.define("rest", "i % (W*C)")
  expect scope.is_same("(i // (W*C)*W + rest // C)*C + rest % C", "i")
}
