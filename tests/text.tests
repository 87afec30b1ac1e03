import random
import symsize { MightBeZero, Node, constant, index, unknown, unknown_between }
import ./support/expressions { bounds_of, expr, simplified }

test "terms go from the largest stride to the smallest" {
  expect simplified("-1 + lane + x*4") == "4*x + lane - 1"
  expect simplified("col + w*row") == "row*w + col"
  expect simplified("-y + x") == "x - y"
  expect simplified("-x + 7") == "7 - x"
  expect simplified("-x - 7") == "-x - 7"
  expect simplified("x*y*-3") == "-3*x*y"
}

test "a known divisor doesn't show" {
  expect simplified("n") == "n"
  expect simplified("n*n*3") == "3*n*n"
}

test "a division is set apart from the products around it" {
  expect simplified("x // w * 3") == "3*(x // w)"
  expect simplified("-(x % 3)") == "-(x % 3)"
  expect simplified("(x + y) // (h*w)") == "(x + y) // (h*w)"
}

test "a name that isn't one word gets parentheses" {
  expect "{unknown("end - start", 0, 9).mul(unknown("shape[0]", 0, 9))}" == "(end - start)*shape[0]"
}

test "a node has the operands as expressions" {
  expect expr("row*w + col").node() == Node.binary(:add, expr("row*w"), expr("col"))
  expect expr("n").node() == Node.unknown("n")
}

test "a refusal names the divisor" {
  expect "{MightBeZero { divisor: expr("w - 1") }}" == "the divisor w - 1 might be zero"
}

test "a product of sums isn't printed multiplied out" {
  text = each(
    "(d + 1)*(h + 2)*(w + 2)",
    "(h - 2)*(w - 2) - 1",
    "(h + 2)*(w + 2) + 1",
    "(h*x + row)*w + col",
    "row*(w + 2) + col",
    "lane - w*(x + y)",
    "-w*(x + y)",
    "w*(x - y)",
    "w*(y - x)",
    "4*(x + y)",
    "n*(x + y)",
  )

  expect simplified(text) == text
}

test "a division that was already short is printed as it was written" {
  text = each(
    "(x - 1) // 4",
    "(5*x) // 4",
    "3*((x - 1) // 4) + y",
    "lane - (x + 5) // 2",
    "x // 4 + 1",
    "-((x - 1) // 4)",
    "((x - 1) // 4)*w + (i % 4)*w",
  )
  expect simplified(text) == text
}

test "a known divisor doesn't show inside a division" {
  text = each(
    "n // 3",
    "n // 6",
    "n // 16",
    "(n*x) // 16",
    "n % 3",
    "n % 6",
    "n % 12",
    "n % (8*w)",
    "(n % 16)*x",
  )
  expect simplified(text) == text
}

test "a factor that's positive is printed that way round" {
  h = unknown("h", 1, 128)
  side = h.sub(unknown_between("k", constant(1), h)).add_int(1)
  offset = index("row", side).mul(side).add(index("column", side))
  expect "{offset}" == "row*(h - k + 1) + column"
}

test "a size that grows by half again and again is printed as it was written" {
  expect simplified("x*3//2*3//2*3//2") == "(3*((3*((3*x) // 2)) // 2)) // 2"
}

test "offsets that are aligned in turn are printed as they were written" {
  text = "5*((8*((3*((d + 2) // 3) + h + 7) // 8) + w + 4) // 5)"
  expect simplified(text) == text
}

test "what a chain of operations uses once is written once" {
  set_time_limit(120s)
  start = unknown("start", 0, 1 << 40).floor_mod(unknown("m", 1, 1 << 30))
  scales = [2, 3, 4, 5, 8, 12, -3].map(n => constant(n)) + [expr("w"), expr("d")]
  var rng = random.new(16), kept = 0
  for _ in 0..500 {
    var chain = start
    for step in 0..8 {
      added = if rng.below(2) == 0 {
        constant(rng.below(19) - 9)
      } else {
        unknown("a{step}", 0, 99)
      }

      chain = chain.mul(scales[rng.below(scales.size)]).add(added)
      divisor = scales[rng.below(scales.size)]
      chain = if rng.below(4) > 0 { chain.floor_div(divisor) } else { chain.floor_mod(divisor) }
    }

    text = "{chain}"
    expect (text, text.count("start") <= 1) == (text, true)
    kept += text.count("start")
  }

  // A small remainder may be divided down to nothing, but most chains do depend on their start.
  expect kept > 250
}

test "a size that's rounded up by negating twice keeps its minus sign" {
  expect simplified("col + lane * -(-h // 8)") == "-((-h) // 8)*lane + col"
  expect simplified("col - lane * (x // 8)") == "col - (x // 8)*lane"
}

test "a power of a sum is printed in its factors" {
  text = each("(w - 2)*(w - 2)", "(h + w - 1)*(h + w - 1)*(h + w - 1)")
  expect simplified(text) == text
}

test "a term and a number are taken from a product without parentheses" {
  expect simplified("(w + 1)*(x % 3) - (y + 4)") == "(x % 3)*(w + 1) - y - 4"
}

test "a formula that looks like loops is printed as loops are" {
  (low, text) = each((0, "x*(2*y + 1)"), (-9, "2*x*y + x"))
  (x, y) = (unknown("x", low, 9), unknown("y", low, 9))
  expect "{x.mul_int(2).mul(y).add(x)}" == text
}

test "a node's bounds show an overflow that simplifying brought in" {
  (lo, hi) = (unknown("lo", 0, 2_147_483_647), unknown("hi", 0, 2_147_483_647))
  middle = lo.add(hi.sub(lo).floor_div_int(2))
  expect "{middle}" == "(hi + lo) // 2" and bounds_of(middle) == "0 to 2147483647"

  :binary(_, left, _) = middle.node() else panic("{middle} has no operands")
  expect bounds_of(left) == "0 to 4294967294"
}
