// Interval arithmetic. It's quick, and is exact as long as no unknown appears twice.
import ./floors
import ./number { Number, one, zero }

// The numbers from `low` to `high`, including both.
pub data Range { low: Number, high: Number }

pub spec fn Range.has(self, n: Int) -> Bool { @low.exact() <= n <= @high.exact() }

pub fn Range.only(n: Number) -> Range { Range { low: n, high: n } }

pub fn Range.add(self, other: Range) -> Range {
  Range { low: @low.add(other.low), high: @high.add(other.high) }
}

pub fn Range.mul(self, other: Range) -> Range {
  claim result.low.exact() == least_corner(self, other)
  claim result.high.exact() == greatest_corner(self, other)

  (a, b) = (@low.mul(other.low), @low.mul(other.high))
  (c, d) = (@high.mul(other.low), @high.mul(other.high))
  Range { low: a.min(b).min(c.min(d)), high: a.max(b).max(c.max(d)) }
}

pub fn Range.is_positive(self) -> Bool { @low.sign() > 0 and @high.sign() > 0 }

// The range of the quotients, for any divisor but 0.
pub fn Range.floor_div(self, divisors: Range) -> Range {
  if not divisors.is_positive() {
    most = @low.abs().max(@high.abs())
    return Range { low: most.neg(), high: most }
  }

  Range {
    low: @low.floor_div(if @low.sign() >= 0 { divisors.high } else { divisors.low }),
    high: @high.floor_div(if @high.sign() >= 0 { divisors.low } else { divisors.high }),
  }
}

// The range of the remainders, for any divisor but 0.
pub fn Range.floor_mod(self, divisors: Range) -> Range {
  (low, high) = (divisors.low.add(one).min(zero), divisors.high.sub(one).max(zero))
  Range { low, high: if @low.sign() >= 0 { high.min(@high) } else { high } }
}

pub proof fn division_is_in_range(x: Range, y: Range, a: Int, b: Int) {
  claim if x.has(a) and y.has(b) and b != 0 { x.floor_div(y).has(a.floor_div(b)) }
  claim if x.has(a) and y.has(b) and b != 0 { x.floor_mod(y).has(a.floor_mod(b)) }

  if b != 0 { floors.parts_are_small(a, b) }

  floors.quotients_are_ordered(x.low.exact(), y.high.exact(), a, b)
  floors.quotients_are_ordered(x.low.exact(), y.low.exact(), a, b)
  floors.quotients_are_ordered(a, b, x.high.exact(), y.low.exact())
  floors.quotients_are_ordered(a, b, x.high.exact(), y.high.exact())
}

pub spec fn least_corner(x: Range, y: Range) -> Int {
  min(
    min(x.low.exact() * y.low.exact(), x.low.exact() * y.high.exact()),
    min(x.high.exact() * y.low.exact(), x.high.exact() * y.high.exact()),
  )
}

pub spec fn greatest_corner(x: Range, y: Range) -> Int {
  max(
    max(x.low.exact() * y.low.exact(), x.low.exact() * y.high.exact()),
    max(x.high.exact() * y.low.exact(), x.high.exact() * y.high.exact()),
  )
}

pub proof fn product_is_between_corners(x: Range, y: Range, a: Int, b: Int) {
  claim if x.has(a) and y.has(b) { least_corner(x, y) <= a * b <= greatest_corner(x, y) }
}
