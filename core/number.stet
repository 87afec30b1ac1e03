// Whole numbers of any size. The product of two sizes' bounds often outgrows an Int, but most
// numbers are tiny, so those are kept out of the heap.
import big
import fnv

// A number is large only if it doesn't fit in an Int, so `==` compares values.
pub type Number = small(Int) | large(Frozen<big.Integer>)

pub const zero: Number = :small(0)
pub const one: Number = :small(1)

pub spec fn Number.exact(self) -> Int {
  match self {
    :small(n) => n
    :large(n) => n.value.value()
  }
}

pub fn Number.from_big(take n: big.Integer) -> Number {
  claim result.exact() == (old n).value()

  if n.to_int() is some(small) { :small(small) } else { :large(Frozen.of(n)) }
}

pub fn Number.to_big(self) -> big.Integer {
  claim result.value() == @exact()

  match self {
    :small(n) => big.Integer.from_int(n)
    :large(n) => n.value
  }
}

// For sorting, where it doesn't matter that all large numbers tie.
pub fn Number.sort_key(self) -> i128 {
  claim -(1 << 64) <= result <= 1 << 64

  match self {
    :small(n) => n
    :large(_) => i128(@sign()) << 64
  }
}

pub fn Number.add(self, other: Number) -> Number {
  claim result.exact() == @exact() + other.exact()

  if self is :small(a) and other is :small(b) and a.checked_add(b) is some(sum) {
    return :small(sum)
  }

  Number.from_big(@to_big().add(other.to_big()))
}

pub fn Number.mul(self, other: Number) -> Number {
  claim result.exact() == @exact() * other.exact()

  if self is :small(a) and other is :small(b) and a.checked_mul(b) is some(product) {
    return :small(product)
  }

  Number.from_big(@to_big().mul(other.to_big()))
}

pub fn Number.neg(self) -> Number {
  claim result.exact() == -@exact()

  @mul(:small(-1))
}

pub fn Number.sub(self, other: Number) -> Number {
  claim result.exact() == @exact() - other.exact()

  @add(other.neg())
}

pub fn Number.abs(self) -> Number {
  claim result.exact() == @exact().abs()

  if @sign() < 0 { @neg() } else { self }
}

// Divides, and rounds toward negative infinity.
pub fn Number.floor_div(self, divisor: Number) -> Number {
  proved require divisor.exact() != 0
  claim result.exact() == @exact().floor_div(divisor.exact())

  if self is :small(a) and divisor is :small(b) and b > 0 { return :small(a.floor_div(b)) }
  division = @to_big().div_rem_floor(divisor.to_big()) else never
  Number.from_big(division.quotient)
}

// The remainder of `floor_div`, which is 0 or has the divisor's sign.
pub fn Number.floor_mod(self, divisor: Number) -> Number {
  proved require divisor.exact() != 0
  claim result.exact() == @exact().floor_mod(divisor.exact())

  @sub(divisor.mul(@floor_div(divisor)))
}

// Divides, and rounds toward positive infinity.
pub fn Number.ceil_div(self, divisor: Number) -> Number {
  proved require divisor.exact() != 0
  claim result.exact() == -(-@exact()).floor_div(divisor.exact())

  @neg().floor_div(divisor).neg()
}

// Divides, and rounds toward 0.
pub fn Number.truncated_div(self, divisor: Number) -> Number {
  proved require divisor.exact() != 0

  @abs().floor_div(divisor.abs()).mul(:small(@sign() * divisor.sign()))
}

// The greatest common divisor, which is never negative.
pub fn Number.gcd(self, other: Number) -> Number {
  if @abs() is :small(a) and other.abs() is :small(b) { return :small(a.gcd(b)) }
  Number.from_big(@to_big().magnitude.gcd(other.to_big().magnitude).to_integer())
}

// The same, with a positive Int. It's worked out in Ints, where it's proved.
pub fn Number.factor_shared_with(self, n: Int) -> Int {
  proved require n > 0
  claim result > 0 and n.floor_mod(result) == 0 and @exact().floor_mod(result) == 0

  rest = @floor_mod(:small(n)).to_big().to_int() else never
  n.gcd(rest)
}

pub fn Number.is_below(self, other: Number) -> Bool {
  claim result == (@exact() < other.exact())

  if self is :small(a) and other is :small(b) { return a < b }
  @to_big().compare(other.to_big()) < 0
}

// This is `==`, for a proof that needs to know that it compares values.
pub fn Number.equals(self, other: Number) -> Bool {
  claim result == (@exact() == other.exact())

  not @is_below(other) and not other.is_below(self)
}

pub fn Number.sign(self) -> Int {
  claim result == @exact().sign()

  if @is_below(zero) { -1 } else if zero.is_below(self) { 1 } else { 0 }
}

pub fn Number.min(self, other: Number) -> Number {
  claim result.exact() == min(@exact(), other.exact())

  if @is_below(other) { self } else { other }
}

pub fn Number.max(self, other: Number) -> Number {
  claim result.exact() == max(@exact(), other.exact())

  if @is_below(other) { other } else { self }
}

pub fn Number.fingerprint(self) -> u64 {
  match self {
    :small(n) => u64.wrap(n)
    :large(n) => fnv.hash_64(n.signed_bytes())
  }
}
