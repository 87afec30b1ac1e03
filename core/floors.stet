// Lemmas about floor division.

// These have a value for every divisor, though no allowed assignment divides by 0.
pub spec fn quotient(a: Int, b: Int) -> Int {
  if b == 0 { 0 } else { a.floor_div(b) }
}

pub spec fn remainder(a: Int, b: Int) -> Int {
  if b == 0 { 0 } else { a.floor_mod(b) }
}

pub proof fn splits(a: Int, b: Int) {
  require b != 0
  claim a == b * a.floor_div(b) + a.floor_mod(b)
  claim 0 <= a.floor_mod(b) < b or b < a.floor_mod(b) <= 0
}

// There's only one way to split a number into a multiple of the divisor and a remainder.
pub proof fn is_unique(a: Int, b: Int, quotient: Int, remainder: Int) {
  claim if a == b * quotient + remainder and (0 <= remainder < b or b < remainder <= 0) {
    a.floor_div(b) == quotient and a.floor_mod(b) == remainder
  }
}

// Counting in steps loses nothing, if the low end is rounded up and the high end is rounded down.
pub proof fn ends_in_steps(low: Int, high: Int, step: Int, n: Int) {
  require step > 0
  claim if n.floor_mod(step) == 0 {
    n == step * n.floor_div(step)
      and (low <= n) == (-(-low).floor_div(step) <= n.floor_div(step))
      and (n <= high) == (n.floor_div(step) <= high.floor_div(step))
  }
}

// A quotient grows with its dividend, and moves toward 0 as its divisor grows.
pub proof fn quotients_are_ordered(a: Int, b: Int, c: Int, d: Int) {
  claim if a <= c and b > 0 and d > 0 and (if a >= 0 { b >= d } else { b <= d }) {
    a.floor_div(b) <= c.floor_div(d)
  }

  claim if a <= c and b > 0 and d > 0 and (if c >= 0 { b >= d } else { b <= d }) {
    a.floor_div(b) <= c.floor_div(d)
  }
}

pub proof fn parts_are_small(a: Int, b: Int) {
  require b != 0
  claim a.floor_div(b).abs() <= a.abs()
  claim if a >= 0 and b > 0 { a.floor_mod(b) <= a }
}

pub proof fn multiple_comes_out(a: Int, b: Int, times: Int) {
  claim if b != 0 {
    (a + b * times).floor_div(b) == times + a.floor_div(b)
      and (a + b * times).floor_mod(b) == a.floor_mod(b)
  }
}

// Dividing by a product is the same as dividing by each factor in turn.
pub proof fn in_two_stages(a: Int, first: Int, second: Int) {
  claim if first > 0 and first * second > 0 {
    second > 0
      and a.floor_div(first * second) == a.floor_div(first).floor_div(second)
      and a.floor_mod(first * second)
        == first * a.floor_div(first).floor_mod(second) + a.floor_mod(first)
  }

  if first > 0 and first * second > 0 {
    quotient = a.floor_div(first)
    is_unique(
      a,
      first * second,
      quotient.floor_div(second),
      first * quotient.floor_mod(second) + a.floor_mod(first),
    )
  }
}

pub proof fn digit_either_way(a: Int, place: Int, base: Int) {
  claim if place > 0 and place * base > 0 {
    base > 0 and a.floor_mod(place * base).floor_div(place) == a.floor_div(place).floor_mod(base)
  }

  if place > 0 and place * base > 0 { in_two_stages(a, place, base) }
}

pub proof fn two_digits(upper: Int, low: Int, place: Int, base: Int) {
  claim if 0 <= low < place and base > 0 {
    place * base > 0
      and (place * upper + low).floor_mod(place * base) == place * upper.floor_mod(base) + low
  }
}

pub proof fn both_scaled(a: Int, b: Int, scale: Int) {
  claim if b != 0 and scale > 0 {
    b * scale != 0
      and (a * scale).floor_div(b * scale) == a.floor_div(b)
      and (a * scale).floor_mod(b * scale) == scale * a.floor_mod(b)
  }

  if b != 0 {
    splits(a, b)
    is_unique(a * scale, b * scale, a.floor_div(b), scale * a.floor_mod(b))
  }
}
