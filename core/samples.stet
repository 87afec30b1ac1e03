// Each atom remembers its value under a few allowed assignments. A goal that's false for one of
// them isn't worth trying to prove, and most false goals are caught that way. Samples only ever
// save work or suggest a guess, so nothing is claimed of them.
import splitmix
import ./atom { Pick, Step }
import ./number { Number, one }
import ./poly { Poly }
import ./range { Range }

// A sample is none if its assignment leaves some unknown with no allowed value.
pub type Samples = [Number?; 6]

pub fn samples_of(poly: Poly) -> Samples {
  match poly {
    :constant(n) => [some(n); 6]
    :nested(nest) => {
      product = combine(nest.atom.summary().samples, samples_of(nest.times), (a, b) => a.mul(b))
      combine(product, samples_of(nest.plus), (a, b) => a.add(b))
    }
  }
}

// No allowed assignment divides by 0, but samples aren't proved to be allowed ones.
pub fn quotients(tops: Samples, bottoms: Samples) -> Samples {
  combine(tops, bottoms, (a, b) => if b.sign() == 0 { none } else { a.floor_div(b) })
}

pub fn remainders(tops: Samples, bottoms: Samples) -> Samples {
  combine(tops, bottoms, (a, b) => if b.sign() == 0 { none } else { a.floor_mod(b) })
}

pub fn extremes(pick: Pick, lefts: Samples, rights: Samples) -> Samples {
  combine(lefts, rights, (a, b) => pick.number(a, b))
}

fn combine(left: Samples, right: Samples, join: fn(Number, Number) -> Number?) -> Samples {
  var joined: Samples = [none; 6]
  for at in 0..joined.size {
    if left[at] is some(a) and right[at] is some(b) { joined[at] = join(a, b) }
  }

  joined
}

// From the least sample to the greatest, or none if there aren't any.
pub fn sampled_range(poly: Poly) -> Range? {
  var seen: Range? = none
  for sample in samples_of(poly) {
    n = sample else continue
    so_far = seen else Range.only(n)
    seen = Range { low: so_far.low.min(n), high: so_far.high.max(n) }
  }

  seen
}

pub fn has_negative_sample(poly: Poly) -> Bool {
  sampled_range(poly) is some(seen) and seen.low.sign() < 0
}

// Whether it has some samples, and none of them is negative.
pub fn is_likely_nonnegative(poly: Poly) -> Bool {
  sampled_range(poly) is some(seen) and seen.low.sign() >= 0
}

// Chooses an unknown's samples, counted in steps. The first has every unknown at its lowest, and
// the second at its highest. The next two mix the ends, and the rest are in between.
pub fn choose(low: Poly, high: Poly, step: Step, seed: u64) -> Samples {
  (lows, highs) = (samples_of(low), samples_of(high))
  var chosen: Samples = [none; 6], state = seed
  for at in 0..chosen.size {
    first = (lows[at] else continue).ceil_div(:small(step))
    last = (highs[at] else continue).floor_div(:small(step))
    if last.is_below(first) { continue }
    random = Int(splitmix.next(edit state) >> 1)
    chosen[at] = match at {
      0 => first
      1 => last
      2 | 3 => if random % 2 == 0 { first } else { last }
      else => first.add(Number.small(random).floor_mod(last.sub(first).add(one)))
    }
  }

  chosen
}
