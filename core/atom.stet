// The parts of an expression that algebra can't take apart.
import fnv
import splitmix
import ./counts { one_more_than }
import ./floors
import ./interval { is_within }
import ./number { Number }
import ./poly { Poly }
import ./range { Range }
import ./samples { Samples, samples_of }
import ./weight { weight }

// An assignment of numbers to the unknowns' names.
pub type Values = Map<Text, Int>

pub type Step = Int where it >= 1

pub type Atom =
  | unknown(Frozen<Unknown>)
  | quotient(Frozen<Division>)
  | remainder(Frozen<Division>)
  | extreme(Frozen<Extreme>)

// What's worked out once about an atom. The fingerprint is a hash, and comes first so that `==`
// tells different atoms apart at once. An atom is deeper than those that it's defined by.
pub data Summary { fingerprint: u64, depth: Size, range: Range, samples: Samples }

// An unknown is from `low` to `high`, including both, and is a multiple of `step`.
pub data Declaration { name: Text, step: Step, low: Poly, high: Poly }

// Stands for an unknown divided by its step, which is its known divisor. So a multiple of 8 is 8
// times an atom, and the rest of the package sees that divisor as an ordinary coefficient.
pub type Unknown { pub readonly summary: Summary, pub readonly declared: Declaration }
  claim every values: Values {
    if @declared.allows(values) { @summary.range.has(@declared.steps_at(values)) }
  }

// A division that couldn't be simplified. Its quotient and its remainder are each an atom.
pub type Division {
  pub readonly quotient: Summary,
  pub readonly remainder: Summary,
  pub readonly dividend: Poly,
  pub readonly divisor: Poly,
  pub readonly has_positive_divisor: Bool,
  pub readonly weight: Number,
}
  claim @weight.exact() >= 0
  claim every values: Values {
    if @dividend.allows(values) and @divisor.allows(values) {
      (a, b) = (@dividend.at(values), @divisor.at(values))
      (if @has_positive_divisor { b > 0 } else { b != 0 })
        and @quotient.range.has(a.floor_div(b))
        and @remainder.range.has(a.floor_mod(b))
    }
  }

// Which of two numbers to take.
pub type Pick = min | max

// A min or a max whose operands couldn't be put in order. Like an unknown, it's counted in steps of
// a known divisor, and so are its operands. So `min(8*x, 32)` is 8 times the atom `min(x, 4)`,
// whose step only says how to write it.
pub type Extreme {
  pub readonly summary: Summary,
  pub readonly pick: Pick,
  pub readonly step: Step,
  pub readonly left: Poly,
  pub readonly right: Poly,
  pub readonly weight: Number,
}
  claim @weight.exact() >= 0
  claim every values: Values {
    if @left.allows(values) and @right.allows(values) {
      @summary.range.has(@pick.of(@left.at(values), @right.at(values)))
    }
  }

pub spec fn Pick.of(self, a: Int, b: Int) -> Int {
  if self is :min { min(a, b) } else { max(a, b) }
}

pub table other_pick(pick: Pick) -> Pick {
  :min => :max
  :max => :min
}

pub fn Pick.number(self, a: Number, b: Number) -> Number {
  claim result.exact() == @of(a.exact(), b.exact())

  if self is :min { a.min(b) } else { a.max(b) }
}

pub spec fn Declaration.allows(self, values: Values) -> Bool {
  values.get(@name) is some(n)
    and @low.allows(values)
    and @high.allows(values)
    and @low.at(values) <= n <= @high.at(values)
    and n.floor_mod(@step) == 0
}

pub spec fn Declaration.steps_at(self, values: Values) -> Int {
  (values.get(@name) else 0).floor_div(@step)
}

pub spec fn Atom.allows(self, values: Values) -> Bool {
  opaque
  match self {
    :unknown(unknown) => unknown.declared.allows(values)
    :quotient(division) | :remainder(division) =>
      division.dividend.allows(values) and division.divisor.allows(values)
    :extreme(extreme) => extreme.left.allows(values) and extreme.right.allows(values)
  }
}

pub spec fn Atom.at(self, values: Values) -> Int {
  opaque
  match self {
    :unknown(unknown) => unknown.declared.steps_at(values)
    :quotient(division) =>
      floors.quotient(division.dividend.at(values), division.divisor.at(values))
    :remainder(division) =>
      floors.remainder(division.dividend.at(values), division.divisor.at(values))
    :extreme(extreme) => extreme.pick.of(extreme.left.at(values), extreme.right.at(values))
  }
}

// `least` and `most` are numbers that the declared bounds stay between. Returns none if no multiple
// of the step lies between those.
pub fn Atom.declare(declared: Declaration, least: Number, most: Number) -> Atom? {
  proved require every values: Values {
    if declared.allows(values) {
      least.exact() <= declared.low.at(values) and declared.high.at(values) <= most.exact()
    }
  }

  claim every values: Values {
    match result {
      some(atom) => atom.allows(values) == declared.allows(values)
        and (if atom.allows(values) {
          values.get(declared.name) == declared.step * atom.at(values)
        })
      none => not declared.allows(values)
    }
  }

  Declaration { name, step, low, high } = declared
  range = Range { low: least.ceil_div(:small(step)), high: most.floor_div(:small(step)) }

  prove every values: Values {
    if declared.allows(values) {
      range.has(declared.steps_at(values)) and values.get(name) == step * declared.steps_at(values)
    }
  } by {
    floors.ends_in_steps(least.exact(), most.exact(), step, values.get(name) else 0)
  }

  if range.high.is_below(range.low) { return none }
  fingerprint = mix([fnv.hash_64(name), u64(step), fingerprint_of(low), fingerprint_of(high)])
  summary = Summary {
    fingerprint,
    depth: one_more_than(max(depth_of(low), depth_of(high))),
    range,
    samples: samples.choose(low, high, step, fingerprint),
  }

  :unknown(Frozen.of(Unknown { summary, declared }))
}

pub fn Division.new(dividend: Poly, divisor: Poly, dividends: Range, divisors: Range) -> Division {
  proved require is_within(dividend, dividends) and is_within(divisor, divisors)
  proved require every values: Values {
    if divisor.allows(values) { divisor.at(values) != 0 }
  }

  claim result.dividend == dividend and result.divisor == divisor

  (quotients, remainders) = (dividends.floor_div(divisors), dividends.floor_mod(divisors))
  prove every values: Values {
    if dividend.allows(values) and divisor.allows(values) {
      (a, b) = (dividend.at(values), divisor.at(values))
      dividends.has(a)
        and divisors.has(b)
        and quotients.has(a.floor_div(b))
        and remainders.has(a.floor_mod(b))
    }
  } by {
    range.division_is_in_range(dividends, divisors, dividend.at(values), divisor.at(values))
  }

  fingerprint = mix([fingerprint_of(dividend), fingerprint_of(divisor)])
  depth = one_more_than(max(depth_of(dividend), depth_of(divisor)))
  (tops, bottoms) = (samples_of(dividend), samples_of(divisor))
  quotient = Summary {
    fingerprint,
    depth,
    range: quotients,
    samples: samples.quotients(tops, bottoms),
  }

  // The remainder is deeper, since the prover may rewrite it in terms of the quotient.
  remainder = Summary {
    fingerprint: mix([fingerprint]),
    depth: one_more_than(depth),
    range: remainders,
    samples: samples.remainders(tops, bottoms),
  }

  Division {
    quotient,
    remainder,
    dividend,
    divisor,
    has_positive_divisor: divisors.is_positive(),
    weight: weight(dividend).add(weight(divisor)),
  }
}

pub fn Extreme.new(
  pick: Pick,
  step: Step,
  left: Poly,
  right: Poly,
  lefts: Range,
  rights: Range,
) -> Extreme {
  proved require is_within(left, lefts) and is_within(right, rights)
  claim result.pick == pick and result.left == left and result.right == right

  summary = Summary {
    fingerprint: mix([u64(Int(pick)), u64(step), fingerprint_of(left), fingerprint_of(right)]),
    depth: one_more_than(max(depth_of(left), depth_of(right))),
    range: Range {
      low: pick.number(lefts.low, rights.low),
      high: pick.number(lefts.high, rights.high),
    },
    samples: samples.extremes(pick, samples_of(left), samples_of(right)),
  }

  Extreme { summary, pick, step, left, right, weight: weight(left).add(weight(right)) }
}

// Whether nothing in it is ever negative, as when an index is split into its axes.
pub fn Division.is_of_index(self) -> Bool {
  @has_positive_divisor and @quotient.range.low.sign() >= 0
}

// Whether it divides an expression that's always negative, as `-(-h // 8)` does to round up.
pub fn Division.is_of_negated_size(self) -> Bool {
  @has_positive_divisor and @dividend is :nested(_) and @quotient.range.high.sign() < 0
}

pub fn Atom.summary(self) -> read Summary {
  match self {
    :unknown(unknown) => unknown.summary
    :quotient(division) => division.quotient
    :remainder(division) => division.remainder
    :extreme(extreme) => extreme.summary
  }
}

pub fn Atom.is_division(self) -> Bool { self is :quotient(_) | :remainder(_) }

// What the atom has to be multiplied by to be a whole unknown, min or max. It's 1 for a division.
pub fn Atom.step(self) -> Step {
  match self {
    :unknown(unknown) => unknown.declared.step
    :quotient(_) | :remainder(_) => 1
    :extreme(extreme) => extreme.step
  }
}

// The order of the atoms in a polynomial. If two fingerprints collide, less may cancel, but no
// answer is wrong.
pub fn Atom.outranks(self, other: Atom) -> Bool {
  a = @summary()
  b = other.summary()
  (a.depth, a.fingerprint) > (b.depth, b.fingerprint)
}

// The order of a min's operands, or a max's. It goes by their highest atoms, which scaling keeps.
pub fn comes_before(a: Poly, b: Poly) -> Bool {
  if a is :nested(x) and b is :nested(y) and x.atom != y.atom { return y.atom.outranks(x.atom) }
  (depth_of(a), fingerprint_of(a)) < (depth_of(b), fingerprint_of(b))
}

pub fn depth_of(poly: Poly) -> Size {
  if poly is :nested(nest) { nest.atom.summary().depth } else { 0 }
}

pub fn fingerprint_of(poly: Poly) -> u64 {
  match poly {
    :constant(n) => n.fingerprint()
    :nested(nest) =>
      mix([nest.atom.summary().fingerprint, fingerprint_of(nest.times), fingerprint_of(nest.plus)])
  }
}

fn mix(parts: [u64]) -> u64 {
  var hash = splitmix.increment
  for part in parts { hash = splitmix.mix(hash +% splitmix.mix(part)) }
  hash
}

pub proof fn Atom.is_in_range(self, values: Values) {
  claim if @allows(values) { @summary().range.has(@at(values)) }
}

// What a division's two atoms stand for.
pub proof fn explain_division(division: Frozen<Division>, values: Values) {
  spec is_allowed = division.dividend.allows(values) and division.divisor.allows(values)
  spec (quotient, remainder) = (Atom.quotient(division), Atom.remainder(division))
  spec (a, b) = (division.dividend.at(values), division.divisor.at(values))

  claim quotient.allows(values) == is_allowed and remainder.allows(values) == is_allowed
  claim if is_allowed {
    b != 0 and quotient.at(values) == a.floor_div(b) and remainder.at(values) == a.floor_mod(b)
  }

  claim if is_allowed { a == b * quotient.at(values) + remainder.at(values) }
  claim if is_allowed and division.has_positive_divisor { 0 <= remainder.at(values) < b }
}

// What an unknown's atom stands for.
pub proof fn explain_unknown(unknown: Frozen<Unknown>, values: Values) {
  spec steps = Atom.unknown(unknown)

  claim steps.allows(values) == unknown.declared.allows(values)
  claim if steps.allows(values) {
    values.get(unknown.declared.name) == unknown.declared.step * steps.at(values)
  }
}
