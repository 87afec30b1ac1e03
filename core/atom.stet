// The parts of an expression that algebra can't take apart.
import fnv
import splitmix
import ./range { Range }

// An assignment of numbers to the unknowns' names.
pub type Values = Map<Text, Int>

pub type Step = Int where it >= 1

pub type Atom = unknown(Frozen<Unknown>)

// What's worked out once about an atom. The fingerprint is a hash, and comes first so that `==`
// tells different atoms apart at once.
pub data Summary { fingerprint: u64, range: Range }

// Stands for an unknown divided by its step, which is its known divisor. So a multiple of 8 is 8
// times an atom, and the rest of the package sees that divisor as an ordinary coefficient.
pub type Unknown { pub readonly summary: Summary, pub readonly name: Text, pub readonly step: Step }

pub spec fn Atom.allows(self, values: Values) -> Bool {
  opaque
  match self {
    :unknown(unknown) => values.get(unknown.name) is some(n)
      and n.floor_mod(unknown.step) == 0
      and unknown.summary.range.has(n.floor_div(unknown.step))
  }
}

pub spec fn Atom.at(self, values: Values) -> Int {
  opaque
  match self {
    :unknown(unknown) => (values.get(unknown.name) else 0).floor_div(unknown.step)
  }
}

// The range is counted in steps.
pub fn Atom.declare(name: Str, step: Step, range: Range) -> Atom {
  fingerprint =
    mix([fnv.hash_64(name), u64(step), range.low.fingerprint(), range.high.fingerprint()])
  :unknown(Frozen.of(Unknown { summary: Summary { fingerprint, range }, name, step }))
}

pub fn Atom.summary(self) -> read Summary {
  match self {
    :unknown(unknown) => unknown.summary
  }
}

// The order of the atoms in a polynomial. If two fingerprints collide, less may cancel, but every
// answer is still right.
pub fn Atom.outranks(self, other: Atom) -> Bool {
  @summary().fingerprint > other.summary().fingerprint
}

pub fn mix(parts: [u64]) -> u64 {
  var hash = splitmix.increment
  for part in parts { hash = splitmix.mix(hash +% splitmix.mix(part)) }
  hash
}

pub proof fn Atom.is_in_range(self, values: Values) {
  claim if @allows(values) { @summary().range.has(@at(values)) }

  unfold @allows(values)
  unfold @at(values)
}
