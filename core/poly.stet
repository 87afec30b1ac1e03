// Polynomials over atoms, in a normal form, so that sums and products which are equal by algebra
// alone are `==`. No proof relies on the atoms' order. It only decides how much cancels.
import ./atom { Atom, Values }
import ./number { Number }

pub type Poly = constant(Number) | nested(Frozen<Nest>)

// Stands for `atom * times + plus`, as in Horner's rule. `times` isn't 0, and has no atom that
// outranks `atom`. Every atom in `plus` ranks below it.
pub type Nest { pub readonly atom: Atom, pub readonly times: Poly, pub readonly plus: Poly }
  claim @times != zero

pub const zero: Poly = :constant(:small(0))
pub const one: Poly = :constant(:small(1))

// Whether each unknown in the polynomial has a value that its declaration allows.
pub spec fn Poly.allows(self, values: Values) -> Bool {
  match self {
    :constant(_) => true
    :nested(nest) =>
      nest.atom.allows(values) and nest.times.allows(values) and nest.plus.allows(values)
  }
}

pub spec fn Poly.at(self, values: Values) -> Int {
  match self {
    :constant(n) => n.exact()
    :nested(nest) => nest.atom.at(values) * nest.times.at(values) + nest.plus.at(values)
  }
}

// Whether the polynomial allows these values, and is `n` for them.
pub spec fn Poly.gives(self, values: Values, n: Int) -> Bool {
  @allows(values) and @at(values) == n
}

pub spec fn Poly.is_always_positive(self) -> Bool {
  every values: Values {
    if @allows(values) { @at(values) > 0 }
  }
}

pub fn Poly.of_int(n: Int) -> Poly {
  claim every values: Values { result.gives(values, n) }

  :constant(:small(n))
}

pub fn Poly.of_atom(atom: Atom) -> Poly {
  claim every values: Values {
    result.allows(values) == atom.allows(values) and result.at(values) == atom.at(values)
  }

  nested(atom, one, zero)
}

pub fn nested(take atom: Atom, take times: Poly, take plus: Poly) -> Poly {
  if times == zero { plus } else { :nested(Frozen.of(Nest { atom, times, plus })) }
}

pub fn Poly.add(self, other: Poly) -> Poly {
  claim every values: Values {
    if @allows(values) and other.allows(values) {
      result.gives(values, @at(values) + other.at(values))
    }
  }

  if self == zero { return other }
  if other == zero { return self }
  match (self, other) {
    (:constant(a), :constant(b)) => :constant(a.add(b))
    (:nested(a), :constant(_)) => nested(a.atom, a.times, a.plus.add(other))
    (:nested(a), :nested(b)) if a.atom.outranks(b.atom) =>
      nested(a.atom, a.times, a.plus.add(other))
    (:nested(a), :nested(b)) if a.atom == b.atom =>
      nested(a.atom, a.times.add(b.times), a.plus.add(b.plus))
    (_, :nested(b)) => nested(b.atom, b.times, @add(b.plus))
  }
}

pub fn Poly.mul(self, other: Poly) -> Poly {
  claim every values: Values {
    if @allows(values) and other.allows(values) {
      result.gives(values, @at(values) * other.at(values))
    }
  }

  if self == zero or other == one { return self }
  if other == zero or self == one { return other }
  match (self, other) {
    (:constant(a), :constant(b)) => :constant(a.mul(b))
    (:nested(a), :constant(_)) => nested(a.atom, a.times.mul(other), a.plus.mul(other))
    (:nested(a), :nested(b)) if not b.atom.outranks(a.atom) =>
      nested(a.atom, a.times.mul(other), zero).add(a.plus.mul(other))
    (_, :nested(b)) => nested(b.atom, @mul(b.times), @mul(b.plus))
  }
}

pub fn Poly.neg(self) -> Poly {
  claim every values: Values {
    if @allows(values) { result.gives(values, -@at(values)) }
  }

  @mul(Poly.of_int(-1))
}

pub fn Poly.sub(self, other: Poly) -> Poly {
  claim every values: Values {
    if @allows(values) and other.allows(values) {
      result.gives(values, @at(values) - other.at(values))
    }
  }

  @add(other.neg())
}

pub fn Poly.add_int(self, n: Int) -> Poly {
  claim every values: Values {
    if @allows(values) { result.gives(values, @at(values) + n) }
  }

  @add(Poly.of_int(n))
}
