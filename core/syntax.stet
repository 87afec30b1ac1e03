// An expression as a tree of operations, which is what gets written out.
import ./atom { Atom, Values }
import ./floors
import ./number { Number }
import ./outline { Operator, operator_for, outline }
import ./poly { Poly }
import ./weight { weight }

pub type Syntax = constant(Number) | unknown(Text) | neg(Syntax) | binary(Operator, Syntax, Syntax)

// Whether every name has a value, and nothing is divided by 0.
pub spec fn Syntax.allows(self, values: Values) -> Bool {
  match self {
    :constant(_) => true
    :unknown(name) => values.has(name)
    :neg(operand) => operand.allows(values)
    :binary(operator, left, right) => left.allows(values)
      and right.allows(values)
      and (operator is not :floor_div | :floor_mod or right.at(values) != 0)
  }
}

pub spec fn Syntax.at(self, values: Values) -> Int {
  match self {
    :constant(n) => n.exact()
    :unknown(name) => values.get(name) else 0
    :neg(operand) => -operand.at(values)
    :binary(operator, left, right) => {
      (a, b) = (left.at(values), right.at(values))
      match operator {
        :add => a + b
        :sub => a - b
        :mul => a * b
        :floor_div => floors.quotient(a, b)
        :floor_mod => floors.remainder(a, b)
        :min => min(a, b)
        :max => max(a, b)
      }
    }
  }
}

pub spec fn Syntax.computes(self, poly: Poly) -> Bool {
  every values: Values {
    if poly.allows(values) { @allows(values) and @at(values) == poly.at(values) }
  }
}

// An outline's operands are meant to be lighter than the whole, but that isn't proved. If outlines
// ever went round in a circle, the polynomial would be written out plainly, which is only longer.
pub fn Syntax.of(poly: Poly) -> Syntax {
  claim result.computes(poly)

  outlined(poly, weight(poly).sort_key()) else plain(poly)
}

// Returns none if the tree would be more than this many operations deep.
// allow(deep-input): it goes as deep as the text nests, like every other walk of an expression.
fn outlined(poly: Poly, levels: i128) -> Syntax? {
  decreases levels
  claim if result is some(tree) { tree.computes(poly) }

  if levels < 0 { return none }
  match outline(poly) {
    :constant(n) => :constant(n)
    :unknown(name) => :unknown(name)
    :neg(operand) => :neg(try outlined(operand, levels - 1))
    :binary(operator, left, right) =>
      :binary(operator, try outlined(left, levels - 1), try outlined(right, levels - 1))
  }
}

// The polynomial just as it's stored.
fn plain(poly: Poly) -> Syntax {
  claim result.computes(poly)

  match poly {
    :constant(n) => :constant(n)
    :nested(nest) =>
      :binary(:add, :binary(:mul, plain_atom(nest.atom), plain(nest.times)), plain(nest.plus))
  }
}

fn plain_atom(atom: Atom) -> Syntax {
  claim every values: Values {
    if atom.allows(values) {
      result.allows(values) and result.at(values) == atom.at(values)
    }
  }

  match atom {
    :unknown(unknown) =>
      :binary(:floor_div, :unknown(unknown.declared.name), :constant(:small(atom.step())))
    :quotient(division) => :binary(:floor_div, plain(division.dividend), plain(division.divisor))
    :remainder(division) => :binary(:floor_mod, plain(division.dividend), plain(division.divisor))
    :extreme(extreme) =>
      :binary(operator_for(extreme.pick), plain(extreme.left), plain(extreme.right))
  }
}
