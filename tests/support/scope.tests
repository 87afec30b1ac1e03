// Lets a test write its declarations and expressions as text.
import symsize { Answer, Expr, Relation, index, unknown, unknown_between }
import ./formulas { build, parse }
import ./inside { is_inside }

// The names that a test has declared so far.
pub type Scope { names: Map<Text, Expr> }

pub fn Scope.new() -> Scope {
  Scope { names: Map.of(["N", "H", "W"], name => (name, unknown(name, 1, 4096))) }
}

// `t` is a tile of an array of `N`, `n` is its length, and `l` is a place in it.
pub fn tiles_of_32(multiple_of: Int = 1) -> Scope {
  var scope = Scope()
  scope.unknown("N", 1, 4096, multiple_of)
  scope.index("t", "(N + 31) // 32")
  scope.define("n", "min(32, N - 32*t)")
  scope.index("l", "n")
  scope
}

pub fn Scope.expr(self, text: Str) -> Expr { build(parse(text), @names) }

// Splits a list of formulas that's written as `"H; W + 2; 3"`.
pub fn listed(texts: Str) -> List<Text> { texts.split_text("; ").list().map(text => "{text}") }

pub fn Scope.exprs(self, texts: Str) -> List<Expr> { listed(texts).map(text => @expr(text)) }

pub fn Scope.unknown(edit self, name: Str, low: Int, high: Int, step: Int = 1) {
  @names[name] = unknown(name, low, high, step)
}

pub fn Scope.between(edit self, name: Str, low: Str, high: Str, step: Int = 1) {
  @names[name] = unknown_between(name, @expr(low), @expr(high), step)
}

pub fn Scope.index(edit self, name: Str, size: Str) { @names[name] = index(name, @expr(size)) }

pub fn Scope.define(edit self, name: Str, text: Str) { @names[name] = @expr(text) }

pub fn Scope.answer(self, a: Str, relation: Relation, b: Str) -> Answer {
  @expr(a).compare(relation, @expr(b))
}

pub fn Scope.is_inside(self, offset: Str, size: Str) -> Bool {
  is_inside(@expr(offset), @expr(size))
}

pub fn Scope.is_same(self, a: Str, b: Str) -> Bool { @expr(a) == @expr(b) }

pub fn Scope.fix(self, text: Str, name: Str, number: Int) -> Expr {
  @expr(text).fix(@expr(name), number)
}
