// Writes an expression in Python's notation, where `//` and `%` round as they do here.
import ./outline { Operator }
import ./syntax { Syntax }

// How tightly some text holds together. An operand that's too loose gets parentheses.
pub type Binding = sum | division | product | word

// Divisions get more parentheses than Python needs, since few readers know how `-a // b*c` groups.
pub table notation(operator: Operator) -> (Str, Binding, Binding, Binding) {
  // The symbol, the result's binding, and the least that the left and the right operands need.
  :add         => (" + ", :sum, :sum, :sum)
  :sub         => (" - ", :sum, :sum, :division)
  :mul         => ("*", :product, :product, :product)
  :floor_div   => (" // ", :division, :word, :word)
  :floor_mod   => (" % ", :division, :word, :word)
  :min or :max => (", ", :word, :sum, :sum)
}

// What comes before the operands, if the operation is written as a call.
pub table opening(operator: Operator) -> Str? {
  :min => "min("
  :max => "max("
  else => none
}

pub fn binding_of(tree: Syntax) -> Binding {
  match tree {
    :constant(n) => if n.sign() < 0 { :product } else { :word }
    :unknown(_) => :word
    :neg(_) => :product
    :binary(operator, _, _) => notation(operator).1
  }
}

// Without parentheses, `row*(-8*((-w) // 8))` would have `row*-8` as a step.
pub fn needed_on_right(operator: Operator, right: Syntax) -> Binding {
  if operator is :mul and coefficient_sign(right) < 0 { :word } else { notation(operator).3 }
}

// The sign of the number that a product's text starts with, or 0 if it starts some other way.
fn coefficient_sign(tree: Syntax) -> Int {
  claim -1 <= result <= 1

  match tree {
    :constant(n) => n.sign()
    :neg(inner) => -coefficient_sign(inner)
    :binary(:mul, left, _) => coefficient_sign(left)
    else => 0
  }
}

// Writes the tree as an operand that has to hold together at least this tightly.
pub fn written(tree: Syntax, needed: Binding = :sum) -> Text {
  claim result == spelled(tree, needed)

  text: Text = match tree {
    :constant(n) => n.to_big().decimal()
    :unknown(name) => if is_word(name) { name } else { "({name})" }
    :neg(inner) => "-{written(inner, :product)}"
    :binary(operator, left, right) => {
      (symbol, _, on_left, _) = notation(operator)
      both = "{written(left, on_left)}{symbol}{written(right, needed_on_right(operator, right))}"
      if opening(operator) is some(call) { "{call}{both})" } else { both }
    }
  }

  if Int(binding_of(tree)) < Int(needed) { "({text})" } else { text }
}

// The bytes that `written` gives, for reading_back.stet to reason about.
pub spec fn spelled(tree: Syntax, needed: Binding) -> [u8] {
  if Int(binding_of(tree)) < Int(needed) { ['('] + bare(tree) + [')'] } else { bare(tree) }
}

pub spec fn bare(tree: Syntax) -> [u8] {
  match tree {
    :constant(n) => signed_decimal(n.exact())
    :unknown(name) => if is_word(name) { name.bytes } else { ['('] + name.bytes + [')'] }
    :neg(inner) => ['-'] + spelled(inner, :product)
    :binary(operator, left, right) => {
      (symbol, _, on_left, _) = notation(operator)
      both =
        spelled(left, on_left) + symbol.bytes + spelled(right, needed_on_right(operator, right))
      if opening(operator) is some(call) { call.bytes + both + [')'] } else { both }
    }
  }
}

// A name may be a piece of the caller's code. One like `block.x` or `shape[0]` can stand as it is.
fn is_word(name: Str) -> Bool {
  name.bytes.all(byte => byte.is_letter() or byte.is_digit() or byte >= 0x80 or "_.[]".has(byte))
}
