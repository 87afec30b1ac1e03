// Writes an expression in Python's notation, where `//` and `%` round as they do here.
import ./outline { Operator }
import ./syntax { Syntax }

// How tightly some text holds together. An operand that's too loose gets parentheses.
type Binding = sum | division | product | word

// Divisions get more parentheses than Python needs, since few readers know how `-a // b*c` groups.
table notation(operator: Operator) -> (Str, Binding, Binding, Binding) {
  // The symbol, the result's binding, and the least that the left and the right operands need.
  :add       => (" + ", :sum, :sum, :sum)
  :sub       => (" - ", :sum, :sum, :division)
  :mul       => ("*", :product, :product, :product)
  :floor_div => (" // ", :division, :word, :word)
  :floor_mod => (" % ", :division, :word, :word)
}

pub fn written(tree: Syntax) -> Text { operand(tree, :sum) }

fn operand(tree: Syntax, needed: Binding) -> Text {
  (text, binding): (Text, Binding) = match tree {
    :constant(n) => ("{n.to_big()}", if n.sign() < 0 { :product } else { :word })
    :unknown(name) => (if is_word(name) { name } else { "({name})" }, :word)
    :neg(inner) => ("-{operand(inner, :product)}", :product)
    :binary(operator, left, right) => {
      (symbol, whole, on_left, on_right) = notation(operator)
      ("{operand(left, on_left)}{symbol}{operand(right, on_right)}", whole)
    }
  }

  if Int(binding) < Int(needed) { "({text})" } else { text }
}

// A name may be a piece of the caller's code. One like `block.x` or `shape[0]` can stand as it is.
fn is_word(name: Str) -> Bool {
  name.bytes.all(byte => byte.is_letter() or byte.is_digit() or byte >= 0x80 or "_.[]".has(byte))
}
