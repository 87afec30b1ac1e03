// Proves that Python reads a tree's text as the tree's value.
import ./atom { Values }
import ./outline { Operator }
import ./printing { Binding, bare, binding_of, needed_on_right, notation, spelled }
import ./python {
  Function, Outside, Sum, Waiting, is_in_word, is_name, is_word, new_term, read_operand,
  read_operator, scaled, use_operand, value_of, word_size, word_value,
}
import ./syntax { Syntax }

// Any other name is a piece of the caller's code, which could mean anything.
pub spec fn has_plain_names(values: Values) -> Bool {
  every name, _ in values { is_name(name) }
}

pub proof fn reads_back(tree: Syntax, values: Values) {
  claim if tree.allows(values) and has_plain_names(values) {
    value_of(spelled(tree, :sum), values) == tree.at(values)
  }

  if tree.allows(values) and has_plain_names(values) {
    reads_spelled(tree, :sum, [], new_term(0, false), :nothing, values)
  }
}

// Whether text that holds together this tightly is read as one operand, between what's waiting for
// it and what comes after it.
spec fn fits(binding: Binding, waiting: Waiting, rest: [u8]) -> Bool {
  starts_term = waiting.scaling is :times and waiting.sum.last == 1 and not waiting.is_negated
  (rest.size == 0 or not (is_in_word(rest[0]) or rest[0] == '(')) and match binding {
    :word => true
    :product => waiting.scaling is :times
    :division => starts_term
    :sum => starts_term and not waiting.sum.is_subtracted and ends_term(rest)
  }
}

spec fn ends_term(rest: [u8]) -> Bool {
  rest.size == 0
    or rest[0] is ')' | ','
    or (rest.size > 1 and rest[0] == ' ' and rest[1] is '+' | '-')
}

proof fn reads_spelled(
  tree: Syntax,
  needed: Binding,
  rest: [u8],
  waiting: Waiting,
  outside: Outside,
  values: Values,
) {
  require tree.allows(values), has_plain_names(values), fits(needed, waiting, rest)
  claim read_operand(spelled(tree, needed) + rest, waiting, outside, values)
    == use_operand(tree.at(values), rest, waiting, outside, values)

  if Int(binding_of(tree)) < Int(needed) {
    reads_bare(tree, [')'] + rest, new_term(0, false), :inside(waiting, outside), values)
    reads_parentheses(bare(tree), tree.at(values), rest, waiting, outside, values)
  } else {
    // Text that holds together more tightly than it needs to fits as it is.
    reads_bare(tree, rest, waiting, outside, values)
  }
}

proof fn reads_bare(tree: Syntax, rest: [u8], waiting: Waiting, outside: Outside, values: Values) {
  require tree.allows(values), has_plain_names(values), fits(binding_of(tree), waiting, rest)
  claim read_operand(bare(tree) + rest, waiting, outside, values)
    == use_operand(tree.at(values), rest, waiting, outside, values)

  match tree {
    :constant(n) => reads_number(n.exact(), rest, waiting, outside, values)
    :unknown(name) => reads_word(name, tree.at(values), rest, waiting, outside, values)
    :neg(inner) => reads_spelled(inner, :product, rest, waiting.negated(), outside, values)
    :binary(operator, left, right) if operator is :min | :max => {
      function: Function = if operator is :min { :min } else { :max }
      (start, a) = (new_term(0, false), left.at(values))
      second = spelled(right, :sum) + ([')'] + rest)
      in_first = Outside.first_operand(function, waiting, outside)
      in_second = Outside.second_operand(function, a, waiting, outside)
      reads_spelled(left, :sum, ", ".bytes + second, start, in_first, values)
      reads_spelled(right, :sum, [')'] + rest, start, in_second, values)
    }
    :binary(operator, left, right) => {
      (symbol, _, on_left, _) = notation(operator)
      on_right = needed_on_right(operator, right)
      (a, b) = (left.at(values), right.at(values))
      after_left = symbol.bytes + spelled(right, on_right) + rest
      next = waiting_after(operator, a, waiting)
      reads_spelled(left, on_left, after_left, waiting, outside, values)
      reads_symbol(operator, a, spelled(right, on_right) + rest, waiting, outside, values)
      reads_spelled(right, on_right, rest, next, outside, values)
      operands_combine(operator, a, b, tree.at(values), rest, waiting, outside, values)
    }
  }
}

// What waits for the right operand, once the left one and the operator have been read.
spec fn waiting_after(operator: Operator, left: Int, waiting: Waiting) -> Waiting {
  sum = Sum {
    ..waiting.sum,
    last: waiting.sum.last * (if waiting.is_negated { -left } else { left }),
  }

  match operator {
    :add => new_term(sum.total(), false)
    :sub => new_term(sum.total(), true)
    :mul => scaled(sum, :times)
    :floor_div => scaled(sum, :over)
    :floor_mod => scaled(sum, :modulo)
    :min | :max => new_term(0, false)
  }
}

proof fn reads_symbol(
  operator: Operator,
  left: Int,
  rest: [u8],
  waiting: Waiting,
  outside: Outside,
  values: Values,
) {
  require operator is not :min | :max, waiting.scaling is :times
  claim use_operand(left, notation(operator).0.bytes + rest, waiting, outside, values)
    == read_operand(rest, waiting_after(operator, left, waiting), outside, values)
}

proof fn operands_combine(
  operator: Operator,
  left: Int,
  right: Int,
  n: Int,
  rest: [u8],
  waiting: Waiting,
  outside: Outside,
  values: Values,
) {
  require operator is not :min | :max
  require operator.gives(left, right, n), fits(notation(operator).1, waiting, rest)
  claim use_operand(right, rest, waiting_after(operator, left, waiting), outside, values)
    == use_operand(n, rest, waiting, outside, values)
}

proof fn reads_parentheses(
  text: [u8],
  n: Int,
  rest: [u8],
  waiting: Waiting,
  outside: Outside,
  values: Values,
) {
  spec (start, inside) = (new_term(0, false), Outside.inside(waiting, outside))

  require read_operand(text + ([')'] + rest), start, inside, values)
    == use_operand(n, [')'] + rest, start, inside, values)

  claim read_operand(['('] + text + [')'] + rest, waiting, outside, values)
    == use_operand(n, rest, waiting, outside, values)
}

proof fn reads_number(n: Int, rest: [u8], waiting: Waiting, outside: Outside, values: Values) {
  require fits(:word, waiting, rest)
  claim read_operand(signed_decimal(n) + rest, waiting, outside, values)
    == use_operand(n, rest, waiting, outside, values)

  // A number is a word of digits, after a sign if it's negative.
  if n < 0 {
    reads_word(decimal(-n), -n, rest, waiting.negated(), outside, values)
  } else {
    reads_word(decimal(n), n, rest, waiting, outside, values)
  }
}

proof fn reads_word(
  word: [u8],
  n: Int,
  rest: [u8],
  waiting: Waiting,
  outside: Outside,
  values: Values,
) {
  require is_word(word), word_value(word, values) == n, fits(:word, waiting, rest)
  claim read_operand(word + rest, waiting, outside, values)
    == use_operand(n, rest, waiting, outside, values)

  word_ends(word, rest)
}

proof fn word_ends(word: [u8], rest: [u8]) {
  require every byte in word { is_in_word(byte) }
  require rest.size == 0 or not is_in_word(rest[0])
  claim word_size(word + rest) == word.size

  if word.size > 0 { word_ends(word[1..], rest) }
}
