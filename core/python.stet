// What a line of Python's integer arithmetic is worth. It's the meaning that printed text is proved
// to have, so it shares nothing with the code that prints. None of it is ever run.
//
// A sign binds tightest, then `*`, `//` and `%`, and then `+` and `-`. Equals go from the left.
// `min(` and `max(` call Python's own functions, with two operands. No unknown is taken to hide
// them.
import ./atom { Values }

// Returns none if the text isn't such a line, uses a name that has no value, or divides by 0.
pub spec fn value_of(text: [u8], values: Values) -> Int? {
  read_operand(text, new_term(0, false), :nothing, values)
}

// A name may have parts, such as `block.x` or `shape[0]`, and stands for one number all the same.
pub spec fn is_name(text: [u8]) -> Bool { is_word(text) and not '0' <= text[0] <= '9' }

pub spec fn is_word(text: [u8]) -> Bool {
  text.size > 0 and every byte in text { is_in_word(byte) }
}

pub spec fn is_in_word(byte: u8) -> Bool {
  byte is 'a'..='z' | 'A'..='Z' | '0'..='9' | '_' | '.' | '[' | ']' | 0x80..=0xff
}

// What's been read since the last `(`: some whole terms, and the start of one more.
pub spec data Sum { terms: Int, is_subtracted: Bool, last: Int }

pub spec fn Sum.total(self) -> Int {
  if @is_subtracted { @terms - @last } else { @terms + @last }
}

pub type Scaling = times | over | modulo

// A sum whose last term is waiting for another operand.
pub spec data Waiting { sum: Sum, scaling: Scaling, is_negated: Bool }

// What's waiting outside each `(` that's still open. A call's second operand has the first beside
// it.
pub spec type Outside =
  | nothing
  | inside(Waiting, Outside)
  | first_operand(Function, Waiting, Outside)
  | second_operand(Function, Int, Waiting, Outside)

pub type Function = min | max

pub spec fn function_named(word: [u8]) -> Function? {
  if word == "min".bytes { :min } else if word == "max".bytes { :max } else { none }
}

pub spec fn new_term(terms: Int, is_subtracted: Bool) -> Waiting {
  scaled(Sum { terms, is_subtracted, last: 1 }, :times)
}

pub spec fn scaled(sum: Sum, scaling: Scaling) -> Waiting {
  Waiting { sum, scaling, is_negated: false }
}

pub spec fn Waiting.negated(self) -> Waiting { Waiting { ..self, is_negated: not @is_negated } }

// Reads on from where an operand has to come.
pub spec fn read_operand(text: [u8], waiting: Waiting, outside: Outside, values: Values) -> Int? {
  decreases (text.size, 0)

  if text.size == 0 { return none }
  match text[0] {
    ' ' => read_operand(text[1..], waiting, outside, values)
    '-' => read_operand(text[1..], waiting.negated(), outside, values)
    '(' => read_operand(text[1..], new_term(0, false), :inside(waiting, outside), values)
    else => {
      end = word_size(text)
      if end == 0 { return none }
      if end < text.size and text[end] == '(' {
        call = Outside.first_operand(try function_named(text[..end]), waiting, outside)
        return read_operand(text[end + 1..], new_term(0, false), call, values)
      }

      use_operand(try word_value(text[..end], values), text[end..], waiting, outside, values)
    }
  }
}

// Gives the operand `n` to what was waiting for it, and reads on.
pub spec fn use_operand(
  n: Int,
  text: [u8],
  waiting: Waiting,
  outside: Outside,
  values: Values,
) -> Int? {
  decreases (text.size, 1)

  (left, right) = (waiting.sum.last, if waiting.is_negated { -n } else { n })
  if right == 0 and waiting.scaling is not :times { return none }
  last = match waiting.scaling {
    :times => left * right
    :over => left.floor_div(right)
    :modulo => left.floor_mod(right)
  }

  read_operator(text, Sum { ..waiting.sum, last }, outside, values)
}

// Reads on from the end of an operand.
pub spec fn read_operator(text: [u8], sum: Sum, outside: Outside, values: Values) -> Int? {
  decreases (text.size, 0)

  if text.size == 0 {
    return if outside is :nothing { sum.total() } else { none }
  }

  match text[0] {
    ' ' => read_operator(text[1..], sum, outside, values)
    '+' => read_operand(text[1..], new_term(sum.total(), false), outside, values)
    '-' => read_operand(text[1..], new_term(sum.total(), true), outside, values)
    '*' => read_operand(text[1..], scaled(sum, :times), outside, values)
    '%' => read_operand(text[1..], scaled(sum, :modulo), outside, values)
    '/' if text.size > 1 and text[1] == '/' =>
      read_operand(text[2..], scaled(sum, :over), outside, values)
    ')' if outside is :inside(waiting, further) =>
      use_operand(sum.total(), text[1..], waiting, further, values)
    ',' if outside is :first_operand(function, waiting, further) => {
      call = Outside.second_operand(function, sum.total(), waiting, further)
      read_operand(text[1..], new_term(0, false), call, values)
    }
    ')' if outside is :second_operand(function, first, waiting, further) => {
      n = if function is :min { min(first, sum.total()) } else { max(first, sum.total()) }
      use_operand(n, text[1..], waiting, further, values)
    }
    else => none
  }
}

pub spec fn word_size(text: [u8]) -> Int {
  claim 0 <= result <= text.size

  if text.size > 0 and is_in_word(text[0]) { 1 + word_size(text[1..]) } else { 0 }
}

// A number has to be written in the usual way, since Python refuses a leading zero.
pub spec fn word_value(word: [u8], values: Values) -> Int? {
  can_be_key = is_utf8(word) and word.size <= Size.max_items()
  if is_name(word) {
    return if can_be_key { try values.get(word) } else { none }
  }

  n = value_of_digits(word, 10)
  if word == decimal(n) { n } else { none }
}
