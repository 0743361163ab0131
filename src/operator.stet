// What each operator makes of its operands' values.
import json
import ./amount { Amount }
import ./column { Cell, Width }
import ./problem { Fault }
import ./value { Value, max_number_size }

pub const max_places = 20
pub const max_separator_size = 8

// `invert` is a test's `not`.
pub type Operator =
  | compare(Comparison)
  | invert
  | negate
  | add
  | subtract
  | multiply
  | call(Function)

pub table Function | arity: Size {
  round            | 2
  divide           | 3
  money            | 4
  left             | 2
  right            | 2
}

// A longer symbol comes before one that it starts with, since the parser tries them in order.
pub table Comparison | symbol: Str {
  equal              | "=="
  unequal            | "!="
  at_most            | "<="
  at_least           | ">="
  less               | "<"
  greater            | ">"
}

pub fn Operator.arity(self) -> Size {
  match self {
    :invert | :negate => 1
    :compare(_) | :add | :subtract | :multiply => 2
    :call(function) => function.arity
  }
}

// The others each count toward the limit on steps. A whole test is part of its branch's one step.
pub fn Operator.is_test(self) -> Bool { self is (:compare(_) | :invert) }

// The operands are checked from left to right, and then the result.
pub fn Operator.apply(self, operands: [Value]) -> Value fails Fault {
  // A column is made of any printable value and any width, and has just that many characters. It
  // only fails where it would cut what it may not, and then it names the narrowest width that
  // wouldn't.
  claim if self is :call(:left | :right)
      and operands[0].printed() returns some(text)
      and width_of(operands[1]) returns width {
    (kept, padding) = (column.kept(text.value, width), column.padding(text.value, width))
    if not column.may_cut(operands[0]) and not column.loses_only_spaces(text.value, width) {
      fails :narrow_column(needed)
        and column.loses_only_spaces(text.value, needed)
        and not column.loses_only_spaces(text.value, needed - 1)
    } else {
      succeeds
        and result is :text(made, _)
        and made.char_count() == width
        and utf8_chars(made.value)
          == if self is :call(:left) { kept + padding } else { padding + kept }
    }
  }

  // Money may not be cut. Nor may a column of what may not, which has lost only spaces from its
  // end.
  claim if self is :call(:money) and succeeds { not column.may_cut(result) }
  claim if self is :call(:left | :right)
      and not column.may_cut(operands[0])
      and operands[0].printed() returns some(text)
      and width_of(operands[1]) returns width
      and succeeds {
    not column.may_cut(result) and column.loses_only_spaces(text.value, width)
  }

  match self {
    :compare(comparison) => :bool(compare(operands[0], comparison, operands[1]))
    :invert => :bool(not operands[0].is_set())
    :negate => number_of(amount_of(operands[0]).negated())
    :add => number_of(amount_of(operands[0]).plus(amount_of(operands[1])))
    :subtract => number_of(amount_of(operands[0]).minus(amount_of(operands[1])))
    :multiply => number_of(amount_of(operands[0]).times(amount_of(operands[1])))
    :call(:round) => number_of(amount_of(operands[0]).rounded(places_of(operands[1])))
    :call(:divide) => {
      quotient = amount_of(operands[0]).divided(amount_of(operands[1]), places_of(operands[2]))
      number_of(quotient else fail Fault.zero_divisor)
    }
    :call(:money) => {
      rounded = amount_of(operands[0]).rounded(places_of(operands[1]))
      text = rounded.written(group: separator_of(operands[2]), point: separator_of(operands[3]))

      // It's the number that has to fit, whatever its separators are.
      check_size(rounded.written_size())
      value.of_text(text, otherwise: :formatted)
    }
    :call(:left) => column.fit(Cell.of(operands[0]), width_of(operands[1]), :left)
    :call(:right) => column.fit(Cell.of(operands[0]), width_of(operands[1]), :right)
  }
}

fn amount_of(operand: Value) -> Amount fails Fault {
  number = operand.as_number() else fail Fault.not_a_number(operand.kind())
  Amount.of(number.value) else fail Fault.long_number
}

fn places_of(operand: Value) -> Size fails Fault {
  places = amount_of(operand).to_int() else fail Fault.bad_places
  if not 0 <= places <= max_places { fail Fault.bad_places }
  places
}

fn width_of(operand: Value) -> Width fails Fault {
  width = amount_of(operand).to_int() else fail Fault.bad_width
  Width.of(width) else fail Fault.bad_width
}

fn separator_of(operand: Value) -> Text fails Fault {
  :text(text, _) = operand else fail Fault.bad_separator
  if text.size > max_separator_size { fail Fault.bad_separator }
  text.value
}

fn number_of(amount: Amount) -> Value fails Fault {
  written = amount.written()
  check_size(written.size)
  :number(Frozen.of(json.Number.of(written) else panic("an amount is written as a JSON number")))
}

fn check_size(written_size: Int) fails Fault {
  if written_size > max_number_size { fail Fault.long_number }
}

pub fn compare(a: Value, comparison: Comparison, b: Value) -> Bool fails Fault {
  verdict(a, comparison, b) else fail Fault.incomparable(a.kind(), b.kind())
}

fn verdict(a: Value, comparison: Comparison, b: Value) -> Bool? {
  // Two texts may be codes, so they're only equal if they're spelled alike.
  claim if (a, b) is (:text(x, _), :text(y, _)) and comparison is (:equal | :unequal) {
    result == ((x.value == y.value) == (comparison is :equal))
  }

  match comparison {
    :equal => a.equals(b)
    :unequal => not (try a.equals(b))
    :at_most => (try a.order(b)) <= 0
    :at_least => (try a.order(b)) >= 0
    :less => (try a.order(b)) < 0
    :greater => (try a.order(b)) > 0
  }
}

// In a test it makes no difference whether a number was sent as a text, unless that's compared with
// a text that's no number, or matched with any text.
pub proof fn numerals_count_as_numbers(number: Value, comparison: Comparison, other: Value) {
  claim if number is :number(spelled) and json.Number.of(spelled.source) is not none {
    numeral = value.of_text(spelled.source)
    is_match = comparison is (:equal | :unequal)
    numeral.is_set() == number.is_set()
      and if other is :number(_) or (other is :text(_, :numeral) and not is_match) {
        verdict(numeral, comparison, other) == verdict(number, comparison, other)
          and verdict(other, comparison, numeral) == verdict(other, comparison, number)
      }
  }
}
