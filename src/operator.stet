// What each operator makes of its operands' values.
import json
import ./amount { Amount }
import ./problem { Fault }
import ./value { Value, max_number_size }

// `invert` is a test's `not`.
pub type Operator = compare(Comparison) | invert | negate | add | subtract | multiply

// A longer symbol comes before one that it starts with, since the parser tries them in order.
pub table Comparison | symbol: Str {
  equal              | "=="
  unequal            | "!="
  at_most            | "<="
  at_least           | ">="
  less               | "<"
  greater            | ">"
}

pub fn Operator.arity(self) -> Size {
  match self {
    :invert | :negate => 1
    :compare(_) | :add | :subtract | :multiply => 2
  }
}

// The others each count toward the limit on steps. A whole test is part of its branch's one step.
pub fn Operator.is_test(self) -> Bool { self is (:compare(_) | :invert) }

// The operands are checked from left to right, and then the result.
pub fn Operator.apply(self, operands: [Value]) -> Value fails Fault {
  match self {
    :compare(comparison) => :bool(compare(operands[0], comparison, operands[1]))
    :invert => :bool(not operands[0].is_set())
    :negate => number_of(amount_of(operands[0]).negated())
    :add => number_of(amount_of(operands[0]).plus(amount_of(operands[1])))
    :subtract => number_of(amount_of(operands[0]).minus(amount_of(operands[1])))
    :multiply => number_of(amount_of(operands[0]).times(amount_of(operands[1])))
  }
}

fn amount_of(operand: Value) -> Amount fails Fault {
  found = match operand {
    :number(number) => Amount.of(number.value)
    :text(text) => Amount.of(json.Number.of(text.value) else fail Fault.not_a_number(:text))
    :null | :bool(_) | :list(_) | :object(_) => fail Fault.not_a_number(operand.kind())
  }

  found else fail Fault.long_number
}

fn number_of(amount: Amount) -> Value fails Fault {
  written = amount.written()
  if written.size > max_number_size { fail Fault.long_number }
  :number(Frozen.of(json.Number.of(written) else panic("an amount is written as a JSON number")))
}

pub fn compare(a: Value, comparison: Comparison, b: Value) -> Bool fails Fault {
  verdict(a, comparison, b) else fail Fault.incomparable(a.kind(), b.kind())
}

fn verdict(a: Value, comparison: Comparison, b: Value) -> Bool? {
  match comparison {
    :equal => a.equals(b)
    :unequal => not (try a.equals(b))
    :at_most => (try a.order(b)) <= 0
    :at_least => (try a.order(b)) >= 0
    :less => (try a.order(b)) < 0
    :greater => (try a.order(b)) > 0
  }
}
