// What each operator makes of its operands' values.
import ./problem { Fault }
import ./value { Value }

// `invert` is a test's `not`.
pub type Operator = compare(Comparison) | invert

// A longer symbol comes before one that it starts with, since the parser tries them in order.
pub table Comparison | symbol: Str {
  equal              | "=="
  unequal            | "!="
  at_most            | "<="
  at_least           | ">="
  less               | "<"
  greater            | ">"
}

pub fn Operator.arity(self) -> Size {
  match self {
    :invert => 1
    :compare(_) => 2
  }
}

// Whether it counts toward the limit on steps. A whole test is part of its branch's one step.
pub fn Operator.is_step(self) -> Bool {
  match self {
    :compare(_) | :invert => false
  }
}

pub fn Operator.apply(self, operands: [Value]) -> Value fails Fault {
  match self {
    :compare(comparison) => :bool(compare(operands[0], comparison, operands[1]))
    :invert => :bool(not operands[0].is_set())
  }
}

pub fn compare(a: Value, comparison: Comparison, b: Value) -> Bool fails Fault {
  verdict(a, comparison, b) else fail Fault.incomparable(a.kind(), b.kind())
}

fn verdict(a: Value, comparison: Comparison, b: Value) -> Bool? {
  match comparison {
    :equal => a.equals(b)
    :unequal => not (try a.equals(b))
    :at_most => (try a.order(b)) <= 0
    :at_least => (try a.order(b)) >= 0
    :less => (try a.order(b)) < 0
    :greater => (try a.order(b)) > 0
  }
}
