// Finds records and follows paths, from the answers that have arrived so far.
part proofs/evaluate

import ./answers { Answers, Fragment, Key, Need, RecordName }
import ./operator { Operator }
import ./problem { Fault }
import ./reading { Site, Worked }
import ./scope { Scope }
import ./template { Expression, Step }
import ./value { Value }

// Why there's no value. After `needs`, the same call is made again once that answer has arrived.
pub type Stop = needs(Need) | fault(Fault)

// These answers don't lift it.
pub spec fn Stop.stands(self, known: Answers) -> Bool {
  not (self is :needs(need) and known.has(need))
}

// A short cut for a plain path or test, which is what most tags have. Returns none if it takes a
// calculation, because it has steps of its own, two parts that could each stop, or a slow part.
pub fn at_once(expression: Expression, scope: Scope, known: Answers) -> Value? fails Stop {
  claim if fails :needs(need) { not known.has(need) }

  match expression {
    :constant(constant) => constant
    :name(name) => {
      binding = scope.find(name.value) else return named_record(name.value, known)
      match binding.meaning {
        :value(value) => value
        // allow(may-not-terminate): the outer scope has fewer aliases
        :alias(meant) => at_once(meant, binding.outer, known)
      }
    }
    :path(path) => take_steps(try at_once(path.start, scope, known), path.steps, known)
    :junction(junction) => {
      left = try at_once(junction.left, scope, known)
      if left.is_set() == junction.decided_by {
        left
      } else {
        at_once(junction.right, scope, known)
      }
    }
    :sum(_) => none
    :operation(operation) => match operation.operator {
      :invert => :bool(not (try at_once(operation.operands[0], scope, known)).is_set())
      :compare(comparison) => {
        right = try if_ready(operation.operands[1], scope, known)
        left = try at_once(operation.operands[0], scope, known)
        if left.is_long_numeral() or right.is_long_numeral() { return none }
        :bool(operator.compare(left, comparison, right) catch fault { fail Stop.fault(fault) })
      }
      else => none
    }
  }
}

// Like `at_once`, but leaves anything that stops to a calculation too.
pub fn if_ready(expression: Expression, scope: Scope, known: Answers) -> Value? {
  at_once(expression, scope, known) catch _ { none }
}

pub fn apply(applied: Operator, operands: [Value]) -> Value fails Stop {
  applied.apply(operands) catch fault { fail Stop.fault(fault) }
}

pub fn take_steps(from: Value, steps: [Step], known: Answers) -> Value fails Stop {
  claim if fails :needs(need) { not known.has(need) }

  if steps.is_empty() { return from }

  // allow(may-not-terminate): each call takes one step, and a path has at most 16
  take_steps(take_step(from, steps[0], known), steps[1..], known)
}

// Null leads to null, so that a template can test for something that's absent at any depth.
fn take_step(from: Value, step: Step, known: Answers) -> Value fails Stop {
  if from is :null { return :null }
  match step {
    :field(field) => {
      :object(fields) = from else fail Stop.fault(:no_fields(field, from.kind()))
      fields.get(field) else :null
    }
    :lookup(name) => record(RecordName { name, key: key_of(from) }, known)
  }
}

fn key_of(value: Value) -> Key fails Stop {
  match value {
    :text(text, _) if text.size > answers.max_name_size => fail Stop.fault(:long_name)
    :text(text, _) => :text(text.value)
    :number(number) => :number(number.value)
    else => fail Stop.fault(:bad_key(value.kind()))
  }
}

// A name that isn't a variable is a record.
pub fn named_record(name: Str, known: Answers) -> Value fails Stop {
  record(RecordName { name }, known)
}

fn record(name: RecordName, known: Answers) -> Value fails Stop {
  match known.records.get(name) {
    none => fail Stop.needs(:record(name))
    some(:given(value)) => value
    some(:unusable(fault)) => fail Stop.fault(fault)
  }
}

pub fn fragment_name(found: Value) -> Frozen<Text> fails Stop {
  :text(name, _) = found else fail Stop.fault(:bad_fragment_name(found.kind()))
  if name.size > answers.max_name_size { fail Stop.fault(:long_name) }
  name
}

pub fn fragment(name: Str, known: Answers) -> Fragment fails Stop {
  match known.fragments.get(name) {
    none => fail Stop.needs(:fragment(name))
    some(:given(given)) => given
    some(:unusable(fault)) => fail Stop.fault(fault)
  }
}
