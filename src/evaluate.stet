// Works out what an expression comes to, from the answers that have arrived so far.
part proofs/evaluate

import ./answers { Answers, Fragment, Key, Need, RecordName }
import ./operator { Operator }
import ./problem { Fault }
import ./scope { Scope }
import ./template { Expression, Junction, Step }
import ./value { Value }

// Why there's no value. After `needs`, the same call is made again once that answer has arrived.
pub type Stop = needs(Need) | fault(Fault)

// The right side of an `and` or an `or` is only looked at, and so only asked for, if the left side
// doesn't decide it.
pub fn value_of(expression: Expression, scope: Scope, known: Answers) -> Value fails Stop {
  claim if fails :needs(need) { not known.has(need) }

  match expression {
    :constant(constant) => constant
    :name(name) => look_up(name.value, scope, known)
    :path(path) => take_steps(value_of(path.start, scope, known), path.steps, known)
    :junction(junction) => {
      left = value_of(junction.left, scope, known).is_set()
      :bool(
        if left == junction.decided_by {
          left
        } else {
          value_of(junction.right, scope, known).is_set()
        }
      )
    }
    :operation(operation) => {
      first = value_of(operation.operands[0], scope, known)
      match operation.operator {
        :invert => :bool(not first.is_set())
        :compare(comparison) => {
          second = value_of(operation.operands[1], scope, known)
          :bool(operator.compare(first, comparison, second) catch fault { fail Stop.fault(fault) })
        }
      }
    }
  }
}

pub fn apply(applied: Operator, operands: [Value]) -> Value fails Stop {
  applied.apply(operands) catch fault { fail Stop.fault(fault) }
}

pub fn take_steps(from: Value, steps: [Step], known: Answers) -> Value fails Stop {
  claim if fails :needs(need) { not known.has(need) }

  if steps.is_empty() { return from }

  // allow(may-not-terminate): each call takes one step, and a path has at most 16
  take_steps(take_step(from, steps[0], known), steps[1..], known)
}

// A name that isn't a variable is a record.
fn look_up(name: Str, scope: Scope, known: Answers) -> Value fails Stop {
  claim if fails :needs(need) { not known.has(need) }

  :inner(binding) = scope else return named_record(name, known)
  if binding.name.value != name { return look_up(name, binding.outer, known) }
  match binding.meaning {
    :value(value) => value
    :alias(meant) => value_of(meant, binding.outer, known)
  }
}

// Null leads to null, so that a template can test for something that's absent at any depth.
fn take_step(from: Value, step: Step, known: Answers) -> Value fails Stop {
  if from is :null { return :null }
  match step {
    :field(field) => {
      :object(fields) = from else fail Stop.fault(:no_fields(field, from.kind()))
      fields.get(field) else :null
    }
    :lookup(name) => record(RecordName { name, key: key_of(from) }, known)
  }
}

fn key_of(value: Value) -> Key fails Stop {
  match value {
    :text(text) if text.size > answers.max_name_size => fail Stop.fault(:long_name)
    :text(text) => :text(text.value)
    :number(number) => :number(number.value)
    else => fail Stop.fault(:bad_key(value.kind()))
  }
}

pub fn named_record(name: Str, known: Answers) -> Value fails Stop {
  record(RecordName { name }, known)
}

fn record(name: RecordName, known: Answers) -> Value fails Stop {
  match known.records.get(name) {
    none => fail Stop.needs(:record(name))
    some(:given(value)) => value
    some(:unusable(fault)) => fail Stop.fault(fault)
  }
}

pub fn fragment_name(path: Expression, scope: Scope, known: Answers) -> Frozen<Text> fails Stop {
  found = value_of(path, scope, known)
  :text(name) = found else fail Stop.fault(:bad_fragment_name(found.kind()))
  if name.size > answers.max_name_size { fail Stop.fault(:long_name) }
  name
}

pub fn fragment(name: Str, known: Answers) -> Fragment fails Stop {
  match known.fragments.get(name) {
    none => fail Stop.needs(:fragment(name))
    some(:given(given)) => given
    some(:unusable(fault)) => fail Stop.fault(fault)
  }
}
