// Works out what a path leads to and whether a condition holds, from the answers that have arrived
// so far.
part proofs/evaluate

import ./answers { Answers, Fragment, Key, Need, RecordName }
import ./problem { Fault }
import ./scope { Scope }
import ./template { Comparison, Condition, Path, Step }
import ./value { Value }

// Why there's no value. After `needs`, the same call is made again once that answer has arrived.
pub type Stop = needs(Need) | fault(Fault)

// The right side of an `and` or an `or` is only looked at, and so only asked for, if the left side
// doesn't decide it.
pub fn holds(condition: Condition, scope: Scope, known: Answers) -> Bool fails Stop {
  claim if fails :needs(need) { not known.has(need) }

  match condition {
    :is_set(path) => follow(path, scope, known).is_set()
    :compare(left, comparison, right) => {
      a = follow(left, scope, known)
      b = follow(right, scope, known)
      compare(a, comparison, b) else fail Stop.fault(:incomparable(a.kind(), b.kind()))
    }
    :negation(inner) => not holds(inner, scope, known)
    :both(left, right) => holds(left, scope, known) and holds(right, scope, known)
    :either(left, right) => holds(left, scope, known) or holds(right, scope, known)
  }
}

fn compare(a: Value, comparison: Comparison, b: Value) -> Bool? {
  match comparison {
    :equal => a.equals(b)
    :unequal => not (try a.equals(b))
    :at_most => (try a.order(b)) <= 0
    :at_least => (try a.order(b)) >= 0
    :less => (try a.order(b)) < 0
    :greater => (try a.order(b)) > 0
  }
}

pub fn follow(path: Path, scope: Scope, known: Answers) -> Value fails Stop {
  claim if fails :needs(need) { not known.has(need) }

  start = match path.start {
    :constant(constant) => constant
    :name(name) => look_up(name, scope, known)
  }

  take_steps(start, path.steps, known)
}

fn take_steps(from: Value, steps: [Step], known: Answers) -> Value fails Stop {
  claim if fails :needs(need) { not known.has(need) }

  if steps.is_empty() { return from }

  // allow(may-not-terminate): each call takes one step, and a path has at most 16
  take_steps(take_step(from, steps[0], known), steps[1..], known)
}

// A name that isn't a variable is a record.
fn look_up(name: Str, scope: Scope, known: Answers) -> Value fails Stop {
  claim if fails :needs(need) { not known.has(need) }

  :inner(binding) = scope else return record(RecordName { name }, known)
  if binding.name.value != name { return look_up(name, binding.outer, known) }
  match binding.meaning {
    :value(value) => value
    :alias(path) => follow(path.value, binding.outer, known)
  }
}

// Null leads to null, so that a template can test for something that's absent at any depth.
fn take_step(from: Value, step: Step, known: Answers) -> Value fails Stop {
  if from is :null { return :null }
  match step {
    :field(field) => {
      :object(fields) = from else fail Stop.fault(:no_fields(field, from.kind()))
      fields.get(field) else :null
    }
    :lookup(name) => record(RecordName { name, key: key_of(from) }, known)
  }
}

fn key_of(value: Value) -> Key fails Stop {
  match value {
    :text(text) if text.size > answers.max_name_size => fail Stop.fault(:long_name)
    :text(text) => :text(text.value)
    :number(number) => :number(number.value)
    else => fail Stop.fault(:bad_key(value.kind()))
  }
}

fn record(name: RecordName, known: Answers) -> Value fails Stop {
  match known.records.get(name) {
    none => fail Stop.needs(:record(name))
    some(:given(value)) => value
    some(:unusable(fault)) => fail Stop.fault(fault)
  }
}

pub fn fragment_name(path: Path, scope: Scope, known: Answers) -> Frozen<Text> fails Stop {
  found = follow(path, scope, known)
  :text(name) = found else fail Stop.fault(:bad_fragment_name(found.kind()))
  if name.size > answers.max_name_size { fail Stop.fault(:long_name) }
  name
}

pub fn fragment(name: Str, known: Answers) -> Fragment fails Stop {
  match known.fragments.get(name) {
    none => fail Stop.needs(:fragment(name))
    some(:given(given)) => given
    some(:unusable(fault)) => fail Stop.fault(fault)
  }
}
