// Once a path or a condition has a value or a fault, further answers don't change it. Nor do they
// change what it needs, unless that's among them.
part of evaluate

pub proof fn follow_is_final(path: Path, scope: Scope, few: Answers, more: Answers) {
  require more.extends(few)

  claim if follow(path, scope, few) returns a {
    follow(path, scope, more) returns b and identical(a, b)
  }

  claim if follow(path, scope, few) fails :fault(a) {
    follow(path, scope, more) fails :fault(b) and identical(a, b)
  }

  claim if follow(path, scope, few) fails :needs(a) and not more.has(a) {
    follow(path, scope, more) fails :needs(b) and a == b
  }

  match path.start {
    :constant(start) => take_steps_is_final(start, path.steps, few, more)
    :name(name) => {
      look_up_is_final(name, scope, few, more)
      if look_up(name, scope, few) returns start {
        take_steps_is_final(start, path.steps, few, more)
      }
    }
  }
}

proof fn take_steps_is_final(from: Value, steps: [Step], few: Answers, more: Answers) {
  require more.extends(few)

  claim if take_steps(from, steps, few) returns a {
    take_steps(from, steps, more) returns b and identical(a, b)
  }

  claim if take_steps(from, steps, few) fails :fault(a) {
    take_steps(from, steps, more) fails :fault(b) and identical(a, b)
  }

  claim if take_steps(from, steps, few) fails :needs(a) and not more.has(a) {
    take_steps(from, steps, more) fails :needs(b) and a == b
  }

  if steps.first() is some(step) and take_step(from, step, few) returns next {
    take_steps_is_final(next, steps[1..], few, more)
  }
}

proof fn look_up_is_final(name: Str, scope: Scope, few: Answers, more: Answers) {
  require more.extends(few)

  claim if look_up(name, scope, few) returns a {
    look_up(name, scope, more) returns b and identical(a, b)
  }

  claim if look_up(name, scope, few) fails :fault(a) {
    look_up(name, scope, more) fails :fault(b) and identical(a, b)
  }

  claim if look_up(name, scope, few) fails :needs(a) and not more.has(a) {
    look_up(name, scope, more) fails :needs(b) and a == b
  }

  if scope is :inner(binding) {
    look_up_is_final(name, binding.outer, few, more)
    if binding.meaning is :alias(path) { follow_is_final(path.value, binding.outer, few, more) }
  }
}

pub proof fn holds_is_final(condition: Condition, scope: Scope, few: Answers, more: Answers) {
  require more.extends(few)

  claim if holds(condition, scope, few) returns a {
    holds(condition, scope, more) returns b and a == b
  }

  claim if holds(condition, scope, few) fails :fault(a) {
    holds(condition, scope, more) fails :fault(b) and identical(a, b)
  }

  claim if holds(condition, scope, few) fails :needs(a) and not more.has(a) {
    holds(condition, scope, more) fails :needs(b) and a == b
  }

  match condition {
    :is_set(path) => follow_is_final(path, scope, few, more)
    :compare(left, _, right) => {
      follow_is_final(left, scope, few, more)
      follow_is_final(right, scope, few, more)
    }
    :negation(inner) => holds_is_final(inner, scope, few, more)
    :both(left, right) | :either(left, right) => {
      holds_is_final(left, scope, few, more)
      holds_is_final(right, scope, few, more)
    }
  }
}

// The right side of an `and` or an `or` plays no part unless the left side has been decided, and
// leaves the answer open. So until then nothing is asked for on its behalf.
pub proof fn right_side_waits_its_turn(
  left: Condition,
  right: Condition,
  scope: Scope,
  known: Answers,
) {
  claim if holds(left, scope, known) returns false {
    holds(:both(left, right), scope, known) returns false
  }

  claim if holds(left, scope, known) returns true {
    holds(:either(left, right), scope, known) returns true
  }

  claim if holds(left, scope, known) fails stop {
    (holds(:both(left, right), scope, known) fails a and a == stop)
      and (holds(:either(left, right), scope, known) fails b and b == stop)
  }
}

// When the left side does leave the answer open, the right side gives it.
pub proof fn right_side_decides(left: Condition, right: Condition, scope: Scope, known: Answers) {
  claim if holds(left, scope, known) returns is_true {
    whole: Condition = if is_true { :both(left, right) } else { :either(left, right) }
    (if holds(right, scope, known) returns a { holds(whole, scope, known) returns b and a == b })
      and (if holds(right, scope, known) fails c { holds(whole, scope, known) fails d and c == d })
  }
}
