// Once a path or a condition has a value or a fault, further answers don't change it.
part of evaluate

pub proof fn follow_is_final(path: Path, scope: Scope, few: Answers, more: Answers) {
  require more.extends(few)

  claim if follow(path, scope, few) returns a {
    follow(path, scope, more) returns b and identical(a, b)
  }

  claim if follow(path, scope, few) fails :fault(a) {
    follow(path, scope, more) fails :fault(b) and identical(a, b)
  }

  match path.start {
    :constant(start) => take_steps_is_final(start, path.steps, few, more)
    :name(name) => {
      look_up_is_final(name, scope, few, more)
      if look_up(name, scope, few) returns start {
        take_steps_is_final(start, path.steps, few, more)
      }
    }
  }
}

proof fn take_steps_is_final(from: Value, steps: [Step], few: Answers, more: Answers) {
  require more.extends(few)

  claim if take_steps(from, steps, few) returns a {
    take_steps(from, steps, more) returns b and identical(a, b)
  }

  claim if take_steps(from, steps, few) fails :fault(a) {
    take_steps(from, steps, more) fails :fault(b) and identical(a, b)
  }

  if steps.first() is some(step) and take_step(from, step, few) returns next {
    take_steps_is_final(next, steps[1..], few, more)
  }
}

proof fn look_up_is_final(name: Str, scope: Scope, few: Answers, more: Answers) {
  require more.extends(few)

  claim if look_up(name, scope, few) returns a {
    look_up(name, scope, more) returns b and identical(a, b)
  }

  claim if look_up(name, scope, few) fails :fault(a) {
    look_up(name, scope, more) fails :fault(b) and identical(a, b)
  }

  if scope is :inner(binding) {
    look_up_is_final(name, binding.outer, few, more)
    if binding.meaning is :alias(path) { follow_is_final(path.value, binding.outer, few, more) }
  }
}

pub proof fn holds_is_final(condition: Condition, scope: Scope, few: Answers, more: Answers) {
  require more.extends(few)

  claim if holds(condition, scope, few) returns a {
    holds(condition, scope, more) returns b and a == b
  }

  claim if holds(condition, scope, few) fails :fault(a) {
    holds(condition, scope, more) fails :fault(b) and identical(a, b)
  }

  match condition {
    :is_set(path) => follow_is_final(path, scope, few, more)
    :compare(left, _, right) => {
      follow_is_final(left, scope, few, more)
      follow_is_final(right, scope, few, more)
    }
    :negation(inner) => holds_is_final(inner, scope, few, more)
    :both(left, right) | :either(left, right) => {
      holds_is_final(left, scope, few, more)
      holds_is_final(right, scope, few, more)
    }
  }
}
