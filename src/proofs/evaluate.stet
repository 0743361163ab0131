// Once a path or a condition has a value or a fault, further answers don't change it. Nor do they
// change what it needs, unless that's among them.
part of evaluate

pub proof fn value_is_final(expression: Expression, scope: Scope, few: Answers, more: Answers) {
  require more.extends(few)

  claim if value_of(expression, scope, few) returns a {
    value_of(expression, scope, more) returns b and identical(a, b)
  }

  claim if value_of(expression, scope, few) fails :fault(a) {
    value_of(expression, scope, more) fails :fault(b) and identical(a, b)
  }

  claim if value_of(expression, scope, few) fails :needs(a) and not more.has(a) {
    value_of(expression, scope, more) fails :needs(b) and a == b
  }

  match expression {
    :constant(_) => {}
    :name(name) => look_up_is_final(name.value, scope, few, more)
    :path(path) => {
      value_is_final(path.start, scope, few, more)
      if value_of(path.start, scope, few) returns start {
        take_steps_is_final(start, path.steps, few, more)
      }
    }
    :junction(junction) => {
      value_is_final(junction.left, scope, few, more)
      value_is_final(junction.right, scope, few, more)
    }
    :operation(operation) => {
      value_is_final(operation.operands[0], scope, few, more)
      if operation.operands.get(1) is some(second) { value_is_final(second, scope, few, more) }
    }
  }
}

proof fn take_steps_is_final(from: Value, steps: [Step], few: Answers, more: Answers) {
  require more.extends(few)

  claim if take_steps(from, steps, few) returns a {
    take_steps(from, steps, more) returns b and identical(a, b)
  }

  claim if take_steps(from, steps, few) fails :fault(a) {
    take_steps(from, steps, more) fails :fault(b) and identical(a, b)
  }

  claim if take_steps(from, steps, few) fails :needs(a) and not more.has(a) {
    take_steps(from, steps, more) fails :needs(b) and a == b
  }

  if steps.first() is some(step) and take_step(from, step, few) returns next {
    take_steps_is_final(next, steps[1..], few, more)
  }
}

proof fn look_up_is_final(name: Str, scope: Scope, few: Answers, more: Answers) {
  require more.extends(few)

  claim if look_up(name, scope, few) returns a {
    look_up(name, scope, more) returns b and identical(a, b)
  }

  claim if look_up(name, scope, few) fails :fault(a) {
    look_up(name, scope, more) fails :fault(b) and identical(a, b)
  }

  claim if look_up(name, scope, few) fails :needs(a) and not more.has(a) {
    look_up(name, scope, more) fails :needs(b) and a == b
  }

  if scope is :inner(binding) {
    look_up_is_final(name, binding.outer, few, more)
    if binding.meaning is :alias(meant) { value_is_final(meant, binding.outer, few, more) }
  }
}

// The right side of an `and` or an `or` plays no part unless the left side has been decided, and
// leaves the answer open. So until then nothing is asked for on its behalf.
pub proof fn right_side_waits_its_turn(junction: Frozen<Junction>, scope: Scope, known: Answers) {
  claim if value_of(junction.left, scope, known) returns left
      and left.is_set() == junction.decided_by {
    value_of(:junction(junction), scope, known) returns whole and whole == :bool(left.is_set())
  }

  claim if value_of(junction.left, scope, known) fails a {
    value_of(:junction(junction), scope, known) fails b and a == b
  }
}

// When the left side does leave the answer open, the right side gives it.
pub proof fn right_side_decides(junction: Frozen<Junction>, scope: Scope, known: Answers) {
  claim if value_of(junction.left, scope, known) returns left
      and left.is_set() != junction.decided_by {
    whole: Expression = :junction(junction)
    (if value_of(junction.right, scope, known) returns a {
      value_of(whole, scope, known) returns b and b == :bool(a.is_set())
    })
      and (if value_of(junction.right, scope, known) fails c {
        value_of(whole, scope, known) fails d and c == d
      })
  }
}
