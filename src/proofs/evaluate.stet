// Once a path has a value or a fault, further answers don't change it. Nor do they change what it
// needs, unless that's among them.
part of evaluate

pub proof fn take_steps_is_final(from: Value, steps: [Step], few: Answers, more: Answers) {
  require more.extends(few)

  claim if take_steps(from, steps, few) returns a {
    take_steps(from, steps, more) returns b and identical(a, b)
  }

  claim if take_steps(from, steps, few) fails :fault(a) {
    take_steps(from, steps, more) fails :fault(b) and identical(a, b)
  }

  claim if take_steps(from, steps, few) fails :needs(a) and not more.has(a) {
    take_steps(from, steps, more) fails :needs(b) and a == b
  }

  if steps.first() is some(step) and take_step(from, step, few) returns next {
    take_steps_is_final(next, steps[1..], few, more)
  }
}

// The short cut agrees with the reading, and goes on doing so as further answers come.
pub proof fn at_once_is_right(
  expression: Expression,
  scope: Scope,
  site: Site,
  few: Answers,
  more: Answers,
) {
  require more.extends(few)
  decreases (scope.alias_count(), reading.size_of_expression(expression))

  claim if at_once(expression, scope, few) returns some(value) {
    identical(reading.of_expression(expression, scope, site, more), Worked { value })
  }

  claim if at_once(expression, scope, few) fails stop and stop.stands(more) {
    identical(reading.of_expression(expression, scope, site, more), Worked {
      events: reading.stopped(stop, site),
    })
  }

  match expression {
    :constant(_) | :sum(_) => {}
    :name(name) => if scope.find(name.value) returns some(binding)
        and binding.meaning is :alias(meant) {
      at_once_is_right(meant, binding.outer, site, few, more)
    }
    :path(path) => {
      at_once_is_right(path.start, scope, site, few, more)
      if at_once(path.start, scope, few) returns some(start) {
        take_steps_is_final(start, path.steps, few, more)
      }
    }
    :junction(junction) => {
      at_once_is_right(junction.left, scope, site, few, more)
      at_once_is_right(junction.right, scope, site, few, more)
    }
    :operation(operation) => {
      at_once_is_right(operation.operands[0], scope, site, few, more)
      if operation.operands.get(1) is some(second) {
        at_once_is_right(second, scope, site, few, more)
      }
    }
  }
}
