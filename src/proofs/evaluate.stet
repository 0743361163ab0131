// Once a path has a value or a fault, further answers don't change it. Nor do they change what it
// needs, unless that's among them.
part of evaluate

pub proof fn take_steps_is_final(from: Value, steps: [Step], few: Answers, more: Answers) {
  require more.extends(few)

  claim if take_steps(from, steps, few) returns a {
    take_steps(from, steps, more) returns b and identical(a, b)
  }

  claim if take_steps(from, steps, few) fails :fault(a) {
    take_steps(from, steps, more) fails :fault(b) and identical(a, b)
  }

  claim if take_steps(from, steps, few) fails :needs(a) and not more.has(a) {
    take_steps(from, steps, more) fails :needs(b) and a == b
  }

  if steps.first() is some(step) and take_step(from, step, few) returns next {
    take_steps_is_final(next, steps[1..], few, more)
  }
}
