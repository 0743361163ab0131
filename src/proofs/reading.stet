part of reading

// These sizes only show that a reading ends.
spec fn size_of(block: Block) -> Int {
  claim result > 0 and every node in block.value { size_of_node(node) < result }

  1 + block.sum(node => size_of_node(node))
}

spec fn size_of_node(node: Node) -> Int {
  claim result > 0

  match node.action {
    :text(_) | :print(_) | :include(_) => 1
    :choose(choice) => 1 + size_of_choice(choice)
    :repeat(repeated) => 1 + size_of(repeated.body) + size_of(repeated.otherwise)
    :bind(_, body) => 1 + size_of(body)
  }
}

spec fn size_of_choice(choice: Frozen<Choice>) -> Int {
  claim size_of(choice.otherwise) < result
  claim every branch in choice.branches { size_of(branch.body) < result }

  1 + size_of(choice.otherwise) + choice.branches.sum(branch => size_of(branch.body))
}

pub spec fn size_of_expression(expression: Expression) -> Int {
  claim result > 0

  match expression {
    :constant(_) | :name(_) => 1
    :path(path) => 1 + size_of_expression(path.start)
    :operation(operation) => 1 + size_of_operands(operation)
    :junction(junction) =>
      1 + size_of_expression(junction.left) + size_of_expression(junction.right)
    :sum(sum) => 1 + size_of_sum(sum)
  }
}

spec fn size_of_sum(sum: Frozen<Sum>) -> Int {
  claim result > 3

  1
    + size_of_expression(sum.amount)
    + size_of_expression(sum.list)
    + size_of_expression(sum.condition)
}

spec fn size_of_operands(operation: Frozen<Operation>) -> Int {
  claim result > 0 and every operand in operation.operands { size_of_expression(operand) < result }

  1 + operation.operands.sum(operand => size_of_expression(operand))
}

// A run of steps only uses up the limit.
pub proof fn report_after_steps(count: Int, rest: [Event], steps_left: Int) {
  require count >= 0

  claim report(steps(count) + rest, steps_left) == report(rest, steps_left - count)

  if count > 0 { report_after_steps(count - 1, [:step] + rest, steps_left) }
}

// The right side of an `and` or an `or` plays no part unless the left side has been decided, and
// leaves the answer open. So until then nothing is asked for on its behalf. After that, it gives
// the answer.
pub proof fn right_side_waits_its_turn(
  junction: Frozen<Junction>,
  scope: Scope,
  site: Site,
  known: Answers,
) {
  spec whole = of_expression(:junction(junction), scope, site, known)
  spec left = of_expression(junction.left, scope, site, known)
  claim if left.value is some(value) and value.is_set() != junction.decided_by {
    identical(whole, of_expression(junction.right, scope, site, known).after(left.events))
  } else {
    identical(whole, left)
  }
}

pub proof fn done_is_within_limit(events: [Event], steps_left: Int) {
  claim if report(events, steps_left).end is :done { step_count(events) <= steps_left }

  if events.first() is some(first) {
    done_is_within_limit(events[1..], steps_left - Int(first is :step))
  }
}
