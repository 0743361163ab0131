// Each move and each split keeps a calculation's trace, whatever answers are still to come.
part of calculation

spec fn trace_of(task: Task?, uses: [Use], held: Held, site: Site, known: Answers) -> Trace {
  first = if task is some(given) { given.trace(held, site, known) } else { Trace { held } }
  trace_uses(uses, first.held, site, known).after(first.events)
}

spec fn Held.without(self, count: Int) -> Held {
  Held { values: if 0 <= count <= @values.size { @values[..@values.size - count] } else { [] } }
}

spec fn Held.then(self, worked: Worked) -> Trace {
  value = worked.value else return Trace { events: worked.events }
  Trace { events: worked.events, held: Held { values: @values + [value] } }
}

spec fn Task.trace(self, held: Held, site: Site, known: Answers) -> Trace {
  match self {
    :value(expression, scope) => held.then(reading.of_expression(expression, scope, site, known))
    :operands(operation, from, scope) => trace_operands(operation, from, scope, held, site, known)
    :items(sum, Stretch { items, from, to }, scope) =>
      held.without(1).then(reading.of_items(sum, items, from, to, held.top(), scope, site, known))
  }
}

spec fn trace_operands(
  operation: Frozen<Operation>,
  from: Int,
  scope: Scope,
  held: Held,
  site: Site,
  known: Answers,
) -> Trace {
  decreases max(operation.operands.size - from, 0)

  operand = operation.operands.get(from) else return Trace { held }
  first = held.then(reading.of_expression(operand, scope, site, known))
  trace_operands(operation, from + 1, scope, first.held, site, known).after(first.events)
}

spec fn trace_uses(uses: [Use], held: Held, site: Site, known: Answers) -> Trace {
  claim if held.values.is_empty() { identical(result, Trace {}) }

  use = uses.last() else return Trace { held }
  first = use.trace(held, site, known)
  trace_uses(uses[..uses.size - 1], first.held, site, known).after(first.events)
}

spec fn Use.trace(self, held: Held, site: Site, known: Answers) -> Trace {
  claim if held.values.is_empty() { identical(result, Trace {}) }

  below = held.without(1)
  match self {
    :apply(operator) => {
      count = operator.arity()
      if held.values.size < count { return Trace {} }
      operands = held.values[held.values.size - count..]
      held.without(count).then(reading.of_operator(operator, operands, site))
    }
    :follow(path) => below.then(reading.of_steps(path, held.top(), site, known))
    :decide(junction, scope) =>
      below.then(reading.of_right_side(junction, held.top(), scope, site, known))
    :add_up(sum, scope) => below.then(reading.of_sum(sum, held.top(), scope, site, known))
    :admit(sum, scope) =>
      below.without(1).then(reading.of_amount(sum, held.top(), below.top(), scope, site, known))
  }
}

pub proof fn finished_trace(pending: Calculation, below: Held, site: Site, known: Answers) {
  claim if pending.results() returns some(results) {
    identical(pending.trace(below, site, known), Trace { held: below.with_stack(results) })
  }
}

pub proof fn split_keeps_trace(whole: Calculation, below: Held, site: Site, known: Answers) {
  claim if whole.split() returns some((first, rest)) {
    head = first.trace(below, site, known)
    identical(
      whole.trace(below, site, known),
      rest.trace(head.held, site, known).after(head.events),
    )
  }

  if whole.task is some(task) {
    task_split_keeps_trace(task, below.with_stack(whole.values), site, known)
  }
}

proof fn task_split_keeps_trace(whole: Task, held: Held, site: Site, known: Answers) {
  claim if whole.split() returns some((first, rest)) {
    head = first.trace(held, site, known)
    identical(whole.trace(held, site, known), rest.trace(head.held, site, known).after(head.events))
  }
}

// A calculation that can't advance gives nothing unless it's handed a value.
pub proof fn blocked_trace(pending: Calculation, few: Answers, site: Site, more: Answers) {
  claim if pending.advance(few) returns none {
    identical(pending.trace(Held {}, site, more), Trace {})
  }
}

pub proof fn advance_keeps_trace(
  pending: Calculation,
  below: Held,
  site: Site,
  few: Answers,
  more: Answers,
) {
  require more.extends(few) and pending.split() is none

  claim if pending.advance(few) returns some(move) {
    identical(pending.trace(below, site, more), move.trace(below, site, more))
  }

  claim if pending.advance(few) fails stop and stop.stands(more) {
    identical(pending.trace(below, site, more), Trace { events: reading.stopped(stop, site) })
  }

  move_keeps_trace(pending, below, site, few, more)
  if pending.next_move(few) returns some(move) {
    hurrying_keeps_trace(move.next, below, site, few, more)
  }
}

pub spec fn Move.trace(self, below: Held, site: Site, known: Answers) -> Trace {
  @next.trace(below, site, known).after(if @is_step { [:step] } else { [] })
}

proof fn hurrying_keeps_trace(
  pending: Calculation,
  below: Held,
  site: Site,
  few: Answers,
  more: Answers,
) {
  require more.extends(few)
  decreases if pending.task is some(:operands(operation, from, _)) {
    max(operation.operands.size - from, 0)
  } else {
    0
  }

  claim if pending.hurried(few) returns next {
    identical(pending.trace(below, site, more), next.trace(below, site, more))
  }

  if pending.task is some(:value(expression, scope)) {
    evaluate.at_once_is_right(expression, scope, site, few, more)
  }

  if pending.task is some(:operands(operation, from, scope))
      and operation.operands.get(from) is some(operand) {
    evaluate.at_once_is_right(operand, scope, site, few, more)
    if evaluate.if_ready(operand, scope, few) returns some(found) {
      if pending.past_operand(operation, from, scope, found) returns next {
        prove identical(pending.trace(below, site, more), next.trace(below, site, more))
        hurrying_keeps_trace(next, below, site, few, more)
      }
    }
  }
}

proof fn move_keeps_trace(
  pending: Calculation,
  below: Held,
  site: Site,
  few: Answers,
  more: Answers,
) {
  require more.extends(few) and pending.split() is none

  claim if pending.next_move(few) returns some(move) {
    identical(pending.trace(below, site, more), move.trace(below, site, more))
  }

  claim if pending.next_move(few) fails stop and stop.stands(more) {
    identical(pending.trace(below, site, more), Trace { events: reading.stopped(stop, site) })
  }

  match pending.task {
    some(:value(expression, scope)) =>
      beginning_keeps_trace(pending, expression, scope, below, site, few, more)
    some(:operands(operation, from, scope)) => if operation.operands.get(from) is some(operand) {
      beginning_keeps_trace(pending, operand, scope, below, site, few, more)
      prove identical(
        pending.trace(below, site, more),
        pending.trace_with(:value(operand, scope), below, site, more),
      )
    }
    some(:items(sum, stretch, scope)) =>
      item_keeps_trace(pending, sum, stretch, scope, below, site, few, more)
    none => if pending.later.popped() returns some((later, use)) {
      use_keeps_trace(use, pending.values, later, below, site, few, more)
    }
  }
}

spec fn Calculation.trace_with(self, task: Task, below: Held, site: Site, known: Answers) -> Trace {
  trace_of(task, @later.items(), below.with_stack(@values), site, known)
}

proof fn beginning_keeps_trace(
  pending: Calculation,
  expression: Expression,
  scope: Scope,
  below: Held,
  site: Site,
  few: Answers,
  more: Answers,
) {
  require more.extends(few)
  decreases scope.alias_count()

  spec whole = pending.trace_with(:value(expression, scope), below, site, more)
  claim if pending.begin(expression, scope, few) returns next {
    identical(whole, next.trace(below, site, more))
  }

  claim if pending.begin(expression, scope, few) fails stop and stop.stands(more) {
    identical(whole, Trace { events: reading.stopped(stop, site) })
  }

  held = below.with_stack(pending.values)
  uses = pending.later.items()
  match expression {
    :constant(_) => {}
    :name(name) => if scope.find(name.value) returns some(binding)
        and binding.meaning is :alias(meant) {
      beginning_keeps_trace(pending, meant, binding.outer, below, site, few, more)
    }
    :path(path) => {
      planning_keeps_trace(
        :value(expression, scope),
        :value(path.start, scope),
        :follow(path),
        uses,
        held,
        site,
        more,
      )
    }
    :junction(junction) => {
      planning_keeps_trace(
        :value(expression, scope),
        :value(junction.left, scope),
        :decide(junction, scope),
        uses,
        held,
        site,
        more,
      )
    }
    :operation(operation) => {
      operands_are_held(operation, 0, scope, held, site, more)
      planning_keeps_trace(
        :value(expression, scope),
        :operands(operation, 0, scope),
        :apply(operation.operator),
        uses,
        held,
        site,
        more,
      )
    }
    :sum(sum) => {
      planning_keeps_trace(
        :value(expression, scope),
        :value(sum.list, scope),
        :add_up(sum, scope),
        uses,
        held,
        site,
        more,
      )
    }
  }
}

// A task may give way to another and a use, if together they read as it did.
proof fn planning_keeps_trace(
  whole: Task,
  task: Task,
  use: Use,
  uses: [Use],
  held: Held,
  site: Site,
  known: Answers,
) {
  require {
    first = task.trace(held, site, known)
    identical(
      whole.trace(held, site, known),
      use.trace(first.held, site, known).after(first.events),
    )
  }

  claim identical(
    trace_of(whole, uses, held, site, known),
    trace_of(task, uses + [use], held, site, known),
  )
}

// After a gap among the operands, too few values are held for the operator to be applied.
proof fn operands_are_held(
  operation: Frozen<Operation>,
  from: Int,
  scope: Scope,
  held: Held,
  site: Site,
  known: Answers,
) {
  require 0 <= from <= operation.operands.size
  decreases operation.operands.size - from

  spec trace = trace_operands(operation, from, scope, held, site, known)
  spec operands = reading.of_operands(operation, from, scope, site, known)
  claim trace.events == operands.events
  claim if operands.values is some(values) {
    identical(trace.held.values, held.values + values)
  } else {
    trace.held.values.size < operation.operands.size - from
  }

  if operation.operands.get(from) is some(operand) {
    first = held.then(reading.of_expression(operand, scope, site, known))
    operands_are_held(operation, from + 1, scope, first.held, site, known)
  }
}

proof fn item_keeps_trace(
  pending: Calculation,
  sum: Frozen<Sum>,
  stretch: Stretch,
  scope: Scope,
  below: Held,
  site: Site,
  few: Answers,
  more: Answers,
) {
  require more.extends(few) and stretch.to == stretch.from + 1

  claim if pending.begin_item(sum, stretch.items[stretch.from], scope, few) returns next {
    identical(
      pending.trace_with(:items(sum, stretch, scope), below, site, more),
      next.trace(below, site, more).after([:step]),
    )
  }

  if scope.bind(sum.item, :value(stretch.items[stretch.from])) returns inner {
    held = below.with_stack(pending.values)
    prove identical(
      pending.trace_with(:items(sum, stretch, scope), below, site, more),
      trace_of(
        :value(sum.condition, inner),
        pending.later.items() + [:admit(sum, inner)],
        held,
        site,
        more,
      ).after([:step]),
    )
    evaluate.at_once_is_right(sum.condition, inner, site, few, more)
    if evaluate.if_ready(sum.condition, inner, few) returns some(verdict) {
      admitting_keeps_trace(pending, sum, verdict, inner, below, site, more)
    }
  }
}

proof fn admitting_keeps_trace(
  pending: Calculation,
  sum: Frozen<Sum>,
  verdict: Value,
  scope: Scope,
  below: Held,
  site: Site,
  known: Answers,
) {
  claim if pending.admitting(sum, verdict, scope) returns next {
    held = below.with_stack(pending.values)
    first = held.without(1).then(reading.of_amount(sum, verdict, held.top(), scope, site, known))
    identical(
      next.trace(below, site, known),
      trace_uses(pending.later.items(), first.held, site, known).after(first.events),
    )
  }
}

proof fn use_keeps_trace(
  use: Use,
  values: Stack<Value>,
  later: Stack<Use>,
  below: Held,
  site: Site,
  few: Answers,
  more: Answers,
) {
  require more.extends(few)

  spec first = use.trace(below.with_stack(values), site, more)
  spec whole = trace_uses(later.items(), first.held, site, more).after(first.events)
  claim if use.run(values, later, few) returns some(move) {
    identical(whole, move.trace(below, site, more))
  } by {
    cases use
  }

  claim if use.run(values, later, few) fails stop and stop.stands(more) {
    identical(whole, Trace { events: reading.stopped(stop, site) })
  } by {
    cases use
  }

  if values.popped() returns some((rest, top)) {
    prove identical(below.with_stack(values).top(), top)
    prove identical(below.with_stack(values).without(1), below.with_stack(rest))
    if use is :follow(path) { evaluate.take_steps_is_final(top, path.steps, few, more) }
    if use is :admit(sum, scope) {
      admitting_keeps_trace(
        Calculation { task: none, later, values: rest },
        sum,
        top,
        scope,
        below,
        site,
        more,
      )
    }
  }
}
