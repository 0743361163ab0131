// What an expression should come to. Its parts are read from left to right, even after one that has
// no value, and then the operation itself if they all have one.
part of reading

// What a reader meets in an expression. It has no value if a part fails or lacks an answer.
pub spec data Worked { events: List<Event> = [], value: Value? = none }

pub spec fn Worked.after(self, events: [Event]) -> Worked {
  Worked { ..self, events: events + @events }
}

pub spec fn of_expression(
  expression: Expression,
  scope: Scope,
  site: Site,
  known: Answers,
) -> Worked {
  decreases (scope.alias_count(), size_of_expression(expression), 0)

  match expression {
    :constant(constant) => Worked { value: constant }
    :name(name) => {
      binding = scope.find(name.value) else return of_record(name, site, known)
      match binding.meaning {
        :value(value) => Worked { value }
        :alias(meant) => of_expression(meant, binding.outer, site, known)
      }
    }
    :path(path) => {
      start = of_expression(path.start, scope, site, known)
      of_steps(path, start.value, site, known).after(start.events)
    }
    :operation(operation) => {
      operands = of_operands(operation, 0, scope, site, known)
      of_operator(operation.operator, operands.values, site).after(operands.events)
    }
    :junction(junction) => {
      left = of_expression(junction.left, scope, site, known)
      of_right_side(junction, left.value, scope, site, known).after(left.events)
    }
    :sum(sum) => {
      list = of_expression(sum.list, scope, site, known)
      of_sum(sum, list.value, scope, site, known).after(list.events)
    }
  }
}

spec fn of_record(name: Frozen<Text>, site: Site, known: Answers) -> Worked {
  value = evaluate.named_record(name.value, known) catch stop {
    return Worked { events: stopped(stop, site) }
  }

  Worked { value }
}

pub spec fn of_steps(path: Frozen<Path>, start: Value?, site: Site, known: Answers) -> Worked {
  from = start else return Worked {}
  value = evaluate.take_steps(from, path.steps, known) catch stop {
    return Worked { events: stopped(stop, site) }
  }

  Worked { value }
}

pub spec data Operands { events: List<Event> = [], values: List<Value>? = none }

pub spec fn of_operands(
  operation: Frozen<Operation>,
  from: Int,
  scope: Scope,
  site: Site,
  known: Answers,
) -> Operands {
  decreases (
    scope.alias_count(),
    size_of_operands(operation),
    max(operation.operands.size - from, 0),
  )
  claim if result.values is some(values) and 0 <= from <= operation.operands.size {
    values.size == operation.operands.size - from
  }

  operand = operation.operands.get(from) else return Operands { values: [] }
  first = of_expression(operand, scope, site, known)
  rest = of_operands(operation, from + 1, scope, site, known)
  events = first.events + rest.events
  if first.value is some(value) and rest.values is some(others) {
    Operands { events, values: [value] + others }
  } else {
    Operands { events }
  }
}

pub spec fn of_operator(applied: Operator, operands: List<Value>?, site: Site) -> Worked {
  values = operands else return Worked {}
  if values.size != applied.arity() { return Worked {} }
  value = evaluate.apply(applied, values) catch stop {
    return Worked { events: stopped(stop, site) }
  }

  Worked { events: if applied.is_test() { [] } else { [:step] }, value }
}

// The right side of an `and` or an `or` is only read if the left has a value that doesn't decide.
pub spec fn of_right_side(
  junction: Frozen<Junction>,
  left: Value?,
  scope: Scope,
  site: Site,
  known: Answers,
) -> Worked {
  decreases (scope.alias_count(), size_of_expression(junction.right), 1)

  value = left else return Worked {}
  if value.is_set() == junction.decided_by { return Worked { value } }
  of_expression(junction.right, scope, site, known)
}

pub spec fn of_sum(
  sum: Frozen<Sum>,
  list: Value?,
  scope: Scope,
  site: Site,
  known: Answers,
) -> Worked {
  decreases (scope.alias_count(), size_of_sum(sum), 0)

  found = list else return Worked {}
  :list(items) = found
    else return Worked { events: stopped(:fault(:not_a_list(found.kind())), site) }
  of_items(sum, items, 0, items.size, value.zero(), scope, site, known).after([:step])
}

// Each item is read once, in order, even if an earlier one has left the sum with no total.
pub spec fn of_items(
  sum: Frozen<Sum>,
  items: Frozen<List<Value>>,
  from: Int,
  to: Int,
  total: Value?,
  scope: Scope,
  site: Site,
  known: Answers,
) -> Worked {
  decreases (scope.alias_count(), size_of_sum(sum) - 1, max(items.size - from, 0))
  claim if total is none { result.value is none }

  if not 0 <= from < to <= items.size { return Worked { value: total } }
  inner = scope.bind(sum.item, :value(items[from]))
  verdict = of_expression(sum.condition, inner, site, known)
  added = of_amount(sum, verdict.value, total, inner, site, known)
  rest = of_items(sum, items, from + 1, to, added.value, scope, site, known)
  rest.after([:step] + verdict.events + added.events)
}

// An item's amount is only read, and added to the total, once its test has passed.
pub spec fn of_amount(
  sum: Frozen<Sum>,
  verdict: Value?,
  total: Value?,
  scope: Scope,
  site: Site,
  known: Answers,
) -> Worked {
  decreases (scope.alias_count(), size_of_expression(sum.amount), 1)

  passed = verdict else return Worked {}
  if not passed.is_set() { return Worked { value: total } }
  amount = of_expression(sum.amount, scope, site, known)
  if total is some(before) and amount.value is some(more) {
    of_operator(:add, [before, more], site).after(amount.events)
  } else {
    Worked { events: amount.events }
  }
}
