// An expression that's being worked out one short move at a time, so that it holds nothing else up.
//
// A calculation can be split in two, and each half can go on while the other waits for an answer.
// When the earlier half is finished it hands its values to the later one, whose operations use
// them.
part proofs/calculation

import ./answers { Answers }
import ./evaluate { Stop }
import ./operator { Operator }
import ./reading { Event, Site, Worked }
import ./scope { Scope }
import ./stack { Stack }
import ./template { Expression, Junction, Operation, Path, Sum }
import ./value { Value }
import ./weights

// `task` is done first, and then each of `later` from the top down.
pub type Calculation { task: Task?, later: Stack<Use> = :empty, values: Stack<Value> = :empty }

// Work that can begin without any value. Operands are worked out starting at `from`. Each item's
// amount is then added to the total so far, which is on top of the stack.
type Task =
  | value(Expression, Scope)
  | operands(Frozen<Operation>, from: Size, Scope)
  | items(Frozen<Sum>, Stretch, Scope)

type Stretch { items: Frozen<List<Value>>, from: Size, to: Size } where from < to <= items.size

// Work that takes its values from the top of the stack. `add_up` takes a sum's list, and `admit`
// takes the verdict on one item.
type Use =
  | apply(Operator)
  | follow(Frozen<Path>)
  | decide(Frozen<Junction>, Scope)
  | add_up(Frozen<Sum>, Scope)
  | admit(Frozen<Sum>, Scope)

// Only some moves count toward the limit on steps.
pub data Move { next: Calculation, is_step: Bool = false }

// The values that one part of a tag leaves for the next, with the latest last.
pub spec data Held { values: List<Value> = [] }

pub spec fn Held.top(self) -> Value? { @values.last() }

pub spec fn Held.with_stack(self, stack: Stack<Value>) -> Held {
  Held { values: @values + stack.items() }
}

// What a reader meets in a part of a document, and what it then holds. A part that fails or lacks
// an answer leaves no values at all, so whatever would have used its value finds too few.
pub spec data Trace { events: List<Event> = [], held: Held = Held {} }

pub spec fn Trace.after(self, events: [Event]) -> Trace {
  Trace { events: events + @events, held: @held }
}

// `below` is what the calculations before this one will hand on.
pub spec fn Calculation.trace(self, below: Held, site: Site, known: Answers) -> Trace {
  trace_of(@task, @later.items(), below.with_stack(@values), site, known)
}

pub fn Calculation.new(expression: Expression, scope: Scope) -> Calculation {
  Calculation { task: :value(expression, scope) }
}

// Estimates its memory in bytes, if it shares no value with an answer or a template.
pub fn Calculation.weight(self) -> Int {
  weights.calculation
    + weights.pending_operation * @later.size()
    + weights.held_value * @values.size()
}

// Returns none until it's finished.
pub fn Calculation.results(self) -> Stack<Value>? {
  if @task is none and @later is :empty { @values } else { none }
}

// Takes the results of the calculation just before this one.
pub fn Calculation.given(self, results: Stack<Value>) -> Calculation {
  Calculation { task: @task, later: @later, values: @values.on_top_of(results) }
}

// Returns the first part and the rest, if there are several parts that could begin.
pub fn Calculation.split(self) -> (Calculation, Calculation)? {
  (first, rest) = try (try @task).split()
  (Calculation { task: first, values: @values }, Calculation { task: rest, later: @later })
}

fn Task.split(self) -> (Task, Task)? {
  match self {
    :operands(operation, from, scope) if operation.operands.size - from > 1 =>
      (:value(operation.operands[from], scope), :operands(operation, from + 1, scope))
    :items(sum, Stretch { items, from, to }, scope) if to - from > 1 => (
      :items(sum, Stretch { items, from, to: from + 1 }, scope),
      :items(sum, Stretch { items, from: from + 1, to }, scope),
    )
    else => none
  }
}

// Call `split` first. Returns none if it lacks a value that has yet to be handed to it.
pub fn Calculation.advance(self, known: Answers) -> Move? fails Stop {
  claim if fails :needs(need) { not known.has(need) }

  Move { next, is_step } = try @next_move(known)
  Move { next: next.hurried(known), is_step }
}

fn Calculation.next_move(self, known: Answers) -> Move? fails Stop {
  match @task {
    some(:value(expression, scope)) => Move { next: @begin(expression, scope, known) }
    some(:operands(operation, from, scope)) => Move {
      next: @begin(operation.operands[from], scope, known),
    }
    some(:items(sum, Stretch { items, from, .. }, scope)) => Move {
      next: @begin_item(sum, items[from], scope, known),
      is_step: true,
    }
    none => {
      (later, use) = @later.popped() else panic("a finished calculation doesn't advance")
      use.run(@values, later, known)
    }
  }
}

// Takes the values that are next for as long as they're ready, which saves most moves and splits.
fn Calculation.hurried(take self, known: Answers) -> Calculation {
  match @task {
    some(:value(expression, scope)) => {
      found = evaluate.if_ready(expression, scope, known) else return self
      @holding(found)
    }
    some(:operands(operation, from, scope)) => {
      found = evaluate.if_ready(operation.operands[from], scope, known) else return self

      // allow(may-not-terminate): each call takes one operand
      @past_operand(operation, from, scope, found).hurried(known)
    }
    some(:items(_, _, _)) | none => self
  }
}

fn Calculation.past_operand(
  self,
  operation: Frozen<Operation>,
  at: Size,
  scope: Scope,
  take value: Value,
) -> Calculation {
  if at + 1 == operation.operands.size { return @holding(value) }
  Calculation {
    task: :operands(operation, at + 1, scope),
    later: @later,
    values: @values.pushed(value),
  }
}

fn Calculation.begin(self, expression: Expression, scope: Scope, known: Answers) -> Calculation
    fails Stop {
  claim if fails :needs(need) { not known.has(need) }

  match expression {
    :constant(constant) => @holding(constant)
    :name(name) => {
      binding =
        scope.find(name.value) else return @holding(evaluate.named_record(name.value, known))
      match binding.meaning {
        :value(value) => @holding(value)
        // allow(may-not-terminate): the outer scope has fewer aliases
        :alias(meant) => @begin(meant, binding.outer, known)
      }
    }
    :path(path) => @planning(:value(path.start, scope), :follow(path))
    :junction(junction) => @planning(:value(junction.left, scope), :decide(junction, scope))
    :operation(operation) => @planning(:operands(operation, 0, scope), :apply(operation.operator))
    :sum(sum) => @planning(:value(sum.list, scope), :add_up(sum, scope))
  }
}

fn Calculation.begin_item(
  self,
  sum: Frozen<Sum>,
  item: Value,
  scope: Scope,
  known: Answers,
) -> Calculation {
  inner = scope.bind(sum.item, :value(item))
  match evaluate.if_ready(sum.condition, inner, known) {
    some(verdict) => @admitting(sum, verdict, inner)
    none => @planning(:value(sum.condition, inner), :admit(sum, inner))
  }
}

fn Calculation.holding(self, take value: Value) -> Calculation {
  Calculation { task: none, later: @later, values: @values.pushed(value) }
}

fn Calculation.planning(self, take task: Task, take use: Use) -> Calculation {
  Calculation { task, later: @later.pushed(use), values: @values }
}

fn Calculation.admitting(self, sum: Frozen<Sum>, verdict: Value, scope: Scope) -> Calculation {
  if verdict.is_set() { return @planning(:value(sum.amount, scope), :apply(:add)) }
  Calculation { task: none, later: @later, values: @values }
}

fn Use.run(self, values: Stack<Value>, take later: Stack<Use>, known: Answers) -> Move? fails Stop {
  (below, top) = try values.popped()
  match self {
    :apply(operator) => {
      (rest, operands) = try values.split(operator.arity())
      result = evaluate.apply(operator, operands)
      Move {
        next: Calculation { task: none, later, values: rest.pushed(result) },
        is_step: not operator.is_test(),
      }
    }
    :follow(path) => {
      found = evaluate.take_steps(top, path.steps, known)
      Move { next: Calculation { task: none, later, values: below.pushed(found) } }
    }
    :decide(junction, scope) => {
      if top.is_set() == junction.decided_by {
        return Move { next: Calculation { task: none, later, values } }
      }

      Move { next: Calculation { task: :value(junction.right, scope), later, values: below } }
    }
    :add_up(sum, scope) => {
      :list(items) = top else fail Stop.fault(:not_a_list(top.kind()))
      task: Task? = if items.is_empty() {
        none
      } else {
        :items(sum, Stretch { items, from: 0, to: items.size }, scope)
      }

      Move { next: Calculation { task, later, values: below.pushed(value.zero()) }, is_step: true }
    }
    :admit(sum, scope) => Move {
      next: Calculation { task: none, later, values: below }.admitting(sum, top, scope),
    }
  }
}
