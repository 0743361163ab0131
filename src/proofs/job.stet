part of job

// It reads as `first` and then `rest`, whatever it's handed and whatever the answers are.
pub spec fn Job.reads_as(self, first: Job, rest: Job) -> Bool {
  opaque

  every below: Held {
    every known: Answers {
      head = first.trace(below, known)
      identical(@trace(below, known), rest.trace(head.held, known).after(head.events))
    }
  }
}

proof fn split_keeps_reading(whole: Job, first: Job, rest: Job) {
  require whole.work.split() is some((a, b))
    and identical(first.work, a)
    and identical(rest.work, b)
  require identical(first.place(), whole.place()) and identical(rest.place(), whole.place())

  claim whole.reads_as(first, rest)

  prove every below: Held {
    every known: Answers {
      head = first.trace(below, known)
      identical(whole.trace(below, known), rest.trace(head.held, known).after(head.events))
    }
  } by {
    if whole.work is :calculating(pending, line, _) {
      calculation.split_keeps_trace(pending.value, below, whole.site(line), known)
    }
  }
}

// A move keeps the job's reading for any answers that may still come, and not just those so far. So
// its text, its failure and what it waits for don't depend on when it ran.
pub proof fn step_keeps_reading(job: Job, below: Held, few: Answers, more: Answers) {
  require more.extends(few) and job.has_one_part()

  claim if job.step(few) returns outcome and not (outcome is :needs(need) and more.has(need)) {
    identical(outcome.trace(below, more), job.trace(below, more))
  }

  match job.work {
    :nodes(block, from, _) => if block.get(from) is some(node) {
      node_keeps_reading(job, node, below, few, more)
    }
    :passes(_, _, _, _) => {}
    :branches(choice, from) => branch_keeps_reading(job, choice, from, below, few, more)
    :calculating(_, _, _) => calculating_keeps_reading(job, below, few, more)
  }
}

proof fn calculating_keeps_reading(job: Job, below: Held, few: Answers, more: Answers) {
  require more.extends(few) and job.has_one_part()

  claim if job.work is :calculating(pending, line, purpose)
      and job.calculate(pending.value, line, purpose, few) returns outcome
      and not (outcome is :needs(need) and more.has(need)) {
    identical(outcome.trace(below, more), job.trace(below, more))
  }

  if job.work is :calculating(pending, line, purpose) {
    calculation.finished_trace(pending.value, below, job.site(line), more)
    calculation.advance_keeps_trace(pending.value, below, job.site(line), few, more)
    if pending.results() returns some(results)
        and results.popped() returns some((_, found))
        and purpose is some(goal) {
      prove identical(below.with_stack(results).top(), found)
      match goal.value {
        :node(node) => action_keeps_reading(job, node, found, below, few, more)
        :branch(choice, at) => verdict_keeps_reading(job, choice, at, found, below, more)
      }
    }
  }
}

proof fn node_keeps_reading(job: Job, node: Node, below: Held, few: Answers, more: Answers) {
  require more.extends(few)

  spec events = reading.of_node(node, job.place(), more)
  claim if job.run_node(node, few) returns outcome {
    outcome is not :needs(_) and identical(outcome.trace(below, more), Trace { events })
  }

  claim if job.run_node(node, few) fails stop and stop.stands(more) {
    events == reading.stopped(stop, job.site(node.line))
  }

  match node.action {
    :print(expression) | :include(expression) =>
      working_out_keeps_reading(job, expression, node, below, few, more)
    :repeat(repeated) =>
      working_out_keeps_reading(job, repeated.header.list, node, below, few, more)
    :text(_) | :choose(_) | :bind(_, _) => {}
  }
}

proof fn working_out_keeps_reading(
  job: Job,
  expression: Expression,
  node: Node,
  below: Held,
  few: Answers,
  more: Answers,
) {
  require more.extends(few)

  spec worked = reading.of_expression(expression, job.scope, job.site(node.line), more)
  spec events = worked.events + reading.of_found(node, worked.value, job.place(), more)
  claim if job.work_out(expression, node, few) returns outcome {
    outcome is not :needs(_) and identical(outcome.trace(below, more), Trace { events })
  }

  claim if job.work_out(expression, node, few) fails stop and stop.stands(more) {
    events == reading.stopped(stop, job.site(node.line))
  }

  evaluate.at_once_is_right(expression, job.scope, job.site(node.line), few, more)
  if evaluate.at_once(expression, job.scope, few) returns some(found) {
    action_keeps_reading(job, node, found, below, few, more)
  }
}

proof fn action_keeps_reading(
  job: Job,
  node: Node,
  found: Value,
  below: Held,
  few: Answers,
  more: Answers,
) {
  require more.extends(few)

  spec events = reading.of_found(node, found, job.place(), more)
  claim if job.act_on_value(node, found, few) returns outcome {
    outcome is not :needs(_) and identical(outcome.trace(below, more), Trace { events })
  }

  claim if job.act_on_value(node, found, few) fails stop and stop.stands(more) {
    events == reading.stopped(stop, job.site(node.line))
  }
}

proof fn branch_keeps_reading(
  job: Job,
  choice: Frozen<Choice>,
  at: Size,
  below: Held,
  few: Answers,
  more: Answers,
) {
  require more.extends(few)

  claim if job.try_branch(choice, at, few) returns outcome
      and not (outcome is :needs(need) and more.has(need)) {
    identical(outcome.trace(below, more), Trace {
      events: reading.of_branches(choice, at, job.place(), more),
    })
  }

  if choice.branches.get(at) is some(branch) {
    evaluate.at_once_is_right(branch.condition, job.scope, job.site(branch.line), few, more)
  }
}

proof fn verdict_keeps_reading(
  job: Job,
  choice: Frozen<Choice>,
  at: Size,
  verdict: Value,
  below: Held,
  known: Answers,
) {
  claim if job.act_on_verdict(choice, at, verdict) returns outcome {
    identical(outcome.trace(below, known), Trace {
      events: reading.of_verdict(choice, at, verdict, job.place(), known),
    })
  }
}

pub proof fn results_are_all_that_is_left(job: Job, below: Held, known: Answers) {
  claim if job.results() returns some(results) {
    identical(job.trace(below, known), Trace { held: below.with_stack(results) })
  }
}

pub proof fn given_keeps_reading(job: Job, results: Stack<Value>, below: Held, known: Answers) {
  claim if job.given(results) returns next {
    identical(next.trace(below, known), job.trace(below.with_stack(results), known))
  }
}

// The job can do nothing without this answer, whichever others come and whatever it's handed.
pub spec fn Job.waits_for(self, need: Need, known: Answers) -> Bool {
  opaque

  claim if result { not known.has(need) }

  not known.has(need) and every all: Answers {
    every below: Held {
      if all.extends(known) and not all.has(need) {
        identical(@trace(below, all), Trace { events: [:needs(need)] })
      }
    }
  }
}

pub proof fn starts_waiting(job: Job, need: Need, known: Answers) {
  require job.has_one_part()
  require job.step(known) returns _ and job.step(known) is :needs(found) and found == need

  claim job.waits_for(need, known)

  prove every all: Answers {
    every below: Held {
      if all.extends(known) and not all.has(need) {
        identical(job.trace(below, all), Trace { events: [:needs(need)] })
      }
    }
  } by {
    step_keeps_reading(job, below, known, all)
  }
}

pub proof fn keeps_waiting(job: Job, need: Need, below: Held, few: Answers, more: Answers) {
  require job.waits_for(need, few) and more.extends(few) and not more.has(need)

  claim job.waits_for(need, more)
  claim identical(job.trace(below, more), Trace { events: [:needs(need)] })
}

pub proof fn given_keeps_waiting(job: Job, results: Stack<Value>, need: Need, known: Answers) {
  require job.waits_for(need, known)

  claim if job.given(results) returns next { next.waits_for(need, known) }

  if job.given(results) returns next {
    prove every all: Answers {
      every below: Held {
        if all.extends(known) and not all.has(need) {
          identical(next.trace(below, all), Trace { events: [:needs(need)] })
        }
      }
    } by {
      given_keeps_reading(job, results, below, all)
    }
  }
}

// A reader meets nothing in the job unless the job before it leaves a value.
pub spec fn Job.is_blocked(self) -> Bool {
  opaque

  every known: Answers { identical(@trace(Held {}, known), Trace {}) }
}

pub proof fn starts_blocking(job: Job, known: Answers) {
  claim if job.step(known) returns :blocked(next) { next.is_blocked() }

  if job.step(known) returns :blocked(next) {
    prove identical(next, job)
    prove every all: Answers { identical(job.trace(Held {}, all), Trace {}) } by {
      if job.work is :calculating(pending, line, _) {
        calculation.finished_trace(pending.value, Held {}, job.site(line), all)
        calculation.blocked_trace(pending.value, known, job.site(line), all)
      }
    }
  }
}
