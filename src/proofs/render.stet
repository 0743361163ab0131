part of render

spec fn Piece.trace(self, below: Held, known: Answers) -> Trace {
  @state.trace(below, known).after(reading.steps(@steps))
}

spec fn State.trace(self, below: Held, known: Answers) -> Trace {
  match self {
    :ready(job) | :waiting(job, _) | :blocked(job) => job.trace(below, known)
    :text(text, _) => Trace { events: [:text(text.value.bytes)] }
    :failed(problem) => Trace { events: [:failed(problem)] }
  }
}

spec fn trace_of(pieces: [Piece], below: Held, known: Answers) -> Trace {
  first = pieces.first() else return Trace { held: below }
  head = first.trace(below, known)
  trace_of(pieces[1..], head.held, known).after(head.events)
}

spec fn events_of(pieces: [Piece], known: Answers) -> [Event] {
  trace_of(pieces, Held {}, known).events
}

// What the pieces before this position leave for it.
spec fn held_at(pieces: [Piece], at: Int, known: Answers) -> Held {
  trace_of(pieces.first_items(at), Held {}, known).held
}

proof fn trace_of_join(a: [Piece], b: [Piece], below: Held, known: Answers) {
  claim {
    head = trace_of(a, below, known)
    identical(trace_of(a + b, below, known), trace_of(b, head.held, known).after(head.events))
  }

  if a.first() is some(first) {
    trace_of_join(a[1..], b, first.trace(below, known).held, known)
  }
}

// Some pieces may take the place of others, if they read the same there.
proof fn replacing_keeps_events(
  before: [Piece],
  was: [Piece],
  now: [Piece],
  after: [Piece],
  known: Answers,
) {
  require {
    below = trace_of(before, Held {}, known).held
    identical(trace_of(was, below, known), trace_of(now, below, known))
  }

  claim events_of(before + was + after, known) == events_of(before + now + after, known)

  // Both lists are read in three parts, and only the middle one differs.
  trace_of_join(before, was, Held {}, known)
  trace_of_join(before, now, Held {}, known)

  // What comes after it is handed the same values in both.
  trace_of_join(before + was, after, Held {}, known)
  trace_of_join(before + now, after, Held {}, known)  // This is the same step, for the new list.
}

proof fn waking_keeps_events(was: [Piece], at: Int, now: [Piece], known: Answers) {
  require 0 <= at < was.size
    and was[at].state is :waiting(waiter, _)
    and identical(now, was.with_item_at(at, Piece { state: :ready(waiter), steps: was[at].steps }))

  claim events_of(now, known) == events_of(was, known)

  replacing_keeps_events(was[..at], [was[at]], [now[at]], was[at + 1..], known)
}

spec fn Piece.has_results(self, results: Stack<Value>) -> Bool {
  @state is :ready(finished) and identical(finished.results(), results)
}

proof fn merging_keeps_events(
  was: [Piece],
  at: Int,
  results: Stack<Value>,
  piece: Piece,
  now: [Piece],
) {
  require 0 <= at < was.size - 1 and was[at].has_results(results)
  require merged(was[at], results, was[at + 1]) returns _
  require identical(merged(was[at], results, was[at + 1]), piece)
  require identical(now, was[..at] + [piece] + was[at + 2..])

  claim every all: Answers { events_of(now, all) == events_of(was, all) } by {
    merged_keeps_trace(was[at], results, was[at + 1], held_at(was, at, all), all)
    replacing_keeps_events(was[..at], [was[at], was[at + 1]], [piece], was[at + 2..], all)
  }
}

proof fn merged_keeps_trace(
  finished: Piece,
  results: Stack<Value>,
  next: Piece,
  below: Held,
  known: Answers,
) {
  require finished.has_results(results)

  claim if merged(finished, results, next) returns piece {
    identical(trace_of([finished, next], below, known), trace_of([piece], below, known))
  }

  if finished.state is :ready(done) { job.results_are_all_that_is_left(done, below, known) }
  if next.state is (:ready(later) | :waiting(later, _) | :blocked(later)) {
    job.given_keeps_reading(later, results, below, known)
  }
}

// The job of the piece at `at` was split in two, and the first part has kept its steps.
proof fn splitting_keeps_events(was: [Piece], at: Int, first: Job, rest: Job, now: [Piece]) {
  spec halves = [
    Piece { state: :ready(first), steps: was[at].steps },
    Piece { state: :ready(rest) },
  ]

  require 0 <= at < was.size and was[at].state is :ready(whole) and whole.reads_as(first, rest)
  require identical(now, was[..at] + halves + was[at + 1..])

  claim every all: Answers { events_of(now, all) == events_of(was, all) } by {
    replacing_keeps_events(was[..at], [was[at]], halves, was[at + 1..], all)
  }
}

spec fn Piece.has_one_part(self) -> Bool { @state is :ready(job) and job.has_one_part() }

// The piece is ready to make a move, and this is that move's outcome.
spec fn Piece.comes_to(self, outcome: Outcome, known: Answers) -> Bool {
  @state is :ready(job)
    and job.has_one_part()
    and job.step(known) returns _
    and identical(job.step(known), outcome)
}

// The piece at `at` made a move, and `piece` holds the outcome.
proof fn moving_keeps_events(
  was: [Piece],
  at: Int,
  outcome: Outcome,
  piece: Piece,
  now: [Piece],
  known: Answers,
) {
  require 0 <= at < was.size and was[at].comes_to(outcome, known)
  require identical(now, was[..at] + [piece] + was[at + 1..])
  require piece.steps == was[at].steps + Int(outcome.is_step())
  require match outcome {
    :text(text, _) => piece.state is :text(kept, _) and identical(kept, text)
    :blocked(next) => identical(piece.state, :blocked(next))
    :becomes(next) | :continues(next) => identical(piece.state, :ready(next))
    :needs(need) => piece.state is :waiting(kept, awaited)
      and identical(was[at].state, :ready(kept))
      and awaited == need
    :failed(problem) => identical(piece.state, :failed(problem))
  }

  claim every all: Answers {
    if all.extends(known) { events_of(now, all) == events_of(was, all) }
  } by {
    below = held_at(was, at, all)
    if was[at].state is :ready(ran) { job.step_keeps_reading(ran, below, known, all) }
    prove identical(piece.trace(below, all), was[at].trace(below, all))
    replacing_keeps_events(was[..at], [was[at]], [piece], was[at + 1..], all)
  }

  // If it now waits or is blocked, it really can't go on.
  claim if piece.state is :waiting(waiter, need) { waiter.waits_for(need, known) }
  claim if piece.state is :blocked(waiter) { waiter.is_blocked() }

  if was[at].state is :ready(ran) {
    if outcome is :needs(need) { job.starts_waiting(ran, need, known) }
    job.starts_blocking(ran, known)
  }
}

// What one piece can't do without is something that the whole document calls for.
proof fn wait_is_called_for(render: Render, at: Int, need: Need) {
  require render.pieces.items.get(at) is some(piece) and piece.comes_to(:needs(need), render.known)

  claim reading.calls_for(render.document, need, render.known)

  pieces = render.pieces.items + render.dropped
  known = render.known
  if pieces[at].state is :ready(waiter) {
    job.starts_waiting(waiter, need, known)
    prove every all: Answers {
      if all.extends(known) and not all.has(need) { events_of(pieces, all).has(:needs(need)) }
    } by {
      job.keeps_waiting(waiter, need, held_at(pieces, at, all), known, all)
      trace_of_join(pieces[..at], [pieces[at]], Held {}, all)
      trace_of_join(pieces[..at] + [pieces[at]], pieces[at + 1..], Held {}, all)
      prove identical(pieces, pieces[..at] + [pieces[at]] + pieces[at + 1..])
    }
  }
}

spec fn report_of(pieces: [Piece], steps_left: Int, known: Answers) -> Report {
  reading.report(events_of(pieces, known), steps_left)
}

proof fn first_piece_reports(pieces: [Piece], steps_left: Int, known: Answers) {
  claim if pieces.first() is some(first) {
    whole = report_of(pieces, steps_left, known)
    left = steps_left - first.steps
    match first.state {
      _ if left < 0 => whole == Report { end: :out_of_steps }
      :text(text, _) => whole == report_of(pieces[1..], left, known).after(text.value.bytes)
      :failed(problem) => whole == Report { end: :failed(problem) }
      :ready(_) | :waiting(_, _) | :blocked(_) => true
    }
  }

  if pieces.first() is some(first) {
    head = first.state.trace(Held {}, known)
    rest = head.events + trace_of(pieces[1..], head.held, known).events
    reading.report_after_steps(first.steps, rest, steps_left)
  }
}

proof fn first_hole_stops_text(render: Render) {
  claim if render.pieces.items.first() is some(first) and first.state is :waiting(_, _) {
    render.sent == render.report(render.known).text
  }

  if render.pieces.items.first() is some(first) and first.state is :waiting(waiter, need) {
    pieces = render.pieces.items + render.dropped
    known = render.known
    job.keeps_waiting(waiter, need, Held {}, known, known)
    rest = first.state.trace(Held {}, known).events + events_of(pieces[1..], known)
    reading.report_after_steps(first.steps, rest, render.limits.max_steps - render.passed_steps)
  }
}

spec fn steps_of(pieces: [Piece]) -> Int { pieces.sum(piece => piece.steps) }

// A reader takes every step that the pieces have counted, whatever the answers.
proof fn steps_are_read(pieces: [Piece], below: Held, known: Answers) {
  claim steps_of(pieces) <= reading.step_count(trace_of(pieces, below, known).events)

  if pieces.first() is some(first) {
    steps_are_read(pieces[1..], first.trace(below, known).held, known)
  }
}

proof fn count_is_within_limit(render: Render, all: Answers) {
  claim if all.extends(render.known) and render.report(all).end is :done {
    render.total_steps <= render.limits.max_steps
  }

  reading.done_is_within_limit(reading.of_document(render.document, all), render.limits.max_steps)
  steps_are_read(render.pieces.items + render.dropped, Held {}, all)
}

proof fn every_hole_is_asked(render: Render) {
  spec events = reading.of_document(render.document, render.known)
  spec max_steps = render.limits.max_steps
  claim if render.ready.is_empty() {
    every at, event in events {
      if event is :needs(need) and not reading.has_failure(events[..at]) {
        render.holes.has(need) or reading.step_count(events[..at]) >= render.total_steps > max_steps
      }
    }
  }

  if render.ready.is_empty() and not render.pieces.items.is_empty() {
    pieces = render.pieces.items
    known = render.known
    last = pieces.size - 1
    resting = if render.total_steps > max_steps { pieces[..last] } else { pieces }
    prove every piece in resting { is_at_rest(piece.trace(Held {}, known), render.holes) } by {
      if piece.state is :waiting(waiter, need) {
        job.keeps_waiting(waiter, need, Held {}, known, known)
      }
    }

    all_are_asked(resting, render.holes, known)
    if render.total_steps > max_steps {
      rest_is_past_count(render.passed, pieces, render.dropped, events, known)
    } else {
      trace_of_join(pieces, render.dropped, Held {}, known)
      head = render.passed + events_of(pieces, known)
      if not render.dropped.is_empty() {
        trace_of_join(pieces[..last], [pieces[last]], Held {}, known)
        prove identical(pieces, pieces[..last] + [pieces[last]])
        prove head.last() is some(:failed(_))
      }
    }
  }
}

// A reader only gets to what the last piece needs, or a dropped one, after all the counted steps.
proof fn rest_is_past_count(
  passed: [Event],
  pieces: [Piece],
  dropped: [Piece],
  events: [Event],
  known: Answers,
) {
  require not pieces.is_empty() and events == passed + events_of(pieces + dropped, known)

  spec last = pieces.size - 1
  spec head = passed + events_of(pieces[..last], known)
  claim every at, event in events {
    if event is :needs(_) {
      head.has(event)
        or reading.step_count(events[..at]) >= reading.step_count(passed) + steps_of(pieces)
    }
  }

  trace_of_join(pieces[..last], [pieces[last]] + dropped, Held {}, known)
  steps_are_read(pieces[..last], Held {}, known)
  counted = head + reading.steps(pieces[last].steps)
  prove counted.is_prefix_of(events)
  prove every at in counted.size..events.size {
    reading.step_count(events[..at]) >= reading.step_count(counted)
  }
}

// All that it needs has been asked for, and it leaves nothing for a blocked piece to go on with.
spec fn is_at_rest(trace: Trace, holes: Map<Need, List<PieceId>>) -> Bool {
  trace.held.values.is_empty() and every event in trace.events {
    if event is :needs(need) { holes.has(need) }
  }
}

proof fn all_are_asked(pieces: [Piece], holes: Map<Need, List<PieceId>>, known: Answers) {
  require every piece in pieces { is_at_rest(piece.trace(Held {}, known), holes) }

  claim is_at_rest(trace_of(pieces, Held {}, known), holes)

  if not pieces.is_empty() { all_are_asked(pieces[1..], holes, known) }
}

// Each piece that was listed, and is still there, is listed by its new id.
spec fn keeps_listed(was: [PieceId], now: [PieceId], new_ids: Map<PieceId, PieceId>) -> Bool {
  every id in was {
    if new_ids.get(id) is some(new_id) { now.has(new_id) }
  }
}
