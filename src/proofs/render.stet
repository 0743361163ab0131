part of render

spec fn Piece.events(self, known: Answers) -> [Event] {
  reading.steps(@steps) + @state.events(known)
}

spec fn State.events(self, known: Answers) -> [Event] {
  match self {
    :ready(job) | :waiting(job, _) | :blocked(job) => job.events(known)
    :text(text) => [:text(text.value.bytes)]
    :failed(problem) => [:failed(problem)]
  }
}

spec fn events_of(pieces: [Piece], known: Answers) -> [Event] {
  first = pieces.first() else return []
  first.events(known) + events_of(pieces[1..], known)
}

proof fn events_of_join(a: [Piece], b: [Piece], known: Answers) {
  claim events_of(a + b, known) == events_of(a, known) + events_of(b, known)
}

proof fn events_around(pieces: [Piece], at: Int, known: Answers) {
  require 0 <= at < pieces.size

  claim events_of(pieces, known)
    == events_of(pieces[..at], known)
      + pieces[at].events(known)
      + events_of(pieces[at + 1..], known)
}

// Some pieces may take the place of one, if together they read as it did.
proof fn replacing_keeps_events(
  was: [Piece],
  at: Int,
  piece: Piece,
  others: [Piece],
  now: [Piece],
  known: Answers,
) {
  require 0 <= at < was.size and identical(now, was[..at] + [piece] + others + was[at + 1..])
  require piece.events(known) + events_of(others, known) == was[at].events(known)

  claim events_of(now, known) == events_of(was, known)

  events_around(was, at, known)
  events_around(now, at, known)
  events_of_join(others, was[at + 1..], known)
}

// `piece` reads as its own steps, then `first`, and then the others.
spec fn is_split(piece: Piece, first: Job, others: [Piece]) -> Bool {
  first.has_one_part() and every all: Answers {
    piece.events(all) == reading.steps(piece.steps) + first.events(all) + events_of(others, all)
  }
}

// The piece at `at` was split, its first part `ran`, and `piece` holds the outcome.
proof fn running_keeps_events(
  was: [Piece],
  at: Int,
  ran: Job,
  outcome: Outcome,
  piece: Piece,
  others: [Piece],
  now: [Piece],
  known: Answers,
) {
  require 0 <= at < was.size and is_split(was[at], ran, others)
  require ran.step(known) returns _ and identical(ran.step(known), outcome)
  require identical(now, was[..at] + [piece] + others + was[at + 1..])
  require piece.steps == was[at].steps + Int(outcome.is_step())
  require match outcome {
    :text(text) => identical(piece.state, :text(text))
    :blocked(next) => identical(piece.state, :blocked(next))
    :becomes(next) | :continues(next) => identical(piece.state, :ready(next))
    :needs(_) => piece.state is :waiting(kept, _) and identical(kept, ran)
    :failed(problem) => identical(piece.state, :failed(problem))
  }

  claim every all: Answers {
    if all.extends(known) { events_of(now, all) == events_of(was, all) }
  } by {
    job.step_keeps_reading(ran, known, all)
    replacing_keeps_events(was, at, piece, others, now, all)
  }
}

// What one piece can't do without is something that the whole document calls for.
proof fn wait_is_called_for(
  document: Block,
  passed: [Event],
  pieces: [Piece],
  at: Int,
  ran: Job,
  others: [Piece],
  need: Need,
  known: Answers,
) {
  require 0 <= at < pieces.size and is_split(pieces[at], ran, others) and ran.waits_for(need, known)
  require every all: Answers {
    if all.extends(known) {
      passed + events_of(pieces, all) == reading.of_document(document, all)
    }
  }

  claim reading.calls_for(document, need, known)

  prove every all: Answers {
    if all.extends(known) and not all.has(need) { events_of(pieces, all).has(:needs(need)) }
  } by {
    job.keeps_waiting(ran, need, known, all)
    events_around(pieces, at, all)
  }
}

spec fn report_of(pieces: [Piece], steps_left: Int, known: Answers) -> Report {
  reading.report(events_of(pieces, known), steps_left)
}

proof fn first_piece_reports(pieces: [Piece], steps_left: Int, known: Answers) {
  claim if pieces.first() is some(first) {
    whole = report_of(pieces, steps_left, known)
    left = steps_left - first.steps
    match first.state {
      _ if left < 0 => whole == Report { end: :out_of_steps }
      :text(text) => whole == report_of(pieces[1..], left, known).after(text.value.bytes)
      :failed(problem) => whole == Report { end: :failed(problem) }
      :ready(_) | :waiting(_, _) | :blocked(_) => true
    }
  }

  if pieces.first() is some(first) {
    rest = first.state.events(known) + events_of(pieces[1..], known)
    reading.report_after_steps(first.steps, rest, steps_left)
  }
}

proof fn first_hole_stops_text(render: Render) {
  claim if render.pieces.items.first() is some(first) and first.state is :waiting(_, _) {
    render.sent == render.report(render.known).text
  }

  if render.pieces.items.first() is some(first) and first.state is :waiting(waiter, need) {
    pieces = render.pieces.items + render.dropped
    known = render.known
    job.keeps_waiting(waiter, need, known, known)
    rest = first.state.events(known) + events_of(pieces[1..], known)
    reading.report_after_steps(first.steps, rest, render.limits.max_steps - render.steps)
  }
}

proof fn every_hole_is_asked(render: Render) {
  claim if render.ready.is_empty() {
    events = reading.of_document(render.document, render.known)
    every at, event in events {
      if event is :needs(need) and not reading.has_failure(events[..at]) { render.holes.has(need) }
    }
  }

  if render.ready.is_empty() {
    pieces = render.pieces.items
    known = render.known
    prove every piece in pieces { is_asked(piece.events(known), render.holes) } by {
      if piece.state is :waiting(waiter, need) { job.keeps_waiting(waiter, need, known, known) }
    }

    all_are_asked(pieces, render.holes, known)
    events_of_join(pieces, render.dropped, known)
    head = render.passed + events_of(pieces, known)
    if not render.dropped.is_empty() {
      events_around(pieces, pieces.size - 1, known)
      prove head.last() is some(:failed(_))
    }
  }
}

spec fn is_asked(events: [Event], holes: Map<Need, List<PieceId>>) -> Bool {
  every event in events {
    if event is :needs(need) { holes.has(need) }
  }
}

proof fn all_are_asked(pieces: [Piece], holes: Map<Need, List<PieceId>>, known: Answers) {
  require every piece in pieces { is_asked(piece.events(known), holes) }

  claim is_asked(events_of(pieces, known), holes)
}

// Each piece that was listed, and is still there, is listed by its new id.
spec fn keeps_listed(was: [PieceId], now: [PieceId], new_ids: Map<PieceId, PieceId>) -> Bool {
  every id in was {
    if new_ids.get(id) is some(new_id) { now.has(new_id) }
  }
}
