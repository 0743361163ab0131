// When a batch render starts, and when the batch has to let requests go first.
part of session

spec fn Session.is_full_for_batch(self) -> Bool {
  @batch.size >= @limits.max_batch_running or @weight >= @limits.max_weight / 2
}

fn Session.has_room_for_batch(self) -> Bool {
  @batch.size < @limits.max_batch_running and @is_under_half_full()
}

pub fn Session.can_start_next(self) -> Bool { not @backlog.is_empty() and @has_room_for_batch() }

// Takes the line of the batch render that's next, if that can start. Call this before each request,
// which might use up the room, and pass the line to `prepare_next`.
pub fn Session.take_next(edit self) -> List<u8>? {
  spec waiting = (old @backlog).items()
  claim (result is none) == (waiting.is_empty() or (old self).is_full_for_batch())
  claim if result is some(line) { line == waiting[0].line and @backlog.items() == waiting[1..] }

  if not @can_start_next() { return none }
  (try @backlog.pop()).line
}

// Like `prepare`, for a line that has waited its turn.
pub fn Session.prepare_next(self, line: [u8]) -> Command fails Violation {
  :render(start) = protocol.parse_request(line) else panic("only a render waits")
  @prepare_start(start)
}

// Whether the batch should have no turn until the next request, if one has come, is acted on too.
// If a turn followed each line of a batch, the batch would be rendered by the time that a cancel
// behind it was seen. And if one followed each cancel, the later cancels would come too late.
pub fn Command.holds_batch_back(self) -> Bool {
  match self {
    :start(_, _, is_batch) => is_batch
    :wait(_) | :cancel(_) | :cancel_waiting(_) => true

    // A render with a syntax error may be one of a batch's lines. An ignored request may be one of
    // a run of cancels, whose render had just ended. Neither is told apart from the other cases,
    // since holding the batch back only puts off one turn.
    :reject(_, _) | :ignore => true

    // An answer gives its render work, and the batch's own answers mustn't keep it from that.
    :fill(_, _) => false
  }
}
