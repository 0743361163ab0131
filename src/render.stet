// One document on its way to being text.
//
// The part that hasn't been sent is a sequence of pieces in reading order. A job may run wherever
// it is in that sequence, but text and failures only leave from the front. So the order of the
// answers decides when a piece is finished, and never what the application reads.
//
// The parts of an expression are pieces too. One that's finished hands its values and its steps to
// the next, and goes.
part render_ahead, proofs/render

import ./answers { Answers, Entry, Need }
import ./calculation { Held, Trace }
import ./job { Job, Outcome }
import ./limits { Limits }
import ./problem { Problem }
import ./reading { End, Event, Report }
import ./sequence { Sequence, Weighted }
import ./stack { Stack }
import ./template { Block, Template }
import ./value { Value }
import ./weights

// A turn ends after this many moves or bytes, to let other renders have theirs.
const max_turn_moves = 128
const max_turn_text_size = 32 << 10

// A render may have twice as many places as pieces, and this many more, before it gives them back.
const spare_places = 16

// A piece keeps the count of its own steps, and the render adds that up as the piece leaves. So the
// limit on steps is also met at the same place whatever the order.
type Piece { state: State, steps: Size = 0, last_sweep: SweepNumber = 0 }

// A job that's `waiting` needs an answer, and one that's `blocked` needs the piece before it.
type State =
  | ready(Job)
  | waiting(Job, ProofOnly<Need>)
  | blocked(Job)
  | text(Frozen<Text>, weight: Int)
  | failed(Problem)

type PieceId = sequence.Id<Piece>

Piece is Weighted {
  fn weight(self) -> Int {
    match @state {
      :ready(job) | :waiting(job, _) | :blocked(job) => job.weight()
      :text(_, weight) => weight
      :failed(_) => weights.failure
    }
  }
}

pub type Render {
  pieces: Sequence<Piece>,
  known: Answers,
  limits: Limits,

  // The steps of the pieces that have left from the front, and of those and the present ones
  // together.
  passed_steps: Int = 0,
  total_steps: Int = 0,

  // The ready pieces, with the one to run next at the end. Some may have run or gone since they
  // were added, but never the last.
  ready: List<PieceId>,

  sweeps: Sweeps = Sweeps {},

  // What has been asked for and not answered, and the pieces that wait for each.
  holes: Map<Need, List<PieceId>> = Map(),

  // The weight of the template and the holes.
  own_weight: Int,

  // The most that `pieces` or `ready` has held since `compact`, as neither shrinks by itself.
  places: Int = 0,

  // For proofs: the template, the text of all turns so far, what has left from the front, and the
  // pieces cut off by a failure or by the limit on steps.
  document: ProofOnly<Block>,
  sent: ProofOnly<List<u8>> = proof_only([]),
  passed: ProofOnly<List<Event>> = proof_only([]),
  dropped: ProofOnly<List<Piece>> = proof_only([]),
}
  // Whatever answers are still to come, what has left and the pieces make up the whole document, in
  // reading order.
  claim every all: Answers {
    if all.extends(@known) {
      @passed + events_of(@pieces.items + @dropped, all) == reading.of_document(@document, all)
    }
  }
  claim @dropped.is_empty()
    or @total_steps > @limits.max_steps
    or (@pieces.items.last() is some(last) and last.state is :failed(_))
  claim every event in @passed { event is not :needs(_) }

  // Both counts are exact, so they hold no step that a reader wouldn't take.
  claim @passed_steps == reading.step_count(@passed)
  claim @total_steps == @passed_steps + steps_of(@pieces.items)

  // So the application is owed what has been sent, followed by what the pieces will give.
  claim if @pieces.items.is_empty() { @passed_steps <= @limits.max_steps }
  claim every all: Answers {
    if all.extends(@known) {
      reading.report(reading.of_document(@document, all), @limits.max_steps)
        == report_of(@pieces.items + @dropped, @limits.max_steps - @passed_steps, all).after(@sent)
    }
  }

  // No piece is forgotten. It's listed as ready unless it has run out of steps, or else under an
  // ask that it can't do without.
  claim lists_all_ready(@ready, @pieces, @total_steps > @limits.max_steps)
  claim every at, piece in @pieces.items {
    if piece.state is :waiting(waiter, need) {
      @holes.get(need) is some(waiters)
        and waiters.has(@pieces.ids[at])
        and waiter.waits_for(need, @known)
    }
  }

  // Or else it can do nothing until the piece before it has a value.
  claim every piece in @pieces.items {
    if piece.state is :blocked(waiter) { waiter.is_blocked() }
  }

  // The template stays the same, and no answer or ask is ever forgotten.
  claim every pub method {
    identical(@document, old @document) and @limits == old @limits and @known.extends(old @known)
  }
  claim every pub method {
    every need: Need {
      if (old self).has_asked_or_knows(need) { @has_asked_or_knows(need) }
    }
  }

// Every piece that's ready is listed, but for the last one if the render is past its limit on
// steps.
spec fn lists_all_ready(ready: [PieceId], pieces: Sequence<Piece>, is_past_limit: Bool) -> Bool {
  every at, piece in pieces.items {
    if piece.state is :ready(_) {
      ready.has(pieces.ids[at]) or (at == pieces.items.size - 1 and is_past_limit)
    }
  }
}

// What a reader from top to bottom would report of the document, given these answers.
pub spec fn Render.report(self, all: Answers) -> Report {
  reading.report(reading.of_document(@document, all), @limits.max_steps)
}

pub spec fn Render.has_asked_or_knows(self, need: Need) -> Bool {
  @holes.has(need) or @known.has(need)
}

pub type Ending = done | failed(Problem)

pub spec fn Ending.tells(self, end: End, limits: Limits) -> Bool {
  match end {
    :done => self is :done
    :failed(problem) => self == :failed(problem)
    :out_of_steps => self == :failed(Problem { fault: :too_many_steps(limits.max_steps) })
    :hole => false
  }
}

// What a turn has for the application. A render that has an ending gets no more turns.
pub data Turn { text: Text = "", needs: List<Need> = [], ending: Ending? = none }

pub fn Render.new(parsed: Template, take known: Answers, limits: Limits) -> Render {
  claim result.sent.is_empty() and result.holes.is_empty() and identical(result.known, known)
  claim identical(result.document, parsed.block) and result.limits == limits

  pieces = sequence.of_one(Piece { state: :ready(Job.new(parsed.block)) })
  first = pieces.first else panic("it has one piece")
  own_weight = weights.render + parsed.weight
  Render { pieces, known, limits, ready: [first], own_weight, document: proof_only(parsed.block) }
}

// Estimates the memory that the render holds, in bytes.
pub fn Render.weight(self) -> Int {
  @own_weight + @known.weight + @pieces.weight + @pieces.size() * weights.piece_place
}

// Call this whenever `pieces` or `ready` has grown.
fn Render.count_places(edit self) { @places = max(@places, max(@pieces.size(), @ready.size)) }

// Frees the places of the pieces that have gone, which the weight no longer counts.
fn Render.compact(edit self) {
  claim every need: Need { @holes.has(need) == (old @holes).has(need) }

  new_ids = @pieces.compact()
  @ready = renamed(@ready, new_ids)
  @own_weight -= rename_waiters(edit @holes, new_ids) * weights.waiter
  @sweeps.rename(new_ids)
  @places = 0
  @count_places()
}

// Leaves out the ids of pieces that have gone.
fn renamed(ids: [PieceId], new_ids: Map<PieceId, PieceId>) -> List<PieceId> {
  claim keeps_listed(ids, result, new_ids)

  ids.filter_map(id => new_ids.get(id))
}

// Returns how many waiters had gone.
fn rename_waiters(edit holes: Map<Need, List<PieceId>>, new_ids: Map<PieceId, PieceId>) -> Int {
  claim every need: Need { holes.has(need) == (old holes).has(need) }
  claim every need, was in old holes {
    holes.get(need) is some(now) and keeps_listed(was, now, new_ids)
  }

  var gone = 0
  for _, edit waiters in holes {
    kept = renamed(waiters, new_ids)
    gone += waiters.size - kept.size
    waiters = kept
  }

  gone
}

// Returns false if the render can do nothing until it gets an answer.
pub fn Render.has_work(self, may_work_ahead: Bool) -> Bool {
  // It doesn't rest until it has sent all the text before the first hole, and has an open ask.
  claim if not result { not @holes.is_empty() }
  claim if not result { @sent == @report(@known).text } by { first_hole_stops_text(self) }

  // Nor, if it has room, until it has asked for all that a reader can reach before any failure,
  // and within the limit on steps. It's the reader's steps that count, and not the render's.
  spec has_room = may_work_ahead and @pieces.items.size < @limits.pieces_when_full
  spec events = reading.of_document(@document, @known)
  claim if not result and has_room {
    every at, event in events {
      if event is :needs(need)
          and not reading.has_failure(events[..at])
          and reading.step_count(events[..at]) <= @limits.max_steps {
        @holes.has(need)
      }
    }
  } by {
    every_hole_is_asked(self)
  }

  // So if some answers would let the document be done, the limit holds none of its asks back.
  claim every all: Answers {
    if not result and has_room and all.extends(@known) and @report(all).end is :done {
      every at, event in events {
        if event is :needs(need) and not reading.has_failure(events[..at]) { @holes.has(need) }
      }
    }
  } by {
    count_is_within_limit(self, all)
  }

  first = @pieces.first else return true
  @pieces.at(first).state is not :waiting(_, _) or @has_work_ahead(first, may_work_ahead)
}

// Makes at least one move if there's work, even if time is up.
pub fn Render.take_turn(edit self, may_work_ahead: Bool, is_time_up: fn() -> Bool) -> Turn {
  claim @sent == old @sent + result.text

  // Whatever answers are still to come, all the text so far is the start of the right document. If
  // the render ends, that's all of the text, and the ending is the right one too.
  claim every all: Answers {
    if all.extends(@known) { @sent.is_prefix_of(@report(all).text) }
  }

  claim every all: Answers {
    if all.extends(@known) and result.ending is some(ending) {
      @sent == @report(all).text and ending.tells(@report(all).end, @limits)
    }
  }

  // It only asks for what the document is sure to use, and never for anything twice.
  claim every need in result.needs {
    reading.calls_for(@document, need, @known)
      and result.needs.count_of(need) == 1
      and not (old self).has_asked_or_knows(need)
      and @has_asked_or_knows(need)
  }

  // Every ask that it will wait for is really made.
  claim if result.ending is none {
    every need: Need {
      @holes.has(need) == ((old @holes).has(need) or result.needs.has(need))
    }
  }

  var turn = Turn {}
  for _ in 0..max_turn_moves {
    // This is one of Render's own claims, which the prover loses track of in this loop.
    invariant lists_all_ready(@ready, @pieces, @total_steps > @limits.max_steps)

    if @ending() is some(ending) { return Turn { text: take turn.text, ending } }
    first = @pieces.first else panic("a render with no pieces has ended")
    match @pieces.at(first).state {
      :failed(_) => panic("a render that begins with a failure has ended")
      :text(text, _) => {
        turn.text.add(text.value)
        @pass_first()
      }
      :blocked(_) => panic("the first piece has been handed all of its values")
      :ready(_) => @advance(first, edit turn.needs)
      :waiting(_, _) => {
        if not @has_work_ahead(first, may_work_ahead) { break }
        @advance(@next_ahead(first) else continue, edit turn.needs)
      }
    }

    if turn.text.size >= max_turn_text_size or is_time_up() { break }
  }

  if @places > 2 * @pieces.size() + spare_places { @compact() }
  turn
}

// Returns none while there's more to send or to work out at the front.
fn Render.ending(self) -> Ending? {
  claim every all: Answers {
    if all.extends(@known) and result is some(ending) {
      @sent == @report(all).text and ending.tells(@report(all).end, @limits)
    }
  } by {
    first_piece_reports(@pieces.items + @dropped, @limits.max_steps - @passed_steps, all)
  }

  piece = @pieces.at(@pieces.first else return :done)
  if @passed_steps + piece.steps > @limits.max_steps {
    return :failed(Problem { fault: :too_many_steps(@limits.max_steps) })
  }

  if piece.state is :failed(problem) { :failed(problem) } else { none }
}

// Removes the first piece, whose text has been sent.
fn Render.pass_first(edit self) {
  spec piece = (old @pieces.items)[0]
  proved require @pieces.items.size > 0 and piece.state is :text(_, _)
  proved require @passed_steps + piece.steps <= @limits.max_steps
  claim piece.state is :text(text, _) and @sent == old @sent + text.value

  spec was = @pieces.items + @dropped
  spec text = if piece.state is :text(text, _) { text.value.bytes } else { [] }
  prove every all: Answers {
    report_of(was, @limits.max_steps - @passed_steps, all)
      == report_of(was[1..], @limits.max_steps - @passed_steps - piece.steps, all).after(text)
  } by {
    first_piece_reports(was, @limits.max_steps - @passed_steps, all)
  }

  @sent = proof_only(@sent + text)
  @passed = proof_only(@passed + reading.steps(piece.steps) + [:text(text)])
  first = @pieces.first else panic("there's a first piece")
  @passed_steps += @pieces.at(first).steps
  @pieces.remove(first)
  prove identical(@pieces.items + @dropped, was[1..])
}

// Makes one move of a ready piece, and adds to `needs` if that calls for a new ask.
fn Render.advance(edit self, id: PieceId, edit needs: List<Need>) {
  if @pieces.at(id).state is :ready(current) and current.results() is some(results) {
    @hand_on(id, results)
  } else {
    @run(id, edit needs)
    @cut_at_step_limit()
  }

  @trim_ready()
}

// Merges a piece that has its results into the next one.
fn Render.hand_on(edit self, id: PieceId, results: Stack<Value>) {
  spec at = (old @pieces).position(id)
  proved require @pieces.items.get(at) is some(piece) and piece.has_results(results)
  claim identical(@holes, old @holes)

  spec was = @pieces.items + @dropped
  next = @pieces.after(id) else panic("a calculation's rest comes right after it")
  prove @pieces.position(next) == at + 1
  piece = merged(@pieces.at(id), results, @pieces.at(next))
  spec joined = piece
  if @ready.last() == id { _ = @ready.pop() }
  if @pieces.at(next).state is :blocked(_) { @ready.push(next) }
  @pieces.put(next, piece)
  @pieces.remove(id)
  proof merging_keeps_events(was, at, results, joined, @pieces.items + @dropped)
  proof if was[at + 1].state is :waiting(waiter, need) {
    job.given_keeps_waiting(waiter, results, need, @known)
  }

  @count_places()
}

fn merged(finished: Piece, results: Stack<Value>, next: Piece) -> Piece {
  state: State = match next.state {
    :ready(later) | :blocked(later) => :ready(later.given(results))
    :waiting(later, need) => :waiting(later.given(results), need)
    :failed(problem) => :failed(problem)
    :text(_, _) => panic("a tag has no text until it has its value")
  }

  Piece { state, steps: finished.steps + next.steps, last_sweep: next.last_sweep }
}

// Makes one move of the first part of a ready piece's job.
fn Render.run(edit self, id: PieceId, edit needs: List<Need>) {
  claim every need: Need {
    @holes.has(need) == ((old @holes).has(need) or needs[(old needs).size..].has(need))
  }

  claim needs == old needs
    or (needs.last() is some(need)
      and needs == old needs + [need]
      and not (old self).has_asked_or_knows(need)
      and reading.calls_for(@document, need, @known))

  @split(id)
  outcome = @pieces.at(id).job().step(@known)
  if outcome is :needs(need) {
    proof wait_is_called_for(self, @pieces.position(id), need)
    @ask(need, id, edit needs)
  }

  has_failed = outcome is :failed(_)
  @record(id, outcome)
  if has_failed { @cut_after_failure(id) }
  @count_places()
}

fn Piece.job(self) -> read Job {
  :ready(job) = @state else panic("only a ready piece is run")
  job
}

// Leaves a ready piece with just the first part of its job. Any others become the next piece.
fn Render.split(edit self, id: PieceId) {
  claim @pieces.items.get(@pieces.position(id)) is some(piece) and piece.has_one_part()
  claim identical(@holes, old @holes) and identical(@known, old @known)

  (first, rest) = @pieces.at(id).job().split() else return
  spec was = @pieces.items + @dropped
  spec at = @pieces.position(id)
  spec (earlier, later) = (first, rest)

  @pieces.put(id, Piece { state: :ready(first), steps: @pieces.at(id).steps })
  if @ready.last() == id { _ = @ready.pop() }
  @ready.push(@pieces.insert_after(id, Piece { state: :ready(rest) }))
  @ready.push(id)
  proof splitting_keeps_events(was, at, earlier, later, @pieces.items + @dropped)
}

// Lists a piece as waiting for this need, and adds that to `needs` unless it has been asked for.
fn Render.ask(edit self, need: Need, id: PieceId, edit needs: List<Need>) {
  if not @holes.has(need) {
    needs.push(need)
    @own_weight += need.weight()
  }

  @holes.get_or_insert(need, []).push(id)
  @own_weight += weights.waiter
}

// Puts what a piece's job has come to in its place, and counts the step.
fn Render.record(edit self, id: PieceId, take outcome: Outcome) {
  spec at = (old @pieces).position(id)
  proved require @pieces.items.get(at) is some(piece) and piece.comes_to(outcome, @known)
  proved require if outcome is :needs(need) {
    @holes.get(need) is some(waiters) and waiters.has(id)
  }

  claim @pieces.ids == old @pieces.ids and identical(@holes, old @holes)
  claim if old outcome is :failed(_) { @pieces.items[at].state is :failed(_) }

  spec was = @pieces.items + @dropped
  spec reached = outcome
  @total_steps += Int(outcome.is_step())
  piece = @pieces.at(id).after_move(outcome, @sweeps.latest)
  spec moved = piece

  if @ready.last() == id { _ = @ready.pop() }
  if piece.state is :ready(_) { @ready.push(id) }
  @pieces.put(id, piece)
  proof moving_keeps_events(was, at, reached, moved, @pieces.items + @dropped, @known)
}

fn Piece.after_move(self, take outcome: Outcome, last_sweep: SweepNumber) -> Piece {
  steps = @steps + Int(outcome.is_step())
  state: State = match take outcome {
    :text(text, weight) => :text(text, weight)
    :becomes(next) | :continues(next) => :ready(next)
    :needs(need) => :waiting(@job(), proof_only(need))
    :blocked(next) => :blocked(next)
    :failed(problem) => :failed(problem)
  }

  Piece { state, steps, last_sweep }
}

// Nobody will read what follows a failure, so nothing more is asked for on its behalf.
fn Render.cut_after_failure(edit self, id: PieceId) {
  spec at = (old @pieces).position(id)
  proved require @pieces.items.get(at) is some(piece) and piece.state is :failed(_)

  @dropped = proof_only(@pieces.items[at + 1..] + @dropped)
  @total_steps -= @pieces.remove_all_after(id).sum(later => later.steps)
}

// Sees to it that the last piece listed as ready really is, and may run.
fn Render.trim_ready(edit self) {
  while @ready.last() is some(last) and not @may_run(last) { _ = @ready.pop() }
}

// Takes the application's reply to one of this render's asks.
pub fn Render.fill(edit self, entry: Entry) {
  claim @sent == old @sent and @known.has(entry.need())
  claim every need: Need {
    @holes.has(need) == ((old @holes).has(need) and need != entry.need())
  }

  need = entry.need()
  waiters = @holes.swap_remove(need) else panic("only what was asked for is answered, and once")
  @own_weight -= need.weight() + waiters.size * weights.waiter
  @known.add(entry)
  prove every piece in @pieces.items {
    if piece.state is :waiting(waiter, other) and other != need { waiter.waits_for(other, @known) }
  } by {
    if piece.state is :waiting(waiter, other) {
      job.keeps_waiting(waiter, other, Held {}, old @known, @known)
    }
  }

  for left, id in reverse waiters {
    invariant every at, piece in @pieces.items {
      if piece.state is :waiting(waiter, other) {
        if other == need {
          waiters[..left].has(@pieces.ids[at])
        } else {
          @holes.get(other) is some(others)
            and others.has(@pieces.ids[at])
            and waiter.waits_for(other, @known)
        }
      }
    }

    if not @pieces.has(id) { continue }  // It came after a failure.
    piece = @pieces.at(id)
    :waiting(waiter, _) = piece.state else panic("a piece waits until its answer comes")
    spec was = @pieces.items + @dropped
    @pieces.put(id, Piece { state: :ready(waiter), steps: piece.steps })
    spec now = @pieces.items + @dropped
    spec at = @pieces.position(id)
    prove every all: Answers { events_of(now, all) == events_of(was, all) } by {
      waking_keeps_events(was, at, now, all)
    }

    @ready.push(id)
  }

  @count_places()
  @trim_ready()
}
