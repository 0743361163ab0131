// The renders of one connection. This routes each answer to the render that asked, gives turns to
// those that have work, and holds batch renders until there's room for them. It never waits.
part session_batch, session_memory

import idmap { IdMap }
import ./answers { Answers, Entry, Need, RecordName, Reply }
import ./backlog { Backlog, Waiting }
import ./limits { Limits }
import ./parse
import ./problem { Interruption, Problem }
import ./protocol { Chunk, Done, Message, Start, Violation }
import ./render { Render }
import ./turns { Turns }

type Active {
  name: Text,
  render: Render,
  asks: Set<Int> = Set(),
  is_queued: Bool = false,
  weight: Int = 0,  // what the session has counted for it
}

type ActiveId = idmap.Id<Active>

data OpenAsk { asker: ActiveId, need: Need }

pub type Session {
  limits: Limits,
  renders: IdMap<Active> = IdMap(),
  by_name: Map<Text, ActiveId> = Map(),
  weight: Int = 0,

  // The batch renders that are running, and those that haven't started.
  batch: Set<ActiveId> = Set(),
  backlog: Backlog = Backlog.new(),

  // The renders that have work. One that ends while it's here is skipped.
  queued: Turns<ActiveId> = turns.new(),

  // The renders that would work ahead if there were room. Another render may be the one to make it.
  held_back: Set<ActiveId> = Set(),

  // Asks are numbered for the whole connection, so a late answer to a render that has ended can't
  // reach a new one with the same name.
  asks: Map<Int, OpenAsk> = Map(),
  last_ask: Int = 0,

  // False once the application has closed its sending side, so that no more answers can come.
  pub readonly is_input_open: Bool = true,
}
  claim every id in @batch { @renders.has(id) }
  claim every pub method {
    if (old self).forgets_none() { @forgets_none() }
  }

// A render that has work is in a queue, or is held back if all that it can do is work ahead.
// None rests once the input is closed.
spec fn Session.is_scheduled(self, id: ActiveId) -> Bool {
  active = @renders.get(id) else return true
  if active.is_queued { return @queued.has(id) }
  @is_input_open
    and not active.render.has_work(false)
    and (@held_back.has(id) or not active.render.has_work(true))
}

spec fn Session.forgets_none(self) -> Bool {
  every id: ActiveId { @is_scheduled(id) }
}

spec fn Session.forgets_none_but(self, changed: ActiveId) -> Bool {
  every id: ActiveId {
    if id == changed {
      @renders.get(id)?.is_queued != true or @queued.has(id)
    } else {
      @is_scheduled(id)
    }
  }
}

pub fn Session.new(limits: Limits = Limits {}) -> Session {
  claim result.forgets_none()

  Session { limits }
}

pub fn Session.is_idle(self) -> Bool { @renders.size() == 0 and @backlog.is_empty() }

pub fn Session.has_work(self) -> Bool {
  // It only rests when every render does, and under half full that includes working ahead.
  claim if @forgets_none() and not result {
    every id: ActiveId {
      if @renders.get(id) is some(active) {
        not active.render.has_work(@weight < @limits.max_weight / 2)
      }
    }
  }

  // Nor does it rest while a batch render could start, or leave one running that can't be answered.
  claim if not result { @backlog.items().is_empty() or @is_full_for_batch() }
  claim if @forgets_none() and not result and not @is_input_open {
    every id: ActiveId { not @renders.has(id) }
  }

  not @queued.is_empty() or @can_resume_one() or @can_start_next()
}

fn Session.can_resume_one(self) -> Bool { not @held_back.is_empty() and @may_work_ahead() }

// A request that has been parsed and checked, and is ready to apply.
pub type Command =
  | start(name: Text, render: Render, is_batch: Bool)
  | wait(Waiting)
  | reject(name: Text, problem: Problem)
  | fill(ask: Int, entry: Entry)
  | cancel(ActiveId)
  | cancel_waiting(name: Text)
  | ignore

// Does the part of a request that takes time in proportion to its size. This changes nothing, so it
// can run on another thread. Apply its result before anything else happens to the session.
pub fn Session.prepare(self, line: [u8]) -> Command fails Violation {
  match protocol.parse_request(line) {
    :render(start) => @prepare_render(start, line)
    :answer(answer) => @prepare_reply(answer.ask, :json(answer.value.text()))
    :refuse(refusal) => @prepare_reply(refusal.ask, :refusal(refusal.reason))
    :cancel(cancel) if @backlog.has(cancel.render) => :cancel_waiting(cancel.render)

    // The render may have ended while this was on the way.
    :cancel(cancel) => :cancel(@by_name.get(cancel.render) else return :ignore)
  }
}

fn Session.prepare_render(self, start: Start, line: [u8]) -> Command fails Violation {
  // Only a batch render waits, and it never passes one that's waiting.
  claim if succeeds {
    (result is :wait(_))
      == (start.batch == true and (not @backlog.items().is_empty() or @is_full_for_batch()))
  }

  name = start.render
  if @by_name.has(name) {
    fail Violation { message: "the render \"{name}\" is still running" }
  }

  if @backlog.has(name) {
    fail Violation { message: "the render \"{name}\" is still waiting" }
  }

  must_wait = start.batch == true and not (@backlog.is_empty() and @has_room_for_batch())
  if must_wait { :wait(Waiting { name, line }) } else { @prepare_start(start) }
}

fn Session.prepare_start(self, start: Start) -> Command {
  parsed = parse.parse(start.template) catch e {
    return :reject(start.render, Problem { fault: :syntax(e.message), line: e.line })
  }

  var known = Answers.new()
  for record, value in start.records {
    known.add(Entry(:record(RecordName { name: record }), :json(value.text())))
  }

  :start(start.render, Render.new(parsed, known, @limits), start.batch == true)
}

fn Session.prepare_reply(self, number: Int, reply: Reply) -> Command fails Violation {
  if not 1 <= number <= @last_ask { fail Violation { message: "there has been no ask {number}" } }

  // The application can't know that a render ended while its answer was on the way.
  ask = @asks.get(number) else return :ignore
  :fill(number, Entry(ask.need, reply))
}

pub fn Session.apply(edit self, take command: Command) -> List<Message> {
  match take command {
    :start(name, render, is_batch) => {
      id = @renders.add(Active { name, render })
      @by_name[name] = id
      if is_batch { @batch.add(id) }
      @carry_on(id)
    }
    :wait(waiting) => {
      if not @backlog.has_room_for(waiting, @limits) {
        return [protocol.interruption(waiting.name, :backlog_full)]
      }

      @backlog.push(waiting)
      []
    }
    :reject(name, problem) => [protocol.failure(name, problem)]
    :fill(number, entry) => {
      ask = @asks.swap_remove(number) else panic("the ask was open when this was prepared")
      edit active = @renders.at(ask.asker)
      active.asks.swap_remove(number)
      active.render.fill(entry)
      @carry_on(ask.asker)
    }
    :cancel(id) => [@interrupt(id, :canceled)]
    :cancel_waiting(name) => {
      @backlog.remove(name)
      [protocol.interruption(name, :canceled)]
    }
    :ignore => []
  }
}

// Follows every change to a render. It queues the render if that has work, or ends it if it has
// grown past the connection's limit or would wait forever.
fn Session.carry_on(edit self, id: ActiveId) -> List<Message> {
  claim if (old self).forgets_none_but(id) { @forgets_none() }

  weight = @renders.at(id).render.weight()
  @weight += weight - replace(edit @renders.at(id).weight, weight)
  if @weight > @limits.max_weight {
    return [@interrupt(id, if @batch.has(id) { :batch_overloaded } else { :overloaded })]
  }

  render = @renders.at(id).render
  if render.has_work(@may_work_ahead()) {
    @enqueue(id)
  } else if not @is_input_open {
    return [@interrupt(id, :unanswered)]
  } else if render.has_work(true) {
    @held_back.add(id)
  }

  []
}

fn Session.enqueue(edit self, id: ActiveId) {
  claim if (old self).forgets_none_but(id) { @forgets_none() }

  if replace(edit @renders.at(id).is_queued, true) { return }
  @queued.add(id, if @batch.has(id) { :batch } else { :others })
}

// Gives the next render a turn, unless a batch render has to start first.
pub fn Session.work(
  edit self,
  is_time_up: fn() -> Bool,
  is_batch_held: Bool = false,
) -> List<Message> {
  if @can_start_next() { return [] }

  // They resume one at a time, since the first few may use up the room again.
  if @can_resume_one() {
    resumed = @held_back.key_at(0)
    @held_back.swap_remove(resumed)
    @enqueue(resumed)
  }

  prove if (old self).forgets_none() { @forgets_none() }
  id = @queued.take_next(is_batch_held) else return []
  may_work_ahead = @may_work_ahead()
  edit active = @renders.get(id) else return []
  active.is_queued = false
  turn = active.render.take_turn(may_work_ahead, is_time_up)

  var messages = List<Message>()
  if not turn.text.is_empty() {
    messages.push(:text(Chunk { render: active.name, text: turn.text }))
  }

  for need in turn.needs {
    invariant if (old self).forgets_none() { @forgets_none_but(id) }

    @last_ask += 1
    @asks[@last_ask] = OpenAsk { asker: id, need }
    active.asks.add(@last_ask)
    messages.push(protocol.ask(active.name, @last_ask, need))
  }

  match turn.ending {
    none => messages.append(@carry_on(id))
    some(:done) => messages.push(:done(Done { render: @remove(id) }))
    some(:failed(problem)) => messages.push(protocol.failure(@remove(id), problem))
  }

  messages
}

// From now on a render fails as soon as it can do no more without an answer. That makes room for a
// batch to go on, even while other renders are busy.
pub fn Session.close_input(edit self) -> List<Message> {
  stuck = @renders.ids().filter(id => not @renders.at(id).is_queued)
  var messages = List<Message>()
  for at, id in stuck {
    invariant if (old self).forgets_none() { @forgets_none() }
    invariant every other: ActiveId {
      if @renders.get(other)?.is_queued == false { stuck[at..].has(other) }
    }

    messages.push(@interrupt(id, :unanswered))
  }

  @is_input_open = false
  messages
}

// Ends every render, running or waiting.
pub fn Session.abandon(edit self) -> List<Message> {
  var messages = @renders.ids().map(id => @interrupt(id, :abandoned))
  while @backlog.pop() is some(waiting) {
    invariant if (old self).forgets_none() { @forgets_none() }

    messages.push(protocol.interruption(waiting.name, :abandoned))
  }

  messages
}

fn Session.interrupt(edit self, id: ActiveId, why: Interruption) -> Message {
  protocol.interruption(@remove(id), why)
}

// Forgets a render and its open asks, and returns its name.
fn Session.remove(edit self, id: ActiveId) -> Text {
  claim if (old self).forgets_none_but(id) { @forgets_none() }

  active = @renders.remove(id) else panic("a render ends once")
  @by_name.swap_remove(active.name)
  @held_back.swap_remove(id)
  @batch.swap_remove(id)
  @weight -= active.weight
  for number in active.asks { @asks.swap_remove(number) }
  active.name
}
