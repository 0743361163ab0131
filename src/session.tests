// Plays random documents on a session, and compares what's heard with the plain renderer in
// model.tests. The tests of batches and of memory, which are beside their parts, use these helpers.
import json
import random { Rng }
import /test/requests
import ./model { Document, Failure, Gap }
import ./protocol { Ask }

fn Session.send(edit self, request: Str) -> List<Message> { @apply(@prepare(request)) }

fn Session.start(edit self, render: Str, template: Str, records: Str? = none) {
  expect @send(requests.render(render, template, records)) == []
}

fn Session.answer(edit self, ask: Int, value: Str) -> List<Message> {
  @send(requests.answer(ask, value))
}

// Gives turns until the session runs out of work, and returns the records that it asked for.
fn Session.settle(edit self) -> List<Text> {
  var asked = List<Text>()
  while @has_work() {
    for message in @work(() => false) {
      if message is :ask(Ask { record: some(name), .. }) { asked.push(name) }
    }
  }

  asked
}

// One render, as its application sees it.
type Client {
  document: Document,
  text: Text = "",
  asked: Set<Text> = Set(),
  answered: Set<Text> = Set(),
  ending: Ending? = none,
  is_canceled: Bool = false,
  is_batch: Bool = false,
}

type Ending = done | failed(Failure)

fn Client.code(self) -> Text {
  match @ending {
    none => "running"
    some(:done) => "done"
    some(:failed(failure)) => failure.code
  }
}

type Question { number: Int, client: Int, subject: Text }

// Plays an application that has several renders on one session. A render's name is its position.
type Application {
  session: Session,
  clients: List<Client> = [],
  questions: List<Question> = [],

  // The batch renders that ought to be waiting, from the earliest, each with its request.
  waiting: List<(Int, Text)> = [],
}

fn Application.send(edit self, request: Str) { @hear(@session.send(request)) }

fn Application.start(edit self, document: Document, is_batch: Bool = false) {
  records = document.enclosed.map(name => {
    "{json.quote(name)}:{document.answer(name) else panic("an enclosed record exists")}"
  })

  template = model.source(document.parts)
  request = requests.render("{@clients.size}", template, "\{{records.join(",")}}", is_batch)

  client = @clients.size
  must_wait = is_batch and not (@waiting.is_empty() and @has_room_for_batch())
  can_wait = @waiting.size < @session.limits.max_waiting
    and @waiting.sum(((_, line)) => line.size) + request.size <= @session.limits.max_waiting_bytes
  if must_wait and can_wait { @waiting.push((client, request)) }
  @clients.push(Client { document, answered: Set.of(document.enclosed), is_batch })
  @send(request)
  if must_wait {
    expect @clients[client].code() == if can_wait { "running" } else { "overloaded" }
  }
}

fn Application.is_waiting(self, client: Int) -> Bool {
  @waiting.any(((other, _)) => other == client)
}

// This goes by what the application has heard, and not by the session's own counts.
fn Application.has_room_for_batch(self) -> Bool {
  unfinished = @clients.count(client => client.is_batch and client.ending is none)
  weight = @session.renders.values.sum(active => active.render.weight())
  unfinished - @waiting.size < @session.limits.max_batch_running
    and weight < @session.limits.max_weight / 2
}

// Starts batch renders as a connection does, and checks that they're just the ones that are due.
fn Application.start_due(edit self) {
  while not @waiting.is_empty() and @has_room_for_batch() {
    (_, request) = @waiting.remove(0)
    expect @session.has_work() and not @session.is_idle() and @session.work(() => false) == []
    expect @session.take_next() == request.bytes
    @hear(@session.apply(@session.prepare_next(request)))
  }

  expect @session.take_next() is none
}

fn Application.answer(edit self, position: Int) {
  question = @questions.swap_remove(position)
  @clients[question.client].answered.add(question.subject)
  @send(match @clients[question.client].document.answer(question.subject) {
    some(value) => requests.answer(question.number, value)
    none => requests.refuse(question.number, model.refusal)
  })
}

// A render that has already ended hears nothing more.
fn Application.cancel(edit self, client: Int) {
  was_running = @clients[client].ending is none
  @waiting.retain(((other, _)) => other != client)
  @send(requests.cancel("{client}"))
  expect not was_running or @clients[client].code() == "canceled"
  @clients[client].is_canceled = @clients[client].is_canceled or was_running
}

fn Application.hear(edit self, messages: [Message]) {
  for message in messages {
    var line = ""
    message.write_line(edit line)
    heard = json.parse(line)
    position = heard.at("render").text().to_int() else panic("an unknown render")
    expect not @is_waiting(position)
    edit client = @clients[position]
    expect client.ending is none

    match heard.at("type").text() {
      "text" => client.text.add(heard.at("text").text())
      "done" => client.ending = :done
      "failed" => client.ending = :failed(failure_of(heard))
      else => {
        subject = subject_of(heard)
        expect client.asked.add(subject) and not client.answered.has(subject)
        expect client.document.read(client.answered).needed.has(subject)
        @questions.push(Question { number: heard.at("ask").int(), client: position, subject })
      }
    }
  }
}

fn failure_of(failed: json.Doc) -> Failure {
  Failure {
    code: failed.at("code").text(),
    message: failed.at("message").text(),
    fragment: failed.at("fragment").opt_text(),
    line: failed.at("line").opt_int(),
    cycle: failed.at("loop").opt_list(name => name.text()),
  }
}

fn subject_of(ask: json.Doc) -> Text {
  if ask.at("fragment").opt_text() is some(name) { return "#{name}" }
  name = ask.at("record").text()
  if ask.at("key").has_value() { "{name}({ask.at("key").json()})" } else { name }
}

// A session that has run out of work has said all that the answers so far allow.
fn Client.expect_up_to_date(self) {
  reading = @document.read(@answered)
  expect @text == reading.text
  match reading.gaps.first() {
    none => expect @ending == :done
    some(:unanswered) => expect @ending is none
    some(:failure(why)) => expect @ending == :failed(why)
  }
}

// It has also asked for all that it can reach, up to any failure.
fn Client.expect_all_asked(self) {
  expect @asked.union(@answered).has_all(@document.read(@answered).due)
}

fn Client.expect_cut_short(self) { expect @document.read(@answered).text.starts_with(@text) }

fn Client.expect_as_far_as_it_can_go(self) {
  reading = @document.read(@answered)
  expect @text == reading.text
  if reading.gaps.first() == :unanswered {
    expect @code() == "unanswered"
  } else {
    @expect_up_to_date()
  }
}

// Renders three documents at once, with answers, turns and perhaps cancels in a random order. It
// calls `check` on each whenever the session runs out of work.
fn play(
  documents: u64,
  order: u64,
  limits: Limits,
  check: fn(Client, Session),
  cancels: Bool = false,
) -> List<Client> {
  var rng = random.new(documents), app = Application { session: Session.new(limits) }
  for _ in 0..3 { app.start(model.random_document(edit rng)) }

  rng = random.new(order)
  while app.session.has_work() or not app.questions.is_empty() {
    if cancels and rng.below(20) == 0 {
      app.cancel(rng.below(app.clients.size))
    } else if app.questions.is_empty() or rng.below(2) == 0 {
      app.hear(app.session.work(() => rng.below(8) == 0))
    } else {
      app.answer(rng.below(app.questions.size))
    }

    // The renders' sets hold the open asks, and keep none that was answered.
    expect app.session.renders.values.sum(active => active.asks.size) == app.session.asks.size

    if app.session.has_work() { continue }
    for client in app.clients { check(client, app.session) }
  }

  expect app.session.is_idle() and app.session.asks.is_empty() and app.session.by_name.is_empty()
  expect app.session.held_back.is_empty() and app.session.weight == 0
  app.clients
}

test "renders agree with the plain renderer, in whatever order they're answered" (
  documents: u64,
  order: u64,
) {
  _ = play(documents, order, Limits {}, (client, _) => {
    client.expect_up_to_date()
    client.expect_all_asked()
  })
}

test "renders agree with the plain renderer when there's little room to work ahead" (
  documents: u64,
  order: u64,
  room: u8,
) {
  limits = Limits { pieces_when_full: room % 12 }
  _ = play(documents, order, limits, (client, _) => client.expect_up_to_date())
}

test "a cancel cuts its own render short, and changes no other" (documents: u64, order: u64) {
  _ = play(documents, order, Limits {}, cancels: true, (client, _) => {
    if client.is_canceled { return client.expect_cut_short() }
    client.expect_up_to_date()
    client.expect_all_asked()
  })
}

test "the limit on steps cuts a document at the same place in any order" (
  documents: u64,
  order: u64,
  max_steps: u8,
) {
  ahead = play(documents, order, Limits { max_steps }, (_, _) => {})
  one_by_one = play(documents, 0, Limits { max_steps, pieces_when_full: 0 }, (_, _) => {})
  for at, client in ahead {
    expect (client.text, client.ending) == (one_by_one[at].text, one_by_one[at].ending)
  }
}

test "a document that fits the limit on steps asks for all that it can reach" (
  documents: u64,
  order: u64,
  max_steps: u8,
) {
  one_by_one = play(documents, 0, Limits { max_steps, pieces_when_full: 0 }, (_, _) => {})
  fitting = one_by_one.filter(client => client.ending == :done).map(client => client.document)
  _ = play(documents, order, Limits { max_steps }, (client, _) => {
    if fitting.has(client.document) { client.expect_all_asked() }
  })
}

test "the random documents end in every way, and most often as done" {
  var endings = Map<Text, Int>()
  for seed in 0..100 {
    for client in play(u64(seed), 0, Limits {}, (_, _) => {}) { endings.increment(client.code()) }
  }

  expect endings.keys().sorted() == [
    "bad_answer", "done", "include_loop", "limit", "refused", "syntax", "wrong_type",
    "zero_divisor",
  ]
  expect endings["done"] > 150
}

test "when no more answers can come, each render fails with the text that it had" (seed: u64) {
  var rng = random.new(seed), app = Application { session: Session.new() }
  for _ in 0..3 { app.start(model.random_document(edit rng)) }
  while app.session.has_work() { app.hear(app.session.work(() => false)) }
  app.hear(app.session.close_input())

  expect app.session.is_idle() and app.session.asks.is_empty()
  for client in app.clients { client.expect_as_far_as_it_can_go() }
}
