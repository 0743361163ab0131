import json
import random { Rng }
import tasks
import /test/requests
import ./model { Document, Failure, Gap }
import ./protocol { Ask }

// One render, as its application sees it.
type Client {
  document: Document,
  text: Text = "",
  asked: Set<Text> = Set(),
  answered: Set<Text> = Set(),
  ending: Ending? = none,
  is_canceled: Bool = false,
  is_batch: Bool = false,
}

type Ending = done | failed(Failure)

fn Client.code(self) -> Text {
  match @ending {
    none => "running"
    some(:done) => "done"
    some(:failed(failure)) => failure.code
  }
}

type Question { number: Int, client: Int, subject: Text }

// Plays an application that has several renders on one session. A render's name is its position.
type Application {
  session: Session,
  clients: List<Client> = [],
  questions: List<Question> = [],

  // The batch renders that ought to be waiting, from the earliest, each with its request.
  waiting: List<(Int, Text)> = [],
}

fn Session.send(edit self, request: Str) -> List<Message> { @apply(@prepare(request)) }

fn Application.send(edit self, request: Str) { @hear(@session.send(request)) }

fn Application.start(edit self, document: Document, is_batch: Bool = false) {
  records = document.enclosed.map(name => {
    "{json.quote(name)}:{document.answer(name) else panic("an enclosed record exists")}"
  })

  template = model.source(document.parts)
  request = requests.render("{@clients.size}", template, "\{{records.join(",")}}", is_batch)

  client = @clients.size
  must_wait = is_batch and not (@waiting.is_empty() and @has_room_for_batch())
  can_wait = @waiting.size < @session.limits.max_waiting
    and @waiting.sum(((_, line)) => line.size) + request.size <= @session.limits.max_waiting_bytes
  if must_wait and can_wait { @waiting.push((client, request)) }
  @clients.push(Client { document, answered: Set.of(document.enclosed), is_batch })
  @send(request)
  if must_wait {
    expect @clients[client].code() == if can_wait { "running" } else { "overloaded" }
  }
}

fn Application.is_waiting(self, client: Int) -> Bool {
  @waiting.any(((other, _)) => other == client)
}

// This goes by what the application has heard, and not by the session's own counts.
fn Application.has_room_for_batch(self) -> Bool {
  unfinished = @clients.count(client => client.is_batch and client.ending is none)
  weight = @session.renders.values.sum(active => active.render.weight())
  unfinished - @waiting.size < @session.limits.max_batch_running
    and weight < @session.limits.max_weight / 2
}

// Starts batch renders as a connection does, and checks that they're just the ones that are due.
fn Application.start_due(edit self) {
  while not @waiting.is_empty() and @has_room_for_batch() {
    (_, request) = @waiting.remove(0)
    expect @session.has_work() and not @session.is_idle() and @session.work(() => false) == []
    expect @session.take_next() == request.bytes
    @hear(@session.apply(@session.prepare_next(request)))
  }

  expect @session.take_next() is none
}

fn Application.answer(edit self, position: Int) {
  question = @questions.swap_remove(position)
  @clients[question.client].answered.add(question.subject)
  @send(match @clients[question.client].document.answer(question.subject) {
    some(value) => requests.answer(question.number, value)
    none => requests.refuse(question.number, model.refusal)
  })
}

// A render that has already ended hears nothing more.
fn Application.cancel(edit self, client: Int) {
  was_running = @clients[client].ending is none
  @waiting.retain(((other, _)) => other != client)
  @send(requests.cancel("{client}"))
  expect not was_running or @clients[client].code() == "canceled"
  @clients[client].is_canceled = @clients[client].is_canceled or was_running
}

fn Application.hear(edit self, messages: [Message]) {
  for message in messages {
    var line = ""
    message.write_line(edit line)
    heard = json.parse(line)
    position = heard.at("render").text().to_int() else panic("an unknown render")
    expect not @is_waiting(position)
    edit client = @clients[position]
    expect client.ending is none

    match heard.at("type").text() {
      "text" => client.text.add(heard.at("text").text())
      "done" => client.ending = :done
      "failed" => client.ending = :failed(failure_of(heard))
      else => {
        subject = subject_of(heard)
        expect client.asked.add(subject) and not client.answered.has(subject)
        expect client.document.read(client.answered).needed.has(subject)
        @questions.push(Question { number: heard.at("ask").int(), client: position, subject })
      }
    }
  }
}

fn failure_of(failed: json.Doc) -> Failure {
  Failure {
    code: failed.at("code").text(),
    message: failed.at("message").text(),
    fragment: failed.at("fragment").opt_text(),
    line: failed.at("line").opt_int(),
    cycle: failed.at("loop").opt_list(name => name.text()),
  }
}

fn subject_of(ask: json.Doc) -> Text {
  if ask.at("fragment").opt_text() is some(name) { return "#{name}" }
  name = ask.at("record").text()
  if ask.at("key").has_value() { "{name}({ask.at("key").json()})" } else { name }
}

// A session that has run out of work has said all that the answers so far allow.
fn Client.expect_up_to_date(self) {
  reading = @document.read(@answered)
  expect @text == reading.text
  match reading.gaps.first() {
    none => expect @ending == :done
    some(:unanswered) => expect @ending is none
    some(:failure(why)) => expect @ending == :failed(why)
  }
}

// It has also asked for all that it can reach, up to any failure.
fn Client.expect_all_asked(self) {
  expect @asked.union(@answered).has_all(@document.read(@answered).due)
}

fn Client.expect_cut_short(self) { expect @document.read(@answered).text.starts_with(@text) }

// Renders three documents at once, with answers, turns and perhaps cancels in a random order. It
// calls `check` on each whenever the session runs out of work.
fn play(
  documents: u64,
  order: u64,
  limits: Limits,
  check: fn(Client, Session),
  cancels: Bool = false,
) -> List<Client> {
  var rng = random.new(documents), app = Application { session: Session.new(limits) }
  for _ in 0..3 { app.start(model.random_document(edit rng)) }

  rng = random.new(order)
  while app.session.has_work() or not app.questions.is_empty() {
    if cancels and rng.below(20) == 0 {
      app.cancel(rng.below(app.clients.size))
    } else if app.questions.is_empty() or rng.below(2) == 0 {
      app.hear(app.session.work(() => rng.below(8) == 0))
    } else {
      app.answer(rng.below(app.questions.size))
    }

    // The renders' sets hold the open asks, and keep none that was answered.
    expect app.session.renders.values.sum(active => active.asks.size) == app.session.asks.size

    if app.session.has_work() { continue }
    for client in app.clients { check(client, app.session) }
  }

  expect app.session.is_idle() and app.session.asks.is_empty() and app.session.by_name.is_empty()
  expect app.session.held_back.is_empty() and app.session.weight == 0
  app.clients
}

test "renders agree with the plain renderer, in whatever order they're answered" (
  documents: u64,
  order: u64,
) {
  _ = play(documents, order, Limits {}, (client, _) => {
    client.expect_up_to_date()
    client.expect_all_asked()
  })
}

test "they still agree when there's little room to work ahead" (
  documents: u64,
  order: u64,
  room: u8,
) {
  limits = Limits { max_pieces: room % 12 }
  _ = play(documents, order, limits, (client, _) => client.expect_up_to_date())
}

test "a cancel cuts its own render short, and the others still agree" (documents: u64, order: u64) {
  _ = play(documents, order, Limits {}, cancels: true, (client, _) => {
    if client.is_canceled { return client.expect_cut_short() }
    client.expect_up_to_date()
    client.expect_all_asked()
  })
}

test "the limit on steps cuts a document at the same place in any order" (
  documents: u64,
  order: u64,
  max_steps: u8,
) {
  ahead = play(documents, order, Limits { max_steps }, (_, _) => {})
  one_by_one = play(documents, 0, Limits { max_steps, max_pieces: 0 }, (_, _) => {})
  for at, client in ahead {
    expect (client.text, client.ending) == (one_by_one[at].text, one_by_one[at].ending)
  }
}

test "a document that fits the limit on steps asks for all that it can reach" (
  documents: u64,
  order: u64,
  max_steps: u8,
) {
  one_by_one = play(documents, 0, Limits { max_steps, max_pieces: 0 }, (_, _) => {})
  fitting = one_by_one.filter(client => client.ending == :done).map(client => client.document)
  _ = play(documents, order, Limits { max_steps }, (client, _) => {
    if fitting.has(client.document) { client.expect_all_asked() }
  })
}

test "the random documents end in every way, and most often as done" {
  var endings = Map<Text, Int>()
  for seed in 0..100 {
    for client in play(u64(seed), 0, Limits {}, (_, _) => {}) { endings.increment(client.code()) }
  }

  expect endings.keys().sorted() == [
    "bad_answer", "done", "include_loop", "limit", "refused", "syntax", "wrong_type",
    "zero_divisor",
  ]
  expect endings["done"] > 150
}

test "when no more answers can come, each render fails with the text that it had" (seed: u64) {
  var rng = random.new(seed), app = Application { session: Session.new() }
  for _ in 0..3 { app.start(model.random_document(edit rng)) }
  while app.session.has_work() { app.hear(app.session.work(() => false)) }
  app.hear(app.session.close_input())

  expect app.session.is_idle() and app.session.asks.is_empty()
  for client in app.clients { client.expect_as_far_as_it_can_go() }
}

fn Client.expect_as_far_as_it_can_go(self) {
  reading = @document.read(@answered)
  expect @text == reading.text
  if reading.gaps.first() == :unanswered {
    expect @code() == "unanswered"
  } else {
    @expect_up_to_date()
  }
}

// Sends eight documents, most of them in a batch, among answers, turns and cancels in a random
// order.
fn play_batch(documents: u64, order: u64, limits: Limits) -> List<Client> {
  var source = random.new(documents), rng = random.new(order)
  var app = Application { session: Session.new(limits) }
  while app.clients.size < 8 or app.session.has_work() or not app.questions.is_empty() {
    match rng.below(20) {
      0 if not app.clients.is_empty() => app.cancel(rng.below(app.clients.size))
      1..=6 if app.clients.size < 8 =>
        app.start(model.random_document(edit source), is_batch: rng.below(4) > 0)
      7..=12 if not app.questions.is_empty() => app.answer(rng.below(app.questions.size))
      else => app.hear(app.session.work(() => rng.below(8) == 0))
    }

    app.start_due()
    if not app.session.has_work() { app.expect_at_rest() }
  }

  expect app.clients.all(client => client.ending is not none)
  expect app.session.is_idle() and app.session.batch.is_empty() and app.session.weight == 0
  app.clients
}

fn Application.expect_at_rest(self) {
  for at, client in @clients {
    if @is_waiting(at) { continue }
    if client.is_canceled or client.code() == "overloaded" {
      client.expect_cut_short()
    } else {
      client.expect_up_to_date()
    }
  }
}

type BatchSize = Int where 1 <= it <= 3

test "batch renders start in order as soon as they can, and agree with the plain renderer" (
  documents: u64,
  order: u64,
  max_batch_running: BatchSize,
) {
  clients = play_batch(documents, order, Limits { max_batch_running })
  expect clients.all(client => client.code() != "overloaded")
}

test "they still do when there's little memory, or little room to wait" (
  documents: u64,
  order: u64,
  max_batch_running: BatchSize,
) {
  limits = Limits {
    max_batch_running,
    max_weight: 150_000,
    max_waiting: 3,
    max_waiting_bytes: 4000,
  }

  _ = play_batch(documents, order, limits)
}

test "each waiting render gets its turn, whenever the sending side is closed" (
  documents: u64,
  turns: u8,
  max_batch_running: BatchSize,
) {
  var rng = random.new(documents)
  var app = Application { session: Session.new(Limits { max_batch_running }) }
  for _ in 0..6 {
    app.start(model.random_document(edit rng), is_batch: rng.below(4) > 0)
  }

  for _ in 0..turns % 16 {
    app.hear(app.session.work(() => rng.below(8) == 0))
    app.start_due()
  }

  app.hear(app.session.close_input())
  while app.session.has_work() {
    app.start_due()
    app.hear(app.session.work(() => rng.below(8) == 0))
  }

  expect app.session.is_idle() and app.session.asks.is_empty()
  for client in app.clients { client.expect_as_far_as_it_can_go() }
}

test "a busy render doesn't hold up a batch once the sending side is closed" {
  var session = Session.new(Limits { max_batch_running: 1 })
  for (name, template) in [("stuck", `{{x}}`), ("next", "")] {
    expect session.send(requests.render(name, template, batch: true)) == []
  }

  expect session.settle() == ["x"]
  session.start("busy", `{{1}}`.repeat(1000))
  expect session.close_input() == [protocol.interruption("stuck", :unanswered)]
  expect session.take_next() is some(line) and line.contains("next")
}

fn Session.start(edit self, render: Str, template: Str, records: Str? = none) {
  expect @send(requests.render(render, template, records)) == []
}

fn Session.answer(edit self, ask: Int, value: Str) -> List<Message> {
  @send(requests.answer(ask, value))
}

test "a long render doesn't hold up a short one that starts after it" {
  var session = Session.new()
  for (render, template) in [("long", `{{1}}`.repeat(10_000)), ("short", "text")] {
    session.start(render, template)
  }

  _ = session.work(() => false)
  expect session.work(() => false).last() == :done(Done { render: "short" })
}

test "a render that's short of memory is cut short, but never wrong" (
  documents: u64,
  order: u64,
  kilobytes: u8,
) {
  for client in play(documents, order, Limits { max_weight: 1024 * Int(kilobytes) }, (_, _) => {}) {
    if client.code() == "overloaded" {
      client.expect_cut_short()
    } else {
      client.expect_up_to_date()
    }
  }
}

test "whenever the connection is under half full, all that can be asked for has been" (
  documents: u64,
  order: u64,
) {
  // Three documents often start at between half of this and all of it.
  max_weight = 150_000
  _ = play(documents, order, Limits { max_weight }, cancels: true, (client, session) => {
    if client.is_canceled or client.code() == "overloaded" { return client.expect_cut_short() }
    client.expect_up_to_date()
    weight = session.renders.values.sum(active => active.render.weight())
    if weight < max_weight / 2 { client.expect_all_asked() }
  })
}

test "an answer that's too heavy fails its own render, and gives its room back" {
  var session = Session.new(Limits { max_weight: 100_000 })
  for render in ["a", "b"] {
    session.start(render, `{{x}}`)
    _ = session.work(() => false)
  }

  heavy = json.quote("x".repeat(100_000))
  expect session.answer(1, heavy) == [protocol.interruption("a", :overloaded)]
  expect session.answer(2, json.quote("x".repeat(90_000))) == []
  while session.has_work() {
    expect session.work(() => false).all(message => message is not :failed(_))
  }

  expect session.is_idle()
}

test "an overloaded render's message mentions `batch`, unless it's in one" {
  batch = each(true, false)
  var session = Session.new(Limits { max_weight: 100_000 })
  request = requests.render("a", "x".repeat(100_000), batch: batch)
  [:failed(failure)] = session.send(request) else panic("it's too heavy")
  expect failure.code == "overloaded" and failure.message.contains("batch") == not batch
}

// Gives turns until the session runs out of work, and returns the records that it asked for.
fn Session.settle(edit self) -> List<Text> {
  var asked = List<Text>()
  while @has_work() {
    for message in @work(() => false) {
      if message is :ask(Ask { record: some(name), .. }) { asked.push(name) }
    }
  }

  asked
}

type Exit = canceled | refused | done

test "renders work ahead again once the connection is back under half full" {
  var session = Session.new(Limits { max_weight: 100_000 })
  session.start("big", `{{hole}}` + "x".repeat(60_000))
  expect session.settle() == ["hole"]
  session.start("small", `{{a}} {{b}}`)
  session.start("other", `{{c}} {{d}}`)
  session.start("gone", `{{e}} {{f}}`)
  expect session.settle() == ["a", "c", "e"]
  _ = session.send(requests.cancel("gone"))
  expect session.settle() == []

  _ = match each(Exit.all) {
    :canceled => session.send(requests.cancel("big"))
    :refused => session.send(requests.refuse(1))
    :done => session.answer(1, "1")
  }

  expect session.settle().sorted() == ["b", "d"]
}

test "statements that have sent their rows leave a later render room to work ahead" {
  template = `{{head}}{{for r in rows}}{{r}},{{end}}{{foot}}`
  records = "\{\"rows\":{json.encode(List.filled(100, 1))}}"
  var session = Session.new(Limits { max_weight: 1 << 20 })
  for at in 0..10 {
    session.start("{at}", template, records)
    expect session.settle() == ["head", "foot"]
    expect session.answer(2 * at + 1, `"H"`) == []
    expect session.settle() == []
  }

  session.start("last", `{{a}} {{b}} {{c}}`)
  expect session.settle() == ["a", "b", "c"]
}

// Starts `count` statements, each a header and then its rows, and returns how they end. The header
// is `depth` withs around a record. It's answered at once, or only when the session rests.
fn statement_endings(count: Int, rows: Int, depth: Int, is_slow: Bool) -> List<Text> {
  header = `{{with a = 1}}`.repeat(depth) + `{{town}}` + `{{end}}`.repeat(depth)
  template = `{{include "header"}}{{for a in list}}{{for b in list}}{{b}}{{end}}{{end}}`
  records = "\{\"list\":{json.encode(List.filled(rows.isqrt(), 0))}}"
  var session = Session.new(Limits { max_weight: 1 << 20 })
  for at in 0..count { session.start("{at}", template, records) }

  var asks = Deque<Ask>(), endings = List<Text>()
  while not session.is_idle() {
    var messages = List<Message>()
    if not (is_slow and session.has_work()) and asks.pop_front() is some(ask) {
      value = if ask.fragment is none { "Leeds" } else { header }
      messages = session.answer(ask.ask, json.quote(value))
    } else {
      messages = session.work(() => false)
    }

    for message in messages {
      match message {
        :ask(ask) => asks.push_back(ask)
        :done(_) => endings.push("done")
        :failed(failure) => endings.push(failure.code)
        :text(_) | :error(_) => {}
      }
    }
  }

  endings
}

test "statements that are done when their headers come at once are also done when they come late" {
  expect statement_endings(4, 400, 6, is_slow: each(false, true)) == List.filled(4, "done")
}

type StatementCount = Int where 1 <= it <= 6
type RowCount = Int where 0 <= it <= 2500
type HeaderDepth = Int where 0 <= it <= 30

// The templates and answers here never weigh a third of the limit, and the rest is work ahead.
test "working ahead never fails a render whose template and answers have room" (
  count: StatementCount,
  rows: RowCount,
  depth: HeaderDepth,
) {
  expect statement_endings(count, rows, depth, is_slow: true) == List.filled(count, "done")
}

// Starts up to 60 renders, under a real limit on memory that's twice the session's. Each is left
// waiting for `never`. Its other asks are answered whenever the session rests, latest first: a
// record with 1, and a fragment with a template that needs `never`.
fn pile_up(template: Str, record: Str = "0") {
  max_weight = 512 << 10
  records = "\{\"list\":{json.encode(List.filled_by(24, i => i))},\"record\":{record}}"
  tasks.isolated(limits: tasks.Limits { memory: 2 * max_weight }, () => {
    var session = Session.new(Limits { max_weight })
    for at in 0..60 {
      _ = session.send(requests.render("{at}", template, records))

      var asks = List<Ask>()
      loop {
        while session.has_work() {
          for message in session.work(() => false) {
            if message is :ask(ask) and ask.record != "never" { asks.push(ask) }
          }
        }

        ask = asks.pop() else break
        _ = session.answer(ask.ask, if ask.fragment is none { "1" } else { `"{{never}}"` })
      }
    }

    expect session.renders.size() > 0
  })
}

fn rows_of(row: Str) -> Text {
  `{{for a in list}}{{for b in list}}` + row + `{{end}}{{end}}`
}

test "renders that worked ahead and then wait again stay within the connection's memory" {
  pile_up(`{{first}}` + rows_of(".") + `{{never}}`)
}

test "so do renders that have sent any share of their work ahead, and hold the rest" {
  set_time_limit(120s)
  total = each(18, 34, 130, 260)
  sent = total * each(3, 4, 5, 7) / 8
  row = each(`{{1}}`, `{{never}}`)
  pile_up(`{{first}}` + `{{1}}`.repeat(sent) + `{{never}}` + row.repeat(total - sent))
}

test "the memory of work ahead is counted, whatever it holds and whatever becomes of it" {
  rows = rows_of(
    each(
      ".",
      `{{record}}`,
      `{{never}}`,
      `{{first}}`,
      `{{with c = b}}`.repeat(8) + `{{never}}` + `{{end}}`.repeat(8),
      `{{if a < 4}}{{f(a)}}{{g(b)}}{{end}}`,
      `{{record * 1 - never * (first + 1e98)}}`,
      `{{money(record, 0, "12345678", "")}}`,
      `{{sum(record * never for c in list)}}`,
      `{{sum(sum(record * 0 + c for c in list if c == 23) for d in list if d or never)}}`,
    )
  )

  // A number has no fields, so `.field` fails once its answer comes, and cuts off what follows.
  template = each(
    `{{never}}` + rows,
    `{{first}}` + rows + `{{never}}`,
    `{{never}}{{first.field}}` + rows,
    `{{never}}{{for i in list}}{{if h(i)}}{{k(i).field}}` + rows + `{{end}}{{end}}`,
  )
  pile_up(template, record: "9".repeat(100))
}

test "so is the memory of any template" {
  part = each(
    ".",
    `{{1}}`,
    `{{1}}.`,
    `{{#}}.`,
    `{{a.b.c.d.e.f.g.h.i.j}}`,
    `{{if 1<1or 1<1or 1<1or 1}}{{end}}`,
    `{{for a,b in c}}{{end}}`,
    `{{with a=b}}{{end}}`,
    `{{1+1+1+1+1+1+1+1+1+1+1+1+1+1+1+1}}`,
    `{{----------------a}}`,
    `{{sum(1for a in b)}}`,
  )
  pile_up(`{{never}}{{if false}}` + part.repeat(each(1, 100)) + `{{end}}`)
}

test "and of any record" {
  item = each("null", "0", `""`, "[]", "[[0]]", `{}`, `{"a":{"b":0}}`, `{"a":0,"a":0}`)
  pile_up(`{{never}}`, record: "[{List.filled(300, item).join(",")}]")
}

test "even the widest columns stay within the connection's memory, wherever they're kept" {
  row = each(
    `{{left(record, 200)}}`,
    `{{with c = right(record, 200)}}{{c}}{{c}}{{c}}{{end}}`,
    `{{if left(record, 200) == never}}{{end}}`,
    `{{with c = left(record, 200)}}{{`
      + "left(c, ".repeat(40)
      + "never"
      + ")".repeat(40)
      + `}}{{end}}`,
    `{{include left(record, 200)}}`,
  )
  pile_up(`{{never}}` + rows_of(row), record: json.quote(each("x", "é", "😀").repeat(200)))
}

test "a batch and the other renders have every second turn, however many each has" {
  var session = Session.new()
  for (render, batch) in [("b1", true), ("b2", true), ("b3", true), ("p1", false), ("p2", false)] {
    expect session.send(requests.render(render, `{{1}}`.repeat(1000), batch: batch)) == []
  }

  is_batch_held = each(false, true)
  turns = List.filled_by(6, _ => {
    [:text(chunk)] = session.work(() => false, is_batch_held) else panic("each turn has some text")
    chunk.render
  })

  expect turns.join(" ") == if is_batch_held { "p1 p2 p1 p2 p1 p2" } else { "p1 b1 p2 b2 p1 b3" }
}
