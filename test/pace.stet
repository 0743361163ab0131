// Tries applications that read and answer at a pace of their own, on the built server.
import json
import tasks
import ./application { Application, check, try_out }
import ./requests

fn ids(count: Int) -> Text { "\{\"ids\":{json.encode(List.filled_by(count, i => i))}}" }

// Reads nothing until the whole line is sent, like an application with one thread.
fn send_blocking(app: Application, line: Str) {
  outcome = tasks.limit_waits(20s, () => Net.write(app.socket, "{line}\n"))
  check(outcome is :sent, "a send doesn't hang")
}

const pages = `{{for id in ids}}{{page(id)}}` + "\n" + `{{end}}`

// Answers each ask before it reads the next line. Returns how each render ended: with the size of
// its text if it's done, and otherwise with its code.
fn answer_as_read(edit app: Application, renders: Int, page_size: Size) -> List<Text> {
  page = json.quote("x".repeat(page_size))
  var sizes = Map<Text, Int>(), endings = List<Text>()
  while endings.size < renders {
    message = app.receive()
    edit size = sizes.get_or_insert(message.at("render").text(), 0)
    match message.at("type").text() {
      "ask" => send_blocking(app, requests.answer(message.at("ask").int(), page))
      "text" => size += message.at("text").text().size
      "done" => endings.push("{size}")
      else => endings.push(message.at("code").text())
    }
  }

  endings
}

fn blocking_batch(edit app: Application) {
  began = Clock.monotonic()
  for i in 0..100 {
    send_blocking(app, requests.render("{i}", pages, ids(30), batch: true))
  }

  endings = answer_as_read(edit app, 100, 20_000)
  check(endings.all(ending => ending == "600030"), "each is done, with all of its pages")
  check(Clock.monotonic() - began < 5s, "it takes under five seconds")
}

fn blocking_render(edit app: Application) {
  began = Clock.monotonic()
  send_blocking(app, requests.render("a", pages, ids(3000)))
  check(answer_as_read(edit app, 1, 20_000) == ["60003000"], "it's done, with all of its pages")
  check(Clock.monotonic() - began < 5s, "it takes under five seconds")

  send_blocking(app, requests.render("a", pages, ids(3000)))
  ending = answer_as_read(edit app, 1, 200_000)[0]
  check(ending is ("600003000" | "overloaded"), "600 MB of answers are printed or turned away")
  send_blocking(app, requests.render("b", "Hi"))
  check(app.finish() == ("Hi", "done"), "the connection carries on")
}

fn cancel_behind_unread_batch(edit app: Application) {
  records = json.object().text("a", "x".repeat(1000)).finish()
  for i in 1..=20_000 {
    send_blocking(app, requests.render("r{i}", `{{a}}`, records, batch: true))
  }

  send_blocking(app, requests.cancel("r20000"))
  send_blocking(app, requests.render("now", "Hi"))
  _ = tasks.sleep(3s)

  var done = Set<Text>(), is_canceled = false
  while done.size + Int(is_canceled) < 20_001 {
    message = app.receive()
    render = message.at("render").text()
    if render == "r20000" {
      is_canceled = message.at("code").opt_text() == "canceled"
      check(is_canceled, "the canceled letter sends nothing else")
    } else if message.at("type").text() != "text" {
      check(message.at("type").text() == "done", "the others are done")
      check(render != "r10000" or done.has("now"), "the urgent render doesn't wait for the batch")
      done.add(render)
    }
  }
}

fn shop_record(name: Str, key: Int) -> Text {
  if name == "product" { return json.object().text("name", "p{key}").finish() }
  lines = json.encode(List.filled_by(3, at => 10 * key + at))
  json.object().raw("lines", lines).raw("open", "true").int("buyer", key).finish()
}

const never_woken = tasks.Notify.new()

// Answers each ask 10 ms after it arrives. Returns the text, and how many asks there were.
fn statement(edit app: Application, template: Str) -> (Text, Int) {
  deadline = Clock.monotonic() + 5s
  app.send(requests.render("a", template, ids(10_000)))
  var due = Deque<(MonotonicTime, Int, Text)>(), text = "", asks = 0
  loop {
    check(Clock.monotonic() < deadline, "it takes under five seconds")
    while due.first() is some((time, ask, value)) and time <= Clock.monotonic() {
      app.answer(ask, value)
      due.pop_front()
    }

    if app.connection.wait_for_input_or(never_woken, 1ms, () => false) is not :input { continue }
    message = app.receive()
    match message.at("type").text() {
      "text" => text.add(message.at("text").text())
      "ask" => {
        value = shop_record(message.at("record").text(), message.at("key").int())
        due.push_back((Clock.monotonic() + 10ms, message.at("ask").int(), value))
        asks += 1
      }
      other => {
        check(other == "done", "it's done")
        return (text, asks)
      }
    }
  }
}

fn long_statements(edit app: Application) {
  ending = "\n" + `{{end}}{{end}}`
  nested = `{{for id in ids}}{{for sku in order(id).lines}}{{product(sku).name}}` + ending
  lines = List.filled_by(30_000, at => "p{at / 3 * 10 + at % 3}\n").join("")
  check(statement(edit app, nested) == (lines, 40_000), "each line of each order is there")

  branching = `{{for id in ids}}{{if order(id).open}}{{product(order(id).buyer).name}}` + ending
  buyers = List.filled_by(10_000, at => "p{at}\n").join("")
  check(statement(edit app, branching) == (buyers, 20_000), "each order's buyer is there")
}

fn main() {
  application.with_server(port => {
    try_out(port, blocking_batch)
    try_out(port, blocking_render)
    try_out(port, cancel_behind_unread_batch)
    try_out(port, long_statements)
  })
}
