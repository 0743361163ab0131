// Tries applications that read and answer at a pace of their own, on the built server.
import json
import tasks
import ./application { Application, check, render_request, try_out }

fn batch_request(render: Str, template: Str, records: Str) -> Text {
  request = json.object().text("type", "render").text("render", render).text("template", template)
  request.raw("records", records).raw("batch", "true").finish()
}

fn ids(count: Int) -> Text { "\{\"ids\":{json.encode(List.filled_by(count, i => i))}}" }

// Reads nothing until the whole line is sent, like an application with one thread.
fn send_blocking(app: Application, line: Str) {
  outcome = tasks.limit_waits(20s, () => Net.write(app.socket, "{line}\n"))
  check(outcome is :sent, "a send doesn't hang")
}

const pages = `{{for id in ids}}{{page(id)}}` + "\n" + `{{end}}`

// Answers each ask before it reads the next line. Returns how each render ended: with the size of
// its text if it's done, and otherwise with its code.
fn answer_as_read(edit app: Application, renders: Int, page_size: Size) -> List<Text> {
  page = json.quote("x".repeat(page_size))
  var sizes = Map<Text, Int>(), endings = List<Text>()
  while endings.size < renders {
    message = app.receive()
    edit size = sizes.get_or_insert(message.at("render").text(), 0)
    match message.at("type").text() {
      "ask" => {
        answer = json.object().text("type", "answer").int("ask", message.at("ask").int())
        send_blocking(app, answer.raw("value", page).finish())
      }
      "text" => size += message.at("text").text().size
      "done" => endings.push("{size}")
      else => endings.push(message.at("code").text())
    }
  }

  endings
}

fn blocking_batch(edit app: Application) {
  began = Clock.monotonic()
  for i in 0..100 { send_blocking(app, batch_request("{i}", pages, ids(30))) }
  endings = answer_as_read(edit app, 100, 20_000)
  check(endings.all(ending => ending == "600030"), "each is done, with all of its pages")
  check(Clock.monotonic() - began < 5s, "it takes under five seconds")
}

fn blocking_render(edit app: Application) {
  began = Clock.monotonic()
  send_blocking(app, render_request("a", pages, ids(3000)))
  check(answer_as_read(edit app, 1, 20_000) == ["60003000"], "it's done, with all of its pages")
  check(Clock.monotonic() - began < 5s, "it takes under five seconds")

  send_blocking(app, render_request("a", pages, ids(3000)))
  ending = answer_as_read(edit app, 1, 200_000)[0]
  check(ending is ("600003000" | "overloaded"), "600 MB of answers are printed or turned away")
  send_blocking(app, render_request("b", "Hi"))
  check(app.finish() == ("Hi", "done"), "the connection carries on")
}

fn cancel_behind_unread_batch(edit app: Application) {
  records = json.object().text("a", "x".repeat(1000)).finish()
  for i in 1..=20_000 { send_blocking(app, batch_request("r{i}", `{{a}}`, records)) }
  send_blocking(app, `{"type":"cancel","render":"r20000"}`)
  send_blocking(app, render_request("now", "Hi"))
  _ = tasks.sleep(3s)

  var done = Set<Text>(), is_canceled = false
  while done.size + Int(is_canceled) < 20_001 {
    message = app.receive()
    render = message.at("render").text()
    if render == "r20000" {
      is_canceled = message.at("code").opt_text() == "canceled"
      check(is_canceled, "the canceled letter sends nothing else")
    } else if message.at("type").text() != "text" {
      check(message.at("type").text() == "done", "the others are done")
      check(render != "r10000" or done.has("now"), "the urgent render doesn't wait for the batch")
      done.add(render)
    }
  }
}

fn main() {
  application.with_server(port => {
    try_out(port, blocking_batch)
    try_out(port, blocking_render)
    try_out(port, cancel_behind_unread_batch)
  })
}
