// Tries batches on the built server, at the limits in README.md, and the real ten seconds.
import json
import net
import ./application { Application, check, try_out }
import ./requests

fn expect_failure(edit app: Application, render: Str, code: Str) {
  message = app.receive()
  check(
    message.at("render").text() == render and message.at("code").opt_text() == code,
    "{render} fails next, as {code}",
  )
}

// Starts as many batch renders as may run, and leaves them waiting for an answer.
fn fill_every_place(edit app: Application) {
  for i in 0..100 {
    app.send(requests.render("running {i}", `{{x}}`, batch: true))
  }

  for _ in 0..100 { check(app.next_ask().0 == "x", "the first 100 start") }
}

fn expect_nothing_else(edit app: Application) {
  app.send(requests.render("probe", "Hi"))
  check(app.finish() == ("Hi", "done"), "nothing comes for the renders that wait")
}

fn month_end(edit app: Application) {
  count = 10_000
  letter = json.quote(`{{name}} `.repeat(100))
  for i in 0..count {
    app.connection.send(requests.render("{i}", `{{include "letter"}}`, batch: true) + "\n")
  }

  var texts = Map<Text, Text>(), done_count = 0
  while done_count < count {
    message = app.receive()
    match message.at("type").text() {
      "ask" => {
        value = if message.at("fragment").has_value() { letter } else { `"Ann"` }
        app.answer(message.at("ask").int(), value)
      }
      "text" => texts.get_or_insert(message.at("render").text(), "").add(message.at("text").text())
      other => {
        check(other == "done", "no letter fails")
        done_count += 1
      }
    }
  }

  expected = "Ann ".repeat(100)
  check(texts.size == count and texts.all((_, text) => text == expected), "each has its text")
}

fn most_that_can_wait(edit app: Application) {
  fill_every_place(edit app)
  for i in 0..=100_000 {
    app.connection.send(requests.render("{i}", `{{x}}`, batch: true) + "\n")
  }

  expect_failure(edit app, "100000", "overloaded")
  expect_nothing_else(edit app)

  app.send(requests.cancel("50000"))
  expect_failure(edit app, "50000", "canceled")
  app.send(requests.render("50000", `{{x}}`, batch: true))
  expect_nothing_else(edit app)
}

// A request whose line has exactly this size.
fn padded_request(render: Str, size: Size) -> Text {
  unpadded = requests.render(render, "", batch: true)
  requests.render(render, "x".repeat(size - unpadded.size), batch: true)
}

fn longest_lines_that_can_wait(edit app: Application) {
  fill_every_place(edit app)
  for i in 0..31 { app.send(padded_request("{i}", 4 << 20)) }
  app.send(padded_request("31", (4 << 20) - 100))
  app.send(padded_request("over", 101))
  expect_failure(edit app, "over", "overloaded")
  app.send(padded_request("fits", 100))

  app.send(requests.render("other", `{{a}} {{b}}`))
  check([app.next_ask().0, app.next_ask().0] == ["a", "b"], "they take none of the renders' room")
}

fn application_goes_quiet(edit app: Application) {
  template =
    `{{for a in xs}}{{for b in xs}}{{for c in xs}}{{if a == 0}}x{{end}}{{end}}{{end}}{{end}}`
  records = "\{\"xs\":{json.encode(List.filled(1000, 1))}}"
  for i in 0..100 { app.send(requests.render("{i}", template, records)) }
  closed_at = Clock.monotonic()
  Net.shutdown(app.socket)

  for i in 0..100 { expect_failure(edit app, "{i}", "abandoned") }
  check(10s <= Clock.monotonic() - closed_at < 15s, "that takes about ten seconds")
  _ = app.connection.read_some(1) catch :closed { return }
  panic("expected that the connection closes")
}

fn main() {
  application.with_server(port => {
    try_out(port, month_end)
    try_out(port, most_that_can_wait)
    try_out(port, longest_lines_that_can_wait)
    try_out(port, application_goes_quiet)
  })
}
