// Tries the longest sums, the deepest expressions and the largest columns on the built server.
import json
import ./application { Application, check, try_out }
import ./requests

fn start_prices(edit app: Application, count: Int) {
  keys = json.encode(List.filled_by(count, i => i + 1))
  app.send(requests.render("a", `{{sum(price(k) for k in ks)}}`, "\{\"ks\":{keys}}"))
}

fn answered_backward(edit app: Application) {
  for (count, total) in [(1000, "10.00"), (8000, "80.00")] {
    start_prices(edit app, count)
    asks = List.filled_by(count, _ => app.next_ask().1)
    for ask in reverse asks { app.answer(ask, "0.01") }
    check(app.finish() == (total, "done"), "every price is asked for at once, and counted")
  }
}

fn answered_as_asked(edit app: Application) {
  began = Clock.monotonic()
  start_prices(edit app, 100_000)
  for _ in 0..100_000 { app.answer(app.next_ask().1, "0.01") }
  check(app.finish() == ("1000.00", "done"), "every price is counted")
  check(Clock.monotonic() - began < 10s, "it takes under ten seconds")
}

fn runaway_sum(edit app: Application) {
  template = `{{sum(sum(sum(1 for c in xs) for b in xs) for a in xs)}}`
  began = Clock.monotonic()
  app.send(requests.render("a", template, "\{\"xs\":{json.encode(List.filled(1000, 1))}}"))
  app.send(requests.render("b", "Hi"))
  check(app.finish() == ("Hi", "done"), "another render gets past it")
  check(Clock.monotonic() - began < 1s, "that takes under a second")
  check(app.finish() == ("", "limit"), "it's stopped in the end")
}

// Each of 96 names, in three fragments, adds 500 to the one before it.
fn deepest_expression(edit app: Application) {
  opening = (`{{with n=n` + "+1".repeat(500) + `}}`).repeat(32)
  ending = `{{end}}`.repeat(32)
  app.send(requests.render("a", opening + `{{include "b"}}` + ending))
  for inside in [`{{include "c"}}`, `{{n}}`] {
    app.answer(app.receive().at("ask").int(), json.quote(opening + inside + ending))
  }

  app.answer(app.next_ask().1, "0.5")
  check(app.finish() == ("48000.5", "done"), "it's worked out")
}

// Cuts a text that nearly fills a line to the widest column, 20,000 times, behind a hole.
fn largest_columns(edit app: Application) {
  xs = json.encode(List.filled(20_000, 0))
  records = json.object().text("long", "😀".repeat(1_000_000)).raw("xs", xs).finish()
  template = `{{p(100)}}{{for x in xs}}{{right(long, 200)}}{{end}}`
  began = Clock.monotonic()
  app.send(requests.render("a", template, records))
  check(app.finish() == ("200" + "😀".repeat(200 * 20_000), "done"), "each has 200 characters")
  check(Clock.monotonic() - began < 10s, "the rest of the text costs no time")
}

// Compares a text of four million digits 50 times in one tag.
fn longest_numeral(edit app: Application) {
  records = json.object().text("a", "1".repeat(4_000_000)).finish()
  app.send(requests.render("a", `{{if ` + "a < a or ".repeat(50) + `a > 2}}Y{{end}}`, records))
  app.send(requests.render("b", "Hi"))
  check(app.finish() == ("Hi", "done"), "another render gets past it")
  check(app.finish() == ("Y", "done"), "it counts as a number")
}

fn main() {
  application.with_server(port => {
    try_out(port, answered_backward)
    try_out(port, answered_as_asked)
    try_out(port, runaway_sum)
    try_out(port, deepest_expression)
    try_out(port, largest_columns)
    try_out(port, longest_numeral)
  })
}
