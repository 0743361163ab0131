// Tries the built server, for what a simulation can't show: real sockets, and the largest sizes.
import json
import net
import ./application { Application, check, max_line_size, try_out }
import ./requests

fn numbers(count: Int) -> Text { json.encode(List.filled_by(count, i => i)) }

fn many_renders_answered_backward(edit app: Application) {
  count = 10_000
  for i in 0..count { app.send(requests.render("{i}", `{{name}}.`)) }
  asks = List.filled_by(count, _ => app.receive())
  for ask in reverse asks { app.answer(ask.at("ask").int(), ask.at("render").text()) }

  var texts = Map<Text, Text>(), done_count = 0
  while done_count < count {
    message = app.receive()
    if message.at("type").text() == "done" {
      done_count += 1
      continue
    }

    texts.get_or_insert(message.at("render").text(), "").add(message.at("text").text())
  }

  check(texts.size == count and texts.all((name, text) => text == "{name}."), "each has its text")
}

fn long_invoice(edit app: Application) {
  count = 100_000
  template = `{{for sku in skus}}{{price(sku)}},{{end}}`
  app.send(requests.render("a", template, "\{\"skus\":{numbers(count)}}"))
  expected = List.filled_by(count, i => "{2 * i},").join("")
  check(app.finish() == (expected, "done"), "every line is there, in order")
}

fn longest_line(edit app: Application) {
  room = max_line_size - requests.render("a", "").size
  template = `{{1}}`.repeat(room / 5) + "1".repeat(room % 5)
  app.send(requests.render("a", template))
  check(app.finish() == ("1".repeat(room / 5 + room % 5), "done"), "the longest line is taken")
  app.send(requests.render("a", template + "1"))
  check(app.finish() == ("", "error"), "a longer one isn't")
}

fn runaway_render(edit app: Application) {
  template = `{{for a in list}}`.repeat(4) + `{{end}}`.repeat(4)
  runaway = requests.render("a", template, "\{\"list\":{numbers(1000)}}")
  app.send(runaway)
  app.send(requests.render("b", "short"))
  check(app.finish() == ("short", "done"), "another render gets past it")
  app.send(requests.cancel("a"))
  check(app.finish() == ("", "canceled"), "it can be canceled")
  app.send(runaway)
  check(app.finish() == ("", "limit"), "it's stopped in the end")
}

fn room_comes_back(edit app: Application) {
  app.send(requests.render("big", `{{hole}}` + `{{x.abcdefghijklmnop}}`.repeat(100_000)))
  check(app.receive().at("record").text() == "hole", "the big render asks for its first hole")
  app.send(requests.render("small", `{{a}} {{b}}`))
  check(app.receive().at("record").text() == "a", "the small one does too")
  app.send(requests.cancel("big"))
  check(app.receive().at("code").opt_text() == "canceled", "neither has room to work ahead")
  check(app.receive().at("record").text() == "b", "the small one goes on once there's room")
}

fn sent_text_takes_no_room(edit app: Application) {
  template = `{{head}}{{for r in rows}}{{r}},{{end}}{{foot}}`
  records = "\{\"rows\":{json.encode(List.filled(4000, 1))}}"
  body = "H" + "1,".repeat(4000)
  var feet = List<Int>()
  for i in 0..70 {
    app.send(requests.render("{i}", template, records))
    (_, head) = app.next_ask()
    feet.push(app.next_ask().1)
    app.answer(head, `"H"`)
    var text = ""
    while text.size < body.size { text.add(app.receive().at("text").text()) }
    check(text == body, "each statement sends its rows")
  }

  app.send(requests.render("last", `{{a}} {{b}} {{c}}`))
  check(List.filled_by(3, _ => app.next_ask().0) == ["a", "b", "c"], "there's room to work ahead")
  for foot in feet {
    app.answer(foot, `"F"`)
    check(app.finish() == ("F", "done"), "each statement is done")
  }
}

fn writes_before_reading(edit app: Application) {
  template = "x".repeat(1 << 20)
  for i in 0..24 { app.connection.send(requests.render("{i}", template) + "\n") }
  sizes = List.filled_by(48, _ => app.receive().at("text").opt_text()?.size else 0)
  check(sizes.sum() == 24 * template.size, "neither side waits for the other")
}

fn half_close(edit app: Application) {
  template = `{{for a in list}}.{{end}}{{unknown}}`
  app.send(requests.render("a", template, "\{\"list\":{numbers(100_000)}}"))
  Net.shutdown(app.socket)
  var size = 0, message = app.receive()
  while message.at("type").text() != "failed" {
    size += message.at("text").opt_text()?.size else 0
    message = app.receive()
  }

  check(size == 100_000 and message.at("code").text() == "unanswered", "it goes as far as it can")
}

fn unfinished_line(edit app: Application) {
  app.connection.send(requests.render("a", `{{name}}`) + "\n" + requests.answer(1, "1"))
  app.connection.flush()
  Net.shutdown(app.socket)
  check(app.receive().at("type").text() == "ask", "the whole line is taken")
  check(app.finish() == ("", "unanswered"), "an answer without its line break isn't")
  check(app.finish() == ("", "error"), "the application is told of it")
}

fn main() {
  application.with_server(port => {
    try_out(port, many_renders_answered_backward)
    try_out(port, long_invoice)
    try_out(port, longest_line)
    try_out(port, runaway_render)
    try_out(port, room_comes_back)
    try_out(port, sent_text_takes_no_room)
    try_out(port, writes_before_reading)
    try_out(port, half_close)
    try_out(port, unfinished_line)
  })
}
