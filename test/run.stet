// Tries the built server, for what a simulation can't show: real sockets, and the largest sizes.
// The program's path is in PROGRAM, and a free port is in PORT.
import exec
import json
import net
import settings
import server/listener { Connection }

const max_line_size = 4 << 20

type Application { socket: net.Conn, connection: Connection }

fn connect(port: net.Port) -> Application {
  socket = net.connect("127.0.0.1", port)
  connection = listener.wrap_outgoing(socket.id(), 120s)
  Application { socket, connection }
}

fn check(is_true: Bool, what: Str) {
  if not is_true { panic("expected that {what}") }
}

fn render_request(render: Str, template: Str, records: Str = `{}`) -> Text {
  request = json.object().text("type", "render").text("render", render).text("template", template)
  request.raw("records", records).finish()
}

fn Application.send(edit self, line: Str) { @connection.send_while_reading("{line}\n", 64 << 20) }

fn Application.answer(edit self, ask: Int, value: Str) {
  @send(json.object().text("type", "answer").int("ask", ask).raw("value", value).finish())
}

fn Application.receive(edit self) -> json.Tree {
  json.parse(@connection.read_line(2 * max_line_size)).tree()
}

// Returns the text of the only render, and how it ended. A record with a key is that key doubled.
fn Application.finish(edit self) -> (Text, Text) {
  var text = ""
  loop {
    message = @receive()
    match message.at("type").text() {
      "text" => text.add(message.at("text").text())
      "ask" => @answer(message.at("ask").int(), "{2 * message.at("key").int()}")
      "failed" => return (text, message.at("code").text())
      other => return (text, other)
    }
  }
}

fn numbers(count: Int) -> Text { json.encode(List.filled_by(count, i => i)) }

fn many_renders_answered_backward(edit app: Application) {
  count = 10_000
  for i in 0..count { app.send(render_request("{i}", `{{name}}.`)) }
  asks = List.filled_by(count, _ => app.receive())
  for ask in reverse asks { app.answer(ask.at("ask").int(), ask.at("render").text()) }

  var texts = Map<Text, Text>(), done_count = 0
  while done_count < count {
    message = app.receive()
    if message.at("type").text() == "done" {
      done_count += 1
      continue
    }

    texts.get_or_insert(message.at("render").text(), "").add(message.at("text").text())
  }

  check(texts.size == count and texts.all((name, text) => text == "{name}."), "each has its text")
}

fn long_invoice(edit app: Application) {
  count = 100_000
  template = `{{for sku in skus}}{{price(sku)}},{{end}}`
  app.send(render_request("a", template, "\{\"skus\":{numbers(count)}}"))
  expected = List.filled_by(count, i => "{2 * i},").join("")
  check(app.finish() == (expected, "done"), "every line is there, in order")
}

fn longest_line(edit app: Application) {
  room = max_line_size - render_request("a", "").size
  template = `{{1}}`.repeat(room / 5) + "1".repeat(room % 5)
  app.send(render_request("a", template))
  check(app.finish() == ("1".repeat(room / 5 + room % 5), "done"), "the longest line is taken")
  app.send(render_request("a", template + "1"))
  check(app.finish() == ("", "error"), "a longer one isn't")
}

fn runaway_render(edit app: Application) {
  template = `{{for a in list}}`.repeat(4) + `{{end}}`.repeat(4)
  runaway = render_request("a", template, "\{\"list\":{numbers(1000)}}")
  app.send(runaway)
  app.send(render_request("b", "short"))
  check(app.finish() == ("short", "done"), "another render gets past it")
  app.send(`{"type":"cancel","render":"a"}`)
  check(app.finish() == ("", "canceled"), "it can be canceled")
  app.send(runaway)
  check(app.finish() == ("", "limit"), "it's stopped in the end")
}

fn room_comes_back(edit app: Application) {
  app.send(render_request("big", `{{hole}}` + `{{x.abcdefghijklmnop}}`.repeat(100_000)))
  check(app.receive().at("record").text() == "hole", "the big render asks for its first hole")
  app.send(render_request("small", `{{a}} {{b}}`))
  check(app.receive().at("record").text() == "a", "the small one does too")
  app.send(`{"type":"cancel","render":"big"}`)
  check(app.receive().at("code").opt_text() == "canceled", "neither has room to work ahead")
  check(app.receive().at("record").text() == "b", "the small one goes on once there's room")
}

// Returns the record that the next message asks for, and the ask's number.
fn Application.next_ask(edit self) -> (Text, Int) {
  message = @receive()
  check(message.at("type").text() == "ask", "an ask comes next")
  (message.at("record").text(), message.at("ask").int())
}

fn sent_text_takes_no_room(edit app: Application) {
  template = `{{head}}{{for r in rows}}{{r}},{{end}}{{foot}}`
  records = "\{\"rows\":{json.encode(List.filled(4000, 1))}}"
  body = "H" + "1,".repeat(4000)
  var feet = List<Int>()
  for i in 0..70 {
    app.send(render_request("{i}", template, records))
    (_, head) = app.next_ask()
    feet.push(app.next_ask().1)
    app.answer(head, `"H"`)
    var text = ""
    while text.size < body.size { text.add(app.receive().at("text").text()) }
    check(text == body, "each statement sends its rows")
  }

  app.send(render_request("last", `{{a}} {{b}} {{c}}`))
  check(List.filled_by(3, _ => app.next_ask().0) == ["a", "b", "c"], "there's room to work ahead")
  for foot in feet {
    app.answer(foot, `"F"`)
    check(app.finish() == ("F", "done"), "each statement is done")
  }
}

fn writes_before_reading(edit app: Application) {
  template = "x".repeat(1 << 20)
  for i in 0..24 { app.connection.send(render_request("{i}", template) + "\n") }
  sizes = List.filled_by(48, _ => app.receive().at("text").opt_text()?.size else 0)
  check(sizes.sum() == 24 * template.size, "neither side waits for the other")
}

fn half_close(edit app: Application) {
  template = `{{for a in list}}.{{end}}{{unknown}}`
  app.send(render_request("a", template, "\{\"list\":{numbers(100_000)}}"))
  Net.shutdown(app.socket)
  var size = 0, message = app.receive()
  while message.at("type").text() != "failed" {
    size += message.at("text").opt_text()?.size else 0
    message = app.receive()
  }

  check(size == 100_000 and message.at("code").text() == "unanswered", "it goes as far as it can")
}

fn unfinished_line(edit app: Application) {
  app.connection.send(
    render_request("a", `{{name}}`) + "\n" + `{"type":"answer","ask":1,"value":1}`
  )
  app.connection.flush()
  Net.shutdown(app.socket)
  check(app.receive().at("type").text() == "ask", "the whole line is taken")
  check(app.finish() == ("", "unanswered"), "an answer without its line break isn't")
  check(app.finish() == ("", "error"), "the application is told of it")
}

fn try_out<E>(port: net.Port, scenario: fn(edit Application) fails E) {
  var app = connect(port)
  scenario(edit app)
}

fn main() {
  program = Env.get("PROGRAM") else panic("PROGRAM isn't set")
  port = settings.port("PORT") else panic("PORT isn't set")
  command = exec.any_program(program, ["--listen", "127.0.0.1:{port}"])
  :started(server) = exec.start(command, exec.Start { output: :pipe, error: :inherit })
    else panic("the server didn't start")
  if Exec.stream(server, :output)?.next() is none { panic("the server didn't start") }

  try_out(port, many_renders_answered_backward)
  try_out(port, long_invoice)
  try_out(port, longest_line)
  try_out(port, runaway_render)
  try_out(port, room_comes_back)
  try_out(port, sent_text_takes_no_room)
  try_out(port, writes_before_reading)
  try_out(port, half_close)
  try_out(port, unfinished_line)

  if exec.stop(server, :term, 10s) is not :exited(0) { panic("the server didn't stop cleanly") }
}
