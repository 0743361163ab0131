// A scene can't close just its sending side, and its work takes no time. So these tests run one
// connection on a simulated network, with a clock that moves on each time that it's read.
import fake_net
import json

shared type BusyClock { spent: Duration = 0s }

BusyClock is Clock {
  fn now(edit self) -> Moment { Clock.now() }

  fn monotonic(edit self) -> MonotonicTime {
    @spent += 1ms
    Clock.monotonic() + @spent
  }

  fn monotonic_micros(edit self) -> Int { Clock.monotonic_micros() + @spent.micros() }
}

with fake_net

// When an application closes its sending side, and when it then starts to read.
data Habits { close_after: Duration = 0s, read_after: Duration = 0s }

// A message is a render's name, and then its text, its ask's record, its failure's code or `done`.
// The time is from the application's close to the server's, in whole seconds.
data Heard { messages: List<Text>, seconds: Int }

// Sends the requests, and returns all that's heard until the server closes the connection.
fn converse(requests: [Text], habits: Habits = Habits {}) -> Heard {
  port = net.listen("127.0.0.1", 9000)
  with Clock = BusyClock {} {
    (_, heard) = tasks.all(() => serve_one(port), () => call(requests, habits))
    heard
  }
}

fn serve_one(port: net.Conn) {
  :ok(socket) = Net.accept(port) else panic("the application connects")
  var connection = listener.wrap_outgoing(socket.id(), idle_timeout)
  handle_connection(edit connection)
}

fn call(requests: [Text], habits: Habits) -> Heard {
  socket = net.connect("127.0.0.1", 9000)
  var connection = listener.wrap_outgoing(socket.id(), idle_timeout), messages = List<Text>()
  connection.send_while_reading(requests.map(request => request + "\n").join(""), 1 << 20)

  // A sleep wouldn't end while the server is busy.
  close_at = Clock.monotonic() + habits.close_after
  while Clock.monotonic() < close_at { _ = tasks.yield_now() }
  Net.shutdown(socket)
  closed_at = Clock.monotonic()
  _ = tasks.sleep(habits.read_after)
  loop {
    line = connection.read_line(1 << 20) catch :closed { break }
    message = json.parse(line)
    what = ["text", "record", "code", "type"].filter_map(field => message.at(field).opt_text())[0]
    messages.push("{message.at("render").text()} {what}")
  }

  Heard { messages, seconds: (Clock.monotonic() - closed_at).seconds() }
}

fn request(name: Str, template: Str, is_batch: Bool = false) -> Text {
  json.object()
    .text("type", "render")
    .text("render", name)
    .text("template", template)
    .raw("records", "\{\"xs\":{json.encode(List.filled(10, 1))}}")
    .raw("batch", "{is_batch}")
    .finish()
}

fn batch_of(count: Size, template: Str) -> List<Text> {
  List.filled_by(count, at => request("r{at}", template, is_batch: true))
}

// Loops nested this deep, which print nothing. Two take under a second, and four over a minute.
fn silent(depth: Size) -> Text { `{{for a in xs}}`.repeat(depth) + `{{end}}`.repeat(depth) }

fn for_each(count: Size, what: Str) -> List<Text> { List.filled_by(count, at => "r{at} {what}") }

test "a batch still runs after the sending side is closed" {
  last = [request("hi", "Hi", is_batch: true), request("a", `A{{x}}`, is_batch: true)]
  messages = converse(batch_of(100, `{{x}}`) + last).messages
  expect messages[..200] == for_each(100, "x") + for_each(100, "unanswered")

  // The last two run side by side.
  expect messages[200..].sorted_by(message => message[0])
    == ["a A", "a x", "a unanswered", "hi Hi", "hi done"]
}

test "after ten quiet seconds every render is abandoned, running or waiting" {
  expect converse(batch_of(103, silent(9)))
    == Heard { messages: for_each(103, "abandoned"), seconds: 10 }
}

test "the ten seconds begin at the close, however long it was quiet before" {
  heard = converse([request("a", silent(9))], Habits { close_after: 5s })
  expect heard == Heard { messages: ["a abandoned"], seconds: 10 }
}

test "each message starts the ten seconds again" {
  heard = converse([request("a", (silent(2).repeat(4) + ".").repeat(8) + silent(4))])
  expect heard.messages == List<Text>.filled(8, "a .") + ["a abandoned"] and heard.seconds > 30
}

test "waiting for the application to read doesn't count" {
  long = "x".repeat(200_000)
  heard = converse([request("a", long + silent(2) + "." + silent(4))], Habits { read_after: 60s })
  expect heard == Heard { messages: ["a {long}", "a .", "a abandoned"], seconds: 70 }
}

test "a render has no time limit while the sending side is open" {
  expect converse([request("a", silent(4))], Habits { close_after: 200s }).messages == ["a done"]
}
