// A scene can't close just its sending side, and its work takes no time. So these tests run one
// connection on a simulated network, with a clock that moves on each time that it's read.
import fake_net
import json
import random
import /test/requests

shared type BusyClock { spent: Duration = 0s }

BusyClock is Clock {
  fn now(edit self) -> Moment { Clock.now() }

  fn monotonic(edit self) -> MonotonicTime {
    @spent += 1ms
    Clock.monotonic() + @spent
  }

  fn monotonic_micros(edit self) -> Int { Clock.monotonic_micros() + @spent.micros() }
}

with fake_net

// When an application closes its sending side, and when it then starts to read.
data Habits { close_after: Duration = 0s, read_after: Duration = 0s }

// A message is a render's name, and then its text, its ask's record, its failure's code or `done`.
// The time is from the application's close to the server's, in whole seconds.
data Heard { messages: List<Text>, seconds: Int }

// Sends the requests, and returns all that's heard until the server closes the connection.
fn converse(lines: [Text], habits: Habits = Habits {}) -> Heard {
  port = net.listen("127.0.0.1", 9000)
  with Clock = BusyClock {} {
    (_, heard) = tasks.all(() => serve_one(port), () => call(lines, habits))
    heard
  }
}

fn serve_one(port: net.Conn, limits: Limits = Limits {}) {
  :ok(socket) = Net.accept(port) else panic("the application connects")
  var connection = listener.wrap_outgoing(socket.id(), idle_timeout)
  handle_connection(edit connection, limits)

  // Like the listener, this reads to the end, since closing with input unread resets the peer.
  Net.shutdown(socket)
  loop {
    _ = connection.read_some(1 << 20) catch :closed { break }
  }
}

fn call(lines: [Text], habits: Habits) -> Heard {
  socket = net.connect("127.0.0.1", 9000)
  var connection = listener.wrap_outgoing(socket.id(), idle_timeout), messages = List<Text>()
  connection.send_while_reading(lines.map(line => line + "\n").join(""), 1 << 20)

  // A sleep wouldn't end while the server is busy.
  close_at = Clock.monotonic() + habits.close_after
  while Clock.monotonic() < close_at { _ = tasks.yield_now() }
  Net.shutdown(socket)
  closed_at = Clock.monotonic()
  _ = tasks.sleep(habits.read_after)
  loop {
    line = connection.read_line(1 << 20) catch :closed { break }
    message = json.parse(line)
    what = ["text", "record", "code", "type"].filter_map(field => message.at(field).opt_text())[0]
    messages.push("{message.at("render").text()} {what}")
  }

  Heard { messages, seconds: (Clock.monotonic() - closed_at).seconds() }
}

// Every render here is sent `xs`, a list of ten items.
fn request(name: Str, template: Str, is_batch: Bool = false) -> Text {
  requests.render(name, template, `{"xs":[1,1,1,1,1,1,1,1,1,1]}`, is_batch)
}

fn batch_of(count: Size, template: Str) -> List<Text> {
  List.filled_by(count, at => request("r{at}", template, is_batch: true))
}

// Loops nested this deep, which print nothing. Two take under a second, and four over a minute.
fn silent(depth: Size) -> Text { `{{for a in xs}}`.repeat(depth) + `{{end}}`.repeat(depth) }

fn for_each(count: Size, what: Str) -> List<Text> { List.filled_by(count, at => "r{at} {what}") }

test "a batch still runs after the sending side is closed" {
  last = [request("hi", "Hi", is_batch: true), request("a", `A{{x}}`, is_batch: true)]
  messages = converse(batch_of(100, `{{x}}`) + last).messages

  // The close may be seen before all of the first 100 have asked.
  (asks, endings) = (for_each(100, "x"), for_each(100, "unanswered"))
  expect messages[..200].sorted_by(message => endings.has(message)) == asks + endings
  for at in 0..100 {
    expect messages[..messages.find(endings[at]) else 0].has(asks[at])
  }

  // The last two run side by side.
  expect messages[200..].sorted_by(message => message[0])
    == ["a A", "a x", "a unanswered", "hi Hi", "hi done"]
}

test "ten quiet seconds after a close, every render is abandoned, running or waiting" {
  expect converse(batch_of(103, silent(9)))
    == Heard { messages: for_each(103, "abandoned"), seconds: 10 }
}

test "the ten quiet seconds begin at the close, however long it was quiet before" {
  heard = converse([request("a", silent(9))], Habits { close_after: 5s })
  expect heard == Heard { messages: ["a abandoned"], seconds: 10 }
}

test "after a close, each message starts the ten quiet seconds again" {
  heard = converse([request("a", (silent(2).repeat(4) + ".").repeat(8) + silent(4))])
  expect heard.messages == List<Text>.filled(8, "a .") + ["a abandoned"] and heard.seconds > 30
}

test "after a close, waiting for the application to read doesn't count as quiet" {
  long = "x".repeat(200_000)
  heard = converse([request("a", long + silent(2) + "." + silent(4))], Habits { read_after: 60s })
  expect heard == Heard { messages: ["a {long}", "a .", "a abandoned"], seconds: 70 }
}

test "a busy render isn't abandoned while the sending side is open" {
  expect converse([request("a", silent(4))], Habits { close_after: 200s }).messages == ["a done"]
}

// An application with one thread, which reads nothing while it sends. The network holds 64 KB in
// each direction.
type Plain { socket: net.Conn, connection: Connection }

fn with_plain_application(limits: Limits, act: concurrent fn(edit Plain)) {
  port = net.listen("127.0.0.1", 9000)
  _ = tasks.all(
    () => serve_one(port, limits),
    () => {
      socket = net.connect("127.0.0.1", 9000)
      connection = listener.wrap_outgoing(socket.id(), idle_timeout)
      var app = Plain { socket, connection }
      act(edit app)
      Net.shutdown(app.socket)
      loop {
        _ = app.connection.read_some(1 << 20) catch :closed { break }
      }
    },
  )
}

// Returns what was left to send when it gave up. A minute only passes if neither side can move.
fn Plain.try_to_send(self, line: Str) -> Text {
  whole = "{line}\n"
  (_, count) = net.write_counted(@socket, whole, 1m)
  whole[count..]
}

fn Plain.send(self, line: Str) { expect @try_to_send(line) == "" }

fn Plain.receive(edit self) -> json.Tree { json.parse(@connection.read_line(1 << 20)).tree() }

const pages = `{{for n, _ in xs}}{{page(n)}}{{end}}`

table Bulk | size: Size {
  small    | 10
  medium   | 3000
  large    | 20_000
}

data Order { is_batch: Bool, heading: Bulk, page: Bulk }
type Orders = List<Order> where 1 <= it.size <= 8

fn Order.request(self, name: Str) -> Text {
  request(name, "h".repeat(@heading.size) + pages, @is_batch)
}

// Beside each answer it may send the answer again, a cancel or one more render.
test "an application that reads between any two answers never hangs" (
  orders: Orders,
  is_short_of_memory: Bool,
  seed: u64,
) {
  limits = Limits {
    max_weight: if is_short_of_memory { 300_000 } else { 256 << 20 },
    max_batch_running: 3,
    max_unread_input: 100_000,
  }

  with_plain_application(limits, app => {
    var rng = random.new(seed), sent = 0, ended = 0, sizes = List.filled(orders.size, 0)
    while ended < orders.size {
      while sent < orders.size and (sent == ended or sent < 4 or rng.below(10) == 0) {
        app.send(orders[sent].request("{sent}"))
        sent += 1
      }

      message = app.receive()
      at = message.at("render").text().to_int() else panic("an unknown render")
      match message.at("type").text() {
        "ask" => {
          page = json.quote("x".repeat(orders[at].page.size))
          for _ in 0..=rng.below(4) / 3 { app.send(requests.answer(message.at("ask").int(), page)) }
          if rng.below(50) == 0 { app.send(requests.cancel("{at}")) }
        }
        "text" => sizes[at] += message.at("text").text().size
        "done" => {
          expect sizes[at] == orders[at].heading.size + 10 * orders[at].page.size
          ended += 1
        }
        else => {
          code = message.at("code").text()
          expect code == "canceled" or (code == "overloaded" and is_short_of_memory)
          ended += 1
        }
      }
    }
  })
}

test "an application that repeats its answers doesn't hang while its connection is half full" {
  with_plain_application(Limits { max_weight: 300_000, max_unread_input: 100_000 }, app => {
    app.send(request("a", `{{page}}`))
    answer = requests.answer(app.receive().at("ask").int(), json.quote("x".repeat(200_000)))
    for _ in 0..3 { app.send(answer) }
    expect List.filled_by(2, _ => app.receive().at("type").text()) == ["text", "done"]
  })
}

test "an application that answers before it reads of its bad line doesn't hang" {
  with_plain_application(Limits { max_unread_input: 100_000 }, app => {
    app.send(request("a", pages))
    asks = List.filled_by(10, _ => app.receive().at("ask").int())
    app.send(request("b", "x".repeat(200_000)) + "\nbad")
    for ask in asks {
      app.send(requests.answer(ask, json.quote("x".repeat(50_000))))
    }

    expect List.filled_by(2, _ => app.receive().at("type").text()) == ["text", "error"]
  })
}

// The network shows a reader's progress only in large steps.
test "an application that's still answering isn't reset, however long a message takes to reach it" {
  with_plain_application(Limits {}, app => {
    app.send(request("a", pages))
    asks = List.filled_by(10, _ => app.receive().at("ask").int())
    app.send(request("b", "x".repeat(200_000)))
    for ask in asks {
      _ = tasks.sleep(1m)
      app.send(requests.answer(ask, "1"))
    }

    heard = List.filled_by(4, _ => app.receive().at("type").text())
    expect heard.sorted() == ["done", "done", "text", "text"]
  })
}

// Sends renders until it's made to wait. Returns how many it began, and the rest of the last.
fn Plain.flood(self, template: Str) -> (Size, Text) {
  for count in 1..5000 {
    rest = @try_to_send(request("r{count}", template))
    if not rest.is_empty() { return (count, rest) }
  }

  panic("it's never made to wait")
}

test "an application that keeps sending renders and never reads is made to wait, and loses none" {
  (template, ending) = each(("x".repeat(1000), "done"), (`{{}}`, "syntax"))
  limits = Limits { max_weight: 1 << 20, max_unread_input: 100_000, max_unsent: 50_000 }
  with_plain_application(limits, app => {
    (count, rest) = app.flood(template)
    for at in 0..count {
      if at == count - 1 { app.connection.send(rest) }
      var message = app.receive()
      if message.at("type").text() == "text" { message = app.receive() }
      expect (message.at("code").opt_text() else message.at("type").text()) == ending
    }
  })
}

test "a cancel and an urgent render don't wait for short letters that a quick reader takes" {
  with_plain_application(Limits {}, app => {
    app.send(
      (batch_of(300, "Dear Ann") + [requests.cancel("r299"), request("now", "Hi")]).join("\n")
    )
    expect app.receive().at("code").opt_text() == "canceled"
    expect app.receive().at("render").text() == "now"
  })
}

// After a pause, reads up to the next message for this render, and expects that little comes before
// it.
fn Plain.receive_soon(edit self, render: Str, pause: Duration) -> json.Tree {
  _ = tasks.sleep(pause)

  // The network, the application's own buffer and one round may each hold 64 KB, and a round may
  // go a letter over that.
  var allowance = 3 * (64 << 10) + 2 * Bulk.large.size
  loop {
    message = @receive()
    if message.at("render").text() == render { return message }
    allowance -= message.at("text").opt_text()?.size else 0
    expect allowance >= 0
  }
}

type LetterCount = Int where 150 <= it <= 300

test "a request only waits for the messages that are already on their way" (
  count: LetterCount,
  letter: Bulk,
  is_one_turn: Bool,
  is_reader_slow: Bool,
) {
  // What a quick reader takes while its request is still on the network isn't the server's doing.
  if not is_reader_slow {
    fake_net.Network.set_faults(fake_net.Faults { max_delay_ms: 0 })
  }

  pause = if is_reader_slow { 1s } else { 0s }
  with_plain_application(Limits {}, app => {
    last = "r{count - 1}"
    template = "x".repeat(letter.size) + if is_one_turn { "" } else { `{{1}}`.repeat(100) }
    app.send((batch_of(count, template) + [requests.cancel(last)]).join("\n"))
    expect app.receive_soon(last, pause).at("code").opt_text() == "canceled"

    app.send(request("now", `{{name}}`))
    ask = app.receive_soon("now", pause).at("ask").int()
    app.send(requests.answer(ask, `"Ann"`))
    expect app.receive_soon("now", pause).at("text").text() == "Ann"
  })
}
