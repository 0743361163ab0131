// What the scripts share: the built server, and an application that calls it. The program's path
// is in PROGRAM, and a free port is in PORT.
import exec
import json
import net
import settings
import server/listener { Connection }
import ./requests

pub const max_line_size = 4 << 20

pub type Application { pub socket: net.Conn, pub connection: Connection }

fn connect(port: net.Port) -> Application {
  socket = net.connect("127.0.0.1", port)
  connection = listener.wrap_outgoing(socket.id(), 120s)
  Application { socket, connection }
}

pub fn check(is_true: Bool, what: Str) {
  if not is_true { panic("expected that {what}") }
}

pub fn Application.send(edit self, line: Str) {
  @connection.send_while_reading("{line}\n", 64 << 20)
}

pub fn Application.answer(edit self, ask: Int, value: Str) { @send(requests.answer(ask, value)) }

pub fn Application.receive(edit self) -> json.Tree {
  json.parse(@connection.read_line(2 * max_line_size)).tree()
}

// Returns the text of the only render, and how it ended. A record with a key is that key doubled.
pub fn Application.finish(edit self) -> (Text, Text) {
  var text = ""
  loop {
    message = @receive()
    match message.at("type").text() {
      "text" => text.add(message.at("text").text())
      "ask" => @answer(message.at("ask").int(), "{2 * message.at("key").int()}")
      "failed" => return (text, message.at("code").text())
      other => return (text, other)
    }
  }
}

// Returns the record that the next message asks for, and the ask's number.
pub fn Application.next_ask(edit self) -> (Text, Int) {
  message = @receive()
  check(message.at("type").text() == "ask", "an ask comes next")
  (message.at("record").text(), message.at("ask").int())
}

pub fn try_out<E>(port: net.Port, scenario: fn(edit Application) fails E) {
  var app = connect(port)
  scenario(edit app)
}

pub fn with_server<E>(scenarios: fn(net.Port) fails E) {
  program = Env.get("PROGRAM") else panic("PROGRAM isn't set")
  port = settings.port("PORT") else panic("PORT isn't set")
  command = exec.any_program(program, ["--listen", "127.0.0.1:{port}"])
  :started(server) = exec.start(command, exec.Start { output: :pipe, error: :inherit })
    else panic("the server didn't start")
  if Exec.stream(server, :output)?.next() is none { panic("the server didn't start") }

  scenarios(port)
  if exec.stop(server, :term, 10s) is not :exited(0) { panic("the server didn't stop cleanly") }
}
