// These tests run the real main on a simulated network and clock, so a wait takes no time and a
// race can be repeated.
import server/scenarios { checkpoint, send_sigterm, write_bytes }

fn with_server(scenario: fn()) {
  scenarios.run(main, settings: ["--listen", "127.0.0.1:8090"], scenario)
}

// Sends a line on the named connection, and returns the lines that arrive within a second.
fn send(connection: Str, line: Str) -> List<Text> { exchange(connection, "{line}\n") }

fn receive(connection: Str) -> List<Text> { exchange(connection, "") }

fn exchange(connection: Str, text: Str) -> List<Text> {
  write_bytes(connection, text, 1s).bytes().utf8_lossy().lines().map(line => copy line)
}

test "a template's text comes back, and then the render is done" with scenarios {
  with_server(() => {
    expect send("app", `{"type":"render","render":"a","template":"Dear Zoë,\n"}`)
      == [`{"type":"text","render":"a","text":"Dear Zoë,\n"}`, `{"type":"done","render":"a"}`]
  })
}

test "a line that isn't a request closes the connection" with scenarios {
  with_server(() => {
    reply = write_bytes("app", "hello\n", 1s)
    expect reply.bytes().starts_with(`{"type":"error","message":`)
    expect reply.is_closed()
  })
}

test "a shutdown doesn't wait for an idle application" with scenarios {
  with_server(() => {
    _ = send("app", `{"type":"render","render":"a","template":""}`)
    since = checkpoint()
    send_sigterm()
    expect since.exit_codes() == [0]
    elapsed_ms = checkpoint().at - since.at
    expect elapsed_ms < 1000
    expect receive("app") == [`{"type":"error","message":"the server is shutting down"}`]
  })
}
