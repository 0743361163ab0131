// Moves messages between one connection and its renders.
import net
import server/listener
import ./protocol { Chunk, Done, Goodbye, Violation }

pub const options: listener.Options = listener.Options { shutdown_timeout: 4s }

pub fn handle_connection(edit connection: listener.Connection) {
  loop {
    connection.mark_idle()
    line = connection.read_line(protocol.max_line_size)
    :render(start) = protocol.parse_request(line) catch Violation(violation) {
      return connection.send(goodbye(violation.message))
    }

    connection.send(protocol.encode([
      :text(Chunk { render: start.render, text: start.template }),
      :done(Done { render: start.render }),
    ]))
  }
}

fn goodbye(message: Str) -> Text { protocol.encode([:error(Goodbye { message })]) }

// The listener calls this whenever a connection ends, unless handle_connection returned normally.
pub fn send_goodbye(socket: net.Conn, reason: listener.EndReason) {
  message = match reason {
    :full => "the server is full"
    :draining => "the server is shutting down"
    :idle => "the connection was silent for too long"
    :too_long => "a line is longer than {protocol.max_line_size} bytes"
    :stopped(_) | :closed | :aborted => return
  }

  _ = Net.write(socket, goodbye(message))
}
