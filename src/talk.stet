// Moves messages between one connection and its session. One task does both the reading and the
// rendering, in short rounds, so a session needs no locks.
import cores
import net
import tasks
import server/listener { Connection }
import ./limits { Limits }
import ./protocol { Goodbye, Message, Violation }
import ./session { Command, Session }

// An application may be this slow to answer or to read, or leave a connection unused for this long.
const idle_timeout = 5m

// An application that has gone looks like one that has only closed its sending side, until a write
// fails. So after that close, renders may go this long with nothing to send.
const max_quiet_time = 10s

// A round ends at any of these, to send what it made and let other connections run.
const max_round_turns = 64
const max_round_time = 2ms
const max_round_size = 64 << 10

const max_quick_line_size = 32 << 10

// The listener's wait takes something that another task may wake, and here none does.
const never_woken = tasks.Notify.new()

pub const options: listener.Options = listener.Options {
  idle_timeout,
  write_timeout: idle_timeout,
  shutdown_timeout: 4s,
  files_per_connection: 0,
  memory_per_connection: 1 << 20,
}

pub fn handle_connection(edit connection: Connection, limits: Limits = Limits {}) {
  var session = Session.new(limits), lines = LineReader {}, output = ""
  var quiet_since = Clock.monotonic()  // This only matters once the input is closed.
  while session.is_input_open or session.has_work() {
    if session.is_idle() { connection.mark_idle() }  // A shutdown doesn't wait for this one.
    if session.is_input_open and not lines.has_line(connection) {
      is_open = wait_for_input(edit connection, session.has_work())
      if not is_open {
        write_all(session.close_input(), edit output)
        quiet_since = Clock.monotonic()
      }
    }

    run_round(edit connection, edit lines, edit session, edit output) catch Violation(violation) {
      return send(edit connection, output + goodbye(violation.message), limits)
    }

    is_quiet = output.is_empty() and Clock.monotonic() - quiet_since >= max_quiet_time
    if is_quiet and not session.is_input_open {
      send_in_parts(edit connection, session.abandon(), limits)
    }

    if not output.is_empty() {
      send(edit connection, replace(edit output, ""), limits)
      quiet_since = Clock.monotonic()  // Waiting for the application to read doesn't count.
    }

    if not tasks.yield_now() and not session.is_idle() { fail listener.EndReason.aborted }
  }

  if connection.buffered_size() > 0 {
    send(edit connection, goodbye("the last line has no line break"), limits)
  }
}

// Returns false if the application has closed its sending side. It may still be reading. While
// there's work to do, this only takes the input that has already arrived.
fn wait_for_input(edit connection: Connection, has_work: Bool) -> Bool {
  timeout = if has_work { 0s } else { idle_timeout }
  event = connection.wait_for_more_input_or(never_woken, timeout, () => false) catch :closed {
    return false
  }

  if event is :timed_out and not has_work { fail listener.EndReason.idle }
  true
}

fn send(edit connection: Connection, output: Str, limits: Limits) {
  connection.send_while_reading(output, limits.max_unread_input)
}

// For messages that are too many to write out in one round.
fn send_in_parts(edit connection: Connection, messages: [Message], limits: Limits) {
  for part in messages.chunks(max_round_turns) {
    var output = ""
    write_all(part, edit output)
    send(edit connection, output, limits)
    if not tasks.yield_now() { fail listener.EndReason.aborted }
  }
}

// Requests and turns alternate, so that neither a flood of one nor the other holds everything up.
fn run_round(
  edit connection: Connection,
  edit lines: LineReader,
  edit session: Session,
  edit output: Text,
) {
  deadline = Clock.monotonic() + max_round_time
  for _ in 0..max_round_turns {
    if session.take_next() is some(line) {
      // No turn follows this, or a batch of short renders would never let a request in.
      write_all(session.apply(prepare(line, () => session.prepare_next(line))), edit output)
    } else {
      if lines.has_line(connection) {
        line = lines.take_line(edit connection)
        write_all(session.apply(prepare(line, () => session.prepare(line))), edit output)
      }

      write_all(session.work(() => Clock.monotonic() >= deadline), edit output)
    }

    if output.size >= max_round_size or Clock.monotonic() >= deadline { return }
  }
}

// The longest line can take most of a second to parse, and other connections shouldn't wait for it.
fn prepare(line: [u8], parse: pure fn() -> Command fails Violation) -> Command {
  if line.size <= max_quick_line_size { return parse() }
  cores.compute(parse) else fail listener.EndReason.aborted
}

fn write_all(messages: [Message], edit output: Text) {
  for message in messages { message.write_line(edit output) }
}

// Finds lines in the connection's buffer. The listener's own `read_line` would wait for the rest of
// a line, and hold up the renders. The first `searched` bytes are known to have no line break.
type LineReader { searched: Size = 0 }

// A line that's too long counts without its end, so that `take_line` can reject it.
fn LineReader.has_line(edit self, connection: Connection) -> Bool {
  input = connection.buffered()
  @searched += input[@searched..].find_or_end('\n')
  @searched < input.size or @searched > protocol.max_line_size
}

// Call this once `has_line` has returned true.
fn LineReader.take_line(edit self, edit connection: Connection) -> List<u8> fails Violation {
  if @searched > protocol.max_line_size {
    fail Violation { message: "a line is longer than {protocol.max_line_size} bytes" }
  }

  line = copy connection.buffered()[..@searched]
  connection.skip(@searched + 1)
  @searched = 0
  line
}

fn goodbye(message: Str) -> Text {
  var line = ""
  Message.error(Goodbye { message }).write_line(edit line)
  line
}

// The listener calls this whenever a connection ends, unless handle_connection returned normally.
pub fn send_goodbye(socket: net.Conn, reason: listener.EndReason) {
  message = match reason {
    :full => "the server is full"
    :draining => "the server is shutting down"
    :idle => "the connection was silent for too long"
    :too_long => "there's no room for a line of that size"
    :stopped(_) | :closed | :aborted => return
  }

  _ = Net.write(socket, goodbye(message))
}
