// Moves messages between one connection and its session. One task does both the reading and the
// rendering, in short rounds, so a session needs no locks.
import cores
import net
import tasks
import server/listener { Connection }
import ./limits { Limits }
import ./outbox { Outbox }
import ./protocol { Goodbye, Message, Violation }
import ./session { Command, Session }

// An application may be this slow to answer or to read, or leave a connection unused for this long.
const idle_timeout = 5m

// An application that has gone looks like one that has only closed its sending side, until a write
// fails. So after that close, renders may go this long with nothing to send.
const max_quiet_time = 10s

// A round ends at any of these, to send what it made and let other connections run.
const max_round_turns = 64
const max_round_time = 2ms
const max_round_size = 64 << 10

const max_quick_line_size = 32 << 10

// The listener's wait takes something that another task may wake, and here none does.
const never_woken = tasks.Notify.new()

pub const options: listener.Options = listener.Options {
  idle_timeout,
  write_timeout: idle_timeout,
  shutdown_timeout: 4s,
  files_per_connection: 0,
  memory_per_connection: 1 << 20,
}

pub fn handle_connection(edit connection: Connection, limits: Limits = Limits {}) {
  var session = Session.new(limits), lines = LineReader {}, outbox = Outbox.new()
  var quiet_since = Clock.monotonic()  // This only matters while backed up, or after a close.
  while session.is_input_open or session.has_work() {
    is_backed_up = not outbox.is_empty()
    if session.is_input_open and not lines.has_line(connection) {
      // A shutdown doesn't wait for an idle connection.
      if session.is_idle() and not is_backed_up { connection.mark_idle() }
      is_open = if is_backed_up {
        wait_for_input_or_room(edit connection, edit lines, quiet_since + idle_timeout)
      } else {
        wait_for_input(edit connection, edit lines, session.has_work())
      }

      if not is_open {
        outbox.add(session.close_input())
        quiet_since = Clock.monotonic()
      }
    }

    has_request = lines.has_line(connection)
    run_round(
      edit connection,
      edit lines,
      edit session,
      edit outbox,
      is_backed_up,
    ) catch Violation(violation) {
      return say_goodbye(edit connection, edit outbox, violation.message)
    }

    quiet_time = Clock.monotonic() - quiet_since
    if not outbox.is_empty() {
      unsent = outbox.size
      write(edit connection, edit outbox, session, limits)
      if outbox.size < unsent or has_request or not is_backed_up {
        quiet_since = Clock.monotonic()  // Waiting for the application to read doesn't count.
      } else if quiet_time >= idle_timeout {
        fail listener.EndReason.aborted
      }
    } else if not session.is_input_open and quiet_time >= max_quiet_time {
      // These may be too many to write out in one round.
      for part in session.abandon().chunks(max_round_turns) {
        outbox.add(part)
        write(edit connection, edit outbox, session, limits)
        if not tasks.yield_now() { fail listener.EndReason.aborted }
      }
    }

    is_idle = session.is_idle() and outbox.is_empty()
    if not tasks.yield_now() and not is_idle { fail listener.EndReason.aborted }
  }

  if connection.buffered_size() > 0 {
    say_goodbye(edit connection, edit outbox, "the last line has no line break")
  }
}

// Returns false if the application has closed its sending side. It may still be reading. While
// there's work to do, this only takes the input that has already arrived.
fn wait_for_input(edit connection: Connection, edit lines: LineReader, has_work: Bool) -> Bool {
  timeout = if has_work { 0s } else { idle_timeout }
  {
    var event = connection.wait_for_more_input_or(never_woken, timeout, () => false)
    if event is :timed_out and not has_work { fail listener.EndReason.idle }

    // A line that has arrived may take many reads, and no turns should come between those.
    while event is :input and not lines.has_line(connection) {
      event = connection.wait_for_more_input_or(never_woken, 0s, () => false)
    }
  } catch :closed {
    return false
  }

  true
}

// Like `wait_for_input`, but it also ends once there's room to write.
fn wait_for_input_or_room(
  edit connection: Connection,
  edit lines: LineReader,
  deadline: MonotonicTime,
) -> Bool {
  sockets = [connection.socket]
  _ = tasks.limit_waits(deadline - Clock.monotonic(), () => Net.wait_for_any(sockets, sockets))

  // A message may be half written, so no goodbye can follow it.
  wait_for_input(edit connection, edit lines, has_work: true) catch _ {
    fail listener.EndReason.aborted
  }
}

// Writes what there's room for. An application may read nothing until its answer has been taken, so
// this only waits for room if no answer can come, or if failures have filled the outbox.
fn write(edit connection: Connection, edit outbox: Outbox, session: Session, limits: Limits) {
  while not outbox.is_empty() {
    front = outbox.front()
    if not session.is_input_open or session.is_flooded() or outbox.size > limits.max_unsent {
      connection.send_while_reading(front, limits.max_unread_input)
      outbox.skip(front.size)
    } else {
      :sent(count) = Net.write_some(connection.socket, front) else fail listener.EndReason.aborted
      is_full = count < front.size
      outbox.skip(count)
      if is_full { return }
    }
  }
}

// Writes the last messages, and drops any answers that the application sends before it reads them.
fn say_goodbye(edit connection: Connection, edit outbox: Outbox, message: Str) {
  outbox.add([:error(Goodbye { message })])
  socket = connection.socket
  tasks.cancel_when(
    () => while not outbox.is_empty() {
      connection.send(outbox.front())
      connection.flush()
      outbox.skip(outbox.front().size)
    },
    () => {
      var input = List<u8>()
      while Net.read(socket, edit input, max_round_size) is :ok(_) { input.clear() }
      _ = tasks.sleep(forever)
    },
  )
}

// Requests and turns alternate, so that neither a flood of one nor the other holds everything up.
// But a batch has no turns while its own lines, or cancels, are still coming in. And while earlier
// messages are backed up, requests are still acted on, but no render has a turn.
fn run_round(
  edit connection: Connection,
  edit lines: LineReader,
  edit session: Session,
  edit outbox: Outbox,
  is_backed_up: Bool,
) {
  deadline = Clock.monotonic() + max_round_time
  full_size = outbox.size + max_round_size
  var skips_batch = false
  for _ in 0..max_round_turns {
    if session.take_next() is some(line) {
      // No turn follows this, or a batch of short renders would never let a request in.
      outbox.add(session.apply(prepare(line, () => session.prepare_next(line))))
    } else {
      if lines.has_line(connection) {
        line = lines.take_line(edit connection)
        command = prepare(line, () => session.prepare(line))
        skips_batch = command.holds_batch_back()
        outbox.add(session.apply(command))
      } else if is_backed_up or skips_batch {
        return  // More lines may have arrived.
      }

      if not is_backed_up {
        outbox.add(session.work(() => Clock.monotonic() >= deadline, skips_batch))
      }
    }

    if outbox.size >= full_size or Clock.monotonic() >= deadline { return }
  }
}

// The longest line can take most of a second to parse, and other connections shouldn't wait for it.
fn prepare(line: [u8], parse: pure fn() -> Command fails Violation) -> Command {
  if line.size <= max_quick_line_size { return parse() }
  cores.compute(parse) else fail listener.EndReason.aborted
}

// Finds lines in the connection's buffer. The listener's own `read_line` would wait for the rest of
// a line, and hold up the renders. The first `searched` bytes are known to have no line break.
type LineReader { searched: Size = 0 }

// A line that's too long counts without its end, so that `take_line` can reject it.
fn LineReader.has_line(edit self, connection: Connection) -> Bool {
  input = connection.buffered()
  @searched += input[@searched..].find_or_end('\n')
  @searched < input.size or @searched > protocol.max_line_size
}

// Call this once `has_line` has returned true.
fn LineReader.take_line(edit self, edit connection: Connection) -> List<u8> fails Violation {
  if @searched > protocol.max_line_size {
    fail Violation { message: "a line is longer than {protocol.max_line_size} bytes" }
  }

  line = copy connection.buffered()[..@searched]
  connection.skip(@searched + 1)
  @searched = 0
  line
}

// The listener calls this whenever a connection ends, unless handle_connection returned normally.
pub fn send_goodbye(socket: net.Conn, reason: listener.EndReason) {
  message = match reason {
    :full => "the server is full"
    :draining => "the server is shutting down"
    :idle => "the connection was silent for too long"
    :too_long => "there's no room for a line of that size"
    :stopped(_) | :closed | :aborted => return
  }

  var line = ""
  Message.error(Goodbye { message }).write_line(edit line)
  _ = Net.write(socket, line)
}
