// Moves messages between one connection and its session. One task does both the reading and the
// rendering, in short rounds, so a session needs no locks.
import cores
import net
import tasks
import server/listener { Connection }
import ./limits { Limits }
import ./outbox { Outbox }
import ./protocol { Goodbye, Message, Violation }
import ./session { Command, Session }
import ./turns

// An application may be this slow to answer or to read, or leave a connection unused for this long.
const idle_timeout = 5m

// An application that has gone looks like one that has only closed its sending side, until a write
// fails. So after that close, renders may go this long with nothing to send.
const max_quiet_time = 10s

// A round ends at any of these, to send what it made and let other connections run.
const max_round_actions = 64
const max_round_time = 2ms
const max_round_output = 64 << 10

// A longer line is parsed on another thread.
const max_quick_line_size = 32 << 10

// A whole batch may be abandoned at once, so other connections run after this many of its failures.
const failures_per_write = 64

// Input that comes after a goodbye is read and dropped, this many bytes at a time.
const dropped_read_size = 64 << 10

// The listener's wait takes something that another task may wake, and here none does.
const never_woken = tasks.Notify.new()

pub const options: listener.Options = listener.Options {
  idle_timeout,
  write_timeout: idle_timeout,
  shutdown_timeout: 4s,
  files_per_connection: 0,
  memory_per_connection: 1 << 20,
}

// One connection's renders, with its unused input and its unwritten messages.
type Talk { session: Session, lines: LineReader = LineReader {}, outbox: Outbox, limits: Limits }

pub fn handle_connection(edit connection: Connection, limits: Limits = Limits {}) {
  var talk = Talk { session: Session.new(limits), outbox: Outbox.new(), limits }
  {
    talk.run_until_close(edit connection)
    talk.finish_after_close(edit connection)
  } catch Violation(violation) {
    talk.say_goodbye(edit connection, violation.message)
  }
}

// Messages are backed up when earlier rounds have left some that there was no room to write.
fn Talk.is_backed_up(self) -> Bool { not @outbox.is_empty() }

// Serves the application until it closes its sending side. One that neither reads its messages nor
// sends a request has stalled, and is reset after `idle_timeout`.
fn Talk.run_until_close(edit self, edit connection: Connection) {
  var stalled_since = Clock.monotonic()
  loop {
    @receive(edit connection, stalled_since + idle_timeout) catch :closed { return }

    is_stalled = @is_backed_up() and not @lines.has_line(connection)
    @run_round(edit connection)
    has_written = @write_what_fits(edit connection)
    if has_written or not is_stalled {
      stalled_since = Clock.monotonic()
    } else if Clock.monotonic() - stalled_since >= idle_timeout {
      fail listener.EndReason.aborted
    }

    @let_others_run()
  }
}

// Lets each render go as far as it can without answers. The application may still be reading, but
// if there's nothing to send it for `max_quiet_time`, the renders are abandoned.
fn Talk.finish_after_close(edit self, edit connection: Connection) {
  @outbox.add(@session.close_input())
  var quiet_since = Clock.monotonic()
  loop {
    @run_round(edit connection)
    if not @outbox.is_empty() {
      @write_all(edit connection)
      quiet_since = Clock.monotonic()  // Waiting for the application to read doesn't count.
    } else if Clock.monotonic() - quiet_since >= max_quiet_time {
      @abandon(edit connection)
    }

    @let_others_run()
    if not @session.has_work() { break }
  }

  if connection.buffered_size() > 0 {
    fail Violation { message: "the last line has no line break" }
  }
}

fn Talk.abandon(edit self, edit connection: Connection) {
  for failures in @session.abandon().chunks(failures_per_write) {
    @outbox.add(failures)
    @write_all(edit connection)
    if not tasks.yield_now() { fail listener.EndReason.aborted }
  }
}

// The yield fails once a shutdown has run out of time, and then a connection that's busy is reset.
fn Talk.let_others_run(self) {
  if not tasks.yield_now() and not @is_idle() { fail listener.EndReason.aborted }
}

fn Talk.is_idle(self) -> Bool { @session.is_idle() and @outbox.is_empty() }

// Reads toward the next line, and only waits if nothing else can be done. While messages are backed
// up, room to write ends the wait too, and so does `stall_deadline`. Fails with `:closed` if the
// application has closed its sending side.
fn Talk.receive(edit self, edit connection: Connection, stall_deadline: MonotonicTime) {
  if @lines.has_line(connection) { return }
  if @is_idle() { connection.mark_idle() }  // A shutdown doesn't wait for an idle connection.

  if @is_backed_up() {
    wait_for_input_or_room(connection, stall_deadline)

    // A message may be half written, so no goodbye can follow it.
    @lines.read_arrived(edit connection) catch reason {
      fail if reason is :closed { reason } else { listener.EndReason.aborted }
    }
  } else {
    if not @session.has_work() and not read_more(edit connection, idle_timeout) {
      fail listener.EndReason.idle
    }

    @lines.read_arrived(edit connection)
  }
}

fn wait_for_input_or_room(connection: Connection, deadline: MonotonicTime) {
  sockets = [connection.socket]
  _ = tasks.limit_waits(deadline - Clock.monotonic(), () => Net.wait_for_any(sockets, sockets))
}

// Returns false if no more input came in this time.
fn read_more(edit connection: Connection, timeout: Duration) -> Bool {
  connection.wait_for_more_input_or(never_woken, timeout, () => false) is :input
}

// Writes what there's room for, and returns whether that was anything. An application may read
// nothing until its answer has been taken, so this only waits for room if a flood of renders has to
// be held up, or if failures have filled the outbox.
fn Talk.write_what_fits(edit self, edit connection: Connection) -> Bool {
  unsent = @outbox.size
  while not @outbox.is_empty() {
    if @session.is_flooded() or @outbox.size > @limits.max_unsent {
      @write_front(edit connection)
      continue
    }

    front = @outbox.front()
    :sent(count) = Net.write_some(connection.socket, front) else fail listener.EndReason.aborted
    is_full = count < front.size
    @outbox.skip(count)
    if is_full { break }
  }

  @outbox.size < unsent
}

fn Talk.write_all(edit self, edit connection: Connection) {
  while not @outbox.is_empty() { @write_front(edit connection) }
}

// Waits for room, and meanwhile keeps up to `max_unread_input` of what the application sends.
fn Talk.write_front(edit self, edit connection: Connection) {
  front = @outbox.front()
  connection.send_while_reading(front, @limits.max_unread_input)
  @outbox.skip(front.size)
}

// Writes the last messages, and drops any answers that the application sends before it reads them.
fn Talk.say_goodbye(edit self, edit connection: Connection, message: Str) {
  edit outbox = @outbox
  outbox.add([:error(Goodbye { message })])
  socket = connection.socket
  tasks.cancel_when(
    () => while not outbox.is_empty() {
      connection.send(outbox.front())
      connection.flush()
      outbox.skip(outbox.front().size)
    },
    () => {
      var input = List<u8>()
      while Net.read(socket, edit input, dropped_read_size) is :ok(_) { input.clear() }
      _ = tasks.sleep(forever)
    },
  )
}

// Acts on requests and gives turns, in the order that turns.stet sets, and never waits for input.
fn Talk.run_round(edit self, edit connection: Connection) {
  is_backed_up = @is_backed_up()
  deadline = Clock.monotonic() + max_round_time
  full_size = @outbox.size + max_round_output
  var is_batch_held = false
  for _ in 0..max_round_actions {
    has_request = @lines.has_line(connection)
    match turns.next_action(@session.can_start_next(), has_request, is_backed_up, is_batch_held) {
      :start_waiting => @start_waiting()
      :request => is_batch_held = @act_on_request(edit connection)
      :request_then_turn => {
        is_batch_held = @act_on_request(edit connection)
        @give_turn(deadline, is_batch_held)
      }
      :turn => @give_turn(deadline, is_batch_held)
      :end_round => return
    }

    if @outbox.size >= full_size or Clock.monotonic() >= deadline { return }
  }
}

fn Talk.start_waiting(edit self) {
  line = @session.take_next() else panic("a batch render can start")
  @outbox.add(@session.apply(prepare(line, () => @session.prepare_next(line))))
}

// Returns whether the request holds the batch back.
fn Talk.act_on_request(edit self, edit connection: Connection) -> Bool {
  line = @lines.take_line(edit connection)
  command = prepare(line, () => @session.prepare(line))
  holds_batch_back = command.holds_batch_back()
  @outbox.add(@session.apply(command))
  holds_batch_back
}

fn Talk.give_turn(edit self, deadline: MonotonicTime, is_batch_held: Bool) {
  @outbox.add(@session.work(() => Clock.monotonic() >= deadline, is_batch_held))
}

// The longest line can take most of a second to parse, and other connections shouldn't wait for it.
fn prepare(line: [u8], parse: pure fn() -> Command fails Violation) -> Command {
  if line.size <= max_quick_line_size { return parse() }
  cores.compute(parse) else fail listener.EndReason.aborted
}

// Finds lines in the connection's buffer. The listener's own `read_line` would wait for the rest of
// a line, and hold up the renders. The first `searched` bytes are known to have no line break.
type LineReader { searched: Size = 0 }

// A line that's too long counts without its end, so that `take_line` can reject it.
fn LineReader.has_line(edit self, connection: Connection) -> Bool {
  input = connection.buffered()
  @searched += input[@searched..].find_or_end('\n')
  @searched < input.size or @searched > protocol.max_line_size
}

// Takes the input that has already arrived, until there's a whole line. That may take many reads,
// and no turns should come between those.
fn LineReader.read_arrived(edit self, edit connection: Connection) {
  while not @has_line(connection) and read_more(edit connection, 0s) {}
}

// Call this once `has_line` has returned true.
fn LineReader.take_line(edit self, edit connection: Connection) -> List<u8> fails Violation {
  if @searched > protocol.max_line_size {
    fail Violation { message: "a line is longer than {protocol.max_line_size} bytes" }
  }

  line = copy connection.buffered()[..@searched]
  connection.skip(@searched + 1)
  @searched = 0
  line
}

// The listener calls this whenever a connection ends, unless handle_connection returned normally.
pub fn send_goodbye(socket: net.Conn, reason: listener.EndReason) {
  message = match reason {
    :full => "the server is full"
    :draining => "the server is shutting down"
    :idle => "the connection was silent for too long"
    :too_long => "there's no room for a line of that size"
    :stopped(_) | :closed | :aborted => return
  }

  var line = ""
  Message.error(Goodbye { message }).write_line(edit line)
  _ = Net.write(socket, line)
}
