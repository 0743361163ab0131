// The messages that a connection has yet to write, because its application hasn't made room.
import ./protocol { Message }

// They're kept in parts of about this size, so that no large buffer has to grow or move.
const part_size = 128 << 10

pub type Outbox {
  parts: Deque<Text> = Deque(),
  written: Size = 0,  // of the first part
  pub readonly size: Int = 0,
}

pub fn Outbox.new() -> Outbox { Outbox {} }

pub fn Outbox.is_empty(self) -> Bool { @parts.is_empty() }

pub fn Outbox.add(edit self, messages: [Message]) {
  for message in messages {
    if @parts.is_empty() { @parts.push_back("") }
    if @parts[@parts.size - 1].size >= part_size {
      @parts[@parts.size - 1].shrink_to_fit()
      @parts.push_back("")
    }

    edit part = @parts[@parts.size - 1]
    before = part.size
    message.write_line(edit part)
    @size += part.size - before
  }
}

// The bytes to write next. Call this only if it isn't empty, and pass `skip` how many were written.
pub fn Outbox.front(self) -> [u8] { @parts[0].bytes[@written..] }

pub fn Outbox.skip(edit self, count: Size) {
  require count <= @front().size

  @size -= count
  @written += count
  if @written == @parts[0].size {
    @parts.pop_front()
    @written = 0
  }
}
