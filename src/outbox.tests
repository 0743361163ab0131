import ./protocol { Chunk }

type Change = add(size: u16) | write(size: u16)
type Changes = List<Change> where it.size <= 20

test "an outbox gives back each byte once, in order" (changes: Changes) {
  var outbox = Outbox.new(), added = "", written = List<u8>()
  for at, change in changes {
    match change {
      :add(size) => {
        message: Message = :text(Chunk { render: "{at}", text: "é".repeat(size) })
        outbox.add([message])
        message.write_line(edit added)
      }
      :write(size) => if not outbox.is_empty() { outbox.move_to(edit written, size) }
    }

    expect outbox.size == added.size - written.size and outbox.is_empty() == (outbox.size == 0)
  }

  while not outbox.is_empty() { outbox.move_to(edit written, 50_000) }
  expect written == added.bytes
}

fn Outbox.move_to(edit self, edit written: List<u8>, most: Size) {
  count = min(most, @front().size)
  written.extend(@front()[..count])
  @skip(count)
}
