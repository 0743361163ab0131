type Change = push(name: u8, size: u8) | pop | remove(u8)

test "a backlog agrees with a plain list" (changes: List<Change>) {
  limits = Limits { max_waiting: 4, max_waiting_bytes: 12 }
  var backlog = Backlog.new(), model = List<Waiting>()
  for change in changes {
    match change {
      :push(name, size) => {
        waiting = Waiting { name: "{name % 8}", line: List.filled(Int(size % 8), name) }
        is_used = model.any(other => other.name == waiting.name)
        fits = model.size < 4 and (model + [waiting]).sum(other => other.line.size) <= 12
        expect backlog.has(waiting.name) == is_used
        expect backlog.has_room_for(waiting, limits) == fits
        if fits and not is_used {
          backlog.push(waiting)
          model.push(waiting)
        }
      }
      :pop => {
        expect backlog.pop() == model.first()
        if not model.is_empty() { _ = model.remove(0) }
      }
      :remove(choice) => {
        if not model.is_empty() { backlog.remove(model.remove(Int(choice) % model.size).name) }
      }
    }

    expect backlog.is_empty() == model.is_empty()
  }

  for waiting in model { expect backlog.pop() == waiting }
  expect backlog.is_empty() and backlog.numbers.is_empty() and backlog.line_bytes == 0
}
