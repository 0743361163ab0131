import /test/requests
import ./protocol { Done }
import ./session { Session }

// A session that has been sent these requests, and has given no turn yet.
fn session_with(lines: [Text]) -> Session {
  var sent_to = Session.new()
  for line in lines { expect sent_to.apply(sent_to.prepare(line)) == [] }
  sent_to
}

test "a long render doesn't hold up a short one that starts after it" {
  long = requests.render("long", `{{1}}`.repeat(10_000))
  var session = session_with([long, requests.render("short", "text")])
  _ = session.work(() => false)
  expect session.work(() => false).last() == :done(Done { render: "short" })
}

test "a batch and the other renders have every second turn, however many each has" {
  lines = ["b1", "b2", "b3", "p1", "p2"].map(name => {
    requests.render(name, `{{1}}`.repeat(1000), batch: name.starts_with("b"))
  })

  var session = session_with(lines)
  is_batch_held = each(false, true)
  order = List.filled_by(6, _ => {
    [:text(chunk)] = session.work(() => false, is_batch_held) else panic("each turn has some text")
    chunk.render
  })

  expect order.join(" ") == if is_batch_held { "p1 p2 p1 p2 p1 p2" } else { "p1 b1 p2 b2 p1 b3" }
}
