import random
import /test/requests
import ./model

// Sends eight documents, most of them in a batch, among answers, turns and cancels in a random
// order.
fn play_batch(documents: u64, order: u64, limits: Limits) -> List<Client> {
  var source = random.new(documents), rng = random.new(order)
  var app = Application { session: Session.new(limits) }
  while app.clients.size < 8 or app.session.has_work() or not app.questions.is_empty() {
    match rng.below(20) {
      0 if not app.clients.is_empty() => app.cancel(rng.below(app.clients.size))
      1..=6 if app.clients.size < 8 =>
        app.start(model.random_document(edit source), is_batch: rng.below(4) > 0)
      7..=12 if not app.questions.is_empty() => app.answer(rng.below(app.questions.size))
      else => app.hear(app.session.work(() => rng.below(8) == 0))
    }

    app.start_due()
    if not app.session.has_work() { app.expect_at_rest() }
  }

  expect app.clients.all(client => client.ending is not none)
  expect app.session.is_idle() and app.session.batch.is_empty() and app.session.weight == 0
  app.clients
}

fn Application.expect_at_rest(self) {
  for at, client in @clients {
    if @is_waiting(at) { continue }
    if client.is_canceled or client.code() == "overloaded" {
      client.expect_cut_short()
    } else {
      client.expect_up_to_date()
    }
  }
}

type BatchSize = Int where 1 <= it <= 3

test "batch renders start in order as soon as they can, and agree with the plain renderer" (
  documents: u64,
  order: u64,
  max_batch_running: BatchSize,
) {
  clients = play_batch(documents, order, Limits { max_batch_running })
  expect clients.all(client => client.code() != "overloaded")
}

test "batch renders start in order and are right, even with little memory or room to wait" (
  documents: u64,
  order: u64,
  max_batch_running: BatchSize,
) {
  limits = Limits {
    max_batch_running,
    max_weight: 150_000,
    max_waiting: 3,
    max_waiting_bytes: 4000,
  }

  _ = play_batch(documents, order, limits)
}

test "each waiting render gets its turn, whenever the sending side is closed" (
  documents: u64,
  turns: u8,
  max_batch_running: BatchSize,
) {
  var rng = random.new(documents)
  var app = Application { session: Session.new(Limits { max_batch_running }) }
  for _ in 0..6 {
    app.start(model.random_document(edit rng), is_batch: rng.below(4) > 0)
  }

  for _ in 0..turns % 16 {
    app.hear(app.session.work(() => rng.below(8) == 0))
    app.start_due()
  }

  app.hear(app.session.close_input())
  while app.session.has_work() {
    app.start_due()
    app.hear(app.session.work(() => rng.below(8) == 0))
  }

  expect app.session.is_idle() and app.session.asks.is_empty()
  for client in app.clients { client.expect_as_far_as_it_can_go() }
}

test "a busy render doesn't hold up a batch once the sending side is closed" {
  var session = Session.new(Limits { max_batch_running: 1 })
  for (name, template) in [("stuck", `{{x}}`), ("next", "")] {
    expect session.send(requests.render(name, template, batch: true)) == []
  }

  expect session.settle() == ["x"]
  session.start("busy", `{{1}}`.repeat(1000))
  expect session.close_input() == [protocol.interruption("stuck", :unanswered)]
  expect session.take_next() is some(line) and line.contains("next")
}
