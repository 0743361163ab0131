import json
import tasks
import /test/requests
import ./protocol { Ask }

test "a render that's short of memory is cut short, but never wrong" (
  documents: u64,
  order: u64,
  kilobytes: u8,
) {
  for client in play(documents, order, Limits { max_weight: 1024 * Int(kilobytes) }, (_, _) => {}) {
    if client.code() == "overloaded" {
      client.expect_cut_short()
    } else {
      client.expect_up_to_date()
    }
  }
}

test "whenever the connection is under half full, all that can be asked for has been" (
  documents: u64,
  order: u64,
) {
  // Three documents often start at between half of this and all of it.
  max_weight = 150_000
  _ = play(documents, order, Limits { max_weight }, cancels: true, (client, session) => {
    if client.is_canceled or client.code() == "overloaded" { return client.expect_cut_short() }
    client.expect_up_to_date()
    weight = session.renders.values.sum(active => active.render.weight())
    if weight < max_weight / 2 { client.expect_all_asked() }
  })
}

test "an answer that's too heavy fails its own render, and gives its room back" {
  var session = Session.new(Limits { max_weight: 100_000 })
  for render in ["a", "b"] {
    session.start(render, `{{x}}`)
    _ = session.work(() => false)
  }

  heavy = json.quote("x".repeat(100_000))
  expect session.answer(1, heavy) == [protocol.interruption("a", :overloaded)]
  expect session.answer(2, json.quote("x".repeat(90_000))) == []
  while session.has_work() {
    expect session.work(() => false).all(message => message is not :failed(_))
  }

  expect session.is_idle()
}

test "an overloaded render's message mentions `batch`, unless it's in one" {
  batch = each(true, false)
  var session = Session.new(Limits { max_weight: 100_000 })
  request = requests.render("a", "x".repeat(100_000), batch: batch)
  [:failed(failure)] = session.send(request) else panic("it's too heavy")
  expect failure.code == "overloaded" and failure.message.contains("batch") == not batch
}

type Exit = canceled | refused | done

test "renders work ahead again once the connection is back under half full" {
  var session = Session.new(Limits { max_weight: 100_000 })
  session.start("big", `{{hole}}` + "x".repeat(60_000))
  expect session.settle() == ["hole"]
  session.start("small", `{{a}} {{b}}`)
  session.start("other", `{{c}} {{d}}`)
  session.start("gone", `{{e}} {{f}}`)
  expect session.settle() == ["a", "c", "e"]
  _ = session.send(requests.cancel("gone"))
  expect session.settle() == []

  _ = match each(Exit.all) {
    :canceled => session.send(requests.cancel("big"))
    :refused => session.send(requests.refuse(1))
    :done => session.answer(1, "1")
  }

  expect session.settle().sorted() == ["b", "d"]
}

test "statements that have sent their rows leave a later render room to work ahead" {
  template = `{{head}}{{for r in rows}}{{r}},{{end}}{{foot}}`
  records = "\{\"rows\":{json.encode(List.filled(100, 1))}}"
  var session = Session.new(Limits { max_weight: 1 << 20 })
  for at in 0..10 {
    session.start("{at}", template, records)
    expect session.settle() == ["head", "foot"]
    expect session.answer(2 * at + 1, `"H"`) == []
    expect session.settle() == []
  }

  session.start("last", `{{a}} {{b}} {{c}}`)
  expect session.settle() == ["a", "b", "c"]
}

// Starts `count` statements, each a header and then its rows, and returns how they end. The header
// is `depth` withs around a record. It's answered at once, or only when the session rests.
fn statement_endings(count: Int, rows: Int, depth: Int, is_slow: Bool) -> List<Text> {
  header = `{{with a = 1}}`.repeat(depth) + `{{town}}` + `{{end}}`.repeat(depth)
  template = `{{include "header"}}{{for a in list}}{{for b in list}}{{b}}{{end}}{{end}}`
  records = "\{\"list\":{json.encode(List.filled(rows.isqrt(), 0))}}"
  var session = Session.new(Limits { max_weight: 1 << 20 })
  for at in 0..count { session.start("{at}", template, records) }

  var asks = Deque<Ask>(), endings = List<Text>()
  while not session.is_idle() {
    var messages = List<Message>()
    if not (is_slow and session.has_work()) and asks.pop_front() is some(ask) {
      value = if ask.fragment is none { "Leeds" } else { header }
      messages = session.answer(ask.ask, json.quote(value))
    } else {
      messages = session.work(() => false)
    }

    for message in messages {
      match message {
        :ask(ask) => asks.push_back(ask)
        :done(_) => endings.push("done")
        :failed(failure) => endings.push(failure.code)
        :text(_) | :error(_) => {}
      }
    }
  }

  endings
}

test "statements that are done when their headers come at once are also done when they come late" {
  expect statement_endings(4, 400, 6, is_slow: each(false, true)) == List.filled(4, "done")
}

type StatementCount = Int where 1 <= it <= 6
type RowCount = Int where 0 <= it <= 2500
type HeaderDepth = Int where 0 <= it <= 30

// The templates and answers here never weigh a third of the limit, and the rest is work ahead.
test "working ahead never fails a render whose template and answers have room" (
  count: StatementCount,
  rows: RowCount,
  depth: HeaderDepth,
) {
  expect statement_endings(count, rows, depth, is_slow: true) == List.filled(count, "done")
}

// Starts up to 60 renders, under a real limit on memory that's twice the session's. Each is left
// waiting for `never`. Its other asks are answered whenever the session rests, latest first: a
// record with 1, and a fragment with a template that needs `never`.
fn pile_up(template: Str, record: Str = "0") {
  max_weight = 512 << 10
  records = "\{\"list\":{json.encode(List.filled_by(24, i => i))},\"record\":{record}}"
  tasks.isolated(limits: tasks.Limits { memory: 2 * max_weight }, () => {
    var session = Session.new(Limits { max_weight })
    for at in 0..60 {
      _ = session.send(requests.render("{at}", template, records))

      var asks = List<Ask>()
      loop {
        while session.has_work() {
          for message in session.work(() => false) {
            if message is :ask(ask) and ask.record != "never" { asks.push(ask) }
          }
        }

        ask = asks.pop() else break
        _ = session.answer(ask.ask, if ask.fragment is none { "1" } else { `"{{never}}"` })
      }
    }

    expect session.renders.size() > 0
  })
}

fn rows_of(row: Str) -> Text {
  `{{for a in list}}{{for b in list}}` + row + `{{end}}{{end}}`
}

test "renders that worked ahead and then wait again stay within the connection's memory" {
  pile_up(`{{first}}` + rows_of(".") + `{{never}}`)
}

test "renders that have sent only some of their work ahead stay within the connection's memory" {
  set_time_limit(120s)
  total = each(18, 34, 130, 260)
  sent = total * each(3, 4, 5, 7) / 8
  row = each(`{{1}}`, `{{never}}`)
  pile_up(`{{first}}` + `{{1}}`.repeat(sent) + `{{never}}` + row.repeat(total - sent))
}

test "the memory of work ahead is counted, whatever it holds and whatever becomes of it" {
  rows = rows_of(
    each(
      ".",
      `{{record}}`,
      `{{never}}`,
      `{{first}}`,
      `{{with c = b}}`.repeat(8) + `{{never}}` + `{{end}}`.repeat(8),
      `{{if a < 4}}{{f(a)}}{{g(b)}}{{end}}`,
      `{{record * 1 - never * (first + 1e98)}}`,
      `{{money(record, 0, "12345678", "")}}`,
      `{{sum(record * never for c in list)}}`,
      `{{sum(sum(record * 0 + c for c in list if c == 23) for d in list if d or never)}}`,
    )
  )

  // A number has no fields, so `.field` fails once its answer comes, and cuts off what follows.
  template = each(
    `{{never}}` + rows,
    `{{first}}` + rows + `{{never}}`,
    `{{never}}{{first.field}}` + rows,
    `{{never}}{{for i in list}}{{if h(i)}}{{k(i).field}}` + rows + `{{end}}{{end}}`,
  )
  pile_up(template, record: "9".repeat(100))
}

test "the memory of any template is counted" {
  part = each(
    ".",
    `{{1}}`,
    `{{1}}.`,
    `{{#}}.`,
    `{{a.b.c.d.e.f.g.h.i.j}}`,
    `{{if 1<1or 1<1or 1<1or 1}}{{end}}`,
    `{{for a,b in c}}{{end}}`,
    `{{with a=b}}{{end}}`,
    `{{1+1+1+1+1+1+1+1+1+1+1+1+1+1+1+1}}`,
    `{{----------------a}}`,
    `{{sum(1for a in b)}}`,
  )
  pile_up(`{{never}}{{if false}}` + part.repeat(each(1, 100)) + `{{end}}`)
}

test "the memory of any record is counted" {
  item = each("null", "0", `""`, "[]", "[[0]]", `{}`, `{"a":{"b":0}}`, `{"a":0,"a":0}`)
  pile_up(`{{never}}`, record: "[{List.filled(300, item).join(",")}]")
}

test "the widest columns stay within the connection's memory, wherever they're kept" {
  row = each(
    `{{left(record, 200)}}`,
    `{{with c = right(record, 200)}}{{c}}{{c}}{{c}}{{end}}`,
    `{{if left(record, 200) == never}}{{end}}`,
    `{{with c = left(record, 200)}}{{`
      + "left(c, ".repeat(40)
      + "never"
      + ")".repeat(40)
      + `}}{{end}}`,
    `{{include left(record, 200)}}`,
  )
  pile_up(`{{never}}` + rows_of(row), record: json.quote(each("x", "é", "😀").repeat(200)))
}
