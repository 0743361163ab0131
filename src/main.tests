// These tests run the real main on a simulated network and clock, so a wait takes no time and a
// race can be repeated. The helpers come first, and then the tests by subject.
import json
import tasks
import server/scenarios { checkpoint, send_sigterm, wait, write_bytes }
import /test/requests

// What an application does.

fn with_server(scenario: fn()) {
  scenarios.run(main, settings: ["--listen", "127.0.0.1:8090"], scenario)
}

// Sends a line on the named connection, and returns the lines that arrive within a second.
fn send(connection: Str, line: Str) -> List<Text> { exchange(connection, "{line}\n") }

fn receive(connection: Str) -> List<Text> { exchange(connection, "") }

fn exchange(connection: Str, text: Str) -> List<Text> {
  write_bytes(connection, text, 1s).bytes().utf8_lossy().lines().map(line => copy line)
}

fn start(connection: Str, render: Str, template: Str, records: Str? = none) -> List<Text> {
  send(connection, requests.render(render, template, records))
}

fn answer(connection: Str, ask: Int, value: Str) -> List<Text> {
  send(connection, requests.answer(ask, value))
}

// The lines of the batch renders r1 to r`count`.
fn batch_lines(count: Size, template: Str) -> Text {
  List.filled_by(count, at => requests.render("r{at + 1}", template, batch: true)).join("\n")
}

// What it hears.

fn text(render: Str, text: Str) -> Text {
  json.object().text("type", "text").text("render", render).text("text", text).finish()
}

fn ask(render: Str, number: Int, record: Str) -> Text {
  message = json.object().text("type", "ask").text("render", render)
  message.int("ask", number).text("record", record).finish()
}

fn done(render: Str) -> Text {
  json.object().text("type", "done").text("render", render).finish()
}

fn canceled(render: Str) -> Text {
  message = json.object().text("type", "failed").text("render", render).text("code", "canceled")
  message.text("message", "the application canceled this render").finish()
}

// Each line in short: its text, what it asks for or how it ends.
fn gist(lines: [Text]) -> List<Text> {
  lines.map(line => {
    message = json.parse(line)
    match message.at("type").text() {
      "text" => message.at("text").text()
      "failed" => message.at("code").text()
      "ask" if message.at("key").has_value() =>
        "{message.at("record").text()}({message.at("key").json()})?"
      "ask" if message.at("fragment").has_value() => "include {message.at("fragment").text()}?"
      "ask" => "{message.at("record").text()}?"
      other => copy other
    }
  })
}

// What the longer tests try.

fn each_order_of_three() -> [Size; 3] {
  each([0, 1, 2], [0, 2, 1], [1, 0, 2], [1, 2, 0], [2, 0, 1], [2, 1, 0])
}

fn branch_taken(condition: Str) -> List<Text> {
  gist(start("app", "a", `{{if ` + condition + `}}Y{{else}}N{{end}}`))
}

fn inside_withs(count: Size, inside: Str) -> Text {
  `{{with a = 1}}`.repeat(count) + inside + `{{end}}`.repeat(count)
}

// Is asked for a name, and then neither reads nor writes for `pause`. Meanwhile another render has
// `unread_size` bytes of text for it, and it has sent `sent_size` bytes of its answer. Returns
// whether the render is then done.
fn is_done_after(pause: Duration, unread_size: Size, sent_size: Size) -> Bool {
  _ = start("app", "slow", `{{name}}`)
  request = requests.render("other", "x".repeat(unread_size))
  reply = requests.answer(1, `"Ann"`) + "\n"
  _ = write_bytes("app", request + "\n" + reply[..sent_size], 0s)
  wait(pause)
  exchange("app", reply[sent_size..]).has(done("slow"))
}

// Renders, asks and answers.

test "a template's text comes back, and then the render is done" with scenarios {
  with_server(() => {
    expect send("app", `{"type":"render","render":"a","template":"Dear Zoë,\n"}`)
      == [`{"type":"text","render":"a","text":"Dear Zoë,\n"}`, `{"type":"done","render":"a"}`]
  })
}

test "two renders share a connection, and each has its own records" with scenarios {
  with_server(() => {
    expect start("app", "a", `Dear {{name}}, you owe {{debt("ann")}}.`) == [
      text("a", "Dear "),
      `{"type":"ask","render":"a","ask":1,"record":"name"}`,
      `{"type":"ask","render":"a","ask":2,"record":"debt","key":"ann"}`,
    ]
    expect start("app", "b", `{{name}}`) == [`{"type":"ask","render":"b","ask":3,"record":"name"}`]

    expect answer("app", 2, "12.50") == []
    expect answer("app", 3, `"Bo"`) == [text("b", "Bo"), done("b")]
    expect answer("app", 1, `"{{Ann}}"`) == [text("a", `{{Ann}}, you owe 12.50.`), done("a")]
  })
}

test "applications that use the same names at once each get their own text" with scenarios {
  with_server(() => {
    replies = simulate(only: [], () => tasks.map_index(3, i => {
      _ = start("app-{i}", "a", `{{number}}`)
      answer("app-{i}", 1, "{i}")
    }))

    for i, reply in replies { expect reply == [text("a", "{i}"), done("a")] }
  })
}

test "records that come with the request aren't asked for" with scenarios {
  with_server(() => {
    expect start("app", "a", `{{price(sku)}}`, `{"sku":7}`)
      == [`{"type":"ask","render":"a","ask":1,"record":"price","key":7}`]
  })
}

test "keys are told apart by their spelling, and a null key asks for nothing" with scenarios {
  with_server(() => {
    template = `{{p}}{{p(7)}}{{p(7.0)}}{{p("7")}}{{p(3 + 4)}}{{if p(null)}}!{{end}}`
    expect gist(start("app", "a", template, `{"p":"P"}`)) == ["P", "p(7)?", "p(7.0)?", `p("7")?`]
    heard = answer("app", 1, `"A"`) + answer("app", 2, `"B"`) + answer("app", 3, `"C"`)
    expect gist(heard).join("") == "ABCAdone"
  })
}

test "a late or repeated answer is ignored, even by a new render of the same name" with scenarios {
  with_server(() => {
    _ = start("app", "a", `{{first}}{{name}}`)
    expect answer("app", 1, "null")[0].contains("wrong_type")

    expect start("app", "a", `{{title}} {{name}}`).size == 2
    expect answer("app", 2, `"Ann"`) == []
    expect answer("app", 4, `"Bo"`) == []
    expect answer("app", 4, `"Cy"`) == []
    expect answer("app", 3, `"Dr"`) == [text("a", "Dr Bo"), done("a")]
  })
}

test "a refusal of an answered ask is ignored, and so is a cancel of no render" with scenarios {
  with_server(() => {
    expect start("app", "a", `{{a}}{{b}}`) == [ask("a", 1, "a"), ask("a", 2, "b")]
    expect answer("app", 2, `"B"`) == []
    expect send("app", requests.refuse(2)) == []
    expect send("app", requests.cancel("other")) == []
    expect answer("app", 1, `"A"`) == [text("a", "AB"), done("a")]
  })
}

test "a cancel ends a render once, and frees its name" with scenarios {
  with_server(() => {
    _ = start("app", "a", `{{name}}`)
    expect send("app", requests.cancel("a")) == [
      `{"type":"failed","render":"a","code":"canceled","message":"the application canceled this render"}`,
    ]
    expect send("app", requests.cancel("a")) == []
    expect answer("app", 1, `"Ann"`) == []
    expect start("app", "a", "new") == [text("a", "new"), done("a")]
  })
}

test "a render goes on while only part of the next line has arrived" with scenarios {
  with_server(() => {
    request = requests.render("a", `{{1}}`.repeat(5000))
    expect exchange("app", request + "\n" + `{"type":"render","rend`).last() == done("a")
    expect send("app", `er":"b","template":""}`) == [done("b")]
  })
}

test "a render that takes many rounds goes on while the application is silent" with scenarios {
  with_server(() => {
    template = `{{for a in list}}{{for b in list}}{{end}}{{end}}end`
    records = `{"list":[` + "0,".repeat(149) + "0]}"
    expect start("app", "a", template, records) == [text("a", "end"), done("a")]
  })
}

// Failures that end one render.

test "a refusal or a mistake fails one render, and the connection carries on" with scenarios {
  with_server(() => {
    _ = start("app", "a", `{{name}}`)
    expect start("app", "b", "Hello\n\{\{}}")
      == [`{"type":"failed","render":"b","code":"syntax","message":"expected a name","line":2}`]
    expect send("app", requests.refuse(1, "private")) == [
      `{"type":"failed","render":"a","code":"refused","message":"the record name was refused: private","line":1}`,
    ]
    expect start("app", "c", "fine") == [text("c", "fine"), done("c")]
  })
}

test "a record that can't be used fails its render, and not the connection" with scenarios {
  with_server(() => {
    flawed = [`{"a":1,"a":2}`, "[".repeat(200) + "]".repeat(200), "1".repeat(101)]
    for at, value in flawed {
      _ = start("app", "a", `{{record}}`)
      expect answer("app", at + 1, value)[0].contains(`"render":"a","code":"bad_answer"`)
    }
  })
}

test "a fragment that includes itself fails that render alone, and names the loop" with scenarios {
  with_server(() => {
    _ = start("app", "a", `{{name}}`)
    expect start("app", "b", `{{include "footer"}}`)
      == [`{"type":"ask","render":"b","ask":2,"fragment":"footer"}`]
    expect answer("app", 2, json.quote(`Yours, {{include "footer"}}`)) == [
      text("b", "Yours, "),
      `{"type":"failed","render":"b","code":"include_loop",`
        + `"message":"a fragment includes itself: footer -> footer",`
        + `"fragment":"footer","line":1,"loop":["footer","footer"]}`,
    ]
    expect answer("app", 1, `"Ann"`) == [text("a", "Ann"), done("a")]
  })
}

test "a render may be 100 levels deep in all, and a template 32" with scenarios {
  is_too_deep = each(false, true)
  with_server(() => {
    expect gist(start("app", "a", inside_withs(32, `{{include "b"}}`))) == ["include b?"]
    expect gist(answer("app", 1, json.quote(inside_withs(32, `{{include "c"}}`)))) == ["include c?"]
    expect gist(answer("app", 2, json.quote(inside_withs(32, `{{include "d"}}`)))) == ["include d?"]

    innermost = inside_withs(1, if is_too_deep { "x" + inside_withs(1, "y") } else { "x" })
    heard = answer("app", 3, json.quote(innermost))
    expect gist(heard) == ["x", if is_too_deep { "limit" } else { "done" }]
    if is_too_deep { expect heard[1].ends_with(`"fragment":"d","line":1}`) }

    expect gist(start("app", "a", inside_withs(33, "x"))) == ["syntax"]
  })
}

test "a comment ends at its first two braces, and its lines count toward a failure's"
    with scenarios {
  with_server(() => {
    lines = [`{{# one`, `two }}`, `{{if true}}`, `A{{# {{old}} }}`, `{{null}}`, `{{end}}`]
    heard = start("app", "a", lines.join("\n"))
    expect gist(heard) == ["A }}\n", "wrong_type"] and heard[1].ends_with(`"line":5}`)
  })
}

// Lines that close the connection.

test "a line that isn't a request closes the connection" with scenarios {
  line = each("hello", "")
  with_server(() => {
    reply = write_bytes("app", "{line}\n", 1s)
    expect reply.bytes().starts_with(`{"type":"error","message":`)
    expect reply.is_closed()
  })
}

test "a name may have 256 bytes, and a longer one closes the connection" with scenarios {
  with_server(() => {
    name = "é".repeat(128)
    with_unknown_field = requests.render(name, "Hi").replace("}", `,"note":1}`)
    expect exchange("app", with_unknown_field + "\r\n") == [text(name, "Hi"), done(name)]

    reply = write_bytes("app", requests.render(name + "x", "Hi") + "\n", 1s)
    expect reply.bytes().starts_with(`{"type":"error","message":`) and reply.is_closed()
  })
}

test "a name that's in use, or an answer to no ask, closes the connection" with scenarios {
  with_server(() => {
    _ = start("one", "a", `{{name}}`)
    expect answer("two", 1, "1") == [`{"type":"error","message":"there has been no ask 1"}`]
    expect start("one", "a", "")
      == [`{"type":"error","message":"the render \"a\" is still running"}`]
  })
}

test "a `batch` that isn't true, false or null closes the connection" with scenarios {
  with_server(() => {
    reply =
      write_bytes("app", requests.render("a", "", batch: true).replace("true", `"yes"`) + "\n", 1s)
    expect reply.bytes().starts_with(`{"type":"error","message":`) and reply.is_closed()
  })
}

test "a browser's request starts no render" with scenarios {
  with_server(() => {
    request = requests.render("a", "Hello")
    reply = write_bytes("browser", "POST / HTTP/1.1\r\nHost: a\r\n\r\n{request}\n", 1s)
    expect reply.is_closed() and not reply.bytes().contains("Hello")
  })
}

test "a render that ended before a bad line is still heard from" with scenarios {
  with_server(() => {
    request = requests.render("a", "Hello")
    expect send("app", request + "\n" + requests.answer(0, "1"))
      == [text("a", "Hello"), done("a"), `{"type":"error","message":"there has been no ask 0"}`]
  })
}

// Silence and shutting down.

test "a connection that's silent for five minutes is closed" with scenarios {
  with_server(() => {
    _ = start("app", "a", `{{name}}`)
    wait(298s)
    expect receive("app") == []
    wait(2s)
    expect receive("app") == [`{"type":"error","message":"the connection was silent for too long"}`]
  })
}

test "an application may take minutes over an answer while another render's text waits"
    with scenarios {
  with_server(() => { expect is_done_after(2m, 200_000, 0) })
}

test "a pause may last five minutes and no longer, whatever is on its way in either direction"
    with scenarios {
  pause = each(10s, 100s, 295s, 305s)
  unread_size = each(0, 1000, 200_000)
  sent_size = each(0, 20)
  with_server(() => {
    expect is_done_after(pause, unread_size, sent_size) == (pause < 5m)
  })
}

test "a shutdown doesn't wait for an idle application" with scenarios {
  with_server(() => {
    _ = start("app", "a", "")
    since = checkpoint()
    send_sigterm()
    expect since.exit_codes() == [0]
    elapsed_ms = checkpoint().at - since.at
    expect elapsed_ms < 1000
    expect receive("app") == [`{"type":"error","message":"the server is shutting down"}`]
  })
}

test "a shutdown gives a render time to finish" with scenarios {
  with_server(() => {
    _ = start("app", "a", `{{name}}`)
    request = requests.answer(1, `"Ann"`)
    (_, reply) = tasks.all(send_sigterm, () => {
      _ = tasks.sleep(500ms)
      send("app", request)
    })

    expect reply
      == [text("a", "Ann"), done("a"), `{"type":"error","message":"the server is shutting down"}`]
  })
}

// Batches.

test "a batch runs 100 at a time, while other requests are still acted on" with scenarios {
  with_server(() => {
    expect send("app", batch_lines(103, `{{x}}`))
      == List.filled_by(100, at => ask("r{at + 1}", at + 1, "x"))
    expect answer("app", 7, `"A"`) == [text("r7", "A"), done("r7"), ask("r101", 101, "x")]

    expect start("app", "hi", "Hi") == [text("hi", "Hi"), done("hi")]
    expect send("app", requests.cancel("r102")) == [canceled("r102")]
    expect send("app", requests.cancel("r1")) == [canceled("r1"), ask("r103", 102, "x")]

    expect send("app", requests.render("r104", `{{if`, batch: true)) == []
    reply = write_bytes("app", requests.render("r104", "", batch: true) + "\n", 1s)
    expect reply.bytes().utf8_lossy().trim()
      == `{"type":"error","message":"the render \"r104\" is still waiting"}`
    expect reply.is_closed()
  })
}

test "a waiting render's mistake is reported in its turn, and the next takes its place"
    with scenarios {
  with_server(() => {
    _ = send("app", batch_lines(100, `{{x}}`))
    long = `{{y}}` + " ".repeat(40_000)
    expect send(
      "app",
      requests.render("bad", `{{}}`, batch: true)
        + "\n"
        + requests.render("long", long, batch: true),
    ) == []
    expect send("app", requests.cancel("r1")) == [
      canceled("r1"),
      `{"type":"failed","render":"bad","code":"syntax","message":"expected a name","line":1}`,
      ask("long", 101, "y"),
    ]
  })
}

test "a request doesn't wait for a batch of short renders to run out" with scenarios {
  with_server(() => {
    _ = send("app", batch_lines(100, `{{x}}`))
    expect send(
      "app",
      List.filled_by(50, at => requests.render("s{at}", "", batch: true)).join("\n"),
    ) == []
    heard = send("app", requests.cancel("r1") + "\n" + requests.cancel("s49"))
    expect heard.size == 51 and heard.has(canceled("s49"))
  })
}

// Amounts and totals.

test "amounts are worked out exactly, and only rounded when asked" with scenarios {
  with_server(() => {
    arithmetic = `{{3 * 12.50}} {{0.1+0.2}} {{10-2-3}} {{2 + 3 * -(4 - 1)}} {{1.50e1 + 1e2}} `
      + `{{-1 * 0.0}} {{"12.50" * 2}} {{-1e2}}`
    expect gist(start("app", "a", arithmetic)).join("") == "37.50 0.3 5 -7 115.0 0.0 25.00 -1e2done"

    rounding = `{{round(2.675, 2)}} {{round(-2.5, 0)}} {{round(-0.004, 2)}} {{round(12.5, 2)}} `
      + `{{divide(100, 1.19, 2)}} {{money(-1234567.891, 2, ".", ",")}} `
      + `{{money(999.5, 0, ",", ".")}}`
    expect gist(start("app", "b", rounding)).join("")
      == "2.68 -3 0.00 12.50 84.03 -1.234.567,89 1,000done"
  })
}

test "a total asks for all that it needs at once, and is the same in any order" with scenarios {
  order = each_order_of_three()
  with_server(() => {
    template = `{{with net = sum(l.count * product(l.sku).price for l in lines if not l.free)}}`
      + `Net {{net}}, due {{money(net + round(net * rate, 2), 2, ",", ".")}}{{end}}`
    lines = `[{"sku":"pen","count":3},{"sku":"gift","count":1,"free":true},{"sku":"ink","count":1}]`
    expect gist(start("app", "a", template, "\{\"lines\":{lines}}"))
      == ["Net ", `product("pen")?`, `product("ink")?`, "rate?"]

    values = [`{"price":412.50}`, `{"price":"4.05"}`, "0.175"]
    heard = order.flat_map(at => answer("app", at + 1, values[at]))
    expect gist(heard).join("") == "1241.55, due 1,458.82done"
  })
}

test "a sum reports its first item's failure, whichever reply came first" with scenarios {
  order = each_order_of_three()
  (first, code) = each((requests.answer(1, "5"), "wrong_type"), (requests.refuse(1), "refused"))
  with_server(() => {
    expect gist(start("app", "a", `A{{sum(p(k) for k in ks)}}B`, `{"ks":[1,2,3]}`))
      == ["A", "p(1)?", "p(2)?", "p(3)?"]

    replies = [first, requests.answer(2, "null"), requests.refuse(3)]
    heard = order.map(at => gist(send("app", replies[at])))
    expect heard.join([]) == [code]
    if order[2] == 0 { expect heard[2] == [code] }
  })
}

test "`sum` and `round` can still name records, and an unused name asks nothing" with scenarios {
  with_server(() => {
    template = `{{if (a + 1) * 2 > b}}{{sum(7)}}{{else}}{{round(a)}}{{end}}`
      + `{{with z = divide(c, 0, 2)}}.{{end}}`
    expect gist(start("app", "a", template)) == ["a?", "b?"]
    expect answer("app", 1, "2") == []
    expect gist(answer("app", 2, "5")) == ["sum(7)?"]
    expect answer("app", 3, `"x"`) == [text("a", "x."), done("a")]
  })
}

test "each mistake in an amount has its code" with scenarios {
  with_server(() => {
    for (template, code) in [
      (`{{divide(1, 0.0, 2)}}`, "zero_divisor"),
      (`{{"1,5" + 1}}`, "wrong_type"),
      (`{{round(1, 21)}}`, "wrong_type"),
      (`{{sum(x for x in null)}}`, "wrong_type"),
      (`{{1e99 * 10}}`, "limit"),
      (`{{1e999999999 * 0}}`, "limit"),
      (`{{round(1, 2, 3)}}`, "syntax"),
    ] {
      expect gist(start("app", "a", template)) == [code]
    }

    expect gist(start("app", "a", `{{1e99 + 0}}`)) == ["1" + "0".repeat(99), "done"]
    expect gist(start("app", "a", `{{sum(x for x in xs)}}`, `{"xs":[]}`)) == ["0", "done"]
  })
}

// Texts that are spelled as numbers.

test "a text that's spelled as a number is tested as one, unless it's matched with another text"
    with scenarios {
  with_server(() => {
    for condition in [`"12.50" == 12.5`, `"9.00" > 5`, `"0.01"`, `"9" > "10 kg"`] {
      expect branch_taken(condition) == ["Y", "done"]
    }

    for condition in [
      `"9.00" > "10.00"`,
      `"0.00"`,
      `"0.00" != 0`,
      `"1.10" == "1.1"`,
      `"007" == 7`,
    ] {
      expect branch_taken(condition) == ["N", "done"]
    }

    expect branch_taken(`"ten" > 5`) == ["wrong_type"]
  })
}

test "a sum's test counts a text as its number too" with scenarios {
  with_server(() => {
    template = `{{sum(1 for d in ds if d > "9.00")}}`
    expect gist(start("app", "a", template, `{"ds":["10.00","8.50",100]}`)) == ["2", "done"]
  })
}

// Columns.

test "a column is padded or cut to its width, in characters" with scenarios {
  with_server(() => {
    padded = `[{{left("Ink", 6)}}][{{right("Ink", 6)}}][{{left("Ink", 3)}}][{{right(12.50, 7)}}]`
      + `[{{left(true, 5)}}][{{right("", 2)}}]`
    expect gist(start("app", "a", padded)).join("")
      == "[Ink   ][   Ink][Ink][  12.50][true ][  ]done"

    cut = `[{{left("Fountain pen", 8)}}][{{right("Fountain pen", 8)}}][{{left("Ink", 0)}}]`
      + `[{{left("Crème", 3)}}][{{right("€😀", 4)}}]`
    expect gist(start("app", "b", cut)).join("") == "[Fountain][Fountain][][Crè][  €😀]done"
  })
}

test "an invoice's columns line up, in either order of answers" with scenarios {
  order = each([0, 1], [1, 0])
  with_server(() => {
    template = `{{for l in lines}}{{left(product(l.sku).name, 12)}}|{{right(l.count, 4)}}|`
      + `{{right(money(l.count * product(l.sku).price, 2, ",", "."), 10)}};{{end}}`
    records = `{"lines":[{"sku":"pen","count":3},{"sku":"ink","count":120}]}`
    expect gist(start("app", "a", template, records)) == [`product("pen")?`, `product("ink")?`]

    values = [`{"name":"Fountain pen, gold nib","price":412.5}`, `{"name":"Ink","price":"4.05"}`]
    heard = order.flat_map(at => answer("app", at + 1, values[at]))
    expect gist(heard).join("") == "Fountain pen|   3|  1,237.50;Ink         | 120|    486.00;done"
  })
}

test "a column asks for both arguments together, and their failures come before its own"
    with scenarios {
  order = each([0, 1], [1, 0])
  with_server(() => {
    expect gist(start("app", "a", `A{{left(a, w)}}B`)) == ["A", "a?", "w?"]
    expect answer("app", 1, `"x"`) == []
    expect gist(answer("app", 2, `"3"`)).join("") == "x  Bdone"

    expect gist(start("app", "a", `A{{left(a, w)}}B`)) == ["A", "a?", "w?"]
    replies = [requests.answer(3, "null"), requests.refuse(4)]
    expect gist(order.flat_map(at => send("app", replies[at]))) == ["refused"]
  })
}

test "an amount that's too wide for its column fails, with the width that it needs" with scenarios {
  with_server(() => {
    template = `Due {{right(money(due, 2, ",", "."), 10)}}`
    expect gist(start("app", "a", template)) == ["Due ", "due?"]
    expect gist(answer("app", 1, "150000")) == ["150,000.00", "done"]

    expect gist(start("app", "a", template)) == ["Due ", "due?"]
    expect answer("app", 2, "1500000") == [
      `{"type":"failed","render":"a","code":"limit",`
        + `"message":"the amount needs a column of width 12","line":1}`,
    ]
  })
}

test "a column cuts no kind of amount, but does cut padding and other texts" with scenarios {
  with_server(() => {
    for (template, code) in [
      (`{{right(120000, 5)}}`, "limit"),
      (`{{left("1250.00", 6)}}`, "limit"),
      (`{{left(5, 0)}}`, "limit"),
      (`{{left(right(money(1234567.5, 2, ",", "."), 14), 13)}}`, "limit"),
      (`{{right(120000, -1)}}`, "wrong_type"),
    ] {
      expect gist(start("app", "a", template)) == [code]
    }

    fitting = `[{{left(left(money(1234567.5, 2, ",", "."), 14), 12)}}]`
      + `[{{left("12 High Street", 7)}}][{{left("Ink 250ml", 6)}}][{{right(-12.5, 5)}}]`
    expect gist(start("app", "a", fitting)).join("") == "[1,234,567.50][12 High][Ink 25][-12.5]done"
  })
}

test "money and columns are texts, and a column that spells a number is an operand" with scenarios {
  with_server(() => {
    template = `{{if money(1234.5, 2, ",", ".") == "1,234.50"}}Y{{end}}`
      + `{{left(true, 2)}}{{left(5, 1) + 1}}`
    expect gist(start("app", "a", template)).join("") == "Ytr6done"
    expect gist(start("app", "a", `{{left(5, 2) + 1}}`)) == ["wrong_type"]
    expect gist(start("app", "a", `{{left(right(5, 2), 1)}}`)) == ["limit"]
  })
}

test "each mistake in a column has its code" with scenarios {
  with_server(() => {
    for (template, code) in [
      (`{{left(null, 3)}}`, "wrong_type"),
      (`{{right("a", -1)}}`, "wrong_type"),
      (`{{right("a", 2.5)}}`, "wrong_type"),
      (`{{left("a", 201)}}`, "wrong_type"),
      (`{{left("a", 2, 3)}}`, "syntax"),
    ] {
      expect gist(start("app", "a", template)) == [code]
    }

    expect gist(start("app", "a", `{{right("a", 2 * 100.0)}}`)) == [" ".repeat(199) + "a", "done"]
  })
}

test "`left` and `right` can still name records, and a column may stand in a test" with scenarios {
  with_server(() => {
    template =
      `{{left(7)}}{{right}}` + `{{if left("Leeds", 2) == "Le"}}{{right(left("ab", 3), 5)}}.{{end}}`
    expect gist(start("app", "a", template)) == ["left(7)?", "right?"]
    expect gist(answer("app", 1, `"x"`) + answer("app", 2, `"y"`)).join("") == "xy  ab .done"
  })
}
