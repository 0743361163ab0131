import json
import random
import ./answers { RecordName }
import ./parse
import ./problem { Fault }

fn start(source: Str, limits: Limits = Limits {}) -> Render {
  Render.new(parse.parse(source), Answers.new(), limits)
}

fn record(name: Str) -> Need { :record(RecordName { name }) }

// Takes turns until the render ends or has to wait, and returns them as one.
fn Render.settle(edit self) -> Turn {
  var all = Turn {}
  while all.ending is none and @has_work(true) {
    turn = @take_turn(true, () => false)
    all.text.add(turn.text)
    all.needs.extend(turn.needs)
    all.ending = turn.ending
  }

  all
}

fn Render.give(edit self, name: Str, value: Str) -> Turn {
  @fill(Entry(record(name), :json(value)))
  @settle()
}

fn Render.refuse(edit self, name: Str) -> Turn {
  @fill(Entry(record(name), :refusal("no")))
  @settle()
}

test "an empty template is done at once" {
  var render = start("")
  expect render.settle() == Turn { ending: :done }
}

test "every hole is asked about at once, and text leaves in reading order" {
  var render = start(`1 {{a}} 2 {{b}} 3 {{c}} 4 {{a}}`)
  expect render.settle() == Turn { text: "1 ", needs: [record("a"), record("b"), record("c")] }
  expect render.give("b", `"B"`) == Turn {}
  expect render.give("a", `"A"`) == Turn { text: "A 2 B 3 " }
  expect render.give("c", `"C"`) == Turn { text: "C 4 A", ending: :done }
}

test "a later hole makes its next ask while the first one waits" {
  var render = start(`{{a}}{{price(b)}}`)
  _ = render.settle()
  expect render.give("b", `"pear"`) == Turn { needs: [keyed("price", "pear")] }
}

test "a failure waits for the text before it, and an earlier one takes its place" {
  var render = start("\{\{a}}\n\{\{b}}\n\{\{c}}")
  _ = render.settle()
  expect render.refuse("c") == Turn {}
  expect render.give("b", "[]") == Turn {}
  expect render.give("a", "1")
    == Turn { text: "1\n", ending: :failed(Problem { fault: :unprintable(:list), line: 2 }) }
}

test "nothing more is asked for once it's known to come after a failure" {
  var render = start(`{{a}}{{b}}{{price(c)}}`)
  _ = render.settle()
  expect render.refuse("b") == Turn {}
  expect render.give("c", "1") == Turn {}
}

test "only the branch that's taken is asked about, and the rest goes on meanwhile" {
  var render = start(`{{if a}}{{x}}{{else if b}}{{y}}{{else}}{{z}}{{end}} {{c}}`)
  expect render.settle() == Turn { needs: [record("a"), record("c")] }
  expect render.give("c", "3") == Turn {}
  expect render.give("a", "false") == Turn { needs: [record("b")] }
  expect render.give("b", "true") == Turn { needs: [record("y")] }
  expect render.give("y", "2") == Turn { text: "2 3", ending: :done }
}

test "both sides of a comparison are asked for at once, and the left one's failure comes first" {
  var render = start(`{{if a < b}}less{{end}}`)
  expect render.settle() == Turn { needs: [record("a"), record("b")] }
  if each(true, false) {
    expect render.give("b", "2") == Turn {}
    expect render.give("a", "1") == Turn { text: "less", ending: :done }
  } else {
    expect render.refuse("b") == Turn {}
    expect render.refuse("a").failure() == "template:1: the record a was refused: no"
  }
}

fn keyed(name: Str, key: Str) -> Need { :record(RecordName { name, key: :text(key) }) }

test "every pass of a loop asks at once, and a record is asked for once" {
  var render = start(`{{for n, sku in skus}}{{n}}:{{price(sku)}} {{end}}`)
  _ = render.settle()
  expect render.give("skus", `["fig","pear","fig"]`)
    == Turn { text: "1:", needs: [keyed("price", "fig"), keyed("price", "pear")] }

  render.fill(Entry(keyed("price", "pear"), :json("5")))
  expect render.settle() == Turn {}
  render.fill(Entry(keyed("price", "fig"), :json("9")))
  expect render.settle() == Turn { text: "9 2:5 3:9 ", ending: :done }
}

test "an empty list asks for nothing in its loop, and a missing one is a mistake" {
  var render = start(`{{for a in list}}{{b}}{{else}}none{{end}}{{for a in typo}}{{end}}`)
  _ = render.settle()
  expect render.give("list", "[]") == Turn { text: "none" }
  expect render.give("typo", "null").ending
    == :failed(Problem { fault: :not_a_list(:null), line: 1 })
}

test "a `with` asks for nothing until its variable is used" {
  var render = start(`{{with c = customer(order.buyer)}}a{{if false}}{{c.name}}{{end}}b{{end}}`)
  expect render.settle() == Turn { text: "ab", ending: :done }
}

test "a variable hides outer ones inside its block, but not from an earlier `with`" {
  var render =
    start(`{{with a = 1}}{{with b = a}}{{with a = 2}}{{a}}{{b}}{{end}}{{a}}{{end}}{{end}}{{a}}`)
  expect render.settle() == Turn { text: "211", needs: [record("a")] }
}

fn Render.give_fragment(edit self, name: Str, source: Str) -> Turn {
  @fill(Entry(:fragment(name), :json(json.quote(source))))
  @settle()
}

// Returns where and why a turn failed.
fn Turn.failure(self) -> Text {
  some(:failed(problem)) = @ending else return "no failure"
  "{problem.fragment?.value else "template"}:{problem.line else 0}: {problem.fault.message()}"
}

test "a fragment is asked for once, and sees the variables of each place that includes it" {
  var render = start(`{{with x = 1}}{{include "a"}}{{end}} {{with x = 2}}{{include "a"}}{{end}}`)
  expect render.settle() == Turn { needs: [:fragment("a")] }
  expect render.give_fragment("a", `<{{x}}>`) == Turn { text: "<1> <2>", ending: :done }
}

test "a loop of includes is named from the first fragment that's part of it" {
  var render = start(`{{include "outer"}}`)
  _ = render.settle()
  _ = render.give_fragment("outer", `{{include "a"}}`)
  _ = render.give_fragment("a", `{{include "b"}}`)
  turn = render.give_fragment("b", "b\n" + `{{include "a"}}`)
  expect turn.text == "b\n"
  expect turn.failure() == "b:2: a fragment includes itself: a -> b -> a"
}

test "a fragment's include of itself does no harm in a branch that isn't taken" {
  var render = start(`{{include "a"}}`)
  _ = render.settle()
  expect render.give_fragment("a", `{{if false}}{{include "a"}}{{end}}`) == Turn { ending: :done }
}

test "a mistake in a fragment is reported on its own line" {
  var render = start(`{{include "a"}}`)
  _ = render.settle()
  expect render.give_fragment("a", "\n\n" + `{{end}}`).failure() == "a:3: no block is open here"
}

test "a fragment and its name have to be texts" {
  var render = start(`{{include "a"}}`)
  _ = render.settle()
  render.fill(Entry(:fragment("a"), :json("null")))
  expect render.settle().failure().ends_with("expected a template's text, and not null")

  render = start(`{{include 7}}`)
  expect render.settle().failure()
    == "template:1: a fragment's name has to be a text, and not a number"
}

test "an endless chain of different fragments stops at the limit on nesting" {
  var render = start(`{{include "1"}}`)
  _ = render.settle()
  for level in 1..100 {
    expect render.give_fragment("{level}", "\{\{include \"{level + 1}\"}}").ending is none
  }

  expect render.give_fragment("100", `{{include "101"}}`).failure().contains("more than 100 deep")
}

test "a render that's full stops asking ahead, and goes on as its text leaves" {
  var render = start(`{{a}}{{b}}{{c}}{{d}}{{e}}`, Limits { pieces_when_full: 3 })
  expect render.settle() == Turn { needs: [record("a"), record("b")] }
  expect render.give("b", "2") == Turn {}
  expect render.give("a", "1") == Turn { text: "12", needs: [record("c"), record("d")] }
}

test "a render may take exactly as many steps as the limit" {
  var render = start(`{{1}}{{2}}`, Limits { max_steps: 2 })
  expect render.settle() == Turn { text: "12", ending: :done }

  render = start(`{{1}}{{2}}{{3}}`, Limits { max_steps: 2 })
  expect render.settle()
    == Turn { text: "12", ending: :failed(Problem { fault: :too_many_steps(2) }) }
}

test "a comment prints nothing, and what follows it is rendered" {
  var render = start(`a{{# {{b }}c{{if true}}{{#}}d{{end}}e`)
  expect render.settle() == Turn { text: "acde", ending: :done }
}

test "an object passes a test unless it's empty" {
  var render = start(`{{if a}}A{{end}}{{if b}}B{{end}}`)
  _ = render.settle()
  expect render.give("a", `{}`) == Turn {}
  expect render.give("b", `{"f":null}`) == Turn { text: "B", ending: :done }
}

test "a key or a fragment's name may have 1,024 bytes, and a longer one isn't asked for" {
  source = each(`{{price(name)}}`, `{{include name}}`)
  size = each(1024, 1025)
  var render = start(source)
  _ = render.settle()
  turn = render.give("name", json.quote("x".repeat(size)))
  if size == 1024 {
    expect turn.needs.size == 1 and turn.ending is none
  } else {
    expect turn == Turn { ending: :failed(Problem { fault: :long_name, line: 1 }) }
  }
}

expect each(Fault.long_name, :too_deep, :too_many_steps(1)).code() == "limit"

test "an answered ask weighs no more than a record that came with the request" {
  source = `{{a}}{{b}}`
  var asked = start(source)
  _ = asked.settle()
  _ = asked.give("a", "1")

  var known = Answers.new()
  known.add(Entry(record("a"), :json("1")))
  var told = Render.new(parse.parse(source), known, Limits {})
  _ = told.settle()
  expect asked.weight() == told.weight()
}

// A hole, and then rows that each print the hole's record or a dot.
data Section { rows: u8, repeats_hole: Bool }
type Sections = List<Section> where it.size <= 6

fn source_of(sections: [Section]) -> Text {
  var source = ""
  for at, section in sections {
    hole = "\{\{h{at}}}"
    source += hole + (if section.repeats_hole { hole } else { `{{"."}}` }).repeat(Int(section.rows))
  }

  source
}

test "a render weighs what it would if its answers so far had come with the request" (
  sections: Sections,
  order: u64,
) {
  source = source_of(sections)
  var names = List.filled_by(sections.size, at => "h{at}"), rng = random.new(order)
  rng.shuffle(edit names)

  var asked = start(source), known = Answers.new()
  _ = asked.settle()
  for name in names {
    _ = asked.give(name, "1")
    known.add(Entry(record(name), :json("1")))
    var told = Render.new(parse.parse(source), known, Limits {})
    _ = told.settle()
    expect asked.weight() == told.weight()
  }
}

// Cuts off 500 waiters in each of 10 rounds, and returns the weight after each. Some pieces, as
// many as `kept`, come before them and stay.
fn weights_as_waiters_are_cut_off(kept: Size) -> List<Int> {
  head = `{{never}}` + `{{1}}`.repeat(kept)
  cut_off = `{{never}}`.repeat(500)
  var render = start(head + `{{for i in l}}{{if h(i)}}{{k(i).f}}` + cut_off + `{{end}}{{end}}`)
  _ = render.settle()
  tests = render.give("l", json.encode(List.filled_by(10, i => i))).needs

  // Each round makes its waiters, and then fails just before them.
  var weights = List<Int>()
  for test_need in reverse tests {
    render.fill(Entry(test_need, :json("1")))
    render.fill(Entry(render.settle().needs[0], :json("1")))
    _ = render.settle()
    weights.push(render.weight())
  }

  weights
}

test "waiters that a failure cut off are weighed for as long as their ask lists them" {
  weights = weights_as_waiters_are_cut_off(kept: 1000)
  expect weights[9] - weights[0] >= 9 * 500 * 8
}

test "waiters that a failure cut off are dropped and not weighed, if they were most of the render" {
  weights = weights_as_waiters_are_cut_off(kept: 0)
  expect weights[9] - weights[0] < 500 * 8
}

test "a render that has given back its places still knows what's ready and what waits" {
  var render =
    start(`{{a}}` + `{{1}}`.repeat(40) + `{{b}}{{c}}{{b}}{{d}}`, Limits { pieces_when_full: 44 })
  expect render.settle() == Turn { needs: [record("a"), record("b"), record("c")] }

  // It can't work ahead in this turn, so the rest of the template stays ready.
  render.fill(Entry(record("a"), :json("0")))
  expect render.take_turn(false, () => false) == Turn { text: "0" + "1".repeat(40) }
  expect render.places == 3

  expect render.settle() == Turn { needs: [record("d")] }
  expect render.give("d", "4") == Turn {}
  expect render.give("b", "2") == Turn { text: "2" }
  expect render.give("c", "3") == Turn { text: "324", ending: :done }
}

test "every operand is asked for at once, and the first failure from the left is reported" {
  var render = start(`{{(a + b) * -c}}`)
  expect render.settle() == Turn { needs: [record("a"), record("b"), record("c")] }
  expect render.refuse("c") == Turn {}
  expect render.give("b", "null") == Turn {}
  expect render.give("a", "1").failure() == "template:1: can't calculate with null"
}

test "an operation's own failure comes after those of its parts" {
  var render = start(`{{null + b}}`)
  expect render.settle() == Turn { needs: [record("b")] }
  expect render.refuse("b").failure() == "template:1: the record b was refused: no"
}

test "a `with` neither asks nor fails for an expression until its name is used" {
  var render = start("\{\{with n = a + null}}1\{\{if b}}\n\{\{n}}.\{\{end}}\{\{end}}")
  expect render.settle() == Turn { text: "1", needs: [record("b")] }
  expect render.give("b", "true") == Turn { text: "\n", needs: [record("a")] }
  expect render.give("a", "1").failure() == "template:2: can't calculate with null"
}

test "each operation takes a step, and a comparison takes none" {
  (source, steps) = each((`{{1 + 2 * -(3)}}`, 4), (`{{if not 1 + 1 < 1 and true}}.{{end}}`, 4))
  var render = start(source, Limits { max_steps: steps })
  expect render.settle().ending == :done

  render = start(source, Limits { max_steps: steps - 1 })
  expect render.settle() == Turn { ending: :failed(Problem { fault: :too_many_steps(steps - 1) }) }
}

test "a function's arguments are asked for together" {
  var render = start(`{{money(a, b, c, d)}}`)
  expect render.settle() == Turn { needs: [record("a"), record("b"), record("c"), record("d")] }
  expect render.give("c", `"."`) == Turn {}
  expect render.give("a", "1234.5") == Turn {}
  expect render.give("d", `","`) == Turn {}
  expect render.give("b", "2") == Turn { text: "1.234,50", ending: :done }
}

test "a column takes one step, however wide it is" {
  source = `{{left(right("a", 200), 1)}}`
  var render = start(source, Limits { max_steps: 3 })
  expect render.settle() == Turn { text: " ", ending: :done }

  render = start(source, Limits { max_steps: 2 })
  expect render.settle() == Turn { ending: :failed(Problem { fault: :too_many_steps(2) }) }
}

// Starts a render that has been sent the list `xs`.
fn start_with(xs: Str, source: Str, limits: Limits = Limits {}) -> Render {
  var known = Answers.new()
  known.add(Entry(record("xs"), :json(xs)))
  Render.new(parse.parse(source), known, limits)
}

// The weight of a render whose `row` waits behind a hole, when `xs` is this text.
fn weight_ahead(row: Str, xs: Str) -> Int {
  var render = start_with(json.quote(xs), `{{never}}` + row)
  if render.settle().needs.last() is some(:fragment(name)) {
    _ = render.give_fragment(name, `{{never}}`)
  }

  render.pieces.weight
}

test "a column that's kept is weighed by its bytes, and a text that's shared isn't" {
  (narrow, wide) = ("x".repeat(200), "😀".repeat(200))
  (row, extra) = each(
    (`{{left(xs, 200)}}`, 600),
    (`{{with c = right(xs, 200)}}{{c}}{{c}}{{end}}`, 1200),
    (`{{include left(xs, 200)}}`, 600),
    (`{{xs}}`, 0),
    (`{{include xs}}`, 0),
  )
  expect weight_ahead(row, wide) - weight_ahead(row, narrow) == extra
}

test "a sum adds the amounts that pass its test, and only they and the test see its variable" {
  (source, text) = each(
    (`{{sum(x for x in xs)}}`, "103.50"),
    (`{{sum(x for x in xs if x != 1 and not x == 1e2)}}`, "2.50"),
    (`{{sum(null for x in xs if false)}}`, "0"),
    (`{{1 - sum(x for x in xs if x == 1) * 2}}`, "-1"),
    (`{{sum(xs for xs in xs)}}`, "103.50"),
    (`{{sum(sum(a * b for b in xs) for a in xs)}}`, "10712.2500"),
    (`{{with x = 7}}{{with y = x}}{{sum(y for x in xs) + x}}{{end}}{{end}}`, "28"),
  )
  var render = start_with(`[1, "2.50", 1e2]`, source)
  expect render.settle() == Turn { text, ending: :done }
}

test "a sum asks for every test at once, and for an amount once its test has passed" {
  var render = start_with(`["a","b","c"]`, `{{sum(p(x) for x in xs if t(x))}}`)
  expect render.settle() == Turn { needs: [keyed("t", "a"), keyed("t", "b"), keyed("t", "c")] }
  for (name, key, answer, turn) in [
    ("t", "c", "true", Turn { needs: [keyed("p", "c")] }),
    ("t", "b", "false", Turn {}),
    ("p", "c", "0.5", Turn {}),
    ("t", "a", "true", Turn { needs: [keyed("p", "a")] }),
    ("p", "a", "2", Turn { text: "2.5", ending: :done }),
  ] {
    render.fill(Entry(keyed(name, key), :json(answer)))
    expect render.settle() == turn
  }
}

test "a total has to fit after each item, whatever the later ones would make of it" {
  var render = start_with("[9e99, 9e99, -9e98, null]", `{{sum(x for x in xs)}}`)
  expect render.settle() == Turn { ending: :failed(Problem { fault: :long_number, line: 1 }) }
}

test "a sum takes a step, and so does each item and each addition" {
  source = `{{sum(x for x in xs if x > 1)}}`
  var render = start_with("[1,2,3]", source, Limits { max_steps: 7 })
  expect render.settle() == Turn { text: "5", ending: :done }

  render = start_with("[1,2,3]", source, Limits { max_steps: 6 })
  expect render.settle() == Turn { ending: :failed(Problem { fault: :too_many_steps(6) }) }
}

test "a render stops working ahead once it has taken too many steps, and fails in reading order" {
  var render = start(`{{a}}` + endless(), Limits { max_steps: 500 })
  expect render.settle() == Turn { needs: [record("a")] }
  if each(true, false) {
    expect render.refuse("a").failure() == "template:1: the record a was refused: no"
  } else {
    expect render.give("a", "1")
      == Turn { text: "1", ending: :failed(Problem { fault: :too_many_steps(500) }) }
  }
}

test "a render that will just fit its steps asks ahead to its end" {
  var render = start(`{{a}}{{1 + 1}}{{b}}`, Limits { max_steps: 4 })
  expect render.settle() == Turn { needs: [record("a"), record("b")] }
  expect render.give("b", "3") == Turn {}
  expect render.give("a", "1") == Turn { text: "123", ending: :done }
}

// It takes far more steps than any test could wait for.
fn endless() -> Text {
  `{{with n = 1}}` + `{{with n = n + n - n}}`.repeat(30) + `{{n}}` + `{{end}}`.repeat(31)
}

test "steps that come after a failure don't stop the work before it, whenever that's known" {
  var render = start(`{{a}}{{price(b)}}{{c}}` + endless(), Limits { max_steps: 500 })
  expect render.settle() == Turn { needs: [record("a"), record("b"), record("c")] }
  if each(true, false) {
    expect render.refuse("c") == Turn {}
    expect render.give("b", `"fig"`) == Turn { needs: [keyed("price", "fig")] }
  } else {
    expect render.give("b", `"fig"`) == Turn { needs: [keyed("price", "fig")] }
    expect render.refuse("c") == Turn {}
  }

  render.fill(Entry(keyed("price", "fig"), :json("2")))
  turn = render.give("a", "1")
  expect turn.text == "12" and turn.failure() == "template:1: the record c was refused: no"
}

test "nothing past the limit on steps is asked for, even when earlier work moves that place" {
  source = `{{a}}{{if b}}` + endless() + `{{end}}{{price(c)}}` + endless() + `{{d}}`
  var render = start(source, Limits { max_steps: 500 })
  expect render.settle() == Turn { needs: [record("a"), record("b"), record("c")] }
  expect render.give("b", "true") == Turn {}
  expect render.give("c", `"fig"`) == Turn {}
  expect render.give("a", "1")
    == Turn { text: "1", ending: :failed(Problem { fault: :too_many_steps(500) }) }
}

// Each level of a statement has to ask for something before it can get to the next.
table Level  | opening: Str                            | closing: Str | fan_out: Size {
  short_loop | `{{for k in list3(k)}}`                 | `{{end}}`    | 3
  long_loop  | `{{for k in list50(k)}}`                | `{{end}}`    | 50
  branch     | `{{if flag(k)}}`                        | `{{end}}`    | 1
  lookup     | `{{with k = next(k)}}`                  | `{{end}}`    | 1
  sum        | `{{if sum(next(s) for s in list3(k))}}` | `{{end}}`    | 1
}

type Levels = List<Level> where it.size <= 4
type AnswerOrder = as_asked | reversed | shuffled

// A render of about 3,000 rows, or of 7,500 if one record has more than that below it.
fn statement(levels: [Level], limits: Limits) -> Render {
  var source = `{{name(k)}},`, rows = 1
  for level in reverse levels {
    if rows * level.fan_out > 7500 { continue }
    source = level.opening + source + level.closing
    rows *= level.fan_out
  }

  xs = json.encode(List.filled_by(3000.ceil_div(rows), at => at + 1))
  start_with(xs, `{{for k in xs}}` + source + `{{end}}`, limits)
}

fn Render.answer_for_statement(edit self, need: Need) -> Turn {
  :record(RecordName { name, key: some(:number(number)) }) = need else panic("each has a key")
  key = number.int() else panic("each key is whole")
  value = match name.strip_prefix("list")?.to_int() {
    some(size) => json.encode(List.filled_by(size, at => 100 * key + at))
    none => "{key}"
  }

  @fill(Entry(need, :json(value)))
  @settle()
}

// In one round trip, the application answers all the asks that were open at its start.
test "a long document keeps many asks under way, in any order of answers" (
  levels: Levels,
  order: AnswerOrder,
  seed: u64,
) {
  limits = Limits { pieces_when_full: 256 }
  var render = statement(levels, limits), rng = random.new(seed)
  var open = render.settle().needs, asks = 0, round_trips = 0, ending: Ending? = none
  while not open.is_empty() {
    if order is :reversed { open.reverse() }
    if order is :shuffled { rng.shuffle(edit open) }
    for need in replace(edit open, []) {
      turn = render.answer_for_statement(need)
      open.extend(turn.needs)
      ending = turn.ending
      asks += 1
      expect render.pieces.size() <= 4 * limits.pieces_when_full
    }

    round_trips += 1
  }

  expect ending == :done and asks / round_trips >= limits.pieces_when_full / 32
}
