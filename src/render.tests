import ./answers { RecordName }
import ./parse

fn start(source: Str) -> Render { Render.new(parse.parse(source), Answers.new()) }

fn record(name: Str) -> Need { :record(RecordName { name }) }

// Takes turns until the render ends or has to wait, and returns them as one.
fn Render.settle(edit self) -> Turn {
  var all = Turn {}
  while all.ending is none and @has_work() {
    turn = @take_turn()
    all.text.add(turn.text)
    all.needs.extend(turn.needs)
    all.ending = turn.ending
  }

  all
}

fn Render.give(edit self, name: Str, json: Str) -> Turn {
  @fill(record(name), :json(json))
  @settle()
}

fn Render.refuse(edit self, name: Str) -> Turn {
  @fill(record(name), :refusal("no"))
  @settle()
}

test "an empty template is done at once" {
  var render = start("")
  expect render.settle() == Turn { ending: :done }
}

test "every hole is asked about at once, and text leaves in reading order" {
  var render = start(`1 {{a}} 2 {{b}} 3 {{c}} 4 {{a}}`)
  expect render.settle() == Turn { text: "1 ", needs: [record("a"), record("b"), record("c")] }
  expect render.give("b", `"B"`) == Turn {}
  expect render.give("a", `"A"`) == Turn { text: "A 2 B 3 " }
  expect render.give("c", `"C"`) == Turn { text: "C 4 A", ending: :done }
}

test "a later hole makes its next ask while the first one waits" {
  var render = start(`{{a}}{{price(b)}}`)
  _ = render.settle()
  expect render.give("b", `"pear"`) == Turn { needs: [keyed("price", "pear")] }
}

test "a failure waits for the text before it, and an earlier one takes its place" {
  var render = start("\{\{a}}\n\{\{b}}\n\{\{c}}")
  _ = render.settle()
  expect render.refuse("c") == Turn {}
  expect render.give("b", "[]") == Turn {}
  expect render.give("a", "1")
    == Turn { text: "1\n", ending: :failed(Problem { fault: :unprintable(:list), line: 2 }) }
}

test "nothing more is asked for once it's known to come after a failure" {
  var render = start(`{{a}}{{b}}{{price(c)}}`)
  _ = render.settle()
  expect render.refuse("b") == Turn {}
  expect render.give("c", "1") == Turn {}
}

test "only the branch that's taken is asked about, and the rest goes on meanwhile" {
  var render = start(`{{if a}}{{x}}{{else if b}}{{y}}{{else}}{{z}}{{end}} {{c}}`)
  expect render.settle() == Turn { needs: [record("a"), record("c")] }
  expect render.give("c", "3") == Turn {}
  expect render.give("a", "false") == Turn { needs: [record("b")] }
  expect render.give("b", "true") == Turn { needs: [record("y")] }
  expect render.give("y", "2") == Turn { text: "2 3", ending: :done }
}

fn keyed(name: Str, key: Str) -> Need { :record(RecordName { name, key: :text(key) }) }

test "every pass of a loop asks at once, and a record is asked for once" {
  var render = start(`{{for n, sku in skus}}{{n}}:{{price(sku)}} {{end}}`)
  _ = render.settle()
  expect render.give("skus", `["fig","pear","fig"]`)
    == Turn { text: "1:", needs: [keyed("price", "fig"), keyed("price", "pear")] }

  render.fill(keyed("price", "pear"), :json("5"))
  expect render.settle() == Turn {}
  render.fill(keyed("price", "fig"), :json("9"))
  expect render.settle() == Turn { text: "9 2:5 3:9 ", ending: :done }
}

test "an empty list asks for nothing in its loop, and a missing one is a mistake" {
  var render = start(`{{for a in list}}{{b}}{{else}}none{{end}}{{for a in typo}}{{end}}`)
  _ = render.settle()
  expect render.give("list", "[]") == Turn { text: "none" }
  expect render.give("typo", "null").ending
    == :failed(Problem { fault: :not_a_list(:null), line: 1 })
}

test "a `with` asks for nothing until its variable is used" {
  var render = start(`{{with c = customer(order.buyer)}}a{{if false}}{{c.name}}{{end}}b{{end}}`)
  expect render.settle() == Turn { text: "ab", ending: :done }
}

test "a variable hides outer ones inside its block, but not from an earlier `with`" {
  var render =
    start(`{{with a = 1}}{{with b = a}}{{with a = 2}}{{a}}{{b}}{{end}}{{a}}{{end}}{{end}}{{a}}`)
  expect render.settle() == Turn { text: "211", needs: [record("a")] }
}
