import ./answers { Entry }
import ./calculation { Calculation }
import ./stack { Stack }
import ./tags

fn sample_answers() -> Answers {
  var known = Answers.new()
  order = `{"buyer":"ann","total":12.50,"lines":[1],"note":null}`
  known.add(Entry(:record(RecordName { name: "order" }), :json(order)))
  known.add(
    Entry(:record(RecordName { name: "customer", key: :text("ann") }), :json(`{"name":"Ann"}`))
  )
  known
}

fn Stop.description(self) -> Text {
  match self {
    :needs(need) => "needs {need.description()}"
    :fault(fault) => fault.message()
  }
}

fn results_of(start: Calculation, known: Answers) -> Stack<Value> fails Stop {
  if start.results() is some(results) { return results }
  if start.split() is some((first, rest)) {
    return results_of(rest.given(results_of(first, known)), known)
  }

  results_of((start.advance(known) else panic("it has its values")).next, known)
}

// Calculates a value, and checks that the short cut agrees wherever it applies.
fn value_of(expression: Expression, scope: Scope, known: Answers) -> Value fails Stop {
  results = results_of(Calculation.new(expression, scope), known) catch stop {
    expect (at_once(expression, scope, known) is none) catch same { same == stop }
    fail stop
  }

  (_, found) = results.popped() else panic("it has a value")
  expect (at_once(expression, scope, known) else found) == found
  found
}

// Returns what `{{source}}` prints, or else what it needs or why it fails.
fn outcome(source: Str) -> Text {
  :print(path) = tags.split("\{\{{source}}}")[0].tag else panic("not a path")
  known = sample_answers()
  found = value_of(path, :empty, known) catch stop { return stop.description() }
  found.printed()?.value else copy found.kind().phrase
}

expect outcome("order.total") == "12.50"
expect outcome("customer(order.buyer).name") == "Ann"
expect outcome("shop.name") == "needs the record shop"
expect outcome(`customer("bo").name`) == `needs the record customer("bo")`
expect outcome("rate(order.total)") == "needs the record rate(12.50)"
expect outcome("customer(shop.owner)") == "needs the record shop"
expect outcome(each("order.absent", "order.note.a.b", "customer(order.note).name")) == "null"
expect outcome("order.total.cents") == `can't take the field "cents" of a number`
expect outcome("customer(order.lines)") == "a key has to be a text or a number, and not a list"

test "a second answer doesn't replace the first" {
  var known = sample_answers()
  known.add(Entry(:record(RecordName { name: "order" }), :json("null")))
  expect record(RecordName { name: "order" }, known) is :object(_)
}

// Returns whether `{{if source}}` is taken, or else what it needs or why it fails.
fn verdict(source: Str) -> Text {
  :open_if(condition) = tags.split("\{\{if {source}}}")[0].tag else panic("not a condition")
  known = sample_answers()
  is_taken = value_of(condition, :empty, known).is_set() catch stop { return stop.description() }
  "{is_taken}"
}

expect verdict(each("order", "order.lines", `"00"`, "0.01", "-1", "1e-999", "true")) == "true"
expect verdict(each("order.note", `""`, `"0"`, `"-0e5"`, "0", "-0.00", "0e15", "false")) == "false"
expect verdict(each("order.total == 12.5", `1 == "1"`, `1 != "01"`, "null == null")) == "true"
expect verdict(each("9 < 10", `"9" < "10"`, `"9a" > "10a"`, "2 <= 2", "2 >= 2")) == "true"
expect verdict(each("order == null", "0 == false", "2 < 2", "2 > 2", "3 <= 2", "2 >= 3")) == "false"
expect verdict("9007199254740993 > 9007199254740992") == "true"
expect verdict("1e999999999999999 > 1e999999999999998") == "true"
expect verdict("1e9999999999999999 > 1") == "can't compare a number with a number"
expect verdict(each("true or true and false", "not 1 == 2", "not (true and false)")) == "true"
expect verdict(each("not false and false", "(true or true) and false")) == "false"
expect verdict(`1 < "2 "`) == "can't compare a number with a text"
expect verdict(`"1e9999999999999999" == 1`) == "can't compare a text with a number"
expect verdict(each(`1 < "2"`, `"1.10" <= "1.1"`, `"1.10" != "1.1"`, `"0" != false`)) == "true"
expect verdict(each(`money(0, 2, ",", ".")`, `left("0", 1)`, `"1e-1" > 0.1`)) == "false"
expect verdict(`"1` + "0".repeat(200) + `" == 1e200`) == "true"
expect verdict("order == order") == "can't compare an object with an object"

expect verdict("true or shop") == "true"
expect verdict("false and shop") == "false"
expect verdict(each("false or shop", "true and shop", "shop or other")) == "needs the record shop"

expect outcome(each("3 * order.total", `"12.50" * 3`, "40 - 2.50", "-(-37.50)")) == "37.50"
expect outcome(each("-1e2", "(-1e2)")) == "-1e2"
expect outcome(each("-(1e2)", "- 1e2", `-"1e2"`)) == "-100"
expect outcome("rate(6.0 + 1)") == "needs the record rate(7.0)"
expect outcome(each("order.note + 1", "1 * null", "-null")) == "can't calculate with null"
expect outcome("true - order.lines") == "can't calculate with true or false"
expect verdict(each("0.1 + 0.2 == 0.3", "(1 + 2) * 2 > 5", "1 - 2", "not 1 - 1")) == "true"

test "a text is only an operand if it's spelled exactly as a JSON number" {
  text = each("", " 1", "1 ", "+1", "01", "1.", ".5", "1,5", "1e", "0x1", "NaN", "١")
  expect outcome(`"` + text + `" + 1`)
    == "can't calculate with a text that isn't spelled as a number"
}

test "an operand or a result may have 100 characters, even along the way" {
  expect outcome(each("1e99 + 0", "0 - 1e98", "1e-49 * 1e-49")).size == 100
  too_long =
    each("1e99 * 10", "-(1e99)", "1e99 + 0.1", "1e-49 * 1e-50", "1e99 * 10 * 0", "1e100 * 0")
  expect outcome(too_long) == "a number is longer than 100 characters when written out"
}

expect outcome(`"0.` + "0".repeat(200) + `1e201" + 0`) == "1"

expect outcome(each("round(2.675, 2)", `round("2.684", 2.0)`, `divide(5.35, "2", "2")`)) == "2.68"
expect outcome(each("round(-0.004, 2)", "divide(-1, 1000, 2)", "round(0, 2)")) == "0.00"
expect outcome("divide(2, 3, 20)") == "0.66666666666666666667"
expect outcome(`money(-1234567.895, 2, "&thinsp;", "")`) == "-1&thinsp;234&thinsp;56790"
expect outcome(`money(-0.4, 0, ",", ".")`) == "0"
expect outcome(`money(123456, 1, "", ".") + 1`) == "123457.0"
expect outcome(each("divide(1, 0.0, 2)", `divide(0, "-0e5", 0)`)) == "can't divide by zero"

test "a function's name with one argument is a record" {
  name = each("round", "divide", "money", "sum", "left", "right")
  expect outcome("{name}(1 + 1).f") == "needs the record {name}(2)"
  expect outcome(name) == "needs the record {name}"
}

test "places and separators are limited, and arguments are checked from left to right" {
  places = each("21", "-1", "1.5", "1e30")
  call = each("round(1, {places})", "divide(1, 0, {places})", "money(1, {places}, 1, 1)")
  expect outcome(call) == "the places have to be a whole number from 0 to 20"
  expect outcome("round(null, {places})") == "can't calculate with null"
}

expect outcome(each(`money(1, 2, "ééééa", ".")`, `money(1, 2, ",", 1)`, `money(1e99, 2, null, "")`))
  == "a separator has to be a text of at most 8 bytes"

expect outcome(each("round(1e99, 1)", "divide(1e99, 0.1, 0)", `money(1e99, 1, "", "")`))
  == "a number is longer than 100 characters when written out"

expect outcome(`money(1e99, 0, ",", ".")`) == "1" + ",000".repeat(33)

expect outcome(each("left(order.total, 6)", `left("12.50", "6")`, "left(25 * 0.50, 0.6e1)"))
  == "12.50 "

expect outcome("right(-1e2, 5)") == " -1e2"
expect outcome(`right("123 kg", 3) + 1`) == "124"
expect outcome("customer(left(order.buyer, 4))") == `needs the record customer("ann ")`
expect outcome(`left("a", 200)`) == "a" + " ".repeat(199)

test "an amount needs room for its characters and any padding before them" {
  (x, needed) = each(
    ("12345", 5),
    (`"-1E+2"`, 5),
    (`"` + "9".repeat(300) + `"`, 300),
    (`money(1234, 2, "’", " ")`, 8),
    ("left(right(7, 4), 9)", 4),
    (`left("123 High Street", 3)`, 3),
  )
  expect outcome("{each("left", "right")}({x}, 2)") == "the amount needs a column of width {needed}"
}

expect outcome(each(`left("1,250.00", 2)`, `right(left("1,250.00", 9), 2)`)) == "1,"

test "a column's text has to be printable, and that's checked before its width" {
  (x, kind) = each(("order.note", "null"), ("order.lines", "a list"), ("order", "an object"))
  width = each("0", "3", "201", "1e200")
  expect outcome("{each("left", "right")}({x}, {width})") == "can't print {kind}"
}

test "a width is an operand that's whole, and from 0 to 200" {
  name = each("left", "right")
  expect outcome("{name}(1, {each("-1", "201", "2.5", "1e30")})")
    == "the width has to be a whole number from 0 to 200"
  expect outcome("{name}(1, null)") == "can't calculate with null"
  expect outcome("{name}(1, 1e200)") == "a number is longer than 100 characters when written out"
}
