import ./tags
import ./value

fn sample_answers() -> Answers {
  var known = Answers.new()
  order = value.from_json(`{"buyer":"ann","total":12.50,"lines":[1],"note":null}`)
  known.add_record(RecordName { name: "order" }, :given(order))
  ann = value.from_json(`{"name":"Ann"}`)
  known.add_record(RecordName { name: "customer", key: :text("ann") }, :given(ann))
  known
}

// Returns what `{{source}}` prints, or else what it needs or why it fails.
fn outcome(source: Str) -> Text {
  :print(path) = tags.split("\{\{{source}}}")[0].tag else panic("not a path")
  known = sample_answers()
  found = follow(path, known) catch stop {
    return match stop {
      :needs(need) => "needs {need.description()}"
      :fault(fault) => fault.message()
    }
  }

  found.printed()?.value else copy found.kind().phrase
}

expect outcome("order.total") == "12.50"
expect outcome("customer(order.buyer).name") == "Ann"
expect outcome("shop.name") == "needs the record shop"
expect outcome(`customer("bo").name`) == `needs the record customer("bo")`
expect outcome("rate(order.total)") == "needs the record rate(12.50)"
expect outcome("customer(shop.owner)") == "needs the record shop"
expect outcome(each("order.absent", "order.note.a.b", "customer(order.note).name")) == "null"
expect outcome("order.total.cents") == `can't take the field "cents" of a number`
expect outcome("customer(order.lines)") == "a key has to be a text or a number, and not a list"

test "a second answer doesn't replace the first" {
  var known = sample_answers()
  known.add_record(RecordName { name: "order" }, :given(:null))
  expect record(RecordName { name: "order" }, known) is :object(_)
}
