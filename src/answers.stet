// What one render has been told by its application.
import json
import ./parse
import ./problem { Fault }
import ./tags { SyntaxError }
import ./template { Block }
import ./value { Value }

// A key or a fragment's name may come from data, and is copied into every ask.
pub const max_name_size = 1024

// Something that a render can ask for.
pub type Need = record(RecordName) | fragment(name: Text)

// A template's `invoice` has no key, and its `customer(7)` has one.
pub data RecordName { name: Text, key: Key? = none }
pub type Key = text(Text) | number(json.Number)

pub fn Need.description(self) -> Text {
  match self {
    :fragment(name) => "the fragment {json.quote(name)}"
    :record(RecordName { name, key }) => match key {
      none => "the record {name}"
      some(:text(text)) => "the record {name}({json.quote(text)})"
      some(:number(number)) => "the record {name}({number.source})"
    }
  }
}

// What the application says to an ask.
pub type Reply = json(Text) | refusal(reason: Text)

// A bad answer is kept like a good one, so that it fails the render at the first place that uses
// it.
pub type Answer<T> = given(T) | unusable(Fault)

pub type Fragment = parsed(Block) | malformed(SyntaxError)

pub type Answers {
  pub readonly records: Map<RecordName, Answer<Value>> = Map(),
  pub readonly fragments: Map<Text, Answer<Fragment>> = Map(),
}

pub fn Answers.new() -> Answers { Answers {} }

// The first answer stays, or two parts of a document could disagree.
pub fn Answers.add_record(edit self, name: RecordName, take answer: Answer<Value>) {
  if not @records.has(name) { @records[name] = answer }
}

pub fn Answers.add(edit self, need: Need, reply: Reply) {
  match need {
    :record(name) => @add_record(name, record_answer(need, reply))
    :fragment(name) => if not @fragments.has(name) {
      @fragments[name] = fragment_answer(need, reply)
    }
  }
}

fn record_answer(need: Need, reply: Reply) -> Answer<Value> {
  :given(value_of(need, reply) catch fault { return :unusable(fault) })
}

fn fragment_answer(need: Need, reply: Reply) -> Answer<Fragment> {
  given = value_of(need, reply) catch fault { return :unusable(fault) }
  :text(source) = given else {
    reason = "expected a template's text, and not {given.kind().phrase}"
    return :unusable(:bad_answer(need, Frozen.of(reason)))
  }

  block = parse.parse(source.value) catch e { return :given(:malformed(e)) }
  :given(:parsed(block))
}

fn value_of(need: Need, reply: Reply) -> Value fails Fault {
  match reply {
    :refusal(reason) => fail Fault.refused(need, Frozen.of(reason))
    :json(source) => value.from_json(source) catch e {
      fail Fault.bad_answer(need, Frozen.of(e.reason))
    }
  }
}
