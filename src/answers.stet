// What one render has been told by its application.
import json
import ./parse
import ./problem { Fault }
import ./tags { SyntaxError }
import ./template { Template }
import ./value { Value }
import ./weights

// A key or a fragment's name may come from data, and is copied into every ask.
pub const max_name_size = 1024

// Something that a render can ask for.
pub type Need = record(RecordName) | fragment(name: Text)

// A template's `invoice` has no key, and its `customer(7)` has one.
pub data RecordName { name: Text, key: Key? = none }
pub type Key = text(Text) | number(json.Number)

pub fn Need.description(self) -> Text {
  match self {
    :fragment(name) => "the fragment {json.quote(name)}"
    :record(RecordName { name, key }) => match key {
      none => "the record {name}"
      some(:text(text)) => "the record {name}({json.quote(text)})"
      some(:number(number)) => "the record {name}({number.source})"
    }
  }
}

// Estimates the memory that it takes to remember a need.
pub fn Need.weight(self) -> Int {
  size = match self {
    :fragment(name) => name.size
    :record(RecordName { name, key: none }) => name.size
    :record(RecordName { name, key: some(:text(text)) }) => name.size + text.size
    :record(RecordName { name, key: some(:number(number)) }) => name.size + number.source.size
  }

  weights.need + weights.need_byte * size
}

// What the application says to an ask.
pub type Reply = json(Text) | refusal(reason: Text)

// A bad answer is kept like a good one, so that it fails the render at the first place that uses
// it.
pub type Answer<T> = given(T) | unusable(Fault)

pub type Fragment = parsed(Template) | malformed(SyntaxError)

pub type Answers {
  pub readonly records: Map<RecordName, Answer<Value>> = Map(),
  pub readonly fragments: Map<Text, Answer<Fragment>> = Map(),
  pub readonly weight: Int = 0,  // an estimate of their memory, in bytes
}

pub fn Answers.new() -> Answers { Answers {} }

pub spec fn Answers.has(self, need: Need) -> Bool {
  match need {
    :record(name) => @records.has(name)
    :fragment(name) => @fragments.has(name)
  }
}

// These answers include all of the earlier ones, unchanged.
pub spec fn Answers.extends(self, earlier: Answers) -> Bool {
  (every name: RecordName {
    if earlier.records.has(name) { identical(@records.get(name), earlier.records.get(name)) }
  })
    and (every name: Text {
      if earlier.fragments.has(name) {
        identical(@fragments.get(name), earlier.fragments.get(name))
      }
    })
}

// The first answer stays, or two parts of a document could disagree.
pub fn Answers.add(edit self, entry: Entry) {
  claim @has(entry.need())
  claim @extends(old self)
  claim every need: Need {
    if @has(need) { need == entry.need() or (old self).has(need) }
  }

  match entry.reply {
    :record(name, answer) => {
      if @records.has(name) { return }
      @records[name] = answer
    }
    :fragment(name, answer) => {
      if @fragments.has(name) { return }
      @fragments[name] = answer
    }
  }

  @weight += entry.weight
}

// A reply that has been parsed as what was asked for.
pub type Entry { reply: ParsedReply, weight: Int }
type ParsedReply = record(RecordName, Answer<Value>) | fragment(Text, Answer<Fragment>)

pub fn Entry.new(need: Need, reply: Reply) -> Entry {
  match need {
    :record(name) => {
      answer = record_answer(need, reply)
      weight = if answer is :given(given) { given.weight() } else { reply.size() }
      Entry { reply: :record(name, answer), weight: need.weight() + weight }
    }
    :fragment(name) => {
      answer = fragment_answer(need, reply)
      weight = if answer is :given(:parsed(parsed)) { parsed.weight } else { reply.size() }
      Entry { reply: :fragment(name, answer), weight: need.weight() + weight }
    }
  }
}

pub fn Entry.need(self) -> Need {
  match @reply {
    :record(name, _) => :record(name)
    :fragment(name, _) => :fragment(name)
  }
}

fn Reply.size(self) -> Size {
  match self {
    :json(text) | :refusal(text) => text.size
  }
}

fn record_answer(need: Need, reply: Reply) -> Answer<Value> {
  :given(value_of(need, reply) catch fault { return :unusable(fault) })
}

fn fragment_answer(need: Need, reply: Reply) -> Answer<Fragment> {
  given = value_of(need, reply) catch fault { return :unusable(fault) }
  :text(source, _) = given else {
    reason = "expected a template's text, and not {given.kind().phrase}"
    return :unusable(:bad_answer(need, Frozen.of(reason)))
  }

  parsed = parse.parse(source.value) catch e { return :given(:malformed(e)) }
  :given(:parsed(parsed))
}

fn value_of(need: Need, reply: Reply) -> Value fails Fault {
  match reply {
    :refusal(reason) => fail Fault.refused(need, Frozen.of(reason))
    :json(source) => value.from_json(source) catch e {
      fail Fault.bad_answer(need, Frozen.of(e.reason))
    }
  }
}
