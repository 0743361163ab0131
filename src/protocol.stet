// The messages on a connection. Each is a JSON object on a line of its own.
import json { Json, RawJson }
import ./answers { Key, Need, RecordName }
import ./problem { Interruption, Problem }

pub const max_line_size = 4 << 20

// The application's name for a render.
pub type RenderId = Text where 1 <= it.size <= 256

// What the application sends.
pub type Request = render(Start) | answer(Answer) | refuse(Refusal) | cancel(Cancel)
pub Request is Json { tag = :member("type") }

// `records` answers ahead of time, for records that have no key.
pub data Start {
  render: RenderId,
  template: Text,
  records: Map<Text, RawJson> = Map(),
  batch: Bool? = none,
}

pub data Answer { ask: Int, value: RawJson }
pub data Refusal { ask: Int, reason: Text }
pub data Cancel { render: RenderId }

// The application broke the protocol, which ends its connection.
pub data Violation { message: Text }

// This leaves the inside of a value alone, so that a flaw there only fails the render that uses it.
pub fn parse_request(line: [u8]) -> Request fails Violation {
  json.decode<Request>(line) catch e { fail Violation { message: "{e}" } }
}

// What the server sends.
pub type Message = ask(Ask) | text(Chunk) | done(Done) | failed(Failure) | error(Goodbye)
pub Message is Json { tag = :member("type") }

// An ask has either a `fragment` or a `record`.
pub data Ask {
  render: Text,
  ask: Int,
  fragment: Text? = none,
  record: Text? = none,
  key: RawJson? = none,
}

pub data Chunk { render: Text, text: Text }
pub data Done { render: Text }
pub data Goodbye { message: Text }

pub data Failure {
  render: Text,
  code: Text,
  message: Text,
  fragment: Text? = none,
  line: Int? = none,
  cycle: List<Text>? = none,
}

pub Failure is Json { cycle as "loop" }

pub fn ask(render: Str, number: Int, need: Need) -> Message {
  match need {
    :fragment(name) => :ask(Ask { render, ask: number, fragment: name })
    :record(RecordName { name, key }) =>
      :ask(Ask { render, ask: number, record: name, key: key.map(key_json) })
  }
}

fn key_json(key: Key) -> RawJson {
  match key {
    :text(text) => json.encode_raw(text)
    :number(number) => json.encode_raw(number)
  }
}

pub fn failure(render: Str, problem: Problem) -> Message {
  Problem { fault, line, fragment } = problem
  :failed(Failure {
    render,
    code: fault.code(),
    message: fault.message(),
    fragment: fragment?.value,
    line,
    cycle: if fault is :include_loop(found) { found.texts() } else { none },
  })
}

pub fn interruption(render: Str, why: Interruption) -> Message {
  :failed(Failure { render, code: why.code, message: why.message })
}

pub fn Message.write_line(self, edit output: Text) {
  json.encode_to(self, edit output)
  output.push('\n')
}

expect parse_request(`{"type":"render","render":"a","template":""}`)
  == :render(Start { render: "a", template: "" })

expect parse_request(`{"type":"render","render":"","template":""}`) fails Violation { .. }
expect parse_request(`{"type":"render","render":"a","tempalte":""}`) fails Violation { .. }
expect parse_request(`{"type":"answer","ask":1,"value":null}`) is :answer(_)
expect parse_request(`{"type":"answer","ask":1}`) fails Violation { .. }
