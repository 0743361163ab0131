// The messages on a connection. Each is a JSON object on a line of its own.
import json { Json, RawJson }
import ./answers { Need, RecordName }
import ./problem { Problem }

pub const max_line_size = 4 << 20

// The application's name for a render.
pub type RenderId = Text where 1 <= it.size <= 256

// What the application sends.
pub type Request = render(Start) | answer(Answer) | refuse(Refusal)
pub Request is Json { tag = :member("type") }

// `records` answers ahead of time, for records that have no key.
pub data Start { render: RenderId, template: Text, records: Map<Text, RawJson> = Map() }
pub data Answer { ask: Int, value: RawJson }
pub data Refusal { ask: Int, reason: Text }

// The application broke the protocol, which ends its connection.
pub data Violation { message: Text }

pub fn parse_request(line: [u8]) -> Request fails Violation {
  json.decode_strict<Request>(line) catch e { fail Violation { message: "{e}" } }
}

// What the server sends.
pub type Message = ask(Ask) | text(Chunk) | done(Done) | failed(Failure) | error(Goodbye)
pub Message is Json { tag = :member("type") }

pub data Ask { render: Text, ask: Int, record: Text, key: RawJson? = none }
pub data Chunk { render: Text, text: Text }
pub data Done { render: Text }
pub data Failure { render: Text, code: Text, message: Text, line: Int }
pub data Goodbye { message: Text }

pub fn ask(render: Str, number: Int, need: Need) -> Message {
  :record(RecordName { name, key }) = need
  :ask(Ask {
    render,
    ask: number,
    record: name,
    key: match key {
      none => none
      some(:text(text)) => json.encode_raw(text)
      some(:number(spelling)) => json.encode_raw(spelling)
    },
  })
}

pub fn failure(render: Str, problem: Problem) -> Message {
  Problem { fault, line } = problem
  :failed(Failure { render, code: fault.code(), message: fault.message(), line })
}

pub fn Message.write_line(self, edit output: Text) {
  json.encode_to(self, edit output)
  output.push('\n')
}

expect parse_request(`{"type":"render","render":"a","template":""}`)
  == :render(Start { render: "a", template: "" })

expect parse_request(`{"type":"render","render":"","template":""}`) fails Violation { .. }
expect parse_request(`{"type":"render","render":"a","tempalte":""}`) fails Violation { .. }
expect parse_request(`{"type":"answer","ask":1,"value":null}`) is :answer(_)
expect parse_request(`{"type":"answer","ask":1}`) fails Violation { .. }
