// The messages on a connection. Each is a JSON object on a line of its own.
import json { Json }

pub const max_line_size = 4 << 20

// The application's name for a render.
pub type RenderId = Text where 1 <= it.size <= 256

// What the application sends.
pub type Request = render(Start)
pub Request is Json { tag = :member("type") }

pub data Start { render: RenderId, template: Text }

// The application broke the protocol, which ends its connection.
pub data Violation { message: Text }

pub fn parse_request(line: [u8]) -> Request fails Violation {
  json.decode_strict<Request>(line) catch e { fail Violation { message: "{e}" } }
}

// What the server sends.
pub type Message = text(Chunk) | done(Done) | error(Goodbye)
pub Message is Json { tag = :member("type") }

pub data Chunk { render: Text, text: Text }
pub data Done { render: Text }
pub data Goodbye { message: Text }

pub fn encode(messages: [Message]) -> Text {
  var lines = ""
  for message in messages {
    json.encode_to(message, edit lines)
    lines.push('\n')
  }

  lines
}

expect parse_request(`{"type":"render","render":"a","template":""}`)
  == :render(Start { render: "a", template: "" })

expect parse_request(`{"type":"render","render":"","template":""}`) fails Violation { .. }
expect parse_request(`{"type":"render","render":"a","tempalte":""}`) fails Violation { .. }
