// Builds the lines that an application sends, without their line breaks. The scripts here and the
// tests in src/ all use these, and they share no code with the server's own protocol.stet.
import json

// `records` is a JSON object. A field that isn't given is left out of the request.
pub fn render(name: Str, template: Str, records: Str? = none, batch: Bool? = none) -> Text {
  var request = json.object().text("type", "render").text("render", name).text("template", template)
  if records is some(object) { request = request.raw("records", object) }
  if batch is some(is_batch) { request = request.raw("batch", "{is_batch}") }
  request.finish()
}

// `value` is JSON.
pub fn answer(ask: Int, value: Str) -> Text {
  json.object().text("type", "answer").int("ask", ask).raw("value", value).finish()
}

pub fn refuse(ask: Int, reason: Str = "no") -> Text {
  json.object().text("type", "refuse").int("ask", ask).text("reason", reason).finish()
}

pub fn cancel(name: Str) -> Text {
  json.object().text("type", "cancel").text("render", name).finish()
}
