fn with_batch(value: Str) -> Text {
  `{"type":"render","render":"a","template":"","batch":` + value + "}"
}

expect parse_request(with_batch("true")) is :render(Start { batch: some(true), .. })
expect parse_request(with_batch("false")) is :render(Start { batch: some(false), .. })
expect parse_request(with_batch("null")) is :render(Start { batch: none, .. })

expect parse_request(
  with_batch(each(`"yes"`, `"true"`, `""`, "1", "0", "[]", `{}`))
) fails Violation { .. }

test "a request's fields may come in any order" {
  expect parse_request(`{"ask":1,"type":"answer","value":2}`) is :answer(Answer { ask: 1, .. })
  expect parse_request(`{"ask":1,"type":"refuse","reason":"no"}`)
    == :refuse(Refusal { ask: 1, reason: "no" })
}
