test "a block that isn't closed is reported where it opens" {
  source = "\n" + `{{if a}}` + "\n" + each("", `{{else}}`, `{{else if b}}`)
  expect parse(source) fails SyntaxError { line: 2, .. }
}

test "a tag that's out of place is reported where it is" {
  stray = each(`{{end}}`, `{{else}}`, `{{else if a}}`)
  expect parse("\n" + stray) fails SyntaxError { line: 2, .. }
  expect parse(`{{if a}}{{else}}` + "\n" + `{{else}}{{end}}`) fails SyntaxError { line: 2, .. }
}

test "nesting is limited, and a chain of `else if` isn't nesting" {
  expect parse(`{{if a}}`.repeat(32) + `{{end}}`.repeat(32)).block.size == 1
  expect parse(`{{if a}}`.repeat(33) + `{{end}}`.repeat(33)) fails SyntaxError { .. }
  expect parse(`{{if a}}` + `{{else if a}}`.repeat(1000) + `{{end}}`).block.size == 1
  endless = each("(", "not ", "a and ", "a or ").repeat(100_000)
  expect parse(`{{if ` + endless) fails SyntaxError { .. }
}

expect parse(`{{for a in b}}{{else if c}}{{end}}`) fails SyntaxError { .. }
expect parse(`{{with a = b}}{{else}}{{end}}`) fails SyntaxError { .. }
expect parse(`{{for a, a in b}}{{end}}`) fails SyntaxError { .. }
expect parse(`{{for end in b}}{{end}}`) fails SyntaxError { .. }
