fn tags_of(source: Str) -> List<Tag> { split(source).map(token => token.tag) }

// Returns the text that's left between the tags.
fn text_of(source: Str) -> Text {
  tags_of(source).filter_map(tag => if tag is :text(text) { copy text } else { none }).join("")
}

expect tags_of("") == []
expect tags_of(`a } { }} b`) == [:text(`a } { }} b`)]

expect tags_of(`{{ customer(order.buyer)."first name" }}`) == [
  :print(:path(Frozen.of(Path {
    start: :name(Frozen.of("order")),
    steps: [:field("buyer"), :lookup("customer"), :field("first name")],
  }))),
]

expect tags_of(`{{"}}"}}`) == [:print(:constant(value.of_text("}}")))]

test "a silent tag takes its line with it, but only if it's alone there" {
  expect text_of("a\n \t\{\{# note }} \nb") == "a\nb"
  expect text_of("\{\{#}}\r\n \{\{#}}\r\né\n \{\{#}}") == "é\n"
  expect text_of("é \{\{#}}\nb") == "é \nb"
  expect text_of("a\n\{\{#}} b") == "a\n b"
  expect text_of("a\n \{\{name}}\nb") == "a\n \nb"
}

test "a mistake is reported on the line where its tag begins" {
  tag = each(`{{`, `{{}}`, `{{a b}}`, `{{a.}}`, `{{a(b}}`, `{{"a}}`, `{{01}}`, `{{# a`, `{{é}}`)
  expect split("one\ntwo {tag}\nthree") fails SyntaxError { line: 2, .. }
}

test "a tag's size and a path's length are limited" {
  expect split(`{{` + "a".repeat(1020) + `}}`).size == 1
  expect split(`{{` + "a".repeat(1021) + `}}`) fails SyntaxError { .. }
  expect split(`{{a` + ".b".repeat(16) + `}}`).size == 1
  expect split(`{{a` + ".b".repeat(17) + `}}`) fails SyntaxError { .. }
  expect split(`{{` + "a(".repeat(100_000)) fails SyntaxError { .. }
}

test "spaces and spare parentheses change nothing" {
  (short, long) = each(
    ("n-1", "n - 1"),
    ("1-2--3", "(1 - 2) - (-3)"),
    ("1e+2+1E-2-a.b", "((1e+2) + (1E-2)) - (a.b)"),
    ("a+b*-c*d", "a + ((b * (-(c))) * d)"),
    ("- 1", "-(1)"),
    ("p(n+1).f", "(p((n) + 1).f)"),
    ("if (a+1)*2>b or(c)", "if (((a + 1) * 2) > (b)) or c"),
    ("if not (a)-1", "if not (a - 1)"),
  )
  expect tags_of(`{{` + short + `}}`) == tags_of(`{{` + long + `}}`)
}

test "a test isn't an operand, and an operator needs its operands" {
  inside = each("(1 < 2)", "if (1 < 2) + 1", "if 1 + (not a)", "1 +", "+1", "1 * * 2", "(1", "1e+")
  expect split(`{{` + inside + `}}`) fails SyntaxError { .. }
}

test "only a tag's size limits an expression" {
  (before, after) = each(("(", ")"), ("-", ""), ("", "+1"), ("", "*1"), ("-(", ")"))
  most = 1019 / (before.size + after.size)
  expect split(`{{` + before.repeat(most) + "a" + after.repeat(most) + `}}`).size == 1

  count = each(most + 1, 100_000)
  expect split(`{{` + before.repeat(count) + "a" + after.repeat(count) + `}}`) fails SyntaxError {
    ..,
  }
}

test "a function takes just its own count of arguments, and has no fields" {
  inside = each(
    "round()",
    "round(1,)",
    "round(1, 2, 3)",
    "divide(1, 2)",
    "divide(1, 2, 3, 4)",
    `money(1, 2, ",")`,
    `money(1, 2, ",", ".", 5)`,
    "left(1, 2, 3)",
    "right(1, 2, 3, 4)",
    "price(1, 2)",
    "round(1, 2).f",
    "left(1, 2).f",
  )
  expect split(`{{` + inside + `}}`) fails SyntaxError { .. }
}

test "a sum has one variable, one list and at most one test" {
  inside = each(
    "sum()",
    "sum(1, 2)",
    "sum(x for x)",
    "sum(x for n, x in xs)",
    "sum(x for x in xs if)",
    "sum(x for x in xs if a if b)",
    "sum(x > 1 for x in xs)",
    "sum(x for x in xs).f",
    "total(x for x in xs)",
  )
  expect split(`{{` + inside + `}}`) fails SyntaxError { .. }
}
