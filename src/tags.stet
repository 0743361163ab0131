// Splits a template's source into text and tags, and parses what's inside each tag.
import scan { Scanner }
import ./operator { Comparison, Function, Operator }
import ./template { Alias, Expression, Junction, LoopHeader, Operation, Path, Sum }
import ./value

// These two bound the work of a plain path or test, during which nothing else on the server runs.
const max_tag_size = 1024
const max_path_steps = 16

const name_bytes = ascii_set_where(c => c is 'a'..='z' | 'A'..='Z' | '0'..='9' | '_')
const number_bytes = ascii_set("0123456789.eE")
const blanks = ascii_set(" \t")

const keywords: List<Text> =
  "true false null not and or if else for in with include end".words().map(word => copy word)

// `size` is how many bytes of the source it came from.
pub data Token { line: Int, size: Int, tag: Tag }

pub type Tag =
  | text(Text)
  | comment
  | print(Expression)
  | include(Expression)
  | open_if(Expression)
  | else_if(Expression)
  | open_for(LoopHeader)
  | open_with(Alias)
  | otherwise
  | end

pub data SyntaxError { line: Int, message: Text }

pub fn split(source: Str) -> List<Token> fails SyntaxError {
  lines = scan.LineIndex.new(source)
  var input = scan.new(source), tokens = List<Token>()
  while not input.is_at_end() {
    text_line = lines.line_at(input.offset())
    var text = input.eat_until_text("\{\{")
    if input.is_at_end() {
      tokens.push(Token { line: text_line, size: text.size, tag: :text(text) })
      break
    }

    start = input.offset()
    line = lines.line_at(start)
    var inside = scan.new(source[start..])
    tag = parse_tag(edit inside) catch e {
      fail SyntaxError {
        line,
        message: match e {
          scan.ParseError(error) => error.message
          TooDeep(_) => "the tag is nested too deeply"
        },
      }
    }

    size = inside.offset()
    _ = input.eat(inside.text_since(0))

    // A tag that prints nothing and has a line to itself takes that line with it.
    if tag.is_silent() and is_line_start(source[..start]) and eat_line_end(edit input) {
      text = text[..blanks_start(text)]
    }

    if not text.is_empty() {
      tokens.push(Token { line: text_line, size: text.size, tag: :text(text) })
    }

    tokens.push(Token { line, size, tag })
  }

  tokens
}

fn Tag.is_silent(self) -> Bool {
  match self {
    :text(_) | :print(_) | :include(_) => false
    :comment | :open_if(_) | :else_if(_) | :open_for(_) | :open_with(_) | :otherwise | :end => true
  }
}

// Returns where the blanks at the end of `text` begin.
fn blanks_start(text: Str) -> Size {
  (text.bytes.find_last_where(byte => not blanks.has(byte)) else return 0) + 1
}

fn is_line_start(before: Str) -> Bool {
  end = blanks_start(before)
  end == 0 or before[end - 1] == '\n'
}

// Consumes the rest of the line if it's blank, and returns whether it did.
fn eat_line_end(edit input: Scanner) -> Bool {
  var ahead = copy input
  ahead.skip_while(blanks)
  if not (ahead.is_at_end() or ahead.eat("\n") or ahead.eat("\r\n")) { return false }
  input = ahead
  true
}

// The scanner begins at the tag, so its offset is the tag's size so far.
fn parse_tag(edit input: Scanner) -> Tag {
  input.expect_token("\{\{")
  if input.eat_token("#") {
    _ = input.eat_until_text("}}")
    input.expect_token("}}")
    return :comment
  }

  tag = parse_command(edit input)
  input.expect_token("}}")
  check_size(input)
  tag
}

fn check_size(input: Scanner) {
  if input.offset() > max_tag_size {
    fail input.error("the tag is longer than {max_tag_size} bytes")
  }
}

fn parse_command(edit input: Scanner) -> Tag {
  if input.eat_keyword("if", name_bytes) { return :open_if(parse_condition(edit input)) }
  if input.eat_keyword("else", name_bytes) {
    if input.eat_keyword("if", name_bytes) { return :else_if(parse_condition(edit input)) }
    return :otherwise
  }

  if input.eat_keyword("for", name_bytes) { return :open_for(parse_loop_header(edit input)) }
  if input.eat_keyword("with", name_bytes) { return :open_with(parse_alias(edit input)) }
  if input.eat_keyword("include", name_bytes) { return :include(parse_expression(edit input)) }
  if input.eat_keyword("end", name_bytes) { return :end }
  :print(parse_expression(edit input))
}

fn parse_loop_header(edit input: Scanner) -> LoopHeader {
  var position: Frozen<Text>? = none
  var item = Frozen.of(parse_name(edit input))
  if input.eat_token(",") {
    position = replace(edit item, Frozen.of(parse_name(edit input)))
  }

  if position == item {
    fail input.error("a loop's two variables have the same name")
  }

  if not input.eat_keyword("in", name_bytes) { fail input.error("expected `in`") }
  LoopHeader { position, item, list: parse_expression(edit input) }
}

fn parse_alias(edit input: Scanner) -> Alias {
  name = Frozen.of(parse_name(edit input))
  input.expect_token("=")
  Alias { name, expression: parse_expression(edit input) }
}

// `not` binds most tightly, then `and`, and then `or`.
fn parse_condition(edit input: Scanner) -> Expression {
  max_depth 256

  left = parse_conjunction(edit input)
  if input.eat_keyword("or", name_bytes) {
    :junction(Frozen.of(Junction { left, right: parse_condition(edit input), decided_by: true }))
  } else {
    left
  }
}

fn parse_conjunction(edit input: Scanner) -> Expression {
  max_depth 256

  left = parse_test(edit input)
  if input.eat_keyword("and", name_bytes) {
    :junction(Frozen.of(Junction { left, right: parse_conjunction(edit input), decided_by: false }))
  } else {
    left
  }
}

fn parse_test(edit input: Scanner) -> Expression {
  max_depth 256

  if input.eat_keyword("not", name_bytes) { return operation(:invert, [parse_test(edit input)]) }

  // Only what's inside shows whether these parentheses hold a test or an operand.
  var first: Expression? = none
  if input.eat_token("(") {
    inner = parse_condition(edit input)
    input.expect_token(")")
    if inner.is_test() { return inner }
    first = inner
  }

  left = parse_expression(edit input, first)
  for comparison in Comparison.all {
    if input.eat_token(comparison.symbol) {
      return operation(:compare(comparison), [left, parse_expression(edit input)])
    }
  }

  left
}

fn operation(operator: Operator, take operands: List<Expression>) -> Expression {
  :operation(Frozen.of(Operation { operator, operands }))
}

// `first` is its first operand, if that has already been read.
fn parse_expression(edit input: Scanner, first: Expression? = none) -> Expression {
  var left = parse_product(edit input, first)
  while input.skip_to_token() is some('+' | '-') {
    operator: Operator = if input.next() == '+' { :add } else { :subtract }
    left = operation(operator, [left, parse_product(edit input)])
  }

  left
}

fn parse_product(edit input: Scanner, first: Expression? = none) -> Expression {
  var left = first else parse_operand(edit input)
  while input.eat_token("*") {
    left = operation(:multiply, [left, parse_operand(edit input)])
  }

  left
}

fn parse_operand(edit input: Scanner) -> Expression {
  max_depth max_tag_size

  // A whole line of operands would take a lot of memory, so this isn't left to the tag's end.
  check_size(input)
  if input.eat_token("(") {
    inner = parse_expression(edit input)
    input.expect_token(")")
    return inner
  }

  // A minus sign that's directly before a digit is part of a number's spelling.
  var ahead = copy input
  if ahead.eat_token("-") and ahead.peek_byte() is not some('0'..='9') {
    input = ahead
    return operation(:negate, [parse_operand(edit input)])
  }

  parse_path(edit input)
}

// A function's name isn't reserved, so a call looks like a lookup until its first comma or `for`.
fn parse_path(edit input: Scanner) -> Expression {
  var path = Path { start: parse_start(edit input), steps: [] }
  if path.start is :name(record) and input.eat_token("(") {
    first = parse_expression(edit input)
    if Function.from_name(record.value) is some(function) and input.skip_to_token() == ',' {
      return parse_call(edit input, function, first)
    }

    if record.value == "sum" and input.eat_keyword("for", name_bytes) {
      return parse_sum(edit input, first)
    }

    var key = as_path(first)
    input.expect_token(")")
    key.steps.push(:lookup(record.value))
    path = key
  }

  while path.steps.size <= max_path_steps and input.eat_token(".") {
    path.steps.push(:field(parse_field(edit input)))
  }

  if path.steps.size > max_path_steps {
    fail input.error("a path has more than {max_path_steps} fields and lookups")
  }

  if path.steps.is_empty() { path.start } else { :path(Frozen.of(path)) }
}

fn parse_call(edit input: Scanner, function: Function, first: Expression) -> Expression {
  var arguments: List<Expression> = [first]
  while input.eat_token(",") { arguments.push(parse_expression(edit input)) }
  input.expect_token(")")
  if arguments.size != function.arity {
    fail input.error("`{function.name}` takes {function.arity} arguments")
  }

  operation(:call(function), arguments)
}

fn parse_sum(edit input: Scanner, amount: Expression) -> Expression {
  item = Frozen.of(parse_name(edit input))
  if not input.eat_keyword("in", name_bytes) { fail input.error("expected `in`") }
  list = parse_expression(edit input)
  var condition: Expression = :constant(:bool(true))
  if input.eat_keyword("if", name_bytes) { condition = parse_condition(edit input) }
  input.expect_token(")")
  :sum(Frozen.of(Sum { amount, item, list, condition }))
}

fn as_path(expression: Expression) -> Path {
  if expression is :path(path) { path.value } else { Path { start: expression, steps: [] } }
}

fn parse_start(edit input: Scanner) -> Expression {
  match input.skip_to_token() {
    some('"') => :constant(value.of_text(parse_quoted(edit input)))
    some('0'..='9' | '-') => {
      number = value.parse_number(eat_number(edit input))
      :constant(number else fail input.error("expected a number"))
    }
    else => {
      if input.eat_keyword("true", name_bytes) { return :constant(:bool(true)) }
      if input.eat_keyword("false", name_bytes) { return :constant(:bool(false)) }
      if input.eat_keyword("null", name_bytes) { return :constant(:null) }
      :name(Frozen.of(parse_name(edit input)))
    }
  }
}

// A sign only belongs to a number at its start or its exponent's, so `1-2` is two numbers.
fn eat_number(edit input: Scanner) -> Str {
  start = input.offset()
  _ = input.eat("-")
  is_in_exponent = input.eat_while(number_bytes).bytes.last() is some('e' | 'E')
  if is_in_exponent and (input.eat("+") or input.eat("-")) { input.skip_while(number_bytes) }
  input.text_since(start)
}

fn parse_name(edit input: Scanner) -> Text {
  name = input.eat_word(name_bytes)
  if name.is_empty() or name[0].is_digit() or keywords.has(name) {
    fail input.error("expected a name")
  }

  name
}

// Quotes reach a field whose name isn't a plain word.
fn parse_field(edit input: Scanner) -> Text {
  if input.skip_to_token() == '"' { return parse_quoted(edit input) }
  name = input.eat_word(name_bytes)
  if name.is_empty() { fail input.error("expected a field's name") }
  name
}

fn parse_quoted(edit input: Scanner) -> Text {
  input.expect_token("\"")
  text = input.eat_until('"')
  if not input.eat("\"") { fail input.error("a quote isn't closed") }
  text
}
