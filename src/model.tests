// Random documents, and a plain renderer that reads them from top to bottom. It's written from
// README.md, and shares no code with the server.
import json
import random { Rng }
import ./model_numbers { Number }

// A `figure` is a word that `money` or a column has made of an amount.
pub type Datum =
  | null
  | flag(Bool)
  | number(Number)
  | word(Text)
  | figure(Text)
  | list(List<Datum>)
  | object(field: Datum)
  | repeated_field

// A lookup's record is `t`, which gives a word, or `n`, which gives a number.
pub type Term =
  | constant(Datum)
  | name(Text)
  | field(Term)
  | lookup(record: Text, Term)
  | negative(Term)
  | arithmetic(Term, symbol: Text, Term)
  | call(name: Text, List<Term>)
  | sum(amount: Term, item: Text, list: Term, Test?)

pub type Test =
  | set(Term)
  | compare(Term, symbol: Text, Term)
  | no(Test)
  | both(Test, Test)
  | either(Test, Test)

// Each part starts a new line.
pub data Part { line: Int, action: Action }
pub data Branch { line: Int, condition: Test, body: List<Part> }

pub type Action =
  | text(Text)
  | print(Term)
  | choose(List<Branch>, List<Part>)
  | repeat(position: Text?, item: Text, Term, List<Part>, List<Part>)
  | alias(Text, Term, List<Part>)
  | include(Term)

// A flaw is a tag that doesn't parse, on a line after a fragment's parts.
pub data Flaw { tag: Text, message: Text }
pub type Fragment = whole(List<Part>) | malformed(List<Part>, Flaw) | not_text

// A template, and all that its application could answer. Anything else is refused. The records
// named in `enclosed` are sent with the request.
pub data Document {
  parts: List<Part>,
  records: Map<Text, Datum>,
  fragments: Map<Text, Fragment>,
  enclosed: List<Text>,
}

pub const refusal = "unknown"

// There are few names, so that they often meet. The words also name the fragments.
const words: List<Text> = ["a", "ab", "B", "é", "1"]
const word_names: List<Text> = ["w", "x", "y", "z"]
const number_names: List<Text> = ["i", "j"]
const flag_names: List<Text> = ["p", "q", "r"]
const list_names: List<Text> = ["l", "m"]

const symbols: List<Text> = ["==", "!=", "<", "<=", ">", ">="]
const operators: List<Text> = ["+", "-", "*", " + ", " - ", " * "]
const column_names: List<Text> = ["left", "right"]

// Some are equal but spelled differently, and their spellings sort in another order.
const numbers: List<Number> = [
  Number.new("-1.5", -15, 1),
  Number.new("-0.0", 0, 1),
  Number.new("0", 0, 0),
  Number.new("1", 1, 0),
  Number.new("1.0", 10, 1),
  Number.new("2", 2, 0),
  Number.new("2.50", 250, 2),
  Number.new("3", 3, 0),
  Number.new("1e1", 10, 0),
  Number.new("12.5e-2", 125, 3),
]

// None of these is spelled exactly as a JSON number.
const near_numbers: List<Text> = ["007", "0.", "+1", "1 ", "10 kg", "1,250.00"]

// This fits as an operand, but most of its products don't.
const tiny = Number.new("1e-98", 1, 98)

const flaws: List<Flaw> = [
  Flaw { tag: "end", message: "no block is open here" },
  Flaw { tag: "if p", message: "this block has no end" },
  Flaw { tag: "", message: "expected a name" },
]

fn pick<T: Copy + Owned>(edit rng: Rng, from: [T]) -> T { from[rng.below(from.size)] }

pub fn random_document(edit rng: Rng) -> Document {
  var records = Map<Text, Datum>(), fragments = Map<Text, Fragment>()
  keys = words.map(word => json.quote(word)) + numbers.map(number => number.spelling)
  for name in word_names + keys.map(key => "t({key})") {
    records[name] = :word(pick(edit rng, words))
  }

  for name in number_names + keys.map(key => "n({key})") {
    records[name] = :number(pick(edit rng, numbers))
  }

  for name in flag_names { records[name] = :flag(rng.below(2) == 0) }
  for name in list_names {
    size = rng.below(4)
    records[name] = :list(List.filled_by(size, _ => Datum.word(pick(edit rng, words))))
  }

  records["o"] = :object(:word(pick(edit rng, words)))
  for word in words {
    match rng.below(30) {
      0 | 1 => fragments[word] = :malformed(random_template(edit rng, [1]), pick(edit rng, flaws))
      2 => fragments[word] = :not_text
      3 => {}
      else => fragments[word] = :whole(random_template(edit rng, [1]))
    }
  }

  // Some documents have a record that's null, of the wrong type, long, unusable or refused.
  for _ in 0..rng.below(3) {
    name = pick(edit rng, records.keys())
    match rng.below(7) {
      0 => records[name] = :null
      1 => records[name] = :list([])
      2 => records[name] = :word("")
      3 => records[name] = :repeated_field
      4 => _ = records.swap_remove(name)
      5 => records[name] = :number(tiny)
      else => {}
    }
  }

  enclosed = records.keys().filter(name => not name.has('(') and rng.below(6) == 0)
  Document { parts: random_template(edit rng, [3, 3, 2]), records, fragments, enclosed }
}

fn random_template(edit rng: Rng, depths: [Int]) -> List<Part> {
  var parts = List<Part>(), line = 1
  for depth in depths { parts.append(random_parts(edit rng, edit line, depth)) }
  parts
}

// Parts are made in the order of their source, and `line` is where that has got to.
fn random_parts(edit rng: Rng, edit line: Int, depth: Int) -> List<Part> {
  var parts = List<Part>()
  for _ in 0..rng.below(4) {
    line += 1
    parts.push(Part { line, action: random_action(edit rng, edit line, depth) })
  }

  parts
}

fn random_action(edit rng: Rng, edit line: Int, depth: Int) -> Action {
  match rng.below(if depth == 0 { 9 } else { 19 }) {
    0..=3 => :text("<{rng.below(100)}>")
    4 | 5 => :print(random_word(edit rng))
    6 => :print(random_amount(edit rng))
    7 => :print(random_term(edit rng))
    8 => :include(random_word(edit rng))
    9..=12 => {
      size = 1 + rng.below(3)
      branches = List.filled_by(size, _ => Branch {
        line,
        condition: random_test(edit rng),
        body: random_parts(edit rng, edit line, depth - 1),
      })

      :choose(branches, random_parts(edit rng, edit line, depth - 1))
    }
    13..=15 => :repeat(
      if rng.below(2) == 0 { pick(edit rng, number_names) } else { none },
      pick(edit rng, word_names),
      :name(pick(edit rng, list_names)),
      random_parts(edit rng, edit line, depth - 1),
      random_parts(edit rng, edit line, depth - 1),
    )
    16 => :alias(
      pick(edit rng, number_names),
      random_amount(edit rng),
      random_parts(edit rng, edit line, depth - 1),
    )
    else => :alias(
      pick(edit rng, word_names),
      random_word(edit rng),
      random_parts(edit rng, edit line, depth - 1),
    )
  }
}

// These three return terms that lead to such a value, unless a record is odd.
fn random_word(edit rng: Rng) -> Term {
  match rng.below(9) {
    0 => :constant(:word(pick(edit rng, words)))
    1 => :field(:name("o"))
    2 | 3 => :lookup("t", random_word(edit rng))
    4 => :lookup("t", random_number(edit rng))

    // A word's first character is also a word.
    5 if rng.below(4) == 0 =>
      :call(pick(edit rng, column_names), [random_word(edit rng), whole_number(1)])
    else => :name(pick(edit rng, word_names))
  }
}

fn random_number(edit rng: Rng) -> Term {
  if rng.below(3) == 0 { return :constant(:number(pick(edit rng, numbers))) }
  :name(pick(edit rng, number_names))
}

fn random_amount(edit rng: Rng, depth: Int = 3) -> Term {
  match rng.below(if depth == 0 { 6 } else { 17 }) {
    0..=2 => random_number(edit rng)
    3 | 4 => :lookup("n", random_word(edit rng))
    5 => :constant(
      if rng.below(40) == 0 { :number(tiny) } else { :word(pick(edit rng, numbers).spelling) }
    )
    6 => :negative(random_amount(edit rng, depth - 1))
    7 if rng.below(8) == 0 => :lookup("n", random_amount(edit rng, depth - 1))
    8 => :call("round", [random_amount(edit rng, depth - 1), random_places(edit rng)])
    9 => :call("divide", [
      random_amount(edit rng, depth - 1),
      random_divisor(edit rng),
      random_places(edit rng),
    ])
    10..=12 => :sum(
      random_amount(edit rng, depth - 1),
      pick(edit rng, word_names),
      :name(pick(edit rng, list_names)),
      if rng.below(2) == 0 { random_test(edit rng, depth - 1) } else { none },
    )
    else => :arithmetic(
      random_amount(edit rng, depth - 1),
      pick(edit rng, operators),
      random_amount(edit rng, depth - 1),
    )
  }
}

fn whole_number(n: Int) -> Term { :constant(:number(Number.new("{n}", n, 0))) }

// These three are usually ones that work, or few documents would get to their end.
fn random_places(edit rng: Rng) -> Term {
  if rng.below(10) == 0 { return random_amount(edit rng, 1) }
  whole_number(rng.below(4))
}

fn random_width(edit rng: Rng) -> Term {
  match rng.below(20) {
    0 | 1 => random_amount(edit rng, 1)
    2 => whole_number(199 + rng.below(3))
    3..=10 => whole_number(rng.below(16))
    else => whole_number(rng.below(6))
  }
}

fn random_divisor(edit rng: Rng) -> Term {
  if rng.below(3) == 0 { return random_amount(edit rng, 1) }
  :constant(:number(pick(edit rng, numbers.filter(number => not number.units.is_zero()))))
}

fn random_money(edit rng: Rng) -> Term {
  scale: Term = :constant(:number(Number.new("1e5", 100_000, 0)))
  amount: Term = :arithmetic(random_amount(edit rng, 1), "*", scale)
  :call("money", [amount, random_places(edit rng), random_word(edit rng), random_word(edit rng)])
}

fn random_spelling(edit rng: Rng) -> Term {
  :constant(:word(pick(edit rng, numbers.map(number => number.spelling) + near_numbers)))
}

fn random_term(edit rng: Rng) -> Term {
  match rng.below(9) {
    0 => random_word(edit rng)
    1 => :name(pick(edit rng, flag_names))
    2 => random_money(edit rng)
    3 | 4 => :call(pick(edit rng, column_names), [random_term(edit rng), random_width(edit rng)])
    5 => random_spelling(edit rng)
    else => random_number(edit rng)
  }
}

fn random_test(edit rng: Rng, depth: Int = 3) -> Test {
  match rng.below(14) {
    0 => :no(random_test(edit rng, depth))
    1 => :both(random_test(edit rng, depth), random_test(edit rng, depth))
    2 => :either(random_test(edit rng, depth), random_test(edit rng, depth))
    3 => :compare(random_word(edit rng), pick(edit rng, symbols), random_word(edit rng))
    4 | 5 => :compare(random_number(edit rng), pick(edit rng, symbols), random_number(edit rng))
    6 => :compare(random_term(edit rng), pick(edit rng, symbols[..3]), random_term(edit rng))
    7 => :set(random_term(edit rng))
    8 => :compare(
      random_amount(edit rng, depth),
      pick(edit rng, symbols),
      random_amount(edit rng, depth),
    )
    9 => :compare(random_spelling(edit rng), pick(edit rng, symbols), random_spelling(edit rng))
    10 => :set(random_spelling(edit rng))
    else => :set(:name(pick(edit rng, flag_names + list_names)))
  }
}

pub fn source(parts: [Part]) -> Text { parts.map(part => part.source()).join("") }

fn tag(inside: Str) -> Text { `{{` + inside + `}}` }

// The dot sees to it that no tag is alone on its line.
const part_start = "\n."

fn Part.source(self) -> Text {
  part_start + match @action {
    :text(text) => copy text
    :print(term) => tag(term.source())
    :choose(branches, otherwise) => {
      ifs = branches.map(branch => "if {branch.condition.source()}}}{source(branch.body)}")
      `{{` + ifs.join(`{{else `) + tag("else") + source(otherwise) + tag("end")
    }
    :repeat(position, item, list, body, otherwise) => {
      names = if position is some(name) { "{name}, {item}" } else { item }
      tag("for {names} in {list.source()}")
        + source(body)
        + tag("else")
        + source(otherwise)
        + tag("end")
    }
    :alias(name, term, body) => tag("with {name} = {term.source()}") + source(body) + tag("end")
    :include(term) => tag("include {term.source()}")
  }
}

fn Term.source(self) -> Text {
  match self {
    :constant(constant) => constant.json()
    :name(name) => name
    :field(owner) => "{owner.source()}.f"
    :lookup(record, key) => "{record}({key.source()})"
    :negative(inner) => "- {inner.source_within(3)}"
    :arithmetic(a, symbol, b) => a.source_within(@rank()) + symbol + b.source_within(@rank() + 1)
    :call(name, arguments) => "{name}({arguments.map(argument => argument.source()).join(", ")})"
    :sum(amount, item, list, condition) => {
      filter = if condition is some(given) { " if {given.source()}" } else { "" }
      "sum({amount.source()} for {item} in {list.source()}{filter})"
    }
  }
}

// Has parentheses only if it needs them, so that the server has to get the precedence right.
fn Term.source_within(self, rank: Int) -> Text {
  if @rank() < rank { "({@source()})" } else { @source() }
}

fn Term.rank(self) -> Int {
  :arithmetic(_, symbol, _) = self else return 3
  if symbol.trim() == "*" { 2 } else { 1 }
}

fn Test.source(self) -> Text {
  match self {
    :set(term) => term.source()
    :compare(a, symbol, b) => "{a.source()} {symbol} {b.source()}"
    :no(inner) => "not {inner.source()}"
    :both(a, b) => "({a.source()} and {b.source()})"
    :either(a, b) => "({a.source()} or {b.source()})"
  }
}

fn Datum.json(self) -> Text {
  match self {
    :null => "null"
    :flag(flag) => "{flag}"
    :number(number) => number.spelling
    :word(word) | :figure(word) => json.quote(word)
    :list(items) => "[{items.map(item => item.json()).join(",")}]"
    :object(field) => "\{\"f\":{field.json()}}"
    :repeated_field => `{"f":1,"f":2}`
  }
}

fn Datum.phrase(self) -> Str {
  match self {
    :null => "null"
    :flag(_) => "true or false"
    :number(_) => "a number"
    :word(_) | :figure(_) => "a text"
    :list(_) => "a list"
    :object(_) | :repeated_field => "an object"
  }
}

// Only a column tells a figure from any other word.
fn Datum.plain(self) -> Datum {
  if self is :figure(word) { :word(word) } else { self }
}

// A subject is `name` or `name(key)` for a record, with the key in JSON, and `#name` for a
// fragment.
pub fn Document.answer(self, subject: Str) -> Text? {
  name = subject.strip_prefix("#") else return (try @records.get(subject)).json()
  match try @fragments.get(name) {
    :whole(parts) => json.quote(source(parts))
    :malformed(parts, flaw) => json.quote(source(parts) + part_start + tag(flaw.tag))
    :not_text => "7"
  }
}

// All that the application is told of a failure.
pub data Failure {
  code: Text,
  message: Text,
  fragment: Text? = none,
  line: Int? = none,
  cycle: List<Text>? = none,
}

// Why a part gives no text.
pub type Gap = unanswered | failure(Failure)

fn wrong_type(message: Str) -> Gap { :failure(Failure { code: "wrong_type", message }) }

// Gives a failure its place, unless it has one.
fn Gap.at(self, inside: [Text], line: Int) -> Gap {
  if self is :failure(failure) and failure.line is none {
    return :failure(Failure { ..failure, fragment: inside.last(), line })
  }

  self
}

// What should have happened once just some subjects are answered. `text` is all that comes before
// the first gap, and `needed` is every subject that's reached, before it or after. Of those, the
// ones that come before any failure are `due`.
pub data Reading {
  text: Text = "",
  gaps: List<Gap> = [],
  needed: Set<Text> = Set(),
  due: Set<Text> = Set(),
}

pub fn Document.read(self, answered: Set<Text>) -> Reading {
  var reader = Reader { document: self, answered }
  reader.read_all(@parts, [], [])
  reader.reading
}

type Reader {
  document: Document,
  answered: Set<Text>,
  reading: Reading = Reading {},
  has_failed: Bool = false,
}

type Meaning = item(Datum) | term(Term)
type Variable { name: Text, meaning: Meaning }

fn Reader.write(edit self, text: Str) {
  if @reading.gaps.is_empty() { @reading.text.add(text) }
}

fn Reader.read_all(edit self, parts: [Part], variables: [Variable], inside: [Text]) {
  for part in parts {
    @write(part_start)
    @read(part.action, variables, inside) catch gap {
      @note(gap)
      @reading.gaps.push(gap.at(inside, part.line))
    }
  }
}

fn Reader.read(edit self, action: Action, variables: [Variable], inside: [Text]) fails Gap {
  match action {
    :text(text) => @write(text)
    :print(term) => @write(printed(@find(term, variables)))
    :choose(branches, otherwise) => {
      for branch in branches {
        is_taken = @passes(branch.condition, variables) catch gap {
          fail gap.at(inside, branch.line)
        }

        if is_taken { return @read_all(branch.body, variables, inside) }
      }

      @read_all(otherwise, variables, inside)
    }
    :repeat(position, item, list, body, otherwise) => {
      found = @find(list, variables)
      :list(items) = found else fail wrong_type("can't loop over {found.phrase()}")
      if items.is_empty() { @read_all(otherwise, variables, inside) }
      for at, datum in items {
        var inner = variables + [Variable { name: item, meaning: :item(datum) }]
        if position is some(name) {
          number = Number.new("{at + 1}", at + 1, 0)
          inner.push(Variable { name, meaning: :item(:number(number)) })
        }

        @read_all(body, inner, inside)
      }
    }
    :alias(name, term, body) =>
      @read_all(body, variables + [Variable { name, meaning: :term(term) }], inside)
    :include(term) => {
      found = @find(term, variables).plain()
      :word(name) =
        found else fail wrong_type("a fragment's name has to be a text, and not {found.phrase()}")

      if inside.find(name) is some(at) {
        cycle = inside[at..] + [name]
        message = "a fragment includes itself: {cycle.join(" -> ")}"
        fail Gap.failure(Failure { code: "include_loop", message, cycle })
      }

      parts = @fragment(name)
      @read_all(parts, variables, inside + [name])
    }
  }
}

fn printed(datum: Datum) -> Text fails Gap {
  match datum {
    :flag(flag) => "{flag}"
    :number(number) => number.spelling
    :word(word) | :figure(word) => word
    other => fail wrong_type("can't print {other.phrase()}")
  }
}

fn Reader.passes(edit self, condition: Test, variables: [Variable]) -> Bool fails Gap {
  match condition {
    :set(term) => {
      found = @find(term, variables).plain()
      if tested_number(found) is some(number) { return not number.units.is_zero() }
      not [Datum.null, :flag(false), :word(""), :list([])].has(found)
    }
    :compare(left, symbol, right) => {
      sides = @find_all([left, right], variables)
      compare(sides[0].plain(), symbol, sides[1].plain())
    }
    :no(inner) => not @passes(inner, variables)
    :both(a, b) => @passes(a, variables) and @passes(b, variables)
    :either(a, b) => @passes(a, variables) or @passes(b, variables)
  }
}

fn tested_number(datum: Datum) -> Number? {
  match datum {
    :number(number) => number
    :word(word) => Number.spelled(word)
    else => none
  }
}

fn compare(a: Datum, symbol: Str, b: Datum) -> Bool fails Gap {
  may_be_codes = (a, b) is (:word(_), :word(_)) and symbol is ("==" | "!=")
  if not may_be_codes and tested_number(a) is some(x) and tested_number(b) is some(y) {
    return compare_ranks([x.minus(y).units.sign()], symbol, [0])
  }

  match (a, b) {
    (:word(x), :word(y)) => return compare_ranks(code_points(x), symbol, code_points(y))
    (:list(_), :list(_)) | (:object(_), :object(_)) => {}
    _ if symbol == "==" => return a == b
    _ if symbol == "!=" => return a != b
    else => {}
  }

  fail wrong_type("can't compare {a.phrase()} with {b.phrase()}")
}

fn code_points(word: Str) -> List<Int> { word.char_list().map(char => Int(char)) }

fn compare_ranks(a: [Int], symbol: Str, b: [Int]) -> Bool {
  match symbol {
    "==" => a == b
    "!=" => a != b
    "<" => a < b
    "<=" => a <= b
    ">" => a > b
    else => a >= b
  }
}

fn Reader.note(edit self, gap: Gap) { @has_failed = @has_failed or gap is :failure(_) }

// Looks for every one, even after a gap, and then fails with the first gap.
fn Reader.find_all(edit self, terms: [Term], variables: [Variable]) -> List<Datum> fails Gap {
  var found = List<Datum>(), gaps = List<Gap>()
  for term in terms {
    found.push(@find(term, variables) catch gap {
      @note(gap)
      gaps.push(gap)
      continue
    })
  }

  if gaps.first() is some(gap) { fail gap }
  found
}

fn Reader.find(edit self, term: Term, variables: [Variable]) -> Datum fails Gap {
  match term {
    :constant(constant) => constant
    :name(name) => {
      at = variables.find_last_where(variable => variable.name == name) else return @record(name)
      match variables[at].meaning {
        :item(item) => item
        :term(meant) => @find(meant, variables[..at])
      }
    }
    :field(owner) => match @find(owner, variables) {
      :null => :null
      :object(field) => field
      other => fail wrong_type("can't take the field \"f\" of {other.phrase()}")
    }
    :lookup(record, key) => match @find(key, variables).plain() {
      :null => :null
      :number(number) => @record("{record}({number.spelling})")
      :word(word) => @record("{record}({json.quote(word)})")
      other => fail wrong_type("a key has to be a text or a number, and not {other.phrase()}")
    }
    :negative(inner) => calculate(:number(zero), "-", @find(inner, variables))
    :arithmetic(left, symbol, right) => {
      sides = @find_all([left, right], variables)
      calculate(sides[0], symbol.trim(), sides[1])
    }
    :call(name, arguments) => call(name, @find_all(arguments, variables))
    :sum(amount, item, list, condition) => {
      found = @find(list, variables)
      :list(items) = found else fail wrong_type("can't loop over {found.phrase()}")
      var total: Datum = :number(zero), gaps = List<Gap>()
      for datum in items {
        inner = variables + [Variable { name: item, meaning: :item(datum) }]
        {
          if condition is some(given) and not @passes(given, inner) { continue }
          more = @find(amount, inner)
          if gaps.is_empty() { total = calculate(total, "+", more) }
        } catch gap {
          @note(gap)
          gaps.push(gap)
        }
      }

      if gaps.first() is some(gap) { fail gap }
      total
    }
  }
}

const zero = Number.new("0", 0, 0)

fn calculate(left: Datum, symbol: Str, right: Datum) -> Datum fails Gap {
  (a, b) = (operand(left), operand(right))
  :number(fitting(match symbol {
    "+" => a.plus(b)
    "-" => a.minus(b)
    else => a.times(b)
  }))
}

fn call(name: Str, arguments: [Datum]) -> Datum fails Gap {
  if column_names.has(name) {
    (word, width) = (printed(arguments[0]), whole(arguments[1], 200, "the width has"))
    is_amount = arguments[0] is :figure(_) or Number.spelled(word) is not none
    if not is_amount { return :word(column(name, word, width)) }

    var needed = width
    while column(name, word, needed).trim() != word.trim() { needed += 1 }
    if needed == width { return :figure(column(name, word, width)) }
    message = "the amount needs a column of width {needed}"
    fail Gap.failure(Failure { code: "limit", message })
  }

  x = operand(arguments[0])
  if name == "divide" {
    (divisor, count) = (operand(arguments[1]), places(arguments[2]))
    if divisor.units.is_zero() {
      fail Gap.failure(Failure { code: "zero_divisor", message: "can't divide by zero" })
    }

    return :number(fitting(x.over(divisor, count)))
  }

  rounded = x.over(Number.new("1", 1, 0), places(arguments[1]))
  if name == "round" { return :number(fitting(rounded)) }
  (group, point) = (separator(arguments[2]), separator(arguments[3]))
  :figure(fitting(rounded).grouped(group, point))
}

fn column(side: Str, word: Str, width: Size) -> Text {
  var chars = word.char_list()
  while chars.size > width { _ = chars.pop() }
  while chars.size < width {
    chars.insert(if side == "left" { chars.size } else { 0 }, ' ')
  }

  chars.map(char => "{char}").join("")
}

fn places(datum: Datum) -> Size fails Gap { whole(datum, 20, "the places have") }

fn whole(datum: Datum, most: Size, subject: Str) -> Size fails Gap {
  number = operand(datum)
  for count in 0..=most {
    if number.minus(Number.new("", count, 0)).units.is_zero() { return count }
  }

  fail wrong_type("{subject} to be a whole number from 0 to {most}")
}

fn separator(datum: Datum) -> Text fails Gap {
  if datum.plain() is :word(word) and word.size <= 8 { return word }
  fail wrong_type("a separator has to be a text of at most 8 bytes")
}

fn operand(datum: Datum) -> Number fails Gap {
  match datum.plain() {
    :number(number) => number
    :word(word) => Number.spelled(word)
      else fail wrong_type("can't calculate with a text that isn't spelled as a number")
    other => fail wrong_type("can't calculate with {other.phrase()}")
  }
}

fn fitting(number: Number) -> Number fails Gap {
  if number.spelling.size <= 100 { return number }
  message = "a number is longer than 100 characters when written out"
  fail Gap.failure(Failure { code: "limit", message })
}

fn Reader.record(edit self, subject: Str) -> Datum fails Gap {
  @need(subject)
  what = "the record {subject}"
  found = @document.records.get(subject) else fail refused(what)
  if found is :repeated_field { fail unusable(what, "has a duplicate key in an object") }
  found
}

fn Reader.fragment(edit self, name: Str) -> List<Part> fails Gap {
  @need("#{name}")
  what = "the fragment {json.quote(name)}"
  match @document.fragments.get(name) {
    some(:whole(parts)) => parts
    some(:malformed(parts, flaw)) => {
      line = source(parts).count("\n") + 2
      fail Gap.failure(Failure { code: "syntax", message: flaw.message, fragment: name, line })
    }
    some(:not_text) => fail unusable(what, "expected a template's text, and not a number")
    none => fail refused(what)
  }
}

fn unusable(what: Str, why: Str) -> Gap {
  :failure(Failure { code: "bad_answer", message: "the answer for {what} is unusable: {why}" })
}

fn refused(what: Str) -> Gap {
  :failure(Failure { code: "refused", message: "{what} was refused: {refusal}" })
}

fn Reader.need(edit self, subject: Str) fails Gap {
  @reading.needed.add(subject)
  if not @has_failed { @reading.due.add(subject) }
  if not @answered.has(subject) { fail Gap.unanswered }
}
