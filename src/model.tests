// Random documents, and a plain renderer that reads them from top to bottom. It's written from
// README.md, and shares no code with the server.
import json
import random { Rng }

pub type Datum = null | flag(Bool) | word(Text) | list(List<Datum>) | object(field: Datum)
pub type Path = quoted(Text) | name(Text) | field(Path) | lookup(Path)
pub type Test = set(Path) | same(Path, Path) | no(Test) | both(Test, Test) | either(Test, Test)

pub type Part =
  | text(Text)
  | print(Path)
  | choose(List<(Test, List<Part>)>, List<Part>)
  | repeat(Text, Path, List<Part>, List<Part>)
  | alias(Text, Path, List<Part>)
  | include(Path)

// A template, and all that its application could answer. Anything else is refused.
pub data Document { parts: List<Part>, records: Map<Text, Datum>, fragments: Map<Text, List<Part>> }

// There are few names, so that they often meet. The words also name the fragments.
const words: List<Text> = ["a", "b", "c", "d", "e"]
const word_names: List<Text> = ["w", "x", "y", "z"]
const flag_names: List<Text> = ["p", "q", "r"]
const list_names: List<Text> = ["l", "m"]

fn pick(edit rng: Rng, from: [Text]) -> Text { from[rng.below(from.size)] }

pub fn random_document(edit rng: Rng) -> Document {
  var records = Map<Text, Datum>(), fragments = Map<Text, List<Part>>()
  for name in word_names + words.map(word => "t({word})") {
    records[name] = :word(pick(edit rng, words))
  }

  for name in flag_names { records[name] = :flag(rng.below(2) == 0) }
  for name in list_names {
    size = rng.below(4)
    records[name] = :list(List.filled_by(size, _ => Datum.word(pick(edit rng, words))))
  }

  records["o"] = :object(:word(pick(edit rng, words)))
  for word in words { fragments[word] = random_parts(edit rng, 1) }

  // Some documents have a record that's null, of the wrong type or refused.
  for _ in 0..rng.below(3) {
    name = pick(edit rng, records.keys())
    match rng.below(6) {
      0 => records[name] = :null
      1 => records[name] = :list([])
      2 => _ = records.swap_remove(name)
      else => {}
    }
  }

  parts = random_parts(edit rng, 3) + random_parts(edit rng, 3) + random_parts(edit rng, 2)
  Document { parts, records, fragments }
}

fn random_parts(edit rng: Rng, depth: Int) -> List<Part> {
  size = rng.below(4)
  List.filled_by(size, _ => random_part(edit rng, depth))
}

fn random_part(edit rng: Rng, depth: Int) -> Part {
  match rng.below(if depth == 0 { 9 } else { 18 }) {
    0..=3 => :text("<{rng.below(100)}>")
    4..=7 => :print(random_path(edit rng))
    8 => :include(random_path(edit rng))
    9..=12 => {
      size = 1 + rng.below(3)
      branches =
        List.filled_by(size, _ => (random_test(edit rng), random_parts(edit rng, depth - 1)))
      :choose(branches, random_parts(edit rng, depth - 1))
    }
    13..=15 => :repeat(
      pick(edit rng, word_names),
      :name(pick(edit rng, list_names)),
      random_parts(edit rng, depth - 1),
      random_parts(edit rng, depth - 1),
    )
    else =>
      :alias(pick(edit rng, word_names), random_path(edit rng), random_parts(edit rng, depth - 1))
  }
}

fn random_path(edit rng: Rng) -> Path {
  match rng.below(8) {
    0 => :quoted(pick(edit rng, words))
    1 => :field(:name("o"))
    2 | 3 => :lookup(random_path(edit rng))
    else => :name(pick(edit rng, word_names))
  }
}

fn random_test(edit rng: Rng) -> Test {
  match rng.below(8) {
    0 => :no(random_test(edit rng))
    1 => :both(random_test(edit rng), random_test(edit rng))
    2 => :either(random_test(edit rng), random_test(edit rng))
    3 => :same(random_path(edit rng), random_path(edit rng))
    else => :set(:name(pick(edit rng, flag_names + list_names)))
  }
}

pub fn source(parts: [Part]) -> Text { parts.map(part => part.source()).join("") }

fn tag(inside: Str) -> Text { `{{` + inside + `}}` }

// Each begins with a dot, so that no tag is alone on its line.
fn Part.source(self) -> Text {
  "." + match self {
    :text(text) => copy text
    :print(path) => tag(path.source())
    :choose(branches, otherwise) => {
      ifs = branches.map(((condition, body)) => "if {condition.source()}}}{source(body)}")
      `{{` + ifs.join(`{{else `) + tag("else") + source(otherwise) + tag("end")
    }
    :repeat(name, list, body, otherwise) => {
      tag("for {name} in {list.source()}")
        + source(body)
        + tag("else")
        + source(otherwise)
        + tag("end")
    }
    :alias(name, path, body) => tag("with {name} = {path.source()}") + source(body) + tag("end")
    :include(path) => tag("include {path.source()}")
  }
}

fn Path.source(self) -> Text {
  match self {
    :quoted(word) => "\"{word}\""
    :name(name) => name
    :field(owner) => "{owner.source()}.f"
    :lookup(key) => "t({key.source()})"
  }
}

fn Test.source(self) -> Text {
  match self {
    :set(path) => path.source()
    :same(a, b) => "{a.source()} == {b.source()}"
    :no(inner) => "not {inner.source()}"
    :both(a, b) => "({a.source()} and {b.source()})"
    :either(a, b) => "({a.source()} or {b.source()})"
  }
}

fn Datum.json(self) -> Text {
  match self {
    :null => "null"
    :flag(flag) => "{flag}"
    :word(word) => json.quote(word)
    :list(items) => "[{items.map(item => item.json()).join(",")}]"
    :object(field) => "\{\"f\":{field.json()}}"
  }
}

// A subject is `name` or `name(key)` for a record, and `#name` for a fragment.
pub fn Document.answer(self, subject: Str) -> Text? {
  name = subject.strip_prefix("#") else return (try @records.get(subject)).json()
  json.quote(source(try @fragments.get(name)))
}

// Why a part gives no text. A failure has its code, followed by the names of a loop.
pub type Gap = unanswered | failure(Text)

// What should have happened once just some subjects are answered. `text` is all that comes before
// the first gap, and `needed` is every subject that's reached, before it or after.
pub data Reading { text: Text = "", gaps: List<Gap> = [], needed: Set<Text> = Set() }

pub fn Document.read(self, answered: Set<Text>) -> Reading {
  var reader = Reader { document: self, answered }
  reader.read_all(@parts, [], [])
  reader.reading
}

type Reader { document: Document, answered: Set<Text>, reading: Reading = Reading {} }
type Meaning = item(Datum) | path(Path)
type Variable { name: Text, meaning: Meaning }

fn Reader.write(edit self, text: Str) {
  if @reading.gaps.is_empty() { @reading.text.add(text) }
}

fn Reader.read_all(edit self, parts: [Part], variables: [Variable], inside: [Text]) {
  for part in parts {
    @write(".")
    @read(part, variables, inside) catch gap { @reading.gaps.push(gap) }
  }
}

fn Reader.read(edit self, part: Part, variables: [Variable], inside: [Text]) fails Gap {
  match part {
    :text(text) => @write(text)
    :print(path) => @write(@word(path, variables))
    :choose(branches, otherwise) => {
      for (condition, body) in branches {
        if @passes(condition, variables) { return @read_all(body, variables, inside) }
      }

      @read_all(otherwise, variables, inside)
    }
    :repeat(name, list, body, otherwise) => {
      :list(items) = @find(list, variables) else fail Gap.failure("wrong_type")
      if items.is_empty() { @read_all(otherwise, variables, inside) }
      for item in items {
        @read_all(body, variables + [Variable { name, meaning: :item(item) }], inside)
      }
    }
    :alias(name, path, body) =>
      @read_all(body, variables + [Variable { name, meaning: :path(path) }], inside)
    :include(path) => {
      name = @word(path, variables)
      if inside.find(name) is some(at) {
        fail Gap.failure("include_loop {inside[at..].join(" ")} {name}")
      }

      @need("#{name}")
      parts = copy @document.fragments[name]
      @read_all(parts, variables, inside + [name])
    }
  }
}

fn Reader.passes(edit self, condition: Test, variables: [Variable]) -> Bool fails Gap {
  match condition {
    :set(path) => {
      found = @find(path, variables)
      found != :null and found != :flag(false) and found != :list([])
    }
    :same(left, right) => match (@find(left, variables), @find(right, variables)) {
      (:list(_), :list(_)) => fail Gap.failure("wrong_type")
      (a, b) => a == b
    }
    :no(inner) => not @passes(inner, variables)
    :both(a, b) => @passes(a, variables) and @passes(b, variables)
    :either(a, b) => @passes(a, variables) or @passes(b, variables)
  }
}

fn Reader.word(edit self, path: Path, variables: [Variable]) -> Text fails Gap {
  :word(word) = @find(path, variables) else fail Gap.failure("wrong_type")
  word
}

fn Reader.find(edit self, path: Path, variables: [Variable]) -> Datum fails Gap {
  match path {
    :quoted(word) => :word(word)
    :name(name) => {
      at = variables.find_last_where(variable => variable.name == name) else return @record(name)
      match variables[at].meaning {
        :item(item) => item
        :path(meant) => @find(meant, variables[..at])
      }
    }
    :field(owner) => match @find(owner, variables) {
      :null => :null
      :object(field) => field
      else => fail Gap.failure("wrong_type")
    }
    :lookup(key) => match @find(key, variables) {
      :null => :null
      :word(word) => @record("t({word})")
      else => fail Gap.failure("wrong_type")
    }
  }
}

fn Reader.record(edit self, subject: Str) -> Datum fails Gap {
  @need(subject)
  @document.records.get(subject) else fail Gap.failure("refused")
}

fn Reader.need(edit self, subject: Str) fails Gap {
  @reading.needed.add(subject)
  if not @answered.has(subject) { fail Gap.unanswered }
}
