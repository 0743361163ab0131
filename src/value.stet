// The data that templates work on. It's JSON whose parts are shared, so that any part can be kept
// for a later step of a render without being copied.
import json
import ./weights

// Comparing numbers takes time in proportion to their length.
pub const max_number_size = 100
pub const exponent_marks = ascii_set("eE")
const zero_bytes = ascii_set("-0.")

// A number keeps its spelling, so that a price of 12.50 is printed as it was sent.
pub type Value =
  | null
  | bool(Bool)
  | number(Frozen<json.Number>)
  | text(Frozen<Text>, TextKind)
  | list(Frozen<List<Value>>)
  | object(Frozen<Map<Text, Value>>)

// A `numeral` is spelled exactly as a JSON number. Any other text is `formatted` if `money` or a
// column made it of an amount. This is found once, since a text may be megabytes long.
pub type TextKind = numeral | formatted | words

// `otherwise` is the text's kind unless it's a numeral.
pub fn of_text(take text: Text, otherwise: TextKind = :words) -> Value {
  kind: TextKind = if json.Number.of(text) is none { otherwise } else { :numeral }
  :text(Frozen.of(text), kind)
}

pub table Kind | phrase: Str {
  null         | "null"
  bool         | "true or false"
  number       | "a number"
  text         | "a text"
  list         | "a list"
  object       | "an object"
}

pub fn Value.kind(self) -> Kind {
  match self {
    :null => :null
    :bool(_) => :bool
    :number(_) => :number
    :text(_, _) => :text
    :list(_) => :list
    :object(_) => :object
  }
}

// Estimates the memory that a value holds, in bytes.
pub fn Value.weight(self) -> Int {
  weights.value_slot + match self {
    :null | :bool(_) => 0
    :number(number) => weights.shared_block + number.source.size
    :text(text, _) => weights.shared_block + text.size
    :list(items) => weights.shared_block + items.sum(item => item.weight())
    :object(fields) => {
      var total = weights.object
      for name, field in fields { total += weights.field + name.size + field.weight() }
      total
    }
  }
}

// Returns none for null, a list or an object, since a letter with one of those in it is a mistake.
pub fn Value.printed(self) -> Frozen<Text>? {
  match self {
    :text(text, _) => text
    :number(number) => Frozen.of(copy number.source)
    :bool(is_true) => Frozen.of("{is_true}")
    :null | :list(_) | :object(_) => none
  }
}

// What a condition makes of a value: null, false, zero and anything empty aren't set. A
// numeral counts as its number.
pub fn Value.is_set(self) -> Bool {
  match self {
    :null => false
    :bool(is_true) => is_true
    :number(number) => not is_zero(number.source)
    :text(text, :numeral) => not is_zero(text.value)
    :text(text, _) => not text.is_empty()
    :list(items) => not items.is_empty()
    :object(fields) => not fields.is_empty()
  }
}

fn is_zero(number: Str) -> Bool {
  number.get(number.skip(0, zero_bytes)) is not some('1'..='9')
}

// Two texts go by their spelling, since they may be codes. Values of different kinds are unequal,
// but for a number and a numeral. Returns none for two lists or two objects, or two numbers that
// have no order.
pub fn Value.equals(self, other: Value) -> Bool? {
  match (self, other) {
    (:text(a, _), :text(b, _)) => a.value == b.value
    (:list(_), :list(_)) | (:object(_), :object(_)) => none
    _ if @is_numeric() and other.is_numeric() => (try @order(other)) == 0
    else => self == other
  }
}

fn Value.is_numeric(self) -> Bool { self is (:number(_) | :text(_, :numeral)) }

// One of these may have millions of digits, so it can take milliseconds to compare.
pub fn Value.is_long_numeral(self) -> Bool {
  self is :text(text, :numeral) and text.size > max_number_size
}

// The number that a value is, or that it spells.
pub fn Value.as_number(self) -> Frozen<json.Number>? {
  match self {
    :number(number) => number
    :text(text, :numeral) => Frozen.of(try json.Number.of(text.value))
    else => none
  }
}

// Returns -1, 0 or 1 for numbers and numerals, by their exact values, or for any other two texts,
// by their code points. A number whose exponent has over 15 digits has no order.
pub fn Value.order(self, other: Value) -> Int? {
  match (self, other) {
    _ if @is_numeric() and other.is_numeric() =>
      (try @as_number()).compare((try other.as_number()).value)
    (:text(a, _), :text(b, _)) => if a.value == b.value {
      0
    } else if a.value < b.value {
      -1
    } else {
      1
    }
    else => none
  }
}

pub fn zero() -> Value { :number(Frozen.of(json.Number.from_int(0))) }

// Returns none if `source` isn't a JSON number, or is too long.
pub fn parse_number(source: Str) -> Value? {
  if source.size > max_number_size { return none }
  :number(Frozen.of(try json.Number.of(source)))
}

// Valid JSON that can't be a Value.
pub data Unusable { reason: Text }

pub fn from_json(source: Str) -> Value fails Unusable {
  {
    document = json.parse(source)
    from_node(document.root())
  } catch json.Error(e) {
    fail Unusable { reason: "{e}" }
  }
}

fn from_node(node: json.Node) -> Value {
  match node.value() {
    :null => :null
    :bool(is_true) => :bool(is_true)
    :text(text) => of_text(copy text)
    :number(source) => parse_number(source)
      else fail node.error("is a number of more than {max_number_size} characters")
    // allow(may-not-terminate): the JSON parser leaves whatever is over 100 levels deep as :raw
    :list(items) => :list(Frozen.of(items.map(item => from_node(item))))
    :object(members) => {
      var fields = Map<Text, Value>()
      for member in members { fields[member.name] = from_node(member.value) }
      :object(Frozen.of(fields))
    }
    :raw => fail node.error("is nested too deeply")
    :missing => panic("a node that was found by walking its document exists")
  }
}

expect from_json("12.50").printed()?.value == "12.50"
expect from_json(`"a\nb"`).printed()?.value == "a\nb"
expect from_json(`"a\ud83d"`).printed()?.value == "a�"
expect from_json(each("null", "[]", "\{}")).printed() is none
expect from_json("1".repeat(101)) fails Unusable { .. }
expect from_json("[".repeat(5000) + "]".repeat(5000)) fails Unusable { .. }
expect from_json(`{"a":1,"a":2}`) fails Unusable { .. }
