// The plain renderer's arithmetic. Like the rest of it, this shares no code with the server.
import big { Integer }

// Its value is `units` divided by 10 to the power `places`.
pub data Number { spelling: Text, units: Integer, places: Size }

pub fn Number.new(spelling: Str, units: Int, places: Size) -> Number {
  Number { spelling, units: Integer.from_int(units), places }
}

// Returns none unless the word is spelled exactly as a JSON number.
pub fn Number.spelled(word: Str) -> Number? {
  plain = word.replace("E", "e")
  (mantissa, after_mark) = plain.cut('e')
  (whole, after_point) = (mantissa.strip_prefix("-") else mantissa).cut('.')
  exponent = after_mark else "0"
  power = exponent.strip_prefix("+") else exponent.strip_prefix("-") else exponent
  for digits in [whole, after_point else "0", power] {
    if digits.is_empty() or not digits.bytes.all(byte => byte.is_digit()) { return none }
  }

  if whole.size > 1 and whole.starts_with("0") { return none }
  fraction = after_point else ""
  places = fraction.size - (exponent.to_int() else panic("no document has a long exponent"))
  var units = Integer.from_int(0)
  for digit in (whole + fraction + "0".repeat(max(-places, 0))).bytes {
    units = units.mul_int(10).add_int(Int(digit - '0'))
  }

  if word.starts_with("-") { units = units.neg() }
  Number { spelling: word, units, places: max(places, 0) }
}

fn worked_out(units: Integer, places: Size) -> Number {
  var spelling = "{units.abs()}"
  while spelling.size <= places { spelling.insert(0, "0") }
  if places > 0 { spelling.insert(spelling.size - places, ".") }
  if units.sign() < 0 { spelling.insert(0, "-") }
  Number { spelling, units, places }
}

fn Number.units_at(self, places: Size) -> Integer {
  var units = @units
  for _ in @places..places { units = units.mul_int(10) }
  units
}

pub fn Number.plus(self, other: Number) -> Number {
  places = max(@places, other.places)
  worked_out(@units_at(places).add(other.units_at(places)), places)
}

pub fn Number.minus(self, other: Number) -> Number {
  places = max(@places, other.places)
  worked_out(@units_at(places).sub(other.units_at(places)), places)
}

pub fn Number.times(self, other: Number) -> Number {
  worked_out(@units.mul(other.units), @places + other.places)
}

// Takes one more digit than it keeps, and rounds up if that's 5 or more.
pub fn Number.over(self, divisor: Number, places: Size) -> Number {
  common = max(@places, divisor.places)
  longer = truncated(@units_at(common + places + 1).abs(), divisor.units_at(common).abs())
  size = truncated(longer.add_int(5), Integer.from_int(10))
  worked_out(size.mul_int(@units.sign() * divisor.units.sign()), places)
}

fn truncated(a: Integer, b: Integer) -> Integer {
  (a.div_rem_floor(b) else panic("the divisor isn't zero")).quotient
}

pub fn Number.grouped(self, group: Str, point: Str) -> Text {
  (whole, fraction) = @spelling.cut('.')
  var text = copy whole, at = whole.size - 3
  while at > Int(whole.starts_with("-")) {
    text.insert(at, group)
    at -= 3
  }

  if fraction is some(digits) { text + point + digits } else { text }
}
