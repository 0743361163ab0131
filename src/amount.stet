// Exact decimal arithmetic. A number keeps its count of decimal places, so 12.50 isn't 12.5.
import big { Integer, Nat }
import json
import ./value { exponent_marks, max_number_size }

// `units` counts in the last place, so 12.50 is 1250 units with 2 places.
pub data Amount { units: Integer, places: Size }

// Its exact value in units of a place that's at least as fine as its own.
pub spec fn Amount.units_at(self, places: Int) -> Int {
  @units.value() * 10.power(max(places - @places, 0))
}

// `units` is within a half of `dividend / divisor`, and further from zero if it's just a half off.
pub spec fn is_nearest(units: Int, dividend: Int, divisor: Int) -> Bool {
  twice_error = 2 * (units * divisor - dividend).abs()
  twice_error < divisor.abs()
    or (twice_error == divisor.abs() and (units * divisor).abs() > dividend.abs())
}

// Returns none if the number is too long once its exponent is written out.
pub fn Amount.of(number: json.Number) -> Amount? {
  source = number.source
  mark = source.find_in(exponent_marks) else source.size
  (whole, after_point) = source[..mark].trim_prefix("-").cut('.')
  fraction = after_point else ""
  padded = whole + fraction
  digits = padded.trim_start_chars("0")
  is_negative = source.starts_with("-") and not digits.is_empty()

  exponent = if mark == source.size { "0" } else { source[mark + 1..] }
  shift = exponent.to_int()?.checked_sub(fraction.size) else {
    // Only a zero that's moved to the left stays short with an exponent this large.
    if not digits.is_empty() or exponent.starts_with("-") { return none }
    return Amount { units: Integer.from_int(0), places: 0 }
  }

  // The size is worked out first, since 1e999999999 mustn't be written out to measure it.
  zeros = if digits.is_empty() { 0 } else { max(shift, 0) }
  if zeros > max_number_size or shift < -max_number_size { return none }
  places = max(-shift, 0)
  if size_with(is_negative, digits.size + zeros, places) > max_number_size { return none }

  if digits.is_empty() { return Amount { units: Integer.from_int(0), places } }
  magnitude = Nat.parse_decimal(digits) else panic("a JSON number is made of digits")
  Amount { units: shifted(Integer.from_sign_and_magnitude(is_negative, magnitude), zeros), places }
}

fn shifted(take units: Integer, zeros: Size) -> Integer {
  claim result.value() == (old units).value() * 10.power(zeros)

  proof ten_to_the(zeros)
  if zeros == 0 { units } else { units.mul(Integer.from_int(10).pow(zeros)) }
}

pub fn Amount.plus(self, other: Amount) -> Amount {
  claim result.places == max(@places, other.places)
  claim result.units.value() == @units_at(result.places) + other.units_at(result.places)

  places = max(@places, other.places)
  units = shifted(@units, places - @places).add(shifted(other.units, places - other.places))
  Amount { units, places }
}

pub fn Amount.negated(self) -> Amount {
  claim result.places == @places and result.units.value() == -@units.value()

  Amount { units: @units.neg(), places: @places }
}

pub fn Amount.minus(self, other: Amount) -> Amount {
  claim result.places == max(@places, other.places)
  claim result.units.value() == @units_at(result.places) - other.units_at(result.places)

  @plus(other.negated())
}

pub fn Amount.times(self, other: Amount) -> Amount {
  claim result.places == @places + other.places
  claim result.units.value() == @units.value() * other.units.value()

  Amount { units: @units.mul(other.units), places: @places + other.places }
}

// Halves go away from zero. Returns none if the divisor is zero.
pub fn Amount.divided(self, divisor: Amount, places: Size) -> Amount? {
  claim (result is none) == (divisor.units.value() == 0)

  // Both sides are scaled to whole numbers, and the dividend by `places` more.
  spec common = @places + divisor.places
  claim if result is some(quotient) {
    quotient.places == places
      and is_nearest(quotient.units.value(), @units_at(common + places), divisor.units_at(common))
  }

  dividend = shifted(@units, places + divisor.places)
  Amount { units: try dividend.div_rounded(shifted(divisor.units, @places), :half_up), places }
}

pub fn Amount.rounded(self, places: Size) -> Amount {
  claim result.places == places
  claim is_nearest(result.units.value(), @units_at(@places + places), 10.power(@places))

  // An amount that already fits its places is never changed.
  claim if places >= @places { result.units.value() == @units_at(places) } by {
    power_of_sum(10, places - @places, @places)
    whole_is_nearest(result.units.value(), @units_at(places), 10.power(@places))
  }

  @divided(Amount { units: Integer.from_int(1), places: 0 }, places) else panic("1 isn't zero")
}

// Returns none unless it's whole, and fits.
pub fn Amount.to_int(self) -> Int? {
  division = @units.div_rem_truncated(shifted(Integer.from_int(1), @places))
    else panic("a power of 10 isn't zero")
  if division.remainder.is_zero() { division.quotient.to_int() } else { none }
}

// `group` goes between the thousands. With the defaults, the result is a JSON number.
pub fn Amount.written(self, group: Str = "", point: Str = ".") -> Text {
  digits = @units.magnitude.decimal().pad_start(@places + 1, '0')
  whole_size = digits.size - @places
  var text = ""
  if @units.negative { text.push('-') }
  for at in 0..whole_size {
    if at > 0 and (whole_size - at) % 3 == 0 { text.add(group) }
    text.add(digits[at..=at])
  }

  if @places > 0 {
    text.add(point)
    text.add(digits[whole_size..])
  }

  text
}

// The size of `written()`.
pub fn Amount.written_size(self) -> Int {
  size_with(@units.negative, @units.magnitude.decimal().size, @places)
}

// How many characters a number has with its sign, its point and any zeros that go before its
// digits.
fn size_with(is_negative: Bool, digits: Int, places: Int) -> Int {
  Int(is_negative) + max(digits, places + 1) + Int(places > 0)
}

// The library has its own word for a power.
proof fn ten_to_the(exponent: Int) {
  require exponent >= 0

  claim big.power(10, exponent) == 10.power(exponent)

  if exponent > 0 { ten_to_the(exponent - 1) }
}

proof fn whole_is_nearest(units: Int, whole: Int, divisor: Int) {
  require divisor > 0 and is_nearest(units, whole * divisor, divisor)

  claim units == whole
}
