fn parse(source: Str) -> Amount? { Amount.of(json.Number.of(source) else panic("not a number")) }

fn amount(source: Str) -> Amount { parse(source) else panic("too long") }

test "an exponent is written out, and a zero has no sign" {
  (source, written) = each(
    ("12.50", "12.50"),
    ("1e2", "100"),
    ("1.50e1", "15.0"),
    ("-0.001E+2", "-0.1"),
    ("120e-4", "0.0120"),
    ("-0.0", "0.0"),
    ("0.00e1", "0.0"),
    ("0e999999999", "0"),
    ("0.0e99999999999999999999", "0"),
    ("1e00000000000000000000000002", "100"),
  )
  expect amount(source).written() == written
}

test "a number may have 100 characters when it's written out, with its sign and its point" {
  expect amount(each("1e99", "-1e98", "1e-98", "-1e-97", "-0e-98", "0.01e101")).written().size
    == 100
}

expect parse(each("1e100", "-1e99", "1e-99", "-1e-98", "0e-99", "1e999999999")) is none

expect parse(each("1e9223372036854775807", "1e-9223372036854775808", "0.1e-9223372036854775808"))
  is none

expect parse(each("1e99999999999999999999", "0e-99999999999999999999")) is none
expect parse("1".repeat(each(101, 100_000))) is none

expect amount("0.1").plus(amount("0.20")).written() == "0.30"
expect amount("1").minus(amount("1.005")).written() == "-0.005"
expect amount("-1.5").times(amount("12.50")).written() == "-18.750"
expect amount("0.0").negated().written() == "0.0"

expect amount("2.675").rounded(2).written() == "2.68"
expect amount("-2.5").rounded(0).written() == "-3"
expect amount("2.4999").rounded(0).written() == "2"
expect amount("1").divided(amount("-8"), 2)?.written() == "-0.13"
expect amount("1").divided(amount("0.0"), 2) is none

expect amount(each("2", "2.00", "0.2e1")).to_int() == 2
expect amount(each("2.5", "1e30")).to_int() is none

expect amount("-123456.7891").written("’", "·") == "-123’456·7891"

test "a whole number is grouped as the standard library groups it" (number: Int) {
  expect amount("{number}").written(",") == number.with_commas()
}

test "what's written reads back the same" (units: Int, places: u8) {
  original = Amount { units: Integer.from_int(units), places: places % 90 }
  expect amount(original.written()) == original
  expect amount("{units}e-{original.places}") == original
}

test "an amount knows its size without being written" (units: Int, places: u8) {
  measured = Amount { units: Integer.from_int(units), places }
  expect measured.written_size() == measured.written().size
}
