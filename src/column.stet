// Fits a text to a column. A character is one Unicode code point, however wide it looks.
part proofs/column

pub const max_width = 200
pub const max_size = 4 * max_width  // in bytes

pub type Width = Int where 0 <= it <= max_width

pub fn left(text: Str, width: Width) -> Text {
  claim result.char_count() == width
  claim utf8_chars(result) == kept(text, width) + padding(text, width)

  start = text.first_chars(width)
  proof start_is_kept(text, start, width)
  proof spaces_are_chars(width - start.char_count())
  start.pad_end(width)
}

pub fn right(text: Str, width: Width) -> Text {
  claim result.char_count() == width
  claim utf8_chars(result) == padding(text, width) + kept(text, width)

  start = text.first_chars(width)
  proof start_is_kept(text, start, width)
  proof spaces_are_chars(width - start.char_count())
  start.pad_start(width)
}

// The narrowest column that keeps all of the text but the spaces at its end.
pub fn needed_width(text: Str) -> Size {
  claim every width: Size { loses_only_spaces(text, width) == (width >= result) }

  (text.char_list().find_last_where(char => char != ' ') else return 0) + 1
}

// These two are lists of code points, so neither can hold a part of a character.
pub spec fn kept(text: Str, width: Int) -> [Int] { utf8_chars(text).first_items(width) }
pub spec fn padding(text: Str, width: Int) -> [Int] { spaces(width - utf8_chars(text).size) }

pub spec fn loses_only_spaces(text: Str, width: Int) -> Bool {
  every at, char in utf8_chars(text) { at < width or char == Int(' ') }
}

spec fn spaces(count: Int) -> [Int] {
  if count <= 0 { [] } else { spaces(count - 1) + [Int(' ')] }
}

expect left("Ink", 5) == "Ink  " and right("Ink", 5) == "  Ink"
expect left("Crème", 3) == "Crè" and right("Crème", 3) == "Crè"
expect left("Ink", 0) == "" and right("", 2) == "  "
expect left("\t\r\n😀", 5) == "\t\r\n😀 " and right("e\u{301}e\u{301}", 3) == "e\u{301}e"
expect needed_width(" 1€2  ") == 4 and needed_width("  ") == 0
