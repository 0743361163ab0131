// Fits a text to a column. A character is one Unicode code point, however wide it looks.
part proofs/column

import ./problem { Fault }
import ./value { Value }

pub const max_width = 200
pub const max_size = 4 * max_width  // in bytes

pub type Width = Int where 0 <= it <= max_width

// The side of the column that its text is on.
pub type Side = left | right

// What's to go in a column.
pub data Cell { text: Frozen<Text>, may_cut: Bool }

pub fn Cell.of(shown: Value) -> Cell fails Fault {
  text = shown.printed() else fail Fault.unprintable(shown.kind())
  Cell { text, may_cut: may_cut(shown) }
}

// A reader would take what's left of a number for a smaller one. That goes for a text that spells
// or formats a number too, and README.md calls all of these amounts.
pub fn may_cut(shown: Value) -> Bool { shown is not (:number(_) | :text(_, :numeral | :formatted)) }

// A cell that may not be cut only ever loses spaces from its end, and its column may not be cut
// either.
pub fn fit(cell: Cell, width: Width, side: Side) -> Value fails Fault {
  text = cell.text.value
  if not cell.may_cut {
    needed = needed_width(text)
    if width < needed { fail Fault.narrow_column(needed) }
  }

  fitted = match side {
    :left => left(text, width)
    :right => right(text, width)
  }

  value.of_text(fitted, otherwise: if cell.may_cut { :words } else { :formatted })
}

fn left(text: Str, width: Width) -> Text {
  claim result.char_count() == width
  claim utf8_chars(result) == kept(text, width) + padding(text, width)

  start = text.first_chars(width)
  proof start_is_kept(text, start, width)
  proof spaces_are_chars(width - start.char_count())
  start.pad_end(width)
}

fn right(text: Str, width: Width) -> Text {
  claim result.char_count() == width
  claim utf8_chars(result) == padding(text, width) + kept(text, width)

  start = text.first_chars(width)
  proof start_is_kept(text, start, width)
  proof spaces_are_chars(width - start.char_count())
  start.pad_start(width)
}

// The narrowest column that keeps all of the text but the spaces at its end.
fn needed_width(text: Str) -> Size {
  claim every width: Size { loses_only_spaces(text, width) == (width >= result) }

  (text.char_list().find_last_where(char => char != ' ') else return 0) + 1
}

// These two are lists of code points, so neither can hold a part of a character.
pub spec fn kept(text: Str, width: Int) -> [Int] { utf8_chars(text).first_items(width) }
pub spec fn padding(text: Str, width: Int) -> [Int] { spaces(width - utf8_chars(text).size) }

pub spec fn loses_only_spaces(text: Str, width: Int) -> Bool {
  every at, char in utf8_chars(text) { at < width or char == Int(' ') }
}

spec fn spaces(count: Int) -> [Int] {
  if count <= 0 { [] } else { spaces(count - 1) + [Int(' ')] }
}

expect left("Ink", 5) == "Ink  " and right("Ink", 5) == "  Ink"
expect left("Crème", 3) == "Crè" and right("Crème", 3) == "Crè"
expect left("Ink", 0) == "" and right("", 2) == "  "
expect left("\t\r\n😀", 5) == "\t\r\n😀 " and right("e\u{301}e\u{301}", 3) == "e\u{301}e"
expect needed_width(" 1€2  ") == 4 and needed_width("  ") == 0
