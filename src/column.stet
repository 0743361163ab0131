// Fits a text to a column. A character is one Unicode code point, however wide it looks.

pub const max_width = 200
pub const max_size = 4 * max_width  // in bytes

pub type Width = Int where 0 <= it <= max_width

pub fn left(text: Str, width: Width) -> Text { text.first_chars(width).pad_end(width) }

pub fn right(text: Str, width: Width) -> Text { text.first_chars(width).pad_start(width) }

expect left("Ink", 5) == "Ink  " and right("Ink", 5) == "  Ink"
expect left("Crème", 3) == "Crè" and right("Crème", 3) == "Crè"
expect left("Ink", 0) == "" and right("", 2) == "  "
expect left("\t\r\n😀", 5) == "\t\r\n😀 " and right("e\u{301}e\u{301}", 3) == "e\u{301}e"
