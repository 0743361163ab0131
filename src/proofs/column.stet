part of column

proof fn start_is_kept(text: Str, start: Str, width: Width) {
  require text.starts_with(start) and text.is_boundary(start.size)
  require start.char_count() == min(width, text.char_count())

  claim utf8_chars(start) == kept(text, width)
  claim spaces(width - start.char_count()) == padding(text, width)

  utf8_chars_cut(text, start.size)
}

proof fn spaces_are_chars(count: Int) {
  claim is_utf8(repeated_byte(' ', count))
    and utf8_chars(repeated_byte(' ', count)) == spaces(count)

  if count > 0 { spaces_are_chars(count - 1) }
}
