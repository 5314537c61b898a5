// Spells out the characters that a reader can't see, or can't tell from others.
import unicode

// Returns the line with each of them as its JSON escape. Any backslash of a value or a name has to
// be escaped already.
pub fn escaped(take line: Text) -> Text {
  if line.bytes.all(byte => byte is ' '..='~') { return line }
  var text = ""
  for char in line.chars {
    if is_unseen(char) {
      for unit in "{char}".to_utf16() { text.add("\\u{Int(unit).hex(4)}") }
    } else {
      text.push_char(char)
    }
  }

  text
}

fn is_unseen(char: Char) -> Bool {
  match unicode.category(char) {
    :control | :format | :line_separator | :paragraph_separator => true
    :nonspacing_mark | :spacing_mark | :enclosing_mark => true
    :space_separator => char != ' '
    // The blank pattern of Braille and the null notehead are symbols, but draw nothing.
    else => unicode.is_default_ignorable(char) or char is '\u{2800}' | '\u{1d159}'
  }
}

expect escaped("õ o\u{303}\u{e0041}") == `õ o\u0303\udb40\udc41`
