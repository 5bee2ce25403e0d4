// What ends a line, in the files that are read and in the report.

import unicode

// Every break that Unicode says has to end a line.
pub fn is_line_break(char: Char) -> Bool {
  char is '\n' | '\r' | '\u{b}' | '\u{c}' | '\u{85}' | '\u{2028}' | '\u{2029}'
}

// Puts a space for each line break. A carriage return and a line feed together are one.
pub fn put_on_one_line(edit text: Text) {
  // Nearly every line is printable ASCII, and it's much quicker to see that than to decode it.
  if text.bytes.count(byte => byte is not ' '..='~') == 0 { return }
  text = unicode.split_where(text.replace("\r\n", "\n"), is_line_break).join(" ")
}
