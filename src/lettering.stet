// Says how a caller's text is written. Whatever measures or draws that text starts from here, so
// that they agree on its size.

import unicode

pub fn printable_lines(text: Str) -> List<Text> { text.lines().map(line => printable(line)) }

pub fn one_line(text: Str) -> Text { printable_lines(text).join(" ") }

// Replaces the characters that a font can't be relied on to draw.
pub fn printable(line: Str) -> Text {
  var text = ""
  for char in line.chars { text.push_char(stand_in(char) else char) }
  text
}

// Viewers give a control character or a separator a size of their own choosing, and they refuse a
// whole SVG for one character that XML forbids.
fn stand_in(char: Char) -> Char? {
  if char == '\t' { return ' ' }
  is_control = unicode.category(char) is :control | :line_separator | :paragraph_separator
  if is_control or char is '\u{fffe}' | '\u{ffff}' { '\u{fffd}' } else { none }
}
