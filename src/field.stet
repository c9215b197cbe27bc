// What the caller says about a record's fields.

import unicode

// A name, and the size of the box that it takes up when it's written level in the caller's font.
pub data Name { text: Text, width: F64, height: F64 }

// Measures a name in an ordinary fixed-width font of this size, for a caller that has no font to
// ask.
pub fn Name.monospace(text: Str, font_size: F64 = 12.0) -> Name {
  lines = text.lines()
  columns = lines.map(line => unicode.display_width(line)).max() else 0
  Name { text, width: 0.6 * font_size * F64(columns), height: 1.15 * font_size * F64(lines.size) }
}

// One way to read some positions, such as a member of a C union. It may have several fields. Two
// fields may overlap only if they're in different alternatives of the same group.
pub data Alternative { group: Text, name: Text }

// A field takes up `size` positions, from `offset` on.
pub data Field { name: Name, offset: i128, size: i128, alternative: Alternative? = none }
