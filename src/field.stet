// What the caller says about a record's fields.

import unicode
import ./lettering { printable_lines }

// A name, and the size of the box that it takes up when it's written level in the caller's font.
pub data Name { text: Text, width: F64, height: F64 }

// Measures a name in an ordinary fixed-width font of this size, for a caller that has no font to
// ask.
pub fn Name.monospace(text: Str, font_size: F64 = 12.0) -> Name {
  lines = printable_lines(text)
  columns = lines.map(line => unicode.display_width(line)).max() else 0
  Name { text, width: 0.6 * font_size * F64(columns), height: 1.15 * font_size * F64(lines.size) }
}

// One way to read some positions, such as a member of a C union. It may have several fields. Two
// fields may overlap only if they're in different alternatives of the same group.
pub data Alternative { group: Text, name: Text }

// Says that a field is filled by `count` copies of the detail with this title. `scale` is how many
// of the detail's positions make one of the field's, so 8 opens bytes into bits.
pub data Opening { title: Text, scale: i128 = 1, count: i128 = 1 }

// A field takes up `size` positions, from `offset` on.
pub data Field {
  name: Name,
  offset: i128,
  size: i128,
  alternative: Alternative? = none,
  opens_into: Opening? = none,
}

// Two fields share a position, and weren't declared as alternatives of each other.
pub spec fn clash(first: Field, second: Field) -> Bool {
  max(first.offset, second.offset) < min(first.offset + first.size, second.offset + second.size)
    and not (first.alternative is some(a)
      and second.alternative is some(b)
      and a.group == b.group
      and a.name != b.name)
}

pub spec fn none_clash(fields: [Field]) -> Bool {
  every i in 0..fields.size {
    every j in 0..fields.size { i == j or not clash(fields[i], fields[j]) }
  }
}

// Some field is at this position, in any alternative.
pub spec fn is_used(position: i128, fields: [Field]) -> Bool {
  any field in fields { field.offset <= position < field.offset + field.size }
}

// The text is what a reader sees of some field's name, counting A–Z in the name as a–z.
pub spec fn is_a_name(text: Str, fields: [Field]) -> Bool {
  any field in fields {
    field.name.text.trim_chars(ascii_set(" \t\r\n")).lower_ascii() == text
  }
}

// The field has a size and a measured name, and lies in the positions from `start` up to `end`.
pub spec fn is_drawable(field: Field, start: i128, end: i128) -> Bool {
  field.size >= 1 and lies_in(field, start, end) and is_measured(field.name)
}

pub spec fn lies_in(field: Field, start: i128, end: i128) -> Bool {
  start <= field.offset and field.offset + field.size <= end
}

pub spec fn is_measured(name: Name) -> Bool {
  0.0 <= name.width < F64.infinity() and 0.0 <= name.height < F64.infinity()
}
