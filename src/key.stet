// Lists the names that didn't fit in their fields.

import ./block { tag_label }
import ./cursor { Cursor }
import ./diagram { KeyEntry, tag_reads_correctly }
import ./field { Field, Name }
import ./given { index_of }
import ./label { name_label, small_label }
import ./notation { Notation }
import ./part { Part }
import ./span { Span }

// Lays the key out as a table, with a line for each field. The space above it is kept even if
// it's empty, since that also sets the thin list off from the rows.
pub fn lay_out_key(
  keyed: [Size],
  part: Part,
  markers: [Text],
  edit cursor: Cursor,
) -> List<KeyEntry> {
  claim every entry in result { markers.has(entry.marker.text) }
  claim result.size == keyed.size and every at, entry in result {
    entry.field == keyed[at] and entry_has_link_and_tag(entry, part)
  }

  fields = part.fields
  style = part.options.style
  var entries = List.filled_by(keyed.size, at => KeyEntry {
    field: keyed[at],
    marker: small_label(markers[at], style),
    positions: small_label(positions_text(fields[keyed[at]], part.notation()), style),
    name: name_label(as_written(fields[keyed[at]].name)),
    opens_into: part.opens_into(keyed[at]),
    tag: tag_label(keyed[at], part),
  })

  gutter = style.padded(style.char_width)
  positions_x = cursor.left + (entries.map(entry => entry.marker.box.width).max() else 0.0) + gutter
  name_x = positions_x + (entries.map(entry => entry.positions.box.width).max() else 0.0) + gutter

  cursor.move_down(style.padded(0.0))
  for edit entry in entries {
    height = max(entry.name.box.height, style.char_height) + style.padding
    middle = cursor.y + height / 2.0
    entry.marker = entry.marker.starting_at(cursor.left, middle)
    entry.positions = entry.positions.starting_at(positions_x, middle)
    entry.name = entry.name.starting_at(name_x, middle)
    if edit entry.tag is some(tag) {
      x = if entry.name.text.is_empty() { name_x } else { entry.name.box.right() + gutter }
      tag = tag.starting_at(x, middle)
    }

    cursor.move_down(height)
  }

  entries
}

// An empty name takes no room, however it was measured.
fn as_written(name: Name) -> Name {
  if name.text.is_empty() { Name { text: "", width: 0.0, height: 0.0 } } else { name }
}

// Gives the first and the last position, which find a field even if it has no room for its marker.
fn positions_text(field: Field, notation: Notation) -> Text {
  notation.range_text(Span { start: field.offset, end: field.offset + field.size })
}

pub spec fn entry_has_link_and_tag(entry: KeyEntry, part: Part) -> Bool {
  entry.field < part.fields.size
    and entry.opens_into == index_of(part.targets[entry.field])
    and tag_reads_correctly(entry.tag, part.fields[entry.field], entry.opens_into)
}
