// Lists what's too thin to be seen, and has no name to put in the key.

import ./diagram { Shape, ThinEntry }
import ./field { Field }
import ./geometry { Point }
import ./grid { Owner }
import ./label { small_label }
import ./naming { held_text }
import ./options { Options }
import ./record { Record }
import ./rows { RowNumbering }
import ./span { Span }

// Says whether the shape with this span is narrower than half a character. Pieces are only joined
// if together they're longer than a row, and then their outline is as wide as one.
pub fn is_thin(shape: Span, options: Options) -> Bool {
  columns = Int(min(shape.size(), options.row_length))
  options.column_width() * F64(columns) < options.style.char_width / 2.0
}

// Lays the list out with its top left corner at `corner`.
pub fn lay_out_thin_list(
  shapes: [Shape],
  record: Record,
  numbering: RowNumbering,
  corner: Point,
) -> List<ThinEntry> {
  style = record.options.style
  var entries = List<ThinEntry>()
  for whole in shapes.chunks_by(shape => shape.owner) {
    owner = whole[0].owner
    what = description(owner, record.fields) else continue
    if not whole.any(shape => is_thin(shape.span, record.options)) { continue }

    span = Span { start: whole[0].span.start, end: whole[whole.size - 1].span.end }
    middle = corner.y + (F64(entries.size) + 0.5) * (style.char_height + style.padding)
    label = small_label("{what} {numbering.range_text(span)}", style)
    entries.push(ThinEntry { owner, span, label: label.starting_at(corner.x, middle) })
  }

  entries
}

// A field with a name or a tag needs none, since it's in the key if that doesn't fit.
fn description(owner: Owner, fields: [Field]) -> Str? {
  match owner {
    :gap => "free"
    :held => held_text
    :field(index) if fields[index].name.text.is_empty() and fields[index].opens_into is none =>
      "unnamed"
    :field(_) => none
  }
}
