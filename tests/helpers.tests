// What the tests of examples share.

import fieldrows {
  Alternative, Detail, Field, Grid, Name, Options, Owner, Panel, Point, Span, Style, layout,
}

// A field whose name is in the default fixed-width font.
pub fn field(name: Str, offset: i128, size: i128, take alternative: Alternative? = none) -> Field {
  Field { name: Name.monospace(name), offset, size, alternative }
}

// Small, round lengths, for tests that work out where things go. A column is 10 wide, and a row is
// from 20 to 40 high.
pub const compact = Options {
  row_length: 8,
  style: Style {
    row_width: 80.0,
    row_height: 20.0,
    max_row_height: 40.0,
    padding: 1.0,
    char_width: 4.0,
    char_height: 6.0,
  },
}

// A field to go with `compact`. Each letter of its name is 5 wide and 8 high.
pub fn compact_field(text: Str, offset: i128, size: i128) -> Field {
  Field { name: Name { text, width: 5.0 * F64(text.size), height: 8.0 }, offset, size }
}

// Writes points as they're seen from the top left corner of a panel's rows.
pub fn in_panel(panel: Panel, points: [Point]) -> Text {
  points.map(point => "{point.x - panel.bounds.x},{point.y - panel.bounds.y}").join(" ")
}

// Writes a field by its index, or a gap by its kind, with its first and last position, as in
// "f0 0–3", "held 4–7" or "free 8–8".
pub fn describe(owner: Owner, span: Span, hidden_rows: i128 = 0) -> Text {
  kind = match owner {
    :field(index) => "f{index}"
    :held => "held"
    :gap => "free"
  }

  hidden = if hidden_rows == 0 { "" } else { " hides {hidden_rows}" }
  "{kind} {span.start}–{span.end - 1}{hidden}"
}

pub fn describe_shapes(panel: Panel) -> Text {
  panel.shapes.map(shape => describe(shape.owner, shape.span)).join(", ")
}

pub fn describe_pieces(grid: Grid) -> Text {
  grid.pieces.map(piece => describe(piece.owner, piece.span, piece.hidden_rows)).join(", ")
}

// Returns the sentence that a layout is refused with, or else "accepted".
pub fn verdict(fields: [Field], options: Options, details: [Detail] = []) -> Text {
  _ = layout(fields, options, details) catch problem { return "{problem}" }
  "accepted"
}
