// Says where each row starts, and how many rows each collapsed run hides.

import ./diagram { CollapsedRun, Row }
import ./geometry { Box }
import ./grid { Piece }
import ./label { Label, position_text, small_label }
import ./options { Options, Style }
import ./span { Position, Span }

// A collapsed run has twice the padding, to stand out.
pub fn line_height(first_piece: Piece, style: Style) -> F64 {
  if first_piece.is_collapsed() {
    style.padded(style.padded(style.char_height))
  } else {
    style.least_row_height()
  }
}

// Writes all of a record's positions alike, so that its panels line up.
pub type RowNumbering { largest: Position, options: Options }

pub fn RowNumbering.new(record: Span, options: Options) -> RowNumbering {
  RowNumbering { largest: max(record.end - 1, 0), options }
}

fn RowNumbering.text(self, position: Position) -> Text {
  position_text(position, @largest, @options.radix)
}

// Gives a span's first and last position, or just the one if they're the same.
pub fn RowNumbering.range_text(self, span: Span) -> Text {
  first = @text(span.start)
  if span.size() == 1 { first } else { "{first}–{@text(span.end - 1)}" }
}

// Returns the room that the numbers need to the left of the rows.
pub fn RowNumbering.room_on_left(self) -> F64 {
  if @options.direction is :left_to_right { @room() } else { 0.0 }
}

pub fn RowNumbering.row(self, start: Position, box: Box, crowded_out: [Text]) -> Row {
  number = @label(start)
  x = match @options.direction {
    :left_to_right => box.x - @options.style.padded(number.box.width)
    :right_to_left => box.right() + @options.style.padded(0.0)
  }

  Row {
    start,
    box,
    label: number.starting_at(x, box.center().y),
    margin_note: @margin_note(crowded_out, box),
  }
}

// Points out the markers, from first to last, that had no room in a row.
fn RowNumbering.margin_note(self, markers: [Text], box: Box) -> Label? {
  first = try markers.first()
  last = try markers.last()
  text = if first == last { "← {first}" } else { "← {first}–{last}" }
  x = box.right() + @room() - @room_on_left() + @options.style.padded(0.0)
  small_label(text, @options.style).starting_at(x, box.center().y)
}

fn RowNumbering.room(self) -> F64 { @options.style.padded(@label(@largest).box.width) }

fn RowNumbering.label(self, position: Position) -> Label {
  small_label(@text(position), @options.style)
}

// The count goes beside the band if it's too long to go inside.
pub fn collapsed_run(piece: Piece, box: Box, style: Style) -> CollapsedRun {
  noun = if piece.hidden_rows == 1 { "row" } else { "rows" }
  count = small_label("{piece.hidden_rows} {noun} hidden", style)
  label = if style.padded(count.box.width) <= box.width {
    count.centered_on(box.center())
  } else {
    count.starting_at(box.right() + style.padded(0.0), box.center().y)
  }

  CollapsedRun { owner: piece.owner, span: piece.span, hidden_rows: piece.hidden_rows, box, label }
}
