// Lays out the rows with their numbers and margin notes, and the collapsed runs with their counts.

import ./diagram { CollapsedRun, Row, has_the_runs, stands_for }
import ./frame { Frame }
import ./geometry { Box }
import ./grid { Grid, Piece, row_start }
import ./label { Label, small_label }
import ./naming { Naming }
import ./options { Style }
import ./part { Part }
import ./span { Position }

// A collapsed run has twice the padding, to stand out.
pub fn line_height(first_piece: Piece, style: Style) -> F64 {
  if first_piece.is_collapsed() {
    style.padded(style.padded(style.char_height))
  } else {
    style.least_row_height()
  }
}

// `lines` has the first piece of each row that's drawn, and each collapsed run.
pub fn lay_out_lines(
  grid: Grid,
  lines: [Piece],
  frame: Frame,
  naming: Naming,
  part: Part,
) -> (List<Row>, List<CollapsedRun>) {
  proved require every piece in lines { grid.pieces.has(piece) }
  proved require every piece in grid.pieces { piece.hidden_rows == 0 or lines.has(piece) }
  claim has_the_runs(result.1, grid)

  var rows = List<Row>(), collapsed_runs = List<CollapsedRun>()
  for line, piece in lines {
    invariant every other in lines[..line] {
      other.hidden_rows == 0 or any run in collapsed_runs { stands_for(run, other) }
    }

    if piece.is_collapsed() {
      collapsed_runs.push(collapsed_run(piece, frame.line_box(line), part.options.style))
    } else {
      start = row_start(piece.span.start, grid.row_length)
      rows.push(
        lay_out_row(start, frame.line_box(line), naming.crowded_out.get(line) else [], part)
      )
    }
  }

  (rows, collapsed_runs)
}

fn lay_out_row(start: Position, box: Box, crowded_out: [Text], part: Part) -> Row {
  style = part.options.style
  number = row_number(start, part)
  x = match part.options.direction {
    :left_to_right => box.x - style.padded(number.box.width)
    :right_to_left => box.right() + style.padded(0.0)
  }

  Row {
    start,
    box,
    label: number.starting_at(x, box.center().y),
    margin_note: margin_note(crowded_out, box, part),
  }
}

// Points out the markers, from first to last, that had no room in a row. It's past any numbers that
// are on the right.
fn margin_note(markers: [Text], box: Box, part: Part) -> Label? {
  first = try markers.first()
  last = try markers.last()
  text = if first == last { "← {first}" } else { "← {first}–{last}" }
  style = part.options.style
  x = box.right() + room_for_numbers(part) - room_on_left(part) + style.padded(0.0)
  small_label(text, style).starting_at(x, box.center().y)
}

// Returns the room that the rows' numbers need to the left of the rows.
pub fn room_on_left(part: Part) -> F64 {
  if part.options.direction is :left_to_right { room_for_numbers(part) } else { 0.0 }
}

fn room_for_numbers(part: Part) -> F64 {
  part.options.style.padded(row_number(part.notation().largest, part).box.width)
}

fn row_number(start: Position, part: Part) -> Label {
  small_label(part.notation().position_text(start), part.options.style)
}

// The count goes beside the band if it's too long to go inside.
fn collapsed_run(piece: Piece, box: Box, style: Style) -> CollapsedRun {
  noun = if piece.hidden_rows == 1 { "row" } else { "rows" }
  count = small_label("{piece.hidden_rows} {noun} hidden", style)
  label = if style.padded(count.box.width) <= box.width {
    count.centered_on(box.center())
  } else {
    count.starting_at(box.right() + style.padded(0.0), box.center().y)
  }

  CollapsedRun { owner: piece.owner, span: piece.span, hidden_rows: piece.hidden_rows, box, label }
}
