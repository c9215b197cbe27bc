// Cuts a record into the pieces that are drawn. This is all exact, and knows nothing of lengths.

import ./check { Placed }
import ./span { Position, Span }

// How many positions are in a row. Rows begin at the multiples of it.
pub type RowLength = Int where it >= 1

// The most whole rows of one field or gap that are all drawn. A longer run keeps its first and its
// last row, so there's nothing to hide in a run of two.
pub type LongestRun = Int where it >= 2

// What some positions belong to. A field is known by its index in the caller's list.
pub type Owner = field(Size) | gap

// The part of a field or a gap that's in one row, or else a collapsed run of its rows.
pub data Piece { owner: Owner, span: Span, hidden_rows: i128 = 0 } where span.start < span.end

pub fn Piece.is_collapsed(self) -> Bool { @hidden_rows > 0 }

// The pieces are in order, and together they make up the span.
pub type Grid {
  pub readonly span: Span,
  pub readonly row_length: RowLength,
  pub readonly fields: List<Placed>,
  pub readonly pieces: List<Piece>,
}

pub fn Grid.new(
  span: Span,
  take fields: List<Placed>,
  row_length: RowLength,
  longest_run: LongestRun,
) -> Grid {
  require every field in fields { span.contains(field.span) }
  require every i in 1..fields.size { fields[i - 1].span.end <= fields[i].span.start }

  var pieces = List<Piece>(), done = span.start
  for field in fields {
    pieces.append(cut(:gap, Span { start: done, end: field.span.start }, row_length, longest_run))
    pieces.append(cut(:field(field.field), field.span, row_length, longest_run))
    done = field.span.end
  }

  pieces.append(cut(:gap, Span { start: done, end: span.end }, row_length, longest_run))
  Grid { span, row_length, fields, pieces }
}

// Cuts a field or a gap into rows, and collapses the middle of a long one. A whole row stays on
// each side of a collapsed run, which keeps the boundaries in view and leaves room for a name.
fn cut(owner: Owner, span: Span, row_length: RowLength, longest_run: LongestRun) -> List<Piece> {
  first_whole_row = (span.start + row_length - 1) / row_length
  whole_rows = span.end / row_length - first_whole_row
  if whole_rows <= longest_run { return wrap(owner, span, row_length) }

  hidden_rows = whole_rows - 2
  start = (first_whole_row + 1) * row_length
  end = start + hidden_rows * row_length
  var pieces = wrap(owner, Span { start: span.start, end: start }, row_length)
  pieces.push(Piece { owner, span: Span { start, end }, hidden_rows })
  pieces.append(wrap(owner, Span { start: end, end: span.end }, row_length))
  pieces
}

// Cuts a span at the end of each row.
fn wrap(owner: Owner, span: Span, row_length: RowLength) -> List<Piece> {
  var pieces = List<Piece>(), start = span.start
  while start < span.end {
    end = min(row_start(start, row_length) + row_length, span.end)
    pieces.push(Piece { owner, span: Span { start, end } })
    start = end
  }

  pieces
}

// Returns the first position of the row that a position is in.
pub fn row_start(position: Position, row_length: RowLength) -> Position {
  position - position % row_length
}
