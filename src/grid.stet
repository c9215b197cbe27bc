// Cuts a record into the pieces that are drawn. This is all exact, and knows nothing of lengths.

import ./check { Placed }
import ./span { Position, Span }

// How many positions are in a row. Rows begin at the multiples of it.
pub type RowLength = Int where it >= 1

// What some positions belong to. A field is known by its index in the caller's list.
pub type Owner = field(Size) | gap

// The part of a field or a gap that's in one row.
pub data Piece { owner: Owner, span: Span } where span.start < span.end

// The pieces are in order, and together they make up the span.
pub type Grid {
  pub readonly span: Span,
  pub readonly row_length: RowLength,
  pub readonly fields: List<Placed>,
  pub readonly pieces: List<Piece>,
}

pub fn Grid.new(span: Span, take fields: List<Placed>, row_length: RowLength) -> Grid {
  require every field in fields { span.contains(field.span) }
  require every i in 1..fields.size { fields[i - 1].span.end <= fields[i].span.start }

  var pieces = List<Piece>(), done = span.start
  for field in fields {
    pieces.append(wrap(:gap, Span { start: done, end: field.span.start }, row_length))
    pieces.append(wrap(:field(field.field), field.span, row_length))
    done = field.span.end
  }

  pieces.append(wrap(:gap, Span { start: done, end: span.end }, row_length))
  Grid { span, row_length, fields, pieces }
}

// Cuts a field or a gap at the end of each row.
fn wrap(owner: Owner, span: Span, row_length: RowLength) -> List<Piece> {
  var pieces = List<Piece>(), start = span.start
  while start < span.end {
    end = min(row_start(start, row_length) + row_length, span.end)
    pieces.push(Piece { owner, span: Span { start, end } })
    start = end
  }

  pieces
}

// Returns the first position of the row that a position is in.
pub fn row_start(position: Position, row_length: RowLength) -> Position {
  position - position % row_length
}
