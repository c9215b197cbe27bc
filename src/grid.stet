// Cuts a record into the pieces that are drawn. This is all exact, and knows nothing of lengths.

import ./check { Placed, are_apart_within }
import ./coverage { Coverage }
import ./span { Position, Span }

// How many positions are in a row. Rows begin at the multiples of it.
pub type RowLength = Int where it >= 1

// The most whole rows of one field or gap that are all drawn. A longer run keeps its first and its
// last row, so there's nothing to hide in a run of two.
pub type LongestRun = Int where it >= 2

// What some positions belong to. A field is known by its index in the caller's list. Where a panel
// shows no field, a gap is `:held` if the record has one there, and `:gap` if it's free.
pub type Owner = field(Size) | held | gap

// The part of a field or a gap that's in one row, or else a collapsed run of its rows.
pub data Piece { owner: Owner, span: Span, hidden_rows: i128 = 0 } where span.start < span.end

pub fn Piece.is_collapsed(self) -> Bool { @hidden_rows > 0 }

// Some of a record's fields, and the pieces that they and the gaps between them are drawn as.
pub type Grid {
  pub readonly span: Span,
  pub readonly row_length: RowLength,
  pub readonly fields: List<Placed>,
  pub readonly pieces: List<Piece>,
}
  claim are_apart_within(@fields, @span)
  claim tiles(@pieces, @span)
  claim every piece in @pieces { fills_its_rows(piece, @row_length) }
  claim every piece in @pieces {
    every field in @fields { agrees(piece, field) }
  }
  claim every piece in @pieces {
    piece.owner is :held | :gap or any field in @fields { owns(field, piece) }
  }

// `coverage` says which gaps are held. Without it, they're all free.
pub fn Grid.new(
  span: Span,
  take fields: List<Placed>,
  row_length: RowLength,
  longest_run: LongestRun,
  coverage: Coverage = Coverage([]),
) -> Grid {
  require every field in fields { span.contains(field.span) }
  require every i in 1..fields.size { fields[i - 1].span.end <= fields[i].span.start }
  claim result.span == span and result.row_length == row_length and result.fields == old fields
  claim every piece in result.pieces { is_true_gap(piece, coverage) }
  claim result.pieces.size == count_pieces(span, old fields, row_length, longest_run, coverage)

  wholes = uncut_pieces(span, fields, coverage)
  var pieces = List<Piece>()
  pieces.reserve(wholes.size)
  for at, whole in wholes {
    invariant tiles(pieces, Span {
      start: span.start,
      end: if at == 0 { span.start } else { wholes[at - 1].span.end },
    })

    invariant pieces.size == wholes[..at].sum(each => count_cut(each.span, row_length, longest_run))
    invariant every piece in pieces { fills_its_rows(piece, row_length) }
    invariant every piece in pieces { is_true_gap(piece, coverage) }
    invariant every piece in pieces { suits(piece, fields) }

    // Most need no cutting, and this saves making a list for each.
    if count_rows(whole.span, row_length) == 1 {
      pieces.push(whole)
    } else {
      pieces.append(cut(whole.owner, whole.span, row_length, longest_run))
    }
  }

  Grid { span, row_length, fields, pieces }
}

// Says how many pieces a Grid would have, without making them.
pub fn count_pieces(
  span: Span,
  fields: [Placed],
  row_length: RowLength,
  longest_run: LongestRun,
  coverage: Coverage,
) -> i128 {
  proved require are_apart_within(fields, span)
  claim result >= 0

  uncut_pieces(span, fields, coverage).sum(whole => count_cut(whole.span, row_length, longest_run))
}

// Returns each field and each gap as one piece, however many rows it's in.
fn uncut_pieces(span: Span, fields: [Placed], coverage: Coverage) -> List<Piece> {
  proved require are_apart_within(fields, span)
  claim tiles(result, span)
  claim every piece in result { piece.hidden_rows == 0 and is_true_gap(piece, coverage) }
  claim every piece in result { suits(piece, fields) }

  var pieces = List<Piece>(), done = span.start
  pieces.reserve(2 * fields.size + 1)
  for at, field in fields {
    invariant done == if at == 0 { span.start } else { fields[at - 1].span.end }
    invariant tiles(pieces, Span { start: span.start, end: done })

    // The fields are apart, so a piece that's added for one is clear of all the others.
    invariant every piece in pieces { suits(piece, fields) }

    add_gaps(edit pieces, Span { start: done, end: field.span.start }, coverage)
    pieces.push(Piece { owner: :field(field.field), span: field.span })
    done = field.span.end
  }

  add_gaps(edit pieces, Span { start: done, end: span.end }, coverage)
  pieces
}

// Divides a span in which no field is shown into held gaps and free ones.
fn add_gaps(edit pieces: List<Piece>, span: Span, coverage: Coverage) {
  spec before = old pieces
  claim pieces.size >= before.size and pieces[..before.size] == before
  claim tiles(pieces[before.size..], span)
  claim every piece in pieces[before.size..] {
    piece.owner is :held | :gap and piece.hidden_rows == 0 and is_true_gap(piece, coverage)
  }

  var start = span.start
  while start < span.end {
    decreases span.end - start

    (gap, is_held) = coverage.leading_span(Span { start, end: span.end })
    pieces.push(Piece { owner: if is_held { :held } else { :gap }, span: gap })
    start = gap.end
  }
}

// Cuts a field or a gap into rows, and collapses the middle of a long one. A whole row stays on
// each side of a collapsed run, which keeps the boundaries in view and leaves room for a name.
fn cut(owner: Owner, span: Span, row_length: RowLength, longest_run: LongestRun) -> List<Piece> {
  claim tiles(result, span)
  claim if span.start < span.end { result.size == count_cut(span, row_length, longest_run) }
  claim every piece in result { piece.owner == owner and fills_its_rows(piece, row_length) }
  claim every piece in result {
    if piece.is_collapsed() { span.start < piece.span.start and piece.span.end < span.end }
  }

  hidden_rows = count_hidden_rows(span, row_length, longest_run)
  if hidden_rows == 0 { return wrap(owner, span, row_length) }

  start = (first_whole_row(span, row_length) + 1) * row_length
  end = start + hidden_rows * row_length
  var pieces = wrap(owner, Span { start: span.start, end: start }, row_length)
  pieces.push(Piece { owner, span: Span { start, end }, hidden_rows })
  pieces.append(wrap(owner, Span { start: end, end: span.end }, row_length))
  pieces
}

// Says how many pieces `cut` would return, for a span that isn't empty.
fn count_cut(span: Span, row_length: RowLength, longest_run: LongestRun) -> i128 {
  rows = count_rows(span, row_length)
  if rows == 1 { return 1 }
  hidden_rows = count_hidden_rows(span, row_length, longest_run)
  if hidden_rows == 0 { rows } else { rows - hidden_rows + 1 }
}

fn count_rows(span: Span, row_length: RowLength) -> i128 {
  (span.end - 1) / row_length - span.start / row_length + 1
}

fn count_hidden_rows(span: Span, row_length: RowLength, longest_run: LongestRun) -> i128 {
  whole_rows = span.end / row_length - first_whole_row(span, row_length)
  if whole_rows <= longest_run { 0 } else { whole_rows - 2 }
}

fn first_whole_row(span: Span, row_length: RowLength) -> i128 {
  (span.start + row_length - 1) / row_length
}

// Cuts a span at the end of each row.
fn wrap(owner: Owner, span: Span, row_length: RowLength) -> List<Piece> {
  claim tiles(result, span)
  claim if span.start < span.end { result.size == count_rows(span, row_length) }
  claim every piece in result {
    piece.owner == owner and not piece.is_collapsed() and fills_its_rows(piece, row_length)
  }

  var pieces = List<Piece>(), start = span.start
  while start < span.end {
    invariant pieces.size
      == if start == span.start {
        0
      } else {
        (start - 1) / row_length - span.start / row_length + 1
      }

    invariant start == span.start or start == span.end or start % row_length == 0
    decreases span.end - start

    end = min(row_start(start, row_length) + row_length, span.end)
    pieces.push(Piece { owner, span: Span { start, end } })
    start = end
  }

  pieces
}

// Returns the first position of the row that a position is in.
pub fn row_start(position: Position, row_length: RowLength) -> Position {
  position - position % row_length
}

// The pieces follow each other from one end of the span to the other, with nothing between them.
pub spec fn tiles(pieces: [Piece], span: Span) -> Bool {
  if pieces.size == 0 { return span.start == span.end }
  pieces[0].span.start == span.start
    and pieces[pieces.size - 1].span.end == span.end
    and (every i in 1..pieces.size { pieces[i - 1].span.end == pieces[i].span.start })
    and every piece in pieces {
      span.start <= piece.span.start and piece.span.end <= span.end
    }
}

// A collapsed run is exactly the whole rows that it says it hides. Any other piece is in one row.
pub spec fn fills_its_rows(piece: Piece, row_length: RowLength) -> Bool {
  if piece.hidden_rows == 0 {
    return piece.span.start / row_length == (piece.span.end - 1) / row_length
  }

  piece.span.start % row_length == 0
    and piece.span.end - piece.span.start == piece.hidden_rows * row_length
}

// The piece is a part of the field, and if it's collapsed then it touches neither end.
pub spec fn owns(field: Placed, piece: Piece) -> Bool {
  margin = if piece.hidden_rows == 0 { 0 } else { 1 }
  piece.owner == :field(field.field)
    and field.span.start + margin <= piece.span.start
    and piece.span.end + margin <= field.span.end
}

// The piece is either the field's own or clear of it, and if it's collapsed, it doesn't touch it.
pub spec fn agrees(piece: Piece, field: Placed) -> Bool {
  margin = if piece.hidden_rows == 0 { 0 } else { 1 }
  owns(field, piece)
    or piece.span.end + margin <= field.span.start
    or field.span.end + margin <= piece.span.start
}

// The piece agrees with every field, and if it isn't a gap then it's a part of one of them.
spec fn suits(piece: Piece, fields: [Placed]) -> Bool {
  (every field in fields { agrees(piece, field) })
    and (piece.owner is :held | :gap or any field in fields { owns(field, piece) })
}

// If the piece is a gap, then it's covered all through if it's held, and nowhere if it's free.
pub spec fn is_true_gap(piece: Piece, coverage: Coverage) -> Bool {
  piece.owner is :field(_) or every position in piece.span.start..piece.span.end {
    coverage.has(position) == (piece.owner is :held)
  }
}
