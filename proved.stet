// What follows from a Grid's claims, in the words of the spec. This file is only here for its
// proofs.

import ./src/grid { Grid, Piece, tiles }
import ./src/span { Position, Span }

// Every position belongs to exactly one drawn field, marked gap or collapsed run, and nothing is
// drawn outside the record.
pub proof fn each_position_is_in_one_piece(grid: Grid, position: Position) {
  claim grid.pieces.count(piece => piece.span.start <= position < piece.span.end)
    == if grid.span.start <= position < grid.span.end { 1 } else { 0 }

  count_in_tiles(grid.pieces, grid.span, position)
}

proof fn count_in_tiles(pieces: [Piece], span: Span, position: Position) {
  require tiles(pieces, span)
  claim pieces.count(piece => piece.span.start <= position < piece.span.end)
    == if span.start <= position < span.end { 1 } else { 0 }

  if pieces.last() is some(last) {
    count_in_tiles(
      pieces[..pieces.size - 1],
      Span { start: span.start, end: last.span.start },
      position,
    )
  }
}

// A field's position is never shown as a gap or as another field, and a position is never shown as
// a field that isn't there.
pub proof fn each_position_has_its_owner(grid: Grid, piece: Piece, position: Position) {
  require grid.pieces.has(piece) and piece.span.start <= position < piece.span.end
  claim every field in grid.fields {
    if field.span.start <= position < field.span.end { piece.owner == :field(field.field) }
  }

  claim if piece.owner is :field(index) {
    any field in grid.fields {
      field.field == index and field.span.start <= position < field.span.end
    }
  }
}

// No field begins or ends in a collapsed run, or even at its edge.
pub proof fn no_boundary_is_hidden(grid: Grid, run: Piece) {
  require grid.pieces.has(run) and run.hidden_rows != 0
  claim every field in grid.fields {
    not (run.span.start <= field.span.start <= run.span.end)
      and not (run.span.start <= field.span.end <= run.span.end)
  }
}
