// What follows from the claims on `layout` and Grid, in the words of the spec. This file is only
// here for its proofs.

import ./fieldrows { Field, Options, Panel, layout }
import ./src/diagram { has_the_pieces, has_the_runs }
import ./src/field { is_used }
import ./src/grid { Grid, Owner, Piece, tiles }
import ./src/shown { is_shown, shows_exactly }
import ./src/span { Position, Span }

// Every position belongs to exactly one drawn field, marked gap or collapsed run, and nothing is
// drawn outside the record.
pub proof fn each_position_is_in_one_piece(grid: Grid, position: Position) {
  claim grid.pieces.count(piece => piece.span.start <= position < piece.span.end)
    == if grid.span.start <= position < grid.span.end { 1 } else { 0 }

  count_in_tiles(grid.pieces, grid.span, position)
}

proof fn count_in_tiles(pieces: [Piece], span: Span, position: Position) {
  require tiles(pieces, span)
  claim pieces.count(piece => piece.span.start <= position < piece.span.end)
    == if span.start <= position < span.end { 1 } else { 0 }

  if pieces.last() is some(last) {
    count_in_tiles(
      pieces[..pieces.size - 1],
      Span { start: span.start, end: last.span.start },
      position,
    )
  }
}

// A field's position is never shown as a gap or as another field, and a position is never shown as
// a field that isn't there.
pub proof fn each_position_has_its_owner(grid: Grid, piece: Piece, position: Position) {
  require grid.pieces.has(piece) and piece.span.start <= position < piece.span.end
  claim every field in grid.fields {
    if field.span.start <= position < field.span.end { piece.owner == :field(field.field) }
  }

  claim if piece.owner is :field(index) {
    any field in grid.fields {
      field.field == index and field.span.start <= position < field.span.end
    }
  }
}

// No field begins or ends in a collapsed run, or even at its edge.
pub proof fn no_boundary_is_hidden(grid: Grid, run: Piece) {
  require grid.pieces.has(run) and run.hidden_rows != 0
  claim every field in grid.fields {
    not (run.span.start <= field.span.start <= run.span.end)
      and not (run.span.start <= field.span.end <= run.span.end)
  }
}

// The same, from the caller's fields to the shapes that it gets back. A position of a field is in
// that field's shape, and so never in a gap's or another field's.
pub proof fn each_shape_has_its_owner(fields: [Field], options: Options, position: Position) {
  claim if layout(fields, options) returns diagram {
    every panel in diagram.panels { has_right_owner(panel, fields, position) }
  }

  if layout(fields, options) returns diagram {
    prove every panel in diagram.panels { has_right_owner(panel, fields, position) } by {
      owner_in_panel(panel, fields, position)
    }
  }
}

proof fn owner_in_panel(panel: Panel, fields: [Field], position: Position) {
  require has_the_pieces(panel.shapes, panel.grid)
  require shows_exactly(panel.grid.fields, panel.grid.span, panel.alternative, fields)
  claim has_right_owner(panel, fields, position)

  each_position_is_in_one_piece(panel.grid, position)
  if panel.grid.pieces.first_where(each => each.span.start <= position < each.span.end)
      is some(piece) {
    each_position_has_its_owner(panel.grid, piece, position)
    prove every shape in panel.shapes {
      if covers(shape.span, position) { shape.owner == piece.owner }
    }
  }
}

// The code uses `Span.has`, so the claims don't.
spec fn covers(span: Span, position: Position) -> Bool { span.start <= position < span.end }

spec fn has_right_owner(panel: Panel, fields: [Field], position: Position) -> Bool {
  (any shape in panel.shapes { covers(shape.span, position) }) == covers(panel.grid.span, position)
    and every shape in panel.shapes {
      if covers(shape.span, position) {
        (shape.owner is :held | :gap or (shape.owner is :field(index) and index < fields.size))
          and every index, field in fields {
            (shape.owner == :field(index))
              == (is_shown(field, panel.alternative, fields)
                and field.offset <= position < field.offset + field.size)
          }
      }
    }
}

// A shape or a collapsed run is marked free only where no field of the record is, and held only
// where one is. So a run never hides a change between the two.
pub proof fn each_gap_is_of_its_kind(fields: [Field], options: Options, position: Position) {
  claim if layout(fields, options) returns diagram {
    every panel in diagram.panels { has_right_kind(panel, fields, position) }
  }

  if layout(fields, options) returns diagram {
    prove every panel in diagram.panels { has_right_kind(panel, fields, position) } by {
      kind_in_panel(panel, fields, position)
    }
  }
}

proof fn kind_in_panel(panel: Panel, fields: [Field], position: Position) {
  require has_the_pieces(panel.shapes, panel.grid)
    and has_the_runs(panel.collapsed_runs, panel.grid)
  require every piece in panel.grid.pieces {
    is_right_kind(piece.owner, piece.span, fields, position)
  }

  claim has_right_kind(panel, fields, position)

  each_position_is_in_one_piece(panel.grid, position)
  if panel.grid.pieces.first_where(each => each.span.start <= position < each.span.end)
      is some(piece) {
    prove every shape in panel.shapes {
      if covers(shape.span, position) { shape.owner == piece.owner }
    }
  }
}

spec fn has_right_kind(panel: Panel, fields: [Field], position: Position) -> Bool {
  (every shape in panel.shapes { is_right_kind(shape.owner, shape.span, fields, position) })
    and every run in panel.collapsed_runs { is_right_kind(run.owner, run.span, fields, position) }
}

spec fn is_right_kind(owner: Owner, span: Span, fields: [Field], position: Position) -> Bool {
  if covers(span, position) { (owner is :gap) == not is_used(position, fields) }
}

// A collapsed run that the caller gets back hides just as many rows as it says, and no field that
// its panel shows begins or ends in it.
pub proof fn each_run_is_truthful(fields: [Field], options: Options) {
  claim if layout(fields, options) returns diagram {
    every panel in diagram.panels {
      every run in panel.collapsed_runs {
        run.span.start % options.row_length == 0
          and run.span.end - run.span.start == run.hidden_rows * options.row_length
          and every field in fields {
            if is_shown(field, panel.alternative, fields) {
              not (run.span.start < field.offset < run.span.end)
                and not (run.span.start < field.offset + field.size < run.span.end)
            }
          }
      }
    }
  }
}
