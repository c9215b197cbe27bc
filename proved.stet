// What follows from the claims on `layout` and Grid, in the words of the spec. This file is only
// here for its proofs.

import ./fieldrows { CollapsedRun, Detail, Field, Options, Panel, layout }
import ./src/diagram { are_in_order, has_the_pieces, has_the_runs }
import ./src/field { is_used }
import ./src/given { count_parts, fields_of, number_of, options_of }
import ./src/grid { Grid, Owner, Piece, tiles }
import ./src/shown { is_shown, shows_exactly }
import ./src/span { Position, Span }

// Every position belongs to exactly one drawn field, marked gap or collapsed run, and nothing is
// drawn outside the record.
pub proof fn each_position_is_in_one_piece(grid: Grid, position: Position) {
  claim grid.pieces.count(piece => piece.span.start <= position < piece.span.end)
    == if grid.span.start <= position < grid.span.end { 1 } else { 0 }

  count_in_tiles(grid.pieces, grid.span, position)
}

proof fn count_in_tiles(pieces: [Piece], span: Span, position: Position) {
  require tiles(pieces, span)
  claim pieces.count(piece => piece.span.start <= position < piece.span.end)
    == if span.start <= position < span.end { 1 } else { 0 }

  if pieces.last() is some(last) {
    count_in_tiles(
      pieces[..pieces.size - 1],
      Span { start: span.start, end: last.span.start },
      position,
    )
  }
}

// A field's position is never shown as a gap or as another field, and a position is never shown as
// a field that isn't there.
pub proof fn each_position_has_its_owner(grid: Grid, piece: Piece, position: Position) {
  require grid.pieces.has(piece) and piece.span.start <= position < piece.span.end
  claim every field in grid.fields {
    if field.span.start <= position < field.span.end { piece.owner == :field(field.field) }
  }

  claim if piece.owner is :field(index) {
    any field in grid.fields {
      field.field == index and field.span.start <= position < field.span.end
    }
  }
}

// No field begins or ends in a collapsed run, or even at its edge.
pub proof fn no_boundary_is_hidden(grid: Grid, run: Piece) {
  require grid.pieces.has(run) and run.hidden_rows != 0
  claim every field in grid.fields {
    not (run.span.start <= field.span.start <= run.span.end)
      and not (run.span.start <= field.span.end <= run.span.end)
  }
}

// The same, from the caller's fields to the shapes that it gets back. A position of a field is in
// that field's shape, and so never in a gap's or another field's.
pub proof fn each_shape_has_its_owner(
  fields: [Field],
  options: Options,
  details: [Detail],
  position: Position,
) {
  claim if layout(fields, options, details) returns diagram {
    every panel in diagram.panels {
      has_right_owner(panel, own_fields(panel, fields, details), position)
    }
  }

  if layout(fields, options, details) returns diagram {
    prove every panel in diagram.panels {
      has_right_owner(panel, own_fields(panel, fields, details), position)
    } by {
      owner_in_panel(panel, own_fields(panel, fields, details), position)
    }
  }
}

proof fn owner_in_panel(panel: Panel, fields: [Field], position: Position) {
  require has_the_pieces(panel.shapes, panel.grid)
  require shows_exactly(panel.grid.fields, panel.grid.span, panel.alternative, fields)
  claim has_right_owner(panel, fields, position)

  each_position_is_in_one_piece(panel.grid, position)
  if panel.grid.pieces.first_where(each => each.span.start <= position < each.span.end)
      is some(piece) {
    each_position_has_its_owner(panel.grid, piece, position)
    prove every shape in panel.shapes {
      if covers(shape.span, position) { shape.owner == piece.owner }
    }
  }
}

// Returns the fields of the record or the detail that the panel belongs to.
spec fn own_fields(panel: Panel, fields: [Field], details: [Detail]) -> [Field] {
  fields_of(panel.part(), fields, details)
}

// The code uses `Span.has`, so the claims don't.
spec fn covers(span: Span, position: Position) -> Bool { span.start <= position < span.end }

spec fn has_right_owner(panel: Panel, fields: [Field], position: Position) -> Bool {
  (any shape in panel.shapes { covers(shape.span, position) }) == covers(panel.grid.span, position)
    and every shape in panel.shapes {
      if covers(shape.span, position) {
        (shape.owner is :held | :gap or (shape.owner is :field(index) and index < fields.size))
          and every index, field in fields {
            (shape.owner == :field(index))
              == (is_shown(field, panel.alternative, fields)
                and field.offset <= position < field.offset + field.size)
          }
      }
    }
}

// A shape or a collapsed run is marked free only where no field of the record is, and held only
// where one is. So a run never hides a change between the two.
pub proof fn each_gap_is_of_its_kind(
  fields: [Field],
  options: Options,
  details: [Detail],
  position: Position,
) {
  claim if layout(fields, options, details) returns diagram {
    every panel in diagram.panels {
      has_right_kind(panel, own_fields(panel, fields, details), position)
    }
  }

  if layout(fields, options, details) returns diagram {
    prove every panel in diagram.panels {
      has_right_kind(panel, own_fields(panel, fields, details), position)
    } by {
      kind_in_panel(panel, own_fields(panel, fields, details), position)
    }
  }
}

proof fn kind_in_panel(panel: Panel, fields: [Field], position: Position) {
  require has_the_pieces(panel.shapes, panel.grid)
    and has_the_runs(panel.collapsed_runs, panel.grid)
  require every piece in panel.grid.pieces {
    is_right_kind(piece.owner, piece.span, fields, position)
  }

  claim has_right_kind(panel, fields, position)

  each_position_is_in_one_piece(panel.grid, position)
  if panel.grid.pieces.first_where(each => each.span.start <= position < each.span.end)
      is some(piece) {
    prove every shape in panel.shapes {
      if covers(shape.span, position) { shape.owner == piece.owner }
    }
  }
}

spec fn has_right_kind(panel: Panel, fields: [Field], position: Position) -> Bool {
  (every shape in panel.shapes { is_right_kind(shape.owner, shape.span, fields, position) })
    and every run in panel.collapsed_runs { is_right_kind(run.owner, run.span, fields, position) }
}

spec fn is_right_kind(owner: Owner, span: Span, fields: [Field], position: Position) -> Bool {
  if covers(span, position) { (owner is :gap) == not is_used(position, fields) }
}

// A collapsed run that the caller gets back hides just as many rows as it says, and no field that
// its panel shows begins or ends in it.
pub proof fn each_run_is_truthful(fields: [Field], options: Options, details: [Detail]) {
  claim if layout(fields, options, details) returns diagram {
    every panel in diagram.panels {
      every run in panel.collapsed_runs {
        is_truthful(
          run,
          panel,
          own_fields(panel, fields, details),
          options_of(panel.part(), options, details),
        )
      }
    }
  }

  if layout(fields, options, details) returns diagram {
    prove every panel in diagram.panels {
      every run in panel.collapsed_runs {
        is_truthful(
          run,
          panel,
          own_fields(panel, fields, details),
          options_of(panel.part(), options, details),
        )
      }
    } by {
      runs_in_panel(
        panel,
        own_fields(panel, fields, details),
        options_of(panel.part(), options, details),
      )
    }
  }
}

proof fn runs_in_panel(panel: Panel, fields: [Field], options: Options) {
  require has_the_runs(panel.collapsed_runs, panel.grid)
    and panel.grid.row_length == options.row_length
  require shows_exactly(panel.grid.fields, panel.grid.span, panel.alternative, fields)
  require every field in fields { field.size >= 1 }
  claim every run in panel.collapsed_runs { is_truthful(run, panel, fields, options) }
}

spec fn is_truthful(run: CollapsedRun, panel: Panel, fields: [Field], options: Options) -> Bool {
  options.row_length >= 1
    and run.span.start % options.row_length == 0
    and run.span.end - run.span.start == run.hidden_rows * options.row_length
    and every field in fields {
      if is_shown(field, panel.alternative, fields) {
        not (run.span.start < field.offset < run.span.end)
          and not (run.span.start < field.offset + field.size < run.span.end)
      }
    }
}

// However many fields open into a detail, just one panel shows the whole of it.
pub proof fn each_detail_is_drawn_once(
  fields: [Field],
  options: Options,
  details: [Detail],
  index: Size,
) {
  claim if layout(fields, options, details) returns diagram {
    diagram.panels.count(panel => panel.part() == number_of(index) and panel.alternative is none)
      == if index < details.size { 1 } else { 0 }
  }

  if layout(fields, options, details) returns diagram {
    count_first_panels(diagram.panels, count_parts(details), number_of(index))
  }
}

proof fn count_first_panels(panels: [Panel], parts: Int, part: Int) {
  require are_in_order(panels, parts) and part >= 0
  claim panels.count(panel => panel.part() == part and panel.alternative is none)
    == if part < parts { 1 } else { 0 }

  if panels.last() is some(last) {
    count_first_panels(
      panels[..panels.size - 1],
      if last.alternative is none { parts - 1 } else { parts },
      part,
    )
  }
}
