// Lays out a record's fields to scale, in rows of fixed width under a numbered ruler.

pub module

import ./src/check
import ./src/coverage as covered
import ./src/detail as parts
import ./src/diagram as output
import ./src/field as input
import ./src/geometry
import ./src/grid as grids
import ./src/label
import ./src/limits { Limits }
import ./src/markers { choose_markers }
import ./src/nesting { check_records }
import ./src/options as choices
import ./src/panel { lay_out_panel, left_margin }
import ./src/problem
import ./src/record { Record, is_valid, is_whole_record }
import ./src/shown
import ./src/span as spans
import ./src/svg
import ./src/views { View }

// What goes in.
pub type Field = input.Field
pub type Name = input.Name
pub type Alternative = input.Alternative
pub type Opening = input.Opening
pub type Detail = parts.Detail
pub type Options = choices.Options
pub type Direction = choices.Direction
pub type Radix = choices.Radix
pub type Style = choices.Style
pub type Fonts = svg.Fonts

// What comes out.
pub type Diagram = output.Diagram
pub type Panel = output.Panel
pub type Shape = output.Shape
pub type Ruler = output.Ruler
pub type RulerNumber = output.RulerNumber
pub type Row = output.Row
pub type CollapsedRun = output.CollapsedRun
pub type KeyEntry = output.KeyEntry
pub type Label = label.Label
pub type Font = label.Font
pub type Grid = grids.Grid
pub type Piece = grids.Piece
pub type Owner = grids.Owner
pub type Placed = check.Placed
pub type Coverage = covered.Coverage
pub type RowLength = grids.RowLength
pub type LongestRun = grids.LongestRun
pub type Span = spans.Span
pub type Position = spans.Position
pub type Point = geometry.Point
pub type Edge = geometry.Edge
pub type Box = geometry.Box
pub type Problem = problem.Problem
pub type FieldId = problem.FieldId
pub type DetailId = problem.DetailId
pub type Misfit = problem.Misfit

// Lays out a record, and below it the details that its fields open into. Fields may be in any
// order. The result knows each field and each detail by its index in the list that it was given in.
pub fn layout(fields: [Field], options: Options, details: [Detail] = []) -> Diagram fails Problem {
  spec limit = options.end else (1 << 64)

  // A valid record is refused only if its picture is too large, and any other is always refused.
  claim (succeeds or fails Problem(:too_large)) == is_valid(fields, options)
  claim if succeeds { input.none_clash(fields) }
  claim if fails Problem(refusal) { problem.blames_fairly(refusal, fields, options.start, limit) }
  claim (fails Problem(:bad_option(_, _))) == not choices.are_valid(options)

  // Each Grid has claims of its own. These say that it's a grid of the caller's record.
  claim if succeeds {
    every panel in result.panels { is_true_to(panel, fields, options) }
  }

  // A position looks free only if no field is there, even one that its panel doesn't show.
  claim if succeeds {
    every panel in result.panels {
      every piece in panel.grid.pieces { is_free_just_if_unused(piece, fields) }
    }
  }

  // What's drawn is what the grid says.
  claim if succeeds {
    every panel in result.panels { is_drawn_from_its_grid(panel) }
  }

  // The first panel is the whole record, and each of the others is a group's part of it.
  claim if succeeds {
    result.panels.size > 0
      and result.panels[0].alternative is none
      and is_whole_record(result.panels[0].grid.span, fields, options)
  }

  claim if succeeds {
    every panel in result.panels[1..] {
      panel.alternative is some(own) and shown.is_span_of(panel.grid.span, own.group, fields)
    }
  }

  // No field is lost, even if it's in an alternative.
  claim if succeeds {
    every index in 0..fields.size {
      any panel in result.panels { check.has_field(panel.grid.fields, index) }
    }
  }

  // No marker is the name of a field, in any panel.
  claim if succeeds {
    every panel in result.panels {
      every entry in panel.key { not input.is_a_name(entry.marker.text, fields) }
    }
  }

  // A diagram is never over the limits.
  claim if succeeds {
    result.panels.sum(panel => panel.grid.pieces.size) <= 1_000_000
      and result.panels.sum(panel => panel.ruler.numbers.size) <= 1_000_000
  }

  records = check_records(fields, options, details)
  views = Limits {}.split(records)
  markers = choose_markers(records)

  // All of the panels' rows begin here.
  left = records.map(record => left_margin(record)).max() else panic("there's a record")
  var diagram = Diagram { width: 0.0, height: 0.0, panels: [] }
  for at, record in records { add_panels(edit diagram, record, views[at], markers, left) }
  if not diagram.width.is_finite() or not diagram.height.is_finite() { fail :too_large }
  diagram
}

// Draws a diagram as an SVG picture. For another look or format, draw from the Diagram yourself.
pub fn to_svg(diagram: Diagram, fonts: Fonts = Fonts {}) -> Text { svg.to_svg(diagram, fonts) }

// Lays out a panel for each of a record's views, below those that the diagram has.
fn add_panels(edit diagram: Diagram, record: Record, views: [View], markers: [Text], left: F64) {
  style = record.options.style
  margin = style.padding
  for view in views {
    space_above = if diagram.panels.is_empty() { margin } else { style.padded(style.char_height) }
    panel = lay_out_panel(view, record, markers, Point { x: left, y: diagram.height + space_above })
    corner = panel.far_corner()
    diagram.width = max(diagram.width, corner.x + margin)
    diagram.height = corner.y + margin
    diagram.panels.push(panel)
  }
}

spec fn is_true_to(panel: Panel, fields: [Field], options: Options) -> Bool {
  panel.grid.row_length == options.row_length
    and shown.shows_exactly(panel.grid.fields, panel.grid.span, panel.alternative, fields)
}

spec fn is_free_just_if_unused(piece: Piece, fields: [Field]) -> Bool {
  every position in piece.span.start..piece.span.end {
    (piece.owner is :gap) == not input.is_used(position, fields)
  }
}

proof fn gap_is_true(piece: Piece, grid: Grid, coverage: Coverage, fields: [Field]) {
  require grid.pieces.has(piece) and grids.is_true_gap(piece, coverage)
  require every each in grid.fields { check.is_from(each, fields) }
  require every position: Position { coverage.has(position) == input.is_used(position, fields) }
  claim is_free_just_if_unused(piece, fields)
}

spec fn is_drawn_from_its_grid(panel: Panel) -> Bool {
  output.has_the_runs(panel.collapsed_runs, panel.grid)
    and output.has_the_pieces(panel.shapes, panel.grid)
}
