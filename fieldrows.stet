// Lays out a record's fields to scale, in rows of fixed width under a numbered ruler.

pub module

import ./src/check
import ./src/coverage as covered
import ./src/detail
import ./src/diagram as output
import ./src/field as input
import ./src/geometry
import ./src/given {
  count_parts, field_opens_into, fields_of, is_fair, is_filled, is_well_formed, options_of,
}
import ./src/grid as grids
import ./src/label
import ./src/limits { Limits, Plan, is_plan_of, pieces_of }
import ./src/markers { choose_markers }
import ./src/nesting { check_parts }
import ./src/options as choices
import ./src/panel { lay_out_panel, left_margin, links_match_targets }
import ./src/part { Part, is_whole_part }
import ./src/problem
import ./src/ruler { count_numbers, has_the_edges }
import ./src/shown
import ./src/span as spans
import ./src/svg
import ./src/thin { lists_the_thin }

// What goes in.
pub type Field = input.Field
pub type Name = input.Name
pub type Alternative = input.Alternative
pub type Opening = input.Opening
pub type Detail = detail.Detail
pub type Options = choices.Options
pub type Direction = choices.Direction
pub type Radix = choices.Radix
pub type RulerKind = choices.RulerKind
pub type Style = choices.Style
pub type Fonts = svg.Fonts

// What comes out.
pub type Diagram = output.Diagram
pub type Panel = output.Panel
pub type Shape = output.Shape
pub type Ruler = output.Ruler
pub type RulerNumber = output.RulerNumber
pub type Row = output.Row
pub type CollapsedRun = output.CollapsedRun
pub type KeyEntry = output.KeyEntry
pub type ThinEntry = output.ThinEntry
pub type Label = label.Label
pub type Font = label.Font
pub type Grid = grids.Grid
pub type Piece = grids.Piece
pub type Owner = grids.Owner
pub type Placed = check.Placed
pub type Coverage = covered.Coverage
pub type RowLength = grids.RowLength
pub type LongestRun = grids.LongestRun
pub type Span = spans.Span
pub type Position = spans.Position
pub type Point = geometry.Point
pub type Edge = geometry.Edge
pub type Box = geometry.Box
pub type Problem = problem.Problem
pub type FieldId = problem.FieldId
pub type DetailId = problem.DetailId
pub type Misfit = problem.Misfit

// Lays out a record, and below it the details that its fields open into. Fields may be in any
// order. The result knows each field and each detail by its index in the list that it was given in.
pub fn layout(fields: [Field], options: Options, details: [Detail] = []) -> Diagram fails Problem {
  // Parts that are well formed are refused only for a loop or for their picture's size, and any
  // others are always refused.
  claim (succeeds or fails Problem(:too_large | :opens_into_itself(_)))
    == is_well_formed(fields, options, details)
  claim if fails Problem(refusal) { is_fair(refusal, fields, options, details) }
  claim (fails Problem(:bad_option(_, _))) == not choices.are_valid(options)

  // Each Grid has claims of its own. These say that it's a grid of the caller's record or detail.
  claim if succeeds {
    every panel in result.panels {
      is_true_to(
        panel,
        fields_of(panel.part(), fields, details),
        options_of(panel.part(), options, details),
      )
    }
  }

  // A position looks free only if no field is there, even one that its panel doesn't show.
  claim if succeeds {
    every panel in result.panels {
      every piece in panel.grid.pieces {
        is_free_just_if_unused(piece, fields_of(panel.part(), fields, details))
      }
    }
  }

  // What's drawn is what the grid says.
  claim if succeeds {
    every panel in result.panels { is_drawn_from_its_grid(panel) }
  }

  // A gap or an unnamed field that's too thin to see is listed once, with its exact positions.
  claim if succeeds {
    every panel in result.panels {
      lists_the_thin(
        panel.thin_list,
        panel.shapes,
        fields_of(panel.part(), fields, details),
        options_of(panel.part(), options, details),
      )
    }
  }

  // The record and then each detail is drawn once. Its first panel is the whole of it, and each of
  // the others is a group's part of it.
  claim if succeeds {
    output.are_in_order(result.panels, count_parts(details)) and result.panels.size > 0
  }

  claim if succeeds {
    every panel in result.panels {
      has_its_span(
        panel,
        fields_of(panel.part(), fields, details),
        options_of(panel.part(), options, details),
      )
    }
  }

  // No field is lost, even if it's in an alternative.
  claim if succeeds {
    every number in 0..count_parts(details) {
      has_every_field(result.panels, number, fields_of(number, fields, details))
    }
  }

  // A field that opens is exactly filled by its detail.
  claim if succeeds {
    every number in 0..count_parts(details) {
      every field in fields_of(number, fields, details) { is_filled(field, details) }
    }
  }

  // It has a tag, in its shape or in the key, which points to that detail.
  claim if succeeds {
    every panel in result.panels {
      output.shapes_or_key_show_tags(
        panel.shapes,
        panel.key,
        fields_of(panel.part(), fields, details),
      ) and links_match_titles(panel, fields_of(panel.part(), fields, details), details)
    }
  }

  // No marker reads as a field's name or as a number, in the record or in any detail.
  claim if succeeds {
    every panel in result.panels {
      every entry in panel.key {
        every number in 0..count_parts(details) {
          not input.is_a_name(entry.marker.text, fields_of(number, fields, details))
            and not choices.is_a_number(
              entry.marker.text,
              options_of(number, options, details).radix,
            )
        }
      }
    }
  }

  // A ruler of edges numbers those of its panel's rows and fields, and no other column.
  claim if succeeds {
    every panel in result.panels {
      has_its_edges(panel, options_of(panel.part(), options, details))
    }
  }

  // A diagram is never over the limits.
  claim if succeeds {
    result.panels.sum(panel => panel.grid.pieces.size) <= 1_000_000
      and result.panels.sum(panel => panel.ruler.numbers.size) <= 1_000_000
  }

  parts = check_parts(fields, options, details)
  plans = Limits {}.plan(parts)
  markers = choose_markers(parts)

  // All of the panels' rows begin here.
  left = parts.map(part => left_margin(part)).max() else panic("the record is a part")
  var diagram = Diagram { width: 0.0, height: 0.0, panels: [] }
  for at, part in parts {
    invariant output.are_in_order(diagram.panels, at)
    invariant every panel in diagram.panels {
      panel.part() < at and is_panel_of(panel, parts[panel.part()], markers)
    }

    invariant every number in 0..at {
      has_every_field(diagram.panels, number, parts[number].fields)
    }

    invariant diagram.panels.sum(panel => panel.grid.pieces.size)
      == plans[..at].sum(plan => plan.pieces)
    invariant diagram.panels.sum(panel => panel.ruler.numbers.size)
      == plans[..at].sum(plan => plan.ruler_numbers)

    add_panels(edit diagram, part, plans[at], markers, left)
  }

  if not diagram.width.is_finite() or not diagram.height.is_finite() { fail :too_large }
  diagram
}

// Draws a diagram as an SVG picture. For another look or format, draw from the Diagram yourself.
pub fn to_svg(diagram: Diagram, fonts: Fonts = Fonts {}) -> Text { svg.to_svg(diagram, fonts) }

// Lays out a panel for each of a part's views, below those that the diagram has.
fn add_panels(edit diagram: Diagram, part: Part, plan: Plan, markers: [Text], left: F64) {
  spec before = old diagram.panels
  spec own = part.number
  proved require is_plan_of(plan, part) and output.are_in_order(diagram.panels, part.number)
  claim diagram.panels.size > before.size
    and every i in 0..before.size { identical(diagram.panels[i], before[i]) }
  claim every i in before.size..diagram.panels.size {
    diagram.panels[i].part() == own and is_panel_of(diagram.panels[i], part, markers)
  }

  claim output.are_in_order(diagram.panels, own + 1)
    and has_every_field(diagram.panels, own, part.fields)
  claim diagram.panels.sum(panel => panel.grid.pieces.size)
    == before.sum(panel => panel.grid.pieces.size) + plan.pieces
  claim diagram.panels.sum(panel => panel.ruler.numbers.size)
    == before.sum(panel => panel.ruler.numbers.size) + plan.ruler_numbers

  style = part.options.style
  margin = style.padding
  for at, view in plan.views {
    invariant diagram.panels.size == before.size + at
    invariant every i in 0..at {
      diagram.panels[before.size + i].grid.fields == plan.views[i].fields
    }

    invariant output.are_in_order(diagram.panels, if at == 0 { own } else { own + 1 })
    invariant diagram.panels.sum(panel => panel.grid.pieces.size)
      == before.sum(panel => panel.grid.pieces.size)
        + plan.views[..at].sum(each => pieces_of(each, part.coverage, part.options))
    invariant diagram.panels.sum(panel => panel.ruler.numbers.size)
      == before.sum(panel => panel.ruler.numbers.size)
        + plan.views[..at].sum(each => count_numbers(each.fields, part.options))

    space_above = if diagram.panels.is_empty() { margin } else { style.padded(style.char_height) }
    panel = lay_out_panel(view, part, markers, Point { x: left, y: diagram.height + space_above })
    prove every piece in panel.grid.pieces { is_free_just_if_unused(piece, part.fields) } by {
      gap_is_true(piece, panel.grid, part.coverage, part.fields)
    }

    prove is_panel_of(panel, part, markers)
    corner = panel.far_corner()
    diagram.width = max(diagram.width, corner.x + margin)
    diagram.height = corner.y + margin
    diagram.panels.push(panel)
  }
}

spec fn has_every_field(panels: [Panel], number: Int, fields: [Field]) -> Bool {
  every index in 0..fields.size {
    any panel in panels {
      panel.part() == number and check.has_field(panel.grid.fields, index)
    }
  }
}

spec fn is_panel_of(panel: Panel, part: Part, markers: [Text]) -> Bool {
  opaque

  is_true_to(panel, part.fields, part.options)
    and has_its_span(panel, part.fields, part.options)
    and has_its_edges(panel, part.options)
    and is_drawn_from_its_grid(panel)
    and lists_the_thin(panel.thin_list, panel.shapes, part.fields, part.options)
    and output.shapes_or_key_show_tags(panel.shapes, panel.key, part.fields)
    and links_match_targets(panel, part)
    and (every piece in panel.grid.pieces { is_free_just_if_unused(piece, part.fields) })
    and every entry in panel.key { markers.has(entry.marker.text) }
}

// Each shape and key entry of a field points to the detail whose title that field gives.
spec fn links_match_titles(panel: Panel, fields: [Field], details: [Detail]) -> Bool {
  (every shape in panel.shapes {
    if shape.owner is :field(index) {
      index < fields.size and field_opens_into(fields[index], shape.opens_into, details)
    }
  })
    and every entry in panel.key {
      entry.field < fields.size and field_opens_into(fields[entry.field], entry.opens_into, details)
    }
}

spec fn has_its_span(panel: Panel, fields: [Field], options: Options) -> Bool {
  own = panel.alternative else return is_whole_part(panel.grid.span, fields, options)
  shown.is_span_of(panel.grid.span, own.group, fields)
}

spec fn has_its_edges(panel: Panel, options: Options) -> Bool {
  if options.ruler is :edges {
    has_the_edges(panel.ruler, panel.grid.fields, options.row_length)
  }
}

spec fn is_true_to(panel: Panel, fields: [Field], options: Options) -> Bool {
  panel.grid.row_length == options.row_length
    and shown.shows_exactly(panel.grid.fields, panel.grid.span, panel.alternative, fields)
}

spec fn is_free_just_if_unused(piece: Piece, fields: [Field]) -> Bool {
  every position in piece.span.start..piece.span.end {
    (piece.owner is :gap) == not input.is_used(position, fields)
  }
}

proof fn gap_is_true(piece: Piece, grid: Grid, coverage: Coverage, fields: [Field]) {
  require grid.pieces.has(piece) and grids.is_true_gap(piece, coverage)
  require every each in grid.fields { check.is_from(each, fields) }
  require every position: Position { coverage.has(position) == input.is_used(position, fields) }
  claim is_free_just_if_unused(piece, fields)
}

spec fn is_drawn_from_its_grid(panel: Panel) -> Bool {
  output.has_the_runs(panel.collapsed_runs, panel.grid)
    and output.has_the_pieces(panel.shapes, panel.grid)
}
