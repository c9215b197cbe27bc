// Lays out one panel.

import ./check { are_apart_within }
import ./coverage { Coverage }
import ./cursor { Cursor }
import ./diagram { Panel, has_the_pieces, has_the_runs, shapes_or_key_show_tags }
import ./frame { Columns, Frame }
import ./geometry { Point }
import ./given { index_of }
import ./grid { Grid, Piece, is_true_gap }
import ./key { lay_out_key }
import ./label { Label }
import ./lettering { one_line }
import ./limits { pieces_of }
import ./naming { name_patches }
import ./options { Options }
import ./part { Part }
import ./patch { first_pieces, join_pieces }
import ./room { Fit }
import ./rows { lay_out_lines, line_height, room_on_left }
import ./ruler { count_numbers, has_the_edges, lay_out_ruler, ruler_overhang }
import ./shapes { lay_out_shapes }
import ./thin { lay_out_thin_list, lists_the_thin }
import ./views { View }

// Returns the room that a part's numbers need to the left of its rows.
pub fn left_margin(part: Part) -> F64 {
  part.options.style.padding + max(room_on_left(part), ruler_overhang(part.options))
}

// `origin` has the left edge of the panel's rows, and the top of its first line of text.
pub fn lay_out_panel(view: View, part: Part, markers: [Text], origin: Point) -> Panel {
  // So a Grid's own test of its fields never fails here.
  proved require are_apart_within(view.fields, view.span)

  claim result.part() == part.number
  claim shapes_or_key_show_tags(result.shapes, result.key, part.fields)
    and links_match_targets(result, part)
  claim result.grid.fields == view.fields and result.grid.span == view.span
  claim result.grid.row_length == part.options.row_length and result.alternative == view.alternative
  claim has_the_runs(result.collapsed_runs, result.grid)
    and has_the_pieces(result.shapes, result.grid)
  claim every piece in result.grid.pieces { is_true_gap(piece, part.coverage) }
  claim every entry in result.key { markers.has(entry.marker.text) }
  claim lists_the_thin(result.thin_list, result.shapes, part.fields, part.options)
  claim result.grid.pieces.size == pieces_of(view, part.coverage, part.options)
  claim result.ruler.numbers.size == count_numbers(view.fields, part.options)
  claim if part.options.ruler is :edges {
    has_the_edges(result.ruler, view.fields, part.options.row_length)
  }

  options = part.options
  grid = Grid(view.span, view.fields, options.row_length, options.longest_run, part.coverage)
  prove grid.pieces.size == pieces_of(view, part.coverage, options)
  lines = first_pieces(grid)
  patchwork = join_pieces(grid, options.direction)
  naming = name_patches(patchwork, part, markers)

  // From the top down.
  var cursor = Cursor(origin)
  heading = lay_out_heading(part, edit cursor)
  captions = lay_out_captions(view, part, edit cursor)
  ruler = lay_out_ruler(view.fields, options, edit cursor)
  frame = lay_out_frame(lines, naming.fits, options, edit cursor)
  (rows, collapsed_runs) = lay_out_lines(grid, lines, frame, naming, part)
  shapes = lay_out_shapes(patchwork, naming.fits, part, frame)
  key = lay_out_key(naming.keyed, part, markers, edit cursor)
  thin_list = lay_out_thin_list(shapes, patchwork, part, edit cursor)

  // A field whose tag isn't in its shape was keyed, so it has an entry.
  prove every index in naming.keyed {
    any entry in key { entry.field == index }
  }

  prove shapes_or_key_show_tags(shapes, key, part.fields)

  Panel {
    detail: part.detail(),
    alternative: view.alternative,
    heading,
    captions,
    grid,
    bounds: frame.bounds(),
    ruler,
    rows,
    collapsed_runs,
    shapes,
    key,
    thin_list,
  }
}

// Only a detail has one.
fn lay_out_heading(part: Part, edit cursor: Cursor) -> Label? {
  title = try part.title
  cursor.write_line(one_line("Detail {part.number}: {title}"), part.options.style)
}

fn lay_out_captions(view: View, part: Part, edit cursor: Cursor) -> List<Label> {
  var captions = List<Label>()
  for own, members in view.alternatives(part.fields) {
    title = one_line("{own.group}: {own.name}")

    // A Coverage joins the fields that touch, so that consecutive positions are one range.
    ranges = Coverage(members).spans.map(span => part.notation().range_text(span)).join(", ")
    captions.push(cursor.write_line("{title} ({ranges})", part.options.style))
  }

  captions
}

// Makes room for the rows and the collapsed runs, each high enough for what's written in it.
fn lay_out_frame(lines: [Piece], fits: [Fit?], options: Options, edit cursor: Cursor) -> Frame {
  var heights = lines.map(piece => line_height(piece, options.style))
  for found in fits {
    if found is some(fit) { fit.grow(edit heights) }
  }

  frame = Frame(Columns(cursor.left, options), cursor.y, heights)
  cursor.move_down(frame.bounds().height)
  frame
}

// Each shape and key entry of a field points where that field does.
pub spec fn links_match_targets(panel: Panel, part: Part) -> Bool {
  (every shape in panel.shapes {
    if shape.owner is :field(index) {
      index < part.fields.size and shape.opens_into == index_of(part.targets[index])
    }
  })
    and every entry in panel.key {
      entry.field < part.fields.size and entry.opens_into == index_of(part.targets[entry.field])
    }
}
