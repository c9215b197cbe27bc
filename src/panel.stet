// Lays out one panel.

import ./block { Block }
import ./check { are_apart }
import ./coverage { Coverage }
import ./diagram {
  CollapsedRun, Panel, Row, Shape, has_the_pieces, has_the_runs, has_the_tags, stands_for,
}
import ./frame { Frame }
import ./geometry { Edge, Point }
import ./grid { Grid, Piece, count_pieces, is_true_gap, row_start }
import ./key { lay_out_key }
import ./label { Label, small_label }
import ./lettering { one_line }
import ./limits { pieces_of }
import ./naming { Naming, name_patches }
import ./options { Options, Style }
import ./patch { Patch, first_pieces, join_pieces }
import ./record { Record }
import ./rows { RowNumbering, collapsed_run, line_height }
import ./ruler { count_numbers, has_the_edges, lay_out_ruler, ruler_overhang }
import ./thin { is_thin, lay_out_thin_list, lists_the_thin }
import ./views { View }

// Returns the room that a record's numbers need to the left of its rows.
pub fn left_margin(record: Record) -> F64 {
  numbers = RowNumbering(record.span, record.options).room_on_left()
  record.options.style.padding + max(numbers, ruler_overhang(record.options))
}

// `origin` has the left edge of the panel's rows, and the top of its first line of text.
pub fn lay_out_panel(view: View, record: Record, markers: [Text], origin: Point) -> Panel {
  // So a Grid's own test of its fields never fails here.
  proved require are_apart(view.fields)
  proved require every each in view.fields { view.span.contains(each.span) }

  claim result.detail == record.detail?.index
  claim has_the_tags(result.shapes, result.key, record.fields)
    and has_the_targets(result, record.targets)
  claim result.grid.fields == view.fields and result.grid.span == view.span
  claim result.grid.row_length == record.options.row_length
    and result.alternative == view.alternative
  claim has_the_runs(result.collapsed_runs, result.grid)
    and has_the_pieces(result.shapes, result.grid)
  claim every piece in result.grid.pieces { is_true_gap(piece, record.coverage) }
  claim every entry in result.key { markers.has(entry.marker.text) }
  claim lists_the_thin(result.thin_list, result.shapes, record.fields, record.options)
  claim result.grid.pieces.size == pieces_of(view, record.coverage, record.options)
  claim result.ruler.numbers.size == count_numbers(view.fields, record.options)
  claim if record.options.ruler is :edges {
    has_the_edges(result.ruler, view.fields, record.options.row_length)
  }

  options = record.options
  style = options.style
  grid = Grid(view.span, view.fields, options.row_length, options.longest_run, record.coverage)
  prove grid.pieces.size == pieces_of(view, record.coverage, options)
  numbering = RowNumbering(record.span, options)
  lines = first_pieces(grid)
  patches = join_pieces(grid, options.direction)
  naming = name_patches(patches, record, markers)
  var heights = lines.map(piece => line_height(piece, style))
  for found in naming.fits {
    if found is some(fit) { fit.grow(edit heights) }
  }

  left = origin.x
  heading = record.detail.map(id => {
    top_line(one_line("Detail {id.index + 1}: {id.title}"), 0, style, origin)
  })

  first_caption = if heading is none { 0 } else { 1 }
  captions = lay_out_captions(view, record, numbering, first_caption, origin)
  ruler_top = captions.last()?.box.bottom() else heading?.box.bottom() else origin.y
  (ruler, rows_top) = lay_out_ruler(view.fields, Point { x: left, y: ruler_top }, options)
  frame = Frame(Point { x: left, y: rows_top }, style.row_width, grid.row_length, heights)

  (rows, collapsed_runs) = lay_out_lines(grid, lines, frame, numbering, naming, style)
  shapes = List.filled_by(patches.size, at => {
    Block { label, tag } = if naming.fits[at] is some(fit) {
      fit.block.centered_on(frame.center(fit.room), fit.is_upright)
    } else {
      Block { label: none }
    }

    Shape {
      owner: patches[at].owner,
      span: patches[at].span,
      outline: frame.outline(patches[at].strips),
      open_edge: open_edge(patches, at, options, frame),
      label,
      opens_into: if patches[at].owner is :field(index) { record.targets[index] } else { none },
      tag,
    }
  })

  key_corner = Point { x: left, y: frame.bounds().bottom() + style.padded(0.0) }
  (key, key_bottom) = lay_out_key(naming.keyed, record, markers, numbering, key_corner)

  // A field whose tag isn't in its shape was keyed, so it has an entry.
  prove every index in naming.keyed {
    any entry in key { entry.field == index }
  }

  prove has_the_tags(shapes, key, record.fields)
  thin_list = lay_out_thin_list(shapes, record, numbering, Point { x: left, y: key_bottom })

  Panel {
    detail: record.detail?.index,
    alternative: view.alternative,
    heading,
    captions,
    grid,
    bounds: frame.bounds(),
    ruler,
    rows,
    collapsed_runs,
    shapes,
    key,
    thin_list,
  }
}

// `lines` has the first piece of each row that's drawn, and each collapsed run.
fn lay_out_lines(
  grid: Grid,
  lines: [Piece],
  frame: Frame,
  numbering: RowNumbering,
  naming: Naming,
  style: Style,
) -> (List<Row>, List<CollapsedRun>) {
  proved require every piece in lines { grid.pieces.has(piece) }
  proved require every piece in grid.pieces { piece.hidden_rows == 0 or lines.has(piece) }
  claim has_the_runs(result.1, grid)

  var rows = List<Row>(), collapsed_runs = List<CollapsedRun>()
  for line, piece in lines {
    invariant every other in lines[..line] {
      other.hidden_rows == 0 or any run in collapsed_runs { stands_for(run, other) }
    }

    if piece.is_collapsed() {
      collapsed_runs.push(collapsed_run(piece, frame.line_box(line), style))
    } else {
      start = row_start(piece.span.start, grid.row_length)
      rows.push(numbering.row(start, frame.line_box(line), naming.crowded_out.get(line) else []))
    }
  }

  (rows, collapsed_runs)
}

fn lay_out_captions(
  view: View,
  record: Record,
  numbering: RowNumbering,
  first_line: Size,
  corner: Point,
) -> List<Label> {
  var captions = List<Label>()
  for own, members in view.alternatives(record.fields) {
    title = one_line("{own.group}: {own.name}")
    ranges = Coverage(members).spans.map(span => numbering.range_text(span)).join(", ")
    line = first_line + captions.size
    captions.push(top_line("{title} ({ranges})", line, record.options.style, corner))
  }

  captions
}

// Lays out a heading or a caption, as one of the lines above the ruler.
fn top_line(text: Str, line: Size, style: Style, corner: Point) -> Label {
  middle = corner.y + (F64(line) + 0.5) * (style.char_height + style.padding)
  small_label(text, style).starting_at(corner.x, middle)
}

// Of a field's two patches, the first is open at the end of its row, and the second at the start.
// A thin one is left closed, since its dashes would seem to be its neighbor's.
fn open_edge(patches: [Patch], at: Size, options: Options, frame: Frame) -> Edge? {
  is_first = patches.get(at + 1)?.owner == patches[at].owner
  is_second = patches.get(at - 1)?.owner == patches[at].owner
  if not is_first and not is_second { return none }
  if is_thin(patches[at].span, options) { return none }

  strip = patches[at].strips[0]
  side = if is_first == (options.direction is :left_to_right) { strip.right } else { strip.left }
  Edge { from: frame.point(side, strip.line), to: frame.point(side, strip.line + 1) }
}

// Each shape and key entry of a field points where that field does.
pub spec fn has_the_targets(panel: Panel, targets: [Size?]) -> Bool {
  (every shape in panel.shapes {
    if shape.owner is :field(index) { index < targets.size and shape.opens_into == targets[index] }
  })
    and every entry in panel.key {
      entry.field < targets.size and entry.opens_into == targets[entry.field]
    }
}
