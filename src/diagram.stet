// What a layout returns.

import ./field { Alternative, Field }
import ./geometry { Box, Edge, Point }
import ./given { number_of }
import ./grid { Grid, Owner, Piece }
import ./label { Label }
import ./span { Position, Span }

// The first panel shows the whole record, with the first alternative of each group. Below it, each
// of the other alternatives has a panel of its own. Then each detail has its panels in the same
// way.
pub data Diagram { width: F64, height: F64, panels: List<Panel> }

// Some rows under a ruler.
pub data Panel {
  // The index of the detail that this panel belongs to, which is one less than its number. The
  // panel's fields and positions are that detail's. It's none for the record's own panels.
  detail: Size? = none,

  // The alternative that this panel is here to show. It's none for the first panel of the record or
  // of a detail.
  alternative: Alternative?,

  // Above any captions, the detail's number and title.
  heading: Label? = none,

  // Above the ruler, a line for each alternative that's drawn in this panel. It ends with the
  // positions where the panel shows that alternative's fields.
  captions: List<Label>,

  // What each position belongs to, in exact numbers.
  grid: Grid,

  // The box around the rows.
  bounds: Box,
  ruler: Ruler,
  rows: List<Row>,
  collapsed_runs: List<CollapsedRun>,

  // The fields and the gaps, in order of their positions.
  shapes: List<Shape>,

  // The names that didn't fit in their shapes, below the rows.
  key: List<KeyEntry>,

  // Below the key, the gaps and the unnamed fields that are too thin to see, in order of position.
  thin_list: List<ThinEntry> = [],
}

// Returns all of the panel's text.
pub fn Panel.labels(self) -> List<Label> {
  var labels = List<Label>()
  @visit_labels(label => labels.push(label))
  labels
}

// Returns how far the panel reaches to the right and downward, with all of its text.
pub fn Panel.far_corner(self) -> Point {
  var corner = Point { x: @bounds.right(), y: @bounds.bottom() }
  @visit_labels(label => {
    corner = Point { x: max(corner.x, label.box.right()), y: max(corner.y, label.box.bottom()) }
  })

  corner
}

// Every layout measures its panels, and this lets it do so without copying their text.
fn Panel.visit_labels(self, visit: fn(Label)) {
  if @heading is some(heading) { visit(heading) }
  for caption in @captions { visit(caption) }
  for number in @ruler.numbers { visit(number.label) }
  for shape in @shapes {
    if shape.label is some(label) { visit(label) }
    if shape.tag is some(tag) { visit(tag) }
  }

  for entry in @key {
    visit(entry.marker)
    visit(entry.positions)
    if not entry.name.text.is_empty() { visit(entry.name) }
    if entry.tag is some(tag) { visit(tag) }
  }

  for entry in @thin_list { visit(entry.label) }
  for row in @rows {
    if row.margin_note is some(note) { visit(note) }
  }

  for row in @rows { visit(row.label) }
  for run in @collapsed_runs { visit(run.label) }
}

// The numbers go from the lowest column up. On a ruler of edges, crowded ones are on higher lines.
// There's a tick at each side of each numbered column.
pub data Ruler { numbers: List<RulerNumber>, ticks: List<Edge> }

pub data RulerNumber { column: Int, label: Label }

// A row that's drawn. A position is its row's start plus its column. The label gives that start, at
// the end of the row where the numbering begins.
pub data Row {
  start: Position,
  box: Box,
  label: Label,

  // Points to the key, if some shapes in this row are too small even for their markers.
  margin_note: Label?,
}

// A band that stands for some whole rows of one field or gap, whose outline passes around it. The
// label says how many.
pub data CollapsedRun { owner: Owner, span: Span, hidden_rows: i128, box: Box, label: Label }

// A field or a gap, with the pieces that it has in different rows joined. If two pieces don't
// touch, each is a shape of its own.
pub data Shape {
  owner: Owner,
  span: Span,

  // The corners, clockwise from the top left.
  outline: List<Point>,

  // The side of the outline at which the field carries on in another shape, if it does. A shape
  // that's narrower than half a character of the small font has none.
  open_edge: Edge?,

  // The field's name, or else its marker in the key. A held gap says "other alternatives" if that
  // fits. It's none for any other gap, where the name is empty, and where the marker is in the
  // margin.
  label: Label?,

  // The index of the detail that the field opens into, even if its tag is in the key.
  opens_into: Size? = none,

  // Gives that detail's number, under the name. It's none if they're in the key.
  tag: Label? = none,
}

// `opens_into` and `tag` are as in a Shape, but the tag follows the name. A field with an empty
// name is only here for its tag, and then `name` is empty and has no size.
pub data KeyEntry {
  field: Size,
  marker: Label,
  positions: Label,
  name: Label,
  opens_into: Size? = none,
  tag: Label? = none,
}

// A gap, or a field with no name and no tag, that has a shape narrower than half a character of the
// small font. `span` is the whole of it, even if it has two shapes. The label says what and where.
pub data ThinEntry { owner: Owner, span: Span, label: Label }

// The collapsed runs are just those of the grid, with the same counts.
pub spec fn has_the_runs(runs: [CollapsedRun], grid: Grid) -> Bool {
  (every run in runs {
    any piece in grid.pieces { stands_for(run, piece) }
  })
    and every piece in grid.pieces {
      piece.hidden_rows == 0 or any run in runs { stands_for(run, piece) }
    }
}

pub spec fn stands_for(run: CollapsedRun, piece: Piece) -> Bool {
  run.hidden_rows > 0
    and run.hidden_rows == piece.hidden_rows
    and run.span == piece.span
    and run.owner == piece.owner
}

// The shapes follow each other through the grid's span, and each piece is in one with its owner.
pub spec fn has_the_pieces(shapes: [Shape], grid: Grid) -> Bool {
  (every shape in shapes { grid.span.contains(shape.span) })
    and (every i in 0..shapes.size {
      every j in 0..i { shapes[j].span.end <= shapes[i].span.start }
    })
    and every piece in grid.pieces {
      any shape in shapes {
        shape.owner == piece.owner and shape.span.contains(piece.span)
      }
    }
}

// Returns 0 for a panel of the record, or else its detail's number.
pub spec fn Panel.part(self) -> Int { number_of(@detail) }

// The panels are those of this many parts, in order of their numbers. Each part has one panel that
// isn't for an alternative, which is its first.
pub spec fn are_in_order(panels: [Panel], parts: Int) -> Bool {
  last = panels.last() else return parts == 0
  panels[0].part() == 0
    and panels[0].alternative is none
    and last.part() == parts - 1
    and every i in 1..panels.size {
      panels[i].part() == panels[i - 1].part() + if panels[i].alternative is none { 1 } else { 0 }
    }
}

// Each shape of a field that opens has its tag, or else the field is in the key, where it has it.
// No other shape or entry has one.
pub spec fn shapes_or_key_show_tags(shapes: [Shape], key: [KeyEntry], fields: [Field]) -> Bool {
  (every shape in shapes {
    if shape.owner is :field(index) {
      index < fields.size
        and (tag_reads_correctly(shape.tag, fields[index], shape.opens_into)
          or (shape.tag is none and any entry in key { entry.field == index }))
    } else {
      shape.tag is none and shape.opens_into is none
    }
  })
    and every entry in key {
      entry.field < fields.size
        and tag_reads_correctly(entry.tag, fields[entry.field], entry.opens_into)
    }
}

// The tag gives the field's count and the number of the detail at `link`, or there's none of
// each.
pub spec fn tag_reads_correctly(tag: Label?, field: Field, link: Size?) -> Bool {
  opening = field.opens_into else return tag is none
  tag is some(label)
    and link is not none
    and label.text
      == if opening.count > 1 {
        "{opening.count} × detail {number_of(link)}"
      } else {
        "detail {number_of(link)}"
      }
}
