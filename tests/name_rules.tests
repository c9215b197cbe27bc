// Checks where the names of generated records go, by trying every rectangle of each shape.

import fieldrows { Box, Field, Label, Options, Panel, Point, Shape, Style, layout }
import ./helpers { compact, compact_field }
import ./reader { block_of, hair, x_at }
import ./records { Part, Sample, tag_of, target_of }

test "a name is turned or moved to the key only when it has to be" (sample: Sample) {
  for (panel, fields, options) in sample.panels() { check_places(panel, fields, options) }
}

test "the key and the margin notes give the right markers" (sample: Sample) {
  markers = allowed_markers(sample.parts())
  for (panel, fields, _) in sample.panels() {
    check_key(panel, fields, markers)
    check_margin_notes(panel)
  }
}

// A generated record is too short for these.
test "markers of two letters are kept in order" {
  fields = List.filled_by(60, at => compact_field("a name that's too long", 2 * at, 1 + at % 2))
  style = Style { ..compact.style, padding: each(0.0, 1.0) }
  options = Options { ..compact, row_length: each(11, 21, 64), style }
  panel = layout(fields, options).panels[0]
  expect panel.key.last()?.marker.text == "bh"
  check_places(panel, fields, options)
  check_key(panel, fields, allowed_markers([Part { fields, options }]))
  check_margin_notes(panel)
}

// The rows from `top` to `bottom` and the columns from `first` to `last`, with both ends included.
data Rectangle { top: Int, bottom: Int, first: Int, last: Int }

fn Rectangle.rows(self) -> Int { @bottom - @top + 1 }

fn Rectangle.columns(self) -> Int { @last - @first + 1 }

fn Rectangle.center(self, panel: Panel, options: Options) -> Point {
  Point {
    x: x_at(F64(@first + @last + 1) / 2.0, panel, options),
    y: (panel.rows[@top].box.y + panel.rows[@bottom].box.bottom()) / 2.0,
  }
}

// Returns the widest rectangle between each two of a shape's rows, above its collapsed run.
fn rectangles(shape: Shape, panel: Panel, row_length: Int) -> List<Rectangle> {
  run = panel.collapsed_runs.first_where(each => shape.span.has(each.span.start))
  end = run?.span.start else shape.span.end

  var found = List<Rectangle>()
  for top, upper in panel.rows {
    first = max(shape.span.start - upper.start, 0)
    for bottom in top..panel.rows.size {
      last = min(end - panel.rows[bottom].start, row_length) - 1
      if first > last { break }
      found.push(Rectangle { top, bottom, first: Int(first), last: Int(last) })
    }
  }

  found
}

// A way to write a label, and the room that it takes with its padding.
data Way { is_name: Bool, is_upright: Bool, width: F64, height: F64 }

// Returns the ways to label a shape, with the best first. A marker has half the padding.
fn ways(shape: Shape, panel: Panel, fields: [Field], style: Style) -> List<Way> {
  match shape.owner {
    :field(index) => {
      name = fields[index].name
      var width = 0.0, height = 0.0
      if name.text != "" {
        width = name.width
        height = name.height
      }

      if tag_of(fields[index]) is some(tag) {
        width = max(width, F64(tag.char_count()) * style.char_width)
        height += style.char_height
      } else if name.text == "" {
        return []
      }

      both_ways(true, width, height, 2.0 * style.padding)
        + small_ways(marker_of(index, panel) else "", style.padding, style)
    }
    :held => small_ways("other alternatives", 2.0 * style.padding, style)
    :gap => []
  }
}

fn small_ways(text: Str, space: F64, style: Style) -> List<Way> {
  both_ways(false, F64(text.size) * style.char_width, style.char_height, space)
}

fn both_ways(is_name: Bool, width: F64, height: F64, space: F64) -> List<Way> {
  [
    Way { is_name, is_upright: false, width: width + space, height: height + space },
    Way { is_name, is_upright: true, width: height + space, height: width + space },
  ]
}

fn lowest_row(style: Style) -> F64 {
  max(style.row_height, style.char_height + 2.0 * style.padding)
}

fn Way.row_height(self, rectangle: Rectangle, style: Style) -> F64 {
  max(lowest_row(style), @height / F64(rectangle.rows()))
}

fn Way.fits(self, rectangle: Rectangle, options: Options) -> Bool {
  style = options.style
  @width <= style.row_width / F64(options.row_length) * F64(rectangle.columns())
    and @row_height(rectangle, style) <= max(lowest_row(style), style.max_row_height)
}

// Of the rectangles that need the least growth, the largest is best.
fn Way.cost(self, rectangle: Rectangle, style: Style) -> (F64, Int) {
  (@row_height(rectangle, style), -rectangle.rows() * rectangle.columns())
}

fn check_places(panel: Panel, fields: [Field], options: Options) {
  style = options.style
  var heights = List.filled(panel.rows.size, lowest_row(style))
  for shape in panel.shapes {
    all = rectangles(shape, panel, options.row_length)
    way = ways(shape, panel, fields, style)
        .first_where(each => all.any(rectangle => each.fits(rectangle, options))) else {
      expect shape.label is none and shape.tag is none
      continue
    }

    label = shape.label else shape.tag else panic("{shape.owner} has room for a label")
    expect (has_name(shape), label.is_upright) == (way.is_name, way.is_upright)
    if shape.label is some(name) and shape.tag is some(tag) { check_stacked(name, tag) }
    box = block_of(shape) else panic("there's a label")

    fitting = all.filter(rectangle => way.fits(rectangle, options))
    chosen = fitting
        .filter(rectangle => is_centered(box, rectangle.center(panel, options)))
        .min_by(rectangle => way.cost(rectangle, style))
      else panic("{shape.owner} isn't labeled in the middle of a rectangle")
    expect fitting.all(other => way.cost(chosen, style) <= way.cost(other, style))
    for row in chosen.top..=chosen.bottom {
      heights[row] = max(heights[row], way.row_height(chosen, style))
    }
  }

  // So a row grows only as far as its labels need.
  for at, row in panel.rows { expect row.box.height.is_near(heights[at], hair) }
}

// The shape has its field's name or tag, and not a marker.
fn has_name(shape: Shape) -> Bool { shape.label?.font == :name or shape.tag is not none }

// The tag is centered directly under the name, as they're read.
fn check_stacked(name: Label, tag: Label) {
  expect name.font is :name and tag.is_upright == name.is_upright
  if name.is_upright {
    expect tag.box.x.is_near(name.box.right(), hair)
    expect tag.box.center().y.is_near(name.box.center().y, hair)
  } else {
    expect tag.box.y.is_near(name.box.bottom(), hair)
    expect tag.box.center().x.is_near(name.box.center().x, hair)
  }
}

fn is_centered(box: Box, center: Point) -> Bool {
  box.center().x.is_near(center.x, hair) and box.center().y.is_near(center.y, hair)
}

fn marker_of(index: Size, panel: Panel) -> Text? {
  panel.key.first_where(entry => entry.field == index)?.marker.text
}

// Returns the markers from a to cz, in order, apart from those that a reader could take for a
// field or a number.
fn allowed_markers(parts: [Part]) -> List<Text> {
  fields = parts.flat_map(part => part.fields)
  ["", "a", "b", "c"]
    .flat_map(first => "abcdefghijklmnopqrstuvwxyz".char_list().map(last => "{first}{last}"))
    .filter(marker => not fields.any(each => each.name.text.trim().equals_no_case_ascii(marker)))
    .filter(marker => parts.all(part => marker.parse_digits(part.options.radix.base) is none))
}

fn check_key(panel: Panel, fields: [Field], markers: [Text]) {
  var unnamed = List<Size>()
  for shape in panel.shapes {
    :field(index) = shape.owner else continue
    is_blank = fields[index].name.text.is_empty() and fields[index].opens_into is none
    if not is_blank and not has_name(shape) { unnamed.push_unique(index) }
  }

  expect panel.key.map(entry => entry.field) == unnamed.sorted_by(index => fields[index].offset)

  var top = panel.bounds.bottom()
  for at, entry in panel.key {
    expect entry.marker.text == markers[at]

    // Each entry reads across one line, below the one before it.
    boxes = [entry.marker.box, entry.positions.box, entry.name.box]
    expect boxes.all(
      box => box.center().y.is_near(boxes[0].center().y, hair) and box.y > top - hair
    )
    expect boxes[0].right() < boxes[1].x and boxes[1].right() < boxes[2].x
    expect boxes[1].x == panel.key[0].positions.box.x and boxes[2].x == panel.key[0].name.box.x

    keyed = fields[entry.field]
    expect entry.tag?.text == tag_of(keyed) and entry.opens_into == target_of(keyed)
    if entry.tag is some(tag) {
      expect tag.box.center().y.is_near(boxes[0].center().y, hair) and not tag.is_upright
      expect if keyed.name.text == "" {
        tag.box.x == boxes[2].x
      } else {
        tag.box.x > boxes[2].right()
      }
    }

    top = max(boxes[0].bottom(), boxes[2].bottom())
  }
}

// A shape with no room for its marker is noted in the row where it begins.
fn check_margin_notes(panel: Panel) {
  for row in panel.rows {
    markers = panel.shapes.filter_map(shape => {
      :field(index) = shape.owner else return none
      is_here = row.start <= shape.span.start < row.start + panel.grid.row_length
      if is_here and shape.label is none and shape.tag is none {
        marker_of(index, panel)
      } else {
        none
      }
    })

    expected: Text? = match markers.size {
      0 => none
      1 => "← {markers[0]}"
      else => "← {markers[0]}–{markers[markers.size - 1]}"
    }

    expect row.margin_note?.text == expected
    if row.margin_note is some(note) {
      expect note.box.x > row.box.right() - hair
      expect note.box.center().y.is_near(row.box.center().y, hair)
    }
  }
}
