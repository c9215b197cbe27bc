// Checks the numbers on generated records: the ruler's, the rows' and the key's.

import fieldrows { Box, Field, Options, Panel }
import ./reader { digits, every_label, hair, written, written_range, x_at }
import ./records { Part, Sample, diagram_of, end_of }

test "the ruler numbers the edges, or as many columns as it has room for" (sample: Sample) {
  for (panel, fields, options) in sample.panels() {
    expect panel.ruler.numbers.map(number => number.column) == match options.ruler {
      :even => columns_with_room(options)
      :edges => columns_with_edges(panel, fields, options)
    }

    for number in panel.ruler.numbers {
      box = number.label.box
      expect number.label.text == digits(number.column, options.radix)
      expect box.center().x.is_near(x_at(F64(number.column) + 0.5, panel, options), hair)
      expect number.label.font is :small and not number.label.is_upright
      expect options.ruler is :edges or line_of(box, panel, options) == 0
    }
  }
}

test "from left to right, an edge's number takes the lowest line with room" (sample: Sample) {
  for (panel, _, options) in sample.panels() {
    if options.ruler is :even { continue }
    padding = options.style.padding
    boxes = panel.ruler.numbers.map(number => number.label.box).sorted_by(box => box.x)
    for at, box in boxes {
      own = line_of(box, panel, options)
      for line in 0..=own {
        earlier = boxes[..at].filter(other => line_of(other, panel, options) == line)
        room = earlier.map(other => box.x - other.right()).min() else F64.infinity()
        expect if line == own { room > padding - hair } else { room < padding + hair }
      }
    }
  }
}

test "choosing edges changes only the ruler, and moves the rest down if that grows" (
  sample: Sample,
) {
  even = diagram_of(sample.parts().map(part => {
    Part { ..part, options: Options { ..part.options, ruler: :even } }
  }))

  panels = sample.panels()
  expect panels.size == even.panels.size
  var growth = 0.0
  for at, (panel, _, options) in panels {
    other = even.panels[at]
    expect panel.grid == other.grid and panel.bounds.x == other.bounds.x
    lines = panel.ruler.numbers.map(number => line_of(number.label.box, panel, options))
    growth += F64(lines.max() else panic("no numbers")) * line_height(options)
    if growth == 0.0 { expect Panel { ..panel, ruler: other.ruler } == other }
    expect panel.bounds.y.is_near(other.bounds.y + growth, hair)
    expect panel.bounds.height.is_near(other.bounds.height, hair)
  }
}

test "there's one tick on each side of a numbered column, and no other" (sample: Sample) {
  for (panel, _, options) in sample.panels() {
    sides = Set.of(panel.ruler.numbers.flat_map(number => [number.column, number.column + 1]))
    expect panel.ruler.ticks.size == sides.size
    for side in sides {
      x = x_at(F64(side), panel, options)
      tick = panel.ruler.ticks.first_where(each => each.to.x.is_near(x, hair))
        else panic("no tick after {side} columns")
      expect tick.from.x == tick.to.x and tick.to.y == panel.bounds.y
      expect (tick.to.y - tick.from.y).is_near(options.style.padding, hair)
    }
  }
}

test "a row's first position is written where its numbering begins" (sample: Sample) {
  for (panel, fields, options) in sample.panels() {
    end = end_of(fields, options)
    for row in panel.rows {
      box = row.label.box
      expect row.label.text == written(row.start, end, options.radix)
      expect box.center().y.is_near(row.box.center().y, hair)
      expect if options.direction is :left_to_right {
        box.right() < row.box.x + hair
      } else {
        box.x > row.box.right() - hair
      }
    }
  }
}

test "the key gives each field's first and last position, as the rows would" (sample: Sample) {
  for (panel, fields, options) in sample.panels() {
    end = end_of(fields, options)
    for entry in panel.key {
      field = fields[entry.field]
      last = field.offset + field.size - 1
      expect entry.positions.text == written_range(field.offset, last, end, options.radix)
    }
  }
}

// Rule 6 is checked on the boxes, so it would mean little if the text didn't fit them.
test "small text has a box of just its own size" (sample: Sample) {
  style = sample.parts()[0].options.style
  for label in sample.diagram().panels.flat_map(panel => every_label(panel)) {
    if label.font is :name { continue }
    level = (F64(label.text.char_count()) * style.char_width, style.char_height)
    box = label.box
    expect level == if label.is_upright { (box.height, box.width) } else { (box.width, box.height) }
  }
}

// Numbers have room if the widest would fit between their columns, with its padding.
fn columns_with_room(options: Options) -> List<Int> {
  style = options.style
  last = options.row_length - 1
  widest = F64(digits(last, options.radix).size) * style.char_width + 2.0 * style.padding
  column_width = style.row_width / F64(options.row_length)
  step = [1, 2, 4, 8, 16, 32].first_where(apart => F64(apart) * column_width >= widest) else 64

  var columns = List<Int>()
  for column in 0..=last {
    is_clear_at_end = column == last and F64(column % step) * column_width >= widest
    if column % step == 0 or is_clear_at_end { columns.push(column) }
  }

  columns
}

// Goes by the fields that are drawn, which rules.tests checks.
fn columns_with_edges(panel: Panel, fields: [Field], options: Options) -> List<Int> {
  drawn = panel.shapes.filter_map(shape => {
    :field(index) = shape.owner else return none
    fields[index]
  })

  edges = drawn.flat_map(field => [field.offset, field.offset + field.size - 1])
  List.filled_by(options.row_length, column => column).filter(column => {
    column == 0
      or column == options.row_length - 1
      or edges.any(position => (position - column) % options.row_length == 0)
  })
}

fn line_height(options: Options) -> F64 { options.style.char_height + 2.0 * options.style.padding }

// Returns how many whole lines are between a ruler number and the rows.
fn line_of(box: Box, panel: Panel, options: Options) -> Int {
  height = panel.bounds.y - (box.bottom() + options.style.padding)
  line = (height / line_height(options)).round().to_int() else panic("no height")
  expect line >= 0 and height.is_near(F64(line) * line_height(options), hair)
  line
}
