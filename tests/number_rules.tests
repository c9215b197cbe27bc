// Checks the numbers on generated records: the ruler's, the rows' and the key's.

import fieldrows { Options, Radix }
import ./reader { every_label, hair, x_at }
import ./records { Sample, last_end }

test "the ruler numbers as many columns as it has room for" (sample: Sample) {
  for (panel, _, options) in sample.panels() {
    expect panel.ruler.numbers.map(number => number.column) == columns_with_room(options)
    for number in panel.ruler.numbers {
      box = number.label.box
      expect number.label.text == digits(number.column, options.radix)
      expect box.center().x.is_near(x_at(F64(number.column) + 0.5, panel, options), hair)
      expect (box.bottom() + options.style.padding).is_near(panel.bounds.y, hair)
    }
  }
}

test "there's one tick on each side of a numbered column, and no other" (sample: Sample) {
  for (panel, _, options) in sample.panels() {
    sides = Set.of(panel.ruler.numbers.flat_map(number => [number.column, number.column + 1]))
    expect panel.ruler.ticks.size == sides.size
    for side in sides {
      x = x_at(F64(side), panel, options)
      tick = panel.ruler.ticks.first_where(each => each.to.x.is_near(x, hair))
        else panic("no tick after {side} columns")
      expect tick.from.x == tick.to.x and tick.to.y == panel.bounds.y
      expect (tick.to.y - tick.from.y).is_near(options.style.padding, hair)
    }
  }
}

test "a row's first position is written where its numbering begins" (sample: Sample) {
  for (panel, fields, options) in sample.panels() {
    end = options.end else last_end(fields, options.start)
    for row in panel.rows {
      box = row.label.box
      expect row.label.text == written(row.start, end, options.radix)
      expect box.center().y.is_near(row.box.center().y, hair)
      expect if options.direction is :left_to_right {
        box.right() < row.box.x + hair
      } else {
        box.x > row.box.right() - hair
      }
    }
  }
}

test "the key gives each field's first and last position, as the rows would" (sample: Sample) {
  for (panel, fields, options) in sample.panels() {
    end = options.end else last_end(fields, options.start)
    for entry in panel.key {
      field = fields[entry.field]
      first = written(field.offset, end, options.radix)
      last = written(field.offset + field.size - 1, end, options.radix)
      expect entry.positions.text == if first == last { first } else { "{first}–{last}" }
    }
  }
}

// Rule 6 is checked on the boxes, so it would mean little if the text didn't fit them.
test "small text has a box of just its own size" (sample: Sample) {
  style = sample.parts()[0].options.style
  for label in sample.diagram().panels.flat_map(panel => every_label(panel)) {
    if label.font is :name { continue }
    level = (F64(label.text.char_count()) * style.char_width, style.char_height)
    box = label.box
    expect level == if label.is_upright { (box.height, box.width) } else { (box.width, box.height) }
  }
}

// Numbers have room if the widest would fit between their columns, with its padding.
fn columns_with_room(options: Options) -> List<Int> {
  style = options.style
  last = options.row_length - 1
  widest = F64(digits(last, options.radix).size) * style.char_width + 2.0 * style.padding
  column_width = style.row_width / F64(options.row_length)
  step = [1, 2, 4, 8, 16, 32].first_where(apart => F64(apart) * column_width >= widest) else 64

  var columns = List<Int>()
  for column in 0..=last {
    is_clear_at_end = column == last and F64(column % step) * column_width >= widest
    if column % step == 0 or is_clear_at_end { columns.push(column) }
  }

  columns
}

// In hexadecimal, every position has as many digits as the record's last.
fn written(position: i128, end: i128, radix: Radix) -> Text {
  match radix {
    :decimal => digits(position, radix)
    :hexadecimal => "0x{digits(position, radix).pad_start(digits(end - 1, radix).size, '0')}"
  }
}

fn digits(number: i128, radix: Radix) -> Text {
  base = if radix is :decimal { 10 } else { 16 }
  at = Int(number % base)
  leading = if number < base { "" } else { digits(number / base, radix) }
  leading + "0123456789abcdef"[at..at + 1]
}
