// Numbers the columns, above the rows.

import ./check { Placed }
import ./diagram { Ruler, RulerNumber }
import ./frame { Frame }
import ./geometry { Edge, Point }
import ./label { Label, small_label }
import ./options { Options, Style }

pub fn ruler_height(style: Style) -> F64 { style.padded(style.char_height) }

// How far a number may reach past either end of the rows, since it's centered on a narrow column.
pub fn ruler_overhang(options: Options) -> F64 { widest_number(options) / 2.0 }

// `fields` are those that the panel shows.
pub fn lay_out_ruler(fields: [Placed], frame: Frame, options: Options) -> Ruler {
  claim result.numbers.size == count_numbers(fields, options)

  style = options.style
  top = frame.bounds().y
  var numbers = List<RulerNumber>(), sides = List<Int>()
  for column in numbered_columns(fields, options) {
    (left, right) = options.direction.from_left(column, column + 1, options.row_length)
    x = frame.point(left, 0).x / 2.0 + frame.point(right, 0).x / 2.0
    center = Point { x, y: top - ruler_height(style) / 2.0 }
    numbers.push(RulerNumber { column, label: number(column, options).centered_on(center) })
    sides.extend([left, right])
  }

  sides.sort()
  sides.dedup()
  ticks = sides.map(side => {
    foot = frame.point(side, 0)
    Edge { from: Point { x: foot.x, y: top - style.padding }, to: foot }
  })

  Ruler { numbers, ticks }
}

// Says how many numbers a panel's ruler would have. An even one may have too many to list.
pub fn count_numbers(fields: [Placed], options: Options) -> i128 {
  if options.ruler is :edges { return edge_columns(fields, options.row_length).size }

  (step, has_extra) = spacing(options)
  (options.row_length - 1) / step + if has_extra { 2 } else { 1 }
}

fn numbered_columns(fields: [Placed], options: Options) -> List<Int> {
  match options.ruler {
    :even => even_columns(options)
    :edges => edge_columns(fields, options.row_length)
  }
}

fn edge_columns(fields: [Placed], row_length: Int) -> List<Int> {
  var columns: List<Int> = [0, row_length - 1]
  for each in fields {
    columns.push(Int(each.span.start % row_length))
    columns.push(Int((each.span.end - 1) % row_length))
  }

  columns.sort()
  columns.dedup()
  columns
}

fn even_columns(options: Options) -> List<Int> {
  last = options.row_length - 1
  (step, has_extra) = spacing(options)
  var columns = List.filled_by(Int(last / step) + 1, at => Int(step * at))
  if has_extra { columns.push(last) }
  columns
}

// Every column has a number if there's room, or else every second, fourth, eighth and so on.
// Returns that step, and whether there's room for one more number over the last column.
fn spacing(options: Options) -> (i128, Bool) {
  last = options.row_length - 1
  room = options.style.padded(widest_number(options))
  column_width = options.column_width()

  var step: i128 = 1
  while step <= last and F64(step) * column_width < room {
    decreases last - step

    step *= 2
  }

  (step, F64(last % step) * column_width >= room)
}

fn widest_number(options: Options) -> F64 { number(options.row_length - 1, options).box.width }

fn number(column: Int, options: Options) -> Label {
  small_label(column.to_radix(options.radix.base), options.style)
}
