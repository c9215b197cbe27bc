// Numbers the columns, above the rows.

import ./check { Placed }
import ./cursor { Cursor }
import ./diagram { Ruler, RulerNumber }
import ./frame { Columns }
import ./geometry { Edge, Point }
import ./grid { RowLength }
import ./label { Label, small_label }
import ./options { Options }
import ./stack { choose_lines }

// How far a number may reach past either end of the rows, since it's centered on a narrow column.
pub fn ruler_overhang(options: Options) -> F64 { widest_number(options) / 2.0 }

// Lays out the ruler of a panel that shows these fields.
pub fn lay_out_ruler(fields: [Placed], options: Options, edit cursor: Cursor) -> Ruler {
  claim result.numbers.size == count_numbers(fields, options)
  claim if options.ruler is :edges { has_the_edges(result, fields, options.row_length) }

  style = options.style
  columns = Columns(cursor.left, options)
  var numbers = List<RulerNumber>(), sides = List<Int>()
  for column in numbered_columns(fields, options) {
    (left, right) = options.direction.from_left(column, column + 1, options.row_length)
    x = columns.middle(left, right)
    label = number(column, options).centered_on(Point { x, y: cursor.y })
    numbers.push(RulerNumber { column, label })
    sides.extend([left, right])
  }

  lines = lines_of(numbers, options)
  line_height = style.padded(style.char_height)
  cursor.move_down(F64(1 + (lines.max() else panic("column 0 has a number"))) * line_height)
  bottom = cursor.y
  for at, edit each in numbers {
    middle = bottom - (F64(lines[at]) + 0.5) * line_height
    each.label.box.y = middle - each.label.box.height / 2.0
  }

  sides.sort()
  sides.dedup()
  ticks = sides.map(side => {
    x = columns.x(side)
    Edge { from: Point { x, y: bottom - style.padding }, to: Point { x, y: bottom } }
  })

  Ruler { numbers, ticks }
}

// Returns each number's line, counting up from the rows. An even ruler only has the numbers that
// fit on one, but edges may be as close together as the columns are.
fn lines_of(numbers: [RulerNumber], options: Options) -> List<Size> {
  match options.ruler {
    :even => List.filled(numbers.size, Size(0))
    :edges => choose_lines(numbers.map(each => each.label.box), options.style.padding)
  }
}

// Says how many numbers a panel's ruler would have. An even one may have too many to list.
pub fn count_numbers(fields: [Placed], options: Options) -> i128 {
  if options.ruler is :edges { return edge_columns(fields, options.row_length).size }

  (step, has_extra) = spacing(options)
  (options.row_length - 1) / step + if has_extra { 2 } else { 1 }
}

fn numbered_columns(fields: [Placed], options: Options) -> List<Int> {
  match options.ruler {
    :even => even_columns(options)
    :edges => edge_columns(fields, options.row_length)
  }
}

fn edge_columns(fields: [Placed], row_length: RowLength) -> List<Int> {
  claim every i in 1..result.size { result[i - 1] < result[i] }
  claim every column: Int { result.has(column) == is_edge(column, fields, row_length) }

  var columns: List<Int> = [0, row_length - 1]
  for at, each in fields {
    invariant every column: Int {
      columns.has(column) == is_edge(column, fields[..at], row_length)
    }

    columns.push(Int(each.span.start % row_length))
    columns.push(Int((each.span.end - 1) % row_length))
  }

  columns.sort()
  columns.dedup()
  columns
}

fn even_columns(options: Options) -> List<Int> {
  last = options.row_length - 1
  (step, has_extra) = spacing(options)
  var columns = List.filled_by(Int(last / step) + 1, at => Int(step * at))
  if has_extra { columns.push(last) }
  columns
}

// Every column has a number if there's room, or else every second, fourth, eighth and so on.
// Returns that step, and whether there's room for one more number over the last column.
fn spacing(options: Options) -> (i128, Bool) {
  last = options.row_length - 1
  room = options.style.padded(widest_number(options))
  column_width = options.column_width()

  var step: i128 = 1
  while step <= last and F64(step) * column_width < room {
    decreases last - step

    step *= 2
  }

  (step, F64(last % step) * column_width >= room)
}

fn widest_number(options: Options) -> F64 { number(options.row_length - 1, options).box.width }

fn number(column: Int, options: Options) -> Label {
  small_label(column.to_radix(options.radix.base), options.style)
}

// The ruler numbers the edges and no other column, once each, from the lowest up.
pub spec fn has_the_edges(ruler: Ruler, fields: [Placed], row_length: Int) -> Bool {
  numbers = ruler.numbers
  (every i in 1..numbers.size { numbers[i - 1].column < numbers[i].column }) and every column: Int {
    (any each in numbers { each.column == column }) == is_edge(column, fields, row_length)
  }
}

// The column is a row's first or last, or it has a field's first or last position.
spec fn is_edge(column: Int, fields: [Placed], row_length: Int) -> Bool {
  row_length >= 1
    and (column == 0 or column == row_length - 1 or any each in fields {
      column == each.span.start % row_length or column == (each.span.end - 1) % row_length
    })
}
