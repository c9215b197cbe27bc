// Turns lines and columns into lengths.

import ./geometry { Box, Point }
import ./grid { RowLength }
import ./options { Options }
import ./patch { Room, Strip }

// Where the columns are across the page, for the rows and for the ruler above them.
pub type Columns { left: F64, width: F64, count: RowLength }

pub fn Columns.new(left: F64, options: Options) -> Columns {
  Columns { left, width: options.style.row_width, count: options.row_length }
}

// Returns the x that has this many columns to its left.
pub fn Columns.x(self, columns: Int) -> F64 { @left + @width * (F64(columns) / F64(@count)) }

pub fn Columns.middle(self, left: Int, right: Int) -> F64 { midway(@x(left), @x(right)) }

// Each is halved first, since their sum may overflow in a huge diagram that can still be drawn.
fn midway(a: F64, b: F64) -> F64 { a / 2.0 + b / 2.0 }

// `tops` has the top of each line, and then the bottom of the last.
pub type Frame { columns: Columns, tops: List<F64> }

pub fn Frame.new(columns: Columns, top: F64, line_heights: [F64]) -> Frame {
  var tops: List<F64> = [top]
  for line, height in line_heights { tops.push(tops[line] + height) }
  Frame { columns, tops }
}

// Returns the point that has this many columns to its left, and this many lines above it.
pub fn Frame.point(self, columns: Int, lines: Int) -> Point {
  Point { x: @columns.x(columns), y: @tops[lines] }
}

// Returns the box around all of the rows.
pub fn Frame.bounds(self) -> Box { @box_between(@tops[0], @tops[@tops.size - 1]) }

pub fn Frame.line_box(self, line: Size) -> Box { @box_between(@tops[line], @tops[line + 1]) }

fn Frame.box_between(self, top: F64, bottom: F64) -> Box {
  Box { x: @columns.left, y: top, width: @columns.width, height: bottom - top }
}

pub fn Frame.center(self, room: Room) -> Point {
  Point {
    x: @columns.middle(room.left, room.right),
    y: midway(@tops[room.top], @tops[room.top + room.lines]),
  }
}

// Returns the corners of the outline around some strips that touch, clockwise from the top left.
pub fn Frame.outline(self, strips: [Strip]) -> List<Point> {
  require strips.size > 0

  top = strips[0]
  bottom = strips[strips.size - 1]
  var corners = List<Point>()
  corners.reserve(4)
  corners.extend([@point(top.left, top.line), @point(top.right, top.line)])
  for at in 1..strips.size {
    corners.append(@step(strips[at - 1].right, strips[at].right, strips[at].line))
  }

  corners.extend([@point(bottom.right, bottom.line + 1), @point(bottom.left, bottom.line + 1)])
  for at in reverse 1..strips.size {
    corners.append(@step(strips[at].left, strips[at - 1].left, strips[at].line))
  }

  corners
}

// Returns the corners that take one side of an outline across to another column, along a line's
// top.
fn Frame.step(self, from: Int, to: Int, line: Int) -> List<Point> {
  if from == to { [] } else { [@point(from, line), @point(to, line)] }
}
