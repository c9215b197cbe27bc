// Turns lines and columns into lengths.

import ./geometry { Box, Point }
import ./grid { RowLength }
import ./patch { Room, Strip }

// `tops` has the top of each line, and then the bottom of the last.
pub type Frame { left: F64, width: F64, row_length: RowLength, tops: List<F64> }

pub fn Frame.new(corner: Point, width: F64, row_length: RowLength, line_heights: [F64]) -> Frame {
  var tops: List<F64> = [corner.y]
  for line, height in line_heights { tops.push(tops[line] + height) }
  Frame { left: corner.x, width, row_length, tops }
}

// Returns the point that has this many columns to its left, and this many lines above it.
pub fn Frame.point(self, columns: Int, lines: Int) -> Point {
  Point { x: @left + @width * (F64(columns) / F64(@row_length)), y: @tops[lines] }
}

// Returns the box around all of the rows.
pub fn Frame.bounds(self) -> Box {
  Box { x: @left, y: @tops[0], width: @width, height: @tops[@tops.size - 1] - @tops[0] }
}

pub fn Frame.line_box(self, line: Size) -> Box {
  Box { x: @left, y: @tops[line], width: @width, height: @tops[line + 1] - @tops[line] }
}

pub fn Frame.center(self, room: Room) -> Point {
  from = @point(room.left, room.top)
  to = @point(room.right, room.top + room.lines)
  Point { x: from.x / 2.0 + to.x / 2.0, y: from.y / 2.0 + to.y / 2.0 }
}

// Returns the corners of the outline around some strips that touch, clockwise from the top left.
pub fn Frame.outline(self, strips: [Strip]) -> List<Point> {
  require strips.size > 0

  top = strips[0]
  bottom = strips[strips.size - 1]
  var corners: List<Point> = [@point(top.left, top.line), @point(top.right, top.line)]
  for at in 1..strips.size {
    corners.append(@step(strips[at - 1].right, strips[at].right, strips[at].line))
  }

  corners.extend([@point(bottom.right, bottom.line + 1), @point(bottom.left, bottom.line + 1)])
  for at in reverse 1..strips.size {
    corners.append(@step(strips[at].left, strips[at - 1].left, strips[at].line))
  }

  corners
}

// Returns the corners that take one side of an outline across to another column, along a line's
// top.
fn Frame.step(self, from: Int, to: Int, line: Int) -> List<Point> {
  if from == to { [] } else { [@point(from, line), @point(to, line)] }
}
