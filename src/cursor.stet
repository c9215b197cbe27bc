// Stacks what a panel has from top to bottom. Each thing begins at the cursor, and moves it down.

import ./geometry { Point }
import ./label { Label, small_label }
import ./options { Style }

pub type Cursor {
  // The left edge of the panel's rows, and the bottom of what's been laid out.
  pub readonly left: F64,
  pub readonly y: F64,

  // Where the lines of text just above began, and how many there are. Each is placed by counting
  // from there, so that rounding doesn't build up in a long list.
  lines_top: F64,
  lines: Size,
}

pub fn Cursor.new(corner: Point) -> Cursor {
  Cursor { left: corner.x, y: corner.y, lines_top: corner.y, lines: 0 }
}

pub fn Cursor.move_down(edit self, height: F64) {
  @y += height
  @lines_top = @y
  @lines = 0
}

// Lays out a line of small text, and moves to the bottom of its box.
pub fn Cursor.write_line(edit self, take text: Text, style: Style) -> Label {
  middle = @lines_top + (F64(@lines) + 0.5) * (style.char_height + style.padding)
  label = small_label(text, style).starting_at(@left, middle)
  @y = label.box.bottom()
  @lines += 1
  label
}
