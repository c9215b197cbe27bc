// Text on a diagram, and how the package writes and measures its own.

import unicode
import ./field { Name }
import ./geometry { Box, Point }
import ./options { Style }

// Names are in the font that the caller measured them in. What the package writes itself is in the
// small font, whose characters all have the size that the Style gives.
pub type Font = name | small

// Text that fills a box. Upright text is turned a quarter turn about the box's center, to read from
// bottom to top, and the box is the one that it fills once it's turned.
pub data Label { text: Text, font: Font, box: Box, is_upright: Bool = false }

// Returns a label in the small font, with its top left corner at the origin.
pub fn small_label(take text: Text, style: Style) -> Label {
  width = F64(unicode.display_width(text)) * style.char_width
  Label { text, font: :small, box: Box { x: 0.0, y: 0.0, width, height: style.char_height } }
}

// Returns a label for a name, with its top left corner at the origin.
pub fn name_label(name: Name) -> Label {
  Label {
    text: name.text,
    font: :name,
    box: Box { x: 0.0, y: 0.0, width: name.width, height: name.height },
  }
}

// Turns a level label that hasn't been placed yet.
pub fn Label.upright(take self) -> Label {
  Label { ..self, box: Box { ..@box, width: @box.height, height: @box.width }, is_upright: true }
}

pub fn Label.centered_on(take self, center: Point) -> Label {
  @starting_at(center.x - @box.width / 2.0, center.y)
}

// Moves the label so that the middle of its left side is at x and y.
pub fn Label.starting_at(take self, x: F64, y: F64) -> Label {
  @box.x = x
  @box.y = y - @box.height / 2.0
  self
}
