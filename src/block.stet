// The text that's placed in a shape as one piece.

import ./diagram { tag_reads_correctly }
import ./geometry { Point }
import ./given { index_of }
import ./label { Label, name_label, small_label }
import ./part { Part }

// A label with a tag centered directly under it. Either may be missing.
pub data Block { label: Label?, tag: Label? = none }

// Returns a field's name unless that's empty, and its tag if it opens into a detail.
pub fn name_block(index: Size, part: Part) -> Block {
  name = part.fields[index].name
  Block {
    label: if name.text.is_empty() { none } else { name_label(name) },
    tag: tag_label(index, part),
  }
}

pub fn tag_label(index: Size, part: Part) -> Label? {
  claim index < part.fields.size
    and tag_reads_correctly(result, part.fields[index], index_of(part.targets[index]))

  number = try part.targets[index]
  count = try part.fields[index].opens_into?.count
  text = if count > 1 { "{count} × detail {number}" } else { "detail {number}" }
  small_label(text, part.options.style)
}

pub fn Block.width(self) -> F64 { max(@label?.box.width else 0.0, @tag?.box.width else 0.0) }

pub fn Block.height(self) -> F64 { (@label?.box.height else 0.0) + (@tag?.box.height else 0.0) }

// Places a level block. Upright text reads from bottom to top, so what's under it is to its right.
pub fn Block.centered_on(self, center: Point, is_upright: Bool) -> Block {
  claim result.tag?.text == @tag?.text

  Block {
    label: place(@label, center, -(@tag?.box.height else 0.0) / 2.0, is_upright),
    tag: place(@tag, center, (@label?.box.height else 0.0) / 2.0, is_upright),
  }
}

// Centers a label this far under a point, as it's read.
fn place(unplaced: Label?, center: Point, under: F64, is_upright: Bool) -> Label? {
  label = try unplaced
  if is_upright {
    label.upright().centered_on(Point { ..center, x: center.x + under })
  } else {
    label.centered_on(Point { ..center, y: center.y + under })
  }
}
